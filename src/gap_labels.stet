// Writes how many messages were lost on each gap's hatching, where it covers nothing else.
import markup
import ./circles { Disc }
import ./gap_layer { Band }
import ./panel { Area, Panel }

fn lost_text(band: Band) -> Text {
  "{band.gaps.sum(gap => gap.lost_count).with_noun("message", "messages")} lost"
}

// With its dark outline, a label is about this wide for each of its letters.
const letter_pixels = 6
const line_pixels = 16

// A label may stick out this far on each side of its band, and still be seen to belong to it. One
// that would stick out further is left out.
const max_overhang_pixels = 12

fn label_area(label: Str, middle: Int, baseline: Int) -> Area {
  (x, y, half) = (F64(middle), F64(baseline), F64(label.size * letter_pixels) / 2.0)
  Area { left: x - half, top: y - 11.0, right: x + half, bottom: y + 4.0 }
}

// Says how many messages were lost, on each band that has room. A label goes on the highest line
// where it's clear of the circles, the prices and the labels to its left. Lines don't overlap, so
// one that moves down never displaces one that's clear at the top.
pub fn draw(panel: Panel, bands: [Band], discs: [Disc]) -> Html {
  var shapes: Html = "", taken = panel.price_label_areas()
  for band in bands {
    label = lost_text(band)
    if label.size * letter_pixels > band.width() + 2 * max_overhang_pixels { continue }

    middle = band.left + band.width() / 2
    for baseline in line_pixels..panel.height by line_pixels {
      area = label_area(label, middle, baseline)
      if taken.any(other => other.meets(area)) or discs.any(disc => disc.meets(area)) { continue }
      shapes.add("<text class=\"gap-label\" x=\"{middle}\" y=\"{baseline}\">{label}</text>\n")
      taken.push(area)
      break
    }
  }

  shapes
}
