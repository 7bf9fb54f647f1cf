// Draws what's wrong with the log: hatching for gaps, and a marker for each conflict.
import markup
import ./circles { Circle, largest_volume }
import ./gaps { Gap }
import ./panel { Area, Panel }
import ./session { Conflict }

// The columns of pixels that are hatched for some gaps, which touch if there's more than one.
data Band { left: Int, right: Int, gaps: List<Gap> }

// Even a gap that took no time is hatched this widely.
const min_band_pixels = 3

fn bands(panel: Panel, all_gaps: [Gap]) -> List<Band> {
  var found = List<Band>()
  for gap in all_gaps {
    if not gap.touches(panel.period.start, panel.period.end) { continue }
    left = min(panel.column(gap.start), panel.width - min_band_pixels)
    right = max(panel.column(gap.end), left + min_band_pixels)
    if edit found.last() is some(band) and left < band.right {
      band.right = right
      band.gaps.push(gap)
    } else {
      found.push(Band { left, right, gaps: [gap] })
    }
  }

  found
}

fn Band.lost_text(self) -> Text {
  "{@gaps.sum(gap => gap.lost_count).with_noun("message", "messages")} lost"
}

// Hatches from the panel's top to `height` pixels down.
pub fn hatching(panel: Panel, all_gaps: [Gap], height: Int) -> Html {
  var shapes: Html = ""
  for band in bands(panel, all_gaps) {
    width = band.right - band.left
    details = summary(band.gaps, band.gaps.size, gap => gap.text())
    shapes.add("""
      <rect class="gap" x="{band.left}" width="{width}" height="{height}"><title>{details}</title></rect>

      """)
  }

  shapes
}

// With its dark outline, a label is about this wide for each of its letters.
const letter_pixels = 6
const line_pixels = 16

fn label_area(label: Str, middle: Int, baseline: Int) -> Area {
  (x, y, half) = (F64(middle), F64(baseline), F64(label.size * letter_pixels) / 2.0)
  Area { left: x - half, top: y - 11.0, right: x + half, bottom: y + 4.0 }
}

// Says how many messages were lost, on each band that has room. A label goes on the highest line
// where it's clear of the circles, the prices and the labels to its left. Lines don't overlap, so
// one that moves down never displaces one that's clear at the top.
pub fn gap_labels(panel: Panel, all_gaps: [Gap], trades: [Circle]) -> Html {
  discs = largest_volume(trades).map(most => trades.map(circle => circle.disc(panel, most))) else []
  var shapes: Html = "", taken = panel.price_label_areas()
  for band in bands(panel, all_gaps) {
    width = band.right - band.left
    label = band.lost_text()
    if label.size * letter_pixels > width + 24 { continue }

    middle = band.left + width / 2
    for baseline in line_pixels..panel.height by line_pixels {
      area = label_area(label, middle, baseline)
      if taken.any(other => other.meets(area)) or discs.any(disc => disc.meets(area)) { continue }
      shapes.add("<text class=\"gap-label\" x=\"{middle}\" y=\"{baseline}\">{label}</text>\n")
      taken.push(area)
      break
    }
  }

  shapes
}

const marker_pixels = 10

// Triangles along the panel's top. Conflicts that are too close to tell apart share one.
pub fn conflict_markers(panel: Panel, conflicts: [Conflict]) -> Html {
  var markers: Html = ""
  shown = conflicts.filter(conflict => panel.period.has(conflict.time))
  for together in shown.chunks_by(conflict => panel.column(conflict.time) / marker_pixels) {
    details = summary(together, together.size, conflict => conflict.text())
    markers.add("""
      <path class="conflict" d="M{panel.column(together[0].time)} 0l-5 -9h10z"><title>{details}</title></path>

      """)
  }

  markers
}

pub const max_listed = 5

// A line for each of the first few items, and how many more there are out of `count`.
pub fn summary<T>(items: [T], count: Int, describe: fn(T) -> Text) -> Text {
  var lines = items.first_items(max_listed).map(item => describe(item))
  if count > max_listed { lines.push("and {count - max_listed} more") }
  lines.join("\n")
}
