// Hatches the gaps.
import markup
import ./gaps { Gap }
import ./panel { Panel }
import ./tooltip

// The columns of pixels that are hatched for some gaps, which touch if there's more than one.
pub data Band { left: Int, right: Int, gaps: List<Gap> }

pub fn Band.width(self) -> Int { @right - @left }

// Even a gap that took no time is hatched this widely.
const min_band_pixels = 3

pub fn bands(panel: Panel, all_gaps: [Gap]) -> List<Band> {
  var found = List<Band>()
  for gap in all_gaps {
    if not gap.touches(panel.period.start, panel.period.end) { continue }
    left = min(panel.column(gap.start), panel.width - min_band_pixels)
    right = max(panel.column(gap.end), left + min_band_pixels)
    if edit found.last() is some(band) and left < band.right {
      band.right = right
      band.gaps.push(gap)
    } else {
      found.push(Band { left, right, gaps: [gap] })
    }
  }

  found
}

// Hatches from the panel's top to `height` pixels down.
pub fn draw(hatched: [Band], height: Int) -> Html {
  var shapes: Html = ""
  for band in hatched {
    details = tooltip.summary(band.gaps, band.gaps.size, gap => gap.text())
    shapes.add("""
      <rect class="gap" x="{band.left}" width="{band.width()}" height="{height}"><title>{details}</title></rect>

      """)
  }

  shapes
}
