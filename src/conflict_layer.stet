// Draws a marker for each conflict.
import markup
import ./panel { Panel }
import ./session { Conflict }
import ./tooltip

const marker_pixels = 10

// Triangles along the panel's top. Conflicts that are too close to tell apart share one.
pub fn draw(panel: Panel, conflicts: [Conflict]) -> Html {
  var markers: Html = ""
  shown = conflicts.filter(conflict => panel.period.has(conflict.time))
  for together in shown.chunks_by(conflict => panel.column(conflict.time) / marker_pixels) {
    details = tooltip.summary(together, together.size, conflict => conflict.text())
    markers.add("""
      <path class="conflict" d="M{panel.column(together[0].time)} 0l-5 -9h10z"><title>{details}</title></path>

      """)
  }

  markers
}
