// Draws values that hold until they change, such as the best prices, as steps.
import markup
import ./market { Side }
import ./panel { Panel, px }
import ./session { Stretch }

// Paths with only level and upright lines. `line` follows the value as it stands after each column
// of pixels, and breaks where there's none. `spikes` reaches the heights that came and went inside
// a column. It's drawn faintly, or a price that flickers would paint a solid block over a thin
// book.
pub data Outline { line: Text, spikes: Text }

pub fn outline(panel: Panel, stretches: [Stretch], height_of: fn(Stretch) -> F64?) -> Outline {
  var line = "", spikes = ""
  var pen: F64? = none
  for together in stretches.chunks_by(stretch => panel.column(stretch.period.start)) {
    x = panel.column(together[0].period.start)
    next = height_of(together[together.size - 1])
    var heights = together.filter_map(stretch => height_of(stretch))
    if heights.any(y => y != pen and y != next) {
      if pen is some(y) { heights.push(y) }
      heights.sort_by(y => y)
      spikes.add("M{x} {px(heights[0])}V{px(heights[heights.size - 1])}")
    }

    if next == pen { continue }
    if pen is not none { line.add("H{x}") }
    if next is some(y) {
      line.add(if pen is none { "M{x} {px(y)}" } else { "V{px(y)}" })
    }

    pen = next
  }

  if pen is not none { line.add("H{panel.width}") }
  Outline { line, spikes }
}

// How far outside the panel a price that's out of range is drawn, where it's clipped away.
const offstage = 10.0

pub fn best_prices(panel: Panel, stretches: [Stretch]) -> Html {
  var lines = List<Html>()
  for side in Side.all {
    path = outline(panel, stretches, stretch => {
      panel.y(try stretch.best(side)).clamp(-offstage, F64(panel.height) + offstage)
    })

    lines.push("""
      <path class="best {side.name} spikes" d="{path.spikes}"/>
      <path class="halo" d="{path.line}"/><path class="best {side.name}" d="{path.line}"/>

      """)
  }

  "<svg width=\"{panel.width}\" height=\"{panel.height}\">\n{lines}</svg>\n"
}
