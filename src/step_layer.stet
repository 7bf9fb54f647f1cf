// Draws values that hold until they change, such as the best prices, as steps.
import markup
import ./market { Side }
import ./panel { Panel, px }
import ./session { Stretch }

// The path of a value's height, with only level and upright lines. It breaks where there's no
// value. Changes in one column of pixels become one upright line that reaches all their heights.
pub fn outline(panel: Panel, stretches: [Stretch], height_of: fn(Stretch) -> F64?) -> Text {
  var path = ""
  var pen: F64? = none
  for together in stretches.chunks_by(stretch => panel.column(stretch.period.start)) {
    if together.all(stretch => height_of(stretch) == pen) { continue }
    x = panel.column(together[0].period.start)
    heights = together.filter_map(stretch => height_of(stretch))
    var y = pen else heights[0]
    path.add(if pen is none { "M{x} {px(y)}h0" } else { "H{x}" })

    pen = height_of(together[together.size - 1])
    for stop in [heights.min_by(height => height), heights.max_by(height => height), pen] {
      if stop is some(next) and next != y {
        path.add("V{px(next)}")
        y = next
      }
    }
  }

  if pen is not none { path.add("H{panel.width}") }
  path
}

// How far outside the panel a price that's out of range is drawn, where it's clipped away.
const offstage = 10.0

pub fn best_prices(panel: Panel, stretches: [Stretch]) -> Html {
  var lines = List<Html>()
  for side in Side.all {
    path = outline(panel, stretches, stretch => {
      panel.y(try stretch.best(side)).clamp(-offstage, F64(panel.height) + offstage)
    })

    lines.push("<path class=\"best {side.name}\" d=\"{path}\"/>\n")
  }

  "<svg width=\"{panel.width}\" height=\"{panel.height}\">\n{lines}</svg>\n"
}
