// Draws the book at one moment, as a bar for each row of a panel.
import markup
import ./heat { shade_count }
import ./heat_layer
import ./market { Side }
import ./panel { Panel, px }
import ./session { Session, waiting_at }
import ./session_time { Time }

// What waited in a row. It has both sides if the book was crossed, or the row has several ticks.
data Rung { buy: Int = 0, sell: Int = 0 }

fn rungs_at(history: Session, panel: Panel, moment: Time) -> List<Rung> {
  grid = panel.grid()
  var rungs = List.filled(grid.rows().size, Rung {})
  for level, steps in history.levels {
    if not panel.prices.has(level.price) { continue }
    edit rung = rungs[grid.row_of(level.price)]
    edit quantity = if level.side == :buy { rung.buy } else { rung.sell }
    quantity += waiting_at(steps, moment)
  }

  rungs
}

const min_labeled_pixels = 9.0

pub fn draw(history: Session, panel: Panel, moment: Time, width: Int) -> Html {
  rungs = rungs_at(history, panel, moment)
  longest = rungs.map(rung => rung.buy + rung.sell).max() else panic("a panel has a row")
  room = F64(width - 12 - 6 * longest.with_commas().size)

  var shapes: Html = "<rect class=\"plot\" width=\"{width}\" height=\"{panel.height}\"/>\n"
  for row, prices in panel.grid().rows() {
    (top, bottom) = panel.row_span(prices)
    height = bottom - top
    var x = 0.0
    for (side, quantity) in [(Side.buy, rungs[row].buy), (Side.sell, rungs[row].sell)] {
      if quantity == 0 { continue }
      length = max(room * F64(quantity) / F64(longest), 1.0)
      color = heat_layer.color(side, shade_count * 3 / 4)
      details = "{quantity.with_commas()} to {side.name} at {prices.text()}"
      shapes.add("""
        <rect x="{px(x)}" y="{px(top + height * 0.1)}" width="{px(length)}" height="{px(height * 0.8)}" fill="{color}"><title>{details}</title></rect>

        """)
      x += length
    }

    if x > 0.0 and height >= min_labeled_pixels {
      total = (rungs[row].buy + rungs[row].sell).with_commas()
      shapes.add("""
        <text class="small" x="{px(x + 4.0)}" y="{px(top + height / 2.0)}" dy="3.5">{total}</text>

        """)
    }
  }

  shapes
}
