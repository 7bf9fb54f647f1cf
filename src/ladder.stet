// Draws the book at one moment, as a bar for each row of a panel, and says what waits beyond them.
import markup
import ./heat { shade_count }
import ./heat_layer
import ./market { Side }
import ./panel { Panel, px }
import ./session { Session, quantity_at, total_recorded, waiting_at }
import ./session_time { Time }

// What waited in a row. It has both sides if the book was crossed, or the row has several ticks.
data Rung { buy: Int = 0, sell: Int = 0 }

// A rung for each row of a panel, from the lowest up, and what waited at all the other prices.
pub type Ladder { rungs: List<Rung>, above: Int = 0, below: Int = 0 }

pub spec fn Ladder.total(self) -> Int { @rungs.sum(rung => rung.buy + rung.sell) + @above + @below }

// `above` and `below` are just what waits beyond the panel's prices, on both sides.
pub spec fn Ladder.has_the_rest(self, history: Session, panel: Panel, moment: Time) -> Bool {
  levels = history.levels.entry_list()
  above = levels.sum(level => if level.key.price > panel.prices.high {
    quantity_at(level.value, moment)
  } else {
    0
  })

  below = levels.sum(level => if level.key.price < panel.prices.low {
    quantity_at(level.value, moment)
  } else {
    0
  })

  @above == above and @below == below
}

pub fn Ladder.new(history: Session, panel: Panel, moment: Time) -> Ladder {
  claim result.total() == total_recorded(history.levels, moment)
  claim result.has_the_rest(history, panel, moment)

  grid = panel.grid()
  var ladder = Ladder { rungs: List.filled(grid.rows().size, Rung {}) }
  for level, steps in history.levels {
    quantity = waiting_at(steps, moment)
    if level.price > panel.prices.high {
      ladder.above += quantity
    } else if level.price < panel.prices.low {
      ladder.below += quantity
    } else {
      edit rung = ladder.rungs[grid.row_of(level.price)]
      if level.side == :buy { rung.buy += quantity } else { rung.sell += quantity }
    }
  }

  ladder
}

// How far the headings have to move up, to make room for the line about what waits above.
pub fn Ladder.headroom(self) -> Int {
  if @above > 0 { 14 } else { 0 }
}

// The lines go outside the plot, which bars may fill. They're indented, since the last label on the
// enlarged view's time axis may reach under the ladder.
fn beyond_line(quantity: Int, place: Str, y: Int) -> Html {
  if quantity == 0 { return "" }
  "<text class=\"beyond\" x=\"54\" y=\"{y}\">{quantity.with_commas()} more {place}</text>\n"
}

const min_labeled_pixels = 9.0

pub fn Ladder.draw(self, panel: Panel, width: Int) -> Html {
  longest = @rungs.map(rung => rung.buy + rung.sell).max() else panic("a panel has a row")
  room = F64(width - 12 - 6 * longest.with_commas().size)

  var shapes: Html = "<rect class=\"plot\" width=\"{width}\" height=\"{panel.height}\"/>\n"
  for row, prices in panel.grid().rows() {
    (top, bottom) = panel.row_span(prices)
    height = bottom - top
    var x = 0.0
    for (side, quantity) in [(Side.buy, @rungs[row].buy), (Side.sell, @rungs[row].sell)] {
      if quantity == 0 { continue }
      length = max(room * F64(quantity) / F64(longest), 1.0)
      color = heat_layer.color(side, shade_count * 3 / 4)
      details = "{quantity.with_commas()} to {side.name} at {prices.text()}"
      shapes.add("""
        <rect x="{px(x)}" y="{px(top + height * 0.1)}" width="{px(length)}" height="{px(height * 0.8)}" fill="{color}"><title>{details}</title></rect>

        """)
      x += length
    }

    if x > 0.0 and height >= min_labeled_pixels {
      total = (@rungs[row].buy + @rungs[row].sell).with_commas()
      shapes.add("""
        <text class="small" x="{px(x + 4.0)}" y="{px(top + height / 2.0)}" dy="3.5">{total}</text>

        """)
    }
  }

  shapes.add(beyond_line(@above, "above", -8))
  shapes.add(beyond_line(@below, "below", panel.height + 15))
  shapes
}
