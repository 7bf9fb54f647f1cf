// Where a time or a price belongs in the picture, and how to read its figures. This is worked out
// apart from the program's own Panel, so that one slip can't be in both.
import ../market { PriceRange }
import ../panel { Panel }
import ../session { Trade }
import ../test_lists { Listed, lines_in }
import ../test_scenes { Scene, State, states_in }
import ../test_svg { Element, is_near }

// One part of the picture, with the states of the book that it has to show.
pub data Plot {
  group: Element,
  width: Int,
  height: Int,
  start: Int,
  end: Int,
  prices: PriceRange,
  states: List<State>,
}

pub fn Plot.new(take group: Element, panel: Panel, states: [State]) -> Plot {
  background = group.only("rect.plot")
  Plot {
    group,
    width: background.whole("width"),
    height: background.whole("height"),
    start: panel.period.start,
    end: panel.period.end,
    prices: panel.prices,
    states: states_in(states, panel.period.start, panel.period.end),
  }
}

pub fn Plot.x(self, time: Int) -> F64 { F64(@width) * F64(time - @start) / F64(@end - @start) }

// The nearest whole pixel in the plot, worked out exactly.
pub fn Plot.column(self, time: Int) -> Int {
  length = @end - @start
  (2 * (time.clamp(@start, @end) - @start) * @width + length) / (2 * length)
}

fn Plot.tick_height(self) -> F64 { F64(@height) / F64(@prices.high - @prices.low + 1) }

// The middle of the price's band.
pub fn Plot.y(self, price: Int) -> F64 {
  F64(@height) - (F64(price - @prices.low) + 0.5) * @tick_height()
}

pub fn Plot.top(self, price: Int) -> F64 { @y(price) - @tick_height() / 2.0 }

pub fn Plot.bottom(self, price: Int) -> F64 { @y(price) + @tick_height() / 2.0 }

// As few ticks to a row as leave the rows 4 pixels tall, counted from the lowest price.
pub fn Plot.rows(self) -> List<PriceRange> {
  ticks = @prices.ticks().ceil_div(@height / 4)
  var rows = List<PriceRange>(), low = Int(@prices.low)
  while low <= @prices.high {
    rows.push(PriceRange { low, high: min(low + ticks - 1, @prices.high) })
    low += ticks
  }

  rows
}

pub fn Plot.row_top(self, row: PriceRange) -> F64 { min(@top(row.high), @bottom(row.low) - 4.0) }

pub fn Plot.trades(self, all: [Trade]) -> List<Trade> {
  all.filter(trade => @start <= trade.time < @end)
}

pub fn Plot.marked_lines(self, scene: Scene) -> List<Listed> {
  lines_in(scene, @start, @end).filter(line => line.kind != "gap" and line.kind != "conflict")
}

pub fn position_of(drawn: F64, places: [F64]) -> Int {
  places.find_where(place => is_near(drawn, place)) else panic("{drawn} isn't at a cell's edge")
}

pub fn figures_in(text: Str) -> List<Int> { text.words().filter_map(word => word.to_int()) }

pub fn first_figure(text: Str) -> Int { figures_in(text.replace(",", ""))[0] }

pub fn is_blue(color: Str) -> Bool { color[5..7] > color[1..3] }
