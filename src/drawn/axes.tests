// Checks the axes, the dashed line, and which times and prices each chart shows.
import ../market { Side }
import ../session { Trade }
import ../session_time
import ../test_svg { is_near, passes_through }
import ./plots { Plot }

pub fn check_price_axis(plot: Plot) {
  labels = plot.group.all("text.price")
  notches =
    plot.group.all("path.rule").map(rule => rule.strokes()[0]).filter(notch => notch[0].x < 0.0)
  expect labels.size >= min(plot.prices.ticks(), 2) and notches.size == labels.size
  for index, label in labels {
    price = label.text.to_int() else panic("a price is a whole number of ticks")
    expect plot.prices.has(price) and is_near(label.number("y"), plot.y(price))
    expect passes_through(notches[index], [(-4.0, plot.y(price)), (0.0, plot.y(price))])
  }
}

pub fn check_time_axis(plot: Plot) {
  labels = plot.group.all("text.time")
  notches =
    plot.group.all("path.rule").map(rule => rule.strokes()[0]).filter(notch => notch[0].x >= 0.0)
  expect labels.size >= min(plot.end - plot.start, 2) and notches.size == labels.size
  for index, label in labels {
    time = session_time.parse(label.text) else panic("a label is a time")
    (x, bottom) = (plot.x(time), F64(plot.height))
    expect plot.start <= time < plot.end and is_near(label.number("x"), x)
    expect passes_through(notches[index], [(x, bottom), (x, bottom + 4.0)])
  }
}

pub fn check_moment_line(plot: Plot, moment: Int) {
  expect plot.start <= moment < plot.end
  [line] = plot.group.only("path.moment").strokes() else panic("there's one dashed line")
  expect passes_through(line, [(plot.x(moment), 0.0), (plot.x(moment), F64(plot.height))])
}

// The frame on the main chart is around just what's enlarged.
pub fn check_frame(main: Plot, zoom: Plot) {
  expect main.start <= zoom.start and zoom.end <= main.end
  expect zoom.end - zoom.start <= max((main.end - main.start) / 8, 1)
  expect main.prices.has(zoom.prices.low) and main.prices.has(zoom.prices.high)

  (left, right) = (main.x(zoom.start), main.x(zoom.end))
  (top, bottom) = (main.top(zoom.prices.high), main.bottom(zoom.prices.low))
  [frame] = main.group.only("path.zoom-frame").strokes() else panic("there's one frame")
  expect passes_through(frame, [(left, top), (right, top), (right, bottom), (left, bottom)])
}

// Unless the user chooses the prices, a chart shows its trades and any best price that held for
// over 2% of the time. The enlarged view leaves out the best prices that the main chart does.
pub fn check_framing(plot: Plot, main: Plot, all_trades: [Trade]) {
  expect plot.trades(all_trades).all(trade => plot.prices.has(trade.traded.price))
  for side in Side.all {
    quoted = plot.states.filter(state => state.best(side) is not none)
    for price in quoted.filter_map(state => state.best(side)) {
      held = quoted.filter(state => state.best(side) == price).sum(state => state.end - state.start)
      is_usual = held * 50 > quoted.sum(state => state.end - state.start)
      if is_usual and (plot.start, plot.end) == (main.start, main.end) {
        expect plot.prices.has(price)
      } else if is_usual {
        expect plot.prices.has(price) == main.prices.has(price)
      }
    }
  }
}
