// Measures what's in the SVG, and compares it with a plain model of the log. All that's taken from
// the program is which times and prices each chart covers.
import ./market { PriceRange }
import ./panel { Panel }
import ./picture
import ./session_time
import ./test_logs { session_of }
import ./test_scenes { Figures, Pace, Scene, State, eventful, states_in, thinnest_in }
import ./test_svg { Element, is_near, passes_through }

test "the picture shows what a plain model of the log does" (scene: Scene) { check(scene) }

test "an eventful session is drawn truly at every scale, whole or in part" {
  whole = Scene { lines: eventful(), pace: each(Pace.all), figures: each(Figures.all) }
  check(each(whole, Scene { ..whole, times: (10, 60), prices: (0, 2) }))
}

// One part of the picture, with the states of the book that it has to show.
data Plot {
  group: Element,
  width: Int,
  height: Int,
  start: Int,
  end: Int,
  prices: PriceRange,
  states: List<State>,
}

fn Plot.new(take group: Element, panel: Panel, states: [State]) -> Plot {
  background = group.only("rect.plot")
  Plot {
    group,
    width: background.whole("width"),
    height: background.whole("height"),
    start: panel.period.start,
    end: panel.period.end,
    prices: panel.prices,
    states: states_in(states, panel.period.start, panel.period.end),
  }
}

fn Plot.x(self, time: Int) -> F64 { F64(@width) * F64(time - @start) / F64(@end - @start) }

fn Plot.tick_height(self) -> F64 { F64(@height) / F64(@prices.high - @prices.low + 1) }

// The middle of the price's band.
fn Plot.y(self, price: Int) -> F64 {
  F64(@height) - (F64(price - @prices.low) + 0.5) * @tick_height()
}

fn Plot.top(self, price: Int) -> F64 { @y(price) - @tick_height() / 2.0 }

fn Plot.bottom(self, price: Int) -> F64 { @y(price) + @tick_height() / 2.0 }

fn check(scene: Scene) {
  (history, view, states) = (session_of(scene.log()), scene.view(), scene.states())
  svg = test_svg.parse(picture.draw(history, view))
  layout = picture.lay_out(history, view)
  main = Plot(svg.group("session"), layout.main.panel, states)
  strip = Plot(svg.group("total"), layout.main.panel, states)
  zoom = Plot(svg.group("enlarged"), layout.zoom.panel, states)
  expect main.start == (view.from else states[0].start)
  expect main.end == (view.to.map(to => to + 1) else states[states.size - 1].end)
  expect main.prices.low == (view.low else main.prices.low)
  expect main.prices.high == (view.high else main.prices.high)

  // The main chart is read off the strip's time axis.
  expect strip.width == main.width and strip.group.origin().x == main.group.origin().x
  for plot in [strip, zoom] { check_time_axis(plot) }
  for plot in [main, zoom] { check_price_axis(plot) }

  thinnest = thinnest_in(states, main.start, main.end)
  for plot in [strip, zoom] { check_moment_line(plot, thinnest.start) }
  check_frame(main, zoom)
}

fn check_price_axis(plot: Plot) {
  labels = plot.group.all("text.price")
  marks = plot.group.all("path.rule").map(rule => rule.strokes()[0]).filter(mark => mark[0].x < 0.0)
  expect labels.size >= min(plot.prices.ticks(), 2) and marks.size == labels.size
  for index, label in labels {
    price = label.text.to_int() else panic("a price is a whole number of ticks")
    expect plot.prices.has(price) and is_near(label.number("y"), plot.y(price))
    expect passes_through(marks[index], [(-4.0, plot.y(price)), (0.0, plot.y(price))])
  }
}

fn check_time_axis(plot: Plot) {
  labels = plot.group.all("text.time")
  marks =
    plot.group.all("path.rule").map(rule => rule.strokes()[0]).filter(mark => mark[0].x >= 0.0)
  expect labels.size >= min(plot.end - plot.start, 2) and marks.size == labels.size
  for index, label in labels {
    time = session_time.parse(label.text) else panic("a label is a time")
    (x, bottom) = (plot.x(time), F64(plot.height))
    expect plot.start <= time < plot.end and is_near(label.number("x"), x)
    expect passes_through(marks[index], [(x, bottom), (x, bottom + 4.0)])
  }
}

fn check_moment_line(plot: Plot, moment: Int) {
  expect plot.start <= moment < plot.end
  [line] = plot.group.only("path.moment").strokes() else panic("there's one dashed line")
  expect passes_through(line, [(plot.x(moment), 0.0), (plot.x(moment), F64(plot.height))])
}

// The frame on the main chart is around just what's enlarged.
fn check_frame(main: Plot, zoom: Plot) {
  expect main.start <= zoom.start and zoom.end <= main.end
  expect zoom.end - zoom.start <= max((main.end - main.start) / 8, 1)
  expect main.prices.has(zoom.prices.low) and main.prices.has(zoom.prices.high)

  (left, right) = (main.x(zoom.start), main.x(zoom.end))
  (top, bottom) = (main.top(zoom.prices.high), main.bottom(zoom.prices.low))
  [frame] = main.group.only("path.zoom-frame").strokes() else panic("there's one frame")
  expect passes_through(frame, [(left, top), (right, top), (right, bottom), (left, bottom)])
}
