// Measures what's in the SVG, and compares it with a plain model of the log. All that's taken from
// the program is which times and prices each chart covers.
import math { tau }
import ./framing { View }
import ./market { PriceRange, Side }
import ./panel { Panel }
import ./picture
import ./session { Conflict, Trade }
import ./session_time
import ./test_logs { session_of }
import ./test_scenes { Figures, Outage, Pace, Scene, State, eventful, states_in, thinnest_in }
import ./test_svg { Element, Point, is_near, passes_through }

test "the picture shows what a plain model of the log does" (scene: Scene) { check(scene) }

test "an eventful session is drawn truly at every scale, whole or in part" {
  whole = Scene { lines: eventful(), pace: each(Pace.all), figures: each(Figures.all) }
  check(each(whole, Scene { ..whole, times: (10, 60), prices: (0, 2) }))
}

// One part of the picture, with the states of the book that it has to show.
data Plot {
  group: Element,
  width: Int,
  height: Int,
  start: Int,
  end: Int,
  prices: PriceRange,
  states: List<State>,
}

fn Plot.new(take group: Element, panel: Panel, states: [State]) -> Plot {
  background = group.only("rect.plot")
  Plot {
    group,
    width: background.whole("width"),
    height: background.whole("height"),
    start: panel.period.start,
    end: panel.period.end,
    prices: panel.prices,
    states: states_in(states, panel.period.start, panel.period.end),
  }
}

fn Plot.x(self, time: Int) -> F64 { F64(@width) * F64(time - @start) / F64(@end - @start) }

// The nearest whole pixel in the plot, worked out exactly.
fn Plot.column(self, time: Int) -> Int {
  length = @end - @start
  (2 * (time.clamp(@start, @end) - @start) * @width + length) / (2 * length)
}

fn Plot.tick_height(self) -> F64 { F64(@height) / F64(@prices.high - @prices.low + 1) }

// The middle of the price's band.
fn Plot.y(self, price: Int) -> F64 {
  F64(@height) - (F64(price - @prices.low) + 0.5) * @tick_height()
}

fn Plot.top(self, price: Int) -> F64 { @y(price) - @tick_height() / 2.0 }

fn Plot.bottom(self, price: Int) -> F64 { @y(price) + @tick_height() / 2.0 }

fn check(scene: Scene) {
  (history, view, states) = (session_of(scene.log()), scene.view(), scene.states())
  svg = test_svg.parse(picture.draw(history, view))
  layout = picture.lay_out(history, view)
  main = Plot(svg.group("session"), layout.main.panel, states)
  strip = Plot(svg.group("total"), layout.main.panel, states)
  zoom = Plot(svg.group("enlarged"), layout.zoom.panel, states)
  expect main.start == (view.from else states[0].start)
  expect main.end == (view.to.map(to => to + 1) else states[states.size - 1].end)
  expect main.prices.low == (view.low else main.prices.low)
  expect main.prices.high == (view.high else main.prices.high)

  // The main chart is read off the strip's time axis.
  expect strip.width == main.width and strip.group.origin().x == main.group.origin().x
  for plot in [strip, zoom] { check_time_axis(plot) }
  for plot in [main, zoom] { check_price_axis(plot) }

  thinnest = thinnest_in(states, main.start, main.end)
  for plot in [strip, zoom] { check_moment_line(plot, thinnest.start) }
  check_frame(main, zoom)

  check_total(strip)
  for plot in [main, strip, zoom] { check_hatching(plot, scene.outages()) }
  for plot in [main, zoom] {
    check_best_prices(plot)
    check_conflicts(plot, history.conflicts)
    check_circles(plot, scene.trades())
  }
}

fn check_price_axis(plot: Plot) {
  labels = plot.group.all("text.price")
  marks = plot.group.all("path.rule").map(rule => rule.strokes()[0]).filter(mark => mark[0].x < 0.0)
  expect labels.size >= min(plot.prices.ticks(), 2) and marks.size == labels.size
  for index, label in labels {
    price = label.text.to_int() else panic("a price is a whole number of ticks")
    expect plot.prices.has(price) and is_near(label.number("y"), plot.y(price))
    expect passes_through(marks[index], [(-4.0, plot.y(price)), (0.0, plot.y(price))])
  }
}

fn check_time_axis(plot: Plot) {
  labels = plot.group.all("text.time")
  marks =
    plot.group.all("path.rule").map(rule => rule.strokes()[0]).filter(mark => mark[0].x >= 0.0)
  expect labels.size >= min(plot.end - plot.start, 2) and marks.size == labels.size
  for index, label in labels {
    time = session_time.parse(label.text) else panic("a label is a time")
    (x, bottom) = (plot.x(time), F64(plot.height))
    expect plot.start <= time < plot.end and is_near(label.number("x"), x)
    expect passes_through(marks[index], [(x, bottom), (x, bottom + 4.0)])
  }
}

fn check_moment_line(plot: Plot, moment: Int) {
  expect plot.start <= moment < plot.end
  [line] = plot.group.only("path.moment").strokes() else panic("there's one dashed line")
  expect passes_through(line, [(plot.x(moment), 0.0), (plot.x(moment), F64(plot.height))])
}

// The frame on the main chart is around just what's enlarged.
fn check_frame(main: Plot, zoom: Plot) {
  expect main.start <= zoom.start and zoom.end <= main.end
  expect zoom.end - zoom.start <= max((main.end - main.start) / 8, 1)
  expect main.prices.has(zoom.prices.low) and main.prices.has(zoom.prices.high)

  (left, right) = (main.x(zoom.start), main.x(zoom.end))
  (top, bottom) = (main.top(zoom.prices.high), main.bottom(zoom.prices.low))
  [frame] = main.group.only("path.zoom-frame").strokes() else panic("there's one frame")
  expect passes_through(frame, [(left, top), (right, top), (right, bottom), (left, bottom)])
}

fn check_best_prices(plot: Plot) {
  // The inner svg clips the prices that are out of view.
  clipped = plot.group.only("svg")
  expect (clipped.whole("width"), clipped.whole("height")) == (plot.width, plot.height)
  for side in Side.all {
    check_steps(plot, clipped, "path.best {side.name}", state => {
      plot.y(try state.best(side)).clamp(-10.0, F64(plot.height) + 10.0)
    })
  }
}

fn check_total(strip: Plot) {
  most = strip.states.map(state => state.total()).max() else panic("there's a state")
  expect strip.group.only("text.small").text == "Total waiting, from 0 to {most.with_commas()}"
  check_steps(strip, strip.group, "path.total", state => {
    share = if most == 0 { 0.0 } else { F64(state.total()) / F64(most) }
    F64(strip.height) - share * F64(strip.height - 4)
  })
}

data Segment { from: Point, to: Point }

fn segments(path: Element) -> List<Segment> {
  path.strokes().flat_map(stroke => {
    List.filled_by(stroke.size - 1, index => Segment { from: stroke[index], to: stroke[index + 1] })
  })
}

// It has to be level or upright.
fn Segment.touches(self, x: F64, y: F64) -> Bool {
  is_near(x, x.clamp(min(@from.x, @to.x), max(@from.x, @to.x)))
    and is_near(y, y.clamp(min(@from.y, @to.y), max(@from.y, @to.y)))
}

fn check_steps(plot: Plot, parent: Element, selector: Str, height_of: fn(State) -> F64?) {
  line = segments(parent.only(selector))
  spikes = segments(parent.only("{selector} spikes"))
  expect line.all(part => part.from.x == part.to.x or part.from.y == part.to.y)
  expect spikes.all(spike => spike.from.x == spike.to.x)

  for state in plot.states {
    (left, right) = (F64(plot.column(state.start)), F64(plot.column(state.end)))
    across = line.filter(part => max(part.from.x, left) < min(part.to.x, right))
    if height_of(state) is some(y) {
      expect across.all(part => is_near(part.from.y, y))
      expect across.sum(part => min(part.to.x, right) - max(part.from.x, left)) == right - left

      // However brief it was, it shows.
      expect (line + spikes).any(part => part.touches(left, y))
    } else {
      expect across.is_empty()
    }
  }

  // No corner is at a height that the value didn't have there.
  for corner in (line + spikes).flat_map(part => [part.from, part.to]) {
    expect plot.states.any(state => {
      F64(plot.column(state.start)) <= corner.x <= F64(plot.column(state.end))
        and height_of(state) is some(y)
        and is_near(corner.y, y)
    })
  }
}

fn check_hatching(plot: Plot, outages: [Outage]) {
  var hatched = List.filled(plot.width, false)
  for band in plot.group.all("rect.gap") {
    (left, width) = (band.whole("x"), band.whole("width"))
    expect band.get("y") == "" and band.whole("height") == plot.height
    for column in left..left + width { hatched[column] = true }
  }

  var doubted = List.filled(plot.width, false)
  for state in plot.states.filter(state => state.is_doubtful) {
    for column in plot.column(state.start)..plot.column(state.end) { doubted[column] = true }
  }

  // A brief gap is widened to 3 pixels.
  shown = outages.filter(outage => outage.is_in(plot.start, plot.end))
  for outage in shown {
    left = min(plot.column(outage.start), plot.width - 3)
    for column in left..left + 3 { doubted[column] = true }
  }

  expect hatched == doubted

  // A label is on its band, and counts all that was lost there.
  for label in plot.group.all("text.gap-label") {
    [band] = plot.group.all("rect.gap").filter(band => covers(band, label.whole("x")))
      else panic("a label is on one band")
    on_band = shown.filter(outage => covers(band, min(plot.column(outage.start), plot.width - 1)))
    expect label.text
      == "{on_band.sum(outage => outage.lost).with_noun("message", "messages")} lost"
  }
}

fn covers(band: Element, column: Int) -> Bool {
  0 <= column - band.whole("x") < band.whole("width")
}

// Each marker points at a conflict, and may stand for others in the next 10 pixels.
fn check_conflicts(plot: Plot, conflicts: [Conflict]) {
  shown = conflicts.filter(conflict => plot.start <= conflict.time < plot.end)
  columns = shown.map(conflict => F64(plot.column(conflict.time)))
  tips = plot.group.all("path.conflict").map(marker => marker.strokes()[0][0])
  expect tips.all(tip => columns.has(tip.x) and tip.y == 0.0)
  expect columns.all(column => tips.any(tip => 0.0 <= column - tip.x < 10.0))
}

fn Plot.trades(self, all: [Trade]) -> List<Trade> {
  all.filter(trade => @start <= trade.time < @end)
}

// A circle, with the figures that a user gets by pointing at it.
data Bubble {
  center: Point,
  radius: F64,
  volume: Int,
  count: Int,
  buy: Int,
  sell: Int,
  prices: List<Int>,
  times: List<Int>,
}

fn read_bubble(group: Element) -> Bubble {
  [size, sides, period] =
    group.only("title").text.replace(",", "").lines() else panic("a circle's title has three lines")
  [volume, count, ..] = figures_in(size) else panic("it gives a volume and a count")
  [buy, sell] = figures_in(sides) else panic("it gives each side's volume")
  expect sides == "{buy} filled buy orders {sell} filled sell orders"
  Bubble {
    center: group.origin(),
    radius: group.only(if buy >= sell { "circle.buy" } else { "circle.sell" }).number("r"),
    volume,
    count,
    buy,
    sell,
    prices: figures_in(size)[2..],
    times: period.words().filter_map(word => session_time.parse(word)),
  }
}

fn figures_in(text: Str) -> List<Int> { text.words().filter_map(word => word.to_int()) }

// `ends` is one figure, or the first and the last.
fn spans(ends: [Int], figure: Int) -> Bool { ends[0] <= figure <= ends[ends.size - 1] }

fn Bubble.spans(self, trade: Trade) -> Bool {
  spans(@times, trade.time) and spans(@prices, trade.traded.price)
}

fn volume_on(trades: [Trade], side: Side) -> Int {
  trades.filter(trade => trade.traded.side == side).sum(trade => trade.traded.quantity)
}

fn check_circles(plot: Plot, all_trades: [Trade]) {
  trades = plot.trades(all_trades).filter(trade => plot.prices.has(trade.traded.price))
  groups = plot.group.all("g.trade")
  bubbles = groups.map(group => read_bubble(group))
  expect bubbles.sum(bubble => bubble.buy) == volume_on(trades, :buy)
  expect bubbles.sum(bubble => bubble.sell) == volume_on(trades, :sell)
  expect bubbles.sum(bubble => bubble.count) == trades.size
  expect trades.all(trade => bubbles.any(bubble => bubble.spans(trade)))

  largest = bubbles.map(bubble => bubble.volume).max() else return
  for index, bubble in bubbles {
    inside = trades.filter(trade => bubble.spans(trade))
    expect bubble.volume == bubble.buy + bubble.sell
    expect bubble.buy <= volume_on(inside, :buy) and bubble.sell <= volume_on(inside, :sell)
    expect inside.any(trade => {
      is_near(bubble.center.x, plot.x(trade.time))
        and is_near(bubble.center.y, plot.y(trade.traded.price))
    })

    radius = max(13.0 * (F64(bubble.volume) / F64(largest)).sqrt(), 3.0)
    expect is_near(bubble.radius, radius)
    check_wedge(groups[index], bubble, radius)

    // Six figures were rounded, which can bring two circles a quarter of a pixel closer.
    for other in bubbles[..index] {
      (dx, dy) = (bubble.center.x - other.center.x, bubble.center.y - other.center.y)
      expect (dx * dx + dy * dy).sqrt() >= bubble.radius + other.radius - 0.25
    }
  }
}

// The smaller side has its share of the circle, clockwise from the top.
fn check_wedge(group: Element, bubble: Bubble, radius: F64) {
  smaller = min(bubble.buy, bubble.sell)
  expect group.children.count(child => child.tag == "path") == if smaller == 0 { 0 } else { 1 }
  if smaller == 0 { return }

  wedge = group.only(if bubble.buy >= bubble.sell { "path.sell" } else { "path.buy" })
  angle = tau * F64(smaller) / F64(bubble.volume)
  end = (radius * angle.sin(), -radius * angle.cos())
  expect passes_through(wedge.strokes()[0], [(0.0, 0.0), (0.0, -radius), end])
}

test "a tiny trade beside a huge one has the smallest circle that can be seen" {
  svg = test_svg.parse(picture.draw(session_of("""
    1 09:00:00 fill a buy 10 1000000
    2 09:00:01 fill a buy 10 250000
    3 09:00:02 fill a buy 10 1
    """)))
  radii = svg.group("session").all("g.trade").map(group => read_bubble(group).radius)
  expect radii == [13.0, 6.5, 3.0]
}

test "a circle that spans times and prices is drawn at its largest trade" {
  history = session_of("""
    1 00:00:00 snapshot 0
    2 00:00:49.5 fill a buy 49 1
    3 00:00:50 fill a buy 50 100
    4 00:00:50.5 fill a buy 51 1
    5 00:01:39.999999999 snapshot 0
    """)
  svg = test_svg.parse(picture.draw(history, View { low: 0, high: 99 }))
  bubble = read_bubble(svg.group("session").only("g.trade"))
  expect bubble.center == Point { x: 630.0, y: 198.0 }
  expect bubble.prices == [49, 51] and bubble.times == [49_500_000_000, 50_500_000_000]
}

fn classes_in(element: Element) -> List<Text> {
  own: List<Text> = element.get("class").words().map(word => "{word}")
  own + element.children.flat_map(child => classes_in(child))
}

test "every mark has a style, and a gap's is the hatch pattern" {
  scene = Scene { lines: eventful(), pace: :usual, figures: :small }
  svg = test_svg.parse(picture.draw(session_of(scene.log())))
  style = svg.only("style").text
  for class in classes_in(svg) {
    expect style.contains(".{class} ") or style.contains(".{class}.")
  }

  pattern = svg.only("pattern")
  expect style.contains(".gap \{ fill: url(#{pattern.get("id")}) }")
  expect pattern.all("rect").any(stripe => 0.0 < stripe.number("width") < pattern.number("width"))
}
