// Measures what's in the SVG, and compares it with a plain model of the log. Two things are taken
// from the program: which times and prices each chart covers, and the list of conflicts.
import ./drawn/areas { Area, area_of }
import ./drawn/axes {
  check_frame, check_framing, check_moment_line, check_price_axis, check_time_axis,
}
import ./drawn/circles { check_circles, read_bubble }
import ./drawn/gaps { check_gap_labels_are_clear, check_hatching }
import ./drawn/marks { check_conflicts, check_marks, check_marks_are_clear }
import ./drawn/plots { Plot, figures_in, first_figure, is_blue, position_of }
import ./drawn/steps { check_best_prices, check_total }
import ./framing { View }
import ./market { Side }
import ./odd
import ./picture
import ./session { Conflict, Trade }
import ./session_time
import ./test_lists { is_in_state }
import ./test_logs { session_of }
import ./test_scenes { Figures, Pace, Scene, State, eventful, states_in, thinnest_in }
import ./test_svg { Element, Point, is_near, passes_through }

test "the picture shows what a plain model of the log does" (scene: Scene) { check(scene) }

test "an eventful session is drawn truly at every scale, whole or in part" {
  whole = Scene { lines: eventful(), pace: each(Pace.all), figures: each(Figures.all), width: 3 }
  check(each(whole, Scene { ..whole, times: (10, 60), prices: (0, 2) }, Scene { ..whole, at: 83 }))
}

fn check(scene: Scene) {
  (history, view, states) = (session_of(scene.log()), scene.view(), scene.states())
  svg = test_svg.parse(picture.draw(history, view))
  layout = picture.lay_out(history, view)
  main = Plot(svg.group("session"), layout.main.panel, states)
  strip = Plot(svg.group("total"), layout.main.panel, states)
  zoom = Plot(svg.group("enlarged"), layout.zoom.panel, states)
  expect main.start == (view.from else states[0].start)
  expect main.end == (view.to.map(to => to + 1) else states[states.size - 1].end)
  expect main.prices.low == (view.low else main.prices.low)
  expect main.prices.high == (view.high else main.prices.high)

  // The main chart is read off the strip's time axis.
  expect strip.width == main.width and strip.group.origin().x == main.group.origin().x
  for plot in [strip, zoom] { check_time_axis(plot) }
  for plot in [main, zoom] { check_price_axis(plot) }

  enlarged = if view.chosen is some(time) {
    states_in(states, time, time + 1)[0]
  } else {
    thinnest_in(states, main.start, main.end)
  }

  expect zoom.group.only("text.heading").text
    == if scene.at is none { "Thinnest moment" } else { "Chosen moment" }
  for plot in [strip, zoom] { check_moment_line(plot, enlarged.start) }
  check_frame(main, zoom)
  if scene.prices is none {
    for plot in [main, zoom] { check_framing(plot, main, scene.trades()) }
  }

  check_total(strip)
  for plot in [main, strip, zoom] { check_hatching(plot, scene.outages()) }
  for plot in [main, zoom] {
    check_best_prices(plot)
    check_conflicts(plot, history.conflicts)
    check_marks(plot, plot.marked_lines(scene))
    check_circles(plot, scene.trades())
    check_gap_labels_are_clear(plot.group)
    check_scales(plot, scene.trades())
  }

  check_shades([main, zoom], svg.group("legend"))
  check_ladder(svg.group("ladder"), zoom, enlarged)
  check_beyond(svg.group("ladder"), zoom, enlarged)
  check_book_adds_up(svg)
  check_beyond_is_clear(svg)
  check_marks_are_clear(svg)
  check_overview(svg.only("g").only("text.facts").text, main, scene, history.conflicts)
  check_book_caption(zoom.group.only("text.facts").text, enlarged)
}

// Slices are 4 pixels wide, or else one nanosecond.
fn Plot.edges(self) -> List<Int> {
  count = min(@width / 4, @end - @start)
  List.filled_by(count + 1, index => @start + index * (@end - @start) / count)
}

data Cell { side: Side, average: F64 }

// The cells in which anything waited, by their slice and row.
fn Plot.cells(self) -> Map<(Int, Int), Cell> {
  (edges, rows) = (@edges(), @rows())
  var waited = Map<(Int, Int), [i128; 2]>()
  for state in @states {
    for order in state.orders {
      row = rows.find_where(prices => prices.has(order.price)) else continue
      for slice in 0..edges.size - 1 {
        time = min(state.end, edges[slice + 1]) - max(state.start, edges[slice])
        if time <= 0 { continue }
        waited.get_or_insert((slice, row), [0, 0])[Int(order.side)] += i128(order.quantity) * time
      }
    }
  }

  var cells = Map<(Int, Int), Cell>()
  for (slice, row), sides in waited {
    average = F64(sides[0] + sides[1]) / F64(edges[slice + 1] - edges[slice])
    cells[(slice, row)] = Cell { side: if sides[0] >= sides[1] { :buy } else { :sell }, average }
  }

  cells
}

// The color of each cell that's painted, by its slice and row.
fn Plot.painted(self) -> Map<(Int, Int), Text> {
  edges = @edges().map(time => @x(time))
  tops = @rows().map(row => @row_top(row))
  bottoms = @rows().map(row => @bottom(row.low))
  var painted = Map<(Int, Int), Text>()
  for path in @group.only("g.heat").children {
    for box in path.strokes() {
      (left, right, top, bottom) = (box[0].x, box[2].x, box[0].y, box[2].y)
      expect passes_through(box, [(left, top), (right, top), (right, bottom), (left, bottom)])
      expect right - left >= 1.0 and bottom - top >= 1.0
      row = position_of(bottom, bottoms)
      expect is_near(top, tops[row])
      for slice in position_of(left, edges)..position_of(right, edges) {
        expect painted.put((slice, row), path.get("fill")) is none
      }
    }
  }

  painted
}

// The legend's colors for a side, from left to right. Each ramp has its side's name beside it.
fn ramp_of(legend: Element, side: Side) -> List<Text> {
  label = legend.all("text").first_where(text => text.text == side.name) else panic("it's named")
  swatches = legend.all("g.heat").flat_map(ramp => ramp.all("rect"))
  swatches
    .filter(swatch => 0 < label.whole("y") - swatch.whole("y") < swatch.whole("height"))
    .sorted_by(swatch => swatch.whole("x"))
    .map(swatch => swatch.get("fill"))
}

fn percentile(sorted: [F64], percent: Int) -> F64 { sorted[sorted.size * percent / 100] }

// Each cell has the color that the legend gives for its average.
fn check_shades(plots: [Plot], legend: Element) {
  cells = plots.map(plot => plot.cells())
  averages = cells.flat_map(found => found.map((_, cell) => cell.average)).sorted_by(one => one)
  top = if averages.is_empty() {
    1.0
  } else {
    min(percentile(averages, 99), 4.0 * percentile(averages, 75))
  }

  stated = legend.only("text.price").text.trim_suffix(" or more").replace(",", "").to_float()
  rounding = if top < 10.0 { min(0.00501, 0.0501 * top) } else { 0.5 }
  expect stated is some(figure) and (figure - top).abs() <= rounding

  ramps = Side.all.map(side => ramp_of(legend, side))
  for index, plot in plots {
    painted = plot.painted()
    expect painted.size == cells[index].size
    for place, cell in cells[index] {
      ramp = ramps[Int(cell.side)]
      shade = (cell.average / top * F64(ramp.size)).ceil().to_int_clamped(1, ramp.size)
      expect painted.get(place) == ramp[shade - 1]
    }
  }
}

type Ordinary = Int where 10 <= it <= 400
type Ordinaries = List<Ordinary> where it.size <= 30
type Large = Int where 400 < it <= 1_000_000_000_000_000

test "large orders in under a quarter of the cells leave a thin cell unlike a full one" (
  others: Ordinaries,
  first: Large,
  more: List<Large>,
) {
  ordinary = [10, 400, 200, 200] + others.map(quantity => Int(quantity))
  large = ([first] + more).map(quantity => Int(quantity))
  quantities = ordinary + large.first_items((ordinary.size - 1) / 3)
  var log = "1 09:00:00 snapshot {quantities.size}\n"
  for id, quantity in quantities { log.add("order {id} buy {50 - id} {quantity}\n") }
  history = session_of(log + "2 09:10:00 change 0 buy 50 10")

  view = View { low: 0, high: 50 }
  svg = test_svg.parse(picture.draw(history, view))
  layout = picture.lay_out(history, view)
  for (id, panel) in [("session", layout.main.panel), ("enlarged", layout.zoom.panel)] {
    painted = Plot(svg.group(id), panel, []).painted()
    (thin_row, full_row) = (50 - panel.prices.low, 49 - panel.prices.low)
    expect painted.get((0, thin_row)) != painted.get((0, full_row))
  }
}

// The ladder has a bar for each side of each row, level with that row in the enlarged view.
fn check_ladder(ladder: Element, zoom: Plot, book: State) {
  expect ladder.origin().y == zoom.group.origin().y
  var bars = ladder.all("rect")
  bars.reverse()
  rows = zoom.rows()
  totals = rows.map(row => book.orders.filter(order => row.has(order.price)).sum(o => o.quantity))
  longest = totals.max() else panic("there's a row")
  room = F64(ladder.only("rect.plot").whole("width") - 12 - 6 * longest.with_commas().size)
  for row in rows {
    var left = 0.0
    for side in Side.all {
      quantity = book.orders.filter(o => o.side == side and row.has(o.price)).sum(o => o.quantity)
      if quantity == 0 { continue }
      bar = bars.pop() else panic("a bar is missing")
      expect bar.only("title").text == "{quantity.with_commas()} to {side.name} at {row.text()}"

      (top, bottom) = (zoom.row_top(row), zoom.bottom(row.low))
      length = max(room * F64(quantity) / F64(longest), 1.0)
      expect is_near(bar.number("y"), top + 0.1 * (bottom - top))
      expect is_near(bar.number("height"), 0.8 * (bottom - top))
      expect is_near(bar.number("x"), left) and is_near(bar.number("width"), length)
      expect is_blue(bar.get("fill")) == (side == :buy)
      left += length
    }
  }

  expect bars.is_empty()
  for label in ladder.all("text.small") {
    row = position_of(
      label.number("y"),
      rows.map(r => (zoom.row_top(r) + zoom.bottom(r.low)) / 2.0),
    )
    expect label.text == totals[row].with_commas()
  }
}

// What waits outside the enlarged view's prices is written just over and just under the ladder.
fn check_beyond(ladder: Element, zoom: Plot, book: State) {
  above = book.orders.filter(order => order.price > zoom.prices.high).sum(order => order.quantity)
  below = book.orders.filter(order => order.price < zoom.prices.low).sum(order => order.quantity)
  lines = ladder.all("text.beyond")
  expect lines.size == [above, below].count(quantity => quantity > 0)
  for (quantity, place, edge) in [(above, "above", 0), (below, "below", zoom.height)] {
    if quantity == 0 { continue }
    expect lines.any(line => {
      line.text == "{quantity.with_commas()} more {place}"
        and (line.whole("y") - edge).abs() <= 20
        and 0 <= line.whole("x") < ladder.only("rect.plot").whole("width")
    })
  }
}

// Nothing that waits at the dashed line is left out, or counted twice.
fn check_book_adds_up(svg: Element) {
  ladder = svg.group("ladder")
  in_bars = ladder.all("rect").sum(bar => first_figure(bar.only("title").text))
  in_lines = ladder.all("text.beyond").sum(line => first_figure(line.text))
  expect in_bars + in_lines == first_figure(svg.group("enlarged").only("text.facts").text)
}

// The "more" lines are on the page and cover nothing, and nor does the title that moves up for one.
fn check_beyond_is_clear(svg: Element) {
  var lines = List<Area>(), others = List<Area>()
  for group in ["total", "enlarged", "ladder", "legend"].map(id => svg.group(id)) {
    for shape in group.children.filter(child => child.tag == "rect" or child.tag == "text") {
      edit areas = if shape.get("class") == "beyond" { lines } else { others }
      areas.push(area_of(shape, group))
    }
  }

  for line in lines {
    expect svg.only("g").origin().x + line.right <= svg.number("width")
    expect line.bottom <= svg.number("height")
    expect not others.any(other => other.meets(line))
  }

  title = area_of(svg.group("enlarged").only("text.heading"), svg.group("enlarged"))
  expect others.count(other => other.meets(title)) == 1
}

test "the longest lines about what's out of view are clear of full bars and long labels" {
  // The last time label is at the enlarged view's edge, and its top row stands out above it.
  (far, most) = (999_999_999_999_999_999, 2_000_000_000_000_000_000)
  svg = test_svg.parse(
    picture.draw(
      session_of("""
        1 09:00:00 snapshot 4
        order a sell {far} {most}
        order b sell 8400 {most}
        order c buy 0 {most}
        order d buy -{far} {most}
        2 09:00:00.000000001 fill b sell 8400 {most / 2}
        3 09:00:00.000000001 fill a sell {far} 1
        4 09:00:00.000000001 fill c buy 0 1
        5 09:00:00.000008007 change a sell {far} {most}
        """),
      View { low: 0, high: 8400 },
    )
  )
  expect svg.group("ladder").all("text.beyond").size == 2
  expect svg.group("ladder").all("rect").any(bar => bar.number("y") < 0.0)
  expect svg.group("enlarged").all("text.time").any(label => label.number("x") > 785.0)
  check_book_adds_up(svg)
  check_beyond_is_clear(svg)
}

test "what waits in a top row of just one tick can be seen" {
  history = session_of("""
    1 09:00:00 add a sell 9900 5
    2 09:00:00 add b buy 0 5
    3 09:00:10 change b buy 0 5
    """)

  // The main chart has 100 ticks to a row, so 9900 is left over.
  svg = test_svg.parse(picture.draw(history, View { low: 0, high: 9900 }))
  boxes = svg.group("session").only("g.heat").children.flat_map(path => path.strokes())
  expect boxes.size == 2 and boxes.all(box => box[2].y - box[0].y >= 3.9)
}

fn lightness(color: Str) -> Int {
  [1, 3, 5].sum(at => Int(color[at..at + 2].parse_digits(16) else panic("it's hexadecimal")))
}

test "each side's shades have their own hue, and grow lighter than an empty cell at every step" {
  svg = test_svg.parse(picture.draw(session_of("1 09:00:00 snapshot 0")))
  (_, some(empty)) = svg.only("style").text.cut_text(".plot \{ fill: ") else panic("it has a fill")
  for side in Side.all {
    ramp = ramp_of(svg.group("legend"), side)
    expect ramp.size == 24 and ramp.all(color => is_blue(color) == (side == :buy))
    expect lightness(ramp[0]) >= 2 * lightness(empty)
    for shade in 1..ramp.size { expect lightness(ramp[shade]) > lightness(ramp[shade - 1]) }
  }
}

// The caption above a chart says what its rows and circles stand for, and all that's out of view.
fn check_scales(plot: Plot, all_trades: [Trade]) {
  var parts: List<Text> = ["Prices in ticks"]
  ticks = plot.rows()[0].ticks()
  if ticks > 1 { parts.push("{ticks.with_commas()} ticks to a row") }
  if plot.group.all("g.trade").map(group => read_bubble(group).volume).max() is some(volume) {
    parts.push("the largest circle is {volume.with_commas()}")
  }

  hidden = plot.trades(all_trades).count(trade => not plot.prices.has(trade.traded.price))
  if hidden > 0 {
    parts.push("{hidden.with_noun("trade", "trades")} out of view")
  }

  if plot.states.any(state => state.orders.any(order => not plot.prices.has(order.price))) {
    parts.push("more orders wait at prices out of view")
  }

  expect plot.group.only("text").text == parts.join(" · ")
}

fn check_overview(caption: Str, main: Plot, scene: Scene, conflicts: [Conflict]) {
  trades = main.trades(scene.trades())
  volume = trades.sum(trade => trade.traded.quantity)
  gaps = scene.outages().count(outage => outage.is_in(main.start, main.end))
  conflict_count = conflicts.count(conflict => main.start <= conflict.time < main.end)
  expect caption.split_text(" · ").map(part => "{part}") == [
    "{session_time.format(main.start)} to {session_time.format(main.end - 1)}",
    "{volume.with_commas()} traded in {trades.size.with_noun("trade", "trades")}",
    gaps.with_noun("gap", "gaps"),
    conflict_count.with_noun("conflict", "conflicts"),
    main.marked_lines(scene).size.with_noun("other odd moment", "other odd moments"),
  ]
}

fn check_book_caption(caption: Str, book: State) {
  parts = caption.split_text(" · ").map(part => "{part}")
  expect session_time.parse(parts[0]) == book.start
  expect parts[1] == "{book.total().with_commas()} waiting"
  expect parts[2] == (book.best(:buy).map(price => "best buy {price}") else "no buy orders")
  expect parts[3] == (book.best(:sell).map(price => "best sell {price}") else "no sell orders")
  expect parts.has("uncertain, since messages were lost") == book.is_doubtful
}

test "at each listed period's time, the chosen moment's book is in that state" (scene: Scene) {
  (history, spread) = (session_of(scene.log()), scene.spread())
  for line in odd.list(history, history.period, spread) {
    [time, _, kind, ..] = line.text().words().map(word => "{word}") else panic("it has a kind")
    if kind is not ("crossed" | "wide" | "no-buy" | "no-sell") { continue }
    svg = test_svg.parse(picture.draw(history, View { chosen: session_time.parse(time) }))
    [shown_time, _, buy, sell] = svg.group("enlarged")
        .only("text.facts").text
        .split_text(" · ")
        .map(part => "{part}")
      else panic("the book isn't uncertain")
    expect shown_time == time
    expect is_in_state(kind, figures_in(buy).first(), figures_in(sell).first(), spread)
  }
}

fn classes_in(element: Element) -> List<Text> {
  own: List<Text> = element.get("class").words().map(word => "{word}")
  own + element.children.flat_map(child => classes_in(child))
}

fn eventful_picture() -> Element {
  scene = Scene { lines: eventful(), pace: :usual, figures: :small }
  test_svg.parse(picture.draw(session_of(scene.log())))
}

test "every shape has a style, and a gap's is the hatch pattern" {
  svg = eventful_picture()
  style = svg.only("style").text
  for class in classes_in(svg) {
    expect style.contains(".{class} ") or style.contains(".{class}.")
  }

  pattern = svg.only("pattern")
  expect style.contains(".gap \{ fill: url(#{pattern.get("id")}) }")
  expect pattern.all("rect").any(stripe => 0.0 < stripe.number("width") < pattern.number("width"))
}

test "both charts have every layer, and none hides one that belongs above it" {
  chart = eventful_picture().group(each("session", "enlarged"))
  layers = ["rect.plot", "g.heat", "svg.", "rect.gap", "g.trade", "path.conflict"]
  var order = chart.children.filter_map(child => layers.find("{child.tag}.{child.get("class")}"))
  order.dedup()
  expect order == [0, 1, 2, 3, 4, 5]
}

test "the plots are on the page, and apart" {
  svg = eventful_picture()
  margin = svg.only("g").origin().x
  boxes = ["session", "total", "enlarged", "ladder"].map(id => {
    (origin, plot) = (svg.group(id).origin(), svg.group(id).only("rect.plot"))
    (origin, Point { x: origin.x + plot.number("width"), y: origin.y + plot.number("height") })
  })

  expect svg.get("viewBox") == "0 0 {svg.get("width")} {svg.get("height")}"
  for index, (from, to) in boxes {
    expect margin + from.x >= 0.0 and margin + to.x <= svg.number("width")
    expect from.y >= 0.0 and to.y <= svg.number("height")
    expect boxes[..index].all(((_, earlier)) => earlier.x <= from.x or earlier.y <= from.y)
  }
}

test "the legend names each side's line and circle" {
  legend = eventful_picture().group("legend")
  side = each(Side.all)
  line = legend.only("path.best {side.name}").strokes()[0][0].y
  circle = legend.only("g.trade").only("circle.{side.name}").number("cy")
  for (y, words) in [
    (line, "Best {side.name}ing price"),
    (circle, "Trades that filled {side.name} orders"),
  ] {
    expect legend.all("text").any(text => text.text == words and (text.number("y") - y).abs() < 6.0)
  }
}

test "the legend explains the odd moments' marks, and all of it is on the page" {
  svg = eventful_picture()
  legend = svg.group("legend")
  y = legend.only("rect.odd").number("y")
  expect legend.all("text").any(text => {
    text.text == "Other odd moments" and 0.0 < text.number("y") - y < 12.0
  })

  expect legend.all("text").all(text => area_of(text, legend).bottom <= svg.number("height"))
}
