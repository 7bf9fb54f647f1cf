// Measures what's in the SVG, and compares it with a plain model of the log. Two things are taken
// from the program: which times and prices each chart covers, and the list of conflicts.
import ./drawn/areas { area_of }
import ./drawn/axes {
  check_frame, check_framing, check_moment_line, check_price_axis, check_time_axis,
}
import ./drawn/circles { check_circles, read_bubble }
import ./drawn/gaps { check_gap_labels_are_clear, check_hatching }
import ./drawn/ladder { check_beyond, check_beyond_is_clear, check_book_adds_up, check_ladder }
import ./drawn/marks { check_conflicts, check_marks, check_marks_are_clear }
import ./drawn/plots { Plot, figures_in }
import ./drawn/shades { check_shades }
import ./drawn/steps { check_best_prices, check_total }
import ./framing { View }
import ./market { Side }
import ./odd
import ./picture
import ./session { Conflict, Trade }
import ./session_time
import ./test_lists { is_in_state }
import ./test_logs { session_of }
import ./test_scenes { Figures, Pace, Scene, State, eventful, states_in, thinnest_in }
import ./test_svg { Element, Point }

test "the picture shows what a plain model of the log does" (scene: Scene) { check(scene) }

test "an eventful session is drawn truly at every scale, whole or in part" {
  whole = Scene { lines: eventful(), pace: each(Pace.all), figures: each(Figures.all), width: 3 }
  check(each(whole, Scene { ..whole, times: (10, 60), prices: (0, 2) }, Scene { ..whole, at: 83 }))
}

fn check(scene: Scene) {
  (history, view, states) = (session_of(scene.log()), scene.view(), scene.states())
  svg = test_svg.parse(picture.draw(history, view))
  layout = picture.lay_out(history, view)
  main = Plot(svg.group("session"), layout.main.panel, states)
  strip = Plot(svg.group("total"), layout.main.panel, states)
  zoom = Plot(svg.group("enlarged"), layout.zoom.panel, states)
  expect main.start == (view.from else states[0].start)
  expect main.end == (view.to.map(to => to + 1) else states[states.size - 1].end)
  expect main.prices.low == (view.low else main.prices.low)
  expect main.prices.high == (view.high else main.prices.high)

  // The main chart is read off the strip's time axis.
  expect strip.width == main.width and strip.group.origin().x == main.group.origin().x
  for plot in [strip, zoom] { check_time_axis(plot) }
  for plot in [main, zoom] { check_price_axis(plot) }

  enlarged = if view.chosen is some(time) {
    states_in(states, time, time + 1)[0]
  } else {
    thinnest_in(states, main.start, main.end)
  }

  expect zoom.group.only("text.heading").text
    == if scene.at is none { "Thinnest moment" } else { "Chosen moment" }
  for plot in [strip, zoom] { check_moment_line(plot, enlarged.start) }
  check_frame(main, zoom)
  if scene.prices is none {
    for plot in [main, zoom] { check_framing(plot, main, scene.trades()) }
  }

  check_total(strip)
  for plot in [main, strip, zoom] { check_hatching(plot, scene.outages()) }
  for plot in [main, zoom] {
    check_best_prices(plot)
    check_conflicts(plot, history.conflicts)
    check_marks(plot, plot.marked_lines(scene))
    check_circles(plot, scene.trades())
    check_gap_labels_are_clear(plot.group)
    check_scales(plot, scene.trades())
  }

  check_shades([main, zoom], svg.group("legend"))
  check_ladder(svg.group("ladder"), zoom, enlarged)
  check_beyond(svg.group("ladder"), zoom, enlarged)
  check_book_adds_up(svg)
  check_beyond_is_clear(svg)
  check_marks_are_clear(svg)
  check_overview(svg.only("g").only("text.facts").text, main, scene, history.conflicts)
  check_book_caption(zoom.group.only("text.facts").text, enlarged)
}

// The caption above a chart says what its rows and circles stand for, and all that's out of view.
fn check_scales(plot: Plot, all_trades: [Trade]) {
  var parts: List<Text> = ["Prices in ticks"]
  ticks = plot.rows()[0].ticks()
  if ticks > 1 { parts.push("{ticks.with_commas()} ticks to a row") }
  if plot.group.all("g.trade").map(group => read_bubble(group).volume).max() is some(volume) {
    parts.push("the largest circle is {volume.with_commas()}")
  }

  hidden = plot.trades(all_trades).count(trade => not plot.prices.has(trade.traded.price))
  if hidden > 0 {
    parts.push("{hidden.with_noun("trade", "trades")} out of view")
  }

  if plot.states.any(state => state.orders.any(order => not plot.prices.has(order.price))) {
    parts.push("more orders wait at prices out of view")
  }

  expect plot.group.only("text").text == parts.join(" · ")
}

fn check_overview(caption: Str, main: Plot, scene: Scene, conflicts: [Conflict]) {
  trades = main.trades(scene.trades())
  volume = trades.sum(trade => trade.traded.quantity)
  gaps = scene.outages().count(outage => outage.is_in(main.start, main.end))
  conflict_count = conflicts.count(conflict => main.start <= conflict.time < main.end)
  expect caption.split_text(" · ").map(part => "{part}") == [
    "{session_time.format(main.start)} to {session_time.format(main.end - 1)}",
    "{volume.with_commas()} traded in {trades.size.with_noun("trade", "trades")}",
    gaps.with_noun("gap", "gaps"),
    conflict_count.with_noun("conflict", "conflicts"),
    main.marked_lines(scene).size.with_noun("other odd moment", "other odd moments"),
  ]
}

fn check_book_caption(caption: Str, book: State) {
  parts = caption.split_text(" · ").map(part => "{part}")
  expect session_time.parse(parts[0]) == book.start
  expect parts[1] == "{book.total().with_commas()} waiting"
  expect parts[2] == (book.best(:buy).map(price => "best buy {price}") else "no buy orders")
  expect parts[3] == (book.best(:sell).map(price => "best sell {price}") else "no sell orders")
  expect parts.has("uncertain, since messages were lost") == book.is_doubtful
}

test "at each listed period's time, the chosen moment's book is in that state" (scene: Scene) {
  (history, spread) = (session_of(scene.log()), scene.spread())
  for line in odd.list(history, history.period, spread) {
    [time, _, kind, ..] = line.text().words().map(word => "{word}") else panic("it has a kind")
    if kind is not ("crossed" | "wide" | "no-buy" | "no-sell") { continue }
    svg = test_svg.parse(picture.draw(history, View { chosen: session_time.parse(time) }))
    [shown_time, _, buy, sell] = svg.group("enlarged")
        .only("text.facts").text
        .split_text(" · ")
        .map(part => "{part}")
      else panic("the book isn't uncertain")
    expect shown_time == time
    expect is_in_state(kind, figures_in(buy).first(), figures_in(sell).first(), spread)
  }
}

fn classes_in(element: Element) -> List<Text> {
  own: List<Text> = element.get("class").words().map(word => "{word}")
  own + element.children.flat_map(child => classes_in(child))
}

fn eventful_picture() -> Element {
  scene = Scene { lines: eventful(), pace: :usual, figures: :small }
  test_svg.parse(picture.draw(session_of(scene.log())))
}

test "every shape has a style, and a gap's is the hatch pattern" {
  svg = eventful_picture()
  style = svg.only("style").text
  for class in classes_in(svg) {
    expect style.contains(".{class} ") or style.contains(".{class}.")
  }

  pattern = svg.only("pattern")
  expect style.contains(".gap \{ fill: url(#{pattern.get("id")}) }")
  expect pattern.all("rect").any(stripe => 0.0 < stripe.number("width") < pattern.number("width"))
}

test "both charts have every layer, and none hides one that belongs above it" {
  chart = eventful_picture().group(each("session", "enlarged"))
  layers = ["rect.plot", "g.heat", "svg.", "rect.gap", "g.trade", "path.conflict"]
  var order = chart.children.filter_map(child => layers.find("{child.tag}.{child.get("class")}"))
  order.dedup()
  expect order == [0, 1, 2, 3, 4, 5]
}

test "the plots are on the page, and apart" {
  svg = eventful_picture()
  margin = svg.only("g").origin().x
  boxes = ["session", "total", "enlarged", "ladder"].map(id => {
    (origin, plot) = (svg.group(id).origin(), svg.group(id).only("rect.plot"))
    (origin, Point { x: origin.x + plot.number("width"), y: origin.y + plot.number("height") })
  })

  expect svg.get("viewBox") == "0 0 {svg.get("width")} {svg.get("height")}"
  for index, (from, to) in boxes {
    expect margin + from.x >= 0.0 and margin + to.x <= svg.number("width")
    expect from.y >= 0.0 and to.y <= svg.number("height")
    expect boxes[..index].all(((_, earlier)) => earlier.x <= from.x or earlier.y <= from.y)
  }
}

test "the legend names each side's line and circle" {
  legend = eventful_picture().group("legend")
  side = each(Side.all)
  line = legend.only("path.best {side.name}").strokes()[0][0].y
  circle = legend.only("g.trade").only("circle.{side.name}").number("cy")
  for (y, words) in [
    (line, "Best {side.name}ing price"),
    (circle, "Trades that filled {side.name} orders"),
  ] {
    expect legend.all("text").any(text => text.text == words and (text.number("y") - y).abs() < 6.0)
  }
}

test "the legend explains the odd moments' marks, and all of it is on the page" {
  svg = eventful_picture()
  legend = svg.group("legend")
  y = legend.only("rect.odd").number("y")
  expect legend.all("text").any(text => {
    text.text == "Other odd moments" and 0.0 < text.number("y") - y < 12.0
  })

  expect legend.all("text").all(text => area_of(text, legend).bottom <= svg.number("height"))
}
