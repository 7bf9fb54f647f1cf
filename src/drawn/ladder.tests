// Checks the book at the dashed line: its bars, and its lines about what waits beyond them.
import server/scenarios
import ../framing { View }
import ../main { with_tool }
import ../market { Side }
import ../picture
import ../test_commands { quietly_drawn }
import ../test_logs { session_of }
import ../test_scenes { State }
import ../test_svg { Element, is_near }
import ./areas { Area, area_of }
import ./plots { Plot, first_figure, is_blue, position_of }

// The ladder has a bar for each side of each row, level with that row in the enlarged view.
pub fn check_ladder(ladder: Element, zoom: Plot, book: State) {
  expect ladder.origin().y == zoom.group.origin().y
  var bars = ladder.all("rect")
  bars.reverse()
  rows = zoom.rows()
  totals = rows.map(row => book.orders.filter(order => row.has(order.price)).sum(o => o.quantity))
  longest = totals.max() else panic("there's a row")
  room = F64(ladder.only("rect.plot").whole("width") - 12 - 6 * longest.with_commas().size)
  for row in rows {
    var left = 0.0
    for side in Side.all {
      quantity = book.orders.filter(o => o.side == side and row.has(o.price)).sum(o => o.quantity)
      if quantity == 0 { continue }
      bar = bars.pop() else panic("a bar is missing")
      expect bar.only("title").text == "{quantity.with_commas()} to {side.name} at {row.text()}"

      (top, bottom) = (zoom.row_top(row), zoom.bottom(row.low))
      length = max(room * F64(quantity) / F64(longest), 1.0)
      expect is_near(bar.number("y"), top + 0.1 * (bottom - top))
      expect is_near(bar.number("height"), 0.8 * (bottom - top))
      expect is_near(bar.number("x"), left) and is_near(bar.number("width"), length)
      expect is_blue(bar.get("fill")) == (side == :buy)
      left += length
    }
  }

  expect bars.is_empty()
  for label in ladder.all("text.small") {
    row = position_of(
      label.number("y"),
      rows.map(r => (zoom.row_top(r) + zoom.bottom(r.low)) / 2.0),
    )
    expect label.text == totals[row].with_commas()
  }
}

// What waits outside the enlarged view's prices is written just over and just under the ladder.
pub fn check_beyond(ladder: Element, zoom: Plot, book: State) {
  above = book.orders.filter(order => order.price > zoom.prices.high).sum(order => order.quantity)
  below = book.orders.filter(order => order.price < zoom.prices.low).sum(order => order.quantity)
  lines = ladder.all("text.beyond")
  expect lines.size == [above, below].count(quantity => quantity > 0)
  for (quantity, place, edge) in [(above, "above", 0), (below, "below", zoom.height)] {
    if quantity == 0 { continue }
    expect lines.any(line => {
      line.text == "{quantity.with_commas()} more {place}"
        and (line.whole("y") - edge).abs() <= 20
        and 0 <= line.whole("x") < ladder.only("rect.plot").whole("width")
    })
  }
}

// Nothing that waits at the dashed line is left out, or counted twice.
pub fn check_book_adds_up(svg: Element) {
  ladder = svg.group("ladder")
  in_bars = ladder.all("rect").sum(bar => first_figure(bar.only("title").text))
  in_lines = ladder.all("text.beyond").sum(line => first_figure(line.text))
  expect in_bars + in_lines == first_figure(svg.group("enlarged").only("text.facts").text)
}

// The "more" lines are on the page and cover nothing, and nor does the title that moves up for one.
pub fn check_beyond_is_clear(svg: Element) {
  var lines = List<Area>(), others = List<Area>()
  for group in ["total", "enlarged", "ladder", "legend"].map(id => svg.group(id)) {
    for shape in group.children.filter(child => child.tag == "rect" or child.tag == "text") {
      edit areas = if shape.get("class") == "beyond" { lines } else { others }
      areas.push(area_of(shape, group))
    }
  }

  for line in lines {
    expect svg.only("g").origin().x + line.right <= svg.number("width")
    expect line.bottom <= svg.number("height")
    expect not others.any(other => other.meets(line))
  }

  title = area_of(svg.group("enlarged").only("text.heading"), svg.group("enlarged"))
  expect others.count(other => other.meets(title)) == 1
}

test "a book with no bars at the dashed line says what waits above and below" with scenarios {
  with_tool(() => {
    svg = quietly_drawn("""
      1 09:30:00 snapshot 4
      order a buy 999 100
      order b sell 1001 100
      order c buy 900 700
      order d sell 1100 1300
      2 09:35:00 cancel a
      3 09:35:00 cancel b
      4 09:35:00.2 add e buy 999 100
      5 09:35:00.2 add f sell 1001 100
      6 09:40:00 fill f sell 1001 10

      """)
    expect svg.contains(">09:35:00 · 2,000 waiting ·")
    expect not svg.contains(" to buy at ") and not svg.contains(" to sell at ")
    expect svg.contains(">1,300 more above<") and svg.contains(">700 more below<")
  })
}

test "the longest lines about what's out of view are clear of full bars and long labels" {
  // The last time label is at the enlarged view's edge, and its top row stands out above it.
  (far, most) = (999_999_999_999_999_999, 2_000_000_000_000_000_000)
  svg = test_svg.parse(
    picture.draw(
      session_of("""
        1 09:00:00 snapshot 4
        order a sell {far} {most}
        order b sell 8400 {most}
        order c buy 0 {most}
        order d buy -{far} {most}
        2 09:00:00.000000001 fill b sell 8400 {most / 2}
        3 09:00:00.000000001 fill a sell {far} 1
        4 09:00:00.000000001 fill c buy 0 1
        5 09:00:00.000008007 change a sell {far} {most}
        """),
      View { low: 0, high: 8400 },
    )
  )
  expect svg.group("ladder").all("text.beyond").size == 2
  expect svg.group("ladder").all("rect").any(bar => bar.number("y") < 0.0)
  expect svg.group("enlarged").all("text.time").any(label => label.number("x") > 785.0)
  check_book_adds_up(svg)
  check_beyond_is_clear(svg)
}
