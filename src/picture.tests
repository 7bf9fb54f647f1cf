import ./log_reader { BadLog, LogReader }
import ./market { Price, PriceRange }
import ./test_logs { Line, log_of, session_of }
import ./test_svg { Element }

// What a user gets by pointing at each of these shapes.
fn titles(group: Element, selector: Str) -> List<Text> {
  group.all(selector).map(shape => shape.only("title").text)
}

pub const dip = """
  1 09:00:00 snapshot 2
  order a buy 10 500
  order b sell 12 700
  2 09:00:40 fill b sell 12 670
  3 09:00:41 add c sell 13 900
  4 09:01:20 fill a buy 10 1
  """

test "the enlarged view has the thinnest moment's trades and book, and not the others" {
  svg = test_svg.parse(draw(session_of(dip)))
  expect svg.group("session").all("g.trade").size == 2
  expect svg.group("enlarged").only("g.trade").only("title").text.contains("670 in 1 trade at 12")
  expect titles(svg.group("ladder"), "rect") == ["500 to buy at 10", "30 to sell at 12"]
}

test "the enlarged view shows what's left when the nearest orders are briefly pulled" {
  var log = "1 09:00:00 snapshot 30\n"
  for n in 0..30 { log.add("order {n} buy {1000 - n} 5\n") }
  for n in 0..12 { log.add("{2 + n} 09:05:00 cancel {n}\n") }
  for n in 0..12 { log.add("{14 + n} 09:05:00.2 add {n} buy {1000 - n} 5\n") }
  svg = draw(session_of(log + "26 09:10:00 change 0 buy 1000 5"))
  expect svg.contains(">09:05:00 · 90 waiting · best buy 988 ·")
  bars = titles(test_svg.parse(svg).group("ladder"), "rect")
  for price in 985..=988 { expect bars.has("5 to buy at {price}") }
}

test "the enlarged view of a deep book has fewer prices than the main chart" {
  var log = "1 09:00:00 snapshot 50\n"
  for n in 0..50 { log.add("order {n} buy {1000 - n} 5\n") }
  layout = lay_out(session_of(log + "2 09:10:00 change 0 buy 1000 6"), View {})
  expect layout.main.panel.prices == PriceRange { low: 979, high: 1001 }
  expect layout.zoom.panel.prices == PriceRange { low: 991, high: 1001 }
}

test "any log can be drawn" (lines: List<Line>) {
  svg = draw(session_of(log_of(lines)))
  expect not svg.contains("NaN") and not svg.contains("inf")
}

type Early = Int where 0 <= it <= 20

test "any view of a log can be drawn" (
  lines: List<Line>,
  a: Early,
  b: Early,
  low: Price?,
  high: Price?,
) {
  history = session_of(log_of(lines))
  if low is some(bottom) and high is some(top) and bottom > top { return }  // main refuses this.
  view = View { from: min(a, b), to: max(a, b), low, high }
  if min(a, b) >= history.period.end {
    expect draw(history, view) fails OutsideSession { .. }
  } else {
    expect not draw(history, view).contains("NaN")
  }
}

test "the extremes of price, quantity and time can be drawn" {
  price = each(0, 999_999_999_999_999_999)
  svg = draw(session_of("""
    0 {each("00:00:00", "99:59:59.999999999")} add a buy -{price} {Int.max_value() - 1}
    1 99:59:59.999999999 add b sell {price} 1
    {Int.max_value()} 99:59:59.999999999 fill b sell {price} {Int.max_value()}
    """))
  trades = titles(test_svg.parse(svg).group("session"), "g.trade")
  expect trades.any(title => title.contains("9,223,372,036,854,775,807 in 1 trade at {price}"))
}

const example: [u8] = embed "../examples/small.log"

test "a damaged log is drawn or refused" (position: u16, new_byte: u8?) {
  var log = copy example
  index = Int(position) % log.size
  if new_byte is some(byte) { log[index] = byte } else { log.truncate(index) }

  var reader = LogReader()
  for line in log.split('\n') {
    reader.read_line(line) catch BadLog(_) { return }
  }

  history = reader.finish() catch BadLog(_) { return }
  expect draw(history).ends_with("</svg>\n")
}
