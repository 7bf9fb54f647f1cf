// Checks the trades' circles.
import math { tau }
import server/scenarios { run_command }
import ../framing { View }
import ../main { with_tool }
import ../market { Side }
import ../picture
import ../session { Trade }
import ../session_time
import ../test_commands { plain_log }
import ../test_logs { session_of }
import ../test_svg { Element, Point, is_near, passes_through }
import ./plots { Plot, figures_in }

// A circle, with the figures that a user gets by pointing at it.
pub data Bubble {
  center: Point,
  radius: F64,
  volume: Int,
  count: Int,
  buy: Int,
  sell: Int,
  prices: List<Int>,
  times: List<Int>,
}

pub fn read_bubble(group: Element) -> Bubble {
  [size, sides, period] =
    group.only("title").text.replace(",", "").lines() else panic("a circle's title has three lines")
  [volume, count, ..] = figures_in(size) else panic("it gives a volume and a count")
  [buy, sell] = figures_in(sides) else panic("it gives each side's volume")
  expect sides == "{buy} filled buy orders {sell} filled sell orders"
  Bubble {
    center: group.origin(),
    radius: group.only(if buy >= sell { "circle.buy" } else { "circle.sell" }).number("r"),
    volume,
    count,
    buy,
    sell,
    prices: figures_in(size)[2..],
    times: period.words().filter_map(word => session_time.parse(word)),
  }
}

// `ends` is one figure, or the first and the last.
fn spans(ends: [Int], figure: Int) -> Bool { ends[0] <= figure <= ends[ends.size - 1] }

fn Bubble.spans(self, trade: Trade) -> Bool {
  spans(@times, trade.time) and spans(@prices, trade.traded.price)
}

fn volume_on(trades: [Trade], side: Side) -> Int {
  trades.filter(trade => trade.traded.side == side).sum(trade => trade.traded.quantity)
}

pub fn check_circles(plot: Plot, all_trades: [Trade]) {
  trades = plot.trades(all_trades).filter(trade => plot.prices.has(trade.traded.price))
  groups = plot.group.all("g.trade")
  bubbles = groups.map(group => read_bubble(group))
  expect bubbles.sum(bubble => bubble.buy) == volume_on(trades, :buy)
  expect bubbles.sum(bubble => bubble.sell) == volume_on(trades, :sell)
  expect bubbles.sum(bubble => bubble.count) == trades.size
  expect trades.all(trade => bubbles.any(bubble => bubble.spans(trade)))

  largest = bubbles.map(bubble => bubble.volume).max() else return
  for index, bubble in bubbles {
    inside = trades.filter(trade => bubble.spans(trade))
    expect bubble.volume == bubble.buy + bubble.sell
    expect bubble.buy <= volume_on(inside, :buy) and bubble.sell <= volume_on(inside, :sell)
    expect inside.any(trade => {
      is_near(bubble.center.x, plot.x(trade.time))
        and is_near(bubble.center.y, plot.y(trade.traded.price))
    })

    radius = max(13.0 * (F64(bubble.volume) / F64(largest)).sqrt(), 3.0)
    expect is_near(bubble.radius, radius)
    check_wedge(groups[index], bubble, radius)

    // Six figures were rounded, which can bring two circles a quarter of a pixel closer.
    for other in bubbles[..index] {
      (dx, dy) = (bubble.center.x - other.center.x, bubble.center.y - other.center.y)
      expect (dx * dx + dy * dy).sqrt() >= bubble.radius + other.radius - 0.25
    }
  }
}

// The smaller side has its share of the circle, clockwise from the top.
fn check_wedge(group: Element, bubble: Bubble, radius: F64) {
  smaller = min(bubble.buy, bubble.sell)
  expect group.children.count(child => child.tag == "path") == if smaller == 0 { 0 } else { 1 }
  if smaller == 0 { return }

  wedge = group.only(if bubble.buy >= bubble.sell { "path.sell" } else { "path.buy" })
  angle = tau * F64(smaller) / F64(bubble.volume)
  end = (radius * angle.sin(), -radius * angle.cos())
  expect passes_through(wedge.strokes()[0], [(0.0, 0.0), (0.0, -radius), end])
}

test "a tiny trade beside a huge one has the smallest circle that can be seen" {
  svg = test_svg.parse(picture.draw(session_of("""
    1 09:00:00 fill a buy 10 1000000
    2 09:00:01 fill a buy 10 250000
    3 09:00:02 fill a buy 10 1
    """)))
  radii = svg.group("session").all("g.trade").map(group => read_bubble(group).radius)
  expect radii == [13.0, 6.5, 3.0]
}

test "a circle that spans times and prices is drawn at its largest trade" {
  history = session_of("""
    1 00:00:00 snapshot 0
    2 00:00:49.5 fill a buy 49 1
    3 00:00:50 fill a buy 50 100
    4 00:00:50.5 fill a buy 51 1
    5 00:01:39.999999999 snapshot 0
    """)
  svg = test_svg.parse(picture.draw(history, View { low: 0, high: 99 }))
  bubble = read_bubble(svg.group("session").only("g.trade"))
  expect bubble.center == Point { x: 630.0, y: 198.0 }
  expect bubble.prices == [49, 51] and bubble.times == [49_500_000_000, 50_500_000_000]
}

test "a merged circle gives its exact volume" with scenarios {
  with_tool(() => {
    fills = "5 09:30:11 fill s2 sell 103 55\n6 09:30:11.001 fill s2 sell 103 4"
    svg = run_command("draw -", input: plain_log + fills).stdout
    expect svg.contains("<title>30 in 1 trade at 102\n0 filled buy orders, 30 filled sell orders\n")
    expect svg.contains("<title>59 in 2 trades at 103\n")
  })
}
