// Turns trades into circles that don't overlap, by merging those that would.
import ./market { Price, Side }
import ./panel { Area, Panel }
import ./session { Trade, volume_of }
import ./session_time { Time }

// One trade, or several that were merged. It's drawn at the time and price of one of them, and
// never at an average, which could fall between ticks.
pub data Circle {
  time: Time,
  price: Price,
  from_buyers: Int,  // The volume that filled waiting buy orders.
  from_sellers: Int,
  trade_count: Int,
  extent: Extent,
}
  where from_buyers >= 0,
    from_sellers >= 0,
    from_buyers <= Int.max_value() - from_sellers,
    1 <= trade_count <= from_buyers + from_sellers

// The times and prices that a circle's trades span.
pub data Extent { first: Time, last: Time, low: Price, high: Price }

pub fn Circle.volume(self) -> Int { @from_buyers + @from_sellers }

const max_radius = 13.0
const min_radius = 3.0

// A circle's area is in proportion to its volume, down to the smallest that's easy to see.
fn radius(volume: Int, largest_volume: Int) -> F64 {
  max(max_radius * (F64(volume) / F64(largest_volume)).sqrt(), min_radius)
}

pub fn largest_volume(circles: [Circle]) -> Int? { circles.map(circle => circle.volume()).max() }

pub fn arrange(trades: [Trade], panel: Panel) -> List<Circle> {
  proved require volume_of(trades) <= Int.max_value()
  claim never panics
  claim terminates
  claim result.sum(circle => circle.from_buyers) == volume_on(trades, :buy)
  claim result.sum(circle => circle.from_sellers) == volume_on(trades, :sell)
  claim result.sum(circle => circle.trade_count) == trades.size

  // Merging changes the circles' sizes, so it's repeated until none overlap.
  var circles = merge_by_square(trades, panel)
  proof sides_add_up(trades)
  loop {
    decreases circles.size

    count = circles.size
    circles = merge_overlapping(circles, panel)
    if circles.size == count { return circles }
  }
}

pub spec fn volume_on(trades: [Trade], side: Side) -> Int {
  trades.sum(trade => if trade.traded.side == side { trade.traded.quantity } else { 0 })
}

spec fn total_of(circles: [Circle]) -> Int {
  circles.sum(circle => circle.from_buyers) + circles.sum(circle => circle.from_sellers)
}

proof fn sides_add_up(trades: [Trade]) {
  claim volume_on(trades, :buy) + volume_on(trades, :sell) == volume_of(trades)
}

fn circle_of(trade: Trade) -> Circle {
  (time, price, quantity) = (trade.time, trade.traded.price, trade.traded.quantity)
  Circle {
    time,
    price,
    from_buyers: if trade.traded.side == :buy { quantity } else { 0 },
    from_sellers: if trade.traded.side == :sell { quantity } else { 0 },
    trade_count: 1,
    extent: Extent { first: time, last: time, low: price, high: price },
  }
}

// The merged circle stays where `kept` is.
fn merged(kept: Circle, other: Circle) -> Circle {
  proved require kept.volume() + other.volume() <= Int.max_value()
  claim never panics
  claim result.volume() == kept.volume() + other.volume()
  claim result.price == kept.price

  Circle {
    ..kept,
    from_buyers: kept.from_buyers + other.from_buyers,
    from_sellers: kept.from_sellers + other.from_sellers,
    trade_count: kept.trade_count + other.trade_count,
    extent: Extent {
      first: min(kept.extent.first, other.extent.first),
      last: max(kept.extent.last, other.extent.last),
      low: min(kept.extent.low, other.extent.low),
      high: max(kept.extent.high, other.extent.high),
    },
  }
}

// Even the smallest circles overlap if they're in one square of this size.
const square_pixels = 4

fn square_of(trade: Trade, panel: Panel) -> (Int, Int) {
  y = panel.y(trade.traded.price).to_int_clamped(0, panel.height)
  (panel.column(trade.time) / square_pixels, y / square_pixels)
}

// A quick first pass, after which the number of circles depends on the panel's size alone.
fn merge_by_square(trades: [Trade], panel: Panel) -> List<Circle> {
  proved require volume_of(trades) <= Int.max_value()
  claim result.sum(circle => circle.from_buyers) == volume_on(trades, :buy)
  claim result.sum(circle => circle.from_sellers) == volume_on(trades, :sell)
  claim result.sum(circle => circle.trade_count) == trades.size

  var squares = Map<(Int, Int), Circle>()
  for done, trade in trades {
    invariant squares.values().sum(circle => circle.from_buyers) == volume_on(trades[..done], :buy)
    invariant squares.values().sum(circle => circle.from_sellers)
      == volume_on(trades[..done], :sell)
    invariant squares.values().sum(circle => circle.trade_count) == done

    proof sides_add_up(trades[..done])
    prove volume_of(trades[..done]) + trade.traded.quantity <= volume_of(trades)
    square = square_of(trade, panel)
    prove if squares.get(square) is some(kept) { kept.volume() <= total_of(squares.values()) }
    single = circle_of(trade)
    squares[square] = if squares.get(square) is some(kept) { merged(kept, single) } else { single }
  }

  squares.values()
}

// Where a circle is drawn.
pub data Disc { x: F64, y: F64, radius: F64 }

fn Circle.disc(self, panel: Panel, largest: Int) -> Disc {
  Disc { x: panel.x(@time), y: panel.y(@price), radius: radius(@volume(), largest) }
}

// A disc for each of a chart's circles, sized by the largest of them.
pub fn discs_of(circles: [Circle], panel: Panel) -> List<Disc> {
  largest = largest_volume(circles) else return []
  circles.map(circle => circle.disc(panel, largest))
}

pub fn Disc.meets(self, area: Area) -> Bool {
  (dx, dy) = (@x - @x.clamp(area.left, area.right), @y - @y.clamp(area.top, area.bottom))
  dx * dx + dy * dy < @radius * @radius
}

fn Disc.overlaps(self, other: Disc) -> Bool {
  (dx, dy, reach) = (@x - other.x, @y - other.y, @radius + other.radius)
  dx * dx + dy * dy < reach * reach
}

// Each circle, from the largest down, joins the largest one that it overlaps.
fn merge_overlapping(circles: [Circle], panel: Panel) -> List<Circle> {
  proved require total_of(circles) <= Int.max_value()
  claim result.size <= circles.size
  claim result.sum(circle => circle.from_buyers) == circles.sum(circle => circle.from_buyers)
  claim result.sum(circle => circle.from_sellers) == circles.sum(circle => circle.from_sellers)
  claim result.sum(circle => circle.trade_count) == circles.sum(circle => circle.trade_count)

  by_size = circles.sorted_by(circle => -circle.volume())
  var kept = List<Circle>(), discs = List<Disc>()
  for done, circle in by_size {
    invariant kept.size == discs.size and kept.size <= done
    invariant kept.sum(one => one.from_buyers) == by_size[..done].sum(one => one.from_buyers)
    invariant kept.sum(one => one.from_sellers) == by_size[..done].sum(one => one.from_sellers)
    invariant kept.sum(one => one.trade_count) == by_size[..done].sum(one => one.trade_count)

    prove total_of(by_size[..done]) + circle.volume() <= total_of(by_size)
    disc = circle.disc(panel, by_size[0].volume())
    if discs.find_where(other => other.overlaps(disc)) is some(index) {
      prove kept[index].volume() <= total_of(kept)
      kept[index] = merged(kept[index], circle)
    } else {
      kept.push(circle)
      discs.push(disc)
    }
  }

  kept
}
