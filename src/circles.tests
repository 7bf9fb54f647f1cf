import ./market { Order, PriceRange }
import ./session { Period }

// A nanosecond and a tick are each one pixel.
const unit_panel = Panel {
  width: 100,
  height: 100,
  period: Period { start: 0, end: 100 },
  prices: PriceRange { low: 0, high: 99 },
}

type Spot = Int where 0 <= it < 100
type Volume = Int where 1 <= it <= 1_000_000

fn trade(time: Int, price: Int, side: Side, quantity: Int) -> Trade {
  Trade { time, traded: Order { side, price, quantity } }
}

test "circles don't overlap, and each is where one of its trades was" (
  drawn: List<(Spot, Spot, Side, Volume)>,
) {
  trades = drawn.map(((time, price, side, quantity)) => trade(time, price, side, quantity))
  circles = arrange(trades, unit_panel)
  largest = largest_volume(circles) else return
  for index, circle in circles {
    expect trades.any(one => one.time == circle.time and one.traded.price == circle.price)
    expect circle.extent.first <= circle.time <= circle.extent.last
    expect circle.extent.low <= circle.price <= circle.extent.high
    for other in circles[..index] {
      distance = F64((circle.time - other.time).pow(2) + (circle.price - other.price).pow(2)).sqrt()
      expect distance + 1e-9 >= radius(circle.volume(), largest) + radius(other.volume(), largest)
    }
  }
}

test "only trades that are close are merged, and their volumes add up beyond a float's precision" {
  large = (1 << 60) + 1
  trades = [trade(10, 50, :buy, 2), trade(18, 51, :sell, large), trade(80, 50, :sell, 7)]
  [both, alone] = arrange(trades, unit_panel) else panic("there are two circles")
  expect both.volume() == large + 2 and both.from_buyers == 2 and both.trade_count == 2
  expect (both.time, both.price) == (18, 51)
  expect both.extent == Extent { first: 10, last: 18, low: 50, high: 51 }
  expect alone == circle_of(trades[2])
}

test "four times the volume is twice the radius" {
  expect radius(400, 400) == 2.0 * radius(100, 400)
}
