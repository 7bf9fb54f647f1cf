import ./book { Level }
import ./market { Side }
import ./session { Period, waiting_at }
import ./test_logs { Line, is_doubtful_at, log_of, orders_at, session_of }

test "the session agrees with a plain model at every nanosecond" (lines: List<Line>) {
  replayed = session_of(log_of(lines))
  end = lines.sum(line => line.pause) + 1
  expect replayed.period == Period { start: 0, end }
  expect replayed.trades.map(trade => trade.traded.quantity)
    == lines.filter_map(line => if line.action is :fill(held) { held.quantity } else { none })

  for time in 0..end {
    orders = orders_at(lines, time)
    [stretch] = replayed.stretches_in(Period { start: time, end: time + 1 })
      else panic("each nanosecond is in one stretch")
    expect stretch.waiting == orders.sum(order => order.quantity)
    expect stretch.is_in_gap == is_doubtful_at(lines, time)
    expect replayed.gaps.any(gap => gap.start <= time < gap.end) == is_doubtful_at(lines, time)
    for side in Side.all {
      on_side = orders.filter(order => order.side == side)
      prices = on_side.map(order => Int(order.price))
      expect stretch.best(side) == if side == :buy { prices.max() } else { prices.min() }
      for price in -2..=4 {
        steps = replayed.levels.get(Level { side, price })
        expect (steps.map(found => waiting_at(found, time)) else 0)
          == on_side.filter(order => order.price == price).sum(order => order.quantity)
      }
    }
  }
}
