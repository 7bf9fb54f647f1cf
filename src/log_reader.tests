import ./book { Level }
import ./market { Side }
import ./session { Period, waiting_at }
import ./test_logs { Line, is_doubtful_at, log_of, orders_at, session_of }

test "the session agrees with a plain model at every nanosecond" (lines: List<Line>) {
  replayed = session_of(log_of(lines))
  end = lines.sum(line => line.pause) + 1
  expect replayed.period == Period { start: 0, end }
  expect replayed.trades.map(trade => trade.traded.quantity)
    == lines.filter_map(line => if line.action is :fill(held) { held.quantity } else { none })

  for time in 0..end {
    orders = orders_at(lines, time)
    [stretch] = replayed.stretches_in(Period { start: time, end: time + 1 })
      else panic("each nanosecond is in one stretch")
    expect stretch.waiting == orders.sum(order => order.quantity)
    expect stretch.is_in_gap == is_doubtful_at(lines, time)
    expect replayed.gaps.any(gap => gap.start <= time < gap.end) == is_doubtful_at(lines, time)
    for side in Side.all {
      on_side = orders.filter(order => order.side == side)
      prices = on_side.map(order => Int(order.price))
      expect stretch.best(side) == if side == :buy { prices.max() } else { prices.min() }
      for price in -2..=4 {
        steps = replayed.levels.get(Level { side, price })
        expect (steps.map(found => waiting_at(found, time)) else 0)
          == on_side.filter(order => order.price == price).sum(order => order.quantity)
      }
    }
  }
}

test "a bad log is refused with its line's number" {
  most = Int.max_value()
  second_line = each("2 08:59:59 cancel a", "2 09:00:01 fill a buy 1 1", "2 09:00:01 snapshot 1")
  expect session_of("1 09:00:00 fill a buy 1 {most}\n{second_line}") fails BadLog {
    line_number: some(2),
    ..,
  }

  expect session_of("1 09:00:00 add a buy 1 {most}\n2 09:00:00 add b buy 1 1") fails BadLog {
    line_number: some(2),
    ..,
  }

  expect session_of("# Nothing happened.") fails BadLog { line_number: none, .. }
}

test "a snapshot whose total can't be counted is refused" {
  snapshot = "snapshot 2\norder a buy 1 {Int.max_value()}\norder b sell 2 1"
  expect session_of("1 09:00:00 {snapshot}") fails BadLog { line_number: some(1), .. }
  expect session_of("1 09:00:00 snapshot 0\n2 09:00:00 {snapshot}") fails BadLog {
    line_number: some(2),
    ..,
  }
}

// The lines of a well-formed message that's refused after a log in which all that can be counted
// has traded and waits. That log's numbers are 1 and 3, and it ends at 09:00:00.
fn refused_messages() -> List<List<Text>> {
  orders: List<Text> = ["order x buy 1 {Int.max_value()}", "order y sell 2 1", "order z sell 3 1"]
  [
    ["2 09:00:00 cancel a"],
    ["3 09:00:00 snapshot 2", orders[1], orders[2]],
    ["1000 08:00:00 cancel a"],
    ["1000 08:00:00 snapshot 0"],
    ["1000 08:00:00 snapshot 2", orders[1], orders[2]],
    ["1000 09:00:00 add b buy 1 1"],
    ["1000 09:00:00 change b buy 1 1"],
    ["1000 09:00:00 fill a buy 1 1"],
    ["1000 09:00:00 snapshot 3", orders[0], orders[1], orders[2]],
  ]
}

test "any refused message is reported where it begins, whatever lines are around or in it" (
  padding: List<(u8, Bool)>,
) {
  most = Int.max_value()
  before: List<Text> = [
    "1 09:00:00 fill a buy 1 {most}",
    "3 09:00:00 snapshot 1",
    "order a buy 1 {most}",
  ]
  for refused in refused_messages() {
    var lines = before + refused + ["1001 09:00:01 cancel a"]
    for (place, is_blank) in padding {
      lines.insert(Int(place) % lines.size, if is_blank { "" } else { "# a comment" })
    }

    _ = session_of(lines.join("\n")) catch bad {
      expect bad.line_number == lines.find(refused[0]).map(index => index + 1)
      continue
    }

    panic("`{refused[0]}` was accepted")
  }
}
