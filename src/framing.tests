import ./session_time { hour, second }
import ./test_logs { session_of }

fn framed(log: Str) -> PriceRange {
  history = session_of(log)
  prices_for(history, history.period, 20)
}

const parked = """
  1 09:00:00 snapshot 4
  order stub buy 1 5
  order near buy 990 5
  order a buy 1000 5
  order b sell 1002 5

  """

test "an order far from the market is left out, even if it's briefly the best" {
  expect framed(
    parked + """
      2 09:00:10 cancel a
      3 09:00:10 cancel near
      4 09:00:11 add a buy 1000 5
      5 09:10:00 cancel a
      """
  ) == PriceRange { low: 989, high: 1003 }
}

test "a trade is always in the frame" {
  expect framed(parked + "2 09:00:10 fill b sell 5000 1").high == 5001
}

test "a deep book is shown near the market, however far apart its prices are" {
  spacing = each(1, 25)
  var log = "1 09:00:00 snapshot 100\n"
  for n in 0..100 { log.add("order {n} buy {5000 - n * spacing} 5\n") }
  expect framed(log) == PriceRange { low: 5000 - 20 * spacing - 1, high: 5001 }
}

test "the usual best prices are those of the period that's shown" {
  history = session_of("""
    1 00:00:00 add a buy 100 5
    2 01:00:00 change a buy 5000 5
    3 01:00:10 change a buy 5000 6
    """)
  period = Period { start: hour - second, end: history.period.end }
  expect prices_for(history, period, 20) == PriceRange { low: 99, high: 5001 }
}

test "the enlarged period is centered on the moment, and stays in the session" {
  history = session_of("1 00:00:00 snapshot 0\n2 00:00:00.000000799 snapshot 0")
  expect period_around(history, history.period, 400) == Period { start: 350, end: 450 }
  expect period_around(history, history.period, 0) == Period { start: 0, end: 100 }
  expect period_around(history, history.period, 799) == Period { start: 700, end: 800 }
}

test "in a busy session, the enlarged period has about 300 changes on each side" {
  var log = ""
  for n in 0..10_000 { log.add("{n + 1} 00:00:00.{n.zero_pad(9)} snapshot 0\n") }
  history = session_of(log)
  expect period_around(history, history.period, 5000) == Period { start: 4699, end: 5301 }
}
