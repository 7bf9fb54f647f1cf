import ./market { PriceRange }
import ./session { Period }
import ./test_logs { session_of }

// A second is ten pixels wide, and the height is the price.
fn best_buy_outline(log: Str) -> Outline {
  period = Period { start: 0, end: 10_000_000_000 }
  panel = Panel { width: 100, height: 100, period, prices: PriceRange { low: 0, high: 99 } }
  outline(panel, session_of(log).stretches, stretch => F64(try stretch.best_buy))
}

test "the best price is drawn as steps, which break while its side is empty" {
  expect best_buy_outline("""
    1 00:00:00 add a buy 5 1
    2 00:00:01 add b buy 4 1
    3 00:00:02 cancel a
    4 00:00:03 cancel b
    5 00:00:06 add c buy 7 1
    """)
    == Outline { line: "M0 5H20V4H30M60 7H100", spikes: "" }
}

test "a spike that's narrower than a pixel still shows" {
  expect best_buy_outline("""
    1 00:00:00 add a buy 5 1
    2 00:00:01 add b buy 9 1
    3 00:00:01.000000001 cancel b
    """)
    == Outline { line: "M0 5H100", spikes: "M10 5V9" }
}
