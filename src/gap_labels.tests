import ./gaps { Gap }
import ./market { Order, PriceRange }
import ./session { Trade }
import ./test_panels { test_panel }

fn labels(panel: Panel, end: Int, traded_at: [Int]) -> Text {
  trades =
    traded_at.map(price => Trade { time: 1500, traded: Order { side: :buy, price, quantity: 1 } })
  gap = Gap { start: 1000, end, first_lost: 1, lost_count: 1 }
  discs = circles.discs_of(circles.arrange(trades, panel), panel)
  draw(panel, gap_layer.bands(panel, [gap]), discs).into_text()
}

test "a label moves down past circles and prices, and is left out if there's no room" {
  panel = Panel { ..test_panel, prices: PriceRange { low: 0, high: 2 } }
  expect labels(panel, 2000, [0, 1]).contains(`x="50" y="16"`)
  expect labels(panel, 2000, [2]).contains(`x="50" y="48"`)
  expect labels(panel, 2000, [0, 1, 2]) == ""

  // This one is wider than its band, and would reach the top price.
  expect labels(Panel { ..panel, height: 120 }, 1600, []).contains(`x="30" y="48"`)
}
