import ./market { Order, PriceRange }
import ./session { Period, Trade }

const test_panel = Panel {
  width: 100,
  height: 100,
  period: Period { start: 1000, end: 2000 },
  prices: PriceRange { low: 0, high: 0 },
}

fn hatched(periods: [(Int, Int)]) -> List<(Int, Int)> {
  all_gaps = periods.map(((start, end)) => Gap { start, end, first_lost: 1, lost_count: 1 })
  bands(test_panel, all_gaps).map(band => (band.left, band.right))
}

test "the part of each gap that's in the panel is hatched" {
  expect hatched([(0, 1100), (1400, 1600), (1900, 5000)]) == [(0, 10), (40, 60), (90, 100)]
  expect hatched([(0, 1000), (2000, 3000)]).is_empty()
}

test "a gap that took no time is still hatched" {
  expect hatched([(1000, 1000), (1500, 1500), (1510, 1510), (1999, 1999)])
    == [(0, 3), (50, 54), (97, 100)]
}

fn labels(panel: Panel, end: Int, traded_at: [Int]) -> Text {
  trades =
    traded_at.map(price => Trade { time: 1500, traded: Order { side: :buy, price, quantity: 1 } })
  gap = Gap { start: 1000, end, first_lost: 1, lost_count: 1 }
  gap_labels(panel, [gap], circles.arrange(trades, panel)).into_text()
}

test "a label moves down past circles and prices, and is left out if there's no room" {
  panel = Panel { ..test_panel, prices: PriceRange { low: 0, high: 2 } }
  expect labels(panel, 2000, [0, 1]).contains(`x="50" y="16"`)
  expect labels(panel, 2000, [2]).contains(`x="50" y="48"`)
  expect labels(panel, 2000, [0, 1, 2]) == ""

  // This one is wider than its band, and would reach the top price.
  expect labels(Panel { ..panel, height: 120 }, 1600, []).contains(`x="30" y="48"`)
}

test "conflicts that are close together share a marker, which counts them all" {
  conflicts =
    List.filled_by(9, n => Conflict { sequence: n, time: 999 + n, id: "a", kind: :overfill })
  markers = conflict_markers(test_panel, conflicts).into_text()
  expect markers.count("<path") == 1 and markers.contains("and 3 more")
  expect markers.contains("message 1 at 00:00:00.000001 fills more than is waiting")
}
