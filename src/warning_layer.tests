import ./market { PriceRange }
import ./session { Period }

const test_panel = Panel {
  width: 100,
  height: 100,
  period: Period { start: 1000, end: 2000 },
  prices: PriceRange { low: 0, high: 0 },
}

fn hatched(periods: [(Int, Int)]) -> List<(Int, Int)> {
  all_gaps = periods.map(((start, end)) => Gap { start, end, first_lost: 1, lost_count: 1 })
  bands(test_panel, all_gaps).map(band => (band.left, band.right))
}

test "the part of each gap that's in the panel is hatched" {
  expect hatched([(0, 1100), (1400, 1600), (1900, 5000)]) == [(0, 10), (40, 60), (90, 100)]
  expect hatched([(0, 1000), (2000, 3000)]).is_empty()
}

test "a gap that took no time is still hatched" {
  expect hatched([(1000, 1000), (1500, 1500), (1510, 1510), (1999, 1999)])
    == [(0, 3), (50, 54), (97, 100)]
}

test "conflicts that are close together share a marker, which counts them all" {
  conflicts =
    List.filled_by(9, n => Conflict { sequence: n, time: 999 + n, id: "a", kind: :overfill })
  markers = conflict_markers(test_panel, conflicts).into_text()
  expect markers.count("<path") == 1 and markers.contains("and 3 more")
  expect markers.contains("message 1 at 00:00:00.000001 fills more than is waiting")
}
