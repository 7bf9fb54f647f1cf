import ./test_panels { test_panel }

fn hatched(periods: [(Int, Int)]) -> List<(Int, Int)> {
  all_gaps = periods.map(((start, end)) => Gap { start, end, first_lost: 1, lost_count: 1 })
  bands(test_panel, all_gaps).map(band => (band.left, band.right))
}

test "the part of each gap that's in the panel is hatched" {
  expect hatched([(0, 1100), (1400, 1600), (1900, 5000)]) == [(0, 10), (40, 60), (90, 100)]
  expect hatched([(0, 1000), (2000, 3000)]).is_empty()
}

test "a gap that took no time is still hatched" {
  expect hatched([(1000, 1000), (1500, 1500), (1510, 1510), (1999, 1999)])
    == [(0, 3), (50, 54), (97, 100)]
}
