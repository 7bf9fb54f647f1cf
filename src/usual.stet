// Finds how much usually waits, which is the median of the total over the time outside gaps.
import ./session { Stretch }

spec fn trusted_time(stretch: Stretch) -> Int {
  if stretch.is_in_gap { 0 } else { stretch.period.end - stretch.period.start }
}

spec fn time_outside_gaps(stretches: [Stretch]) -> Int {
  stretches.sum(stretch => trusted_time(stretch))
}

// How much of that time the book is at or below this total.
spec fn time_up_to(stretches: [Stretch], total: Int) -> Int {
  stretches.sum(stretch => if stretch.waiting <= total { trusted_time(stretch) } else { 0 })
}

spec fn has_half_the_time(stretches: [Stretch], total: Int) -> Bool {
  2 * time_up_to(stretches, total) >= time_outside_gaps(stretches)
}

// The least total that the book is at or below for at least half of the time outside gaps.
pub spec fn is_usual_total(total: Int, stretches: [Stretch]) -> Bool {
  total >= 0
    and has_half_the_time(stretches, total)
    and every less in 0..total { not has_half_the_time(stretches, less) }
}

// Each pass over the stretches narrows the search to one of at most this many bands of totals.
// Sorting them or halving the range would slow a long log down.
const max_bands = 65_536

pub fn usual_total(stretches: [Stretch]) -> Int {
  claim is_usual_total(result, stretches)

  var whole = 0, low = 0, high = 0
  for done, stretch in stretches {
    invariant whole == time_outside_gaps(stretches[..done])
    invariant high >= 0 and every earlier in stretches[..done] { earlier.waiting <= high }

    if not stretch.is_in_gap { whole += stretch.period.length() }
    high = max(high, stretch.waiting)
  }

  prove time_up_to(stretches, high) == whole
  while low < high {
    invariant 0 <= low <= high and has_half_the_time(stretches, high)
    invariant low == 0 or not has_half_the_time(stretches, low - 1)

    width = (high - low) / max_bands + 1
    times = times_by_band(stretches, low, width, band_count: (high - low) / width + 1)
    var band = 0, time = times[0]
    while 2 * time < whole {
      invariant 0 <= band < times.size and time == times[..band + 1].sum()

      band += 1
      time += times[band]
    }

    low += band * width
    high = low + min(high - low, width - 1)
  }

  prove every less in 0..low { not has_half_the_time(stretches, less) }

  low
}

// The time outside gaps for which the total is in each band, starting at `low`. The first band
// takes in any lower total too.
fn times_by_band(stretches: [Stretch], low: Int, width: Int, band_count: Size) -> List<Int> {
  require low >= 0, width >= 1
  claim result.size == band_count
  claim every count in 1..=band_count {
    result[..count].sum() == time_up_to(stretches, low + count * width - 1)
  }

  var times = List.filled(band_count, 0)
  for stretch in stretches {
    band = (max(stretch.waiting, low) - low) / width
    if not stretch.is_in_gap and band < band_count { times[band] += stretch.period.length() }
  }

  times
}

// The usual total depends only on how much waited, and for how long outside gaps.
pub proof fn same_totals_have_same_usual(a: [Stretch], b: [Stretch], total: Int) {
  require a.size == b.size
  require every i, stretch in a {
    (b[i].period, b[i].waiting, b[i].is_in_gap)
      == (stretch.period, stretch.waiting, stretch.is_in_gap)
  }

  claim is_usual_total(total, a) == is_usual_total(total, b)

  prove every less in 0..total { time_up_to(a, less) == time_up_to(b, less) }
}
