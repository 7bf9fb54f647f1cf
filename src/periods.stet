// Finds the periods for which the book was crossed, wide or missing a side.
import ./market { Side }
import ./session { Stretch }

// How many ticks the best sell has to be above the best buy, for the book to count as wide.
pub type Spread = Int where it >= 1

pub type State = crossed | wide(Spread) | missing(Side)

// How far the best sell is above the best buy.
fn spread_of(stretch: Stretch) -> Int? { (try stretch.best_sell) - (try stretch.best_buy) }

// In a gap, nothing is known about the book.
fn State.is_seen_in(self, stretch: Stretch) -> Bool {
  claim result == is_in_state(stretch, self)

  if stretch.is_in_gap { return false }
  match self {
    :crossed => spread_of(stretch) is some(spread) and spread <= 0
    :wide(least) => spread_of(stretch) is some(spread) and spread >= least
    :missing(side) => stretch.best(side) is none
  }
}

// The stretches from `first`, up to but not including `end`.
pub data Run { first: Size, end: Size } where first < end

// The table in README.md, for the time outside gaps.
pub spec fn is_in_state(stretch: Stretch, state: State) -> Bool {
  not stretch.is_in_gap and match (state, stretch.best_buy, stretch.best_sell) {
    (:crossed, some(buy), some(sell)) => buy >= sell
    (:wide(least), some(buy), some(sell)) => sell >= buy + least
    (:missing(:buy), none, _) | (:missing(:sell), _, none) => true
    else => false
  }
}

// The book is in the state all through the run, and not just before or just after it.
spec fn is_longest(run: Run, stretches: [Stretch], state: State) -> Bool {
  run.end <= stretches.size
    and (every i in run.first..run.end { is_in_state(stretches[i], state) })
    and (run.first == 0 or not is_in_state(stretches[run.first - 1], state))
    and (run.end == stretches.size or not is_in_state(stretches[run.end], state))
}

pub spec fn is_odd(run: Run, stretches: [Stretch], state: State) -> Bool {
  is_longest(run, stretches, state)
    and (state == :crossed or any i in run.first..run.end { not stretches[i].is_opening_or_close })
}

spec fn are_apart(runs: [Run]) -> Bool {
  every i in 0..runs.size {
    every j in 0..i { runs[j].end < runs[i].first }
  }
}

fn longest_runs(stretches: [Stretch], state: State) -> List<Run> {
  claim every run: Run { result.has(run) == is_longest(run, stretches, state) }
  claim are_apart(result)
  claim every i, stretch in stretches {
    if is_in_state(stretch, state) {
      any run in result { run.first <= i < run.end }
    }
  }

  var runs = List<Run>(), first = 0
  for index, stretch in stretches {
    invariant 0 <= first <= index and every i in first..index { is_in_state(stretches[i], state) }
    invariant first == 0 or not is_in_state(stretches[first - 1], state)
    invariant every run: Run {
      runs.has(run) == (run.end <= index and is_longest(run, stretches, state))
    }

    invariant every i in 0..index {
      if is_in_state(stretches[i], state) {
        (any run in runs { run.first <= i < run.end })
          or (i >= first and index < stretches.size and is_in_state(stretches[index], state))
      }
    }

    if not state.is_seen_in(stretch) {
      first = index + 1
    } else if index + 1 == stretches.size or not state.is_seen_in(stretches[index + 1]) {
      runs.push(Run { first, end: index + 1 })
    }
  }

  runs
}

// A book that's filling or emptying is expected to be wide or to miss a side, but not to cross.
fn is_expected(run: [Stretch], state: State) -> Bool {
  state != :crossed and run.all(stretch => stretch.is_opening_or_close)
}

// The periods in this state that are odd.
pub fn find(stretches: [Stretch], state: State) -> List<Run> {
  claim every run: Run { result.has(run) == is_odd(run, stretches, state) }
  claim are_apart(result)
  claim every i, stretch in stretches {
    if is_in_state(stretch, state) and (state == :crossed or not stretch.is_opening_or_close) {
      any run in result { run.first <= i < run.end }
    }
  }

  longest_runs(stretches, state)
    .filter(run => not is_expected(stretches[run.first..run.end], state))
}

spec fn difference_in(stretch: Stretch) -> Int {
  (some(buy), some(sell)) = (stretch.best_buy, stretch.best_sell) else return 0
  max(buy - sell, sell - buy)
}

// The greatest difference between the best prices, in a run that's crossed or wide.
pub fn greatest_difference(run: [Stretch]) -> Int {
  claim every stretch in run { difference_in(stretch) <= result }
  claim run.is_empty() or any stretch in run { difference_in(stretch) == result }

  var greatest = 0
  for done, stretch in run {
    invariant if done == 0 {
      greatest == 0
    } else {
      any seen in run[..done] { difference_in(seen) == greatest }
    }

    spread = spread_of(stretch) else panic("the book has both sides")
    greatest = max(greatest, spread.abs())
  }

  greatest
}
