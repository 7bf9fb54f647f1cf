// Finds the periods for which the book was crossed, wide or missing a side.
import ./market { Side }
import ./session { Stretch }

// How many ticks the best sell has to be above the best buy, for the book to count as wide.
pub type Spread = Int where it >= 1

pub type State = crossed | wide(Spread) | missing(Side)

// How far the best sell is above the best buy.
fn spread_of(stretch: Stretch) -> Int? { (try stretch.best_sell) - (try stretch.best_buy) }

// In a gap, nothing is known about the book.
fn State.is_seen_in(self, stretch: Stretch) -> Bool {
  if stretch.is_in_gap { return false }
  match self {
    :crossed => spread_of(stretch) is some(spread) and spread <= 0
    :wide(least) => spread_of(stretch) is some(spread) and spread >= least
    :missing(side) => stretch.best(side) is none
  }
}

// The stretches from `first`, up to but not including `end`.
pub data Run { first: Size, end: Size } where first < end

fn longest_runs(stretches: [Stretch], state: State) -> List<Run> {
  var runs = List<Run>(), first = 0
  for index, stretch in stretches {
    if not state.is_seen_in(stretch) {
      first = index + 1
    } else if index + 1 == stretches.size or not state.is_seen_in(stretches[index + 1]) {
      runs.push(Run { first, end: index + 1 })
    }
  }

  runs
}

// A book that's filling or emptying is expected to be wide or to miss a side, but not to cross.
fn is_expected(run: [Stretch], state: State) -> Bool {
  state != :crossed and run.all(stretch => stretch.is_opening_or_close)
}

// The periods in this state that are odd.
pub fn find(stretches: [Stretch], state: State) -> List<Run> {
  longest_runs(stretches, state)
    .filter(run => not is_expected(stretches[run.first..run.end], state))
}

// The greatest difference between the best prices, in a run that's crossed or wide.
pub fn greatest_difference(run: [Stretch]) -> Int {
  var greatest = 0
  for stretch in run {
    spread = spread_of(stretch) else panic("the book has both sides")
    greatest = max(greatest, spread.abs())
  }

  greatest
}
