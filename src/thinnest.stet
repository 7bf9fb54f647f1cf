// Finds the moment at which the least was waiting.
import ./gaps { is_in_a_gap }
import ./session { Instant, Period, Session, Stretch }
import ./session_time { Time }

// The rule for the thinnest moment of a period. A moment in a gap loses to any that isn't, and then
// one in the opening or the close does. Among the rest the least total wins, and then the earliest.
pub spec fn is_thinnest(found: Instant, history: Session, period: Period) -> Bool {
  best = found.stretch
  history.stretches.has(best)
    and best.period.has(found.time)
    and period.has(found.time)
    and every other in history.stretches {
      if not other.period.overlaps(period) {
        true
      } else if other.is_in_gap != best.is_in_gap {
        other.is_in_gap
      } else if other.is_opening_or_close != best.is_opening_or_close {
        other.is_opening_or_close
      } else if other.waiting != best.waiting {
        other.waiting > best.waiting
      } else {
        found.time <= max(other.period.start, period.start)
      }
    }
}

pub fn find(history: Session, period: Period) -> Instant {
  proved require history.period.start <= period.start and period.end <= history.period.end
  claim is_thinnest(result, history, period)

  // Lost messages can't pass for a thin book, unless there's no time outside the gaps.
  claim every at: Time {
    if period.has(at) and not is_in_a_gap(history.gaps, at) {
      not is_in_a_gap(history.gaps, result.time)
    }
  }

  prove every at: Time {
    if period.has(at) {
      any stretch in history.stretches { stretch.period.has(at) }
    }
  }

  stretch = choose(history.stretches_in(period))
  Instant { time: max(stretch.period.start, period.start), stretch }
}

// A gap, the opening or the close is only chosen if there's nothing better. The first of a tie
// wins.
fn choose(stretches: [Stretch]) -> Stretch {
  require not stretches.is_empty()
  claim stretches.has(result)
  claim if result.is_in_gap { stretches.all(other => other.is_in_gap) }
  claim every other in stretches {
    if not other.is_in_gap and not other.is_opening_or_close {
      not result.is_opening_or_close and result.waiting <= other.waiting
    }
  }

  stretches.min_by(stretch => (stretch.is_in_gap, stretch.is_opening_or_close, stretch.waiting))
    else panic("there's at least one stretch")
}
