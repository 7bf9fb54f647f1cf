// Finds the moment at which the least was waiting.
import ./gaps { is_in_a_gap }
import ./session { Instant, Period, Session }
import ./session_time { Time }

// The rule for the thinnest moment of a period. A moment in a gap loses to any that isn't, and then
// one in the opening or the close does. Among the rest the least total wins, and then the earliest.
pub spec fn is_thinnest(found: Instant, history: Session, period: Period) -> Bool {
  best = found.stretch
  history.stretches.has(best)
    and best.period.has(found.time)
    and period.has(found.time)
    and every other in history.stretches {
      if not other.period.overlaps(period) {
        true
      } else if other.is_in_gap != best.is_in_gap {
        other.is_in_gap
      } else if other.is_opening_or_close != best.is_opening_or_close {
        other.is_opening_or_close
      } else if other.waiting != best.waiting {
        other.waiting > best.waiting
      } else {
        found.time <= max(other.period.start, period.start)
      }
    }
}

pub fn find(history: Session, period: Period) -> Instant {
  proved require history.period.start <= period.start and period.end <= history.period.end
  claim is_thinnest(result, history, period)

  // Lost messages can't pass for a thin book, unless there's no time outside the gaps.
  claim every at: Time {
    if period.has(at) and not is_in_a_gap(history.gaps, at) {
      not is_in_a_gap(history.gaps, result.time)
    }
  }

  prove every at: Time {
    if period.has(at) {
      any stretch in history.stretches { stretch.period.has(at) }
    }
  }

  // `min_by` returns the first of a tie.
  shown = history.stretches_in(period)
  stretch = shown.min_by(one => (one.is_in_gap, one.is_opening_or_close, one.waiting))
    else panic("a period of the session has a stretch")
  Instant { time: max(stretch.period.start, period.start), stretch }
}
