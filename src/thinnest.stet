// Finds the moment at which the least was waiting, and the period around it that's enlarged.
import ./session { Period, Session, Stretch }
import ./session_time { Time }

// A gap, the opening or the close is only chosen if there's nothing better. The first of a tie
// wins.
pub fn choose(stretches: [Stretch]) -> Stretch {
  require not stretches.is_empty()
  claim stretches.has(result)
  claim if result.is_in_gap { stretches.all(other => other.is_in_gap) }
  claim every other in stretches {
    if not other.is_in_gap and not other.is_opening_or_close {
      not result.is_opening_or_close and result.waiting <= other.waiting
    }
  }

  stretches.min_by(stretch => (stretch.is_in_gap, stretch.is_opening_or_close, stretch.waiting))
    else panic("there's at least one stretch")
}

// The enlarged view has room to show about this many changes on each side of the moment.
const context_stretches = 300
const min_enlargement = 8

// A part of `whole` that has the moment in its middle, or as near as the ends allow.
pub fn period_around(history: Session, whole: Period, moment: Time) -> Period {
  require whole.has(moment)
  claim result.has(moment) and whole.start <= result.start and result.end <= whole.end

  stretches = history.stretches_in(whole)
  index = stretches.partition_point(stretch => stretch.period.end <= moment)
  earlier = stretches[max(index - context_stretches, 0)].period.start
  later = stretches[min(index + context_stretches, stretches.size - 1)].period.end
  wanted = 2 * max(moment - earlier, later - moment)

  length = max(min(wanted, whole.length() / min_enlargement), 1)
  start = (moment - length / 2).clamp(whole.start, whole.end - length)
  Period { start, end: start + length }
}
