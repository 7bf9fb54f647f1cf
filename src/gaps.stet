// Follows the sequence numbers, to find the times at which the replayed book can't be trusted.
import ./session_time { Time }

// It starts at the last message before the loss, since the lost ones may have come at any time
// after that, and it ends at the next snapshot. Further losses before then belong to the same gap.
pub data Gap { start: Time, end: Time, first_lost: Int, lost_count: Int }

// Whether any of the gap is in this period. A gap that took no time is at its start.
pub fn Gap.touches(self, start: Time, end: Time) -> Bool {
  @start < end and (@end > start or @start >= start)
}

pub fn Gap.text(self) -> Text {
  lost = @lost_count.with_noun("message", "messages")
  period = "{session_time.format(@start)} to {session_time.format(@end)}"
  "{lost} lost, starting at number {@first_lost}: the book is uncertain from {period}"
}

// The claims ask two questions about a time, which differ only in whether a gap's end counts. Each
// has the same name for a list of gaps as for a Tracker.

// The book is uncertain at these times. The end doesn't count, since the snapshot there is whole.
// The thinnest moment, the usual total, the odd periods and the judging of messages go by this.
pub spec fn is_in_a_gap(gaps: [Gap], at: Time) -> Bool {
  any gap in gaps { gap.start <= at < gap.end }
}

// A lost message may have had any of these times. Only this can see a gap that took no time, so
// it's used to claim that every loss is recorded, which the opening and the close rely on.
pub spec fn is_in_a_gap_or_at_its_end(gaps: [Gap], at: Time) -> Bool {
  any gap in gaps { gap.start <= at <= gap.end }
}

// A gap that no snapshot has ended yet.
data OpenGap { start: Time, first_lost: Int, lost_count: Int }

pub type Tracker {
  closed: List<Gap>,
  open: OpenGap?,
  pub readonly sequence: Int,
  pub readonly time: Time,
}
  claim every gap in @closed { gap.end <= @time }
  claim if @open is some(gap) { gap.start <= @time }

pub spec fn Tracker.is_in_a_gap(self, at: Time) -> Bool {
  @is_in_the_open_gap(at) or is_in_a_gap(@closed, at)
}

pub spec fn Tracker.is_in_a_gap_or_at_its_end(self, at: Time) -> Bool {
  @is_in_the_open_gap(at) or is_in_a_gap_or_at_its_end(@closed, at)
}

spec fn Tracker.is_in_the_open_gap(self, at: Time) -> Bool {
  @open is some(open) and open.start <= at
}

pub fn Tracker.new(sequence: Int, time: Time, is_snapshot: Bool) -> Tracker {
  claim result.sequence == sequence and result.time == time

  // A log that joins the session late has lost what came before, unless it begins with a snapshot.
  claim every at: Time {
    result.is_in_a_gap(at) == (sequence > 1 and not is_snapshot and at >= time)
      and result.is_in_a_gap_or_at_its_end(at) == result.is_in_a_gap(at)
  }

  if sequence <= 1 or is_snapshot { return Tracker { closed: [], open: none, sequence, time } }
  open = OpenGap { start: time, first_lost: 1, lost_count: sequence - 1 }
  Tracker { closed: [], open, sequence, time }
}

pub type TimeWentBack {}

// Takes the next new message, and returns whether the book was complete when that arrived.
pub fn Tracker.advance(edit self, sequence: Int, time: Time, is_snapshot: Bool) -> Bool {
  proved require sequence > @sequence
  claim fails == (time < old @time)
  claim if fails { self == old self }
  claim if succeeds { @sequence == sequence and @time == time }
  claim if succeeds {
    result == (sequence == old @sequence + 1 and not (old self).is_in_a_gap(old @time))
  }

  claim if succeeds {
    every at: Time {
      @is_in_a_gap(at)
        == if at < old @time {
          (old self).is_in_a_gap(at)
        } else if at < time {
          not result
        } else {
          not result and not is_snapshot
        }
    }
  }

  claim if succeeds {
    every at: Time {
      @is_in_a_gap_or_at_its_end(at)
        == if result or at < old @time {
          (old self).is_in_a_gap_or_at_its_end(at)
        } else {
          at <= time or not is_snapshot
        }
    }
  }

  if time < @time { fail TimeWentBack {} }

  lost_count = sequence - @sequence - 1
  if edit @open is some(open) {
    open.lost_count += lost_count
  } else if lost_count > 0 {
    @open = OpenGap { start: @time, first_lost: @sequence + 1, lost_count }
  }

  was_complete = @open is none
  @sequence = sequence
  @time = time
  if is_snapshot and @open.take() is some(open) { @closed.push(open.ending(time)) }
  was_complete
}

fn OpenGap.ending(self, end: Time) -> Gap {
  Gap { start: @start, end, first_lost: @first_lost, lost_count: @lost_count }
}

pub fn Tracker.has_open_gap(self) -> Bool {
  claim every at: Time {
    if at >= @time { result == @is_in_a_gap(at) }
  }

  @open is not none
}

// The gaps in order of time. One that no snapshot ended lasts until `end`.
pub fn Tracker.gaps(self, end: Time) -> List<Gap> {
  claim every at: Time {
    if at < end { @is_in_a_gap(at) == is_in_a_gap(result, at) }
  }

  claim every at: Time {
    if at <= end {
      @is_in_a_gap_or_at_its_end(at) == is_in_a_gap_or_at_its_end(result, at)
    }
  }

  if @open is some(open) { @closed + [open.ending(end)] } else { @closed }
}
