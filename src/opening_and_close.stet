// Finds the opening and the close, when a book is thin just because it's filling or emptying.
//
// A book that starts empty has an opening, until it first falls from at least half its usual total.
// One that ends empty has a close, from the last time that it rises to that much. Neither reaches
// into a gap or across one.
import ./event_log { Message }
import ./gaps { Gap }
import ./session { Stretch }
import ./usual { is_usual_total, same_totals_have_same_usual, usual_total }

// A log that joins late has missed the opening, and its book only looks empty.
pub fn starts_empty(first: Message, starts_in_gap: Bool) -> Bool {
  if first.event is :snapshot(orders) { orders.is_empty() } else { not starts_in_gap }
}

// Sets `is_opening_or_close` on the stretches of a whole session.
pub fn flag(edit stretches: [Stretch], all_gaps: [Gap], has_opening: Bool) {
  require not stretches.is_empty()
  proved require every stretch in stretches { not stretch.is_opening_or_close }
  claim every i, was in old stretches {
    Stretch { ..stretches[i], is_opening_or_close: false } == was
  }

  claim are_flagged(stretches, all_gaps, has_opening)
  claim flags_cross_no_gap(stretches, all_gaps, has_opening)
  claim flags_hide_no_collapse(stretches)

  usual = usual_total(stretches)
  has_close = stretches[stretches.size - 1].waiting == 0
  if has_opening { flag_opening(edit stretches, all_gaps, usual) }
  if has_close { flag_close(edit stretches, all_gaps, usual) }
  proof same_totals_have_same_usual(old stretches, stretches, usual)
}

fn flag_opening(edit stretches: [Stretch], all_gaps: [Gap], usual: Int) {
  claim every i, was in old stretches {
    stretches[i] == Stretch {
      ..was,
      is_opening_or_close: was.is_opening_or_close or is_opening(old stretches, all_gaps, i, usual),
    }
  }

  first_gap_start = all_gaps.map(gap => gap.start).min()
  for index in 0..stretches.size {
    if first_gap_start is some(time) and stretches[index].period.end > time { return }
    if index > 0 and falls_from_full(stretches[index - 1], stretches[index], usual) { return }
    stretches[index].is_opening_or_close = true
  }
}

// The close is the opening, with time running backward.
fn flag_close(edit stretches: [Stretch], all_gaps: [Gap], usual: Int) {
  claim every i, was in old stretches {
    stretches[i] == Stretch {
      ..was,
      is_opening_or_close: was.is_opening_or_close or is_close(old stretches, all_gaps, i, usual),
    }
  }

  last_gap_end = all_gaps.map(gap => gap.end).max()
  for index in reverse 0..stretches.size {
    if last_gap_end is some(time) and stretches[index].period.start < time { return }
    if index + 1 < stretches.size
        and falls_from_full(stretches[index + 1], stretches[index], usual) {
      return
    }

    stretches[index].is_opening_or_close = true
  }
}

// Whether the total falls between these two, from at least half the usual total.
fn falls_from_full(from: Stretch, to: Stretch, usual: Int) -> Bool {
  from.waiting > to.waiting and from.waiting >= usual.ceil_div(2)
}

// Whether a log with this first message has an opening.
pub spec fn is_empty_start(first: Message) -> Bool {
  if first.event is :snapshot(orders) { orders.is_empty() } else { first.sequence <= 1 }
}

spec fn is_empty_end(stretches: [Stretch]) -> Bool { stretches.last()?.waiting == 0 }

// Just the stretches of the opening and the close are flagged.
pub spec fn are_flagged(stretches: [Stretch], all_gaps: [Gap], has_opening: Bool) -> Bool {
  any usual: Int {
    is_usual_total(usual, stretches) and every i, stretch in stretches {
      stretch.is_opening_or_close
        == ((has_opening and is_opening(stretches, all_gaps, i, usual))
          or (is_empty_end(stretches) and is_close(stretches, all_gaps, i, usual)))
    }
  }
}

// Whether the total waiting is known never to fall from half the usual total or more, between the
// first stretch and the one at `last`. In a gap, however short, it may have done anything.
spec fn is_opening(stretches: [Stretch], all_gaps: [Gap], last: Int, usual: Int) -> Bool {
  (every i, stretch in stretches {
    i > last or every gap in all_gaps { stretch.period.end <= gap.start }
  })
    and every i in 1..stretches.size {
      if i <= last and stretches[i - 1].waiting > stretches[i].waiting {
        2 * stretches[i - 1].waiting < usual
      }
    }
}

// Whether it's known never to rise to that much, from the stretch at `first` on.
spec fn is_close(stretches: [Stretch], all_gaps: [Gap], first: Int, usual: Int) -> Bool {
  (every i, stretch in stretches {
    i < first or every gap in all_gaps { gap.end <= stretch.period.start }
  })
    and every i in 1..stretches.size {
      if i > first and stretches[i - 1].waiting < stretches[i].waiting {
        2 * stretches[i].waiting < usual
      }
    }
}

// Neither the opening nor the close reaches across any gap, however short.
pub spec fn flags_cross_no_gap(stretches: [Stretch], all_gaps: [Gap], has_opening: Bool) -> Bool {
  every stretch in stretches {
    if stretch.is_opening_or_close {
      (has_opening and every gap in all_gaps { stretch.period.end <= gap.start })
        or (is_empty_end(stretches) and every gap in all_gaps { gap.end <= stretch.period.start })
    }
  }
}

// A collapse from at least half the usual total, which later recovers to that, is never flagged.
pub spec fn flags_hide_no_collapse(stretches: [Stretch]) -> Bool {
  every usual: Int {
    if is_usual_total(usual, stretches) {
      every i, stretch in stretches {
        if is_in_collapse(stretches, i, usual) { not stretch.is_opening_or_close }
      }
    }
  }
}

// Whether more waits both at some earlier time and at some later one, each time at least half the
// usual total.
spec fn is_in_collapse(stretches: [Stretch], at: Int, usual: Int) -> Bool {
  any before, full in stretches {
    any after, recovered in stretches {
      least = min(full.waiting, recovered.waiting)
      before < at < after and stretches[at].waiting < least and 2 * least >= usual
    }
  }
}
