// Applies a log's messages to a book, and records the session's history.
import ./book { Book, is_best }
import ./event_log { Event, Message }
import ./gaps { Gap, Tracker, is_in_any, is_spanned_by_any }
import ./judging { Findings }
import ./market { Order }
import ./recording {
  Levels, agree_before, apply_event, is_too_much, is_up_to_date, order_after, total_is_recorded,
}
import ./session {
  Period, Session, Stretch, Trade, are_in_time_order, are_totals_of, covers, volume_of,
}
import ./session_time { Time }
import ./usual { is_usual_total, marks_are_ignored, usual_total }

// More was traded than an Int can count.
pub type TooMuchTraded {}

pub type Replay {
  book: Book,
  tracker: Tracker,
  start: Time,
  starts_empty: Bool,
  volume: Int = 0,  // Kept so that no sum of trades can overflow later.
  levels: Levels = Map(),
  stretches: List<Stretch> = [],
  trades: List<Trade> = [],
  findings: Findings = Findings {},
}
  claim is_up_to_date(@levels, @book, @tracker.time)
  claim @volume == volume_of(@trades)
  claim are_in_time_order(@trades)
    and every trade in @trades { @start <= trade.time <= @tracker.time }
  claim covers(@stretches, @start, @tracker.time)
  claim are_totals_of(@stretches, @levels)
  claim every stretch in @stretches {
    not stretch.is_opening_or_close and every at: Time {
      if stretch.period.has(at) { stretch.is_in_gap == @tracker.doubts(at) }
    }
  }

pub fn Replay.new(first: Message) -> Replay {
  claim fails
    == (first.event is :snapshot(orders)
      and orders.values().sum(order => order.quantity) > Int.max_value())
  claim if succeeds {
    result.start == first.time
      and result.tracker.time == first.time
      and result.tracker.sequence == first.sequence
  }

  claim if succeeds {
    every at: Time {
      result.tracker.doubts(at)
          == (first.sequence > 1 and first.event is not :snapshot(_) and at >= first.time)
        and result.tracker.may_have_lost(at) == result.tracker.doubts(at)
    }
  }

  claim if succeeds {
    result.starts_empty
      == if first.event is :snapshot(orders) { orders.is_empty() } else { first.sequence <= 1 }
  }

  claim if succeeds {
    result.stretches.is_empty() and every id: Text {
      result.book.orders.get(id) == order_after(Map(), first.event, id)
    }
  }

  claim if succeeds {
    result.trades == trades_of(first) and result.findings.odd_fills.is_empty()
  }

  claim if succeeds and first.sequence > 1 { result.findings.conflicts.is_empty() }

  is_snapshot = first.event is :snapshot(_)
  tracker = Tracker(first.sequence, first.time, is_snapshot)

  // A log that joins late has missed the opening, and its book only looks empty.
  starts_empty = if first.event is :snapshot(orders) {
    orders.is_empty()
  } else {
    not tracker.is_in_gap()
  }

  var replay = Replay { book: Book(), tracker, start: first.time, starts_empty }
  if not is_snapshot and not replay.tracker.is_in_gap() {
    replay.findings.judge(replay.book, first)
  }

  replay.take_event(first.event)
  replay
}

pub fn Replay.highest_sequence(self) -> Int { @tracker.sequence }

pub fn Replay.apply(edit self, message: Message) {
  proved require message.sequence > @highest_sequence()
  claim fails
    == (message.time < old @tracker.time
      or is_too_much(old @book, message.event)
      or old @volume + volume_of(trades_of(message)) > Int.max_value())
  claim @start == old @start and @starts_empty == old @starts_empty
  claim if succeeds {
    @tracker.time == message.time and @tracker.sequence == message.sequence
  }

  // A loss casts doubt on every time from the message before it, until a snapshot comes.
  claim if succeeds {
    every at: Time {
      @tracker.doubts(at)
        == if at < old @tracker.time {
          (old @tracker).doubts(at)
        } else {
          ((old @tracker).doubts(at) or message.sequence > old @tracker.sequence + 1)
            and (at < message.time or message.event is not :snapshot(_))
        }
    }
  }

  // The book changes as the message says, and what was recorded for earlier times stands.
  claim if succeeds {
    every id: Text {
      @book.orders.get(id) == order_after(old @book.orders, message.event, id)
    }
  }

  claim agree_before(@levels, old @levels, message.time)
  claim if succeeds and message.time == old @tracker.time { @stretches == old @stretches }
  claim if succeeds and message.time > old @tracker.time {
    @stretches.last() is some(last)
      and @stretches == old @stretches + [last]
      and describes(last, old @book.orders)
      and last.sequence == old @tracker.sequence
  }

  claim if succeeds { @trades == old @trades + trades_of(message) }

  // Nothing that a loss could have caused is held against a message.
  spec is_trusted =
    message.sequence == old @tracker.sequence + 1 and not (old @tracker).doubts(old @tracker.time)
  claim if not is_trusted { @findings == old @findings }

  // Every loss is recorded, even if a snapshot ends it in no time.
  claim if succeeds {
    every at: Time {
      @tracker.may_have_lost(at)
        == if is_trusted or at < old @tracker.time {
          (old @tracker).may_have_lost(at)
        } else {
          at <= message.time or message.event is not :snapshot(_)
        }
    }
  }

  claim if succeeds and is_trusted {
    @findings.adds_any_odd_fill(old @findings, old @book.orders, message)
  }

  proof total_is_recorded(@levels, @book, @tracker.time)
  (previous, previous_sequence) = (@tracker.time, @tracker.sequence)
  was_complete = @tracker.advance(message.sequence, message.time, message.event is :snapshot(_))
  if message.time > previous {
    period = Period { start: previous, end: message.time }
    @stretches.push(stretch_of(@book, period, previous_sequence, is_in_gap: not was_complete))
  }

  if was_complete { @findings.judge(@book, message) }
  @take_event(message.event)
}

spec fn trades_of(message: Message) -> [Trade] {
  if message.event is :fill(_, traded) { [Trade { time: message.time, traded }] } else { [] }
}

fn Replay.take_event(edit self, event: Event) {
  if event is :fill(_, traded) {
    @volume = @volume.checked_add(traded.quantity) else fail TooMuchTraded {}
    @trades.push(Trade { time: @tracker.time, traded })
  }

  apply_event(edit @book, edit @levels, event, @tracker.time)
}

// The session lasts one nanosecond past its last message, so that it includes that message.
pub fn Replay.finish(take self) -> Session {
  claim result.period.start == @start and result.period.end == @tracker.time + 1
  claim every at: Time {
    if result.period.has(at) { is_in_any(result.gaps, at) == @tracker.doubts(at) }
  }

  claim every at: Time {
    if result.period.has(at) {
      is_spanned_by_any(result.gaps, at) == @tracker.may_have_lost(at)
    }
  }

  claim any usual: Int {
    is_usual_total(usual, result.stretches) and every i, stretch in result.stretches {
      stretch.is_opening_or_close
        == ((@starts_empty and is_opening(result.stretches, result.gaps, i, usual))
          or (@book.total == 0 and is_close(result.stretches, result.gaps, i, usual)))
    }
  }

  // Neither the opening nor the close reaches across any gap, however short.
  claim every stretch in result.stretches {
    if stretch.is_opening_or_close {
      (@starts_empty and every gap in result.gaps { stretch.period.end <= gap.start })
        or (@book.total == 0 and every gap in result.gaps { gap.end <= stretch.period.start })
    }
  }

  // A collapse from at least half the usual total, which later recovers to that, is never skipped.
  claim every usual: Int {
    if is_usual_total(usual, result.stretches) {
      every i, stretch in result.stretches {
        if is_in_collapse(result.stretches, i, usual) { not stretch.is_opening_or_close }
      }
    }
  }

  claim identical(result.levels, @levels) and result.trades == @trades
  claim result.trades.all(trade => result.period.has(trade.time))
  claim result.stretches.size == @stretches.size + 1
  claim every i, was in @stretches {
    Stretch { ..result.stretches[i], is_opening_or_close: false } == was
  }

  claim describes(result.stretches[@stretches.size], @book.orders)
  claim result.stretches[@stretches.size].sequence == @tracker.sequence
  claim result.conflicts == @findings.conflicts and result.odd_fills == @findings.odd_fills

  Replay {
    book,
    tracker,
    start,
    starts_empty,
    levels,
    trades,
    findings: Findings { conflicts, odd_fills },
    stretches: ended,
    ..,
  } = take self

  proof total_is_recorded(levels, book, tracker.time)
  end = tracker.time + 1
  var stretches = ended
  last = Period { start: tracker.time, end }
  stretches.push(stretch_of(book, last, tracker.sequence, tracker.is_in_gap()))
  (all_gaps, usual) = (tracker.gaps(end), usual_total(stretches))
  spec unmarked = stretches
  if starts_empty { mark_opening(edit stretches, all_gaps, usual) }
  if book.total == 0 { mark_close(edit stretches, all_gaps, usual) }
  proof marks_are_ignored(unmarked, stretches, usual)
  Session(Period { start, end }, levels, stretches, trades, all_gaps, conflicts, odd_fills)
}

spec fn describes(stretch: Stretch, orders: Map<Text, Order>) -> Bool {
  stretch.waiting == orders.values().sum(order => order.quantity)
    and is_best(orders, :buy, stretch.best_buy)
    and is_best(orders, :sell, stretch.best_sell)
}

fn stretch_of(book: Book, period: Period, sequence: Int, is_in_gap: Bool) -> Stretch {
  Stretch {
    period,
    sequence,
    waiting: book.total,
    best_buy: book.best(:buy),
    best_sell: book.best(:sell),
    is_in_gap,
  }
}

// Whether the total waiting is known never to fall from half the usual total or more, between the
// first stretch and the one at `last`. In a gap, however short, it may have done anything.
spec fn is_opening(stretches: [Stretch], all_gaps: [Gap], last: Int, usual: Int) -> Bool {
  (every i, stretch in stretches {
    i > last or every gap in all_gaps { stretch.period.end <= gap.start }
  })
    and every i in 1..stretches.size {
      if i <= last and stretches[i - 1].waiting > stretches[i].waiting {
        2 * stretches[i - 1].waiting < usual
      }
    }
}

// Whether it's known never to rise to that much, from the stretch at `first` on.
spec fn is_close(stretches: [Stretch], all_gaps: [Gap], first: Int, usual: Int) -> Bool {
  (every i, stretch in stretches {
    i < first or every gap in all_gaps { gap.end <= stretch.period.start }
  })
    and every i in 1..stretches.size {
      if i > first and stretches[i - 1].waiting < stretches[i].waiting {
        2 * stretches[i].waiting < usual
      }
    }
}

// Whether more waits both at some earlier time and at some later one, each time at least half the
// usual total.
spec fn is_in_collapse(stretches: [Stretch], at: Int, usual: Int) -> Bool {
  any before, full in stretches {
    any after, recovered in stretches {
      least = min(full.waiting, recovered.waiting)
      before < at < after and stretches[at].waiting < least and 2 * least >= usual
    }
  }
}

// Whether the total falls between these two, from at least half the usual total.
fn falls_from_full(from: Stretch, to: Stretch, usual: Int) -> Bool {
  from.waiting > to.waiting and from.waiting >= usual.ceil_div(2)
}

fn mark_opening(edit stretches: [Stretch], all_gaps: [Gap], usual: Int) {
  claim every i, was in old stretches {
    stretches[i] == Stretch {
      ..was,
      is_opening_or_close: was.is_opening_or_close or is_opening(old stretches, all_gaps, i, usual),
    }
  }

  first_gap_start = all_gaps.map(gap => gap.start).min()
  for index in 0..stretches.size {
    if first_gap_start is some(time) and stretches[index].period.end > time { return }
    if index > 0 and falls_from_full(stretches[index - 1], stretches[index], usual) { return }
    stretches[index].is_opening_or_close = true
  }
}

// The close is the opening, with time running backward.
fn mark_close(edit stretches: [Stretch], all_gaps: [Gap], usual: Int) {
  claim every i, was in old stretches {
    stretches[i] == Stretch {
      ..was,
      is_opening_or_close: was.is_opening_or_close or is_close(old stretches, all_gaps, i, usual),
    }
  }

  last_gap_end = all_gaps.map(gap => gap.end).max()
  for index in reverse 0..stretches.size {
    if last_gap_end is some(time) and stretches[index].period.start < time { return }
    if index + 1 < stretches.size
        and falls_from_full(stretches[index + 1], stretches[index], usual) {
      return
    }

    stretches[index].is_opening_or_close = true
  }
}
