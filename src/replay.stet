// Applies a log's messages to a book, and records the session's history. The claims are grouped by
// rule, under the names that README.md uses.
import ./book { Book, is_best }
import ./event_log { Event, Message }
import ./gaps { Tracker, is_in_a_gap, is_in_a_gap_or_at_its_end }
import ./judging { Findings }
import ./market { Order }
import ./opening_and_close {
  are_flagged, flags_cross_no_gap, flags_hide_no_collapse, is_empty_start,
}
import ./recording {
  Levels, agree_before, apply_event, is_too_much, is_up_to_date, order_after, total_is_recorded,
}
import ./session {
  Period, Session, Stretch, Trade, are_in_time_order, are_totals_of, covers, volume_of,
}
import ./session_time { Time }

// More was traded than an Int can count.
pub type TooMuchTraded {}

pub type Replay {
  book: Book,
  tracker: Tracker,
  start: Time,
  starts_empty: Bool,
  volume: Int = 0,  // Kept so that no sum of trades can overflow later.
  levels: Levels = Map(),
  stretches: List<Stretch> = [],
  trades: List<Trade> = [],
  findings: Findings = Findings {},
}
  claim is_up_to_date(@levels, @book, @tracker.time)
  claim @volume == volume_of(@trades)
  claim are_in_time_order(@trades)
    and every trade in @trades { @start <= trade.time <= @tracker.time }
  claim covers(@stretches, @start, @tracker.time)
  claim are_totals_of(@stretches, @levels)
  claim every stretch in @stretches {
    not stretch.is_opening_or_close and every at: Time {
      if stretch.period.has(at) { stretch.is_in_gap == @tracker.is_in_a_gap(at) }
    }
  }

pub fn Replay.new(first: Message) -> Replay {
  // Refusals.
  claim fails
    == (first.event is :snapshot(orders)
      and orders.values().sum(order => order.quantity) > Int.max_value())

  // The book.
  claim if succeeds {
    every id: Text {
      result.book.orders.get(id) == order_after(Map(), first.event, id)
    }
  }

  // The history.
  claim if succeeds {
    result.stretches.is_empty() and result.trades == trades_of(first)
  }

  claim if succeeds {
    result.start == first.time
      and result.tracker.time == first.time
      and result.tracker.sequence == first.sequence
  }

  // Gaps: a log that joins late starts in one, unless it begins with a snapshot.
  claim if succeeds {
    every at: Time {
      result.tracker.is_in_a_gap(at)
          == (first.sequence > 1 and first.event is not :snapshot(_) and at >= first.time)
        and result.tracker.is_in_a_gap_or_at_its_end(at) == result.tracker.is_in_a_gap(at)
    }
  }

  // Odd fills and conflicts.
  claim if succeeds { result.findings.odd_fills.is_empty() }
  claim if succeeds and first.sequence > 1 { result.findings.conflicts.is_empty() }

  // The opening and the close.
  claim if succeeds { result.starts_empty == is_empty_start(first) }

  is_snapshot = first.event is :snapshot(_)
  tracker = Tracker(first.sequence, first.time, is_snapshot)
  starts_empty = opening_and_close.starts_empty(first, tracker.has_open_gap())
  var replay = Replay { book: Book(), tracker, start: first.time, starts_empty }
  if not is_snapshot and not replay.tracker.has_open_gap() {
    replay.findings.judge(replay.book, first)
  }

  replay.take_event(first.event)
  replay
}

pub fn Replay.highest_sequence(self) -> Int { @tracker.sequence }

pub fn Replay.apply(edit self, message: Message) {
  proved require message.sequence > @highest_sequence()

  // Whether no message has been lost since the last snapshot.
  spec is_trusted = message.sequence == old @tracker.sequence + 1
    and not (old @tracker).is_in_a_gap(old @tracker.time)

  // Refusals: time can't go back, and the totals that wait and trade have to fit in an Int.
  claim fails
    == (message.time < old @tracker.time
      or is_too_much(old @book, message.event)
      or old @volume + volume_of(trades_of(message)) > Int.max_value())

  // The book: it changes as the message says.
  claim if succeeds {
    every id: Text {
      @book.orders.get(id) == order_after(old @book.orders, message.event, id)
    }
  }

  // The history: it moves on to this message, and what was recorded for earlier times stands.
  claim if succeeds {
    @tracker.time == message.time and @tracker.sequence == message.sequence
  }

  claim @start == old @start
  claim agree_before(@levels, old @levels, message.time)
  claim if succeeds { @trades == old @trades + trades_of(message) }

  // The history: the book since the last message becomes a stretch, unless it lasted no time.
  claim if succeeds and message.time == old @tracker.time { @stretches == old @stretches }
  claim if succeeds and message.time > old @tracker.time {
    @stretches.last() is some(last)
      and @stretches == old @stretches + [last]
      and describes(last, old @book.orders)
      and last.sequence == old @tracker.sequence
  }

  // Gaps: one runs from the message before a loss until a snapshot comes.
  claim if succeeds {
    every at: Time {
      @tracker.is_in_a_gap(at)
        == if at < old @tracker.time {
          (old @tracker).is_in_a_gap(at)
        } else {
          ((old @tracker).is_in_a_gap(at) or message.sequence > old @tracker.sequence + 1)
            and (at < message.time or message.event is not :snapshot(_))
        }
    }
  }

  // Gaps: every loss is recorded, even if a snapshot ends it in no time.
  claim if succeeds {
    every at: Time {
      @tracker.is_in_a_gap_or_at_its_end(at)
        == if is_trusted or at < old @tracker.time {
          (old @tracker).is_in_a_gap_or_at_its_end(at)
        } else {
          at <= message.time or message.event is not :snapshot(_)
        }
    }
  }

  // Odd fills and conflicts: nothing that a loss could have caused is held against a message.
  claim if not is_trusted { @findings == old @findings }
  claim if succeeds and is_trusted {
    @findings.adds_any_odd_fill(old @findings, old @book.orders, message)
  }

  // The opening and the close: only the first message says whether there's an opening.
  claim @starts_empty == old @starts_empty

  proof total_is_recorded(@levels, @book, @tracker.time)
  (previous, previous_sequence) = (@tracker.time, @tracker.sequence)
  was_complete = @tracker.advance(message.sequence, message.time, message.event is :snapshot(_))
  if message.time > previous {
    period = Period { start: previous, end: message.time }
    @stretches.push(stretch_of(@book, period, previous_sequence, is_in_gap: not was_complete))
  }

  if was_complete { @findings.judge(@book, message) }
  @take_event(message.event)
}

spec fn trades_of(message: Message) -> [Trade] {
  if message.event is :fill(_, traded) { [Trade { time: message.time, traded }] } else { [] }
}

fn Replay.take_event(edit self, event: Event) {
  if event is :fill(_, traded) {
    @volume = @volume.checked_add(traded.quantity) else fail TooMuchTraded {}
    @trades.push(Trade { time: @tracker.time, traded })
  }

  apply_event(edit @book, edit @levels, event, @tracker.time)
}

// The session lasts one nanosecond past its last message, so that it includes that message.
pub fn Replay.finish(take self) -> Session {
  // The history: all that was recorded is handed on.
  claim result.period.start == @start and result.period.end == @tracker.time + 1
  claim identical(result.levels, @levels) and result.trades == @trades
  claim result.trades.all(trade => result.period.has(trade.time))
  claim every i, was in @stretches {
    Stretch { ..result.stretches[i], is_opening_or_close: false } == was
  }

  // The history: the book after the last message is one more stretch.
  claim result.stretches.size == @stretches.size + 1
  claim describes(result.stretches[@stretches.size], @book.orders)
  claim result.stretches[@stretches.size].sequence == @tracker.sequence

  // Gaps: the session's are the tracker's, even those that took no time.
  claim every at: Time {
    if result.period.has(at) { is_in_a_gap(result.gaps, at) == @tracker.is_in_a_gap(at) }
  }

  claim every at: Time {
    if result.period.has(at) {
      is_in_a_gap_or_at_its_end(result.gaps, at) == @tracker.is_in_a_gap_or_at_its_end(at)
    }
  }

  // Odd fills and conflicts.
  claim result.conflicts == @findings.conflicts and result.odd_fills == @findings.odd_fills

  // The opening and the close.
  claim are_flagged(result.stretches, result.gaps, @starts_empty)
  claim flags_cross_no_gap(result.stretches, result.gaps, @starts_empty)
  claim flags_hide_no_collapse(result.stretches)

  Replay {
    book,
    tracker,
    start,
    starts_empty,
    levels,
    trades,
    findings: Findings { conflicts, odd_fills },
    stretches: ended,
    ..,
  } = take self

  proof total_is_recorded(levels, book, tracker.time)
  end = tracker.time + 1
  var stretches = ended
  last = Period { start: tracker.time, end }
  stretches.push(stretch_of(book, last, tracker.sequence, tracker.has_open_gap()))
  all_gaps = tracker.gaps(end)
  opening_and_close.flag(edit stretches, all_gaps, starts_empty)
  Session(Period { start, end }, levels, stretches, trades, all_gaps, conflicts, odd_fills)
}

spec fn describes(stretch: Stretch, orders: Map<Text, Order>) -> Bool {
  stretch.waiting == orders.values().sum(order => order.quantity)
    and is_best(orders, :buy, stretch.best_buy)
    and is_best(orders, :sell, stretch.best_sell)
}

fn stretch_of(book: Book, period: Period, sequence: Int, is_in_gap: Bool) -> Stretch {
  Stretch {
    period,
    sequence,
    waiting: book.total,
    best_buy: book.best(:buy),
    best_sell: book.best(:sell),
    is_in_gap,
  }
}
