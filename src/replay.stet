// Applies a log's messages to a book, and records the session's history.
import ./book { Book, Level, level_of }
import ./event_log { Event, Message }
import ./gaps { Gap, Tracker }
import ./market { Order }
import ./session { Conflict, ConflictKind, Period, Session, Step, Stretch, Trade }
import ./session_time { Time }

// More was traded than an Int can count.
pub type TooMuchTraded {}

pub type Replay {
  book: Book,
  tracker: Tracker,
  start: Time,
  now: Time,
  starts_empty: Bool,
  volume: Int = 0,  // Kept so that no sum of trades can overflow later.
  levels: Map<Level, List<Step>> = Map(),
  stretches: List<Stretch> = [],
  trades: List<Trade> = [],
  conflicts: List<Conflict> = [],
}

pub fn Replay.new(first: Message) -> Replay {
  is_snapshot = first.event is :snapshot(_)
  tracker = Tracker(first.sequence, first.time, is_snapshot)

  // A log that joins late has missed the opening, and its book only looks empty.
  starts_empty = if first.event is :snapshot(orders) {
    orders.is_empty()
  } else {
    not tracker.is_in_gap()
  }

  var replay = Replay { book: Book(), tracker, start: first.time, now: first.time, starts_empty }
  if not is_snapshot and not replay.tracker.is_in_gap() { replay.note_conflict(first) }
  replay.apply_event(first.event)
  replay
}

pub fn Replay.apply(edit self, message: Message) {
  was_complete = @tracker.advance(message.sequence, message.time, message.event is :snapshot(_))
  if message.time > @now { @end_stretch(message.time) }

  // After a loss, messages are bound to name orders that the book has missed.
  if was_complete { @note_conflict(message) }
  @apply_event(message.event)
}

// The session lasts one nanosecond past its last message, so that it includes that message.
pub fn Replay.finish(take self) -> Session {
  period = Period { start: @start, end: @now + 1 }
  @end_stretch(period.end)
  found_gaps = @tracker.gaps(period.end)
  mark_gaps(edit @stretches, found_gaps)
  if @starts_empty { mark_opening(edit @stretches) }
  if @book.total == 0 { mark_close(edit @stretches) }
  Session {
    period,
    levels: take @levels,
    stretches: take @stretches,
    trades: take @trades,
    gaps: found_gaps,
    conflicts: take @conflicts,
  }
}

// A gap starts and ends at messages' times, so a stretch is either wholly in one or wholly outside.
fn mark_gaps(edit stretches: [Stretch], found_gaps: [Gap]) {
  for gap in found_gaps {
    first = stretches.partition_point(stretch => stretch.period.start < gap.start)
    end = stretches.partition_point(stretch => stretch.period.start < gap.end)
    for index in first..end { stretches[index].is_in_gap = true }
  }
}

fn mark_opening(edit stretches: [Stretch]) {
  for index in 0..stretches.size {
    if index > 0 and stretches[index].waiting < stretches[index - 1].waiting { return }
    stretches[index].is_opening_or_close = true
  }
}

// The close is an opening in reverse.
fn mark_close(edit stretches: [Stretch]) {
  stretches.reverse()
  mark_opening(edit stretches)
  stretches.reverse()
}

fn Replay.end_stretch(edit self, end: Time) {
  @stretches.push(Stretch {
    period: Period { start: @now, end },
    waiting: @book.total,
    best_buy: @book.best(:buy),
    best_sell: @book.best(:sell),
  })

  @now = end
}

fn Replay.note_conflict(edit self, message: Message) {
  if conflict_with(@book.orders, message.event) is some(kind) {
    @conflicts.push(Conflict { sequence: message.sequence, time: message.time, kind })
  }
}

fn conflict_with(orders: Map<Text, Order>, event: Event) -> ConflictKind? {
  match event {
    :add(id, _) => if orders.has(id) { :id_in_use } else { none }
    :cancel(id) => if orders.has(id) { none } else { :unknown_order }
    :change(id, changed) => {
      order = orders.get(id) else return :unknown_order
      if order.side != changed.side { :wrong_side } else { none }
    }
    :fill(id, traded) => {
      order = orders.get(id) else return :unknown_order
      if order.side != traded.side { return :wrong_side }
      if order.quantity < traded.quantity { :overfill } else { none }
    }
    :snapshot(listed) => if listed != orders { :snapshot_differs } else { none }
  }
}

fn Replay.apply_event(edit self, event: Event) {
  match event {
    :add(id, order) | :change(id, order) => {
      @edit_order(id, (edit book) => book.put(id, order))
      @record(level_of(order))
    }
    :cancel(id) => @edit_order(id, (edit book) => book.remove(id))
    :fill(id, traded) => {
      @volume = @volume.checked_add(traded.quantity) else fail TooMuchTraded {}
      @trades.push(Trade { time: @now, traded })
      @edit_order(id, (edit book) => book.fill(id, traded.quantity))
    }
    :snapshot(orders) => {
      replaced = replace(edit @book, Book())
      for id, order in orders { @book.put(id, order) }
      for _, order in replaced.orders { @record(level_of(order)) }
      for _, order in orders { @record(level_of(order)) }
    }
  }
}

// Edits the book, and records what's left at the level where the order was waiting.
fn Replay.edit_order<E>(edit self, id: Str, change: fn(edit Book) fails E) {
  was_at = @book.orders.get(id).map(order => level_of(order))
  change(edit @book)
  if was_at is some(level) { @record(level) }
}

fn Replay.record(edit self, level: Level) {
  step = Step { time: @now, quantity: @book.waiting(level) }
  edit steps = @levels.get_or_insert(level, [])
  if steps.last()?.time == step.time { _ = steps.pop() }
  if steps.last()?.quantity != step.quantity { steps.push(step) }
}
