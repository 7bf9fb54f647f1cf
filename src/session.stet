// The history of a trading session, as a replay rebuilt it. All that's drawn comes from here.
import ./book { Level }
import ./gaps { Gap }
import ./market { Order, Price, Side }
import ./session_time { Time }

// From `start`, up to but not including `end`.
pub data Period { start: Time, end: Time } where start < end

pub fn Period.length(self) -> Int { @end - @start }

pub fn Period.has(self, time: Time) -> Bool { @start <= time < @end }

pub fn Period.text(self) -> Text {
  "{session_time.format(@start)} to {session_time.format(@end - 1)}"
}

// From this time until the level's next step, this much waited there.
pub data Step { time: Time, quantity: Int } where quantity >= 0

// The book between one message's time and the next. States that lasted no time aren't kept.
pub data Stretch {
  period: Period,
  waiting: Int,
  best_buy: Price?,
  best_sell: Price?,
  is_in_gap: Bool = false,
  // The book started empty and has only grown so far, or it only shrinks from here until it's
  // empty.
  is_opening_or_close: Bool = false,
}

pub fn Stretch.best(self, side: Side) -> Price? {
  match side {
    :buy => @best_buy
    :sell => @best_sell
  }
}

// The side in `traded` is that of the waiting order.
pub data Trade { time: Time, traded: Order }

pub table ConflictKind | message: Str {
  id_in_use            | "adds an order that's already waiting"
  unknown_order        | "names an order that isn't waiting"
  wrong_side           | "names an order that's waiting on the other side"
  overfill             | "fills more than is waiting"
  snapshot_differs     | "is a snapshot that differs from the replayed book"
}

// A message that contradicted the book, with no gap to explain it.
pub data Conflict { sequence: Int, time: Time, kind: ConflictKind }

pub fn Conflict.text(self) -> Text {
  "message {@sequence} at {session_time.format(@time)} {@kind.message}"
}

// Every list is in order of time. The stretches cover the whole period, with no holes.
pub data Session {
  period: Period,
  levels: Map<Level, List<Step>>,
  stretches: List<Stretch>,
  trades: List<Trade>,
  gaps: List<Gap>,
  conflicts: List<Conflict>,
}

pub fn waiting_at(steps: [Step], time: Time) -> Int {
  begun = steps.partition_point(step => step.time <= time)
  if begun == 0 { 0 } else { steps[begun - 1].quantity }
}

// Whether anything waited at a level during the period.
pub fn waited_in(steps: [Step], period: Period) -> Bool {
  waiting_at(steps, period.start) > 0
    or steps.any(step => period.has(step.time) and step.quantity > 0)
}

pub fn Session.stretches_in(self, period: Period) -> [Stretch] {
  first = @stretches.partition_point(stretch => stretch.period.end <= period.start)
  end = @stretches.partition_point(stretch => stretch.period.start < period.end)
  @stretches[first..end]
}

pub fn Session.trades_in(self, period: Period) -> [Trade] {
  first = @trades.partition_point(trade => trade.time < period.start)
  end = @trades.partition_point(trade => trade.time < period.end)
  @trades[first..end]
}
