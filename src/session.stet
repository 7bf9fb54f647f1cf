// The history of a trading session, as a replay rebuilt it. All that's drawn comes from here.
import ./book { Level }
import ./gaps { Gap, is_in_a_gap }
import ./market { Order, Price, Side }
import ./session_time { Time }

// From `start`, up to but not including `end`.
pub data Period { start: Time, end: Time } where start < end

pub fn Period.length(self) -> Int { @end - @start }

pub fn Period.has(self, time: Time) -> Bool { @start <= time < @end }

pub spec fn Period.overlaps(self, other: Period) -> Bool {
  @start < other.end and other.start < @end
}

pub fn Period.text(self) -> Text {
  "{session_time.format(@start)} to {session_time.format(@end - 1)}"
}

// From this time until the level's next step, this much waited there.
pub data Step { time: Time, quantity: Int } where quantity >= 0

// The book between one message's time and the next. States that lasted no time aren't kept.
pub data Stretch {
  period: Period,
  sequence: Int,  // The number of the last message at its start.
  waiting: Int,
  best_buy: Price?,
  best_sell: Price?,
  is_in_gap: Bool = false,
  is_opening_or_close: Bool = false,  // opening_and_close.stet has the rule.
}

pub fn Stretch.best(self, side: Side) -> Price? {
  match side {
    :buy => @best_buy
    :sell => @best_sell
  }
}

// `stretch` is the book at that time.
pub data Instant { time: Time, stretch: Stretch }

// The side in `traded` is that of the waiting order.
pub data Trade { time: Time, traded: Order }

pub spec fn volume_of(trades: [Trade]) -> Int { trades.sum(trade => trade.traded.quantity) }

pub spec fn are_in_time_order(trades: [Trade]) -> Bool {
  every i in 0..trades.size {
    every j in 0..i { trades[j].time <= trades[i].time }
  }
}

pub table ConflictKind | message: Str {
  id_in_use            | "adds an order that's already waiting"
  unknown_order        | "names an order that isn't waiting"
  wrong_side           | "names an order that's waiting on the other side"
  overfill             | "fills more than is waiting"
  snapshot_differs     | "is a snapshot that differs from the replayed book"
}

// A message that contradicted the book, with no gap to explain it. A snapshot names no order.
pub data Conflict { sequence: Int, time: Time, id: Text?, kind: ConflictKind }

pub fn Conflict.text(self) -> Text {
  "message {@sequence} at {session_time.format(@time)} {@kind.message}"
}

// A fill that's no conflict, but wasn't at its order's price or whose order wasn't at the best.
// `price` is the order's, and `best` is its side's best price just before the fill.
pub data OddFill {
  sequence: Int,
  time: Time,
  id: Text,
  price: Price,
  filled_at: Price,
  best: Price,
}

// Every list is in order of time.
pub type Session {
  pub readonly period: Period,
  pub readonly levels: Map<Level, List<Step>>,
  pub readonly stretches: List<Stretch>,
  pub readonly trades: List<Trade>,
  pub readonly gaps: List<Gap>,
  pub readonly conflicts: List<Conflict>,
  pub readonly odd_fills: List<OddFill>,
}
  claim covers(@stretches, @period.start, @period.end)
  claim agree_with_gaps(@stretches, @gaps)
  claim every _, steps in @levels { are_in_order(steps) }
  claim are_totals_of(@stretches, @levels)
  claim are_in_time_order(@trades) and volume_of(@trades) <= Int.max_value()

// The stretches run from `start` to `end`, with no hole and no overlap.
pub spec fn covers(stretches: [Stretch], start: Int, end: Int) -> Bool {
  if stretches.size == 0 { return start == end }
  stretches[0].period.start == start
    and stretches[stretches.size - 1].period.end == end
    and (every i in 1..stretches.size { stretches[i - 1].period.end == stretches[i].period.start })
    and every i in 0..stretches.size {
      every j in 0..i { stretches[j].period.end <= stretches[i].period.start }
    }
}

// A stretch that's flagged as in a gap is wholly in one, and any other is wholly outside them all.
pub spec fn agree_with_gaps(stretches: [Stretch], gaps: [Gap]) -> Bool {
  every stretch in stretches {
    every at: Time {
      if stretch.period.has(at) { stretch.is_in_gap == is_in_a_gap(gaps, at) }
    }
  }
}

pub fn Session.new(
  period: Period,
  take levels: Map<Level, List<Step>>,
  take stretches: List<Stretch>,
  take trades: List<Trade>,
  take gaps: List<Gap>,
  take conflicts: List<Conflict>,
  take odd_fills: List<OddFill>,
) -> Session {
  proved require covers(stretches, period.start, period.end)
  proved require agree_with_gaps(stretches, gaps)
  proved require every _, steps in levels { are_in_order(steps) }
  proved require are_totals_of(stretches, levels)
  proved require are_in_time_order(trades) and volume_of(trades) <= Int.max_value()

  Session { period, levels, stretches, trades, gaps, conflicts, odd_fills }
}

pub spec fn are_in_order(steps: [Step]) -> Bool {
  every i in 0..steps.size {
    every j in 0..i { steps[j].time < steps[i].time }
  }
}

// The quantity of the last step that had begun by this time.
pub spec fn quantity_at(steps: [Step], at: Time) -> Int {
  last = steps.last() else return 0
  if last.time <= at { last.quantity } else { quantity_at(steps[..steps.size - 1], at) }
}

pub spec fn recorded(levels: Map<Level, List<Step>>, level: Level, at: Time) -> Int {
  if levels.get(level) is some(steps) { quantity_at(steps, at) } else { 0 }
}

pub spec fn total_recorded(levels: Map<Level, List<Step>>, at: Time) -> Int {
  levels.entry_list().sum(entry => quantity_at(entry.value, at))
}

// All through each stretch, its total is what the levels add up to.
pub spec fn are_totals_of(stretches: [Stretch], levels: Map<Level, List<Step>>) -> Bool {
  every stretch in stretches {
    every at: Time {
      if stretch.period.has(at) { stretch.waiting == total_recorded(levels, at) }
    }
  }
}

pub fn waiting_at(steps: [Step], time: Time) -> Int {
  claim if are_in_order(steps) { result == quantity_at(steps, time) }

  begun = steps.partition_point(step => step.time <= time)
  if begun == 0 { 0 } else { steps[begun - 1].quantity }
}

// Whether anything waited at a level during the period.
pub fn waited_in(steps: [Step], period: Period) -> Bool {
  waiting_at(steps, period.start) > 0
    or steps.any(step => period.has(step.time) and step.quantity > 0)
}

pub fn Session.stretches_in(self, period: Period) -> [Stretch] {
  claim result == @stretches.filter(stretch => stretch.period.overlaps(period))

  first = @stretches.partition_point(stretch => stretch.period.end <= period.start)
  end = @stretches.partition_point(stretch => stretch.period.start < period.end)

  // Without this step, the proof needs a long search.
  prove every i, stretch in @stretches { stretch.period.overlaps(period) == (first <= i < end) }
  @stretches[first..end]
}

pub fn Session.instant(self, time: Time) -> Instant {
  require @period.has(time)
  claim result.time == time and @stretches.has(result.stretch) and result.stretch.period.has(time)

  Instant { time, stretch: @stretches_in(Period { start: time, end: time + 1 })[0] }
}

pub fn Session.trades_in(self, period: Period) -> [Trade] {
  claim result == @trades.filter(trade => period.has(trade.time))

  first = @trades.partition_point(trade => trade.time < period.start)
  end = @trades.partition_point(trade => trade.time < period.end)
  @trades[first..end]
}
