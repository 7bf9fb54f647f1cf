// Lists a session's odd moments. README.md describes each kind.
import ./gaps { Gap }
import ./market { Price, Side }
import ./periods { Spread, State, greatest_difference }
import ./session { Conflict, ConflictKind, OddFill, Period, Session, Stretch }
import ./session_time { Time }

// An `until` is none if the log never ends it.
pub type Oddity =
  | gap(until: Time?, lost_count: Int)
  | conflict(id: Str?, kind: ConflictKind)
  | off_price(id: Str, price: Price, filled_at: Price)
  | out_of_turn(id: Str, price: Price, best: Price)
  | crossed(until: Time?, by_up_to: Int)
  | wide(until: Time?, by_up_to: Int)
  | missing(until: Time?, side: Side)

// One line of the list.
pub data OddMoment { time: Time, sequence: Int, oddity: Oddity }

// The first time after the line's own that it doesn't touch, or none if it lasts to the log's end.
pub fn OddMoment.end(self) -> Int? {
  match @oddity {
    :gap(until, _) | :crossed(until, _) | :wide(until, _) | :missing(until, _) =>
      max(try until, @time + 1)
    :conflict(_, _) | :off_price(_, _, _) | :out_of_turn(_, _, _) => @time + 1
  }
}

pub fn OddMoment.touches(self, period: Period) -> Bool {
  @time < period.end and (@end() else period.end) > period.start
}

// Lines are sorted by this.
fn OddMoment.place(self) -> (Int, Int, Int) {
  rank = match @oddity {
    :gap(_, _) => 0
    :conflict(_, _) => 1
    :off_price(_, _, _) => 2
    :out_of_turn(_, _, _) => 3
    :crossed(_, _) => 4
    :wide(_, _) => 5
    :missing(_, :buy) => 6
    :missing(_, :sell) => 7
  }

  (@time, @sequence, rank)
}

fn until_text(until: Time?) -> Text {
  if until is some(time) { "until {session_time.format(time)}" } else { "until the end" }
}

pub fn OddMoment.text(self) -> Text {
  details = match @oddity {
    :gap(until, lost_count) => "gap {until_text(until)}, {lost_count} lost"
    :conflict(some(id), kind) => "conflict order {id}, {kind.message}"
    :conflict(none, kind) => "conflict {kind.message}"
    :off_price(id, price, filled_at) => "off-price order {id} at {price}, filled at {filled_at}"
    :out_of_turn(id, price, best) => "out-of-turn order {id} at {price}, best was {best}"
    :crossed(until, most) => "crossed {until_text(until)}, by up to {most}"
    :wide(until, most) => "wide {until_text(until)}, by up to {most}"
    :missing(until, side) => "no-{side.name} {until_text(until)}"
  }

  "{session_time.format(@time)} {@sequence} {details}"
}

// No message comes at the session's end, so what lasts until then was never ended.
fn until(end: Time, whole: Period) -> Time? {
  if end < whole.end { end } else { none }
}

fn of_gap(gap: Gap, whole: Period) -> OddMoment {
  oddity = Oddity.gap(until(gap.end, whole), gap.lost_count)
  OddMoment { time: gap.start, sequence: gap.first_lost, oddity }
}

fn of_conflict(conflict: Conflict) -> OddMoment {
  oddity = Oddity.conflict(conflict.id, conflict.kind)
  OddMoment { time: conflict.time, sequence: conflict.sequence, oddity }
}

fn off_price(fill: OddFill) -> OddMoment? {
  if fill.filled_at == fill.price { return none }
  oddity = Oddity.off_price(fill.id, fill.price, fill.filled_at)
  OddMoment { time: fill.time, sequence: fill.sequence, oddity }
}

fn out_of_turn(fill: OddFill) -> OddMoment? {
  if fill.price == fill.best { return none }
  oddity = Oddity.out_of_turn(fill.id, fill.price, fill.best)
  OddMoment { time: fill.time, sequence: fill.sequence, oddity }
}

fn of_run(run: [Stretch], state: State, whole: Period) -> OddMoment {
  end = until(run[run.size - 1].period.end, whole)
  oddity: Oddity = match state {
    :crossed => :crossed(end, greatest_difference(run))
    :wide(_) => :wide(end, greatest_difference(run))
    :missing(side) => :missing(end, side)
  }

  OddMoment { time: run[0].period.start, sequence: run[0].sequence, oddity }
}

fn of_periods(history: Session, state: State) -> List<OddMoment> {
  runs = periods.find(history.stretches, state)
  runs.map(run => of_run(history.stretches[run.first..run.end], state, history.period))
}

// The lines that touch the period, in order. Without a `spread`, the book is never too wide.
pub fn list(history: Session, period: Period, spread: Spread?) -> List<OddMoment> {
  var lines = List<OddMoment>()
  for gap in history.gaps { lines.push(of_gap(gap, history.period)) }
  for conflict in history.conflicts { lines.push(of_conflict(conflict)) }
  for fill in history.odd_fills {
    if off_price(fill) is some(line) { lines.push(line) }
    if out_of_turn(fill) is some(line) { lines.push(line) }
  }

  lines.append(of_periods(history, :crossed))
  if spread is some(least) { lines.append(of_periods(history, :wide(least))) }
  lines.append(of_periods(history, :missing(:buy)))
  lines.append(of_periods(history, :missing(:sell)))
  lines.retain(line => line.touches(period))

  // `sort_by` would save every key, which makes a long list much larger.
  lines.sort_with((a, b) => a.place() < b.place())
  lines
}
