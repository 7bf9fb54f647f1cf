// Lists a session's odd moments. README.md describes each kind.
import ./gaps { Gap }
import ./market { Price, Side }
import ./periods { Spread, State, greatest_difference, is_in_state }
import ./session { Conflict, ConflictKind, OddFill, Period, Session, Stretch }
import ./session_time { Time }

// An `until` is none if the log never ends it.
pub type Oddity =
  | gap(until: Time?, lost_count: Int)
  | conflict(id: Str?, kind: ConflictKind)
  | off_price(id: Str, price: Price, filled_at: Price)
  | out_of_turn(id: Str, price: Price, best: Price)
  | crossed(until: Time?, by_up_to: Int)
  | wide(until: Time?, by_up_to: Int)
  | missing(until: Time?, side: Side)

// One line of the list.
pub data OddMoment { time: Time, sequence: Int, oddity: Oddity }

// The first time after the line's own that it doesn't touch, or none if it lasts to the log's end.
pub fn OddMoment.end(self) -> Int? {
  match @oddity {
    :gap(until, _) | :crossed(until, _) | :wide(until, _) | :missing(until, _) =>
      max(try until, @time + 1)
    :conflict(_, _) | :off_price(_, _, _) | :out_of_turn(_, _, _) => @time + 1
  }
}

// A line touches its own time, and all up to but not including its `until`.
pub spec fn OddMoment.has(self, at: Time) -> Bool {
  at == @time or match @oddity {
    :gap(until, _) | :crossed(until, _) | :wide(until, _) | :missing(until, _) =>
      @time <= at and (until is none or (until is some(end) and at < end))
    else => false
  }
}

pub fn OddMoment.touches(self, period: Period) -> Bool {
  claim result == any at: Time { period.has(at) and @has(at) }

  @time < period.end and (@end() else period.end) > period.start
}

// Lines are sorted by this.
fn OddMoment.place(self) -> (Int, Int, Int) {
  rank = match @oddity {
    :gap(_, _) => 0
    :conflict(_, _) => 1
    :off_price(_, _, _) => 2
    :out_of_turn(_, _, _) => 3
    :crossed(_, _) => 4
    :wide(_, _) => 5
    :missing(_, :buy) => 6
    :missing(_, :sell) => 7
  }

  (@time, @sequence, rank)
}

fn until_text(until: Time?) -> Text {
  if until is some(time) { "until {session_time.format(time)}" } else { "until the end" }
}

pub fn OddMoment.text(self) -> Text {
  details = match @oddity {
    :gap(until, lost_count) => "gap {until_text(until)}, {lost_count} lost"
    :conflict(some(id), kind) => "conflict order {id}, {kind.message}"
    :conflict(none, kind) => "conflict {kind.message}"
    :off_price(id, price, filled_at) => "off-price order {id} at {price}, filled at {filled_at}"
    :out_of_turn(id, price, best) => "out-of-turn order {id} at {price}, best was {best}"
    :crossed(until, most) => "crossed {until_text(until)}, by up to {most}"
    :wide(until, most) => "wide {until_text(until)}, by up to {most}"
    :missing(until, side) => "no-{side.name} {until_text(until)}"
  }

  "{session_time.format(@time)} {@sequence} {details}"
}

// No message comes at the session's end, so what lasts until then was never ended.
fn until(end: Time, whole: Period) -> Time? {
  if end < whole.end { end } else { none }
}

fn of_gap(gap: Gap, whole: Period) -> OddMoment {
  oddity = Oddity.gap(until(gap.end, whole), gap.lost_count)
  OddMoment { time: gap.start, sequence: gap.first_lost, oddity }
}

fn of_conflict(conflict: Conflict) -> OddMoment {
  oddity = Oddity.conflict(conflict.id, conflict.kind)
  OddMoment { time: conflict.time, sequence: conflict.sequence, oddity }
}

fn off_price(fill: OddFill) -> OddMoment? {
  if fill.filled_at == fill.price { return none }
  oddity = Oddity.off_price(fill.id, fill.price, fill.filled_at)
  OddMoment { time: fill.time, sequence: fill.sequence, oddity }
}

fn out_of_turn(fill: OddFill) -> OddMoment? {
  if fill.price == fill.best { return none }
  oddity = Oddity.out_of_turn(fill.id, fill.price, fill.best)
  OddMoment { time: fill.time, sequence: fill.sequence, oddity }
}

fn of_run(run: [Stretch], state: State, whole: Period) -> OddMoment {
  claim result.time == run[0].period.start and result.sequence == run[0].sequence
  claim every at: Time {
    if run[0].period.start <= at < run[run.size - 1].period.end { result.has(at) }
  }

  end = until(run[run.size - 1].period.end, whole)
  oddity: Oddity = match state {
    :crossed => :crossed(end, greatest_difference(run))
    :wide(_) => :wide(end, greatest_difference(run))
    :missing(side) => :missing(end, side)
  }

  OddMoment { time: run[0].period.start, sequence: run[0].sequence, oddity }
}

fn of_periods(history: Session, state: State) -> List<OddMoment> {
  // At every time of a line, its own included, the book is in that state and outside the gaps.
  claim every line in result {
    history.period.has(line.time) and every stretch in history.stretches {
      every at: Time {
        if line.has(at) and stretch.period.has(at) { is_in_state(stretch, state) }
      }
    }
  }

  // No time in that state is missed, except in the opening or the close, or listed twice.
  claim every stretch in history.stretches {
    if is_in_state(stretch, state) and (state == :crossed or not stretch.is_opening_or_close) {
      every at: Time {
        if stretch.period.has(at) {
          any line in result { line.has(at) }
        }
      }
    }
  }

  claim every i in 0..result.size {
    every j in 0..i { result[j].end() is some(end) and end < result[i].time }
  }

  runs = periods.find(history.stretches, state)
  runs.map(run => of_run(history.stretches[run.first..run.end], state, history.period))
}

// The lines that touch the period, in order. Without a `spread`, the book is never too wide.
pub fn list(history: Session, period: Period, spread: Spread?) -> List<OddMoment> {
  claim is_permutation(result, all_lines(history, spread).filter(line => line.touches(period)))
  claim every i in 0..result.size {
    every j in 0..i {
      (result[j].time, result[j].sequence) <= (result[i].time, result[i].sequence)
    }
  }

  var lines = all_lines(history, spread)
  lines.retain(line => line.touches(period))

  // `sort_by` would save every key, which makes a long list much larger.
  lines.sort_with((a, b) => a.place() < b.place())
  lines
}

fn all_lines(history: Session, spread: Spread?) -> List<OddMoment> {
  var lines = List<OddMoment>()
  for gap in history.gaps { lines.push(of_gap(gap, history.period)) }
  for conflict in history.conflicts { lines.push(of_conflict(conflict)) }
  for fill in history.odd_fills {
    if off_price(fill) is some(line) { lines.push(line) }
    if out_of_turn(fill) is some(line) { lines.push(line) }
  }

  lines.append(of_periods(history, :crossed))
  if spread is some(least) { lines.append(of_periods(history, :wide(least))) }
  lines.append(of_periods(history, :missing(:buy)))
  lines.append(of_periods(history, :missing(:sell)))
  lines
}
