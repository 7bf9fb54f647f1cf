// Logs and views to draw, with a plain model of what their pictures have to show.
import ./framing { View }
import ./market { Order, Side }
import ./session { Trade }
import ./session_time { hour, minute, second }
import ./test_logs { Action, Held, Id, Line, Loss, Scale, is_doubtful_at, log_of, orders_at }

// From less than a nanosecond to a pixel, up to a session of days.
pub table Pace | opening: Int           | nanoseconds: Int {
  instant      | 0                      | 2
  quick        | 9 * hour + 999         | 211
  usual        | 9 * hour + 30 * minute | 7 * second + 13
  slow         | 23 * hour              | 95 * minute
}

// Wide prices need several ticks to a row, and huge figures are beyond a float's precision.
pub table Figures | base: Int                | spacing: Int | lot: Int {
  small           | 0                        | 1            | 1
  wide            | 10_000                   | 47           | 1000
  huge            | -999_999_999_999_999_000 | 3            | 10_000_000_000_000_001
}

pub type Lines = List<Line> where it.size <= 24
pub type Percent = Int where 0 <= it <= 100
pub type Bound = Int where -4 <= it <= 6
pub type Width = Int where 1 <= it <= 4

pub data Scene {
  lines: Lines,
  pace: Pace,
  figures: Figures,
  times: (Percent, Percent)? = none,  // The part of the session to show, in either order.
  prices: (Bound, Bound)? = none,
  width: Width? = none,  // The spread that counts as wide, before it's scaled.
  at: Percent? = none,   // How far through the times shown the chosen moment is.
}

pub fn Scene.scale(self) -> Scale {
  Scale {
    opening: @pace.opening,
    pace: @pace.nanoseconds,
    base: @figures.base,
    spacing: @figures.spacing,
    lot: @figures.lot,
  }
}

pub fn Scene.log(self) -> Text { log_of(@lines, @scale()) }

// When the log's first snapshot comes, and then each line, before they're scaled.
pub fn Scene.beats(self) -> List<Int> {
  List.filled_by(@lines.size + 1, count => @lines[..count].sum(line => line.pause))
}

fn Scene.last_time(self) -> Int { @scale().time(@lines.sum(line => line.pause)) }

pub fn Scene.view(self) -> View {
  var view = View { spread: @spread() }
  if @times is some((a, b)) {
    length = @last_time() - @pace.opening
    view.from = @pace.opening + length * min(a, b) / 100
    view.to = @pace.opening + length * max(a, b) / 100
  }

  if @at is some(percent) {
    (first, last) = (view.from else @pace.opening, view.to else @last_time())
    view.chosen = first + (last - first) * percent / 100
  }

  if @prices is some((a, b)) {
    view.low = @scale().price(min(a, b))
    view.high = @scale().price(max(a, b))
  }

  view
}

pub fn Scene.spread(self) -> Int? { (try @width) * @figures.spacing }

// The book from `start`, up to but not including `end`.
pub data State {
  start: Int,
  end: Int,
  orders: List<Order>,
  is_doubtful: Bool,
  follows_gap: Bool,  // A gap ended as it began, even one that took no time.
}

pub fn State.total(self) -> Int { @orders.sum(order => order.quantity) }

pub fn State.best(self, side: Side) -> Int? {
  prices = @orders.filter(order => order.side == side).map(order => Int(order.price))
  if side == :buy { prices.max() } else { prices.min() }
}

pub fn Scene.states(self) -> List<State> {
  var beats = @beats()
  beats.dedup()
  (scale, outages) = (@scale(), @outages())
  List.filled_by(beats.size, index => State {
    start: scale.time(beats[index]),
    end: if beats.get(index + 1) is some(next) { scale.time(next) } else { @last_time() + 1 },
    orders: orders_at(@lines, beats[index]).map(held => scale.order(held)),
    is_doubtful: is_doubtful_at(@lines, beats[index]),
    follows_gap: outages.any(outage => outage.end == scale.time(beats[index])),
  })
}

// The part of each state that's in the period.
pub fn states_in(states: [State], start: Int, end: Int) -> List<State> {
  states
    .map(state => State { ..state, start: max(state.start, start), end: min(state.end, end) })
    .filter(state => state.start < state.end)
}

fn are_trusted(states: [State]) -> Bool { states.all(state => not state.is_doubtful) }

// The least total that the book is at or below for at least half of the time outside gaps.
fn usual_total_in(states: [State]) -> Int? {
  trusted = states.filter(state => not state.is_doubtful)
  whole = trusted.sum(state => state.end - state.start)
  trusted.map(state => state.total()).sorted().first_where(total => {
    2 * trusted.filter(state => state.total() <= total).sum(state => state.end - state.start)
      >= whole
  })
}

// Whether no total is followed by a lower one, unless it's under half the usual total.
pub fn never_falls_once_full(totals: [Int], usual: Int) -> Bool {
  for index in 1..totals.size {
    if totals[index] < totals[index - 1] and 2 * i128(totals[index - 1]) >= usual { return false }
  }

  true
}

// The states that are neither the opening nor the close.
pub fn between_opening_and_close(states: [State]) -> List<State> {
  totals = states.map(state => state.total())
  var between = List<State>()
  if usual_total_in(states) is some(usual) {
    for index, state in states {
      is_opening = never_falls_once_full(totals[..index + 1], usual)
        and are_trusted(states[..index + 1])
        and not states[..index + 1].any(earlier => earlier.follows_gap)
      is_close = totals.last() == 0
        and never_falls_once_full(totals[index..].reversed(), usual)
        and are_trusted(states[index..])
        and not states[index + 1..].any(later => later.follows_gap)
      if not is_opening and not is_close { between.push(state) }
    }
  }

  between
}

// The rule in README.md for the thinnest moment, which is the start of the state that's returned.
pub fn thinnest_in(states: [State], start: Int, end: Int) -> State {
  choices = [
    between_opening_and_close(states).filter(state => not state.is_doubtful),
    states.filter(state => not state.is_doubtful),
    copy states,
  ]
  for choice in choices {
    shown = states_in(choice, start, end)
    least = shown.map(state => state.total()).min() else continue
    return shown.filter(state => state.total() == least)[0]
  }

  panic("the period is outside the session")
}

pub fn Scene.trades(self) -> List<Trade> {
  var trades = List<Trade>()
  for index, beat in @beats()[1..] {
    if @lines[index].action is :fill(filled) {
      trades.push(Trade { time: @scale().time(beat), traded: @scale().order(filled) })
    }
  }

  trades
}

// From the last message before a loss until the next snapshot, or the session's end.
pub data Outage { start: Int, end: Int, lost: Int }

pub fn Outage.is_in(self, start: Int, end: Int) -> Bool {
  max(@start, start) < min(@end, end) or start <= @start < end
}

pub fn Scene.outages(self) -> List<Outage> {
  times = @beats().map(beat => @scale().time(beat))
  var outages = List<Outage>(), is_open = false
  for index, line in @lines {
    if line.loss == :lost_before {
      if not is_open {
        outages.push(Outage { start: times[index], end: @last_time() + 1, lost: 0 })
      }

      is_open = true
      outages[outages.size - 1].lost += 1
    }

    if is_open and line.action is :snapshot(_) {
      outages[outages.size - 1].end = times[index + 1]
      is_open = false
    }
  }

  outages
}

fn held(id: Id, side: Side, price: Int, quantity: Int) -> Held {
  Held { id, side, price, quantity }
}

fn after(pause: Int, action: Action, loss: Loss = :kept) -> Line { Line { pause, loss, action } }

// It has what generated logs seldom have all at once. Around its thinnest moment are trades of
// several sizes on both sides, a conflict and a gap. Later a best price lasts one nanosecond.
pub fn eventful() -> Lines {
  [
    after(0, :add(held(:a, :buy, 0, 6))),
    after(0, :add(held(:b, :sell, 2, 6))),
    after(2, :add(held(:c, :sell, 4, 6))),
    after(3, :change(held(:a, :buy, -1, 5))),
    after(3, :change(held(:a, :buy, 1, 6))),
    after(3, :change(held(:c, :sell, 3, 6))),
    after(3, :change(held(:c, :sell, 3, 5))),
    after(3, :change(held(:a, :buy, 0, 6))),
    after(3, :fill(held(:c, :sell, 3, 6))),
    after(0, :fill(held(:b, :sell, 2, 3))),
    after(0, :fill(held(:a, :buy, 2, 1))),
    after(0, :fill(held(:a, :buy, 0, 2))),
    after(2, :change(held(:a, :buy, 0, 4))),
    after(2, :cancel(:a), :lost_before),
    after(3, :snapshot(held(:a, :buy, -2, 6))),
    after(0, :add(held(:b, :sell, 3, 6))),
    after(3, :add(held(:c, :buy, 1, 2))),
    after(1, :cancel(:c)),
    after(3, :add(held(:c, :buy, 3, 3))),
    after(3, :fill(held(:b, :sell, 3, 1))),
    after(3, :change(held(:c, :buy, 2, 3))),
    after(3, :change(held(:c, :buy, 1, 3))),
    after(3, :change(held(:a, :buy, -1, 6))),
    after(3, :change(held(:a, :buy, 0, 6))),
  ]
}
