import ./market { Order }
import ./session_time { second }
import ./test_logs { session_of }
import ./test_scenes { State, never_falls_once_full, thinnest_in }
import ./usual { usual_total }

// The second at which the book was thinnest. Message n comes at second n, and a blank one is lost.
pub fn thinnest_second(events: [Str]) -> Int {
  var log = ""
  for index, event in events {
    if not event.is_empty() {
      log.add("{index + 1} 00:00:{(index + 1).zero_pad(2)} {event}\n")
    }
  }

  history = session_of(log)
  find(history, history.period).time / second
}

pub fn resize(quantity: Int) -> Text { "change a buy 1 {quantity}" }

test "the first of the lowest dips is the thinnest, and not the opening or the close" {
  dips = ["add a buy 1 1", resize(90), resize(50), resize(90), resize(40), resize(90), resize(40)]
  expect thinnest_second(dips + [resize(90), resize(2), "cancel a"]) == 5
}

test "a book that only looks thin in a gap isn't chosen" {
  recovery = "snapshot 1\norder a buy 1 90"
  expect thinnest_second(["add a buy 1 90", resize(50), resize(90), "", resize(1), recovery]) == 2
}

test "with nothing better, the opening or a gap is chosen" {
  expect thinnest_second(["add a buy 1 10", resize(20), resize(30)]) == 1
  expect thinnest_second(["", "add a buy 1 10", resize(5), resize(30)]) == 3
}

test "a state between two messages with the same time is no moment" {
  history = session_of("""
    1 00:00:00 snapshot 1
    order a buy 1 50
    2 00:00:01 cancel a
    3 00:00:01 add b buy 1 60
    """)
  expect find(history, history.period).stretch.waiting == 50
}

type Total = Int where 0 <= it <= 3
type Delivery = as_change | as_snapshot | lost

// A message that leaves this much waiting.
data Report { total: Total, delivery: Delivery }

fn Report.event(self) -> Text {
  if @delivery == :as_snapshot {
    if @total == 0 { "snapshot 0" } else { "snapshot 1\norder a buy 1 {@total}" }
  } else {
    if @total == 0 { "cancel a" } else { resize(@total) }
  }
}

// A snapshot each nanosecond. Messages are lost after the one at `gap_at`, unless that's the last.
// If the gap is instant, that snapshot is given again at once, so even the last can have one.
fn check_against_model(totals: [Int], gap_at: Int, is_instant: Bool) {
  var log = "", states = List<State>()
  for time, total in totals {
    sequence = if time <= gap_at { time + 1 } else { time + 3 }
    snapshot = "{session_time.format(time)} {Report { total, delivery: :as_snapshot }.event()}\n"
    log.add("{sequence} {snapshot}")
    if is_instant and time == gap_at { log.add("{sequence + 2} {snapshot}") }
    orders: List<Order> = if total == 0 {
      []
    } else {
      [Order { side: :buy, price: 1, quantity: total }]
    }

    is_doubtful = not is_instant and time == gap_at and time + 1 < totals.size
    follows_gap = time == if is_instant { gap_at } else { gap_at + 1 }
    states.push(State { start: time, end: time + 1, orders, is_doubtful, follows_gap })
  }

  history = session_of(log)
  for start in 0..totals.size {
    expect find(history, Period { start, end: totals.size }).time
      == thinnest_in(states, start, totals.size).start
  }
}

// A total of 1 is just half of 2, and under half of 3.
test "every short session has the thinnest moment that a plain model finds, from any time on" {
  (gap_at, is_instant) = each((2, false), (6, false), (0, true), (3, true), (6, true))
  for digits in 0..4.pow(6) {
    totals = [0] + List.filled_by(6, place => digits / 4.pow(place) % 4)
    check_against_model(totals, gap_at, is_instant)
  }
}

test "losing messages neither hides a thin moment outside the gaps nor makes one up" (
  reports: List<Report>,
  last: Report,
) {
  var sent = "", received = ""
  for index, report in reports + [last] {
    line = "{index + 1} {session_time.format(index)} {report.event()}\n"

    // A log that begins with a snapshot is whole, and its session starts there.
    if received.is_empty() and report.delivery == :as_snapshot { sent.clear() }
    sent.add(line)

    // Nothing would show that the last message was lost.
    if report.delivery != :lost or index == reports.size { received.add(line) }
  }

  (truth, history) = (session_of(sent), session_of(received))
  found = find(history, history.period)

  // Only the time outside the gaps can say what's usual, so both sessions are judged by that.
  usual = usual_total(history.stretches)
  totals = truth.stretches.map(real => real.waiting)
  starts_empty = not sent.lines()[0].ends_with("snapshot 1")
  for index, real in truth.stretches {
    if not history.period.has(real.period.start) { continue }
    if history.gaps.any(gap => gap.start <= real.period.start < gap.end) { continue }
    if real.period.has(found.time) { expect found.stretch.waiting == real.waiting }
    is_opening = starts_empty and never_falls_once_full(totals[..index + 1], usual)
    is_close = totals.last() == 0 and never_falls_once_full(totals[index..].reversed(), usual)
    if not is_opening and not is_close { expect found.stretch.waiting <= real.waiting }
  }
}
