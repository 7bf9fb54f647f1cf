import ./test_lists { lines_in }
import ./test_logs { Held, Line, orders_at, session_of }
import ./test_scenes { Lines, Scene }

fn check(scene: Scene) {
  history = session_of(scene.log())
  period = scene.view().period(history.period) else panic("a scene's view is in its log")
  expect list(history, period, scene.spread()).map(line => line.text())
    == lines_in(scene, period.start, period.end).map(line => line.text())
}

test "the list is the one that a plain model makes" (scene: Scene) { check(scene) }

// Generated lines are mostly conflicts or in gaps. These lose nothing, have no snapshots that
// list an order, and fill what's waiting.
fn orderly(lines: [Line]) -> List<Line> {
  var kept = List<Line>()
  for line in lines {
    orders = orders_at(kept, Int.max_value())
    action = match line.action {
      :fill(held) if not orders.is_empty() => {
        order = orders[Int(held.id) % orders.size]
        :fill(Held { ..order, price: held.price, quantity: min(held.quantity, order.quantity) })
      }
      :snapshot(some(held)) => :add(held)
      else => line.action
    }

    kept.push(Line { pause: line.pause, loss: :kept, action })
  }

  kept
}

test "so is the list of a log with no gaps, and fills that fit their orders" (scene: Scene) {
  check(Scene { ..scene, lines: orderly(scene.lines) })
}

// Whether the line's state is the book's at this time.
fn is_true_at(line: OddMoment, history: Session, time: Time) -> Bool {
  book = history.stretches_in(Period { start: time, end: time + 1 })[0]
  match (line.oddity, book.best_buy, book.best_sell) {
    (:crossed(_, most), some(buy), some(sell)) => 0 <= buy - sell <= most
    (:wide(_, most), some(buy), some(sell)) => 2 <= sell - buy <= most
    (:missing(_, side), _, _) => book.best(side) is none
    else => false
  }
}

test "whichever messages are lost, nothing but the gaps is listed that didn't happen" (
  lines: Lines,
) {
  messages = test_logs.log_of(orderly(lines)).lines()
  var received = "{messages[0]}\n"
  for index, line in lines {
    is_lost = line.loss == :lost_before and index + 1 < lines.size
    if not is_lost { received.add("{messages[index + 1]}\n") }
  }

  (truth, history) = (session_of(messages.join("\n")), session_of(received))
  true_lines = list(truth, truth.period, 2).map(line => line.text())
  for line in list(history, history.period, 2) {
    match line.oddity {
      :gap(_, _) => {}
      :conflict(_, _) | :off_price(_, _, _) | :out_of_turn(_, _, _) =>
        expect true_lines.has(line.text())
      :crossed(until, _) | :wide(until, _) | :missing(until, _) => for time in line.time..(until
          else truth.period.end) {
        expect is_true_at(line, truth, time)
      }
    }
  }
}
