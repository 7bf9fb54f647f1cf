import server/scenarios { CommandResult, run_command }
import ./main { with_tool }
import ./test_commands { cut_warning, listed, plain_log, quietly_drawn, thinning_log }
import ./test_lists { lines_in }
import ./test_logs { Held, Line, orders_at, session_of }
import ./test_scenes { Lines, Scene }

fn check(scene: Scene) {
  history = session_of(scene.log())
  period = scene.view().period(history.period) else panic("a scene's view is in its log")
  expect list(history, period, scene.spread()).map(line => line.text())
    == lines_in(scene, period.start, period.end).map(line => line.text())
}

test "the list is the one that a plain model makes" (scene: Scene) { check(scene) }

// Generated lines are mostly conflicts or in gaps. These lose nothing, have no snapshots that
// list an order, and fill what's waiting.
fn orderly(lines: [Line]) -> List<Line> {
  var kept = List<Line>()
  for line in lines {
    orders = orders_at(kept, Int.max_value())
    action = match line.action {
      :fill(held) if not orders.is_empty() => {
        order = orders[Int(held.id) % orders.size]
        :fill(Held { ..order, price: held.price, quantity: min(held.quantity, order.quantity) })
      }
      :snapshot(some(held)) => :add(held)
      else => line.action
    }

    kept.push(Line { pause: line.pause, loss: :kept, action })
  }

  kept
}

test "with no gaps, and fills that fit their orders, the list is a plain model's" (scene: Scene) {
  check(Scene { ..scene, lines: orderly(scene.lines) })
}

// Whether the line's state is the book's at this time.
fn is_true_at(line: OddMoment, history: Session, time: Time) -> Bool {
  book = history.stretches_in(Period { start: time, end: time + 1 })[0]
  match (line.oddity, book.best_buy, book.best_sell) {
    (:crossed(_, most), some(buy), some(sell)) => 0 <= buy - sell <= most
    (:wide(_, most), some(buy), some(sell)) => 2 <= sell - buy <= most
    (:missing(_, side), _, _) => book.best(side) is none
    else => false
  }
}

test "whichever messages are lost, nothing but the gaps is listed that didn't happen" (
  lines: Lines,
) {
  messages = test_logs.log_of(orderly(lines)).lines()
  var received = "{messages[0]}\n"
  for index, line in lines {
    is_lost = line.loss == :lost_before and index + 1 < lines.size
    if not is_lost { received.add("{messages[index + 1]}\n") }
  }

  (truth, history) = (session_of(messages.join("\n")), session_of(received))
  true_lines = list(truth, truth.period, 2).map(line => line.text())
  for line in list(history, history.period, 2) {
    match line.oddity {
      :gap(_, _) => {}
      :conflict(_, _) | :off_price(_, _, _) | :out_of_turn(_, _, _) =>
        expect true_lines.has(line.text())
      :crossed(until, _) | :wide(until, _) | :missing(until, _) => for time in line.time..(until
          else truth.period.end) {
        expect is_true_at(line, truth, time)
      }
    }
  }
}

test "gaps and conflicts are listed, and not warned of" with scenarios {
  with_tool(() => {
    expect run_command("odd log") == CommandResult {}
    troubled = plain_log + """
      5 09:30:11.5 cancel x
      1206 09:30:11.5 snapshot 2
      order b1 buy 100 50
      order s1 sell 102 40
      1207 09:30:12 snapshot 2
      order b1 buy 100 51
      order s1 sell 102 40
      1209 09:30:13 cancel y
      """
    lines: List<Text> = [
      "09:30:11.500 5 conflict order x, names an order that isn't waiting",
      "09:30:11.500 6 gap until 09:30:11.500, 1200 lost",
      "09:30:12 1207 conflict is a snapshot that differs from the replayed book",
      "09:30:12 1208 gap until the end, 1 lost",
    ]
    expect listed(troubled) == lines
    expect listed(troubled, "--from 09:30:11.5 --to 09:30:11.5") == lines[..2]
    expect listed(troubled, "--from 09:30:13") == lines[3..]
  })
}

test "--from and --to keep each line that touches them, unchanged" with scenarios {
  with_tool(() => {
    expect run_command("odd - --from 09:35:03 --to 09:35:04 --spread 10", input: thinning_log)
      == CommandResult {
        stdout: "09:35:01 5 no-sell until 09:35:04\n09:35:04 8 wide until 09:35:05, by up to 10\n",
        stderr: cut_warning(13),
      }
  })
}

test "an ID is listed as it is, and can't break the picture" with scenarios {
  with_tool(() => {
    id = "</title>&\u{1}é"
    odd_log = plain_log + "5 09:30:11 add {id} buy 100 5\n6 09:30:11 fill {id} buy 99 5\n"
    expect listed(odd_log) == ["09:30:11 6 off-price order {id} at 100, filled at 99"]
    expect quietly_drawn(odd_log).contains(" order &lt;/title&gt;&amp;\u{fffd}é at 100,")
  })
}
