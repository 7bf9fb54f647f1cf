// The opening and the close show in which moment is the thinnest, and in which periods are listed.
import server/scenarios { run_command }
import ./main { with_tool }
import ./session_time { second }
import ./test_commands { listed, quietly_drawn }
import ./test_logs { session_of }
import ./thinnest { resize, thinnest_second }

test "only a book that starts or ends empty has an opening or a close" {
  expect thinnest_second(["snapshot 1\norder a buy 1 5", resize(90), resize(50), resize(90)]) == 1
  expect thinnest_second(["add a buy 1 90", resize(80), resize(90), resize(2)]) == 4
}

test "a book that empties and fills again was thinnest then" {
  expect thinnest_second(["add a buy 1 90", "cancel a", "add a buy 1 90", "cancel a"]) == 2
}

// Where each ends, by the usual total.

// It starts empty, and `first` is canceled while it fills. It usually has 1,000.
fn filling_log(first: Int) -> Text {
  """
    1 09:30:00 add a buy 100 {first}
    2 09:30:01 add b sell 102 80
    3 09:30:02 cancel a
    4 09:30:03 add c buy 100 920
    5 09:35:00 fill c buy 100 720
    6 09:35:05 add d buy 99 720

    """
}

test "an early cancel doesn't end the opening, below half the usual total" with scenarios {
  with_tool(() => {
    last = "7 09:40:00 add e sell 103 10\n"
    expect quietly_drawn(filling_log(50) + last).contains(">09:35:00 · 280 waiting ·")
    expect quietly_drawn(filling_log(419) + last).contains(">09:35:00 · 280 waiting ·")
    expect quietly_drawn(filling_log(420) + last).contains(">09:30:02 · 80 waiting ·")
  })
}

test "a brief, huge order doesn't move the usual total" with scenarios {
  with_tool(() => {
    rest = """
      7 09:38:00 add x buy 98 1000000
      8 09:38:01 cancel x
      9 09:40:00 add e sell 103 10

      """
    expect quietly_drawn(filling_log(50) + rest).contains(">09:35:00 · 280 waiting ·")
  })
}

test "a small late order doesn't put off the close" with scenarios {
  with_tool(() => {
    svg = quietly_drawn("""
      1 09:30:00 snapshot 2
      order a buy 100 500
      order b sell 102 500
      2 09:35:00 fill a buy 100 400
      3 09:35:05 add c buy 99 400
      4 09:40:00 cancel b
      5 09:40:01 cancel c
      6 09:40:02 add d sell 103 20
      7 09:40:03 cancel a
      8 09:40:04 cancel d

      """)
    expect svg.contains(">09:35:00 · 600 waiting ·")
  })
}

type Sparse = Int where 0 <= it < 50
type Collapsed = Int where 0 <= it < 100

test "however a book wavers as it fills and empties, the collapse in between is enlarged" (
  filling: List<Sparse>,
  collapsed: Collapsed,
  emptying: List<Sparse>,
) {
  // The book has 100 for most of the time, and each other total for a nanosecond.
  before = filling.map(total => Int(total)) + [100]
  totals = before + [Int(collapsed), 100] + emptying.map(total => Int(total)) + [0]
  var log = "", time = 0
  for index, total in totals {
    event = if total == 0 { "snapshot 0" } else { resize(total) }
    log.add("{index + 1} {session_time.format(time)} {event}\n")
    time += if total == 100 { second } else { 1 }
  }

  history = session_of(log)
  expect thinnest.find(history, history.period).stretch == history.stretches[before.size]
}

// What a gap does to them.

test "a log that joins late has no opening, since its book didn't start empty" {
  joined = ["", "add x buy 1 1", "snapshot 1\norder a buy 1 50", resize(90), resize(80)]
  expect thinnest_second(joined) == 3
}

test "a collapse before a gap isn't the close, since the lost messages may have refilled the book" {
  collapse = ["add a buy 1 90", resize(80), resize(90), resize(2), resize(2)]
  expect thinnest_second(collapse + ["", each("cancel a", "snapshot 0")]) == 4
}

test "a thin book after a gap isn't the opening, since it may have been full in between" {
  recovery = "snapshot 1\norder a buy 1 2"
  expect thinnest_second(["snapshot 0", "", recovery, resize(90), resize(80), resize(90)]) == 3
}

test "time in a gap doesn't count toward the usual total" {
  (first, recovery) = (["add a buy 1 10", resize(5), resize(6)], "snapshot 1\norder a buy 1 90")
  rest = [resize(6), resize(6), recovery, resize(90), resize(90), resize(90)]
  expect thinnest_second(first + [resize(6)] + rest) == 2
  expect thinnest_second(first + [""] + rest) == 7
}

test "a gap that took no time stops the opening and the close" with scenarios {
  with_tool(() => {
    expect listed("""
      1 09:30:00 add a buy 100 500
      3 09:30:00 snapshot 1
      order a buy 100 500
      4 09:31:00 add b sell 102 500
      5 09:36:00 fill b sell 102 500
      6 09:38:00 change a buy 99 500
      8 09:38:00 snapshot 1
      order a buy 99 500
      9 09:40:00 cancel a
      """)
      == [
        "09:30:00 2 gap until 09:30:00, 1 lost",
        "09:30:00 3 no-sell until 09:31:00",
        "09:36:00 5 no-sell until the end",
        "09:38:00 7 gap until 09:38:00, 1 lost",
      ]
    expect run_command("draw s.log").stdout.contains(">09:30:00 · 500 waiting ·")
  })
}
