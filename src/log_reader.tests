import server/scenarios { CommandResult, read_file, run_command, write_file }
import ./main { with_tool }
import ./test_commands { cut_warning, failure, first_snapshot, listed, quietly_drawn, run_odd }
import ./test_logs { session_of }

test "a log may have a byte order mark and CR LF, and run through midnight" with scenarios {
  with_tool(() => {
    lines = """
      500 23:59:59 snapshot 2
      order a buy -3 10
      order b sell -1 10
      501 24:00:00.000000001 change a buy 1 10
      502 24:00:01.5 change a buy -2 10
      """
    expect listed("\u{feff}{lines.replace("\n", "\r\n")}\r")
      == ["24:00:00.000000001 501 crossed until 24:00:01.500, by up to 2"]
  })
}

// Refusals, and the line that each names.

test "a bad log is refused with its line's number" {
  most = Int.max_value()
  second_line = each("2 08:59:59 cancel a", "2 09:00:01 fill a buy 1 1", "2 09:00:01 snapshot 1")
  expect session_of("1 09:00:00 fill a buy 1 {most}\n{second_line}") fails BadLog {
    line_number: some(2),
    ..,
  }

  expect session_of("1 09:00:00 add a buy 1 {most}\n2 09:00:00 add b buy 1 1") fails BadLog {
    line_number: some(2),
    ..,
  }

  expect session_of("# Nothing happened.") fails BadLog { line_number: none, .. }
}

test "a badly formed line or snapshot is refused, whatever its number" with scenarios {
  with_tool(() => {
    fill = "2 09:30:01 fill a buy 100 25\n"
    expect run_odd(first_snapshot + "{fill}{fill}2 09:30:01 fill a buy 100")
      == failure(1, "line 6: expected ID SIDE PRICE QUANTITY")

    half = "1 09:30:00 snapshot 2\norder a buy 100 200"
    expect run_odd(first_snapshot + half)
      == failure(1, "line 5: the snapshot has fewer orders than it announced")
    expect run_odd(first_snapshot + "{half}\norder a buy 100 200")
      == failure(1, "line 6: the snapshot lists this order twice")
    expect run_odd(first_snapshot + "{first_snapshot}order c buy 99 1")
      == failure(1, "line 7: this order isn't one that a snapshot announced")
  })
}

test "a snapshot whose time goes back is reported on the line that says snapshot" with scenarios {
  with_tool(() => {
    expect run_odd(
      first_snapshot + """
        2 09:30:05 fill a buy 100 25
        3 09:30:04 snapshot 2
        order a buy 100 175
        order b sell 102 200
        """
    ) == failure(1, "line 5: the time is before the last message's")
  })
}

test "a snapshot that holds too much is reported on the line that says snapshot" with scenarios {
  with_tool(() => {
    write_file(
      "s.log",
      """
        1 09:30:00 add a buy 100 50
        # A full book follows.
        2 09:30:01 snapshot 2
        order a buy 100 9223372036854775807
        order b sell 102 1

        """,
    )
    expect run_command("draw s.log")
      == failure(1, "line 3: the total quantity waiting is above 2^63 - 1")
  })
}

test "a snapshot whose total can't be counted is refused" {
  snapshot = "snapshot 2\norder a buy 1 {Int.max_value()}\norder b sell 2 1"
  expect session_of("1 09:00:00 {snapshot}") fails BadLog { line_number: some(1), .. }
  expect session_of("1 09:00:00 snapshot 0\n2 09:00:00 {snapshot}") fails BadLog {
    line_number: some(2),
    ..,
  }
}

// The lines of a well-formed message that's refused after a log in which all that can be counted
// has traded and waits. That log's numbers are 1 and 3, and it ends at 09:00:00.
fn refused_messages() -> List<List<Text>> {
  orders: List<Text> = ["order x buy 1 {Int.max_value()}", "order y sell 2 1", "order z sell 3 1"]
  [
    ["2 09:00:00 cancel a"],
    ["3 09:00:00 snapshot 2", orders[1], orders[2]],
    ["1000 08:00:00 cancel a"],
    ["1000 08:00:00 snapshot 0"],
    ["1000 08:00:00 snapshot 2", orders[1], orders[2]],
    ["1000 09:00:00 add b buy 1 1"],
    ["1000 09:00:00 change b buy 1 1"],
    ["1000 09:00:00 fill a buy 1 1"],
    ["1000 09:00:00 snapshot 3", orders[0], orders[1], orders[2]],
  ]
}

test "any refused message is reported where it begins, whatever lines are around or in it" (
  padding: List<(u8, Bool)>,
) {
  most = Int.max_value()
  before: List<Text> = [
    "1 09:00:00 fill a buy 1 {most}",
    "3 09:00:00 snapshot 1",
    "order a buy 1 {most}",
  ]
  for refused in refused_messages() {
    var lines = before + refused + ["1001 09:00:01 cancel a"]
    for (place, is_blank) in padding {
      lines.insert(Int(place) % lines.size, if is_blank { "" } else { "# a comment" })
    }

    _ = session_of(lines.join("\n")) catch bad {
      expect bad.line_number == lines.find(refused[0]).map(index => index + 1)
      continue
    }

    panic("`{refused[0]}` was accepted")
  }
}

// A log that may have been cut off.

test "a log that's cut inside a number is drawn, with a warning" with scenarios {
  with_tool(() => {
    cut = "1 09:30:00 add a buy 100 500\n2 09:30:01 fill a buy 100 25"
    expect run_command("draw - -o s.svg", input: cut) == CommandResult { stderr: cut_warning(2) }
    svg = read_file("s.svg") else panic("the picture was saved")
    expect svg.contains(">09:30:01 · 475 waiting ·")
    expect not svg.contains(" more above") and not svg.contains(" more below")
  })
}

test "a last comment needs no line break, and a refused log has only its error" with scenarios {
  with_tool(() => {
    first = "1 09:30:00 add a buy 100 500\n"
    expect quietly_drawn(first + "2 09:30:01 fill a buy 100 250\n# the end")
      .contains(">09:30:01 · 250 waiting ·")

    write_file("cut.log", first + "2 09:30:01 fill a bu")
    expect run_command("draw cut.log -o cut.svg")
      == failure(1, "line 2: expected ID SIDE PRICE QUANTITY")
    expect read_file("cut.svg") is none
  })
}
