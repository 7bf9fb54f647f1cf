// These tests run the real main on a simulated machine.
import server/scenarios { CommandResult, check_all_or_nothing, read_file, run_command, write_file }
import ./test_commands {
  crossing_log, cut_warning, failure, listed, plain_log, quietly_drawn, run_odd,
}

// Other files' tests run the commands through this too, since only this file can see main.
pub fn with_tool(scene: fn()) {
  scenarios.run(main, autostart: false, files: [("log", plain_log), ("old.svg", "old")], scene)
}

test "the example in README.md prints and draws what it says" with scenarios {
  with_tool(() => {
    expect listed("""
      1 09:30:00 snapshot 2
      order a buy 100 500
      order b sell 102 500
      2 09:30:05 fill b sell 102 500
      3 09:30:08 add c sell 103 400
      4 09:30:12 cancel x
      7 09:30:15 snapshot 2
      order a buy 100 500
      order c sell 103 300
      8 09:30:20 change a buy 101 500
      """)
      == [
        "09:30:05 2 no-sell until 09:30:08",
        "09:30:12 4 conflict order x, names an order that isn't waiting",
        "09:30:12 5 gap until 09:30:15, 2 lost",
      ]
    expect run_command("draw s.log --at 09:30:05").stdout
      .contains(">09:30:05 · 500 waiting · best buy 100 · no sell orders<")
  })
}

test "the same picture is printed or saved, from a file or from standard input" with scenarios {
  with_tool(() => {
    printed = run_command("draw log")
    expect printed.stdout.starts_with("<svg ") and printed.stdout.ends_with("</svg>\n")
    expect run_command("draw -", input: plain_log) == CommandResult { stdout: printed.stdout }
    expect run_command("draw log -o new.svg") == CommandResult {}
    expect read_file("new.svg") == printed.stdout
  })
}

test "a failure says why, and leaves the files alone" with scenarios {
  with_tool(() => {
    expect run_command("draw - -o old.svg", input: plain_log + "5 09:30:11 add x buy 99.5 1")
      == failure(1, "line 5: expected a price in whole ticks, of at most 18 digits")
    expect run_command("draw -", input: "") == failure(1, "the log has no messages")
    expect run_command("draw missing") == failure(2, "\"missing\": no such file or folder")
    expect run_command("draw log -o log") == failure(2, "--out is the log itself")
    expect run_command("draw log -o missing/new.svg").exit_code == 3
    expect read_file("log") == plain_log and read_file("old.svg") == "old"
  })
}

const one_second_log = "1 09:30:00 add a buy 100 50\n2 09:30:01 add b sell 102 40\n"

test "the picture can't replace its log" with scenarios {
  with_tool(() => {
    write_file("s.log", one_second_log)
    expect run_command("draw s.log -o s.log") == failure(2, "--out is the log itself")
    expect read_file("s.log") == one_second_log
  })
}

test "gaps and conflicts are drawn, and reported as warnings" with scenarios {
  with_tool(() => {
    drawn = run_command("draw -", input: plain_log + "5 09:30:11 cancel x\n8 09:30:20 snapshot 0")
    expect drawn.exit_code == 0
    expect drawn.stdout.contains(`class="gap" x="693" width="567"`)
    expect drawn.stdout.contains(`class="conflict" d="M693 0`)
    expect drawn.stderr.lines() == [
      "depth: warning: 2 messages lost, starting at number 6: the book is uncertain from 09:30:11 to 09:30:20",
      "depth: warning: message 5 at 09:30:11 names an order that isn't waiting",
      "depth: warning: line 6 has no line break, so the log may have been cut off",
    ]
  })
}

test "options narrow the view, and the book still has what came before" with scenarios {
  with_tool(() => {
    svg = run_command("draw log --from 09:30:05 --to 09:30:06 --low -5 --high 101").stdout
    expect svg.contains(">09:30:05 to 09:30:06 · 30 traded in 1 trade ·")
    expect svg.contains(">09:30:05 · 60 waiting · best buy 100 · best sell 102<")
    expect svg.contains("· 1 trade out of view · more orders wait at prices out of view<")
  })
}

test "a view with nothing in it is refused" with scenarios {
  with_tool(() => {
    expect run_command("draw log --from 10:00:00")
      == failure(2, "the log only covers 09:30:00 to 09:30:10")
    expect run_command("draw log --from 09:30:02 --to 09:30:01")
      == failure(2, "--from is after --to")
    expect run_command("draw log --low 2 --high 1") == failure(2, "--low is above --high")
    expect run_command("draw log --to noon") == failure(2, "--to needs a time such as 09:36:20.5")
  })
}

test "whatever fails, a saved picture is the old one or the new one" with scenarios {
  with_tool(() => check_all_or_nothing("draw log -o old.svg"))
}

test "the list is refused just as the picture is, and warns of a cut log" with scenarios {
  with_tool(() => {
    expect run_odd("""
      1 09:30:00 add a buy 100 500
      2 09:30:01 fill a buy 101 10
      3 09:30:00 cancel a
      """)
      == failure(1, "line 3: the time is before the last message's")
    for rest in [
      "missing",
      "log --from 10:00:00",
      "log --from 09:30:02 --to 09:30:01",
      "log --to x",
    ] {
      refused = run_command("odd {rest}")
      expect refused.exit_code == 2 and refused == run_command("draw {rest}")
    }

    expect run_command("odd -", input: plain_log.trim()) == CommandResult { stderr: cut_warning(4) }
  })
}

test "the list can't start even a nanosecond after the log's last message" with scenarios {
  with_tool(() => {
    write_file("s.log", one_second_log)
    expect run_command("odd s.log --from 09:30:01.000000001")
      == failure(2, "the log only covers 09:30:00 to 09:30:01")
  })
}

test "--at enlarges its moment in place of the thinnest" with scenarios {
  with_tool(() => {
    expect quietly_drawn(crossing_log + "\n").contains(">Thinnest moment<")
    expect run_command("draw s.log --at 09:30:03 -o s.svg") == CommandResult {}
    svg = read_file("s.svg") else panic("the picture was saved")
    expect svg.contains(" · 4 other odd moments<")
    expect svg.contains(">Chosen moment<") and not svg.contains("Thinnest")
    expect svg.contains(">09:30:03 · 500 waiting · best buy 104 · best sell 102<")
    expect svg.contains(">100 to buy at 104<")
  })
}

test "--at may be between messages, in a gap, or at either end of the times shown" with scenarios {
  with_tool(() => {
    in_gap =
      run_command("draw - --at 09:30:10.5", input: plain_log + "6 09:30:11 cancel b1\n").stdout
    expect in_gap.contains(
      ">09:30:10.500 · 120 waiting · best buy 100 · best sell 102 · uncertain,"
    )
    for time in ["09:30:00", "09:30:10"] {
      expect run_command("draw log --at {time}").stdout.contains(">{time} · ")
      expect run_command("draw log --at {time} --from {time} --to {time}").exit_code == 0
    }
  })
}

test "an --at outside the log or the times shown is refused, and saves nothing" with scenarios {
  with_tool(() => {
    write_file("s.log", crossing_log + "\n")
    for bound in ["--from 09:30:04", "--to 09:30:02.999999999", "--from 10:00:00"] {
      expect run_command("draw s.log --at 09:30:03 {bound}")
        == failure(2, "--at is outside --from and --to")
    }

    for rest in ["09:29:59.999999999", "09:30:10.000000001", "10:00:00 --from 10:00:00"] {
      expect run_command("draw log -o old.svg --at {rest}")
        == failure(2, "--at is outside the log, which covers 09:30:00 to 09:30:10")
    }

    expect run_command("draw log --at noon") == failure(2, "--at needs a time such as 09:36:20.5")
    expect read_file("old.svg") == "old"
  })
}
