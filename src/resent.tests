// Messages with old numbers: a copy is skipped and counted, and any other refuses the log.
import server/scenarios { CommandResult, read_file, run_command }
import ./log_reader { LogReader, Resent }
import ./main { with_tool }
import ./odd
import ./picture
import ./test_commands { cut_warning, failure, first_snapshot, plain_log, run_odd, warning }
import ./test_logs { log_of, session_of }
import ./test_scenes { Lines, Scene }

// Each message's lines, with their line feeds.
fn messages_of(log: Str) -> List<Text> {
  var messages = List<Text>()
  for line in log.lines() {
    if not line.starts_with("order") { messages.push("") }
    messages[messages.size - 1].add("{line}\n")
  }

  messages
}

// Puts a message with an old number after the log, and returns whether it was skipped. If it
// wasn't, it has to have refused the log.
fn is_skipped_after(log: Str, message: Str) -> Bool {
  first_line = log.count("\n") + 1
  var reader = LogReader()
  for line in "{log}{message}".lines() {
    reader.read_line(line) catch bad {
      expect bad.text()
        == "line {first_line}: the sequence number is old, but the message isn't a copy"
      return false
    }
  }

  expect reader.resent == Resent { count: 1, first_line }
  true
}

fn not_a_copy(line_number: Int) -> CommandResult {
  failure(1, "line {line_number}: the sequence number is old, but the message isn't a copy")
}

// A copy changes nothing.

test "a message that's resent at once is skipped, with a warning" with scenarios {
  with_tool(() => {
    expect run_odd(
      first_snapshot + """
        2 09:30:01 fill a buy 101 150
        2 09:30:01 fill a buy 101 150
        3 09:30:02 fill a buy 100 10
        """
    )
      == CommandResult {
        stdout: "09:30:01 2 off-price order a at 100, filled at 101\n",
        stderr: warning("skipped 1 resent message, starting at line 5"),
      }
  })
}

test "a resent run is skipped, though its times go back" with scenarios {
  with_tool(() => {
    run = "2 09:30:01 add c buy 103 50\n3 09:30:02 cancel c\n4 09:30:03 add d sell 104 50\n"
    expect run_odd(first_snapshot + "{run}# reconnected\n{run}5 09:30:04 fill d sell 104 10")
      == CommandResult {
        stdout: "09:30:01 2 crossed until 09:30:02, by up to 1\n"
          + "09:30:04 5 out-of-turn order d at 104, best was 102\n",
        stderr: warning("skipped 3 resent messages, starting at line 8"),
      }
  })
}

test "a resent snapshot is one message, on its first line" with scenarios {
  with_tool(() => {
    for again in ["{first_snapshot}", first_snapshot.replace("\n", "\n\n# a comment\n")] {
      expect run_odd(first_snapshot + "2 09:30:01 cancel b\n{again}3 09:30:05 add c sell 103 200")
        == CommandResult {
          stdout: "09:30:01 2 no-sell until 09:30:05\n",
          stderr: warning("skipped 1 resent message, starting at line 5"),
        }
    }
  })
}

test "a fill that's resent twice is drawn once, and both copies are counted" with scenarios {
  with_tool(() => {
    fill = "2 09:30:01 fill a buy 100 25\n"
    input = "{first_snapshot}{fill}{fill}3 09:30:02 fill b sell 102 5\n{fill}"
    expect run_command("draw - -o s.svg", input: input)
      == CommandResult { stderr: warning("skipped 2 resent messages, starting at line 5") }
    svg = read_file("s.svg") else panic("the picture was saved")
    expect svg.contains(" · 30 traded in 2 trades · ")
  })
}

test "a resent snapshot ends no gap, and a copy may be spelled another way" with scenarios {
  with_tool(() => {
    expect run_odd(
      first_snapshot + """
        3 09:30:01 fill a buy 100 25
        {first_snapshot}3  09:30:01.000  fill a buy 100 25
        4 09:30:02 fill b sell 102 5
        """
    )
      == CommandResult {
        stdout: "09:30:00 2 gap until the end, 1 lost\n",
        stderr: warning("skipped 2 resent messages, starting at line 5"),
      }
  })
}

test "a new message's time is compared with that of the last one kept" with scenarios {
  with_tool(() => {
    expect run_odd(
      first_snapshot + """
        2 09:30:01 fill a buy 100 25
        3 09:30:05 add c buy 99 10
        2 09:30:01 fill a buy 100 25
        4 09:30:03 cancel c
        """
    ) == failure(1, "line 7: the time is before the last message's")
  })
}

test "a resent message adds to no total, however large it is" {
  most = Int.max_value()
  fill = "1 09:00:00 fill a buy 1 {most}\n"
  snapshot = "2 09:00:00 snapshot 1\norder a buy 1 {most}\n"
  expect session_of(fill + snapshot + each(fill, snapshot)).trades.size == 1

  too_much = "1 09:00:00 snapshot 2\norder a buy 1 {most}\norder b sell 2 1"
  expect not is_skipped_after(fill, too_much)
}

test "copies of earlier messages are counted, and change neither the picture nor the list" (
  scene: Scene,
  copies: List<(u8, u8)>,
) {
  messages = messages_of(scene.log())
  var log = "", copy_lines = List<Int>()
  for index, message in messages {
    log.add(message)
    for (place, original) in copies {
      if Int(place) % messages.size != index { continue }
      copy_lines.push(log.count("\n") + 1)
      log.add(messages[Int(original) % (index + 1)])
    }
  }

  var reader = LogReader()
  for line in log.lines() { reader.read_line(line) }
  expect reader.resent
    == copy_lines.first().map(first_line => Resent { count: copies.size, first_line })

  (history, clean, view) = (reader.finish(), session_of(scene.log()), scene.view())
  expect picture.draw(history, view) == picture.draw(clean, view)
  expect odd.list(history, history.period, view.spread)
    == odd.list(clean, clean.period, view.spread)
}

// The warning.

test "the warning of resent messages covers the whole log" with scenarios {
  with_tool(() => {
    rest = """
      2 09:30:01 fill a buy 101 150
      2 09:30:01 fill a buy 101 150
      3 09:30:04 add c sell 99 10
      4 09:30:05 add d buy 98 10
      3 09:30:04 add c sell 99 10
      """
    expect run_odd(first_snapshot + rest, "--from 09:30:03") == CommandResult {
      stdout: "09:30:04 3 crossed until the end, by up to 1\n",
      stderr: warning("skipped 2 resent messages, starting at line 5"),
    }
  })
}

test "resending is warned of after gaps and conflicts, and before a cut log" with scenarios {
  with_tool(() => {
    conflict = "\n5 09:30:11 cancel x"
    input = "{plain_log.trim()}{conflict}\n7 09:30:20 snapshot 0{conflict.repeat(1200)}"
    last_two = warning("skipped 1,200 resent messages, starting at line 7") + cut_warning(1206)
    expect run_command("odd -", input: input).stderr == last_two
    expect run_command("draw -", input: input).stderr
      == warning(
        "1 message lost, starting at number 6: the book is uncertain from 09:30:11 to 09:30:20"
      )
        + warning("message 5 at 09:30:11 names an order that isn't waiting")
        + last_two
  })
}

// What counts as a copy.

const every_kind = """
  2 09:00:01 snapshot 2
  order a buy 3 4
  order b sell 4 3
  3 09:00:01 add c buy 2 4
  4 09:00:01 change c buy 3 2
  6 09:00:01 fill a buy 3 2
  7 09:00:01 cancel b

  """

test "a copy may be spaced and spelled in any way" {
  again = each(
    "\t06  09:00:01.000 fill\ta buy +03 002 \r\n",
    "2 09:00:01.0 snapshot 02\n\n  order a buy 03 4\n# a comment\norder b sell +4 3",
  )
  expect is_skipped_after(every_kind, again)
}

test "a copy may spell its numbers another way, but not its ID" with scenarios {
  with_tool(() => {
    expect run_odd("""
      1 09:30:00 add 7 buy 100 50
      01 09:30:00.0 add 7 buy 0100 050
      1 09:30:00 add 007 buy 100 50
      """)
      == not_a_copy(3)
  })
}

// The other words that could stand in this one's place, in `every_kind`.
fn alternatives(word: Str) -> List<Text> {
  families: List<List<Text>> = [
    ["1", "2", "3", "4", "5", "6", "7"],
    ["09:00:00", "09:00:01", "09:00:01.000000001"],
    ["add", "change", "fill"],
    ["buy", "sell"],
    ["a", "A", "aa"],
    ["b", "c", "d"],
  ]

  families.filter(family => family.has(word)).flat_map(family => family.filter(one => one != word))
}

test "a message that differs in any one word is no copy" {
  for message in messages_of(every_kind) {
    expect is_skipped_after(every_kind, message)
    words = message.replace("\n", " \n").split(' ').map(word => "{word}")
    for index, word in words {
      if index > 0 and words[index - 1] == "snapshot" { continue }
      for other in alternatives(word) {
        changed = (words[..index] + [other] + words[index + 1..]).join(" ")
        expect not is_skipped_after(every_kind, changed)
      }
    }
  }
}

test "a snapshot with fewer orders or more, or with the same in another order, is no copy" {
  (a, b) = ("order a buy 3 4\n", "order b sell 4 3\n")
  orders = each("0\n", "1\n{a}", "2\n{b}{a}", "3\n{a}{b}order c buy 1 1\n")
  expect not is_skipped_after(every_kind, "2 09:00:01 snapshot {orders}")
}

fn number_of(message: Str) -> Int {
  message.cut(' ').0.to_int() else panic("a message begins with its number")
}

test "just the messages that a log has are skipped, out of a session that went another way" (
  shared: Lines,
  ours: Lines,
  theirs: Lines,
) {
  log = log_of(shared + ours)
  messages = messages_of(log)
  for message in messages_of(log_of(shared + theirs)) {
    if messages.any(kept => number_of(kept) >= number_of(message)) {
      expect is_skipped_after(log, message) == messages.has(message)
    }
  }
}

// Any other message with an old number.

test "another trade with an old number refuses the log, in both commands" with scenarios {
  with_tool(() => {
    expect run_odd(first_snapshot + "2 09:30:01 fill a buy 100 25\n2 09:30:02 fill b sell 102 70")
      == not_a_copy(5)
    expect run_command("draw s.log -o s.svg") == not_a_copy(5)
    expect read_file("s.svg") is none
  })
}

test "an old number is what's reported, whatever the time, even below the first" with scenarios {
  with_tool(() => {
    for start in ["0 09:00:00", "0 10:00:00", "1 09:00:00", "1 10:00:00"] {
      expect run_odd(first_snapshot + "{start} cancel a\n2 09:30:01 fill a buy 100 25")
        == not_a_copy(4)
    }
  })
}

test "a lost message that comes late refuses the log" with scenarios {
  with_tool(() => {
    expect run_odd(
      first_snapshot + """
        3 09:30:02 fill b sell 102 5
        3 09:30:02 fill b sell 102 5
        2 09:30:01 fill a buy 100 25
        4 09:30:03 cancel a
        """
    ) == not_a_copy(6)
  })
}

test "a new snapshot with an old number refuses the log, as does a cut copy" with scenarios {
  with_tool(() => {
    fill = "2 09:30:01 fill a buy 100 25\n"
    expect run_odd(first_snapshot + fill + first_snapshot.replace("100 200", "100 175"))
      == not_a_copy(5)
    expect run_command("odd -", input: "{first_snapshot}{fill}{fill.trim_suffix("5\n")}")
      == not_a_copy(5)
  })
}
