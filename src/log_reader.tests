import ./book { Level }
import ./market { Side }
import ./odd
import ./picture
import ./session { Period, waiting_at }
import ./test_logs { Line, is_doubtful_at, log_of, orders_at, session_of }
import ./test_scenes { Lines, Scene }

test "the session agrees with a plain model at every nanosecond" (lines: List<Line>) {
  replayed = session_of(log_of(lines))
  end = lines.sum(line => line.pause) + 1
  expect replayed.period == Period { start: 0, end }
  expect replayed.trades.map(trade => trade.traded.quantity)
    == lines.filter_map(line => if line.action is :fill(held) { held.quantity } else { none })

  for time in 0..end {
    orders = orders_at(lines, time)
    [stretch] = replayed.stretches_in(Period { start: time, end: time + 1 })
      else panic("each nanosecond is in one stretch")
    expect stretch.waiting == orders.sum(order => order.quantity)
    expect stretch.is_in_gap == is_doubtful_at(lines, time)
    expect replayed.gaps.any(gap => gap.start <= time < gap.end) == is_doubtful_at(lines, time)
    for side in Side.all {
      on_side = orders.filter(order => order.side == side)
      prices = on_side.map(order => Int(order.price))
      expect stretch.best(side) == if side == :buy { prices.max() } else { prices.min() }
      for price in -2..=4 {
        steps = replayed.levels.get(Level { side, price })
        expect (steps.map(found => waiting_at(found, time)) else 0)
          == on_side.filter(order => order.price == price).sum(order => order.quantity)
      }
    }
  }
}

test "a bad log is refused with its line's number" {
  most = Int.max_value()
  second_line = each("2 08:59:59 cancel a", "2 09:00:01 fill a buy 1 1", "2 09:00:01 snapshot 1")
  expect session_of("1 09:00:00 fill a buy 1 {most}\n{second_line}") fails BadLog {
    line_number: some(2),
    ..,
  }

  expect session_of("1 09:00:00 add a buy 1 {most}\n2 09:00:00 add b buy 1 1") fails BadLog {
    line_number: some(2),
    ..,
  }

  expect session_of("# Nothing happened.") fails BadLog { line_number: none, .. }
}

test "a snapshot whose total can't be counted is refused" {
  snapshot = "snapshot 2\norder a buy 1 {Int.max_value()}\norder b sell 2 1"
  expect session_of("1 09:00:00 {snapshot}") fails BadLog { line_number: some(1), .. }
  expect session_of("1 09:00:00 snapshot 0\n2 09:00:00 {snapshot}") fails BadLog {
    line_number: some(2),
    ..,
  }
}

// The lines of a well-formed message that's refused after a log in which all that can be counted
// has traded and waits. That log's numbers are 1 and 3, and it ends at 09:00:00.
fn refused_messages() -> List<List<Text>> {
  orders: List<Text> = ["order x buy 1 {Int.max_value()}", "order y sell 2 1", "order z sell 3 1"]
  [
    ["2 09:00:00 cancel a"],
    ["3 09:00:00 snapshot 2", orders[1], orders[2]],
    ["1000 08:00:00 cancel a"],
    ["1000 08:00:00 snapshot 0"],
    ["1000 08:00:00 snapshot 2", orders[1], orders[2]],
    ["1000 09:00:00 add b buy 1 1"],
    ["1000 09:00:00 change b buy 1 1"],
    ["1000 09:00:00 fill a buy 1 1"],
    ["1000 09:00:00 snapshot 3", orders[0], orders[1], orders[2]],
  ]
}

test "any refused message is reported where it begins, whatever lines are around or in it" (
  padding: List<(u8, Bool)>,
) {
  most = Int.max_value()
  before: List<Text> = [
    "1 09:00:00 fill a buy 1 {most}",
    "3 09:00:00 snapshot 1",
    "order a buy 1 {most}",
  ]
  for refused in refused_messages() {
    var lines = before + refused + ["1001 09:00:01 cancel a"]
    for (place, is_blank) in padding {
      lines.insert(Int(place) % lines.size, if is_blank { "" } else { "# a comment" })
    }

    _ = session_of(lines.join("\n")) catch bad {
      expect bad.line_number == lines.find(refused[0]).map(index => index + 1)
      continue
    }

    panic("`{refused[0]}` was accepted")
  }
}

test "a resent message adds to no total, however large it is" {
  most = Int.max_value()
  fill = "1 09:00:00 fill a buy 1 {most}\n"
  snapshot = "2 09:00:00 snapshot 1\norder a buy 1 {most}\n"
  expect session_of(fill + snapshot + each(fill, snapshot)).trades.size == 1

  too_much = "1 09:00:00 snapshot 2\norder a buy 1 {most}\norder b sell 2 1"
  expect not is_skipped_after(fill, too_much)
}

// Each message's lines, with their line feeds.
fn messages_of(log: Str) -> List<Text> {
  var messages = List<Text>()
  for line in log.lines() {
    if not line.starts_with("order") { messages.push("") }
    messages[messages.size - 1].add("{line}\n")
  }

  messages
}

test "copies of earlier messages are counted, and change neither the picture nor the list" (
  scene: Scene,
  copies: List<(u8, u8)>,
) {
  messages = messages_of(scene.log())
  var log = "", copy_lines = List<Int>()
  for index, message in messages {
    log.add(message)
    for (place, original) in copies {
      if Int(place) % messages.size != index { continue }
      copy_lines.push(log.count("\n") + 1)
      log.add(messages[Int(original) % (index + 1)])
    }
  }

  var reader = LogReader()
  for line in log.lines() { reader.read_line(line) }
  expect reader.resent
    == copy_lines.first().map(first_line => Resent { count: copies.size, first_line })

  (history, clean, view) = (reader.finish(), session_of(scene.log()), scene.view())
  expect picture.draw(history, view) == picture.draw(clean, view)
  expect odd.list(history, history.period, view.spread)
    == odd.list(clean, clean.period, view.spread)
}

// Puts a message with an old number after the log, and returns whether it was skipped. If it
// wasn't, it has to have refused the log.
fn is_skipped_after(log: Str, message: Str) -> Bool {
  first_line = log.count("\n") + 1
  var reader = LogReader()
  for line in "{log}{message}".lines() {
    reader.read_line(line) catch bad {
      expect bad.text()
        == "line {first_line}: the sequence number is old, but the message isn't a copy"
      return false
    }
  }

  expect reader.resent == Resent { count: 1, first_line }
  true
}

fn number_of(message: Str) -> Int {
  message.cut(' ').0.to_int() else panic("a message begins with its number")
}

test "of a session that went another way, just the messages that this log has are skipped" (
  shared: Lines,
  ours: Lines,
  theirs: Lines,
) {
  log = log_of(shared + ours)
  messages = messages_of(log)
  for message in messages_of(log_of(shared + theirs)) {
    if messages.any(kept => number_of(kept) >= number_of(message)) {
      expect is_skipped_after(log, message) == messages.has(message)
    }
  }
}

const every_kind = """
  2 09:00:01 snapshot 2
  order a buy 3 4
  order b sell 4 3
  3 09:00:01 add c buy 2 4
  4 09:00:01 change c buy 3 2
  6 09:00:01 fill a buy 3 2
  7 09:00:01 cancel b

  """

// The other words that could stand in this one's place, in `every_kind`.
fn alternatives(word: Str) -> List<Text> {
  families: List<List<Text>> = [
    ["1", "2", "3", "4", "5", "6", "7"],
    ["09:00:00", "09:00:01", "09:00:01.000000001"],
    ["add", "change", "fill"],
    ["buy", "sell"],
    ["a", "A", "aa"],
    ["b", "c", "d"],
  ]

  families.filter(family => family.has(word)).flat_map(family => family.filter(one => one != word))
}

test "a message that differs in any one word is no copy" {
  for message in messages_of(every_kind) {
    expect is_skipped_after(every_kind, message)
    words = message.replace("\n", " \n").split(' ').map(word => "{word}")
    for index, word in words {
      if index > 0 and words[index - 1] == "snapshot" { continue }
      for other in alternatives(word) {
        changed = (words[..index] + [other] + words[index + 1..]).join(" ")
        expect not is_skipped_after(every_kind, changed)
      }
    }
  }
}

test "nor is a snapshot with fewer orders or more, or with the same in another order" {
  (a, b) = ("order a buy 3 4\n", "order b sell 4 3\n")
  orders = each("0\n", "1\n{a}", "2\n{b}{a}", "3\n{a}{b}order c buy 1 1\n")
  expect not is_skipped_after(every_kind, "2 09:00:01 snapshot {orders}")
}

test "a copy may be spaced and spelled in any way" {
  again = each(
    "\t06  09:00:01.000 fill\ta buy +03 002 \r\n",
    "2 09:00:01.0 snapshot 02\n\n  order a buy 03 4\n# a comment\norder b sell +4 3",
  )
  expect is_skipped_after(every_kind, again)
}
