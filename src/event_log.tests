fn read_all(text: Str) -> List<Message> {
  var parser = Parser.new(), messages = List<Message>()
  for line in text.lines() {
    if parser.read_line(line) is some(message) { messages.push(message) }
  }

  parser.finish()
  messages
}

test "each kind of message is read" {
  messages = read_all("""
    # A comment, and then a blank line.

    1 00:00:01 add a buy -3 10
    2 00:00:01   change a buy 4 20
    3 00:00:02 fill a buy 4 5
    4 00:00:02 cancel a
    5 00:00:03 snapshot 1
      order b sell 7 1
    9 00:00:03.5 snapshot 0
    """)

  expect messages.map(message => message.sequence) == [1, 2, 3, 4, 5, 9]
  expect messages[5].time == 3_500_000_000
  expect messages[0].event == :add("a", Order { side: :buy, price: -3, quantity: 10 })
  expect messages[1].event == :change("a", Order { side: :buy, price: 4, quantity: 20 })
  expect messages[2].event == :fill("a", Order { side: :buy, price: 4, quantity: 5 })
  expect messages[3].event == :cancel("a")
  expect messages[4].event
    == :snapshot(Map.of_pairs([("b", Order { side: :sell, price: 7, quantity: 1 })]))
  expect messages[5].event == :snapshot(Map())
}

test "a price that isn't in whole ticks is refused" {
  price = each("100.5", "100.0", "1e3", "1000000000000000000", "-1000000000000000000")
  expect read_all("1 09:00:00 add a buy {price} 1") fails :bad_price
}

test "a quantity has to be a positive whole number" {
  quantity = each("0", "-1", "1.5", "9223372036854775808")
  expect read_all(
    "1 09:00:00 {each("add", "change", "fill")} a buy 1 {quantity}"
  ) fails :bad_quantity
}

test "a malformed message is refused" {
  expect read_all("1 09:00:00") fails :bad_message
  expect read_all("1 09:00:00 amend a") fails :bad_message
  expect read_all("-1 09:00:00 cancel a") fails :bad_sequence
  expect read_all("1 9am cancel a") fails :bad_time
  expect read_all("1 09:00:00 cancel a 5") fails :bad_cancel
  expect read_all("1 09:00:00 add a buy 1") fails :bad_order
  expect read_all("1 09:00:00 add a bid 1 1") fails :bad_side
  expect read_all("1 09:00:00 snapshot") fails :bad_count
}

test "a snapshot has to be full" {
  start = "1 09:00:00 snapshot 2\norder a buy 1 1\n"
  expect read_all(start) fails :short_snapshot
  expect read_all(start + "2 09:00:01 cancel a") fails :short_snapshot
  expect read_all(start + "order a buy 2 1") fails :repeated_id
  expect read_all(start + "order b buy 2 1\norder c buy 3 1") fails :stray_order
}

test "a comment that isn't UTF-8 is ignored, though such a message is refused" {
  var parser = Parser.new()
  latin_1_e_acute: [u8] = [0xe9]
  expect parser.read_line(concat(["# Soci", latin_1_e_acute])) is none
  expect parser.read_line(concat(["1 09:00:00 cancel ", latin_1_e_acute])) fails :not_utf8
}

test "a comment changes nothing, whatever it holds and wherever it is" (remark: List<u8>) {
  comment = concat([each("#", " \t#"), remark.filter(byte => byte != '\n')])
  log = "1 09:00:00 snapshot 2\norder a buy 1 1\norder b sell 2 1\n2 09:00:01 cancel a"
  var parser = Parser.new(), messages = List<Message>()
  for line in log.lines() {
    expect parser.read_line(comment) is none
    if parser.read_line(line) is some(message) { messages.push(message) }
  }

  expect messages == read_all(log)
}
