import server/scenarios
import ./main { with_tool }
import ./test_commands { listed, plain_log }
import ./test_logs { session_of }

fn conflicts_after_an_add(line: Str) -> List<ConflictKind> {
  session_of("1 09:00:00 add a buy 10 5\n{line}").conflicts.map(conflict => conflict.kind)
}

test "a message that contradicts the book is a conflict" {
  expect conflicts_after_an_add("2 09:00:01 add a buy 10 5") == [:id_in_use]
  expect conflicts_after_an_add(
    "2 09:00:01 {each("cancel b", "fill b buy 1 1", "change b buy 1 1")}"
  ) == [:unknown_order]
  expect conflicts_after_an_add("2 09:00:01 {each("fill", "change")} a sell 10 5") == [:wrong_side]
  expect conflicts_after_an_add("2 09:00:01 fill a buy 10 6") == [:overfill]
  expect conflicts_after_an_add("2 09:00:01 snapshot 0") == [:snapshot_differs]
  expect session_of("1 09:00:00 cancel a").conflicts.size == 1
}

test "a message that agrees with the book, or that a gap explains, is no conflict" {
  line = each(
    "2 09:00:01 fill a buy 9 5",
    "2 09:00:01 snapshot 1\norder a buy 10 5",
    "3 09:00:01 cancel b\n4 09:00:02 fill a buy 10 6",
    "3 09:00:01 snapshot 0",
  )
  expect conflicts_after_an_add(line).is_empty()
  expect session_of("7 09:00:00 cancel a").conflicts.is_empty()
}

test "a log that joins late has no conflict until a snapshot has ended its gap" with scenarios {
  with_tool(() => {
    expect listed("""
      4 09:30:00 cancel x
      5 09:30:01 fill b sell 102 10
      6 09:30:02 snapshot 2
      order a buy 100 5
      order b sell 102 5
      7 09:30:03 cancel x
      """)
      == [
        "09:30:00 1 gap until 09:30:02, 3 lost",
        "09:30:03 7 conflict order x, names an order that isn't waiting",
      ]
  })
}

test "a fill on the wrong side and an add of a waiting order still change the book" with scenarios {
  with_tool(() => {
    expect listed("""
      1 09:30:00 snapshot 2
      order a buy 100 500
      order b sell 102 500
      2 09:30:01 fill a sell 102 500
      3 09:30:04 add c buy 99 10
      4 09:30:05 add c buy 103 10
      """)
      == [
        "09:30:01 2 conflict order a, names an order that's waiting on the other side",
        "09:30:01 2 no-buy until 09:30:04",
        "09:30:05 4 conflict order c, adds an order that's already waiting",
        "09:30:05 4 crossed until the end, by up to 1",
      ]
  })
}

test "a fill may be off-price and out of turn, but a conflict is only that" with scenarios {
  with_tool(() => {
    expect listed("""
      1 09:30:00 snapshot 4
      order a buy 100 500
      order b buy 99 500
      order c sell 1002 500
      order d sell 1003 500
      2 09:30:01 fill a buy 101 10
      3 09:30:02 fill b buy 99 10
      4 09:30:03 fill d sell 1004 10
      5 09:30:04 fill c sell 1002 500
      6 09:30:04 fill d sell 1003 10
      7 09:30:05 fill b buy 98 600
      8 09:30:06 cancel z
      9 09:30:07 snapshot 2
      order a buy 100 490
      order d sell 1003 400
      """)
      == [
        "09:30:01 2 off-price order a at 100, filled at 101",
        "09:30:02 3 out-of-turn order b at 99, best was 100",
        "09:30:03 4 off-price order d at 1003, filled at 1004",
        "09:30:03 4 out-of-turn order d at 1003, best was 1002",
        "09:30:05 7 conflict order b, fills more than is waiting",
        "09:30:06 8 conflict order z, names an order that isn't waiting",
        "09:30:07 9 conflict is a snapshot that differs from the replayed book",
      ]
  })
}

test "a fill's turn goes by its order's price, and none is judged after a loss" with scenarios {
  with_tool(() => {
    expect listed(plain_log + "5 09:30:11 fill s2 sell 102 1\n7 09:30:11 fill s2 sell 102 1") == [
      "09:30:11 5 off-price order s2 at 103, filled at 102",
      "09:30:11 5 out-of-turn order s2 at 103, best was 102",
      "09:30:11 6 gap until the end, 1 lost",
    ]
  })
}
