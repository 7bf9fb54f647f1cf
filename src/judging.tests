import ./test_logs { session_of }

fn conflicts_after_an_add(line: Str) -> List<ConflictKind> {
  session_of("1 09:00:00 add a buy 10 5\n{line}").conflicts.map(conflict => conflict.kind)
}

test "a message that contradicts the book is a conflict" {
  expect conflicts_after_an_add("2 09:00:01 add a buy 10 5") == [:id_in_use]
  expect conflicts_after_an_add(
    "2 09:00:01 {each("cancel b", "fill b buy 1 1", "change b buy 1 1")}"
  ) == [:unknown_order]
  expect conflicts_after_an_add("2 09:00:01 {each("fill", "change")} a sell 10 5") == [:wrong_side]
  expect conflicts_after_an_add("2 09:00:01 fill a buy 10 6") == [:overfill]
  expect conflicts_after_an_add("2 09:00:01 snapshot 0") == [:snapshot_differs]
  expect session_of("1 09:00:00 cancel a").conflicts.size == 1
}

test "a message that agrees with the book, or that a gap explains, is no conflict" {
  line = each(
    "2 09:00:01 fill a buy 9 5",
    "2 09:00:01 snapshot 1\norder a buy 10 5",
    "3 09:00:01 cancel b\n4 09:00:02 fill a buy 10 6",
    "3 09:00:01 snapshot 0",
  )
  expect conflicts_after_an_add(line).is_empty()
  expect session_of("7 09:00:00 cancel a").conflicts.is_empty()
}
