import server/scenarios
import ./main { with_tool }
import ./test_commands { listed }

// Each message is a sequence number, a time and whether it's a snapshot.
fn gaps_in(messages: [(Int, Time, Bool)]) -> List<Gap> {
  var tracker = Tracker.new(messages[0].0, messages[0].1, messages[0].2)
  for (sequence, time, is_snapshot) in messages[1..] {
    _ = tracker.advance(sequence, time, is_snapshot)
  }

  tracker.gaps(100)
}

test "a gap runs from the last message before it to the next snapshot" {
  messages: List<(Int, Time, Bool)> = [
    (1, 10, false),
    (4, 20, false),
    (6, 30, false),
    (7, 40, true),
    (8, 50, false),
  ]
  expect gaps_in(messages) == [Gap { start: 10, end: 40, first_lost: 2, lost_count: 3 }]
}

test "a snapshot that follows a loss ends the gap that it reveals" {
  expect gaps_in([(1, 10, false), (3, 20, true)])
    == [Gap { start: 10, end: 20, first_lost: 2, lost_count: 1 }]
}

test "with no snapshot, a gap lasts to the end" {
  expect gaps_in([(1, 10, false), (Int.max_value(), 20, false)])
    == [Gap { start: 10, end: 100, first_lost: 2, lost_count: Int.max_value() - 2 }]
}

test "a log that joins late starts in a gap, unless it begins with a snapshot" {
  expect gaps_in([(5, 10, false), (6, 20, true)])
    == [Gap { start: 10, end: 20, first_lost: 1, lost_count: 4 }]
  expect gaps_in([(5, 10, true), (6, 20, false)]).is_empty()
  expect gaps_in([(each(0, 1), 10, false)]).is_empty()
}

test "a message whose time goes back is refused" {
  expect gaps_in([(1, 10, false), (2, 9, false)]) fails TimeWentBack {}
}

test "a gap that the last message ends has that message's time" with scenarios {
  with_tool(() => {
    expect listed("4 09:30:00 cancel a\n5 09:30:01 snapshot 2\norder a buy 1 1\norder b sell 2 1")
      == ["09:30:00 1 gap until 09:30:01, 3 lost"]
  })
}
