import server/scenarios { run_command }
import ./main { with_tool }
import ./test_commands { crossing_log, listed, thinning_log }

test "a crossed book is listed, however briefly it lasts, unless it takes no time" with scenarios {
  with_tool(() => {
    expect listed(crossing_log) == [
      "09:30:02 6 crossed until 09:30:04.001, by up to 2",
      "09:30:05 9 crossed until 09:30:05.000001, by up to 0",
      "09:30:06 11 out-of-turn order e at 105, best was 102",
      "09:30:08 12 crossed until the end, by up to 1",
    ]
  })
}

test "a wide or one-sided book is listed, except in the opening and the close" with scenarios {
  with_tool(() => {
    lines: List<Text> = [
      "09:35:00 4 wide until 09:35:01, by up to 50",
      "09:35:01 5 no-sell until 09:35:04",
      "09:35:02 6 no-buy until 09:35:03",
      "09:35:04 8 wide until 09:35:05, by up to 10",
    ]
    expect listed(thinning_log, "--spread 10") == lines
    expect listed(thinning_log) == lines[1..3]
    refused = run_command("odd log --spread 0")
    expect refused.exit_code == 2 and refused.stderr.contains("--spread")
  })
}

test "a wide period's greatest spread leaves out a state that lasted no time" with scenarios {
  with_tool(() => {
    widening = """
      1 09:30:00 snapshot 2
      order a buy 100 5
      order b sell 110 5
      2 09:30:02 change b sell 112 5
      5 09:30:02 snapshot 2
      order a buy 100 5
      order b sell 111 5
      6 09:30:04 change b sell 101 5
      """
    expect listed(widening, "--spread 10")
      == ["09:30:00 1 wide until 09:30:04, by up to 11", "09:30:02 3 gap until 09:30:02, 2 lost"]
  })
}

test "a gap ends a period, and is all that's listed until the next snapshot" with scenarios {
  with_tool(() => {
    expect listed("""
      1 09:30:00 snapshot 3
      order a buy 100 100
      order b sell 102 100
      order c sell 104 100
      2 09:30:01 add d buy 103 100
      3 09:30:02 fill c sell 104 10
      1204 09:30:03 change d buy 110 100
      1205 09:30:04 fill a buy 95 10
      1206 09:30:05 cancel z
      1207 09:30:06 snapshot 2
      order d buy 102 100
      order b sell 102 100
      1208 09:30:07 change d buy 101 100
      1210 09:30:08 cancel b
      """)
      == [
        "09:30:01 2 crossed until 09:30:02, by up to 1",
        "09:30:02 3 out-of-turn order c at 104, best was 102",
        "09:30:02 4 gap until 09:30:06, 1200 lost",
        "09:30:06 1207 crossed until 09:30:07, by up to 0",
        "09:30:07 1209 gap until the end, 1 lost",
      ]
  })
}

test "a gap that took no time doesn't break a period" with scenarios {
  with_tool(() => {
    book = "snapshot 2\norder a buy 101 5\norder b sell 100 5"
    expect listed("1 09:30:00 {book}\n2 09:30:01 {book}\n4 09:30:01 {book}")
      == ["09:30:00 1 crossed until the end, by up to 1", "09:30:01 3 gap until 09:30:01, 1 lost"]
  })
}
