import server/scenarios { run_command }
import ./main { with_tool }
import ./test_commands { quietly_drawn, thinning_log }
import ./test_panels { test_panel }

fn crossed(time: Time, until: Time?) -> OddMoment {
  OddMoment { time, sequence: time, oddity: :crossed(until, 1) }
}

// Each mark's edges, and how many lines it has.
fn marked(lines: [OddMoment]) -> List<(Int, Int, Int)> {
  arrange(lines, test_panel).map(mark => (mark.left, mark.right, mark.count))
}

test "the part of each line that's in the panel is marked, at least 3 pixels wide" {
  expect marked([crossed(0, 1100), crossed(1405, 1406), crossed(1999, none)])
    == [(0, 100, 1), (405, 435, 1), (970, 1000, 1)]
  expect marked([crossed(0, 1000), crossed(2000, none)]).is_empty()
}

test "marks that overlap become one, and those that just meet don't" {
  expect marked([
    crossed(1100, 1500),
    crossed(1200, 1201),
    crossed(1499, 1500),
    crossed(1529, 1600),
  ]) == [(100, 529, 3), (529, 600, 1)]
}

test "a mark shows its first five lines, and how many more it has" {
  drawn = draw(arrange(List.filled_by(8, n => crossed(1000 + n, none)), test_panel)).into_text()
  expect drawn.count("<rect") == 1 and drawn.count("crossed") == 5
  expect drawn.contains(" 1004 crossed until the end, by up to 1\nand 3 more<")
}

test "the picture marks and counts the odd moments, and doesn't warn of them" with scenarios {
  with_tool(() => {
    expect quietly_drawn(thinning_log + "\n").contains(" · 0 conflicts · 2 other odd moments<")
    svg = run_command("draw s.log --spread 10").stdout
    expect svg.contains(" · 4 other odd moments<")
    expect svg.contains("<title>09:35:00 4 wide until 09:35:01, by up to 50\n")
  })
}
