// Checks the conflicts' markers and the odd moments' marks, along a chart's top.
import ../session { Conflict }
import ../test_lists { Listed }
import ../test_svg { Element, is_near }
import ./areas { area_of }
import ./plots { Plot, first_figure }

// Each marker points at a conflict, and may stand for others in the next 10 pixels.
pub fn check_conflicts(plot: Plot, conflicts: [Conflict]) {
  shown = conflicts.filter(conflict => plot.start <= conflict.time < plot.end)
  columns = shown.map(conflict => F64(plot.column(conflict.time)))
  tips = plot.group.all("path.conflict").map(marker => marker.strokes()[0][0])
  expect tips.all(tip => columns.has(tip.x) and tip.y == 0.0)
  expect columns.all(column => tips.any(tip => 0.0 <= column - tip.x < 10.0))
}

// From left to right, the marks' titles give each line once. A mark is just as wide as its lines'
// marks would be together, and it has several lines only if those would overlap.
pub fn check_marks(plot: Plot, lines: [Listed]) {
  var done = 0, edge = 0.0
  for mark in plot.group.all("rect.odd") {
    shown = mark.only("title").text.lines()
    count = if shown.size > 5 { 5 + first_figure(shown[5]) } else { shown.size }
    own = lines[done..done + count]
    var expected = own.first_items(5).map(line => line.text())
    if count > 5 { expected.push("and {count - 5} more") }
    expect count > 0 and mark.only("title").text == expected.join("\n")

    (left, width) = (mark.number("x"), mark.number("width"))
    expect width >= 3.0 and left >= edge - 0.001
    var reach = 0.0
    for index, line in own {
      from = plot.x(line.time).clamp(0.0, F64(plot.width - 3))
      if index == 0 { expect is_near(left, from) } else { expect from < reach + 0.001 }
      reach = max(reach, max(plot.x(max(line.until, line.time + 1).clamp(0, plot.end)), from + 3.0))
    }

    edge = left + width
    expect is_near(edge, reach)
    done += count
  }

  expect done == lines.size
}

// The marks are just above their chart, and clear of all the text and of the conflicts' markers.
pub fn check_marks_are_clear(svg: Element) {
  groups = ["session", "total", "enlarged", "ladder", "legend"].map(id => svg.group(id))
  texts = groups.flat_map(group => {
    group.children.filter(child => child.tag == "text").map(text => area_of(text, group))
  })

  for chart in [svg.group("session"), svg.group("enlarged")] {
    corners = chart.all("path.conflict").flat_map(marker => marker.strokes()[0])
    for mark in chart.all("rect.odd") {
      (top, bottom) = (mark.number("y"), mark.number("y") + mark.number("height"))
      expect -20.0 <= top and top + 3.0 <= bottom <= -4.0
      expect corners.all(corner => corner.y >= bottom)
      expect not texts.any(text => text.meets(area_of(mark, chart)))
    }
  }
}
