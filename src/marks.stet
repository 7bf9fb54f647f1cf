// Marks the odd moments along a chart's top.
import markup
import ./odd { OddMoment }
import ./panel { Panel, px }
import ./session_time { Time }
import ./warning_layer { max_listed, summary }

// Its edges are in tenths of a pixel, which is as exactly as coordinates are written.
// Of its `count` lines, it keeps just the first few, which it shows.
pub data Mark { left: Int, right: Int, count: Int, shown: List<OddMoment> }

const min_width = 30

// Gaps and conflicts have marks of their own.
fn needs_mark(line: OddMoment) -> Bool { line.oddity is not (:gap(_, _) | :conflict(_, _)) }

// A time outside the panel's period is at its edge.
fn tenths(panel: Panel, time: Time) -> Int {
  (10.0 * panel.x(time)).round().to_int_clamped(0, 10 * panel.width)
}

// The lines have to be in order of time. Those whose marks would overlap share one.
pub fn arrange(lines: [OddMoment], panel: Panel) -> List<Mark> {
  var marks = List<Mark>()
  for line in lines {
    if not needs_mark(line) or not line.touches(panel.period) { continue }
    left = min(tenths(panel, line.time), 10 * panel.width - min_width)
    right = max(tenths(panel, line.end() else panel.period.end), left + min_width)
    if edit marks.last() is some(mark) and left < mark.right {
      mark.right = max(mark.right, right)
      mark.count += 1
      if mark.shown.size < max_listed { mark.shown.push(line) }
    } else {
      marks.push(Mark { left, right, count: 1, shown: [line] })
    }
  }

  marks
}

// The marks have a lane of their own, so that they hide no cell and no conflict's marker. The
// captions above a chart move up by this much to make room for it.
pub const headroom = 8

pub fn draw(marks: [Mark]) -> Html {
  var shapes: Html = ""
  for mark in marks {
    (x, width) = (px(F64(mark.left) / 10.0), px(F64(mark.right - mark.left) / 10.0))
    details = summary(mark.shown, mark.count, line => line.text())
    shapes.add("""
      <rect class="odd" x="{x}" y="-17" width="{width}" height="7"><title>{details}</title></rect>

      """)
  }

  shapes
}
