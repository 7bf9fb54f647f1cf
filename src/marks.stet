// Marks the odd moments along a chart's top.
import markup
import ./odd { OddMoment }
import ./panel { Panel, px }
import ./session_time { Time }
import ./tooltip

// Its edges are in tenths of a pixel, as coordinates are written. It may stand for millions of
// lines, so it keeps just their count and the few that it shows.
pub data Mark {
  left: Int,
  right: Int,
  count: Int,
  shown: List<OddMoment>,
  lines: ProofOnly<List<OddMoment>>,
}

const min_width = 30

// Gaps are hatched and conflicts have markers, so neither needs a mark.
fn needs_mark(line: OddMoment) -> Bool { line.oddity is not (:gap(_, _) | :conflict(_, _)) }

// A time outside the panel's period is at its edge.
fn tenths(panel: Panel, time: Time) -> Int {
  (10.0 * panel.x(time)).round().to_int_clamped(0, 10 * panel.width)
}

spec fn own_lines(lines: [OddMoment], panel: Panel) -> [OddMoment] {
  lines.filter(line => {
    line.touches(panel.period)
      and line.oddity is not :gap(_, _)
      and line.oddity is not :conflict(_, _)
  })
}

// From left to right, the marks stand for each of the panel's lines once, and show the first five.
pub spec fn account_for(marks: [Mark], lines: [OddMoment], panel: Panel) -> Bool {
  marks.flat_map(mark => mark.lines) == own_lines(lines, panel)
    and every mark in marks { mark.matches_its_lines() }
}

spec fn Mark.matches_its_lines(self) -> Bool {
  @count == @lines.size and @count >= 1 and @shown == @lines[..min(@count, 5)]
}

// The lines have to be in order of time. Those whose marks would overlap share one.
pub fn arrange(lines: [OddMoment], panel: Panel) -> List<Mark> {
  claim account_for(result, lines, panel)
  claim every mark in result {
    0 <= mark.left and mark.left + 30 <= mark.right <= 10 * panel.width
  }

  claim every i in 1..result.size { result[i - 1].right <= result[i].left }

  var marks = List<Mark>()
  for done, line in lines {
    invariant account_for(marks, lines[..done], panel)

    if not needs_mark(line) or not line.touches(panel.period) { continue }
    left = min(tenths(panel, line.time), 10 * panel.width - min_width)
    right = max(tenths(panel, line.end() else panel.period.end), left + min_width)
    if edit marks.last() is some(mark) and left < mark.right {
      mark.right = max(mark.right, right)
      mark.count += 1
      mark.lines = proof_only(mark.lines + [line])
      if mark.shown.size < tooltip.max_listed { mark.shown.push(line) }
    } else {
      marks.push(Mark { left, right, count: 1, shown: [line], lines: proof_only([line]) })
    }
  }

  marks
}

// The marks have a lane of their own, so that they hide no cell and no conflict's marker. The
// captions above a chart move up by this much to make room for it.
pub const headroom = 8

pub fn draw(marks: [Mark]) -> Html {
  var shapes: Html = ""
  for mark in marks {
    (x, width) = (px(F64(mark.left) / 10.0), px(F64(mark.right - mark.left) / 10.0))
    details = tooltip.summary(mark.shown, mark.count, line => line.text())
    shapes.add("""
      <rect class="odd" x="{x}" y="-17" width="{width}" height="7"><title>{details}</title></rect>

      """)
  }

  shapes
}
