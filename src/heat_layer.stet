// Draws the heat map's cells.
import markup
import ./heat { Heat, Shade, shade, shade_count }
import ./market { Side }
import ./panel { Panel, px }

// The red, green and blue of the faintest shade, the middle one and the brightest.
table ramp(side: Side) -> [[Int; 3]; 3] {
  :buy  => [[19, 33, 56], [30, 96, 168], [104, 184, 246]]
  :sell => [[52, 28, 28], [164, 72, 36], [248, 166, 84]]
}

pub fn color(side: Side, level: Shade) -> Text {
  half = shade_count / 2
  stop = if level <= half { 0 } else { 1 }
  (from, to) = (ramp(side)[stop], ramp(side)[stop + 1])
  channels = [0, 1, 2].map(i => from[i] + (to[i] - from[i]) * (level - stop * half) / half)
  "#{channels.map(channel => channel.hex(2)).join("")}"
}

// There's one path for each color, and neighbors of one color share a rectangle.
pub fn draw(panel: Panel, measured: Heat, brightest: F64) -> Html {
  var outlines = Map<(Side, Shade), Text>()
  for row in measured.rows {
    span = panel.row_span(row.prices)
    (top, bottom) = (px(span.0), px(span.1))
    inks = measured.cells(row).map(cell => (cell.side, shade(cell.average, brightest)))
    var first = 0
    for run in inks.chunks_by(ink => ink) {
      left = px(panel.x(measured.edges[first]))
      first += run.size
      right = px(panel.x(measured.edges[first]))
      if run[0].1 == 0 { continue }
      outlines.get_or_insert(run[0], "").add("M{left} {top}H{right}V{bottom}H{left}z")
    }
  }

  var paths = List<Html>()
  for (side, level), outline in outlines {
    paths.push("<path fill=\"{color(side, level)}\" d=\"{outline}\"/>\n")
  }

  "<g class=\"heat\">\n{paths}</g>\n"
}

expect [color(:buy, 12), color(:sell, 24)] == ["#1e60a8", "#f8a654"]
