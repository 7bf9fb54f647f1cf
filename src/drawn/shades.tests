// Checks the heat map's cells, against the legend's colors.
import server/scenarios
import ../framing { View }
import ../main { with_tool }
import ../market { Side }
import ../picture
import ../test_commands { quietly_drawn }
import ../test_logs { session_of }
import ../test_svg { Element, is_near, passes_through }
import ./plots { Plot, is_blue, position_of }

// Slices are 4 pixels wide, or else one nanosecond.
fn Plot.edges(self) -> List<Int> {
  count = min(@width / 4, @end - @start)
  List.filled_by(count + 1, index => @start + index * (@end - @start) / count)
}

data Cell { side: Side, average: F64 }

// The cells in which anything waited, by their slice and row.
fn Plot.cells(self) -> Map<(Int, Int), Cell> {
  (edges, rows) = (@edges(), @rows())
  var waited = Map<(Int, Int), [i128; 2]>()
  for state in @states {
    for order in state.orders {
      row = rows.find_where(prices => prices.has(order.price)) else continue
      for slice in 0..edges.size - 1 {
        time = min(state.end, edges[slice + 1]) - max(state.start, edges[slice])
        if time <= 0 { continue }
        waited.get_or_insert((slice, row), [0, 0])[Int(order.side)] += i128(order.quantity) * time
      }
    }
  }

  var cells = Map<(Int, Int), Cell>()
  for (slice, row), sides in waited {
    average = F64(sides[0] + sides[1]) / F64(edges[slice + 1] - edges[slice])
    cells[(slice, row)] = Cell { side: if sides[0] >= sides[1] { :buy } else { :sell }, average }
  }

  cells
}

// The color of each cell that's painted, by its slice and row.
fn Plot.painted(self) -> Map<(Int, Int), Text> {
  edges = @edges().map(time => @x(time))
  tops = @rows().map(row => @row_top(row))
  bottoms = @rows().map(row => @bottom(row.low))
  var painted = Map<(Int, Int), Text>()
  for path in @group.only("g.heat").children {
    for box in path.strokes() {
      (left, right, top, bottom) = (box[0].x, box[2].x, box[0].y, box[2].y)
      expect passes_through(box, [(left, top), (right, top), (right, bottom), (left, bottom)])
      expect right - left >= 1.0 and bottom - top >= 1.0
      row = position_of(bottom, bottoms)
      expect is_near(top, tops[row])
      for slice in position_of(left, edges)..position_of(right, edges) {
        expect painted.put((slice, row), path.get("fill")) is none
      }
    }
  }

  painted
}

// The legend's colors for a side, from left to right. Each ramp has its side's name beside it.
fn ramp_of(legend: Element, side: Side) -> List<Text> {
  label = legend.all("text").first_where(text => text.text == side.name) else panic("it's named")
  swatches = legend.all("g.heat").flat_map(ramp => ramp.all("rect"))
  swatches
    .filter(swatch => 0 < label.whole("y") - swatch.whole("y") < swatch.whole("height"))
    .sorted_by(swatch => swatch.whole("x"))
    .map(swatch => swatch.get("fill"))
}

fn percentile(sorted: [F64], percent: Int) -> F64 { sorted[sorted.size * percent / 100] }

// Each cell has the color that the legend gives for its average.
pub fn check_shades(plots: [Plot], legend: Element) {
  cells = plots.map(plot => plot.cells())
  averages = cells.flat_map(found => found.map((_, cell) => cell.average)).sorted_by(one => one)
  top = if averages.is_empty() {
    1.0
  } else {
    min(percentile(averages, 99), 4.0 * percentile(averages, 75))
  }

  stated = legend.only("text.price").text.trim_suffix(" or more").replace(",", "").to_float()
  rounding = if top < 10.0 { min(0.00501, 0.0501 * top) } else { 0.5 }
  expect stated is some(figure) and (figure - top).abs() <= rounding

  ramps = Side.all.map(side => ramp_of(legend, side))
  for index, plot in plots {
    painted = plot.painted()
    expect painted.size == cells[index].size
    for place, cell in cells[index] {
      ramp = ramps[Int(cell.side)]
      shade = (cell.average / top * F64(ramp.size)).ceil().to_int_clamped(1, ramp.size)
      expect painted.get(place) == ramp[shade - 1]
    }
  }
}

test "one large order that waits all session doesn't set the top of the shades" with scenarios {
  with_tool(() => {
    svg = quietly_drawn("""
      1 09:30:00 snapshot 8
      order a buy 100 10
      order b buy 99 200
      order c buy 98 400
      order w buy 97 100000
      order d sell 102 10
      order e sell 103 200
      order f sell 104 400
      order g sell 105 400
      2 09:40:00 change a buy 100 20

      """)
    expect svg.contains(">1,600 or more<")
  })
}

type Ordinary = Int where 10 <= it <= 400
type Ordinaries = List<Ordinary> where it.size <= 30
type Large = Int where 400 < it <= 1_000_000_000_000_000

test "large orders in under a quarter of the cells leave a thin cell unlike a full one" (
  others: Ordinaries,
  first: Large,
  more: List<Large>,
) {
  ordinary = [10, 400, 200, 200] + others.map(quantity => Int(quantity))
  large = ([first] + more).map(quantity => Int(quantity))
  quantities = ordinary + large.first_items((ordinary.size - 1) / 3)
  var log = "1 09:00:00 snapshot {quantities.size}\n"
  for id, quantity in quantities { log.add("order {id} buy {50 - id} {quantity}\n") }
  history = session_of(log + "2 09:10:00 change 0 buy 50 10")

  view = View { low: 0, high: 50 }
  svg = test_svg.parse(picture.draw(history, view))
  layout = picture.lay_out(history, view)
  for (id, panel) in [("session", layout.main.panel), ("enlarged", layout.zoom.panel)] {
    painted = Plot(svg.group(id), panel, []).painted()
    (thin_row, full_row) = (50 - panel.prices.low, 49 - panel.prices.low)
    expect painted.get((0, thin_row)) != painted.get((0, full_row))
  }
}

test "what waits in a top row of just one tick can be seen" {
  history = session_of("""
    1 09:00:00 add a sell 9900 5
    2 09:00:00 add b buy 0 5
    3 09:00:10 change b buy 0 5
    """)

  // The main chart has 100 ticks to a row, so 9900 is left over.
  svg = test_svg.parse(picture.draw(history, View { low: 0, high: 9900 }))
  boxes = svg.group("session").only("g.heat").children.flat_map(path => path.strokes())
  expect boxes.size == 2 and boxes.all(box => box[2].y - box[0].y >= 3.9)
}

fn lightness(color: Str) -> Int {
  [1, 3, 5].sum(at => Int(color[at..at + 2].parse_digits(16) else panic("it's hexadecimal")))
}

test "each side's shades have their own hue, and grow lighter than an empty cell at every step" {
  svg = test_svg.parse(picture.draw(session_of("1 09:00:00 snapshot 0")))
  (_, some(empty)) = svg.only("style").text.cut_text(".plot \{ fill: ") else panic("it has a fill")
  for side in Side.all {
    ramp = ramp_of(svg.group("legend"), side)
    expect ramp.size == 24 and ramp.all(color => is_blue(color) == (side == :buy))
    expect lightness(ramp[0]) >= 2 * lightness(empty)
    for shade in 1..ramp.size { expect lightness(ramp[shade]) > lightness(ramp[shade - 1]) }
  }
}
