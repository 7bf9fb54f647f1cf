// Measures how much waited, and for how long, in each cell of a grid of times and prices.
import ./market { PriceRange, Side }
import ./session { Period, Session }
import ./session_time { Time }

// Quantity multiplied by the nanoseconds for which it waited.
pub type Exposure = i128

pub data Row { prices: PriceRange, buy: List<Exposure>, sell: List<Exposure> }

// Slice i runs from edges[i] to edges[i + 1]. The rows go up in price.
pub data Heat { edges: List<Time>, rows: List<Row> }

pub data Grid { period: Period, prices: PriceRange, max_slices: Int, max_rows: Int }
  where max_slices >= 1, max_rows >= 1

pub fn Grid.ticks_per_row(self) -> Int { @prices.ticks().ceil_div(@max_rows) }

// Which row a price is in, counted from the lowest.
pub fn Grid.row_of(self, price: Int) -> Int { (price - @prices.low) / @ticks_per_row() }

pub fn Grid.rows(self) -> List<PriceRange> {
  List.filled_by(@row_of(@prices.high) + 1, row => {
    low = @prices.low + row * @ticks_per_row()
    PriceRange { low, high: min(low + @ticks_per_row() - 1, @prices.high) }
  })
}

fn Grid.edges(self) -> List<Time> {
  slices = min(@max_slices, @period.length())
  List.filled_by(slices + 1, slice => @period.start + slice * @period.length() / slices)
}

pub fn measure(history: Session, grid: Grid) -> Heat {
  edges = grid.edges()
  empty = List.filled(edges.size - 1, i128(0))
  var rows = grid.rows().map(prices => Row { prices, buy: empty, sell: empty })
  for level, steps in history.levels {
    if not grid.prices.has(level.price) { continue }
    edit row = rows[grid.row_of(level.price)]
    edit cells = if level.side == :buy { row.buy } else { row.sell }
    for index, step in steps {
      end = steps.get(index + 1)?.time else history.period.end
      if step.quantity > 0 { expose(edit cells, edges, step.time, end, step.quantity) }
    }
  }

  Heat { edges, rows }
}

// Adds a quantity that waited from `start` to `end` to each slice that it waited in.
fn expose(edit cells: [Exposure], edges: [Time], start: Time, end: Time, quantity: Int) {
  require edges.size == cells.size + 1, start <= end, edges.is_sorted()
  claim every slice in 0..cells.size {
    cells[slice] - old cells[slice]
      == quantity * max(min(end, edges[slice + 1]) - max(start, edges[slice]), 0)
  }

  first = edges[1..].partition_point(edge => edge <= start)
  for slice in first..cells.size {
    if edges[slice] >= end { break }
    cells[slice] += i128(quantity) * (min(end, edges[slice + 1]) - max(start, edges[slice]))
  }
}

// The average quantity that waited in a cell, and the side that most of it was on.
pub data Cell { side: Side, average: F64 }

pub fn Heat.cells(self, row: Row) -> List<Cell> {
  List.filled_by(row.buy.size, slice => {
    side: Side = if row.buy[slice] >= row.sell[slice] { :buy } else { :sell }
    length = @edges[slice + 1] - @edges[slice]
    Cell { side, average: F64(row.buy[slice] + row.sell[slice]) / F64(length) }
  })
}

pub const shade_count = 24

// 0 is an empty cell.
pub type Shade = Int where 0 <= it <= shade_count

// The average that gets the brightest shade. One cell in a hundred may be above it, so that a
// brief, huge order doesn't leave the rest of the map dark. One that waits all session fills more
// cells than that, so it's also at most four times the 75th percentile.
pub fn brightest(heats: [Heat]) -> F64 {
  var averages = List<F64>()
  for heat in heats {
    for row in heat.rows {
      for cell in heat.cells(row) {
        if cell.average > 0.0 { averages.push(cell.average) }
      }
    }
  }

  if averages.is_empty() { return 1.0 }
  averages.sort_by(average => average)
  min(averages[averages.size * 99 / 100], 4.0 * averages[averages.size * 75 / 100])
}

pub fn shade(average: F64, brightest_average: F64) -> Shade {
  // However little waited, and however briefly, it shows.
  claim (result > 0) == (average > 0.0)

  if not (average > 0.0) { return 0 }
  (average / brightest_average * F64(shade_count)).ceil().to_int_clamped(1, shade_count)
}
