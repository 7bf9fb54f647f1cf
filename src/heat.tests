import ./test_logs { Line, log_of, orders_at, session_of }

type Few = Int where 1 <= it <= 5
type Offset = Int where 0 <= it <= 4

test "each cell holds what waited in it, counted a nanosecond at a time" (
  lines: List<Line>,
  max_slices: Few,
  max_rows: Few,
  offset: Offset,
) {
  history = session_of(log_of(lines))
  period = Period { start: min(offset, history.period.end - 1), end: history.period.end }
  heat =
    measure(history, Grid { period, prices: PriceRange { low: -1, high: 3 }, max_slices, max_rows })

  expect heat.edges.first() == period.start and heat.edges.last() == period.end
  expect heat.edges.size <= max_slices + 1 and heat.rows.size <= max_rows
  for price in -2..=4 {
    expect heat.rows.count(row => row.prices.has(price)) == if -1 <= price <= 3 { 1 } else { 0 }
  }

  for slice in 0..heat.edges.size - 1 {
    var seen = orders_at(lines, heat.edges[slice])
    for time in heat.edges[slice] + 1..heat.edges[slice + 1] { seen.append(orders_at(lines, time)) }
    for row in heat.rows {
      in_row = seen.filter(order => row.prices.has(order.price))
      expect row.buy[slice] == in_row.filter(order => order.side == :buy).sum(o => o.quantity)
      expect row.sell[slice] == in_row.filter(order => order.side == :sell).sum(o => o.quantity)
    }
  }
}

test "twice the quantity for half the time is the same average" {
  history = session_of("""
    1 00:00:00 add a buy 1 100
    2 00:00:00 add b sell 2 200
    3 00:00:01 cancel b
    4 00:00:02 cancel a
    """)
  period = Period { start: 0, end: 2_000_000_000 }
  prices = PriceRange { low: 1, high: 2 }
  heat = measure(history, Grid { period, prices, max_slices: 1, max_rows: 2 })
  expect heat.rows.flat_map(row => heat.cells(row))
    == [Cell { side: :buy, average: 100.0 }, Cell { side: :sell, average: 100.0 }]
}

test "the shade grows with the average, up to the brightest" {
  expect [0.0, 1e-15, 50.0, 100.0, 1e18].map(average => shade(average, 100.0)) == [0, 1, 12, 24, 24]
}
