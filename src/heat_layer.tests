import ./heat { measure }
import ./market { PriceRange }
import ./session { Period }
import ./test_logs { session_of }

test "each cell is drawn at its time and price, in its side's shade" {
  history = session_of("""
    1 00:00:00 add a buy 1 100
    2 00:00:01 add b sell 2 100
    3 00:00:02.5 cancel b
    4 00:00:04 cancel a
    """)

  // There are four slices of a second, and two rows.
  period = Period { start: 0, end: 4_000_000_000 }
  panel = Panel { width: 16, height: 8, period, prices: PriceRange { low: 1, high: 2 } }
  expect draw(panel, measure(history, panel.grid()), 100.0).text() == """
    <g class="heat">
    <path fill="#68b8f6" d="M0 4H16V8H0z"/>
    <path fill="#f8a654" d="M4 0H8V4H4z"/>
    <path fill="#a44824" d="M8 0H12V4H8z"/>
    </g>

    """
}
