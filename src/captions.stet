// The words above each chart, which give the exact figures and say what's out of view.
import ./chart { Chart }
import ./circles { largest_volume }
import ./market { Side }
import ./session { Session, Stretch, waited_in }
import ./session_time { Time }

const separator = " · "

pub fn overview(history: Session, main: Chart) -> Text {
  period = main.panel.period
  trades = history.trades_in(period)
  volume = trades.sum(trade => trade.traded.quantity)
  gap_count = history.gaps.count(gap => gap.touches(period.start, period.end))
  conflict_count = history.conflicts.count(conflict => period.has(conflict.time))
  parts = [
    period.text(),
    "{volume.with_commas()} traded in {trades.size.with_noun("trade", "trades")}",
    gap_count.with_noun("gap", "gaps"),
    conflict_count.with_noun("conflict", "conflicts"),
    main.marks.sum(mark => mark.count).with_noun("other odd moment", "other odd moments"),
  ]
  parts.join(separator)
}

pub fn scales(history: Session, drawn: Chart) -> Text {
  panel = drawn.panel
  ticks = panel.grid().ticks_per_row()
  var parts: List<Text> = ["Prices in ticks"]
  if ticks > 1 { parts.push("{ticks.with_commas()} ticks to a row") }
  if largest_volume(drawn.circles) is some(volume) {
    parts.push("the largest circle is {volume.with_commas()}")
  }

  hidden_trades =
    history.trades_in(panel.period).count(trade => not panel.prices.has(trade.traded.price))
  if hidden_trades > 0 {
    parts.push("{hidden_trades.with_noun("trade", "trades")} out of view")
  }

  has_hidden_orders = history.levels.any((level, steps) => {
    not panel.prices.has(level.price) and waited_in(steps, panel.period)
  })

  if has_hidden_orders { parts.push("more orders wait at prices out of view") }
  parts.join(separator)
}

// The state of the book at the enlarged moment.
pub fn book_at(moment: Time, stretch: Stretch) -> Text {
  var parts: List<Text> = [session_time.format(moment), "{stretch.waiting.with_commas()} waiting"]
  for side in Side.all {
    parts.push(
      if stretch.best(side) is some(price) {
        "best {side.name} {price}"
      } else {
        "no {side.name} orders"
      }
    )
  }

  if stretch.is_in_gap { parts.push("uncertain, since messages were lost") }
  parts.join(separator)
}
