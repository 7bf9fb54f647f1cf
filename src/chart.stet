// One panel with all of its layers. The whole session is a chart, and so is the enlarged view.
import markup
import ./circles { Circle, volume_on }
import ./conflict_layer
import ./gap_labels
import ./gap_layer { Band }
import ./heat { Heat }
import ./heat_layer
import ./marks { Mark }
import ./odd { OddMoment }
import ./panel { Panel }
import ./session { Session }
import ./step_layer
import ./trade_layer

pub data Chart {
  panel: Panel,
  heat: Heat,
  bands: List<Band>,
  circles: List<Circle>,
  marks: List<Mark>,
}

// The circles add up to just the session's trades that are in the panel.
pub spec fn Chart.has_trades_of(self, history: Session) -> Bool {
  shown = history.trades.filter(trade => {
    @panel.period.start <= trade.time < @panel.period.end
      and @panel.prices.low <= trade.traded.price <= @panel.prices.high
  })

  @circles.sum(circle => circle.from_buyers) == volume_on(shown, :buy)
    and @circles.sum(circle => circle.from_sellers) == volume_on(shown, :sell)
    and @circles.sum(circle => circle.trade_count) == shown.size
}

pub fn Chart.new(history: Session, panel: Panel, lines: [OddMoment]) -> Chart {
  claim result.panel == panel and result.has_trades_of(history)
  claim marks.account_for(result.marks, lines, panel)

  trades = history.trades_in(panel.period).filter(trade => panel.prices.has(trade.traded.price))
  prove trades == history.trades.filter(trade => {
    panel.period.start <= trade.time < panel.period.end
      and panel.prices.low <= trade.traded.price <= panel.prices.high
  })

  Chart {
    panel,
    heat: heat.measure(history, panel.grid()),
    bands: gap_layer.bands(panel, history.gaps),
    circles: circles.arrange(trades, panel),
    marks: marks.arrange(lines, panel),
  }
}

pub fn Chart.draw(self, history: Session, brightest: F64) -> Html {
  discs = circles.discs_of(@circles, @panel)
  Html.join([
    "<rect class=\"plot\" width=\"{@panel.width}\" height=\"{@panel.height}\"/>\n",
    heat_layer.draw(@panel, @heat, brightest),
    step_layer.best_prices(@panel, history.stretches_in(@panel.period)),
    gap_layer.draw(@bands, @panel.height),
    gap_labels.draw(@panel, @bands, discs),
    trade_layer.draw(@circles, discs),
    conflict_layer.draw(@panel, history.conflicts),
    marks.draw(@marks),
    @panel.price_axis(),
  ])
}
