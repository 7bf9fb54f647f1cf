// One panel with all of its layers. The whole session is a chart, and so is the enlarged view.
import markup
import ./circles { Circle }
import ./heat { Heat }
import ./heat_layer
import ./panel { Panel }
import ./session { Session }
import ./step_layer
import ./trade_layer
import ./warning_layer

pub data Chart { panel: Panel, heat: Heat, circles: List<Circle> }

pub fn Chart.new(history: Session, panel: Panel) -> Chart {
  trades = history.trades_in(panel.period).filter(trade => panel.prices.has(trade.traded.price))
  Chart {
    panel,
    heat: heat.measure(history, panel.grid()),
    circles: circles.arrange(trades, panel),
  }
}

pub fn Chart.draw(self, history: Session, brightest: F64) -> Html {
  Html.join([
    "<rect class=\"plot\" width=\"{@panel.width}\" height=\"{@panel.height}\"/>\n",
    heat_layer.draw(@panel, @heat, brightest),
    step_layer.best_prices(@panel, history.stretches_in(@panel.period)),
    warning_layer.hatching(@panel, history.gaps, @panel.height),
    warning_layer.gap_labels(@panel, history.gaps),
    trade_layer.draw(@panel, @circles),
    warning_layer.conflict_markers(@panel, history.conflicts),
    @panel.price_axis(),
  ])
}
