// Lays out the whole picture.
import markup
import ./circles
import ./framing
import ./heat { Heat }
import ./heat_layer
import ./panel { Panel }
import ./session { Session }
import ./step_layer
import ./trade_layer
import ./warning_layer

const style: Html = embed "style.html"

const width = 1260
const main_top = 100
const main_height = 400
const height = 540

fn chart(history: Session, panel: Panel, measured: Heat, brightest: F64) -> Html {
  Html.join([
    "<rect class=\"plot\" width=\"{panel.width}\" height=\"{panel.height}\"/>\n",
    heat_layer.draw(panel, measured, brightest),
    step_layer.best_prices(panel, history.stretches_in(panel.period)),
    warning_layer.hatching(panel, history.gaps, panel.height),
    trade_layer.draw(panel, circles.arrange(history.trades_in(panel.period), panel)),
    warning_layer.conflict_markers(panel, history.conflicts),
    panel.price_axis(),
  ])
}

pub fn draw(history: Session) -> Text {
  period = history.period
  main = Panel { width, height: main_height, period, prices: framing.prices_for(history, period) }
  measured = heat.measure(history, main.grid())

  // The margin has room for the longest price.
  left = 40 + 7 * max(max("{main.prices.low}".size, "{main.prices.high}".size), 6)
  page_width = left + width + 64
  svg: Html = """
    <svg xmlns="http://www.w3.org/2000/svg" width="{page_width}" height="{height}" viewBox="0 0 {page_width} {height}">
    <title>Order book depth</title>
    {style}<rect class="page" width="{page_width}" height="{height}"/>
    <g transform="translate({left} 0)">
    <text class="title" y="38">Order book depth</text>
    <g id="session" transform="translate(0 {main_top})">
    {chart(history, main, measured, heat.brightest([measured]))}{main.time_axis(main.height)}</g>
    </g>
    </svg>

    """
  svg.xml()
}
