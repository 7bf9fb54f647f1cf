// Lays out the whole picture.
import markup
import ./framing
import ./heat
import ./heat_layer
import ./panel { Panel }
import ./session { Session }

const style: Html = embed "style.html"

const width = 1260
const main_top = 100
const main_height = 400
const height = 540

pub fn draw(history: Session) -> Text {
  period = history.period
  main = Panel { width, height: main_height, period, prices: framing.prices_for(history, period) }
  measured = heat.measure(history, main.grid())

  // The margin has room for the longest price.
  left = 40 + 7 * max(max("{main.prices.low}".size, "{main.prices.high}".size), 6)
  page_width = left + width + 64
  svg: Html = """
    <svg xmlns="http://www.w3.org/2000/svg" width="{page_width}" height="{height}" viewBox="0 0 {page_width} {height}">
    <title>Order book depth</title>
    {style}<rect class="page" width="{page_width}" height="{height}"/>
    <g transform="translate({left} 0)">
    <text class="title" y="38">Order book depth</text>
    <g id="session" transform="translate(0 {main_top})">
    <rect class="plot" width="{main.width}" height="{main.height}"/>
    {heat_layer.draw(main, measured, heat.brightest([measured]))}{main.price_axis()}{main.time_axis(main.height)}</g>
    </g>
    </svg>

    """
  svg.xml()
}
