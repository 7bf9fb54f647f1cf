// Lays out the whole picture.
import markup
import ./captions
import ./chart { Chart }
import ./framing { View }
import ./gap_layer
import ./gaps { is_in_a_gap }
import ./heat
import ./ladder { Ladder }
import ./legend
import ./market { PriceRange }
import ./marks
import ./odd
import ./panel { Panel, price_label_width, px }
import ./session { Instant, Period, Session }
import ./session_time { Time }
import ./step_layer
import ./thinnest { is_thinnest }

const style: Html = embed "style.html"

const width = 1260
const main_top = 100
const main_height = 400
const strip_top = main_top + main_height + 8
const strip_height = 56
const zoom_top = 682
const zoom_width = 790
const zoom_height = 340
const ladder_left = zoom_width + 12
const ladder_width = 190
const legend_left = ladder_left + ladder_width + 26
const height = zoom_top + zoom_height + 44

// How many occupied prices each chart shows beyond the action, on each side.
const main_depth = 20
const zoom_depth = 8

pub data OutsideSession { session: Period }
pub data ChosenOutsideSession { session: Period }

// What the picture shows.
pub data Layout { main: Chart, zoom: Chart, moment: Instant, ladder: Ladder }

pub fn lay_out(history: Session, view: View) -> Layout {
  require if view.chosen is some(time) { view.includes(time) }
  claim fails
    == if view.chosen is some(time) {
      not history.period.has(time)
    } else {
      not any at: Time { history.period.has(at) and view.includes(at) }
    }

  claim if succeeds {
    every at: Time {
      result.main.panel.period.has(at) == (history.period.has(at) and view.includes(at))
    }
  }

  claim if succeeds and view.chosen is none {
    is_thinnest(result.moment, history, result.main.panel.period)
  }

  claim if succeeds and view.chosen is some(time) {
    result.moment.time == time
      and history.stretches.has(result.moment.stretch)
      and result.moment.stretch.period.has(time)
      and result.moment.stretch.is_in_gap == is_in_a_gap(history.gaps, time)
  }

  claim if succeeds { result.zoom.panel.period.has(result.moment.time) }

  // Enlarging never crops out a best price of the very moment that it's there to show.
  claim if succeeds {
    every best in [result.moment.stretch.best_buy, result.moment.stretch.best_sell] {
      if best is some(price) and result.main.panel.prices.has(price) {
        result.zoom.panel.prices.has(price)
      }
    }
  }

  claim if succeeds {
    result.main.has_trades_of(history) and result.zoom.has_trades_of(history)
  }

  claim if succeeds {
    every drawn in [result.main, result.zoom] {
      marks.account_for(
        drawn.marks,
        odd.list(history, result.main.panel.period, view.spread),
        drawn.panel,
      )
    }
  }

  // The bars at the dashed line and the two "more" lines add up to the caption's total.
  claim if succeeds { result.ladder.total() == result.moment.stretch.waiting }
  claim if succeeds {
    result.ladder.has_the_rest(history, result.zoom.panel, result.moment.time)
  }

  if view.chosen is some(time) and not history.period.has(time) {
    fail ChosenOutsideSession { session: history.period }
  }

  period = view.period(history.period) else fail OutsideSession { session: history.period }
  prices = view.prices(framing.prices_for(history, period, main_depth))
  lines = odd.list(history, period, view.spread)
  main = Chart(history, Panel { width, height: main_height, period, prices }, lines)

  moment = view.chosen.map(time => history.instant(time)) else thinnest.find(history, period)
  zoom = Chart(history, zoom_panel(history, main.panel, moment), lines)
  Layout { main, zoom, moment, ladder: Ladder(history, zoom.panel, moment.time) }
}

pub fn draw(history: Session, view: View = View {}) -> Text {
  Layout { main, zoom, moment: Instant { time: moment, stretch }, ladder } = lay_out(history, view)

  // The charts share one scale of shades, so that a thin book looks thin in both.
  brightest = heat.brightest([main.heat, zoom.heat])

  left = left_margin(main.panel.prices)
  page_width = left + width + 64
  headroom = max(ladder.headroom(), marks.headroom)
  heading = if view.chosen is none { "Thinnest moment" } else { "Chosen moment" }
  svg: Html = """
    <svg xmlns="http://www.w3.org/2000/svg" width="{page_width}" height="{height}" viewBox="0 0 {page_width} {height}">
    <title>Order book depth</title>
    {style}<rect class="page" width="{page_width}" height="{height}"/>
    <g transform="translate({left} 0)">
    <text class="title" y="38">Order book depth</text>
    <text class="facts" y="60">{captions.overview(history, main)}</text>
    <g id="session" transform="translate(0 {main_top})">
    <text y="{-14 - marks.headroom}">{captions.scales(history, main)}</text>
    {main.draw(history, brightest)}{zoom_frame(main.panel, zoom.panel)}</g>
    <g id="total" transform="translate(0 {strip_top})">
    {total_strip(history, main, moment)}{main.panel.time_axis(strip_height)}</g>
    <g id="enlarged" transform="translate(0 {zoom_top})">
    <text class="heading" y="{-56 - headroom}">{heading}</text>
    <text class="facts" y="{-36 - headroom}">{captions.book_at(moment, stretch)}</text>
    <text y="{-14 - headroom}">{captions.scales(history, zoom)}</text>
    {zoom.draw(history, brightest)}{moment_line(zoom.panel, moment, zoom_height)}{zoom.panel.time_axis(zoom_height)}</g>
    <g id="ladder" transform="translate({ladder_left} {zoom_top})">
    <text y="{-14 - headroom}">The book at the dashed line</text>
    {ladder.draw(zoom.panel, ladder_width)}</g>
    <g id="legend" transform="translate({legend_left} {zoom_top})">
    {legend.draw(brightest)}</g>
    </g>
    </svg>

    """
  svg.xml()
}

// It has room for the longest price, and always for one of six digits.
fn left_margin(prices: PriceRange) -> Int {
  longest = max(price_label_width(prices.low), price_label_width(prices.high))
  40 + max(longest, price_label_width(999_999))
}

fn zoom_panel(history: Session, main: Panel, moment: Instant) -> Panel {
  proved require main.period.has(moment.time)

  period = framing.period_around(history, main.period, moment.time)

  // The moment is often too brief for its best prices to count among the usual ones.
  best = [moment.stretch.best_buy, moment.stretch.best_sell]
  wanted = best.filter_map(price => price).filter(price => main.prices.has(price))
  near = framing.prices_for(history, period, zoom_depth, wanted)
  prices = near.overlap(main.prices) else main.prices
  Panel { width: zoom_width, height: zoom_height, period, prices }
}

// Outlines the part of the main chart that's enlarged.
fn zoom_frame(main: Panel, zoom: Panel) -> Html {
  (left, right) = (px(main.x(zoom.period.start)), px(main.x(zoom.period.end)))
  (top, bottom) = (px(main.y_below(zoom.prices.high + 1)), px(main.y_below(zoom.prices.low)))
  "<path class=\"zoom-frame\" d=\"M{left} {top}H{right}V{bottom}H{left}z\"/>\n"
}

fn moment_line(panel: Panel, moment: Time, length: Int) -> Html {
  "<path class=\"moment\" d=\"M{px(panel.x(moment))} 0v{length}\"/>\n"
}

// The total quantity waiting, on the main chart's time axis, with a dashed line at the enlarged
// moment, whether that's the thinnest or was chosen with `--at`.
fn total_strip(history: Session, main: Chart, moment: Time) -> Html {
  stretches = history.stretches_in(main.panel.period)
  most = stretches.map(stretch => stretch.waiting).max() else panic("a period has a stretch")
  path = step_layer.outline(main.panel, stretches, stretch => {
    F64(strip_height) - F64(strip_height - 4) * F64(stretch.waiting) / F64(max(most, 1))
  })

  """
    <rect class="plot" width="{main.panel.width}" height="{strip_height}"/>
    <path class="total-area" d="{path.line}V{strip_height}H0z"/>
    <path class="total spikes" d="{path.spikes}"/><path class="total" d="{path.line}"/>
    {gap_layer.draw(main.bands, strip_height)}{moment_line(main.panel, moment, strip_height)}
    <text class="small" x="6" y="{strip_height - 6}">Total waiting, from 0 to {most.with_commas()}</text>

    """
}
