// Draws the trades' circles.
import markup
import math { tau }
import ./circles { Circle, Disc }
import ./panel { px }
import ./session_time

pub fn draw(arranged: [Circle], discs: [Disc]) -> Html {
  require discs.size == arranged.size

  Html.join(List.filled_by(arranged.size, index => draw_circle(arranged[index], discs[index])))
}

// A circle that filled orders on both sides is divided like a pie.
fn draw_circle(circle: Circle, disc: Disc) -> Html {
  (larger, smaller) = if circle.from_buyers >= circle.from_sellers {
    ("buy", "sell")
  } else {
    ("sell", "buy")
  }

  share = F64(min(circle.from_buyers, circle.from_sellers)) / F64(circle.volume())
  slice: Html = if share > 0.0 {
    "<path class=\"{smaller}\" d=\"{wedge(disc.radius, share)}\"/>"
  } else {
    ""
  }

  place = "translate({px(disc.x)} {px(disc.y)})"
  """
    <g class="trade" transform="{place}"><title>{describe(circle)}</title><circle class="{larger}" r="{px(disc.radius)}"/>{slice}</g>

    """
}

// A share of up to half a circle, clockwise from the top.
fn wedge(size: F64, share: F64) -> Text {
  (x, y) = (size * (share * tau).sin(), -size * (share * tau).cos())
  "M0 0V{px(-size)}A{px(size)} {px(size)} 0 0 1 {px(x)} {px(y)}z"
}

fn span(from: Str, to: Str) -> Text {
  if from == to { from } else { "{from} to {to}" }
}

fn describe(circle: Circle) -> Text {
  extent = circle.extent
  """
    {circle.volume().with_commas()} in {circle.trade_count.with_noun("trade", "trades")} at {span("{extent.low}", "{extent.high}")}
    {circle.from_buyers.with_commas()} filled buy orders, {circle.from_sellers.with_commas()} filled sell orders
    {span(session_time.format(extent.first), session_time.format(extent.last))}
    """
}

expect wedge(10.0, 0.5) == "M0 0V-10A10 10 0 0 1 0 10z"
