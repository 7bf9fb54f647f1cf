// The key to the picture's colors and shapes.
import markup
import ./heat { shade_count }
import ./heat_layer
import ./market { Side }

const swatch_width = 9
const ramp_width = swatch_width * shade_count

fn ramp(side: Side, top: Int) -> Html {
  var swatches = List<Html>()
  for level in 1..=shade_count {
    x = (level - 1) * swatch_width
    color = heat_layer.color(side, level)
    swatches.push(
      "<rect x=\"{x}\" y=\"{top}\" width=\"{swatch_width}\" height=\"14\" fill=\"{color}\"/>"
    )
  }

  "<g class=\"heat\">{swatches}</g><text x=\"{ramp_width + 6}\" y=\"{top + 11}\">{side.name}</text>"
}

// An average has no exact digits to keep, so a large one is rounded to a whole number. Orders that
// wait only briefly make a tiny one, which keeps two significant digits.
fn average_text(average: F64) -> Text {
  if average >= 10.0 { return average.to_fixed(0).with_commas() }
  places = (1.0 - average.log10().floor()).to_int_clamped(2, 20)
  average.to_fixed(places).without_trailing_zeros()
}

pub fn draw(brightest: F64) -> Html {
  """
    <text y="10">Average quantity waiting in a cell</text>
    {ramp(:sell, 20)}
    {ramp(:buy, 37)}
    <text y="66">0</text><text class="price" x="{ramp_width}" y="66">{average_text(brightest)} or more</text>
    <path class="best sell" d="M0 104h10v-8h12"/><text x="32" y="104">Best selling price</text>
    <path class="best buy" d="M0 128h10v-8h12"/><text x="32" y="128">Best buying price</text>
    <g class="trade"><circle class="sell" cx="11" cy="160" r="8"/><circle class="buy" cx="11" cy="184" r="8"/></g>
    <text x="32" y="164">Trades that filled sell orders</text>
    <text x="32" y="188">Trades that filled buy orders</text>
    <text class="small" x="32" y="205">Area is volume. Close trades are merged.</text>
    <text class="small" x="32" y="218">Point at a circle for its exact figures.</text>
    <rect class="gap" y="232" width="22" height="16"/><text x="32" y="244">Gap, until the next snapshot</text>
    <path class="conflict" d="M11 267l-5 -9h10z"/><text x="32" y="266">Message in conflict with the book</text>
    <rect class="odd" y="280" width="22" height="7"/><text x="32" y="288">Other odd moments</text>
    <text class="small" x="32" y="302">Odd fills, or a crossed, wide or one-sided</text>
    <text class="small" x="32" y="315">book. Point at a mark to see which.</text>
    <rect class="zoom-frame" x="1" y="326" width="20" height="14"/><text x="32" y="337">Enlarged part</text>

    """
}

expect [0.25, 3.0, 1234.56].map(average => average_text(average)) == ["0.25", "3", "1,235"]
expect [0.0149, 0.0000172].map(average => average_text(average)) == ["0.015", "0.000017"]
