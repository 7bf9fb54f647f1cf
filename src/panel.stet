// A rectangle of the picture that shows a period and a range of prices. Its coordinates are pixels
// from its own top left corner.
import markup
import ./heat { Grid }
import ./market { PriceRange }
import ./session { Period }
import ./session_time { Time, hour, minute, second }

pub data Panel { width: Int, height: Int, period: Period, prices: PriceRange }
  where width >= min_cell_pixels, height >= min_cell_pixels

const min_cell_pixels = 4

pub fn Panel.grid(self) -> Grid {
  Grid {
    period: @period,
    prices: @prices,
    max_slices: @width / min_cell_pixels,
    max_rows: @height / min_cell_pixels,
  }
}

pub fn Panel.x(self, time: Time) -> F64 {
  F64(time - @period.start) * F64(@width) / F64(@period.length())
}

// The nearest whole pixel. A time outside the period is at the panel's edge.
pub fn Panel.column(self, time: Time) -> Int { @x(time).round().to_int_clamped(0, @width) }

// Each tick is a band, and this is the lower edge of one. Prices are subtracted as whole numbers
// first, since a float can't tell large ones apart.
pub fn Panel.y_below(self, price: Int) -> F64 {
  F64(@prices.high + 1 - price) * F64(@height) / F64(@prices.ticks())
}

// The middle of a tick's band.
pub fn Panel.y(self, price: Int) -> F64 { (@y_below(price) + @y_below(price + 1)) / 2.0 }

// The top and bottom of a row of the grid. The top row has the ticks that are left over, which may
// be too few to see, so it's allowed to stand out above the panel.
pub fn Panel.row_span(self, row: PriceRange) -> (F64, F64) {
  bottom = @y_below(row.low)
  (min(@y_below(row.high + 1), bottom - F64(min_cell_pixels)), bottom)
}

// A coordinate, to a tenth of a pixel.
pub fn px(value: F64) -> Text { value.to_fixed(1).trim_suffix(".0") }

// The smallest of 1, 2, 5, 10, 20, 50 and so on that's at least this large.
fn round_step(at_least: Int) -> Int {
  var power = 1
  while power * 5 < at_least { power *= 10 }
  [power, power * 2].first_where(step => step >= at_least) else power * 5
}

fn time_step(at_least: Int) -> Int {
  if at_least <= second { return round_step(at_least) }
  for unit in [second, minute] {
    count = [2, 5, 10, 15, 30, 60].first_where(n => n * unit >= at_least) else continue
    return count * unit
  }

  round_step(at_least.ceil_div(hour)) * hour
}

fn multiples(step: Int, low: Int, high: Int) -> List<Int> {
  first = -(-low).floor_div(step)
  List.filled_by(high.floor_div(step) - first + 1, index => (first + index) * step)
}

pub data Area { left: F64, top: F64, right: F64, bottom: F64 }

pub fn Area.meets(self, other: Area) -> Bool {
  @left < other.right and other.left < @right and @top < other.bottom and other.top < @bottom
}

// The room that a price's label is allowed. A minus sign counts as a digit.
const digit_pixels = 7
const price_label_height = 14.0

pub fn price_label_width(price: Int) -> Int { digit_pixels * "{price}".size }

// The label ends at `right`, and is centered on the height `middle`.
data PriceLabel { price: Int, right: Int, middle: F64 }

fn Panel.price_labels(self) -> List<PriceLabel> {
  step = round_step(@prices.ticks().ceil_div(@height / 26))
  multiples(step, @prices.low, @prices.high)
    .map(price => PriceLabel { price, right: -8, middle: @y(price) })
}

fn PriceLabel.area(self) -> Area {
  Area {
    left: F64(@right - price_label_width(@price)),
    top: @middle - price_label_height / 2.0,
    right: F64(@right),
    bottom: @middle + price_label_height / 2.0,
  }
}

pub fn Panel.price_label_areas(self) -> List<Area> { @price_labels().map(label => label.area()) }

// Whole ticks, to the left of the panel.
pub fn Panel.price_axis(self) -> Html {
  var axis: Html = ""
  for label in @price_labels() {
    y = px(label.middle)
    axis.add("""
      <path class="rule" d="M-4 {y}H0"/><text class="price" x="{label.right}" y="{y}" dy="4">{label.price}</text>

      """)
  }

  axis
}

// Round times, under a line that's `top` pixels down.
pub fn Panel.time_axis(self, top: Int) -> Html {
  step = time_step(@period.length().ceil_div(@width / 135))
  places = session_time.places_for(step)
  var axis: Html = ""
  for time in multiples(step, @period.start, @period.end - 1) {
    x = px(@x(time))
    label = session_time.format_with(time, places)
    axis.add("""
      <path class="rule" d="M{x} {top}v4"/><text class="time" x="{x}" y="{top + 18}">{label}</text>

      """)
  }

  axis
}

expect [1, 2, 3, 6, 11, 500, 501].map(n => round_step(n)) == [1, 2, 5, 10, 20, 500, 1000]

expect [7, 11 * second, 31 * second, 61 * minute].map(n => time_step(n))
  == [10, 15 * second, minute, 2 * hour]

expect multiples(5, -7, 10) == [-5, 0, 5, 10]
expect multiples(5, 1, 4).is_empty()

test "neighboring ticks stay apart, however large the prices" {
  prices = PriceRange { low: 999_999_999_999_999_998, high: 999_999_999_999_999_999 }
  panel = Panel { width: 100, height: 100, period: Period { start: 0, end: 1 }, prices }
  expect [panel.y(prices.low), panel.y(prices.high)] == [75.0, 25.0]
}
