// Checks the gaps' hatching and their labels.
import ../framing { View }
import ../picture
import ../session_time { second }
import ../test_logs { Lots, session_of }
import ../test_scenes { Outage, Percent }
import ../test_svg { Element }
import ./areas { Area, area_of }
import ./circles { Bubble, read_bubble }
import ./plots { Plot }

pub fn check_hatching(plot: Plot, outages: [Outage]) {
  var hatched = List.filled(plot.width, false)
  for band in plot.group.all("rect.gap") {
    (left, width) = (band.whole("x"), band.whole("width"))
    expect band.get("y") == "" and band.whole("height") == plot.height
    for column in left..left + width { hatched[column] = true }
  }

  var doubted = List.filled(plot.width, false)
  for state in plot.states.filter(state => state.is_doubtful) {
    for column in plot.column(state.start)..plot.column(state.end) { doubted[column] = true }
  }

  // A brief gap is widened to 3 pixels.
  shown = outages.filter(outage => outage.is_in(plot.start, plot.end))
  for outage in shown {
    left = min(plot.column(outage.start), plot.width - 3)
    for column in left..left + 3 { doubted[column] = true }
  }

  expect hatched == doubted

  // A label is on its band, and counts all that was lost there.
  for label in plot.group.all("text.gap-label") {
    [band] = plot.group.all("rect.gap").filter(band => covers(band, label.whole("x")))
      else panic("a label is on one band")
    on_band = shown.filter(outage => covers(band, min(plot.column(outage.start), plot.width - 1)))
    expect label.text
      == "{on_band.sum(outage => outage.lost).with_noun("message", "messages")} lost"
  }
}

fn covers(band: Element, column: Int) -> Bool {
  0 <= column - band.whole("x") < band.whole("width")
}

// The letters of a gap's label, by Arial's widths in thousandths of its size of 12 pixels.
fn letters_of(label: Str, middle: F64, baseline: F64) -> Area {
  width = 0.012 * F64(label.bytes.sum(letter => match letter {
    'l' => 222
    ' ' | ',' | 't' => 278
    's' => 500
    'm' => 833
    else => 556
  }))

  (left, right) = (middle - width / 2.0, middle + width / 2.0)
  Area { left, top: baseline - 9.0, right, bottom: baseline + 3.0 }
}

// Whether an area of the chart meets a circle, or any text but a gap's label.
fn is_covered(area: Area, chart: Element) -> Bool {
  unmoved = Element { tag: "g", attributes: Map.of_pairs([("transform", "translate(0 0)")]) }
  texts = chart.children.filter(child => child.tag == "text" and child.get("class") != "gap-label")
  texts.any(text => area_of(text, unmoved).meets(area)) or chart.all("g.trade").any(group => {
    Bubble { center, radius, .. } = read_bubble(group)
    dx = center.x - center.x.clamp(area.left, area.right)
    dy = center.y - center.y.clamp(area.top, area.bottom)
    (dx * dx + dy * dy).sqrt() < radius
  })
}

pub fn check_gap_labels_are_clear(chart: Element) {
  labels = chart.all("text.gap-label")
  areas = labels.map(label => letters_of(label.text, label.number("x"), label.number("y")))
  for index, area in areas {
    expect 0.0 <= area.top and area.bottom <= chart.only("rect.plot").number("height")
    expect not areas[..index].any(other => other.meets(area))
    expect not is_covered(area, chart)
  }
}

// A band that's wide enough has its label at the top, unless something would come within 3 pixels
// of it there. Each band has to be a single gap.
fn check_clear_gap_labels_stay(chart: Element) {
  wanted = chart.all("rect.gap").filter_map(band => {
    label = "{band.only("title").text.cut_text(", starting").0}"
    if label.size * 6 > band.whole("width") + 24 { return none }
    middle = band.whole("x") + band.whole("width") / 2
    some((middle, letters_of(label, F64(middle), 16.0).grown(3.0)))
  })

  at_top = chart.all("text.gap-label").filter(label => label.whole("y") == 16)
  for (middle, area) in wanted {
    if wanted.count(((_, other)) => other.meets(area)) == 1 and not is_covered(area, chart) {
      expect at_top.any(label => label.whole("x") == middle)
    }
  }
}

test "a gap's label moves out of the way of its neighbor's, and of a circle" {
  book = "snapshot 2\norder a buy 100 500\norder b sell 130 500"
  svg = test_svg.parse(picture.draw(session_of("""
    1 09:30:00 {book}
    3 09:30:30 {book}
    5 09:31:00 {book}
    6 09:32:00 change a buy 100 400
    1207 09:32:11 fill b sell 130 100
    1208 09:33:00 {book.replace("500", "400")}
    1209 09:40:00 change a buy 100 500
    """)))
  check_gap_labels_are_clear(svg.group("session"))
  expect svg.group("session").all("text.gap-label").map(label => label.text)
    == ["1 message lost", "1 message lost", "1,200 messages lost"]
}

type Spare = Int where -2 <= it <= 40
type Magnitude = Int where 0 <= it <= 6
type Depth = Int where 0 <= it < 100

// A gap that's about as wide as its label, with trades some way across it and down the chart.
data Crowded { spare_pixels: Spare, magnitude: Magnitude, trades: List<(Percent, Depth, Lots)> }

// The first `width` seconds of the log have these gaps, one after another, as far as they fit.
fn crowded_log(all_gaps: [Crowded], width: Int, seconds: Int) -> Text {
  var log = "1 00:00:00 snapshot 0\n", sequence = 1, start = 0
  for gap in all_gaps {
    lost = 10.pow(gap.magnitude)
    length = 6 * "{lost.with_noun("message", "messages")} lost".size - 24 + gap.spare_pixels
    if start + length >= width { break }

    sequence += lost + 1
    for (across, depth, lots) in gap.trades.sorted() {
      time = session_time.format(start * second + length * second * across / 100)
      log.add("{sequence} {time} fill a buy {100 - depth} {lots}\n")
      sequence += 1
    }

    start += length
    log.add("{sequence} {session_time.format(start * second)} snapshot 0\n")
  }

  log + "{sequence + 1} {session_time.format(seconds * second - 1)} snapshot 0"
}

test "among any gaps and trades, each label is clear, and only moves if it has to" (
  all_gaps: List<Crowded>,
) {
  // In each of these charts, a second is a pixel.
  for (id, width, seconds) in [("session", 1260, 1260), ("enlarged", 790, 8 * 790)] {
    history = session_of(crowded_log(all_gaps, width, seconds))
    chart = test_svg.parse(picture.draw(history, View { chosen: 0 })).group(id)
    check_gap_labels_are_clear(chart)
    check_clear_gap_labels_stay(chart)
  }
}
