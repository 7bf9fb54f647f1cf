// Checks the words and figures above each chart.
import ../framing { View }
import ../odd
import ../picture { dip }
import ../session { Conflict, Trade }
import ../session_time
import ../test_lists { is_in_state }
import ../test_logs { session_of }
import ../test_scenes { Scene, State }
import ../test_svg
import ./circles { read_bubble }
import ./plots { Plot, figures_in }

// The caption above a chart says what its rows and circles stand for, and all that's out of view.
pub fn check_scales(plot: Plot, all_trades: [Trade]) {
  var parts: List<Text> = ["Prices in ticks"]
  ticks = plot.rows()[0].ticks()
  if ticks > 1 { parts.push("{ticks.with_commas()} ticks to a row") }
  if plot.group.all("g.trade").map(group => read_bubble(group).volume).max() is some(volume) {
    parts.push("the largest circle is {volume.with_commas()}")
  }

  hidden = plot.trades(all_trades).count(trade => not plot.prices.has(trade.traded.price))
  if hidden > 0 {
    parts.push("{hidden.with_noun("trade", "trades")} out of view")
  }

  if plot.states.any(state => state.orders.any(order => not plot.prices.has(order.price))) {
    parts.push("more orders wait at prices out of view")
  }

  expect plot.group.only("text").text == parts.join(" · ")
}

pub fn check_overview(caption: Str, main: Plot, scene: Scene, conflicts: [Conflict]) {
  trades = main.trades(scene.trades())
  volume = trades.sum(trade => trade.traded.quantity)
  gaps = scene.outages().count(outage => outage.is_in(main.start, main.end))
  conflict_count = conflicts.count(conflict => main.start <= conflict.time < main.end)
  expect caption.split_text(" · ").map(part => "{part}") == [
    "{session_time.format(main.start)} to {session_time.format(main.end - 1)}",
    "{volume.with_commas()} traded in {trades.size.with_noun("trade", "trades")}",
    gaps.with_noun("gap", "gaps"),
    conflict_count.with_noun("conflict", "conflicts"),
    main.marked_lines(scene).size.with_noun("other odd moment", "other odd moments"),
  ]
}

pub fn check_book_caption(caption: Str, book: State) {
  parts = caption.split_text(" · ").map(part => "{part}")
  expect session_time.parse(parts[0]) == book.start
  expect parts[1] == "{book.total().with_commas()} waiting"
  expect parts[2] == (book.best(:buy).map(price => "best buy {price}") else "no buy orders")
  expect parts[3] == (book.best(:sell).map(price => "best sell {price}") else "no sell orders")
  expect parts.has("uncertain, since messages were lost") == book.is_doubtful
}

fn main_scales(svg: Str) -> Text { test_svg.parse(svg).group("session").only("text").text }

test "the captions give the session's totals and the thinnest book" {
  svg = picture.draw(session_of(dip))
  expect svg.contains(
    ">09:00:00 to 09:01:20 · 671 traded in 2 trades · 0 gaps · 0 conflicts · 0 other odd moments<"
  )
  expect svg.contains(">09:00:40 · 530 waiting · best buy 10 · best sell 12<")
  expect main_scales(svg) == "Prices in ticks · the largest circle is 670"
}

test "the captions say what's out of view or uncertain" {
  svg = picture.draw(session_of("5 09:00:00 add a buy 9000 1\n6 09:00:01 add b buy 1 1"))
  expect main_scales(svg).contains("more orders wait at prices out of view")
  expect svg.contains("no sell orders · uncertain, since messages were lost")
}

test "at each listed period's time, the chosen moment's book is in that state" (scene: Scene) {
  (history, spread) = (session_of(scene.log()), scene.spread())
  for line in odd.list(history, history.period, spread) {
    [time, _, kind, ..] = line.text().words().map(word => "{word}") else panic("it has a kind")
    if kind is not ("crossed" | "wide" | "no-buy" | "no-sell") { continue }
    svg = test_svg.parse(picture.draw(history, View { chosen: session_time.parse(time) }))
    [shown_time, _, buy, sell] = svg.group("enlarged")
        .only("text.facts").text
        .split_text(" · ")
        .map(part => "{part}")
      else panic("the book isn't uncertain")
    expect shown_time == time
    expect is_in_state(kind, figures_in(buy).first(), figures_in(sell).first(), spread)
  }
}
