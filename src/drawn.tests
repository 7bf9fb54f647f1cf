// Measures what's in the SVG, and compares it with a plain model of the log. Two things are taken
// from the program: which times and prices each chart covers, and the list of conflicts.
// The checks are in drawn/, by subject, each with the tests of its own hard cases.
import ./drawn/axes {
  check_frame, check_framing, check_moment_line, check_price_axis, check_time_axis,
}
import ./drawn/captions { check_book_caption, check_overview, check_scales }
import ./drawn/circles { check_circles }
import ./drawn/gaps { check_gap_labels_are_clear, check_hatching }
import ./drawn/ladder { check_beyond, check_beyond_is_clear, check_book_adds_up, check_ladder }
import ./drawn/marks { check_conflicts, check_marks, check_marks_are_clear }
import ./drawn/plots { Plot }
import ./drawn/shades { check_shades }
import ./drawn/steps { check_best_prices, check_total }
import ./picture
import ./test_logs { session_of }
import ./test_scenes { Figures, Pace, Scene, eventful, states_in, thinnest_in }
import ./test_svg

test "the picture shows what a plain model of the log does" (scene: Scene) { check(scene) }

test "an eventful session is drawn truly at every scale, whole or in part" {
  whole = Scene { lines: eventful(), pace: each(Pace.all), figures: each(Figures.all), width: 3 }
  check(each(whole, Scene { ..whole, times: (10, 60), prices: (0, 2) }, Scene { ..whole, at: 83 }))
}

fn check(scene: Scene) {
  (history, view, states) = (session_of(scene.log()), scene.view(), scene.states())
  svg = test_svg.parse(picture.draw(history, view))
  layout = picture.lay_out(history, view)
  main = Plot(svg.group("session"), layout.main.panel, states)
  strip = Plot(svg.group("total"), layout.main.panel, states)
  zoom = Plot(svg.group("enlarged"), layout.zoom.panel, states)
  expect main.start == (view.from else states[0].start)
  expect main.end == (view.to.map(to => to + 1) else states[states.size - 1].end)
  expect main.prices.low == (view.low else main.prices.low)
  expect main.prices.high == (view.high else main.prices.high)

  // The main chart is read off the strip's time axis.
  expect strip.width == main.width and strip.group.origin().x == main.group.origin().x
  for plot in [strip, zoom] { check_time_axis(plot) }
  for plot in [main, zoom] { check_price_axis(plot) }

  enlarged = if view.chosen is some(time) {
    states_in(states, time, time + 1)[0]
  } else {
    thinnest_in(states, main.start, main.end)
  }

  expect zoom.group.only("text.heading").text
    == if scene.at is none { "Thinnest moment" } else { "Chosen moment" }
  for plot in [strip, zoom] { check_moment_line(plot, enlarged.start) }
  check_frame(main, zoom)
  if scene.prices is none {
    for plot in [main, zoom] { check_framing(plot, main, scene.trades()) }
  }

  check_total(strip)
  for plot in [main, strip, zoom] { check_hatching(plot, scene.outages()) }
  for plot in [main, zoom] {
    check_best_prices(plot)
    check_conflicts(plot, history.conflicts)
    check_marks(plot, plot.marked_lines(scene))
    check_circles(plot, scene.trades())
    check_gap_labels_are_clear(plot.group)
    check_scales(plot, scene.trades())
  }

  check_shades([main, zoom], svg.group("legend"))
  check_ladder(svg.group("ladder"), zoom, enlarged)
  check_beyond(svg.group("ladder"), zoom, enlarged)
  check_book_adds_up(svg)
  check_beyond_is_clear(svg)
  check_marks_are_clear(svg)
  check_overview(svg.only("g").only("text.facts").text, main, scene, history.conflicts)
  check_book_caption(zoom.group.only("text.facts").text, enlarged)
}
