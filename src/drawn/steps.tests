// Checks the lines of the best prices and of the total.
import ../market { Side }
import ../test_scenes { State }
import ../test_svg { Element, Point, is_near }
import ./plots { Plot }

pub fn check_best_prices(plot: Plot) {
  // The inner svg clips the prices that are out of view.
  clipped = plot.group.only("svg")
  expect (clipped.whole("width"), clipped.whole("height")) == (plot.width, plot.height)
  for side in Side.all {
    check_steps(plot, clipped, "path.best {side.name}", state => {
      plot.y(try state.best(side)).clamp(-10.0, F64(plot.height) + 10.0)
    })
  }
}

pub fn check_total(strip: Plot) {
  most = strip.states.map(state => state.total()).max() else panic("there's a state")
  expect strip.group.only("text.small").text == "Total waiting, from 0 to {most.with_commas()}"
  check_steps(strip, strip.group, "path.total", state => {
    share = if most == 0 { 0.0 } else { F64(state.total()) / F64(most) }
    F64(strip.height) - share * F64(strip.height - 4)
  })
}

data Segment { from: Point, to: Point }

fn segments(path: Element) -> List<Segment> {
  path.strokes().flat_map(stroke => {
    List.filled_by(stroke.size - 1, index => Segment { from: stroke[index], to: stroke[index + 1] })
  })
}

// It has to be level or upright.
fn Segment.touches(self, x: F64, y: F64) -> Bool {
  is_near(x, x.clamp(min(@from.x, @to.x), max(@from.x, @to.x)))
    and is_near(y, y.clamp(min(@from.y, @to.y), max(@from.y, @to.y)))
}

fn check_steps(plot: Plot, parent: Element, selector: Str, height_of: fn(State) -> F64?) {
  line = segments(parent.only(selector))
  spikes = segments(parent.only("{selector} spikes"))
  expect line.all(part => part.from.x == part.to.x or part.from.y == part.to.y)
  expect spikes.all(spike => spike.from.x == spike.to.x)

  for state in plot.states {
    (left, right) = (F64(plot.column(state.start)), F64(plot.column(state.end)))
    across = line.filter(part => max(part.from.x, left) < min(part.to.x, right))
    if height_of(state) is some(y) {
      expect across.all(part => is_near(part.from.y, y))
      expect across.sum(part => min(part.to.x, right) - max(part.from.x, left)) == right - left

      // However brief it was, it shows.
      expect (line + spikes).any(part => part.touches(left, y))
    } else {
      expect across.is_empty()
    }
  }

  // No corner is at a height that the value didn't have there.
  for corner in (line + spikes).flat_map(part => [part.from, part.to]) {
    expect plot.states.any(state => {
      F64(plot.column(state.start)) <= corner.x <= F64(plot.column(state.end))
        and height_of(state) is some(y)
        and is_near(corner.y, y)
    })
  }
}
