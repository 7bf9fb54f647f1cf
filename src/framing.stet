// Chooses which times and prices a panel shows.
import ./market { Price, PriceRange, Side, max_price }
import ./periods { Spread }
import ./session { Period, Session, waited_in }
import ./session_time { Time }

// What the user asked to see. Each bound is included.
pub data View {
  from: Time? = none,
  to: Time? = none,
  low: Price? = none,
  high: Price? = none,
  spread: Spread? = none,
  chosen: Time? = none,  // The moment to enlarge in place of the thinnest.
}

pub fn View.includes(self, at: Time) -> Bool { (@from else at) <= at <= (@to else at) }

// The part of the session that's in the view, if any is.
pub fn View.period(self, whole: Period) -> Period? {
  claim every at: Time {
    (result is some(shown) and shown.has(at)) == (whole.has(at) and @includes(at))
  }

  claim if result is some(shown) {
    whole.has(shown.start) and @includes(shown.start) and shown.end <= whole.end
  }

  start = max(@from else whole.start, whole.start)
  end = min(@to.map(to => to + 1) else whole.end, whole.end)
  if start < end { Period { start, end } } else { none }
}

// A bound that the user left out is the automatic one, unless that's beyond the bound they gave.
pub fn View.prices(self, automatic: PriceRange) -> PriceRange {
  low = @low else min(automatic.low, @high else automatic.low)
  PriceRange { low, high: @high else max(automatic.high, low) }
}

// The enlarged view has room to show about this many changes on each side of the moment.
const context_stretches = 300
const min_enlargement = 8

// The part of `whole` to enlarge, for the thinnest moment or a chosen one. It has the moment in its
// middle, or as near as the ends allow.
pub fn period_around(history: Session, whole: Period, moment: Time) -> Period {
  proved require whole.has(moment)
  claim result.has(moment) and whole.start <= result.start and result.end <= whole.end

  stretches = history.stretches_in(whole)
  index = stretches.partition_point(stretch => stretch.period.end <= moment)
  earlier = stretches[max(index - context_stretches, 0)].period.start
  later = stretches[min(index + context_stretches, stretches.size - 1)].period.end
  wanted = 2 * max(moment - earlier, later - moment)

  length = max(min(wanted, whole.length() / min_enlargement), 1)
  start = (moment - length / 2).clamp(whole.start, whole.end - length)
  Period { start, end: start + length }
}

type Distance = Int where it >= 1

const wide_jump_ticks = 50

// The range that has the `wanted` prices, every trade, the usual best prices and the orders that
// wait near them. An order that's parked far from the market is left out, or it would flatten the
// rest.
pub fn prices_for(
  history: Session,
  period: Period,
  depth: Int,
  wanted: [Price] = [],
) -> PriceRange {
  claim every price in wanted { result.has(price) }

  var action = history.trades_in(period).map(trade => Int(trade.traded.price))
  for side in Side.all { action.append(usual_best_prices(history, period, side)) }
  action.append(wanted.map(price => Int(price)))

  low = action.min() else return PriceRange { low: 0, high: 0 }  // Nothing waited or traded.
  high = action.max() else panic("there's a lowest price")

  var below = Set<Distance>(), above = Set<Distance>()
  for level, steps in history.levels {
    if not waited_in(steps, period) { continue }
    if level.price < low { below.add(low - level.price) }
    if level.price > high { above.add(level.price - high) }
  }

  // One empty tick on each side keeps the outermost orders off the panel's edge.
  PriceRange {
    low: max(low - margin(below, high - low, depth) - 1, -max_price),
    high: min(high + margin(above, high - low, depth) + 1, max_price),
  }
}

// How far to look beyond the action, given how far from it orders waited. It takes in those within
// half the action's span, and the nearest `depth` in any case, up to the first wide jump.
fn margin(distances: Set<Distance>, action_span: Int, depth: Int) -> Int {
  claim result >= 0

  var reach = 0
  for count, distance in distances.keys().sorted() {
    is_wide_jump = distance - reach > max(action_span + reach, wide_jump_ticks)
    if distance > action_span / 2 and (count >= depth or is_wide_jump) { break }
    reach = distance
  }

  reach
}

// A side's best prices, without the highest and the lowest that held for 2% of the time.
fn usual_best_prices(history: Session, period: Period, side: Side) -> List<Int> {
  var held = Map<Int, Int>()
  for stretch in history.stretches_in(period) {
    price = stretch.best(side) else continue

    // The first and last stretches may be mostly outside the period.
    shown = min(stretch.period.end, period.end) - max(stretch.period.start, period.start)
    held.get_or_insert(price, 0) += shown
  }

  whole = held.values().sum()
  var usual = List<Int>(), below = 0
  for price in held.keys().sorted() {
    above = whole - below - held[price]
    if max(below, above) * 50 < whole * 49 { usual.push(price) }
    below += held[price]
  }

  usual
}
