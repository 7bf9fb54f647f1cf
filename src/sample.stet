// Makes up the log of a ten-minute session, so that there's something to draw. Along the way the
// feed loses messages, the traders take fright and pull their orders, and one order is overfilled.
import random
import ./market { Order, Quantity, Side }
import ./session_time { Time, hour, minute }

const opening = 9 * hour + 30 * minute
const length = 10 * minute
const usual_order_count = 300

// When each thing happens, as a fraction of the session.
const loss_start = 0.24
const loss_end = 0.25
const recovery = 0.31
const fright_start = 0.62
const fright_end = 0.645
const overfill = 0.85

data Waiting { id: Int, order: Order }

type Exchange { rng: random.Rng, waiting: List<Waiting> = [], last_id: Int = 0 }

// Passes each message's text to `emit`. The same seed always gives the same log.
pub fn write<E>(messages: Int, seed: Int, emit: fn(Str) fails E) {
  var exchange = Exchange { rng: random.new(seed) }
  for _ in 0..usual_order_count { _ = exchange.add(fair_price(0.0)) }

  for index in 0..messages {
    progress = F64(index) / F64(messages)
    previous = F64(index - 1) / F64(messages)
    event = if index == 0 or previous < recovery <= progress {
      exchange.snapshot()
    } else if previous < overfill <= progress and not exchange.waiting.is_empty() {
      exchange.fill(0, exchange.waiting[0].order.quantity + 100)
    } else {
      exchange.act(progress)
    }

    time: Time = opening + Int(i128(index) * length / messages) / 1000 * 1000
    if not loss_start <= progress < loss_end {
      emit("{index + 1} {session_time.format_with(time, 6)} {event}\n")
    }
  }
}

// Buyers wait at this price and below, and sellers above it.
fn fair_price(progress: F64) -> Int {
  drift = 6.0 * (progress * 7.0).sin() + 2.0 * (progress * 31.0).sin() + (progress * 83.0).sin()
  fright = ((progress - fright_start) / (fright_end - fright_start)).clamp(0.0, 1.0)
  rebound = ((progress - fright_end) * 5.0).clamp(0.0, 1.0)
  (10_000.0 + drift - 11.0 * fright + 9.0 * rebound).to_int() else panic("it stays near 10,000")
}

// How many ticks an order is behind the best price that's fair. It's negative if the price has
// moved through the order.
fn distance(order: Order, fair: Int) -> Int {
  if order.side == :buy { fair - order.price } else { order.price - fair - 1 }
}

fn Exchange.act(edit self, progress: F64) -> Text {
  fair = fair_price(progress)
  nearest = @waiting.find_min_by(waiting => distance(waiting.order, fair)) else return @add(fair)
  if distance(@waiting[nearest].order, fair) < 0 {
    return @fill(nearest, @waiting[nearest].order.quantity)
  }

  is_frightened = fright_start <= progress < fright_end
  roll = @rng.below(100)
  if roll < 2 {
    return @fill(nearest, min(@waiting[nearest].order.quantity, @lots()))
  }

  if roll < 12 { return @change(@restless(fair), fair) }

  add_chance = if is_frightened {
    0.06
  } else if @waiting.size < usual_order_count {
    0.7
  } else {
    0.4
  }

  if @rng.chance(add_chance) { return @add(fair) }
  "cancel {@waiting.swap_remove(@restless(fair)).id}"
}

// Picks an order to change or cancel. Those near the market are the likeliest.
fn Exchange.restless(edit self, fair: Int) -> Int {
  (first, second) = (@rng.below(@waiting.size), @rng.below(@waiting.size))
  is_nearer = distance(@waiting[first].order, fair) < distance(@waiting[second].order, fair)
  if is_nearer { first } else { second }
}

fn Exchange.lots(edit self) -> Quantity { 10 * (1 + @rng.below(10)) }

// Large orders gather at round prices.
fn Exchange.quote(edit self, side: Side, fair: Int) -> Order {
  reach = if @rng.chance(0.85) { 9 } else { 22 }
  behind = @rng.below(reach) + @rng.below(2)
  price = if side == :buy { fair - behind } else { fair + 1 + behind }
  is_large = price % 10 == 0 and @rng.chance(0.25)
  Order { side, price, quantity: @lots() * if is_large { 4 } else { 1 } }
}

fn Waiting.fields(self) -> Text { "{@id} {@order.side.name} {@order.price} {@order.quantity}" }

fn Exchange.add(edit self, fair: Int) -> Text {
  buyers = @waiting.count(waiting => waiting.order.side == :buy)
  side: Side = if @rng.below(@waiting.size + 2) > buyers { :buy } else { :sell }
  @last_id += 1
  added = Waiting { id: @last_id, order: @quote(side, fair) }
  @waiting.push(added)
  "add {added.fields()}"
}

fn Exchange.change(edit self, index: Int, fair: Int) -> Text {
  changed = @quote(@waiting[index].order.side, fair)
  @waiting[index].order = changed
  "change {@waiting[index].fields()}"
}

fn Exchange.fill(edit self, index: Int, quantity: Quantity) -> Text {
  Waiting { id, order } = @waiting[index]
  if quantity < order.quantity {
    @waiting[index].order.quantity -= quantity
  } else {
    _ = @waiting.swap_remove(index)
  }

  "fill {id} {order.side.name} {order.price} {quantity}"
}

fn Exchange.snapshot(self) -> Text {
  var text = "snapshot {@waiting.size}"
  for waiting in @waiting { text.add("\n  order {waiting.fields()}") }
  text
}
