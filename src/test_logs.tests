// Logs for the other modules' tests.
import ./log_reader { LogReader }
import ./market { Order, Side }
import ./session { Session }
import ./session_time

pub fn session_of(log: Str) -> Session {
  var reader = LogReader()
  for line in log.lines() { reader.read_line(line) }
  reader.finish()
}

// Few ids, prices and times, so that generated messages often meet and contradict each other.
pub type Id = a | b | c
pub type Tick = Int where -2 <= it <= 4
pub type Lots = Int where 1 <= it <= 6
pub type Pause = Int where 0 <= it <= 3
pub type Loss = kept | also_kept | still_kept | lost_before
pub data Held { id: Id, side: Side, price: Tick, quantity: Lots }
pub type Action = add(Held) | change(Held) | fill(Held) | cancel(Id) | snapshot(Held?)

// A message that comes `pause` nanoseconds after the one before.
pub data Line { pause: Pause, loss: Loss, action: Action }

// Spreads those few times, prices and quantities out. By default it leaves them as they are.
pub data Scale { opening: Int = 0, pace: Int = 2, base: Int = 0, spacing: Int = 1, lot: Int = 1 }

// An odd time stays one nanosecond after the one before, so that some states are very brief.
pub fn Scale.time(self, time: Int) -> Int { @opening + time / 2 * @pace + time % 2 }

pub fn Scale.price(self, price: Int) -> Int { @base + price * @spacing }

pub fn Scale.order(self, held: Held) -> Order {
  Order { side: held.side, price: @price(held.price), quantity: held.quantity * @lot }
}

fn Held.fields(self, scale: Scale) -> Text {
  order = scale.order(self)
  "{@id.name} {order.side.name} {order.price} {order.quantity}"
}

// The log begins with an empty snapshot.
pub fn log_of(lines: [Line], scale: Scale = Scale {}) -> Text {
  var log = "1 {session_time.format(scale.opening)} snapshot 0\n", sequence = 1, time = 0
  for line in lines {
    sequence += if line.loss == :lost_before { 2 } else { 1 }
    time += line.pause
    event = match line.action {
      :add(held) => "add {held.fields(scale)}"
      :change(held) => "change {held.fields(scale)}"
      :fill(held) => "fill {held.fields(scale)}"
      :cancel(id) => "cancel {id.name}"
      :snapshot(some(held)) => "snapshot 1\norder {held.fields(scale)}"
      :snapshot(none) => "snapshot 0"
    }

    log.add("{sequence} {session_time.format(scale.time(time))} {event}\n")
  }

  log
}

// A plain model: the orders that wait at this nanosecond, worked out from the log's start.
pub fn orders_at(lines: [Line], at: Int) -> List<Held> {
  var orders = List<Held>(), time = 0
  for line in lines {
    time += line.pause
    if time > at { break }
    match line.action {
      :add(held) | :change(held) => orders = orders.filter(order => order.id != held.id) + [held]
      :cancel(id) => orders.retain(order => order.id != id)
      :fill(held) => {
        orders.retain(order => order.id != held.id or order.quantity > held.quantity)
        for edit order in orders {
          if order.id == held.id { order.quantity -= held.quantity }
        }
      }
      :snapshot(listed) => orders = if listed is some(held) { [held] } else { [] }
    }
  }

  orders
}

// A plain model: whether a message may have been lost since the last snapshot, by this nanosecond.
pub fn is_doubtful_at(lines: [Line], at: Int) -> Bool {
  var is_doubtful = false, time = 0
  for line in lines {
    if line.loss == :lost_before { is_doubtful = true }
    time += line.pause
    if time > at { break }
    if line.action is :snapshot(_) { is_doubtful = false }
  }

  is_doubtful
}
