// Logs for the other modules' tests.
import ./log_reader { LogReader }
import ./market { Side }
import ./session { Session }

pub fn session_of(log: Str) -> Session {
  var reader = LogReader()
  for line in log.lines() { reader.read_line(line) }
  reader.finish()
}

// Few ids, prices and times, so that generated messages often meet and contradict each other.
pub type Id = a | b | c
pub type Tick = Int where -2 <= it <= 4
pub type Lots = Int where 1 <= it <= 6
pub type Pause = Int where 0 <= it <= 3
pub type Loss = kept | also_kept | still_kept | lost_before
pub data Held { id: Id, side: Side, price: Tick, quantity: Lots }
pub type Action = add(Held) | change(Held) | fill(Held) | cancel(Id) | snapshot(Held?)

// A message that comes `pause` nanoseconds after the one before.
pub data Line { pause: Pause, loss: Loss, action: Action }

fn Held.fields(self) -> Text { "{@id.name} {@side.name} {@price} {@quantity}" }

// The log begins with an empty snapshot at midnight.
pub fn log_of(lines: [Line]) -> Text {
  var log = "1 00:00:00 snapshot 0\n", sequence = 1, time = 0
  for line in lines {
    sequence += if line.loss == :lost_before { 2 } else { 1 }
    time += line.pause
    event = match line.action {
      :add(held) => "add {held.fields()}"
      :change(held) => "change {held.fields()}"
      :fill(held) => "fill {held.fields()}"
      :cancel(id) => "cancel {id.name}"
      :snapshot(some(held)) => "snapshot 1\norder {held.fields()}"
      :snapshot(none) => "snapshot 0"
    }

    log.add("{sequence} 00:00:00.{time.zero_pad(9)} {event}\n")
  }

  log
}

// A plain model: the orders that wait at this nanosecond, worked out from the log's start.
pub fn orders_at(lines: [Line], at: Int) -> List<Held> {
  var orders = List<Held>(), time = 0
  for line in lines {
    time += line.pause
    if time > at { break }
    match line.action {
      :add(held) | :change(held) => orders = orders.filter(order => order.id != held.id) + [held]
      :cancel(id) => orders.retain(order => order.id != id)
      :fill(held) => {
        orders.retain(order => order.id != held.id or order.quantity > held.quantity)
        for edit order in orders {
          if order.id == held.id { order.quantity -= held.quantity }
        }
      }
      :snapshot(listed) => orders = if listed is some(held) { [held] } else { [] }
    }
  }

  orders
}

// A plain model: whether a message may have been lost since the last snapshot, by this nanosecond.
pub fn is_doubtful_at(lines: [Line], at: Int) -> Bool {
  var is_doubtful = false, time = 0
  for line in lines {
    if line.loss == :lost_before { is_doubtful = true }
    time += line.pause
    if time > at { break }
    if line.action is :snapshot(_) { is_doubtful = false }
  }

  is_doubtful
}
