// Judges a message against the book just before it, to find conflicts and odd fills.
import ./book { Book, is_best }
import ./event_log { Event, Message }
import ./market { Order }
import ./session { Conflict, ConflictKind, OddFill }

// What was odd about the messages that have been judged, in their order.
pub data Findings { conflicts: List<Conflict> = [], odd_fills: List<OddFill> = [] }

// The book has to be complete, since after a loss, messages are bound to name orders that it has
// missed.
pub fn Findings.judge(edit self, book: Book, message: Message) {
  claim @adds_any_odd_fill(old self, book.orders, message)

  if conflict_with(book.orders, message.event) is some(kind) {
    id = message.event.id()
    @conflicts.push(Conflict { sequence: message.sequence, time: message.time, id, kind })
  } else if odd_fill(book, message) is some(fill) {
    @odd_fills.push(fill)
  }
}

fn conflict_with(orders: Map<Text, Order>, event: Event) -> ConflictKind? {
  match event {
    :add(id, _) => if orders.has(id) { :id_in_use } else { none }
    :cancel(id) => if orders.has(id) { none } else { :unknown_order }
    :change(id, changed) => {
      order = orders.get(id) else return :unknown_order
      if order.side != changed.side { :wrong_side } else { none }
    }
    :fill(id, traded) => {
      order = orders.get(id) else return :unknown_order
      if order.side != traded.side { return :wrong_side }
      if order.quantity < traded.quantity { :overfill } else { none }
    }
    :snapshot(listed) => if listed != orders { :snapshot_differs } else { none }
  }
}

// The message mustn't be a conflict.
fn odd_fill(book: Book, message: Message) -> OddFill? {
  :fill(id, traded) = message.event else return none
  order = book.orders.get(id) else panic("a fill of an unknown order is a conflict")
  best = book.best(order.side) else panic("the order waits on that side")
  if traded.price == order.price and order.price == best { return none }

  (sequence, time) = (message.sequence, message.time)
  OddFill { sequence, time, id, price: order.price, filled_at: traded.price, best }
}

// An odd fill is added once to the earlier findings, and isn't also a conflict. No other message
// adds one.
pub spec fn Findings.adds_any_odd_fill(
  self,
  earlier: Findings,
  orders: Map<Text, Order>,
  message: Message,
) -> Bool {
  if is_odd_fill(orders, message.event) {
    @odd_fills.last() is some(last)
      and @odd_fills == earlier.odd_fills + [last]
      and reports(last, orders, message)
      and @conflicts == earlier.conflicts
  } else {
    @odd_fills == earlier.odd_fills
  }
}

// A fill that fits a waiting order, but isn't at its price, or whose order isn't at the best.
spec fn is_odd_fill(orders: Map<Text, Order>, event: Event) -> Bool {
  event is :fill(id, traded)
    and orders.get(id) is some(order)
    and order.side == traded.side
    and order.quantity >= traded.quantity
    and (order.price != traded.price or not is_best(orders, order.side, order.price))
}

spec fn reports(fill: OddFill, orders: Map<Text, Order>, message: Message) -> Bool {
  message.event is :fill(id, traded)
    and orders.get(id) is some(order)
    and (fill.sequence, fill.time) == (message.sequence, message.time)
    and fill.id == id
    and (fill.price, fill.filled_at) == (order.price, traded.price)
    and is_best(orders, order.side, fill.best)
}
