// Applies an event to the book, and keeps a record of what waited at each level over time.
import ./book { Book, Level, level_of, ordered_at }
import ./event_log { Event }
import ./market { Order }
import ./session { Step, are_in_order, quantity_at, recorded, total_recorded }
import ./session_time { Time }

pub type Levels = Map<Level, List<Step>>

// What waits under this id after the event, by the rules in README.md and NOTES.md.
pub spec fn order_after(orders: Map<Text, Order>, event: Event, id: Text) -> Order? {
  match event {
    :add(named, order) | :change(named, order) => if id == named { order } else { orders.get(id) }
    :cancel(named) => if id == named { none } else { orders.get(id) }
    :fill(named, traded) => {
      order = orders.get(id) else return none
      if id != named { return order }
      if order.quantity <= traded.quantity { return none }
      Order { ..order, quantity: order.quantity - traded.quantity }
    }
    :snapshot(listed) => listed.get(id)
  }
}

// Whether more would wait after the event than an Int can count.
pub spec fn is_too_much(book: Book, event: Event) -> Bool {
  match event {
    :add(id, order) | :change(id, order) =>
      book.total - (book.orders.get(id)?.quantity else 0) + order.quantity > Int.max_value()
    :cancel(_) | :fill(_, _) => false
    :snapshot(listed) => listed.values().sum(order => order.quantity) > Int.max_value()
  }
}

// No step is later than `now`, and from then on each level has what the book does.
pub spec fn is_up_to_date(levels: Levels, book: Book, now: Time) -> Bool {
  ends_by(levels, now) and every level: Level {
    every at: Time {
      if at >= now {
        recorded(levels, level, at) == ordered_at(book.orders, level)
      }
    }
  }
}

spec fn ends_by(levels: Levels, now: Time) -> Bool {
  every _, steps in levels {
    are_in_order(steps) and every step in steps { step.time <= now }
  }
}

pub spec fn agree_before(levels: Levels, others: Levels, time: Time) -> Bool {
  every level: Level {
    every at: Time {
      if at < time { recorded(levels, level, at) == recorded(others, level, at) }
    }
  }
}

pub spec fn totals_agree_before(levels: Levels, others: Levels, time: Time) -> Bool {
  every at: Time {
    if at < time { total_recorded(levels, at) == total_recorded(others, at) }
  }
}

// Edits the book, and records what's left at each level that the event may have changed.
pub fn apply_event(edit book: Book, edit levels: Levels, event: Event, now: Time) {
  proved require is_up_to_date(levels, book, now)
  claim fails == is_too_much(old book, event)
  claim is_up_to_date(levels, book, now)
  claim agree_before(levels, old levels, now)
  claim totals_agree_before(levels, old levels, now)
  claim if succeeds {
    every id: Text {
      book.orders.get(id) == order_after(old book.orders, event, id)
    }
  }

  match event {
    :add(id, order) | :change(id, order) => {
      was_at = level_of_id(book, id)
      book.put(id, order)
      if was_at is some(level) { record(edit levels, book, level, now) }
      record(edit levels, book, level_of(order), now)
    }
    :cancel(id) => {
      level = level_of_id(book, id) else return
      book.remove(id)
      record(edit levels, book, level, now)
    }
    :fill(id, traded) => {
      level = level_of_id(book, id) else return
      book.fill(id, traded.quantity)
      record(edit levels, book, level, now)
    }
    :snapshot(orders) => {
      replaced = replace(edit book, Book.of(orders))
      record_all(edit levels, book, replaced.orders, now)
      record_all(edit levels, book, book.orders, now)
    }
  }
}

fn level_of_id(book: Book, id: Str) -> Level? { level_of(try book.orders.get(id)) }

fn record_all(edit levels: Levels, book: Book, orders: Map<Text, Order>, now: Time) {
  proved require ends_by(levels, now)
  claim ends_by(levels, now)
  claim totals_agree_before(levels, old levels, now)
  claim every level: Level {
    every at: Time {
      recorded(levels, level, at)
        == if at >= now and ordered_at(orders, level) > 0 {
          ordered_at(book.orders, level)
        } else {
          recorded(old levels, level, at)
        }
    }
  }

  listed = orders.values()
  for done, order in listed {
    invariant every level: Level {
      every at: Time {
        recorded(levels, level, at)
          == if at >= now
              and listed[..done].any(one => one.side == level.side and one.price == level.price) {
                ordered_at(book.orders, level)
              } else {
                recorded(old levels, level, at)
              }
      }
    }

    record(edit levels, book, level_of(order), now)
  }
}

fn record(edit levels: Levels, book: Book, level: Level, now: Time) {
  proved require ends_by(levels, now)
  claim ends_by(levels, now)
  claim totals_agree_before(levels, old levels, now)
  claim every other: Level {
    every at: Time {
      recorded(levels, other, at)
        == if at >= now and other == level {
          ordered_at(book.orders, level)
        } else {
          recorded(old levels, other, at)
        }
    }
  }

  add_step(edit levels.get_or_insert(level, []), Step { time: now, quantity: book.waiting(level) })
}

// A step replaces one that lasted no time, and isn't kept if it changes nothing.
fn add_step(edit steps: List<Step>, step: Step) {
  proved require are_in_order(steps) and every earlier in steps { earlier.time <= step.time }
  claim are_in_order(steps) and every earlier in steps { earlier.time <= step.time }
  claim every at: Time {
    quantity_at(steps, at)
      == if at >= step.time { step.quantity } else { quantity_at(old steps, at) }
  }

  if steps.last()?.time == step.time { _ = steps.pop() }
  if steps.last()?.quantity != step.quantity { steps.push(step) }
}

// Each order is at just one level, so the levels add up to the book's total.
pub proof fn total_is_recorded(levels: Levels, book: Book, now: Time) {
  require is_up_to_date(levels, book, now)
  claim every at: Time {
    if at >= now { total_recorded(levels, at) == book.total }
  } by {
    if at >= now { levels_add_up(levels, book.orders, at) }
  }
}

proof fn levels_add_up(levels: Levels, orders: Map<Text, Order>, at: Time) {
  require every level: Level { recorded(levels, level, at) == ordered_at(orders, level) }
  claim total_recorded(levels, at) == orders.values().sum(order => order.quantity)

  sum_by_level(levels, orders.values())
}

spec fn ordered_in(orders: [Order], level: Level) -> Int {
  orders.sum(order => if order.side == level.side and order.price == level.price {
    order.quantity
  } else {
    0
  })
}

proof fn sum_by_level(levels: Levels, orders: [Order]) {
  require every order in orders { levels.has(level_of(order)) }
  claim levels.entry_list().sum(entry => ordered_in(orders, entry.key))
    == orders.sum(order => order.quantity)

  last = orders.last() else return
  rest = orders[..orders.size - 1]
  sum_by_level(levels, rest)
  at = levels.entry_list().find_where(entry => entry.key == level_of(last)) else return
  sum_differs_at(
    levels.entry_list(),
    at,
    entry => ordered_in(orders, entry.key),
    entry => ordered_in(rest, entry.key),
  )
}
