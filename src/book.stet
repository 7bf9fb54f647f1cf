// The order book: the orders that wait, and the quantity that they add up to at each price.
import sorted { SortedMap }
import ./market { Order, Price, Quantity, Side }

pub data Level { side: Side, price: Price }

// More would wait than an Int can count.
pub type TooMuchWaiting {}

pub type Book {
  pub readonly orders: Map<Text, Order>,
  pub readonly total: Int,
  depth: Map<Level, Int>,
  // The prices at which anything waits. A SortedSet would do, but its results aren't proved.
  buy_prices: SortedMap<Price, ()>,
  sell_prices: SortedMap<Price, ()>,
}
  claim @total == @orders.values().sum(order => order.quantity)
  claim every level: Level { (@depth.get(level) else 0) == ordered_at(@orders, level) }
  claim @buy_prices.is_valid() and @sell_prices.is_valid()
  claim every price: Price {
    @buy_prices.has(price) == ((@depth.get(Level { side: :buy, price }) else 0) > 0)
  }
  claim every price: Price {
    @sell_prices.has(price) == ((@depth.get(Level { side: :sell, price }) else 0) > 0)
  }

pub spec fn ordered_at(orders: Map<Text, Order>, level: Level) -> Int {
  orders.values().sum(order => {
    if order.side == level.side and order.price == level.price { order.quantity } else { 0 }
  })
}

pub fn level_of(order: Order) -> Level { Level { side: order.side, price: order.price } }

pub fn Book.new() -> Book {
  claim result.orders.is_empty()

  Book { orders: Map(), total: 0, depth: Map(), buy_prices: SortedMap(), sell_prices: SortedMap() }
}

pub fn Book.of(orders: Map<Text, Order>) -> Book {
  claim fails == (orders.values().sum(order => order.quantity) > Int.max_value())
  claim if succeeds {
    every id: Text { result.orders.get(id) == orders.get(id) }
  }

  var book = Book.new()
  for id, order in orders {
    invariant book.total + _rest.entry_list().sum(entry => entry.value.quantity)
      == orders.values().sum(one => one.quantity)
    invariant every other: Text {
      book.orders.get(other) == if _rest.has(other) { none } else { orders.get(other) }
    }

    book.put(id, order)
  }

  book
}

pub fn Book.waiting(self, level: Level) -> Int {
  claim result == ordered_at(@orders, level)
  claim result >= 0

  @depth.get(level) else 0
}

// The highest price that anyone will buy at, or the lowest that anyone will sell at.
pub spec fn is_best(orders: Map<Text, Order>, side: Side, best: Price?) -> Bool {
  if best is some(price) {
    ordered_at(orders, Level { side, price }) > 0 and every other: Price {
      if ordered_at(orders, Level { side, price: other }) > 0 {
        if side == :buy { other <= price } else { other >= price }
      }
    }
  } else {
    every price: Price { ordered_at(orders, Level { side, price }) == 0 }
  }
}

pub fn Book.best(self, side: Side) -> Price? {
  claim is_best(@orders, side, result)

  match side {
    :buy => @buy_prices.last()?.key
    :sell => @sell_prices.first()?.key
  }
}

// Takes the order off the book, if it's there.
pub fn Book.remove(edit self, id: Str) {
  claim not @orders.has(id)
  claim every other: Text {
    other == id or @orders.get(other) == (old @orders).get(other)
  }

  order = @orders.swap_remove(id) else return
  level = level_of(order)
  left = (@depth.get(level) else 0) - order.quantity
  @total -= order.quantity
  if left > 0 {
    @depth[level] = left
  } else {
    _ = @depth.swap_remove(level)
    edit prices = if order.side == :buy { @buy_prices } else { @sell_prices }
    _ = prices.remove(order.price)
  }
}

// Puts the order on the book, in place of any that has its id.
pub fn Book.put(edit self, id: Str, order: Order) {
  claim if succeeds { @orders.get(id) == order }
  claim every other: Text {
    other == id or @orders.get(other) == (old @orders).get(other)
  }

  claim if fails { identical(self, old self) }
  claim fails
    == (old @total - ((old @orders).get(id)?.quantity else 0) + order.quantity > Int.max_value())

  others = @total - (@orders.get(id)?.quantity else 0)
  if order.quantity > Int.max_value() - others { fail TooMuchWaiting {} }

  @remove(id)
  @total += order.quantity
  @orders[id] = order
  level = level_of(order)
  @depth[level] = (@depth.get(level) else 0) + order.quantity
  edit prices = if order.side == :buy { @buy_prices } else { @sell_prices }
  _ = prices.put(order.price, ())
}

// Takes a traded quantity from the order. A fill for more than waits takes just what's there.
pub fn Book.fill(edit self, id: Str, quantity: Quantity) {
  claim if (old @orders).get(id) is some(was) and was.quantity > quantity {
    @orders.get(id) == Order { ..was, quantity: was.quantity - quantity }
  } else {
    not @orders.has(id)
  }

  claim every other: Text {
    other == id or @orders.get(other) == (old @orders).get(other)
  }

  order = @orders.get(id) else return
  if quantity >= order.quantity { return @remove(id) }

  level = level_of(order)
  @orders[id] = Order { ..order, quantity: order.quantity - quantity }
  @depth[level] = (@depth.get(level) else 0) - quantity
  @total -= quantity
}
