// The order book: the orders that wait, and the quantity that they add up to at each price.
import sorted { SortedSet }
import ./market { Order, Price, Quantity, Side }

pub data Level { side: Side, price: Price }

// More would wait than an Int can count.
pub type TooMuchWaiting {}

pub type Book {
  pub readonly orders: Map<Text, Order>,
  pub readonly total: Int,
  depth: Map<Level, Int>,
  buy_prices: SortedSet<Price>,
  sell_prices: SortedSet<Price>,
}
  claim @total == @orders.values().sum(order => order.quantity)
  claim every level: Level { (@depth.get(level) else 0) == ordered_at(@orders, level) }

spec fn ordered_at(orders: Map<Text, Order>, level: Level) -> Int {
  orders.values().sum(order => {
    if order.side == level.side and order.price == level.price { order.quantity } else { 0 }
  })
}

pub fn level_of(order: Order) -> Level { Level { side: order.side, price: order.price } }

pub fn Book.new() -> Book {
  claim result.orders.is_empty()

  Book { orders: Map(), total: 0, depth: Map(), buy_prices: SortedSet(), sell_prices: SortedSet() }
}

pub fn Book.waiting(self, level: Level) -> Int {
  claim result == ordered_at(@orders, level)
  claim result >= 0

  @depth.get(level) else 0
}

// The highest price that anyone will buy at, or the lowest that anyone will sell at.
pub fn Book.best(self, side: Side) -> Price? {
  match side {
    :buy => @buy_prices.last()
    :sell => @sell_prices.first()
  }
}

// Takes the order off the book, if it's there.
pub fn Book.remove(edit self, id: Str) {
  claim not @orders.has(id)
  claim every other: Text {
    other == id or @orders.get(other) == (old @orders).get(other)
  }

  order = @orders.swap_remove(id) else return
  level = level_of(order)
  left = (@depth.get(level) else 0) - order.quantity
  @total -= order.quantity
  if left > 0 {
    @depth[level] = left
  } else {
    _ = @depth.swap_remove(level)
    edit prices = if order.side == :buy { @buy_prices } else { @sell_prices }
    _ = prices.remove(order.price)
  }
}

// Puts the order on the book, in place of any that has its id.
pub fn Book.put(edit self, id: Str, order: Order) {
  claim if succeeds { @orders.get(id) == order }
  claim every other: Text {
    other == id or @orders.get(other) == (old @orders).get(other)
  }

  claim if fails { old @total + order.quantity > Int.max_value() }

  @remove(id)
  @total = @total.checked_add(order.quantity) else fail TooMuchWaiting {}
  @orders[id] = order
  level = level_of(order)
  @depth[level] = (@depth.get(level) else 0) + order.quantity
  edit prices = if order.side == :buy { @buy_prices } else { @sell_prices }
  _ = prices.add(order.price)
}

// Takes a traded quantity from the order. A fill for more than waits takes just what's there.
pub fn Book.fill(edit self, id: Str, quantity: Quantity) {
  claim if (old @orders).get(id) is some(was) and was.quantity > quantity {
    @orders.get(id) == Order { ..was, quantity: was.quantity - quantity }
  } else {
    not @orders.has(id)
  }

  claim every other: Text {
    other == id or @orders.get(other) == (old @orders).get(other)
  }

  order = @orders.get(id) else return
  if quantity >= order.quantity { return @remove(id) }

  level = level_of(order)
  @orders[id] = Order { ..order, quantity: order.quantity - quantity }
  @depth[level] = (@depth.get(level) else 0) - quantity
  @total -= quantity
}
