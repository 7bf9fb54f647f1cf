// Few ids and prices, so that steps often meet the same order or level.
type Id = a | b | c | d
type Tick = Int where -1 <= it <= 2
type Lots = Int where 1 <= it <= 5
type Step = put(Id, Side, Tick, Lots) | remove(Id) | fill(Id, Lots)

data Held { id: Id, side: Side, price: Int, quantity: Int }

test "a book agrees with a plain list of orders" (steps: List<Step>) {
  var book = Book.new(), model = List<Held>()
  for step in steps {
    match step {
      :put(id, side, price, quantity) => {
        book.put(id.name, Order { side, price, quantity })
        model.retain(held => held.id != id)
        model.push(Held { id, side, price, quantity })
      }
      :remove(id) => {
        book.remove(id.name)
        model.retain(held => held.id != id)
      }
      :fill(id, quantity) => {
        book.fill(id.name, quantity)
        for edit held in model {
          if held.id == id { held.quantity -= quantity }
        }

        model.retain(held => held.quantity > 0)
      }
    }

    expect book.total == model.sum(held => held.quantity)
    for side in Side.all {
      on_side = model.filter(held => held.side == side)
      prices = on_side.map(held => held.price)
      expect book.best(side) == if side == :buy { prices.max() } else { prices.min() }
      for price in -1..=2 {
        expect book.waiting(Level { side, price })
          == on_side.filter(held => held.price == price).sum(held => held.quantity)
      }
    }
  }
}

test "a total that can't be counted is refused" {
  var book = Book.new()
  book.put("a", Order { side: :buy, price: 1, quantity: Int.max_value() })
  book.put("a", Order { side: :buy, price: 2, quantity: Int.max_value() })
  expect book.put("b", Order { side: :sell, price: 3, quantity: 1 }) fails TooMuchWaiting {}
}
