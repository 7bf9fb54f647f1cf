// The words that every other module shares.

pub type Side = buy | sell

// A price in whole ticks. It may be negative, as a spread's can be. With 18 digits at most, the
// distance between any two prices fits in an Int.
pub type Price = Int where -max_price <= it <= max_price
pub const max_price = 999_999_999_999_999_999

pub type Quantity = Int where it >= 1

pub data Order { side: Side, price: Price, quantity: Quantity }

// From `low` to `high`, including both.
pub data PriceRange { low: Price, high: Price } where low <= high

pub fn PriceRange.has(self, price: Int) -> Bool { @low <= price <= @high }

pub fn PriceRange.ticks(self) -> Int { @high - @low + 1 }

pub fn PriceRange.overlap(self, other: PriceRange) -> PriceRange? {
  (low, high) = (max(@low, other.low), min(@high, other.high))
  if low <= high { PriceRange { low, high } } else { none }
}

pub fn PriceRange.text(self) -> Text {
  if @low == @high { "{@low}" } else { "{@low} to {@high}" }
}
