// Exact amounts, all in the one currency that the tour file uses.

pub type Money = Decimal(2)
pub type Price = Money where it >= 0

// A total doesn't fit in 64 bits. The tour file's numbers have no upper limits of their own.
pub data Overflow {}

pub fn plus(a: Price, b: Price) -> Price {
  claim fails == (a.units + b.units > Int.max_value())
  claim if succeeds { result == a + b }

  a.checked_add(b) else fail Overflow {}
}

pub fn times(price: Price, quantity: Int) -> Price {
  require quantity >= 0
  claim fails == (price.units * quantity > Int.max_value())
  claim if succeeds { result == price * quantity }

  Money.units(price.units.checked_mul(quantity) else fail Overflow {})
}

// The lowest amount with no cents that's at least that many cents.
pub fn rounded_up_to_whole(cents: Int) -> Price {
  require cents >= 0

  one: Price = 1
  times(one, cents.ceil_div(one.units))
}

pub fn shown(amount: Money) -> Text { amount.text().with_commas() }

// A share is rounded only to be shown, and nothing is worked out from it.
pub fn shown_share(total: Price, shares: Int) -> Text {
  require shares >= 1

  shown(total.div(shares, :half_up))
}

expect shown_share(200, 3) == "66.67"
expect shown(-123_456.5) == "-123,456.50"
expect plus(0.1, 0.2) == 0.3
expect plus(90_000_000_000_000_000, 90_000_000_000_000_000) fails Overflow {}
expect rounded_up_to_whole(200) == 2
expect rounded_up_to_whole(201) == 3
expect times(19.99, 3) == 59.97
expect times(90_000_000_000_000_000, 2) fails Overflow {}
