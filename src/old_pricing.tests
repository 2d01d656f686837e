// These tests call the real Python, in its sandbox.

test "the old quote is the same for every size" {
  terms = Terms { standard_size: 6, standard_cost: 6000, markup_percent: 12.5 }
  expect OldPricing.quote(terms, each(1, 6, 7)) == 1125
}

test "the markup rounds up to a whole price" {
  expect OldPricing.add_markup(200, 2, 10) == 110
  expect OldPricing.add_markup(200.01, 2, 10) == 111
  expect OldPricing.add_markup(0, 2, 10) == 0
}

test "no cent is lost on the way to Python" {
  expect OldPricing.add_markup(90_000_000_000_000_000.01, 1, 0) == 90_000_000_000_000_001
}

test "a price that doesn't fit is a failure" {
  expect OldPricing.add_markup(90_000_000_000_000_000, 1, 50) fails Overflow {}
}
