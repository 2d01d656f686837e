import ./samples { druk_path }

fn costing(guests: Count, separate: Size, marked_up: Price) -> PartyCost {
  PartyCost { party: Party { guests, separate }, group_cost: 0, marked_up }
}

fn basis(costs: [PartyCost], supplement: Price = 0, free_from: FreeFrom? = none) -> PriceBasis {
  PriceBasis { costs, supplement, free_from }
}

test "each size is costed with every number of separate rooms" {
  costs = cost_every_party(druk_path(), 2, 3)
  expect costs.map(cost => (cost.party.guests, cost.party.separate))
    == [(2, 0), (2, 1), (2, 2), (3, 0), (3, 1), (3, 2), (3, 3)]
}

test "the markup is on the whole group's cost" {
  cost = PartyCost.new(druk_path(), Party { guests: 6 })
  expect cost.group_cost == 6538 and cost.marked_up == 7062
}

test "a markup may break even, but not fall a cent short" {
  OldPricing.add_markup.answer_next(6538)
  expect PartyCost.new(druk_path(), Party { guests: 6 }).marked_up == 6538

  OldPricing.add_markup.answer_next(6537.99)
  expect PartyCost.new(druk_path(), Party { guests: 6 }) fails PricedBelowCost { guests: 6 }
}

test "a price is rounded up to a whole amount" {
  expect basis([costing(3, 0, 300)]).lowest_price(3) == 100
  expect basis([costing(3, 0, 300.01)]).lowest_price(3) == 101
  expect basis([costing(3, 0, 0)]).lowest_price(3) == 0
}

test "only those who asked for a room bring in the supplement" {
  costs = [costing(2, 0, 200), costing(2, 1, 260), costing(2, 2, 260)]
  expect basis(costs, supplement: 30).lowest_price(2) == 115
  expect basis(costs, supplement: 500).lowest_price(2) == 100
}

test "a price covers larger parties, and not smaller ones" {
  costs = [costing(1, 0, 500), costing(2, 0, 200), costing(3, 0, 330)]
  expect basis(costs).lowest_price(2) == 110
}

test "a price that doesn't fit is a failure" {
  expect basis([costing(1, 0, Money.units(Int.max_value()))]).lowest_price(1) fails Overflow {}
}

test "those who pay cover a free leader's place, even in a band of smaller parties" {
  costs = [costing(3, 0, 300), costing(4, 0, 360)]
  expect basis(costs).lowest_price(3) == 100
  expect basis(costs, free_from: 4).lowest_price(each(3, 4)) == 120
  expect basis(costs, free_from: 3).lowest_price(3) == 150
}

test "a free leader with a separate room brings in the supplement" {
  expect basis([costing(2, 2, 260)], supplement: 30, free_from: 2).lowest_price(2) == 200
}
