import ./bill { Resource }
import ./jumps
import ./model/costing
import ./model/sketch { Few, Sketch }
import ./model/sketch_file { file_of }
import ./old_pricing { Terms }
import ./samples { druk_path }
import ./tour_file

test "the two costings agree on the standard group" {
  quote = Quote.new(druk_path(), Party { guests: 6 })
  expect quote.old_price == 1177 and quote.new_price == 1177 and not quote.was_a_loss()
}

test "a seventh guest turned the profit into a loss" {
  quote = Quote.new(druk_path(), Party { guests: 7 })
  expect quote.bill.total == 8256 and quote.old_margin == -17 and quote.was_a_loss()
  expect quote.old_price == 1177 and quote.new_price == 1274
}

test "breaking even isn't a loss" {
  cost = Quote.new(druk_path(), Party { guests: 1 }).bill.total
  old_pricing = Terms { standard_size: 1, standard_cost: cost, markup_percent: 0 }
  quote = Quote.new(Tour { ..druk_path(), old_pricing }, Party { guests: 1 })
  expect quote.old_margin == 0 and not quote.was_a_loss()
}

test "one cent short is a loss" {
  OldPricing.quote.answer_next(Bill.new(Plan.new(druk_path(), Party { guests: 1 })).total - 0.01)
  quote = Quote.new(druk_path(), Party { guests: 1 })
  expect quote.old_margin == -0.01 and quote.was_a_loss()
}

test "a markup that falls short of the cost is refused" {
  OldPricing.add_markup.answer_next(1179.42)
  expect Quote.new(druk_path(), Party { guests: 7 }) fails PricedBelowCost { guests: 7 }
}

test "costs, quotes, losses and jumps match the model" (sketch: Sketch, asked: Few?) {
  tour = tour_file.parse(file_of(sketch))
  separate: Size = asked else 0
  old_price = costing.old_quote(sketch)
  for guests in 1..=20 {
    quote = Quote.new(tour, Party { guests, separate })
    costs = costing.costs(sketch, guests, separate)
    expect Resource.all.map(resource => quote.bill.cost_of(resource).units) == costs
    expect quote.bill.total.units == costs.sum()
    expect quote.old_price.units == old_price
    expect quote.new_price.units == costing.new_quote(sketch, guests, separate)
    expect quote.was_a_loss() == (old_price * guests < costs.sum())

    next_costs = costing.costs(sketch, guests + 1, separate)
    rises =
      List.filled_by(costs.size, index => next_costs[index] * guests - costs[index] * (guests + 1))
    causes = jumps.causes(quote, Quote.new(tour, Party { guests: guests + 1, separate }))
    expected: List<Int> = if rises.sum() > 0 {
      rises.filter(rise => rise > 0).sorted().reversed()
    } else {
      []
    }

    expect causes.map(resource => rises[Int(resource)]) == expected
  }
}
