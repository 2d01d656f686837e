import ./old_pricing { Terms }
import ./samples { druk_path }

test "the two costings agree on the standard group" {
  quote = Quote.new(druk_path(), Party { guests: 6 })
  expect quote.old_price == 1177 and quote.new_price == 1177 and not quote.was_a_loss()
}

test "a seventh guest turned the profit into a loss" {
  quote = Quote.new(druk_path(), Party { guests: 7 })
  expect quote.bill.total == 8256 and quote.old_margin == -17 and quote.was_a_loss()
  expect quote.old_price == 1177 and quote.new_price == 1274
}

test "breaking even isn't a loss" {
  cost = Quote.new(druk_path(), Party { guests: 1 }).bill.total
  old_pricing = Terms { standard_size: 1, standard_cost: cost, markup_percent: 0 }
  quote = Quote.new(Tour { ..druk_path(), old_pricing }, Party { guests: 1 })
  expect quote.old_margin == 0 and not quote.was_a_loss()
}

test "one cent short is a loss" {
  OldPricing.quote.answer_next(Bill.new(Plan.new(druk_path(), Party { guests: 1 })).total - 0.01)
  quote = Quote.new(druk_path(), Party { guests: 1 })
  expect quote.old_margin == -0.01 and quote.was_a_loss()
}

test "a markup that falls short of the cost is refused" {
  OldPricing.add_markup.answer_next(1179.42)
  expect Quote.new(druk_path(), Party { guests: 7 }) fails PricedBelowCost { guests: 7 }
}
