// Sets a party's real cost beside its old quote and its new one. Nothing is proved about the
// Python, so the new quote is checked here.
import ./bill { Bill }
import ./money { Money, Price, times }
import ./old_pricing { OldPricing }
import ./people { Party }
import ./plan { Plan }
import ./tour { Count, Tour }

// The prices are per traveler, and the margin is the whole group's.
pub type Quote {
  pub readonly guests: Count,
  pub readonly bill: Bill,
  pub readonly old_price: Price,
  pub readonly new_price: Price,
  pub readonly old_margin: Money,
}
  claim @new_price * @guests >= @bill.total
  claim @old_margin == @old_price * @guests - @bill.total

pub data PricedBelowCost { guests: Count }

pub fn Quote.new(tour: Tour, party: Party) -> Quote {
  claim if succeeds { result.guests == party.guests }
  claim if succeeds { result.bill == Bill.new(Plan.new(tour, party)) }

  // The prices are Python's own answers, for this tour and this party.
  claim if succeeds {
    OldPricing.quote(tour.old_pricing, party.guests) returned result.old_price
  }

  claim if succeeds {
    markup = tour.old_pricing.markup_percent
    OldPricing.add_markup(result.bill.total, party.guests, markup) returned result.new_price
  }

  guests = party.guests
  bill = Bill.new(Plan.new(tour, party))
  new_price = OldPricing.add_markup(bill.total, guests, tour.old_pricing.markup_percent)
  if times(new_price, guests) < bill.total { fail PricedBelowCost { guests } }

  old_price = OldPricing.quote(tour.old_pricing, guests)
  old_margin = times(old_price, guests) - bill.total
  Quote { guests, bill, old_price, new_price, old_margin }
}

pub fn Quote.was_a_loss(self) -> Bool {
  claim result == (@old_price * @guests < @bill.total)

  @old_margin < 0
}
