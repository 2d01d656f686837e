// What each party on a price sheet costs, and the lowest price that covers it. Nothing is proved
// about the Python, so every party is costed and marked up, and none is inferred from another.
import ./bill { Bill }
import ./free_place { FreeFrom, paying_guests, places_paid }
import ./money { Money, Overflow, Price, rounded_up_to_whole }
import ./old_pricing { OldPricing }
import ./people { Party }
import ./plan { Plan }
import ./quotes { PricedBelowCost }
import ./tour { Count, Tour }

// Both amounts are the whole group's.
pub type PartyCost {
  pub readonly party: Party,
  pub readonly group_cost: Price,
  pub readonly marked_up: Price,
}
  claim @marked_up >= @group_cost

fn PartyCost.new(tour: Tour, party: Party) -> PartyCost {
  claim if succeeds { result.party == party }
  claim if succeeds { result.group_cost == Bill.new(Plan.new(tour, party)).total }
  claim if succeeds {
    markup = tour.old_pricing.markup_percent
    OldPricing.add_markup(result.group_cost, 1, markup) returned result.marked_up
  }

  group_cost = Bill.new(Plan.new(tour, party)).total
  marked_up = OldPricing.add_markup(group_cost, 1, tour.old_pricing.markup_percent)
  if marked_up < group_cost { fail PricedBelowCost { guests: party.guests } }

  PartyCost { party, group_cost, marked_up }
}

// The group cost is the one that `itemize` shows.
pub spec fn PartyCost.is_billed_for(self, tour: Tour) -> Bool {
  Plan.new(tour, @party) returns plan and Bill.new(plan) returns bill and bill.total == @group_cost
}

pub spec fn has_every_party(costs: [PartyCost], smallest: Int, largest: Int) -> Bool {
  every party: Party {
    (any cost in costs { cost.party == party })
      == (smallest <= party.guests <= largest and party.separate <= party.guests)
  }
}

// Costs each size with each number of separate rooms, from none to all.
pub fn cost_every_party(tour: Tour, smallest: Count, largest: Count) -> List<PartyCost> {
  claim if succeeds { has_every_party(result, smallest, largest) }
  claim if succeeds {
    every cost in result { cost.is_billed_for(tour) }
  }

  claim if succeeds {
    markup = tour.old_pricing.markup_percent
    every cost in result {
      OldPricing.add_markup(cost.group_cost, 1, markup) returned cost.marked_up
    }
  }

  var costs = List<PartyCost>()
  for guests in smallest..=largest {
    for separate in 0..=guests {
      invariant every party: Party {
        (any cost in costs { cost.party == party })
          == if party.guests == guests {
            party.separate < separate
          } else {
            smallest <= party.guests < guests and party.separate <= party.guests
          }
      }

      costs.push(PartyCost.new(tour, Party { guests, separate }))
    }
  }

  costs
}

// All that a sheet's prices are worked out from: what its parties cost, what a separate room brings
// in, and which leaders bring in nothing for their place.
pub data PriceBasis { costs: List<PartyCost>, supplement: Price, free_from: FreeFrom? }

pub spec fn PriceBasis.cents_paid(self, party: Party, price: Price) -> Int {
  price.units * places_paid(party.guests, @free_from) + @supplement.units * party.separate
}

// It's a whole amount, at which each party of `first` guests or more pays its marked-up cost.
pub spec fn PriceBasis.is_enough(self, price: Price, first: Int) -> Bool {
  price.units % 100 == 0 and every cost in @costs {
    if cost.party.guests >= first { @cents_paid(cost.party, price) >= cost.marked_up.units }
  }
}

pub spec fn PriceBasis.is_lowest(self, price: Price, first: Int) -> Bool {
  @is_enough(price, first) and every other: Price {
    if @is_enough(other, first) { price <= other }
  }
}

// The price of a band that starts at `first`.
pub fn PriceBasis.lowest_price(self, first: Int) -> Price {
  claim if succeeds { @is_lowest(result, first) }

  var cents = 0
  for index, cost in @costs {
    invariant every other: Price {
      (other.units >= cents) == every seen in @costs[..index] {
        if seen.party.guests >= first { @cents_paid(seen.party, other) >= seen.marked_up.units }
      }
    }

    party = cost.party
    left_to_pay = cost.marked_up.units - i128(@supplement.units) * party.separate
    if party.guests >= first and left_to_pay > 0 {
      cents = max(cents, Int(left_to_pay).ceil_div(paying_guests(party.guests, @free_from)))
    }
  }

  rounded_up_to_whole(cents)
}
