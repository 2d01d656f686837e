// What each party on a price sheet costs, and the lowest price that covers it. Nothing is proved
// about the Python, so every party is costed and marked up, and none is inferred from another.
import ./bill { Bill }
import ./money { Money, Overflow, Price, times }
import ./old_pricing { OldPricing }
import ./people { Party }
import ./plan { Plan }
import ./quotes { PricedBelowCost }
import ./tour { Count, Tour }

// Both amounts are the whole group's.
pub type PartyCost {
  pub readonly party: Party,
  pub readonly group_cost: Price,
  pub readonly marked_up: Price,
}
  claim @marked_up >= @group_cost

fn PartyCost.new(tour: Tour, party: Party) -> PartyCost {
  group_cost = Bill.new(Plan.new(tour, party)).total
  marked_up = OldPricing.add_markup(group_cost, 1, tour.old_pricing.markup_percent)
  if marked_up < group_cost { fail PricedBelowCost { guests: party.guests } }

  PartyCost { party, group_cost, marked_up }
}

// Costs each size with each number of separate rooms, from none to all.
pub fn cost_every_party(tour: Tour, smallest: Count, largest: Count) -> List<PartyCost> {
  var costs = List<PartyCost>()
  for guests in smallest..=largest {
    for separate in 0..=guests { costs.push(PartyCost.new(tour, Party { guests, separate })) }
  }

  costs
}

// The lowest whole amount at which each party of `first` guests or more pays its marked-up cost.
pub fn lowest_price(costs: [PartyCost], first: Int, supplement: Price) -> Price {
  var cents = 0
  for cost in costs {
    party = cost.party
    left_to_pay = cost.marked_up.units - i128(supplement.units) * party.separate
    if party.guests >= first and left_to_pay > 0 {
      cents = max(cents, Int(left_to_pay).ceil_div(party.guests))
    }
  }

  times(1, cents.ceil_div(100))
}
