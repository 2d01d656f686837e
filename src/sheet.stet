// A price sheet: bands of party sizes, and a supplement for those who ask for a separate room.
import ./bands { Band, StartingPrices }
import ./money { Money, Price, plus, times }
import ./party_costs { PartyCost, cost_every_party, lowest_price }
import ./people { Party }
import ./supplement { single_supplement }
import ./tour { Count, Tour }

pub type Banding = at_most(Count) | starting_at(List<Int>)

// What a party pays, less its group cost.
pub data Margin { party: Party, amount: Money }

pub type Sheet {
  pub readonly bands: List<Band>,
  pub readonly supplement: Price,
  costs: List<PartyCost>,
}

pub fn Sheet.new(tour: Tour, smallest: Count, largest: Count, banding: Banding) -> Sheet {
  require smallest <= largest

  supplement = single_supplement(tour)
  costs = cost_every_party(tour, smallest, largest)
  var prices = List<Price>()
  for first in smallest..=largest { prices.push(lowest_price(costs, first, supplement)) }

  starting = StartingPrices { smallest, prices }
  bands = match banding {
    :at_most(limit) => starting.cheapest_bands(limit)
    :starting_at(breaks) => starting.bands_at(breaks)
  }

  Sheet { bands, supplement, costs }
}

// A tie goes to the smaller party, and then to fewer separate rooms.
pub fn Sheet.lowest_margin(self, band: Band) -> Margin {
  var margins = List<Margin>()
  for cost in @costs {
    party = cost.party
    if band.first <= party.guests <= band.last {
      paid = plus(times(band.price, party.guests), times(@supplement, party.separate))
      margins.push(Margin { party, amount: paid - cost.group_cost })
    }
  }

  margins.min_by(margin => (margin.amount, margin.party.guests, margin.party.separate))
    else panic("the band is on this sheet")
}
