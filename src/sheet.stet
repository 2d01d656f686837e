// A price sheet: bands of party sizes, and a supplement for those who ask for a separate room.
import ./bands { Band, StartingPrices, each_size_is_in_one_band, is_split, takings }
import ./bill { Bill }
import ./free_place { FreeFrom, paying_guests }
import ./money { Money, Price, plus, times }
import ./old_pricing { OldPricing }
import ./party_costs { PartyCost, PriceBasis, cost_every_party, has_every_party }
import ./people { Party }
import ./plan { Plan }
import ./supplement { single_supplement }
import ./tour { Count, Tour }

pub type Banding = at_most(Count) | starting_at(List<Int>)

// What a party pays, less its group cost.
pub data Margin { party: Party, amount: Money }

pub type Sheet { pub readonly bands: List<Band>, pub readonly basis: PriceBasis }
  claim every band in @bands { @basis.is_lowest(band.price, band.first) }

pub fn Sheet.new(
  tour: Tour,
  smallest: Count,
  largest: Count,
  banding: Banding,
  free_from: FreeFrom?,
) -> Sheet {
  require smallest <= largest

  // Every party is on the sheet, with Python's own markup of its own bill.
  claim if succeeds { has_every_party(result.basis.costs, smallest, largest) }
  claim if succeeds {
    every cost in result.basis.costs { cost.is_billed_for(tour) }
  }

  claim if succeeds {
    markup = tour.old_pricing.markup_percent
    every cost in result.basis.costs {
      OldPricing.add_markup(cost.group_cost, 1, markup) returned cost.marked_up
    }
  }

  claim if succeeds { single_supplement(tour) returned result.basis.supplement }
  claim if succeeds { result.basis.free_from == free_from }

  // No party is a loss, even with a free leader.
  claim if succeeds {
    every party: Party {
      every band in result.bands {
        if band.holds(party.guests) and party.separate <= party.guests {
          Plan.new(tour, party) returns plan
            and Bill.new(plan) returns bill
            and result.basis.cents_paid(party, band.price) >= bill.total.units
        }
      }
    }
  }

  claim if succeeds { is_split(result.bands, smallest, largest) }
  claim if succeeds {
    every size: Int {
      result.bands.count(band => band.holds(size))
        == if smallest <= size <= largest { 1 } else { 0 }
    }
  }

  claim if succeeds and banding is :starting_at(breaks) {
    result.bands.size == breaks.size + 1
      and every index, size in breaks { result.bands[index + 1].first == size }
  }

  // No other bands with prices that are high enough take less, or as much with fewer bands.
  claim if succeeds and banding is :at_most(limit) {
    result.bands.size <= limit and every other: List<Band> {
      if is_split(other, smallest, largest) and other.size <= limit and result.would_cover(other) {
        (takings(result.bands, free_from), result.bands.size)
          <= (takings(other, free_from), other.size)
      }
    }
  }

  supplement = single_supplement(tour)
  basis = PriceBasis { costs: cost_every_party(tour, smallest, largest), supplement, free_from }
  var prices = List<Price>()
  for first in smallest..=largest {
    invariant prices.size == first - smallest
    invariant every index, price in prices { basis.is_lowest(price, smallest + index) }

    prices.push(basis.lowest_price(first))
  }

  starting = StartingPrices { smallest, prices, free_from }
  bands = match banding {
    :at_most(limit) => starting.cheapest_bands(limit)
    :starting_at(breaks) => starting.bands_at(breaks)
  }

  prove every size: Int {
    bands.count(band => band.holds(size)) == if smallest <= size <= largest { 1 } else { 0 }
  } by {
    each_size_is_in_one_band(bands, smallest, largest, size)
  }

  Sheet { bands, basis }
}

spec fn Sheet.would_cover(self, bands: [Band]) -> Bool {
  every band in bands { @basis.is_enough(band.price, band.first) }
}

pub proof fn prices_never_rise(sheet: Sheet, band: Band, later: Band) {
  require sheet.bands.has(band) and sheet.bands.has(later) and band.first <= later.first
  claim later.price <= band.price

  // The earlier price covers the later band's parties too, and the later is the lowest that does.
  prove sheet.basis.is_enough(band.price, later.first)
}

spec fn Sheet.margin_cents(self, band: Band, cost: PartyCost) -> Int {
  @basis.cents_paid(cost.party, band.price) - cost.group_cost.units
}

// A tie goes to the smaller party, and then to fewer separate rooms.
pub fn Sheet.lowest_margin(self, band: Band) -> Margin {
  claim if succeeds {
    band.holds(result.party.guests) and any cost in @basis.costs {
      cost.party == result.party and result.amount.units == @margin_cents(band, cost)
    }
  }

  claim if succeeds {
    every cost in @basis.costs {
      if band.holds(cost.party.guests) {
        (result.amount.units, result.party.guests, result.party.separate)
          <= (@margin_cents(band, cost), cost.party.guests, cost.party.separate)
      }
    }
  }

  var margins = List<Margin>()
  for index, cost in @basis.costs {
    invariant every seen in @basis.costs[..index] {
      if band.holds(seen.party.guests) {
        any margin in margins {
          margin.party == seen.party and margin.amount.units == @margin_cents(band, seen)
        }
      }
    }

    party = cost.party
    if band.first <= party.guests <= band.last {
      places = paying_guests(party.guests, @basis.free_from)
      paid = plus(times(band.price, places), times(@basis.supplement, party.separate))
      margins.push(Margin { party, amount: paid - cost.group_cost })
    }
  }

  margins.min_by(margin => (margin.amount, margin.party.guests, margin.party.separate))
    else panic("the band is on this sheet")
}
