// What a guest pays on top of the sheet's price, for a separate room on every night.
import ./money { Money, Overflow, Price }
import ./old_pricing { OldPricing }
import ./tour { Tour }

// Two guests who part give up one twin, so they share what that costs.
pub fn single_supplement(tour: Tour) -> Price {
  claim if succeeds {
    OldPricing.add_markup(cost_of_parting(tour), 2, tour.old_pricing.markup_percent) returned result
  }

  OldPricing.add_markup(cost_of_parting(tour), 2, tour.old_pricing.markup_percent)
}

// Two singles less one twin. A night when that's negative counts against the others.
fn cost_of_parting(tour: Tour) -> Price {
  claim if succeeds {
    result.units == max(0, tour.days.sum(day => match day.lodging {
      some(lodging) => lodging.single.units + lodging.single.units - lodging.twin.units
      none => 0
    }))
  }

  var cents: i128 = 0
  for day in tour.days {
    lodging = day.lodging else continue
    cents += 2 * i128(lodging.single.units) - lodging.twin.units
  }

  Money.units(Int.of(max(cents, 0)) else fail Overflow {})
}
