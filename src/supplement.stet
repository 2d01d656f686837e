// What a guest pays on top of the sheet's price, for a separate room on every night.
import ./money { Money, Overflow, Price }
import ./old_pricing { OldPricing }
import ./tour { Tour }

// Two guests who part give up one twin, so they share what that costs.
pub fn single_supplement(tour: Tour) -> Price {
  OldPricing.add_markup(cost_of_parting(tour), 2, tour.old_pricing.markup_percent)
}

// Two singles less one twin. A night when that's negative counts against the others.
fn cost_of_parting(tour: Tour) -> Price {
  var cents: i128 = 0
  for day in tour.days {
    lodging = day.lodging else continue
    cents += 2 * i128(lodging.single.units) - lodging.twin.units
  }

  Money.units(Int.of(max(cents, 0)) else fail Overflow {})
}
