// Calls the company's older Python module, legacy/tour_pricing.py. old_pricing.py answers the port.
import glue
import ./money { Overflow, Price }
import ./tour { Count }

pub type Percent = Decimal(2) where it >= 0

// What the older module is told about a tour.
pub data Terms { standard_size: Count, standard_cost: Price, markup_percent: Percent }

// Both operations return a price per traveler.
pub port OldPricing {
  // The old costing, and then the old markup.
  quote(terms: Terms, travelers: Count) readonly -> Price fails Overflow | glue.LibraryError

  // The old markup alone.
  add_markup(group_cost: Price, travelers: Count, percent: Percent) readonly -> Price
    fails Overflow | glue.LibraryError
}
