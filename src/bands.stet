// Splits a run of party sizes into bands.
import ./money { Price }
import ./tour { Count }

pub data Band { first: Count, last: Count, price: Price }

// For each size from `smallest` up, the price of a band that starts there.
pub data StartingPrices { smallest: Count, prices: List<Price> } where not prices.is_empty()

fn StartingPrices.largest(self) -> Count { @smallest + (@prices.size - 1) }

fn StartingPrices.band(self, first: Count, last: Count) -> Band {
  Band { first, last, price: @prices[first - @smallest] }
}

// Each is above the one before, above `smallest` and at most `largest`.
pub fn are_breaks(breaks: [Int], smallest: Int, largest: Int) -> Bool {
  every index, size in breaks {
    smallest < size <= largest and (index == 0 or breaks[index - 1] < size)
  }
}

// One band starts at the smallest size, and one at each break.
pub fn StartingPrices.bands_at(self, breaks: [Int]) -> List<Band> {
  require are_breaks(breaks, @smallest, @largest())

  var bands = List<Band>(), first = @smallest
  for size in breaks {
    bands.push(@band(first, size - 1))
    first = size
  }

  bands.push(@band(first, @largest()))
  bands
}
