// Splits a run of party sizes into bands.
import ./money { Price }
import ./tour { Count }

pub data Band { first: Count, last: Count, price: Price }

// For each size from `smallest` up, the price of a band that starts there.
pub data StartingPrices { smallest: Count, prices: List<Price> } where not prices.is_empty()

fn StartingPrices.largest(self) -> Count { @smallest + (@prices.size - 1) }

fn StartingPrices.band(self, first: Count, last: Count) -> Band {
  Band { first, last, price: @prices[first - @smallest] }
}

// Each is above the one before, above `smallest` and at most `largest`.
pub fn are_breaks(breaks: [Int], smallest: Int, largest: Int) -> Bool {
  every index, size in breaks {
    smallest < size <= largest and (index == 0 or breaks[index - 1] < size)
  }
}

// One band starts at the smallest size, and one at each break.
pub fn StartingPrices.bands_at(self, breaks: [Int]) -> List<Band> {
  require are_breaks(breaks, @smallest, @largest())

  var bands = List<Band>(), first = @smallest
  for size in breaks {
    bands.push(@band(first, size - 1))
    first = size
  }

  bands.push(@band(first, @largest()))
  bands
}

// At most `limit` bands, which take the least money from one party of each size. A tie goes to
// fewer bands, and then to those that end soonest.
pub fn StartingPrices.cheapest_bands(self, limit: Count) -> List<Band> {
  // For each size, this is the best way to split the sizes from there up into at most `allowed`.
  var best = List.filled_by(@prices.size, index => @unsplit(@smallest + index)), allowed = 1
  while allowed < min(limit, @prices.size) {
    best = List.filled_by(@prices.size, index => @best_split(@smallest + index, best))
    allowed += 1
  }

  best[0].bands
}

// Bands from some size up to the largest, and the money that they take.
data Split { cents: i128, bands: List<Band> }

fn StartingPrices.unsplit(self, first: Count) -> Split {
  band = @band(first, @largest())
  Split { cents: band.cents_taken(), bands: [band] }
}

// The sizes from `first` up are either one band, or a band that's followed by one of `rests`.
fn StartingPrices.best_split(self, first: Count, rests: [Split]) -> Split {
  var best_last = @largest(), best_score = (@band(first, best_last).cents_taken(), 1)
  for last in first..@largest() {
    rest = rests[last + 1 - @smallest]
    score = (@band(first, last).cents_taken() + rest.cents, 1 + rest.bands.size)
    if score < best_score {
      best_last = last
      best_score = score
    }
  }

  if best_last == @largest() { return @unsplit(first) }

  rest = rests[best_last + 1 - @smallest]
  Split { cents: best_score.0, bands: [@band(first, best_last)] + rest.bands }
}

// What one party of each of the band's sizes pays, with no separate rooms.
fn Band.cents_taken(self) -> i128 {
  guests = (i128(@first) + @last) * (@last - @first + 1) / 2
  guests * @price.units
}
