// Splits a run of party sizes into bands.
import ./free_place { FreeFrom, places_paid }
import ./money { Price }
import ./tour { Count }

part proofs/bands

pub data Band { first: Count, last: Count, price: Price }

pub spec fn Band.holds(self, size: Int) -> Bool { @first <= size <= @last }

// For each size from `smallest` up, the price of a band that starts there. `free_from` is here
// because a free leader brings in nothing, which can change which bands take the least money.
pub data StartingPrices { smallest: Count, prices: List<Price>, free_from: FreeFrom? }
  where not prices.is_empty()

fn StartingPrices.largest(self) -> Count { @smallest + (@prices.size - 1) }

fn StartingPrices.band(self, first: Count, last: Count) -> Band {
  Band { first, last, price: @prices[first - @smallest] }
}

// Each band starts where the one before it ends, and together they run from `first` to `last`.
pub spec fn is_split(bands: [Band], first: Int, last: Int) -> Bool {
  bands.size >= 1
    and bands[0].first == first
    and bands[bands.size - 1].last == last
    and (every band in bands { first <= band.first <= band.last <= last })
    and every index in 1..bands.size { bands[index].first == bands[index - 1].last + 1 }
}

// How many places are paid for by one party of each size from `first` to `last`.
pub spec fn places_sold(first: Int, last: Int, free_from: FreeFrom?) -> Int {
  range_list(first, last + 1).sum(size => places_paid(size, free_from))
}

// What one party of each size pays, with no separate rooms.
pub spec fn takings(bands: [Band], free_from: FreeFrom?) -> Int {
  bands.sum(band => band.price.units * places_sold(band.first, band.last, free_from))
}

pub spec fn StartingPrices.cents_at(self, size: Int) -> Int {
  price = @prices.get(size - @smallest) else return 0
  price.units
}

// The bands hold the sizes from `first` up, each at its starting price.
pub spec fn StartingPrices.gives(self, bands: [Band], first: Int) -> Bool {
  is_split(bands, first, @smallest + @prices.size - 1)
    and every band in bands { band.price.units == @cents_at(band.first) }
}

// The same, at those prices or higher ones.
pub spec fn StartingPrices.allows(self, bands: [Band], first: Int) -> Bool {
  is_split(bands, first, @smallest + @prices.size - 1)
    and every band in bands { band.price.units >= @cents_at(band.first) }
}

// Each is above the one before, above `smallest` and at most `largest`.
pub fn are_breaks(breaks: [Int], smallest: Int, largest: Int) -> Bool {
  every index, size in breaks {
    smallest < size <= largest and (index == 0 or breaks[index - 1] < size)
  }
}

// One band starts at the smallest size, and one at each break.
pub fn StartingPrices.bands_at(self, breaks: [Int]) -> List<Band> {
  require are_breaks(breaks, @smallest, @largest())
  claim @gives(result, @smallest)
  claim result.size == breaks.size + 1
  claim every index, size in breaks { result[index + 1].first == size }

  var bands = List<Band>(), first = @smallest
  for index, size in breaks {
    invariant first == if index == 0 { @smallest } else { breaks[index - 1] }

    bands.push(@band(first, size - 1))
    first = size
  }

  bands.push(@band(first, @largest()))
  bands
}

// At most `limit` bands, which take the least money from one party of each size. A tie goes to
// fewer bands, and then to those that end soonest.
pub fn StartingPrices.cheapest_bands(self, limit: Count) -> List<Band> {
  claim @gives(result, @smallest) and result.size <= limit
  claim every other: List<Band> {
    if @allows(other, @smallest) and other.size <= limit {
      (takings(result, @free_from), result.size) <= (takings(other, @free_from), other.size)
    }
  }

  // For each size, this is the best way to split the sizes from there up into at most `allowed`.
  var best = List.filled_by(@prices.size, index => @unsplit(@smallest + index)), allowed = 1
  while allowed < min(limit, @prices.size) {
    invariant @are_best(best, allowed)

    best = List.filled_by(@prices.size, index => @best_split(@smallest + index, best, allowed))
    allowed += 1
  }

  // The loop can stop short of a high limit, since there can't be more bands than sizes.
  prove every other: List<Band> {
    if @allows(other, @smallest) { other.size <= @prices.size }
  }

  best[0].bands
}

// Bands from some size up to the largest, and the money that they take.
data Split { cents: i128, bands: List<Band> }

fn StartingPrices.unsplit(self, first: Count) -> Split {
  require @smallest <= first <= @largest()
  claim @is_best(result, first, 1)

  band = @band(first, @largest())
  Split { cents: band.cents_taken(@free_from), bands: [band] }
}

// The sizes from `first` up are either one band, or a band that's followed by one of `rests`.
// Those have at most `allowed` bands each.
fn StartingPrices.best_split(self, first: Count, rests: [Split], allowed: Int) -> Split {
  require @smallest <= first <= @largest()
  proved require allowed >= 1 and @are_best(rests, allowed)
  claim @is_best(result, first, allowed + 1)

  var best_last = @largest(), best_score = (@band(first, best_last).cents_taken(@free_from), 1)
  for last in first..@largest() {
    invariant first <= best_last <= @largest()
    invariant best_score == @score(first, best_last, rests)
    invariant best_score <= @score(first, @largest(), rests)
    invariant every tried in first..last { best_score <= @score(first, tried, rests) }

    rest = rests[last + 1 - @smallest]
    score = (@band(first, last).cents_taken(@free_from) + rest.cents, 1 + rest.bands.size)
    if score < best_score {
      best_last = last
      best_score = score
    }
  }

  prove every other: List<Band> {
    if @allows(other, first) and other.size <= allowed + 1 {
      best_score <= (takings(other, @free_from), other.size)
    }
  } by {
    no_split_beats_its_score(self, other, first, rests, allowed)
  }

  if best_last == @largest() { return @unsplit(first) }

  rest = rests[best_last + 1 - @smallest]
  Split { cents: best_score.0, bands: [@band(first, best_last)] + rest.bands }
}

// What one party of each of the band's sizes pays, with no separate rooms.
fn Band.cents_taken(self, free_from: FreeFrom?) -> i128 {
  require @first <= @last
  claim result == @price.units * places_sold(@first, @last, free_from)

  proof sum_of_sizes(@first, @last + 1)
  proof one_leader_for_each_size(@first, @last, free_from)
  (@guests_in_all() - @free_leaders(free_from)) * @price.units
}

// Adds up the band's sizes with no loop, as their number times their average.
fn Band.guests_in_all(self) -> i128 { (i128(@first) + @last) * (@last - @first + 1) / 2 }

// There's one for each of the band's sizes from `free_from` up.
fn Band.free_leaders(self, free_from: FreeFrom?) -> Int {
  size = free_from else return 0
  if size <= @last { @last - max(size, @first) + 1 } else { 0 }
}
