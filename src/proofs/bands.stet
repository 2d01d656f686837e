// Why the bands that are chosen take the least money, and hold each size once.
part of bands

spec fn StartingPrices.is_best(self, split: Split, first: Int, allowed: Int) -> Bool {
  @gives(split.bands, first)
    and split.bands.size <= allowed
    and split.cents == takings(split.bands, @free_from)
    and every other: List<Band> {
      if @allows(other, first) and other.size <= allowed {
        (takings(split.bands, @free_from), split.bands.size)
          <= (takings(other, @free_from), other.size)
      }
    }
}

spec fn StartingPrices.are_best(self, splits: [Split], allowed: Int) -> Bool {
  splits.size == @prices.size
    and every index, split in splits { @is_best(split, @smallest + index, allowed) }
}

// The takings and the number of bands, for one band and then the best split of what it leaves.
spec fn StartingPrices.score(self, first: Int, last: Int, rests: [Split]) -> (Int, Int) {
  cents = @cents_at(first) * places_sold(first, last, @free_from)
  rest = rests.get(last + 1 - @smallest) else return (cents, 1)
  (cents + rest.cents, 1 + rest.bands.size)
}

proof fn no_split_beats_its_score(
  starting: StartingPrices,
  bands: List<Band>,
  first: Int,
  rests: [Split],
  allowed: Int,
) {
  require starting.are_best(rests, allowed) and starting.smallest <= first
  require starting.allows(bands, first) and bands.size <= allowed + 1
  claim starting.score(first, bands[0].last, rests)
    <= (takings(bands, starting.free_from), bands.size)

  spec last = bands[0].last
  spec rest = bands.without(0)
  prove takings(bands, starting.free_from)
    >= starting.cents_at(first) * places_sold(first, last, starting.free_from)
      + takings(rest, starting.free_from)
  if bands.size > 1 {
    rest_is_split(bands, first, starting.smallest + starting.prices.size - 1)
    prove starting.is_best(rests[last + 1 - starting.smallest], last + 1, allowed)
  }
}

proof fn sum_of_sizes(first: Int, end: Int) {
  require 0 <= first <= end
  claim 2 * range_list(first, end).sum() == (first + end - 1) * (end - first)
  claim range_list(first, end).sum() >= 0
}

proof fn one_leader_for_each_size(first: Int, last: Int, free_from: FreeFrom?) {
  require 1 <= first <= last + 1
  claim places_sold(first, last, free_from) >= 0
  claim range_list(first, last + 1).sum() - places_sold(first, last, free_from)
    == if free_from is some(size) { max(last + 1 - max(size, first), 0) } else { 0 }

  if first <= last { one_leader_for_each_size(first, last - 1, free_from) }
}

proof fn rest_is_split(bands: [Band], first: Int, last: Int) {
  require is_split(bands, first, last) and bands.size > 1
  claim is_split(bands[1..], bands[0].last + 1, last)
}

pub proof fn each_size_is_in_one_band(bands: [Band], first: Int, last: Int, size: Int) {
  require is_split(bands, first, last)
  claim bands.count(band => band.holds(size)) == if first <= size <= last { 1 } else { 0 }

  if bands.size > 1 {
    each_size_is_in_one_band(bands[1..], bands[0].last + 1, last, size)
  }
}
