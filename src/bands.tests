import ./model/sketch { Few }
import ./model/splits { cheapest_split }
import ./money { Money }

fn spans(bands: [Band]) -> Text {
  bands.map(band => "{band.first}-{band.last} at {band.price.to_int(:down)}").join(", ")
}

// These have no free place.
fn from_size(smallest: Count, prices: [Price]) -> StartingPrices {
  StartingPrices { smallest, prices, free_from: none }
}

test "a band starts at each break, even where the price stays the same" {
  starting = from_size(2, [9, 7, 7, 7, 4])
  expect spans(starting.bands_at([])) == "2-6 at 9"
  expect spans(starting.bands_at([3, 5, 6])) == "2-2 at 9, 3-4 at 7, 5-5 at 7, 6-6 at 4"
}

test "breaks rise from above the smallest size, up to the largest" {
  expect are_breaks([3, 6], 2, 6)
  expect not are_breaks(each([2, 4], [4, 7], [4, 4], [5, 4]), 2, 6)
}

test "the bands take the least money from one party of each size" {
  starting = from_size(1, [10, 6, 5, 2])
  expect spans(starting.cheapest_bands(1)) == "1-4 at 10"
  expect spans(starting.cheapest_bands(2)) == "1-1 at 10, 2-4 at 6"
  expect spans(starting.cheapest_bands(3)) == "1-1 at 10, 2-3 at 6, 4-4 at 2"
}

test "a band that saves nothing is left out, however many are allowed" {
  starting = from_size(2, [9, 7, 7, 7, 4])
  expect spans(starting.cheapest_bands(each(3, 4, 5, Int.max_value())))
    == "2-2 at 9, 3-5 at 7, 6-6 at 4"
}

test "of equal sheets, the one whose bands end soonest is chosen" {
  // A break at 2 saves 3 x 5, and one at 3 saves 5 x 3.
  expect spans(from_size(1, [10, 7, 5]).cheapest_bands(2)) == "1-1 at 10, 2-3 at 7"

  // The first bands are the same. Then a break at 3 saves 4 x 7, and one at 4 saves 7 x 4.
  expect spans(from_size(1, [99, 10, 6, 3]).cheapest_bands(3)) == "1-1 at 99, 2-2 at 10, 3-4 at 6"
}

test "bands whose takings don't fit in a price just lose" {
  starting = from_size(1, [90_000_000_000_000_000, 1, 1])
  expect starting.cheapest_bands(2).map(band => band.last) == [1, 3]
}

test "a free place brings in nothing, so it can change which bands take the least" {
  // A break at 2 saves 5 x 5, and one at 3 saves 9 x 3. A free place makes those 5 x 4 and 9 x 2.
  var starting = from_size(1, [20, 15, 11])
  expect spans(starting.cheapest_bands(2)) == "1-2 at 20, 3-3 at 11"

  starting.free_from = 3
  expect spans(starting.cheapest_bands(2)) == "1-1 at 20, 2-3 at 15"
}

test "a band loses one place for each of its sizes with a free leader" {
  band = Band { first: 4, last: 6, price: 1 }
  expect band.cents_taken(each(none, 7)) == 1500
  expect band.cents_taken(6) == 1400
  expect band.cents_taken(5) == 1300
  expect band.cents_taken(each(2, 4)) == 1200
}

// Real prices seldom tie, so these are a few cents each.
test "ties between bands are settled as in the model" (
  drawn: [Few; 7],
  smallest: Few,
  limit: Few,
  offered: Few,
) {
  free_from: Int? = each(none, smallest + offered)
  cents = drawn.sorted().reversed()
  largest = smallest + cents.size - 1
  prices = Map.of_pairs(List.filled_by(cents.size, index => (smallest + index, Int(cents[index]))))
  starting = StartingPrices { smallest, prices: cents.map(price => Money.units(price)), free_from }
  expect starting.cheapest_bands(limit).map(band => band.first)
    == cheapest_split(smallest, largest, limit, prices, free_from)
}
