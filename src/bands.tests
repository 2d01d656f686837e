fn spans(bands: [Band]) -> Text {
  bands.map(band => "{band.first}-{band.last} at {band.price.to_int(:down)}").join(", ")
}

test "a band starts at each break, even where the price stays the same" {
  starting = StartingPrices { smallest: 2, prices: [9, 7, 7, 7, 4] }
  expect spans(starting.bands_at([])) == "2-6 at 9"
  expect spans(starting.bands_at([3, 5, 6])) == "2-2 at 9, 3-4 at 7, 5-5 at 7, 6-6 at 4"
}

test "breaks rise from above the smallest size, up to the largest" {
  expect are_breaks([3, 6], 2, 6)
  expect not are_breaks(each([2, 4], [4, 7], [4, 4], [5, 4]), 2, 6)
}
