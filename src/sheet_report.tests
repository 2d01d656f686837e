// What `sheet` prints, through the real main.
import server/scenarios
import ./model/sheet as sheet_model { price_sheet }
import ./model/sketch { Few, Sketch }
import ./model/sketch_file { file_of }
import ./running { printed, run_on, words_printed }
import ./samples { druk_path_json }

const haa_weekend = `
  {
    "name": "Haa weekend",
    "old_pricing": {"standard_size": 4, "standard_cost": 800, "markup_percent": 12.5},
    "guides": {"guests_each": 6, "per_day": 40},
    "vehicles": [{"name": "van", "seats": 7, "per_drive": 80.5, "driver_per_day": 20}],
    "nightly_fees": [{"name": "development fee", "amount": 100, "per": "guest"}],
    "lodgings": [
      {"name": "hotel", "twin": 80.25, "single": 60.1, "staff_room": 15, "staff_beds": 2},
      {"name": "farmhouse", "twin": 50, "single": 20, "staff_room": 8, "staff_beds": 3}
    ],
    "days": [
      {"title": "To Haa", "drive": true, "night": "hotel"},
      {"title": "Valley walk", "night": "farmhouse"},
      {"title": "To Paro", "drive": true}
    ]
  }
  `

const day_trip = `
  {
    "name": "Punakha day trip",
    "old_pricing": {"standard_size": 4, "standard_cost": 100, "markup_percent": 0},
    "guides": {"guests_each": 10, "per_day": 30},
    "vehicles": [{"name": "van", "seats": 12, "per_drive": 50, "driver_per_day": 20}],
    "nightly_fees": [],
    "days": [{"title": "Punakha Dzong", "drive": true}]
  }
  `

const temple_stay = `
  {
    "name": "Temple stay",
    "old_pricing": {"standard_size": 4, "standard_cost": 300, "markup_percent": 0},
    "guides": {"guests_each": 10, "per_day": 45},
    "nightly_fees": [{"name": "offering", "amount": 15.75, "per": "guest"}],
    "lodgings": [
      {"name": "guesthouse", "twin": 50, "single": 45, "staff_room": 10, "staff_beds": 2}
    ],
    "days": [{"title": "Walk up", "night": "guesthouse"}, {"title": "Walk down"}]
  }
  `

test "sizes 1 to 16 get four bands by default" with scenarios {
  sheet = """
    Druk Path trek

    Guests     Price  Lowest margin
         1  2,546.00         189.00  1 guest, 0 separate
       2-4  1,700.00         263.00  2 guests, 1 separate
      5-10  1,274.00         502.00  5 guests, 0 separate
     11-16  1,205.00       1,149.00  11 guests, 0 separate

    Single supplement: 130.00
    """
  expect run_on(druk_path_json, "sheet tour") == printed(sheet)
}

test "no more bands are used than lower the takings" with scenarios {
  sheet = """
    Druk Path trek

    Guests     Price  Lowest margin
       5-7  1,274.00         502.00  5 guests, 0 separate
       8-9  1,253.00         839.00  9 guests, 0 separate
        10  1,223.00         924.00  10 guests, 1 separate
        11  1,189.00         973.00  11 guests, 0 separate
        12  1,169.00       1,054.00  12 guests, 1 separate

    Single supplement: 130.00
    """
  expect run_on(druk_path_json, "sheet tour --from 5 --to 12 --bands 20") == printed(sheet)
}

test "a night with cheap singles lowers the supplement" with scenarios {
  sheet = """
    Haa weekend

    Guests   Price  Lowest margin
         2  512.00         116.80  2 guests, 1 separate
         3  441.00         148.65  3 guests, 0 separate
       4-8  418.00         234.55  4 guests, 1 separate

    Single supplement: 17.00
    """
  expect run_on(haa_weekend, "sheet tour --from 2 --to 8 --bands 3") == printed(sheet)
}

test "a supplement of 0 is still printed" with scenarios {
  sheet = """
    Haa weekend

    Guests   Price  Lowest margin
         4  401.00         179.50  4 guests, 0 separate

    Single supplement: 0.00
    """
  expect run_on(haa_weekend.replace("60.1", "42"), "sheet tour --from 4 --to 4") == printed(sheet)
}

test "a tie goes to the sheet whose first band ends soonest" with scenarios {
  sheet = """
    Punakha day trip

    Guests   Price  Lowest margin
       1-2  100.00           0.00  1 guest, 0 separate
       3-7   34.00           2.00  3 guests, 0 separate

    Single supplement: 0.00
    """
  expect run_on(day_trip, "sheet tour --to 7 --bands 2") == printed(sheet)
}

test "given bands are kept, even where neighbors have the same price" with scenarios {
  sheet = """
    Druk Path trek

    Guests     Price  Lowest margin
       2-3  1,700.00         263.00  2 guests, 1 separate
       4-5  1,348.00         412.00  4 guests, 1 separate
         6  1,274.00         996.00  6 guests, 1 separate
      7-11  1,274.00         662.00  7 guests, 0 separate
        12  1,169.00       1,054.00  12 guests, 1 separate

    Single supplement: 130.00
    """
  expect run_on(druk_path_json, "sheet tour --from 2 --to 12 --breaks 4,6,7,12") == printed(sheet)
}

test "a free place that the price already covers only adds a line" with scenarios {
  sheet = """
    Druk Path trek

    Guests     Price  Lowest margin
         1  2,546.00         189.00  1 guest, 0 separate
       2-4  1,700.00         263.00  2 guests, 1 separate
      5-16  1,274.00         502.00  5 guests, 0 separate

    Single supplement: 130.00
    The leader travels free in a party of 16 or more.
    """
  expect run_on(druk_path_json, "sheet tour --bands 3 --free-from 16") == printed(sheet)
}

test "a free place works with given breaks" with scenarios {
  sheet = """
    Druk Path trek

    Guests     Price  Lowest margin
       2-3  1,700.00         263.00  2 guests, 1 separate
      4-16  1,348.00         412.00  4 guests, 1 separate

    Single supplement: 130.00
    The leader travels free in a party of 12 or more.
    """
  expect run_on(druk_path_json, "sheet tour --from 2 --breaks 4 --free-from 12") == printed(sheet)
}

test "a free place inside a band raises its price, and lowers the margin" with scenarios {
  sheet = """
    Temple stay

    Guests  Price  Lowest margin
       3-6  81.00           0.25  5 guests, 0 separate

    Single supplement: 20.00
    The leader travels free in a party of 5 or more.
    """
  expect run_on(temple_stay, "sheet tour --from 3 --to 6 --bands 1 --free-from 5") == printed(sheet)
}

test "a party with a free leader and a separate room may just break even" with scenarios {
  tour = temple_stay
    .replace(`"per_day": 45`, `"per_day": 35`)
    .replace(`"amount": 15.75`, `"amount": 30`)
    .replace(`"twin": 50, "single": 45`, `"twin": 60, "single": 35`)
  sheet = """
    Temple stay

    Guests  Price  Lowest margin
       3-7  89.00           0.00  6 guests, 1 separate

    Single supplement: 5.00
    The leader travels free in a party of 6 or more.
    """
  expect run_on(tour, "sheet tour --from 3 --to 7 --bands 1 --free-from 6") == printed(sheet)
}

test "a free place below --from goes to every party" with scenarios {
  // Each party costs 100, and 2, 3 and 4 of its guests pay.
  sheet = """
    Punakha day trip

    Guests  Price  Lowest margin
         3  50.00           0.00  3 guests, 0 separate
         4  34.00           2.00  4 guests, 0 separate
         5  25.00           0.00  5 guests, 0 separate

    Single supplement: 0.00
    The leader travels free in a party of 2 or more.
    """
  expect run_on(day_trip, "sheet tour --from 3 --to 5 --free-from 2") == printed(sheet)
}

test "bands are chosen with a free place that starts below --from" with scenarios {
  sheet = """
    Druk Path trek

    Guests     Price  Lowest margin
      8-10  1,410.00         834.00  8 guests, 1 separate
     11-12  1,308.00         974.00  11 guests, 0 separate

    Single supplement: 130.00
    The leader travels free in a party of 6 or more.
    """
  expect run_on(druk_path_json, "sheet tour --from 8 --to 12 --bands 2 --free-from 6")
    == printed(sheet)
}

test "sheet prints the bands that the model finds by trying every split" (
  sketch: Sketch,
  smallest: Few,
  sizes: Few,
  limit: Few,
) with scenarios {
  largest = smallest + sizes - 1
  command = "sheet tour --from {smallest} --to {largest} --bands {limit}"
  expect words_printed(file_of(sketch), command)
    == price_sheet(sketch, smallest, largest, :limit(limit), none)
}

test "sheet prints the model's prices and margins for given breaks" (
  sketch: Sketch,
  smallest: Few,
  gaps: [Few; 3],
) with scenarios {
  largest = smallest + 9
  var breaks = List<Int>()
  for gap in gaps.sorted() { breaks.push_unique(smallest + gap) }
  list = breaks.map(size => "{size}").join(",")
  command = "sheet tour --from {smallest} --to {largest} --breaks {list}"
  expect words_printed(file_of(sketch), command)
    == price_sheet(sketch, smallest, largest, :breaks(breaks), none)
}

test "sheet prints the model's bands, prices and margins with a free leader" (
  sketch: Sketch,
  smallest: Few,
  sizes: Few,
  limit: Few,
  offered: Few,
) with scenarios {
  // The free place may start before the sheet does, or at any size on it but 1.
  largest = max(smallest + sizes - 1, 2)
  free_from = max(largest + 1 - offered, 2)
  command = "sheet tour --from {smallest} --to {largest} --free-from {free_from}"
  if smallest < largest and each(false, true) {
    given = price_sheet(sketch, smallest, largest, :breaks([largest]), free_from)
    expect words_printed(file_of(sketch), "{command} --breaks {largest}") == given
  } else {
    chosen = price_sheet(sketch, smallest, largest, :limit(limit), free_from)
    expect words_printed(file_of(sketch), "{command} --bands {limit}") == chosen
  }
}
