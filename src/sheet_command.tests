// Runs the real main's `sheet` on a simulated machine.
import glue
import server/scenarios
import ./old_pricing { OldPricing }
import ./running { printed, refused, run_on, wrong_option }
import ./samples { druk_path_json }

const haa_weekend = `
  {
    "name": "Haa weekend",
    "old_pricing": {"standard_size": 4, "standard_cost": 800, "markup_percent": 12.5},
    "guides": {"guests_each": 6, "per_day": 40},
    "vehicles": [{"name": "van", "seats": 7, "per_drive": 80.5, "driver_per_day": 20}],
    "nightly_fees": [{"name": "development fee", "amount": 100, "per": "guest"}],
    "lodgings": [
      {"name": "hotel", "twin": 80.25, "single": 60.1, "staff_room": 15, "staff_beds": 2},
      {"name": "farmhouse", "twin": 50, "single": 20, "staff_room": 8, "staff_beds": 3}
    ],
    "days": [
      {"title": "To Haa", "drive": true, "night": "hotel"},
      {"title": "Valley walk", "night": "farmhouse"},
      {"title": "To Paro", "drive": true}
    ]
  }
  `

const day_trip = `
  {
    "name": "Punakha day trip",
    "old_pricing": {"standard_size": 4, "standard_cost": 100, "markup_percent": 0},
    "guides": {"guests_each": 10, "per_day": 30},
    "vehicles": [{"name": "van", "seats": 12, "per_drive": 50, "driver_per_day": 20}],
    "nightly_fees": [],
    "days": [{"title": "Punakha Dzong", "drive": true}]
  }
  `

const temple_stay = `
  {
    "name": "Temple stay",
    "old_pricing": {"standard_size": 4, "standard_cost": 300, "markup_percent": 0},
    "guides": {"guests_each": 10, "per_day": 45},
    "nightly_fees": [{"name": "offering", "amount": 15.75, "per": "guest"}],
    "lodgings": [
      {"name": "guesthouse", "twin": 50, "single": 45, "staff_room": 10, "staff_beds": 2}
    ],
    "days": [{"title": "Walk up", "night": "guesthouse"}, {"title": "Walk down"}]
  }
  `

test "sizes 1 to 16 get four bands by default" with scenarios {
  sheet = """
    Druk Path trek

    Guests     Price  Lowest margin
         1  2,546.00         189.00  1 guest, 0 separate
       2-4  1,700.00         263.00  2 guests, 1 separate
      5-10  1,274.00         502.00  5 guests, 0 separate
     11-16  1,205.00       1,149.00  11 guests, 0 separate

    Single supplement: 130.00
    """
  expect run_on(druk_path_json, "sheet tour") == printed(sheet)
}

test "no more bands are used than lower the takings" with scenarios {
  sheet = """
    Druk Path trek

    Guests     Price  Lowest margin
       5-7  1,274.00         502.00  5 guests, 0 separate
       8-9  1,253.00         839.00  9 guests, 0 separate
        10  1,223.00         924.00  10 guests, 1 separate
        11  1,189.00         973.00  11 guests, 0 separate
        12  1,169.00       1,054.00  12 guests, 1 separate

    Single supplement: 130.00
    """
  expect run_on(druk_path_json, "sheet tour --from 5 --to 12 --bands 20") == printed(sheet)
}

test "a night with cheap singles lowers the supplement" with scenarios {
  sheet = """
    Haa weekend

    Guests   Price  Lowest margin
         2  512.00         116.80  2 guests, 1 separate
         3  441.00         148.65  3 guests, 0 separate
       4-8  418.00         234.55  4 guests, 1 separate

    Single supplement: 17.00
    """
  expect run_on(haa_weekend, "sheet tour --from 2 --to 8 --bands 3") == printed(sheet)
}

test "a supplement of 0 is still printed" with scenarios {
  sheet = """
    Haa weekend

    Guests   Price  Lowest margin
         4  401.00         179.50  4 guests, 0 separate

    Single supplement: 0.00
    """
  expect run_on(haa_weekend.replace("60.1", "42"), "sheet tour --from 4 --to 4") == printed(sheet)
}

test "a tie goes to the sheet whose first band ends soonest" with scenarios {
  sheet = """
    Punakha day trip

    Guests   Price  Lowest margin
       1-2  100.00           0.00  1 guest, 0 separate
       3-7   34.00           2.00  3 guests, 0 separate

    Single supplement: 0.00
    """
  expect run_on(day_trip, "sheet tour --to 7 --bands 2") == printed(sheet)
}

test "given bands are kept, even where neighbors have the same price" with scenarios {
  sheet = """
    Druk Path trek

    Guests     Price  Lowest margin
       2-3  1,700.00         263.00  2 guests, 1 separate
       4-5  1,348.00         412.00  4 guests, 1 separate
         6  1,274.00         996.00  6 guests, 1 separate
      7-11  1,274.00         662.00  7 guests, 0 separate
        12  1,169.00       1,054.00  12 guests, 1 separate

    Single supplement: 130.00
    """
  expect run_on(druk_path_json, "sheet tour --from 2 --to 12 --breaks 4,6,7,12") == printed(sheet)
}

test "a free place that the price already covers only adds a line" with scenarios {
  sheet = """
    Druk Path trek

    Guests     Price  Lowest margin
         1  2,546.00         189.00  1 guest, 0 separate
       2-4  1,700.00         263.00  2 guests, 1 separate
      5-16  1,274.00         502.00  5 guests, 0 separate

    Single supplement: 130.00
    The leader travels free in a party of 16 or more.
    """
  expect run_on(druk_path_json, "sheet tour --bands 3 --free-from 16") == printed(sheet)
}

test "a free place works with given breaks" with scenarios {
  sheet = """
    Druk Path trek

    Guests     Price  Lowest margin
       2-3  1,700.00         263.00  2 guests, 1 separate
      4-16  1,348.00         412.00  4 guests, 1 separate

    Single supplement: 130.00
    The leader travels free in a party of 12 or more.
    """
  expect run_on(druk_path_json, "sheet tour --from 2 --breaks 4 --free-from 12") == printed(sheet)
}

test "a free place inside a band raises its price, and lowers the margin" with scenarios {
  sheet = """
    Temple stay

    Guests  Price  Lowest margin
       3-6  81.00           0.25  5 guests, 0 separate

    Single supplement: 20.00
    The leader travels free in a party of 5 or more.
    """
  expect run_on(temple_stay, "sheet tour --from 3 --to 6 --bands 1 --free-from 5") == printed(sheet)
}

test "a party with a free leader and a separate room may just break even" with scenarios {
  tour = temple_stay
    .replace(`"per_day": 45`, `"per_day": 35`)
    .replace(`"amount": 15.75`, `"amount": 30`)
    .replace(`"twin": 50, "single": 45`, `"twin": 60, "single": 35`)
  sheet = """
    Temple stay

    Guests  Price  Lowest margin
       3-7  89.00           0.00  6 guests, 1 separate

    Single supplement: 5.00
    The leader travels free in a party of 6 or more.
    """
  expect run_on(tour, "sheet tour --from 3 --to 7 --bands 1 --free-from 6") == printed(sheet)
}

test "a free place below --from goes to every party" with scenarios {
  // Each party costs 100, and 2, 3 and 4 of its guests pay.
  sheet = """
    Punakha day trip

    Guests  Price  Lowest margin
         3  50.00           0.00  3 guests, 0 separate
         4  34.00           2.00  4 guests, 0 separate
         5  25.00           0.00  5 guests, 0 separate

    Single supplement: 0.00
    The leader travels free in a party of 2 or more.
    """
  expect run_on(day_trip, "sheet tour --from 3 --to 5 --free-from 2") == printed(sheet)
}

test "a free place needs someone else to pay" with scenarios {
  expect run_on(druk_path_json, "sheet tour --free-from {each(1, 0, -2)}")
    == wrong_option("--free-from must be at least 2")
}

test "a free place has to start at a size that the sheet reaches" with scenarios {
  options = each("--to 12 --free-from 13", "--free-from 17")
  expect run_on(druk_path_json, "sheet tour {options}") == wrong_option("--free-from is above --to")
  expect run_on(druk_path_json, "sheet tour --free-from 99999999999999999999")
    == wrong_option("--free-from is out of range")
}

test "a free place starts at a whole number" with scenarios {
  size = each("", "ten", "4.5", "4,7")
  expect run_on(druk_path_json, "sheet tour --free-from={size}")
    == wrong_option("--free-from has to be an integer")
}

test "there has to be a band" with scenarios {
  expect run_on(druk_path_json, "sheet tour --bands {each(0, -1)}")
    == wrong_option("--bands must be at least 1")
}

test "bands are either chosen or given" with scenarios {
  expect run_on(druk_path_json, "sheet tour --bands 4 --breaks 4,7,10")
    == wrong_option("--bands can't be used with --breaks")
}

test "breaks have to be whole numbers between commas" with scenarios {
  list = each("", ",", "4,", ",4", "4,,7", "4;7", "four", "4.0", "+4", "-4", "99999999999999999999")
  expect run_on(druk_path_json, "sheet tour --breaks={list}")
    == wrong_option("--breaks has to be whole numbers between commas")
}

test "breaks have to rise within the sizes" with scenarios {
  options =
    each("--from 4 --breaks 4,7", "--breaks 0", "--breaks 17", "--breaks 4,4", "--breaks 7,4")
  message = "each of --breaks has to be above the one before, above --from and at most --to"
  expect run_on(druk_path_json, "sheet tour {options}") == wrong_option(message)
}

test "the sizes can't be backward" with scenarios {
  expect run_on(druk_path_json, "sheet tour --from 7 --to 6 --breaks 7")
    == wrong_option("--from is above --to")
}

test "if the markup falls short for any party, there's no sheet" with scenarios {
  // These are for the supplement, and then two guests with no separate room and with one.
  OldPricing.add_markup.answer_next(130)
  OldPricing.add_markup.answer_next(9000)
  OldPricing.add_markup.answer_next(1)
  message = "the old markup prices a party of 2 below its cost"
  expect run_on(druk_path_json, "sheet tour --from 2 --breaks 4") == refused(1, message)
}

test "an exception in Python gets a message and no sheet" with scenarios {
  OldPricing.add_markup.answer_next(glue.LibraryError { message: "division by zero" })
  expect run_on(druk_path_json, "sheet tour --breaks 4")
    == refused(1, "the old pricing module failed: division by zero")
}

test "a tour that's too dear gets a message and no sheet" with scenarios {
  tour = druk_path_json.replace(`"amount": 100`, `"amount": 1000000000000000`)
  expect run_on(tour, "sheet tour --breaks 4")
    == refused(1, "the numbers are too large to add up exactly")
}
