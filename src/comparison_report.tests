// What `compare` prints, through the real main.
import server/scenarios
import ./model/compare { compared }
import ./model/sketch { Few, Guests, Sketch }
import ./model/sketch_file { file_of }
import ./running { printed, run_on, words_printed }
import ./samples { druk_path_json, weekend_json }

test "compare finds the sizes that were quoted at a loss, and the jumps" with scenarios {
  expected = """
    Paro weekend

    Guests  Group cost  Per guest  Old quote  New quote  Old margin
         6    1,200.00     200.00     220.00     220.00      120.00
         7    1,620.00     231.43     220.00     255.00      -80.00  LOSS
         8    1,740.00     217.50     220.00     240.00       20.00

    Sizes quoted at a loss: 7

    Jump from 6 to 7 guests: vehicles
      new quote           220.00  ->  255.00
      vehicles per guest   36.67  ->   62.86  van 1 -> 2, driver 1 -> 2
      rooms per guest      53.33  ->   60.00  single room 0 -> 1, staff room 1 -> 2
    """
  expect run_on(weekend_json, "compare tour --from 6 --to 8") == printed(expected)
  expect run_on(weekend_json, "compare tour --from 6 --to 6").stdout
    .ends_with("at a loss: none\n\nThe cost per guest never rises between these sizes.\n")
  expect run_on(weekend_json, "compare tour --from 7 --to 6").exit_code == 2
}

test "separate rooms can turn the standard group into a loss" with scenarios {
  lines =
    run_on(weekend_json, "compare tour --to 6 --separate 5").stdout.lines().map(line => Text(line))
  expect lines[0] == "Paro weekend, with separate rooms for up to 5 guests"
  expect lines.has("Sizes quoted at a loss: 1, 2, 3, 4, 5, 6")
}

test "each jump is listed, with the separate rooms counted" with scenarios {
  expected = """
    Druk Path trek, with separate rooms for up to 2 guests

    Guests  Group cost  Per guest  Old quote  New quote  Old margin
         1    2,357.00   2,357.00   1,177.00   2,546.00   -1,180.00  LOSS
         2    3,267.00   1,633.50   1,177.00   1,765.00     -913.00  LOSS
         3    4,440.00   1,480.00   1,177.00   1,599.00     -909.00  LOSS
         4    5,110.00   1,277.50   1,177.00   1,380.00     -402.00  LOSS
         5    6,108.00   1,221.60   1,177.00   1,320.00     -223.00  LOSS
         6    6,778.00   1,129.67   1,177.00   1,221.00      284.00
         7    8,496.00   1,213.71   1,177.00   1,311.00     -257.00  LOSS
         8    9,166.00   1,145.75   1,177.00   1,238.00      250.00
         9   10,678.00   1,186.44   1,177.00   1,282.00      -85.00  LOSS

    Sizes quoted at a loss: 1, 2, 3, 4, 5, 7, 9

    Jump from 6 to 7 guests: vehicles
      new quote           1,221.00  ->  1,311.00
      vehicles per guest    137.50  ->    210.71  SUV 0 -> 1, driver 1 -> 2
      rooms per guest       245.67  ->    264.86  single room 2 -> 3, staff room 1 -> 2

    Jump from 8 to 9 guests: guides
      new quote               1,238.00  ->  1,282.00
      guides per guest           39.38  ->     70.00  guide 1 -> 2
      rooms per guest           240.50  ->    250.89  single room 2 -> 3, staff room 1 -> 2
      pack animals per guest     77.00  ->     78.22  pack animal 7 -> 8
    """
  expect run_on(druk_path_json, "compare tour --from 1 --to 9 --separate 2") == printed(expected)
}

const day_trip_with_fee = `
  {
    "name": "Punakha day trip",
    "old_pricing": {"standard_size": 3, "standard_cost": 100, "markup_percent": 5},
    "guides": {"guests_each": 10, "per_day": 30},
    "vehicles": [{"name": "van", "seats": 12, "per_drive": 50, "driver_per_day": 20}],
    "nightly_fees": [{"name": "development fee", "amount": 100, "per": "guest"}],
    "days": [{"title": "Punakha Dzong", "drive": true}]
  }
  `

test "a tour with no night may list nightly fees, and is charged none" with scenarios {
  expected = """
    Punakha day trip

    Guests  Group cost  Per guest  Old quote  New quote  Old margin
         3      100.00      33.33      35.00      35.00        5.00
         4      100.00      25.00      35.00      27.00       40.00
         5      100.00      20.00      35.00      21.00       75.00
         6      100.00      16.67      35.00      18.00      110.00

    Sizes quoted at a loss: none

    The cost per guest never rises between these sizes.
    """
  expect run_on(day_trip_with_fee, "compare tour --from 3 --to 6") == printed(expected)
}

const two_farmhouses = `
  {
    "name": "Two farmhouses",
    "old_pricing": {"standard_size": 4, "standard_cost": 520, "markup_percent": 10},
    "guides": {"guests_each": 4, "per_day": 10},
    "nightly_fees": [],
    "lodgings": [
      {
        "name": "upper farm", "twin": 40, "single": 20, "staff_room": 0, "staff_beds": 2,
        "fees": [{"name": "Park fee", "amount": 30, "per": "person"}]
      },
      {
        "name": "lower farm", "twin": 40, "single": 20, "staff_room": 0, "staff_beds": 2,
        "fees": [{"name": "park fee", "amount": 36, "per": "person"}]
      }
    ],
    "days": [
      {"title": "Walk up", "night": "upper farm"},
      {"title": "Walk across", "night": "lower farm"},
      {"title": "Walk down"}
    ]
  }
  `

test "two lodgings may share a fee's name, and a jump lists each spelling" with scenarios {
  expected = """
    Two farmhouses

    Guests  Group cost  Per guest  Old quote  New quote  Old margin
         4      520.00     130.00     143.00     143.00       52.00
         5      722.00     144.40     143.00     159.00       -7.00  LOSS

    Sizes quoted at a loss: 5

    Jump from 4 to 5 guests: fees
      new quote         143.00  ->  159.00
      fees per guest     82.50  ->   92.40  Park fee 5 -> 7, park fee 5 -> 7
      guides per guest    7.50  ->   12.00  guide 1 -> 2
    """
  expect run_on(two_farmhouses, "compare tour --from 4 --to 5") == printed(expected)
}

test "compare prints the model's quotes, losses, jumps and changes" (
  sketch: Sketch,
  smallest: Few,
  sizes: Guests,
  asked: Few?,
) with scenarios {
  separate = asked else 0
  largest = smallest + sizes - 1
  command = "compare tour --from {smallest} --to {largest} --separate {separate}"
  expect words_printed(file_of(sketch), command) == compared(sketch, smallest, largest, separate)
}
