// What `itemize` prints, through the real main.
import server/scenarios
import ./model/itemize { itemized }
import ./model/sketch { Few, Guests, Sketch }
import ./model/sketch_file { file_of }
import ./running { printed, run_on, words_printed }
import ./samples { weekend_json }

test "itemize lists each day's costs, and with --places, the seats and beds" with scenarios {
  expected = """
    Paro weekend: 4 guests, 1 guide, 1 driver

    Day 1: Arrive (night: inn)
      van          1 x  100.00  100.00
      driver       1 x   10.00   10.00
      guide        1 x   30.00   30.00
      single room  2 x   80.00  160.00
      twin room    1 x  100.00  100.00
      staff room   1 x   20.00   20.00
      levy         4 x  100.00  400.00
      - van: driver 1, guide 1, guest 1, guest 2, guest 3, guest 4
      - single room: guest 1
      - twin room: guest 2, guest 3
      - single room: guest 4
      - staff room: guide 1, driver 1

    Day 2: Leave
      van     1 x  100.00  100.00
      driver  1 x   10.00   10.00
      guide   1 x   30.00   30.00
      - van: driver 1, guide 1, guest 1, guest 2, guest 3, guest 4

    rooms         280.00
    vehicles      220.00
    guides         60.00
    pack animals    0.00
    fees          400.00
    Group cost    960.00
    """
  command = "itemize tour --guests 4 --separate 1"
  expect run_on(weekend_json, "{command} --places") == printed(expected)
  expect run_on(weekend_json, command).stdout.lines()
    == expected.lines().filter(line => not line.starts_with("  -"))
}

const village_walk = `
  {
    "name": "Village walk",
    "old_pricing": {"standard_size": 4, "standard_cost": 700, "markup_percent": 10},
    "guides": {"guests_each": 8, "per_day": 45},
    "vehicles": [],
    "pack_animals": {"per_day": 22, "carries_kg": 50, "kg_per_person": 0, "camp_kg": 0},
    "nightly_fees": [{"name": "development  fee", "amount": 100, "per": "guest"}],
    "lodgings": [
      {
        "name": "farmhouse", "twin": 40, "single": 30, "staff_room": 0, "staff_beds": 4,
        "fees": [{"name": "development fee 2", "amount": 5, "per": "group"}]
      },
      {"name": "spare inn", "twin": 90, "single": 70, "staff_room": 20, "staff_beds": 2}
    ],
    "days": [
      {"title": "Walk up", "trek": true, "night": "farmhouse"},
      {"title": "Walk down", "trek": true}
    ]
  }
  `

test "itemize leaves out animals that aren't hired, but not a room that's free" with scenarios {
  expected = """
    Village walk: 1,000 guests, 125 guides, 0 drivers

    Day 1: Walk up (night: farmhouse)
      guide               125 x   45.00    5,625.00
      twin room           500 x   40.00   20,000.00
      staff room           32 x    0.00        0.00
      development  fee   1000 x  100.00  100,000.00
      development fee 2     1 x    5.00        5.00

    Day 2: Walk down
      guide  125 x  45.00  5,625.00

    rooms          20,000.00
    vehicles            0.00
    guides         11,250.00
    pack animals        0.00
    fees          100,005.00
    Group cost    131,255.00
    """
  expect run_on(village_walk, "itemize tour --guests 1000") == printed(expected)
}

const haa_and_back = `
  {
    "name": "Haa and back",
    "old_pricing": {"standard_size": 6, "standard_cost": 2200, "markup_percent": 10},
    "guides": {"guests_each": 5, "per_day": 40},
    "vehicles": [
      {"name": "SUV", "seats": 4, "per_drive": 80, "driver_per_day": 20},
      {"name": "minibus", "seats": 8, "per_drive": 130, "driver_per_day": 25}
    ],
    "pack_animals": {"per_day": 22, "carries_kg": 50, "kg_per_person": 20, "camp_kg": 60},
    "nightly_fees": [{"name": "development fee", "amount": 100, "per": "guest"}],
    "lodgings": [
      {"name": "Haa lodge", "twin": 70, "single": 55, "staff_room": 18, "staff_beds": 3},
      {
        "name": "camp", "twin": 30, "single": 25, "staff_room": 10, "staff_beds": 2,
        "fees": [{"name": "park fee", "amount": 4.5, "per": "person"}]
      }
    ],
    "days": [
      {"title": "To Haa", "drive": true, "night": "Haa lodge"},
      {"title": "Up the ridge", "trek": true, "night": "camp"},
      {"title": "Down to Paro", "drive": true, "trek": true}
    ]
  }
  `

test "drivers on different wages are listed apart, and stay for the trek" with scenarios {
  expected = """
    Haa and back: 7 guests, 2 guides, 2 drivers

    Day 1: To Haa (night: Haa lodge)
      minibus          1 x  130.00  130.00
      SUV              1 x   80.00   80.00
      driver           1 x   25.00   25.00
      driver           1 x   20.00   20.00
      guide            2 x   40.00   80.00
      single room      3 x   55.00  165.00
      twin room        2 x   70.00  140.00
      staff room       2 x   18.00   36.00
      development fee  7 x  100.00  700.00
      - minibus: driver 1, guide 1, guide 2, guest 1, guest 2, guest 3, guest 4, guest 5
      - SUV: driver 2, guest 6, guest 7
      - single room: guest 1
      - single room: guest 2
      - twin room: guest 3, guest 4
      - twin room: guest 5, guest 6
      - single room: guest 7
      - staff room: guide 1, guide 2, driver 1
      - staff room: driver 2

    Day 2: Up the ridge (night: camp)
      driver            1 x   25.00   25.00
      driver            1 x   20.00   20.00
      guide             2 x   40.00   80.00
      pack animal       5 x   22.00  110.00
      single room       3 x   25.00   75.00
      twin room         2 x   30.00   60.00
      staff room        2 x   10.00   20.00
      development fee   7 x  100.00  700.00
      park fee         11 x    4.50   49.50
      - single room: guest 1
      - single room: guest 2
      - twin room: guest 3, guest 4
      - twin room: guest 5, guest 6
      - single room: guest 7
      - staff room: guide 1, guide 2
      - staff room: driver 1, driver 2

    Day 3: Down to Paro
      minibus      1 x  130.00  130.00
      SUV          1 x   80.00   80.00
      driver       1 x   25.00   25.00
      driver       1 x   20.00   20.00
      guide        2 x   40.00   80.00
      pack animal  5 x   22.00  110.00
      - minibus: driver 1, guide 1, guide 2, guest 1, guest 2, guest 3, guest 4, guest 5
      - SUV: driver 2, guest 6, guest 7

    rooms           496.00
    vehicles        555.00
    guides          240.00
    pack animals    220.00
    fees          1,449.50
    Group cost    2,960.50
    """
  expect run_on(haa_and_back, "itemize tour --guests 7 --separate 2 --places") == printed(expected)
}

test "itemize prints the model's items, seats and beds for each day" (
  sketch: Sketch,
  guests: Guests,
  asked: Few?,
  shows_places: Bool,
) with scenarios {
  separate = min(asked else 0, guests)
  places = if shows_places { "--places" } else { "" }
  command = "itemize tour --guests {guests} --separate {separate} {places}"
  expect words_printed(file_of(sketch), command) == itemized(sketch, guests, separate, shows_places)
}
