import glue
import server/scenarios { run_command, start_command, write_file }
import ./old_pricing { OldPricing }
import ./running { printed, refused, run_on, with_tour, wrong_option }
import ./samples { druk_path_json }

// A tour that's small enough to cost by hand. The van takes a driver, a guide and six guests.
const weekend = `
  {
    "name": "Paro weekend",
    "old_pricing": {"standard_size": 6, "standard_cost": 1200, "markup_percent": 10},
    "guides": {"guests_each": 8, "per_day": 30},
    "vehicles": [{"name": "van", "seats": 8, "per_drive": 100, "driver_per_day": 10}],
    "nightly_fees": [{"name": "levy", "amount": 100, "per": "guest"}],
    "lodgings": [{"name": "inn", "twin": 100, "single": 80, "staff_room": 20, "staff_beds": 2}],
    "days": [{"title": "Arrive", "drive": true, "night": "inn"}, {"title": "Leave", "drive": true}]
  }
  `

test "compare finds the sizes that were quoted at a loss, and the jumps" with scenarios {
  expected = """
    Paro weekend

    Guests  Group cost  Per guest  Old quote  New quote  Old margin
         6    1,200.00     200.00     220.00     220.00      120.00
         7    1,620.00     231.43     220.00     255.00      -80.00  LOSS
         8    1,740.00     217.50     220.00     240.00       20.00

    Sizes quoted at a loss: 7

    Jump from 6 to 7 guests: vehicles
      new quote           220.00  ->  255.00
      vehicles per guest   36.67  ->   62.86  van 1 -> 2, driver 1 -> 2
      rooms per guest      53.33  ->   60.00  single room 0 -> 1, staff room 1 -> 2
    """
  expect run_on(weekend, "compare tour --from 6 --to 8") == printed(expected)
  expect run_on(weekend, "compare tour --from 6 --to 6").stdout
    .ends_with("at a loss: none\n\nThe cost per guest never rises between these sizes.\n")
  expect run_on(weekend, "compare tour --from 7 --to 6").exit_code == 2
}

test "separate rooms can turn the standard group into a loss" with scenarios {
  lines = run_on(weekend, "compare tour --to 6 --separate 5").stdout.lines().map(line => Text(line))
  expect lines[0] == "Paro weekend, with separate rooms for up to 5 guests"
  expect lines.has("Sizes quoted at a loss: 1, 2, 3, 4, 5, 6")
}

test "itemize lists each day's costs, and with --places, the seats and beds" with scenarios {
  expected = """
    Paro weekend: 4 guests, 1 guide, 1 driver

    Day 1: Arrive (night: inn)
      van          1 x  100.00  100.00
      driver       1 x   10.00   10.00
      guide        1 x   30.00   30.00
      single room  2 x   80.00  160.00
      twin room    1 x  100.00  100.00
      staff room   1 x   20.00   20.00
      levy         4 x  100.00  400.00
      - van: driver 1, guide 1, guest 1, guest 2, guest 3, guest 4
      - single room: guest 1
      - twin room: guest 2, guest 3
      - single room: guest 4
      - staff room: guide 1, driver 1

    Day 2: Leave
      van     1 x  100.00  100.00
      driver  1 x   10.00   10.00
      guide   1 x   30.00   30.00
      - van: driver 1, guide 1, guest 1, guest 2, guest 3, guest 4

    rooms         280.00
    vehicles      220.00
    guides         60.00
    pack animals    0.00
    fees          400.00
    Group cost    960.00
    """
  command = "itemize tour --guests 4 --separate 1"
  expect run_on(weekend, "{command} --places") == printed(expected)
  expect run_on(weekend, command).stdout.lines()
    == expected.lines().filter(line => not line.starts_with("  -"))
}

const village_walk = `
  {
    "name": "Village walk",
    "old_pricing": {"standard_size": 4, "standard_cost": 700, "markup_percent": 10},
    "guides": {"guests_each": 8, "per_day": 45},
    "vehicles": [],
    "pack_animals": {"per_day": 22, "carries_kg": 50, "kg_per_person": 0, "camp_kg": 0},
    "nightly_fees": [{"name": "development  fee", "amount": 100, "per": "guest"}],
    "lodgings": [
      {
        "name": "farmhouse", "twin": 40, "single": 30, "staff_room": 0, "staff_beds": 4,
        "fees": [{"name": "development fee 2", "amount": 5, "per": "group"}]
      },
      {"name": "spare inn", "twin": 90, "single": 70, "staff_room": 20, "staff_beds": 2}
    ],
    "days": [
      {"title": "Walk up", "trek": true, "night": "farmhouse"},
      {"title": "Walk down", "trek": true}
    ]
  }
  `

test "itemize leaves out animals that aren't hired, but not a room that's free" with scenarios {
  expected = """
    Village walk: 1,000 guests, 125 guides, 0 drivers

    Day 1: Walk up (night: farmhouse)
      guide               125 x   45.00    5,625.00
      twin room           500 x   40.00   20,000.00
      staff room           32 x    0.00        0.00
      development  fee   1000 x  100.00  100,000.00
      development fee 2     1 x    5.00        5.00

    Day 2: Walk down
      guide  125 x  45.00  5,625.00

    rooms          20,000.00
    vehicles            0.00
    guides         11,250.00
    pack animals        0.00
    fees          100,005.00
    Group cost    131,255.00
    """
  expect run_on(village_walk, "itemize tour --guests 1000") == printed(expected)
}

test "itemize refuses an impossible party" with scenarios {
  options = each("", "--guests 0", "--guests 2 --separate 3", "--guests 2 --separate -1")
  result = run_on(weekend, "itemize tour {options}")
  expect result.exit_code == 2 and result.stdout == ""
}

test "a second --breaks doesn't replace the first" with scenarios {
  expect run_on(weekend, "sheet tour --breaks 4 --breaks 7")
    == wrong_option("--breaks was given twice")
}

// The options come from the help, so a new one is tried too.
test "no option can be given twice, even with the same value" with scenarios {
  command = each("compare", "itemize", "sheet")
  help = run_on(weekend, "{command} --help").stdout
  options = help.lines().filter(line => line.starts_with("  --"))
  expect options.size >= 3

  for line in options {
    words = line.words().list()
    name = words[0]
    takes_value = words[1] == words[1].upper_ascii()
    uses = if takes_value { "{name} 2 tour {name}=2" } else { "{name} tour {name}" }
    needed = if command == "itemize" and name != "--guests" { "--guests 2" } else { "" }
    expect run_on(weekend, "{command} {uses} {needed}") == wrong_option("{name} was given twice")
  }
}

test "a file that's named like an option doesn't repeat it" with scenarios {
  with_tour(weekend, () => {
    write_file("--places", weekend)
    expect run_command("itemize --guests 2 --separate 2 --places -- --places").exit_code == 0
  })
}

test "a size above the command's limit is a wrong option" with scenarios {
  (command, option, limit) = each(
    ("sheet", "--to", 100),
    ("sheet", "--from", 100),
    ("compare", "--to", 1000),
    ("compare", "--from", 1000),
    ("itemize", "--guests", 1000),
  )
  size = each("{limit + 1}", "99999999999999999999")
  expect run_on(weekend, "{command} tour {option} {size}")
    == wrong_option("{option} must be 1 to {limit}")

  help = run_on(weekend, "{command} --help").stdout.lines()
  expect help.any(line => line.starts_with("  {option} ") and line.contains("(1 to {limit})"))
}

test "a size at the command's limit is costed" with scenarios {
  command = each(
    "sheet tour --from 100 --to 100",
    "compare tour --from 1000 --to 1000",
    "itemize tour --guests 1000",
  )
  expect run_on(weekend, command).exit_code == 0
}

test "a tour that can't be costed gets a message and no report" with scenarios {
  expect run_on(weekend, "itemize x --guests 1") == refused(2, `"x": no such file or folder`)

  expect run_on(weekend.replace(`"night": "inn"`, `"night": "hut"`), "itemize tour --guests 1")
    == refused(1, `in the tour file, day 1: no lodging is named "hut"`)

  expect run_on(
    weekend.replace(`"amount": 100`, `"amount": 90000000000000000`),
    "itemize tour --guests 2",
  ) == refused(1, "the numbers are too large to add up exactly")
}

fn expect_every_command_refuses(tour: [u8], reason: Str) {
  command = each("compare tour --from 7 --to 7", "itemize tour --guests 7", "sheet tour")
  expect run_on(tour, command) == refused(1, "in the tour file, {reason}")
}

test "a tour that lists vehicles has to have a drive" with scenarios {
  tour = druk_path_json.replace(`, "drive": true`, "")
  expect_every_command_refuses(tour, "the tour has vehicles, but no day has a drive")
}

test "a tour that lists pack animals has to have a trek" with scenarios {
  tour = druk_path_json.replace(`, "trek": true`, "")
  expect_every_command_refuses(tour, "the tour has pack_animals, but no day has a trek")
}

test "a vehicle can't be billed as a driver" with scenarios {
  message = `a vehicle can't be named "driver", as the drivers' wages are`
  expect run_on(weekend.replace("van", each("driver", "Driver ")), "compare tour")
    == refused(1, "in the tour file, {message}")

  expect run_on(weekend.replace("van", "van with driver"), "compare tour").stdout
    .contains("van with driver 1 -> 2, driver 1 -> 2\n")
}

test "if the markup falls short for any size, there's no report" with scenarios {
  OldPricing.add_markup.answer_next(200)
  OldPricing.add_markup.answer_next(231.42)
  expect run_on(weekend, "compare tour --from 6 --to 8")
    == refused(1, "the old markup prices a party of 7 below its cost")
}

test "an exception in Python gets a message and no report" with scenarios {
  OldPricing.quote.answer_next(glue.LibraryError { message: "division by zero" })
  expect run_on(weekend, "compare tour")
    == refused(1, "the old pricing module failed: division by zero")
}

test "a reader that goes away ends the tool with 141" with scenarios {
  with_tour(weekend, () => {
    process = start_command("itemize tour --guests 1")
    process.close_output()
    expect process.wait_for_exit(1m) == 141
  })
}
