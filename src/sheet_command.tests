// Runs the real main's `sheet` on a simulated machine.
import glue
import server/scenarios { CommandResult, run_command }
import ./main
import ./old_pricing { OldPricing }
import ./samples { druk_path_json }

fn expect_outcome(tour: [u8], options: Str, expected: CommandResult) {
  file = tour.utf8_lossy()
  scenarios.run(main.main, autostart: false, files: [("tour", file)], () => {
    expect run_command("sheet tour {options}") == expected
  })
}

fn expect_sheet(tour: [u8], options: Str, sheet: Str) {
  expect_outcome(tour, options, CommandResult { stdout: "{sheet}\n" })
}

fn expect_wrong_option(options: Str, message: Str) {
  stderr = "tour-prices: {message} (see --help)\n"
  expect_outcome(druk_path_json, options, CommandResult { exit_code: 2, stderr })
}

fn expect_not_costed(tour: [u8], options: Str, message: Str) {
  expect_outcome(tour, options, CommandResult { exit_code: 1, stderr: "tour-prices: {message}\n" })
}

test "given bands are kept, even where neighbors have the same price" with scenarios {
  sheet = """
    Druk Path trek

    Guests     Price  Lowest margin
       2-3  1,700.00         263.00  2 guests, 1 separate
       4-5  1,348.00         412.00  4 guests, 1 separate
         6  1,274.00         996.00  6 guests, 1 separate
      7-11  1,274.00         662.00  7 guests, 0 separate
        12  1,169.00       1,054.00  12 guests, 1 separate

    Single supplement: 130.00
    """
  expect_sheet(druk_path_json, "--from 2 --to 12 --breaks 4,6,7,12", sheet)
}

test "breaks have to be whole numbers between commas" with scenarios {
  list = each("", ",", "4,", ",4", "4,,7", "4;7", "four", "4.0", "+4", "-4", "99999999999999999999")
  expect_wrong_option("--breaks={list}", "--breaks has to be whole numbers between commas")
}

test "breaks have to rise within the sizes" with scenarios {
  expect_wrong_option(
    each("--from 4 --breaks 4,7", "--breaks 0", "--breaks 17", "--breaks 4,4", "--breaks 7,4"),
    "each of --breaks has to be above the one before, above --from and at most --to",
  )
}

test "the sizes can't be backward" with scenarios {
  expect_wrong_option("--from 7 --to 6 --breaks 7", "--from is above --to")
}

test "if the markup falls short for any party, there's no sheet" with scenarios {
  // These are for the supplement, and then two guests with no separate room and with one.
  OldPricing.add_markup.answer_next(130)
  OldPricing.add_markup.answer_next(9000)
  OldPricing.add_markup.answer_next(1)
  message = "the old markup prices a party of 2 below its cost"
  expect_not_costed(druk_path_json, "--from 2 --breaks 4", message)
}

test "an exception in Python gets a message and no sheet" with scenarios {
  OldPricing.add_markup.answer_next(glue.LibraryError { message: "division by zero" })
  expect_not_costed(druk_path_json, "--breaks 4", "the old pricing module failed: division by zero")
}

test "a tour that's too dear gets a message and no sheet" with scenarios {
  tour = druk_path_json.replace(`"amount": 100`, `"amount": 1000000000000000`)
  expect_not_costed(tour, "--breaks 4", "the numbers are too large to add up exactly")
}
