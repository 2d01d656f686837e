// The messages and exit codes of a run that can't finish, through the real main.
import glue
import server/scenarios { start_command }
import ./old_pricing { OldPricing }
import ./running { refused, run_on, with_tour }
import ./samples { druk_path_json, weekend_json }

test "a tour that can't be costed gets a message and no report" with scenarios {
  expect run_on(weekend_json, "itemize x --guests 1") == refused(2, `"x": no such file or folder`)

  misspelled = weekend_json.replace(`"night": "inn"`, `"night": "hut"`)
  expect run_on(misspelled, "itemize tour --guests 1")
    == refused(1, `in the tour file, day 1: no lodging is named "hut"`)

  too_dear = weekend_json.replace(`"amount": 100`, `"amount": 90000000000000000`)
  expect run_on(too_dear, "itemize tour --guests 2")
    == refused(1, "the numbers are too large to add up exactly")
}

test "if the markup falls short for any size, there's no report" with scenarios {
  OldPricing.add_markup.answer_next(200)
  OldPricing.add_markup.answer_next(231.42)
  expect run_on(weekend_json, "compare tour --from 6 --to 8")
    == refused(1, "the old markup prices a party of 7 below its cost")
}

test "an exception in Python gets a message and no report" with scenarios {
  OldPricing.quote.answer_next(glue.LibraryError { message: "division by zero" })
  expect run_on(weekend_json, "compare tour")
    == refused(1, "the old pricing module failed: division by zero")
}

test "if the markup falls short for any party, there's no sheet" with scenarios {
  // These are for the supplement, and then two guests with no separate room and with one.
  OldPricing.add_markup.answer_next(130)
  OldPricing.add_markup.answer_next(9000)
  OldPricing.add_markup.answer_next(1)
  message = "the old markup prices a party of 2 below its cost"
  expect run_on(druk_path_json, "sheet tour --from 2 --breaks 4") == refused(1, message)
}

test "an exception in Python gets a message and no sheet" with scenarios {
  OldPricing.add_markup.answer_next(glue.LibraryError { message: "division by zero" })
  expect run_on(druk_path_json, "sheet tour --breaks 4")
    == refused(1, "the old pricing module failed: division by zero")
}

test "a tour that's too dear gets a message and no sheet" with scenarios {
  tour = druk_path_json.replace(`"amount": 100`, `"amount": 1000000000000000`)
  expect run_on(tour, "sheet tour --breaks 4")
    == refused(1, "the numbers are too large to add up exactly")
}

test "a reader that goes away ends the tool with 141" with scenarios {
  with_tour(weekend_json, () => {
    process = start_command("itemize tour --guests 1")
    process.close_output()
    expect process.wait_for_exit(1m) == 141
  })
}
