// Which command lines are accepted, and what's said of the others, through the real main.
import server/scenarios { run_command, write_file }
import ./running { run_on, with_tour, wrong_option }
import ./samples { druk_path_json, weekend_json }

test "a size above the command's limit is a wrong option" with scenarios {
  (command, option, limit) = each(
    ("sheet", "--to", 100),
    ("sheet", "--from", 100),
    ("compare", "--to", 1000),
    ("compare", "--from", 1000),
    ("itemize", "--guests", 1000),
  )
  size = each("{limit + 1}", "99999999999999999999")
  expect run_on(weekend_json, "{command} tour {option} {size}")
    == wrong_option("{option} must be 1 to {limit}")

  help = run_on(weekend_json, "{command} --help").stdout.lines()
  expect help.any(line => line.starts_with("  {option} ") and line.contains("(1 to {limit})"))
}

test "a size at the command's limit is costed" with scenarios {
  command = each(
    "sheet tour --from 100 --to 100",
    "compare tour --from 1000 --to 1000",
    "itemize tour --guests 1000",
  )
  expect run_on(weekend_json, command).exit_code == 0
}

test "itemize refuses an impossible party" with scenarios {
  options = each("", "--guests 0", "--guests 2 --separate 3", "--guests 2 --separate -1")
  result = run_on(weekend_json, "itemize tour {options}")
  expect result.exit_code == 2 and result.stdout == ""
}

test "the sizes can't be backward" with scenarios {
  expect run_on(druk_path_json, "sheet tour --from 7 --to 6 --breaks 7")
    == wrong_option("--from is above --to")
}

test "a flag can't be given twice in a row" with scenarios {
  expect run_on(druk_path_json, "itemize tour --guests 4 --places --places")
    == wrong_option("--places was given twice")
}

test "a second --breaks doesn't replace the first" with scenarios {
  expect run_on(weekend_json, "sheet tour --breaks 4 --breaks 7")
    == wrong_option("--breaks was given twice")
}

// The options come from the help, so a new one is tried too.
test "no option can be given twice, even with the same value" with scenarios {
  command = each("compare", "itemize", "sheet")
  help = run_on(weekend_json, "{command} --help").stdout
  options = help.lines().filter(line => line.starts_with("  --"))
  expect options.size >= 3

  for line in options {
    words = line.words().list()
    name = words[0]
    takes_value = words[1] == words[1].upper_ascii()
    uses = if takes_value { "{name} 2 tour {name}=2" } else { "{name} tour {name}" }
    needed = if command == "itemize" and name != "--guests" { "--guests 2" } else { "" }
    expect run_on(weekend_json, "{command} {uses} {needed}")
      == wrong_option("{name} was given twice")
  }
}

test "a file that's named like an option doesn't repeat it" with scenarios {
  with_tour(weekend_json, () => {
    write_file("--places", weekend_json)
    expect run_command("itemize --guests 2 --separate 2 --places -- --places").exit_code == 0
  })
}

test "there has to be a band" with scenarios {
  expect run_on(druk_path_json, "sheet tour --bands {each(0, -1)}")
    == wrong_option("--bands must be at least 1")
}

test "bands are either chosen or given" with scenarios {
  expect run_on(druk_path_json, "sheet tour --bands 4 --breaks 4,7,10")
    == wrong_option("--bands can't be used with --breaks")
}

test "breaks have to be whole numbers between commas" with scenarios {
  list = each("", ",", "4,", ",4", "4,,7", "4;7", "four", "4.0", "+4", "-4", "99999999999999999999")
  expect run_on(druk_path_json, "sheet tour --breaks={list}")
    == wrong_option("--breaks has to be whole numbers between commas")
}

test "breaks have to rise within the sizes" with scenarios {
  options =
    each("--from 4 --breaks 4,7", "--breaks 0", "--breaks 17", "--breaks 4,4", "--breaks 7,4")
  message = "each of --breaks has to be above the one before, above --from and at most --to"
  expect run_on(druk_path_json, "sheet tour {options}") == wrong_option(message)
}

test "a free place needs someone else to pay" with scenarios {
  expect run_on(druk_path_json, "sheet tour --free-from {each(1, 0, -2)}")
    == wrong_option("--free-from must be at least 2")
}

test "a free place has to start at a size that the sheet reaches" with scenarios {
  options = each("--to 12 --free-from 13", "--free-from 17")
  expect run_on(druk_path_json, "sheet tour {options}") == wrong_option("--free-from is above --to")
  expect run_on(druk_path_json, "sheet tour --free-from 99999999999999999999")
    == wrong_option("--free-from is out of range")
}

test "a free place starts at a whole number" with scenarios {
  size = each("", "ten", "4.5", "4,7")
  expect run_on(druk_path_json, "sheet tour --free-from={size}")
    == wrong_option("--free-from has to be an integer")
}
