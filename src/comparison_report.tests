// What `compare` prints, through the real main.
import server/scenarios
import ./model/compare { compared }
import ./model/sketch { Few, Guests, Sketch }
import ./model/sketch_file { file_of }
import ./running { printed, run_on, words_printed }
import ./samples { weekend_json }

test "compare finds the sizes that were quoted at a loss, and the jumps" with scenarios {
  expected = """
    Paro weekend

    Guests  Group cost  Per guest  Old quote  New quote  Old margin
         6    1,200.00     200.00     220.00     220.00      120.00
         7    1,620.00     231.43     220.00     255.00      -80.00  LOSS
         8    1,740.00     217.50     220.00     240.00       20.00

    Sizes quoted at a loss: 7

    Jump from 6 to 7 guests: vehicles
      new quote           220.00  ->  255.00
      vehicles per guest   36.67  ->   62.86  van 1 -> 2, driver 1 -> 2
      rooms per guest      53.33  ->   60.00  single room 0 -> 1, staff room 1 -> 2
    """
  expect run_on(weekend_json, "compare tour --from 6 --to 8") == printed(expected)
  expect run_on(weekend_json, "compare tour --from 6 --to 6").stdout
    .ends_with("at a loss: none\n\nThe cost per guest never rises between these sizes.\n")
  expect run_on(weekend_json, "compare tour --from 7 --to 6").exit_code == 2
}

test "separate rooms can turn the standard group into a loss" with scenarios {
  lines =
    run_on(weekend_json, "compare tour --to 6 --separate 5").stdout.lines().map(line => Text(line))
  expect lines[0] == "Paro weekend, with separate rooms for up to 5 guests"
  expect lines.has("Sizes quoted at a loss: 1, 2, 3, 4, 5, 6")
}

test "compare prints the model's quotes, losses, jumps and changes" (
  sketch: Sketch,
  smallest: Few,
  sizes: Guests,
  asked: Few?,
) with scenarios {
  separate = asked else 0
  largest = smallest + sizes - 1
  command = "compare tour --from {smallest} --to {largest} --separate {separate}"
  expect words_printed(file_of(sketch), command) == compared(sketch, smallest, largest, separate)
}
