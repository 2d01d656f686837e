import ./samples { druk_path, druk_path_json }
import ./tour_file

fn with_single(listed: Int, instead: Str) -> Tour {
  file = druk_path_json.replace("\"single\": {listed},", "\"single\": {instead},")
  tour_file.parse(file)
}

test "the supplement is half the marked-up cost of parting, rounded up" {
  expect cost_of_parting(druk_path()) == 240
  expect single_supplement(druk_path()) == 130
}

test "nights when two singles cost less than a twin count against the others" {
  // Each of the three nights in camp saves 20, and each of the three in hotels costs 60.
  expect cost_of_parting(with_single(25, "5")) == 120
}

test "a negative total is taken as 0" { expect single_supplement(with_single(75, "0")) == 0 }

test "a cost of parting that doesn't fit is a failure" {
  expect single_supplement(with_single(75, "90000000000000000")) fails Overflow {}
}
