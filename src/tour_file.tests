import server/scenarios
import ./model/sketch { Sketch }
import ./model/sketch_file { file_listing }
import ./running { refused, run_on }
import ./samples { druk_path, druk_path_json, refusal, refusal_after }
import ./tour_json

test "each day gets its own drive, animals, lodging and fees" {
  days = druk_path().days
  expect days.map(day => day.has_drive) == [true, true, false, false, true, true, true]
  expect days.map(day => day.pack_animals is not none)
    == [false, true, true, true, true, false, false]
  expect days[6].lodging is none

  camp = days[1].lodging else panic("day 2 ends at camp")
  expect camp.fees.map(fee => "{fee.name} {fee.amount}")
    == ["development fee 100.00", "campsite fee 12.00"]
}

fn refusal_of_days(days: [tour_json.Day]) -> Text { refusal(tour_json.Tour { days }.file()) }

test "a day can't need what the tour doesn't have" {
  expect refusal_of_days([tour_json.Day {}]) == "accepted"
  expect refusal_of_days([]) == "the tour has no days"
  expect refusal_of_days([tour_json.Day { drive: true }]) == "the tour has a drive, but no vehicles"
  expect refusal_of_days([tour_json.Day { trek: true }])
    == "day 1 has a trek, but the tour has no pack_animals"
  expect refusal_of_days([tour_json.Day { night: "inn" }]) == `day 1: no lodging is named "inn"`
  expect refusal_of_days([tour_json.Day {}, tour_json.Day {}])
    == "day 1 needs a night, since it isn't the last day"
}

fn expect_every_command_refuses(tour: [u8], reason: Str) {
  command = each("compare tour --from 7 --to 7", "itemize tour --guests 7", "sheet tour")
  expect run_on(tour, command) == refused(1, "in the tour file, {reason}")
}

test "a tour that lists vehicles has to have a drive" with scenarios {
  tour = druk_path_json.replace(`, "drive": true`, "")
  expect_every_command_refuses(tour, "the tour has vehicles, but no day has a drive")
}

test "a tour that lists pack animals has to have a trek" with scenarios {
  tour = druk_path_json.replace(`, "trek": true`, "")
  expect_every_command_refuses(tour, "the tour has pack_animals, but no day has a trek")
}

test "a file lists vehicles just if it has a drive, and animals just if it has a trek" (
  sketch: Sketch,
  lists_vehicles: Bool,
  lists_animals: Bool,
) {
  file = file_listing(sketch, lists_vehicles, lists_animals)
  if lists_vehicles == sketch.has_drive() and lists_animals == sketch.has_trek() {
    expect parse(file).days.size == sketch.days.size
  } else {
    expect parse(file) fails InvalidTour { .. }
  }
}

test "a bad night is reported before vehicles with no drive" with scenarios {
  tour = druk_path_json
    .replace(`, "drive": true`, "")
    .replace(`Tsho", "trek": true, "night": "camp"`, `Tsho", "trek": true, "night": "hut"`)
  expect_every_command_refuses(tour, `day 3: no lodging is named "hut"`)
}

test "of several faults, names come first, then each day's, and then vehicles and animals" {
  van = tour_json.Vehicle { name: "van", seats: 8, per_drive: 1, driver_per_day: 1 }
  fee = tour_json.Fee { name: "levy", amount: 1, per: "guest" }
  inn = tour_json.Lodging {
    name: "inn",
    twin: 1,
    single: 1,
    staff_room: 1,
    staff_beds: 1,
    fees: [],
  }

  var tour = tour_json.Tour {
    vehicles: [van, van, tour_json.Vehicle { ..van, name: "driver" }],
    nightly_fees: [fee, fee],
    lodgings: [inn, inn],
    days: [],
  }

  // Each step mends the fault that was just reported.
  expect refusal(tour.file()) == "the tour has no days"
  tour.days = [
    tour_json.Day {},
    tour_json.Day { night: "hut" },
    tour_json.Day { trek: true, night: "tent" },
    tour_json.Day { trek: true },
  ]
  expect refusal(tour.file()).starts_with(`a vehicle can't be named "driver"`)
  tour.vehicles = [van, van]
  expect refusal(tour.file()) == `two vehicles are named "van"`
  tour.vehicles = [van]
  expect refusal(tour.file()) == `two lodgings are named "inn"`
  tour.lodgings = [inn]
  expect refusal(tour.file()) == `two fees at inn are named "levy"`
  tour.nightly_fees = [fee]
  expect refusal(tour.file()) == "day 1 needs a night, since it isn't the last day"
  tour.days[0].night = "inn"
  expect refusal(tour.file()) == `day 2: no lodging is named "hut"`
  tour.days[1].night = "inn"
  expect refusal(tour.file()) == "day 3 has a trek, but the tour has no pack_animals"
  tour.days[2].trek = false
  expect refusal(tour.file()) == `day 3: no lodging is named "tent"`
  tour.days[2].night = "inn"
  expect refusal(tour.file()) == "day 4 has a trek, but the tour has no pack_animals"
}

test "a fault in the vehicles comes after missing animals, and before unused ones" {
  van = tour_json.Vehicle { name: "van", seats: 8, per_drive: 1, driver_per_day: 1 }
  yaks = tour_json.PackAnimals { per_day: 1, carries_kg: 1, kg_per_person: 1, camp_kg: 1 }
  drive = each(false, true)
  var tour = tour_json.Tour { days: [tour_json.Day { drive, trek: true }] }
  if not drive { tour.vehicles = [van] }
  expect refusal(tour.file()) == "day 1 has a trek, but the tour has no pack_animals"

  tour.days[0].trek = false
  tour.pack_animals = yaks
  expect refusal(tour.file())
    == if drive {
      "the tour has a drive, but no vehicles"
    } else {
      "the tour has vehicles, but no day has a drive"
    }
}

test "a night has to match its lodging exactly" {
  night = each("Camp", "ca mp", "camp\u{200b}")
  expect refusal_after(`"night": "camp"`, "\"night\": \"{night}\"")
    == "day 2: no lodging is named \"{night}\""
}

test "a bad value is refused with its place" {
  expect refusal_after(`"seats": 4`, `"seats": 1`)
    == `"vehicles[1].seats": must be at least 2, since the driver takes one`
  expect refusal_after(`"twin": 90`, each(`"twin": -90`, `"twin": 90.005`))
    .starts_with(`"lodgings[0].twin"`)
  expect refusal_after(`"carries_kg": 50`, `"carries_kg": 0`)
    .starts_with(`"pack_animals.carries_kg"`)
  expect refusal_after(`"drive"`, `"drives"`)
    == `"days[0]": line 20: drives isn't allowed here. Did you mean drive?`
  expect refusal_after("SUV", each(" ", `\u001b[2J`)).starts_with(`"vehicles[1].name"`)
}

test "a damaged file never causes a panic" (position: u16, new_byte: u8?) {
  var source = copy druk_path_json
  index = Int(position) % source.size
  if new_byte is some(byte) { source[index] = byte } else { source.truncate(index) }
  expect not refusal(source).is_empty()
}
