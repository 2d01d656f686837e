import ./money { Price }
import ./samples { druk_path }

fn names(tour: Tour, passengers: Size) -> Text {
  hire_fleet(tour, passengers, guides: 1).map(vehicle => Text(vehicle.name)).join(" ")
}

test "the driver takes one of the seats" {
  tour = druk_path()
  expect names(tour, 3) == "SUV"
  expect names(tour, each(4, 7)) == "minibus"
  expect names(tour, each(8, 10)) == "minibus SUV"
  expect names(tour, 11) == "minibus minibus"
}

// Two cars' second driver needs another staff room on five nights, which costs 70, or 14 a drive.
fn with_van_at(per_drive: Price, driver_per_day: Price) -> Tour {
  car = Vehicle { name: "car", seats: 4, per_drive: 50, driver_per_day }
  van = Vehicle { name: "van", seats: 7, per_drive, driver_per_day }
  Tour { ..druk_path(), vehicles: [car, van] }
}

test "two small vehicles are hired if they cost less than a large one" {
  expect names(with_van_at(115, 0), 6) == "car car"
}

test "a second driver's wages count for every day, and the hire only for the drives" {
  // With 5 drives in 7 days, two cars cost 710 with those rooms, and the van 705 and then 715.
  expect names(with_van_at(127, 10), 6) == "van"
  expect names(with_van_at(129, 10), 6) == "car car"
}

test "a tie goes to fewer vehicles" { expect names(with_van_at(114, 0), 6) == "van" }

test "a tour with no drive hires nothing" {
  tour = druk_path()
  expect names(Tour { ..tour, days: tour.days[2..4] }, 6) == ""
}

test "a vehicle that costs nothing is still hired only if it's needed" {
  free = Vehicle { name: "own car", seats: 4, per_drive: 0, driver_per_day: 0 }
  expect names(Tour { ..druk_path(), vehicles: [free] }, 4) == "own car own car"
}

test "listing a vehicle that's too dear to add up changes nothing" {
  dear: Price = 90_000_000_000_000_000
  jet = Vehicle { name: "jet", seats: 20, per_drive: dear, driver_per_day: dear }
  tour = druk_path()
  expect names(Tour { ..tour, vehicles: tour.vehicles + [jet] }, 8) == "minibus SUV"
}

test "a mix whose staff rooms are too dear to add up just isn't hired" {
  var tour = with_van_at(115, 0)
  if edit tour.days[0].lodging is some(lodging) { lodging.staff_room = 50_000_000_000_000_000 }
  expect names(tour, 6) == "van"
}
