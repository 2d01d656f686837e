// Which vehicles are hired.
import server/scenarios
import ./bill { Bill }
import ./model/costing
import ./model/sketch { Sketch }
import ./model/sketch_file { file_of }
import ./money { Price }
import ./people { Party }
import ./plan { Plan }
import ./running { printed, run_on }
import ./samples { druk_path, druk_path_json }
import ./tour_file
import ./tour_json { Amount }

fn names(tour: Tour, passengers: Size) -> Text {
  hire_fleet(tour, passengers, guides: 1).map(vehicle => Text(vehicle.name)).join(" ")
}

// Two cars' second driver needs another staff room on five nights, which costs 70, or 14 a drive.
fn with_van_at(per_drive: Price, driver_per_day: Price) -> Tour {
  car = Vehicle { name: "car", seats: 4, per_drive: 50, driver_per_day }
  van = Vehicle { name: "van", seats: 7, per_drive, driver_per_day }
  Tour { ..druk_path(), vehicles: [car, van] }
}

// Drivers have no wages in these tours.
fn vehicle(name: Str, seats: Int, per_drive: Amount) -> tour_json.Vehicle {
  tour_json.Vehicle { name, seats, per_drive, driver_per_day: 0 }
}

fn fee(name: Str, amount: Amount, per: Str) -> tour_json.Fee { tour_json.Fee { name, amount, per } }

fn lodging(
  name: Str,
  staff_room: Amount,
  staff_beds: Int,
  fees: [tour_json.Fee] = [],
) -> tour_json.Lodging {
  tour_json.Lodging { name, twin: 60, single: 40, staff_room, staff_beds, fees }
}

// One drive with one guide, and then a night at the lodging that's named "inn".
fn trip(vehicles: [tour_json.Vehicle], lodgings: [tour_json.Lodging]) -> tour_json.Tour {
  tour_json.Tour {
    guides: tour_json.Guides { guests_each: 12, per_day: 40 },
    vehicles,
    lodgings,
    days: [tour_json.Day { drive: true, night: "inn" }],
  }
}

// Returns the vehicles that are hired, and the group's cost.
fn hired(tour: tour_json.Tour, guests: Int, separate: Size = 0) -> (Text, Price) {
  plan = Plan.new(tour_file.parse(tour.file()), Party { guests, separate })
  (plan.fleet.map(kind => Text(kind.name)).join(" "), Bill.new(plan).total)
}

// Enough seats, and no more.

test "the driver takes one of the seats" {
  tour = druk_path()
  expect names(tour, 3) == "SUV"
  expect names(tour, each(4, 7)) == "minibus"
  expect names(tour, each(8, 10)) == "minibus SUV"
  expect names(tour, 11) == "minibus minibus"
}

test "a tour with no drive hires nothing" {
  tour = druk_path()
  expect names(Tour { ..tour, days: tour.days[2..4] }, 6) == ""
}

test "a vehicle that costs nothing is still hired only if it's needed" {
  free = Vehicle { name: "own car", seats: 4, per_drive: 0, driver_per_day: 0 }
  expect names(Tour { ..druk_path(), vehicles: [free] }, 4) == "own car own car"
}

// What counts toward the lowest bill.

test "two small vehicles are hired if they cost less than a large one" {
  expect names(with_van_at(115, 0), 6) == "car car"
}

test "a second driver's wages count for every day, and the hire only for the drives" {
  // With 5 drives in 7 days, two cars cost 710 with those rooms, and the van 705 and then 715.
  expect names(with_van_at(127, 10), 6) == "van"
  expect names(with_van_at(129, 10), 6) == "car car"
}

test "a second staff room counts against a second car" {
  inn = lodging("inn", staff_room: 20, staff_beds: 2)
  tour = trip([vehicle("car", 4, 50), vehicle("van", 8, 101)], [inn])
  expect hired(tour, 5) == ("van", 321)
}

test "a driver who takes a spare bed adds nothing for it" {
  inn = lodging("inn", staff_room: 20, staff_beds: 3)
  tour = trip([vehicle("car", 4, 50), vehicle("van", 8, 101)], [inn])
  expect hired(tour, 5, separate: 2) == ("car car", 340)
}

test "drivers' fees per person count, both the tour's and a lodging's" {
  var tour = trip(vehicles: [vehicle("car", 4, 45), vehicle("van", 8, 100)], lodgings: [
    lodging("inn", staff_room: 20, staff_beds: 3),
    lodging("camp", staff_room: 10, staff_beds: 3, fees: [fee("park fee", 5, "person")]),
  ])
  tour.nightly_fees = [fee("town tax", 3, "person")]
  tour.days += [tour_json.Day { night: "camp" }, tour_json.Day {}]
  expect hired(tour, 5) == ("van", 647)
}

test "fees per guest or group don't count, and nor does a lodging that isn't used" {
  var tour = trip(vehicles: [vehicle("car", 4, 45), vehicle("van", 8, 100)], lodgings: [
    lodging("inn", staff_room: 20, staff_beds: 3),
    lodging("unused lodge", staff_room: 500, staff_beds: 1, fees: [fee("lodge fee", 90, "person")]),
  ])
  tour.nightly_fees = [fee("development fee", 100, "guest"), fee("parking", 30, "group")]
  expect hired(tour, 5) == ("car car", 840)
}

test "the best mix may have neither the lowest hire nor the fewest vehicles" {
  tour = trip(
    vehicles: [vehicle("car", 4, 40), vehicle("van", 6, 65), vehicle("coach", 14, 150)],
    lodgings: [lodging("inn", staff_room: 30, staff_beds: 3)],
  )
  expect hired(tour, 8) == ("van van", 440)
}

test "two taxis aren't hired if their second driver's beds cost more than they save"
    with scenarios {
  suv = `{ "name": "SUV", "seats": 4, "per_drive": 95, "driver_per_day": 25 }`
  taxi = `{ "name": "taxi", "seats": 4, "per_drive": 45, "driver_per_day": 25 }`
  file = druk_path_json.replace(suv, "{suv}, {taxi}")
  expected = """
    Druk Path trek

    Guests  Group cost  Per guest  Old quote  New quote  Old margin
         4    4,870.00   1,217.50   1,177.00   1,315.00     -162.00  LOSS
         5    5,868.00   1,173.60   1,177.00   1,268.00       17.00
         6    6,538.00   1,089.67   1,177.00   1,177.00      524.00
         7    8,005.00   1,143.57   1,177.00   1,236.00      234.00

    Sizes quoted at a loss: 4

    Jump from 6 to 7 guests: vehicles
      new quote           1,177.00  ->  1,236.00
      vehicles per guest    137.50  ->    171.43  taxi 0 -> 3, driver 1 -> 3, minibus 1 -> 0
      rooms per guest       205.67  ->    234.00  single room 0 -> 1, staff room 1 -> 2
    """
  expect run_on(file, "compare tour --from 4 --to 7") == printed(expected)
}

// Ties.

test "equal bills go to fewer vehicles" {
  expect names(with_van_at(114, 0), 6) == "van"

  inn = lodging("inn", staff_room: 20, staff_beds: 2)
  tour = trip([vehicle("car", 4, 50), vehicle("van", 8, 120)], [inn])
  expect hired(tour, 5) == ("van", 340)
}

test "equal bills with as many vehicles go to the kind that's listed first" {
  tour = trip(
    vehicles: [
      vehicle("jeep", 5, 70),
      vehicle("car", 4, 50),
      vehicle("van", 6, 90),
      vehicle("bus", 10, 145),
    ],
    lodgings: [lodging("inn", staff_room: 20, staff_beds: 3)],
  )
  expect hired(tour, 7) == ("jeep jeep", 420)
}

// With every price that bears on the choice at 0, 1 or 2 cents, many mixes tie.
fn with_ties(take sketch: Sketch) -> Sketch {
  sketch.person_fee %= 3
  for edit kind in sketch.vehicles {
    kind.per_drive %= 3
    kind.driver_per_day %= 3
  }

  for edit day in sketch.days {
    day.lodging.staff_room %= 3
    day.lodging.bed_tax %= 3
  }

  sketch
}

test "ties are settled as in the model" (drawn: Sketch) {
  sketch = with_ties(drawn)
  tour = tour_file.parse(file_of(sketch))
  for guests in 1..=12 {
    fleet = Plan.new(tour, Party { guests }).fleet
    for kind, count in costing.cheapest_mix(sketch, guests, 0).counts {
      expect fleet.count(chosen => chosen.name == "vehicle {kind}") == count
    }
  }
}

// Amounts that are too large to bill.

test "listing a vehicle that's too dear to add up changes nothing" {
  dear: Price = 90_000_000_000_000_000
  jet = Vehicle { name: "jet", seats: 20, per_drive: dear, driver_per_day: dear }
  tour = druk_path()
  expect names(Tour { ..tour, vehicles: tour.vehicles + [jet] }, 8) == "minibus SUV"
}

test "a mix whose staff rooms are too dear to add up just isn't hired" {
  var tour = with_van_at(115, 0)
  if edit tour.days[0].lodging is some(lodging) { lodging.staff_room = 50_000_000_000_000_000 }
  expect names(tour, 6) == "van"
}
