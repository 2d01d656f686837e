import ./people { Party }
import ./samples { druk_path }

test "the seventh guest rides in a second vehicle, which has its own driver" {
  group = Group { party: Party { guests: 7 }, guides: 1, drivers: 2 }
  cars = assign_seats(group, druk_path().vehicles)
  expect cars.map(car => car.riders.map(person => person.label()).join(", ")) == [
    "driver 1, guide 1, guest 1, guest 2, guest 3, guest 4, guest 5, guest 6",
    "driver 2, guest 7",
  ]
}
