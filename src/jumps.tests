import ./people { Party }
import ./samples { druk_path }
import ./tour { Day, Fee, Guides, Lodging, PackAnimals, Tour, Vehicle }

fn quote_for(tour: Tour, guests: Int) -> Quote { Quote.new(tour, Party { guests }) }

fn causes_at(tour: Tour, guests: Int) -> List<Resource> {
  causes(quote_for(tour, guests - 1), quote_for(tour, guests))
}

// One day on foot, with a guide for every four guests.
fn walk(guide_per_day: Price, pack_animals: PackAnimals? = none, lodging: Lodging? = none) -> Tour {
  day = Day { title: "Walk", has_drive: false, pack_animals, lodging }
  Tour { ..druk_path(), guides: Guides { guests_each: 4, per_day: guide_per_day }, days: [day] }
}

test "the seventh guest's jump is mostly the second vehicle" {
  expect causes_at(druk_path(), 7) == [:vehicles, :rooms]
}

test "each of the other resources can be behind a jump" {
  expect causes_at(walk(40), 5) == [:guides]

  pack_animals = PackAnimals { per_day: 20, carries_kg: 60, kg_per_person: 20, camp_kg: 0 }
  expect causes_at(walk(0, pack_animals), 3) == [:pack_animals]

  inn = Lodging { name: "inn", twin: 50, single: 40, staff_room: 0, staff_beds: 1 }
  expect causes_at(walk(0, lodging: inn), 3) == [:rooms]

  park = Lodging { ..inn, fees: [Fee { name: "permit", amount: 100, per: :person }] }
  expect causes_at(walk(0, lodging: park), 5) == [:fees, :rooms]
}

test "the rise per traveler decides which resource is first, and a tie goes to the earlier one" {
  // A fifth guest takes a single room and a second guide. At these rates, both add 6 per traveler.
  inn = Lodging { name: "inn", twin: 100, single: 80, staff_room: 0, staff_beds: 1 }
  expect causes_at(walk(40, lodging: inn), 5) == [:rooms, :guides]
  expect causes_at(walk(40.01, lodging: inn), 5) == [:guides, :rooms]
}

test "there's no jump if the cost per traveler falls or stays level" {
  expect causes_at(druk_path(), each(2, 3, 8)).is_empty()
  expect causes_at(walk(0), 5).is_empty()
}

test "a vehicle that's swapped for another is two changes" {
  tour = druk_path()
  expect changes(:vehicles, quote_for(tour, 8).bill, quote_for(tour, 9).bill) == [
    Change { what: "minibus", before: 1, after: 2 },
    Change { what: "SUV", before: 1, after: 0 },
  ]
}

test "drivers on different wages are counted together" {
  suv = Vehicle { ..druk_path().vehicles[1], driver_per_day: 20 }
  tour = Tour { ..druk_path(), vehicles: [druk_path().vehicles[0], suv] }
  expect changes(:vehicles, quote_for(tour, 6).bill, quote_for(tour, 7).bill)
    == [Change { what: "SUV", before: 0, after: 1 }, Change { what: "driver", before: 1, after: 2 }]

  swapped = changes(:vehicles, quote_for(tour, 8).bill, quote_for(tour, 9).bill)
  expect swapped.map(change => change.what) == ["minibus", "SUV"]
}
