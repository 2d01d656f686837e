import ./samples { druk_path }

fn plan_for(guests: Int) -> Plan { Plan.new(druk_path(), Party { guests }) }

test "each day has just what it needs" {
  days = plan_for(7).days
  expect days.map(planned => planned.cars.size) == [2, 2, 0, 0, 2, 2, 2]
  expect days.map(planned => planned.animals) == [0, 7, 7, 7, 7, 0, 0]
  expect days.map(planned => planned.rooms.size) == [6, 6, 6, 6, 5, 6, 0]
}

test "a ninth guest needs a second guide, who needs a seat too" {
  eight = plan_for(8)
  nine = plan_for(9)
  expect eight.group.guides == 1 and eight.days[0].cars[1].vehicle.name == "SUV"
  expect nine.group.guides == 2 and nine.days[0].cars[1].vehicle.name == "minibus"
}

test "one kilogram too many takes another animal" {
  animals = PackAnimals { per_day: 1, carries_kg: 50, kg_per_person: 20, camp_kg: 40 }
  expect animals_needed(animals, 3) == 2
  expect animals_needed(PackAnimals { ..animals, camp_kg: 41 }, 3) == 3
  expect animals_needed(PackAnimals { ..animals, camp_kg: Int.max_value() }, 3) fails Overflow {}
}

test "a trek with nothing to carry takes no animals" {
  animals = PackAnimals { per_day: 1, carries_kg: 50, kg_per_person: 0, camp_kg: 0 }
  expect animals_needed(animals, 3) == 0
}

test "a load that's too large to count is a failure" {
  animals = PackAnimals { per_day: 1, carries_kg: 1, kg_per_person: Int.max_value(), camp_kg: 0 }
  expect animals_needed(animals, each(1, 2)) fails Overflow {}
}

expect plan_for(Int.max_value()) fails Overflow {}
