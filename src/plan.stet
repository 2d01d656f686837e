// Works through a tour's days for one party: its staff, seats, beds and pack animals.
import ./fleet { cheapest_has_no_spare, hire_fleet, is_cheapest_fleet, no_vehicle_is_spare }
import ./money { Overflow }
import ./people { Group, Party }
import ./rooms {
  Room, assign_rooms, everyone_has_a_bed, no_room_is_spare, separate_guests_sleep_alone,
}
import ./seats { Car, assign_seats, everyone_has_a_seat }
import ./tour { Day, Guides, PackAnimals, Tour, Vehicle, is_just_enough }

pub data DayPlan { day: Day, cars: List<Car>, animals: Size, rooms: List<Room> }

pub type Plan {
  pub readonly group: Group,
  pub readonly guiding: Guides,
  pub readonly fleet: List<Vehicle>,
  pub readonly days: List<DayPlan>,
}
  claim is_just_enough(@group.guides, @guiding.guests_each, @group.party.guests)
  claim @fleet.size == @group.drivers
  claim @fleet.is_empty() or @days.any(planned => planned.day.has_drive)
  claim no_vehicle_is_spare(@fleet, @group.party.guests + @group.guides)
  claim every planned in @days { planned.has_just_enough_animals(@group) }
  claim every planned in @days { planned.provides_for(@group) }
  claim every planned in @days {
    if planned.day.has_drive { planned.cars.map(car => car.vehicle) == @fleet }
  }
  // Every night has a lodging, and so a bed for everyone.
  claim every index in 0..@days.size - 1 { @days[index].day.lodging is not none }

spec fn DayPlan.provides_for(self, group: Group) -> Bool {
  has_seats = if @day.has_drive { everyone_has_a_seat(group, @cars) } else { @cars.is_empty() }
  has_beds = match @day.lodging {
    some(lodging) => everyone_has_a_bed(group, @rooms, lodging.staff_beds)
      and no_room_is_spare(group, @rooms, lodging.staff_beds)
    none => @rooms.is_empty()
  }

  has_seats and has_beds and separate_guests_sleep_alone(group.party, @rooms)
}

spec fn DayPlan.has_just_enough_animals(self, group: Group) -> Bool {
  terms = @day.pack_animals else return @animals == 0
  load_kg = terms.camp_kg + terms.kg_per_person * (group.party.guests + group.guides)
  is_just_enough(@animals, terms.carries_kg, load_kg)
}

pub fn Plan.new(tour: Tour, party: Party) -> Plan {
  claim if succeeds {
    result.group.party == party and result.guiding == tour.guides
  }

  claim if succeeds { result.days.map(planned => planned.day) == tour.days }
  claim if succeeds {
    is_cheapest_fleet(result.fleet, tour, party.guests + result.group.guides, result.group.guides)
  }

  guides = party.guests.ceil_div(tour.guides.guests_each)
  passengers = Size.of(i128(party.guests) + guides) else fail Overflow {}
  fleet = hire_fleet(tour, passengers, guides)
  proof cheapest_has_no_spare(fleet, tour, passengers, guides)
  group = Group { party, guides, drivers: fleet.size }

  var days = List<DayPlan>()
  for day in tour.days {
    days.push(DayPlan {
      day,
      cars: if day.has_drive { assign_seats(group, fleet) } else { [] },
      // The drivers don't walk, so the animals carry nothing of theirs.
      animals: if day.pack_animals is some(animals) {
        animals_needed(animals, passengers)
      } else {
        0
      },
      rooms: if day.lodging is some(lodging) {
        assign_rooms(group, lodging.staff_beds)
      } else {
        []
      },
    })
  }

  Plan { group, guiding: tour.guides, fleet, days }
}

fn animals_needed(animals: PackAnimals, walkers: Size) -> Size {
  claim if succeeds {
    is_just_enough(result, animals.carries_kg, animals.camp_kg + animals.kg_per_person * walkers)
  }

  baggage_kg = animals.kg_per_person.checked_mul(walkers) else fail Overflow {}
  total_kg = baggage_kg.checked_add(animals.camp_kg) else fail Overflow {}
  Size.of(total_kg.ceil_div(animals.carries_kg)) else fail Overflow {}
}
