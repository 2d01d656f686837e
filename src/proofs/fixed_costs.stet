// Why the rest of the bill, apart from `cents_at_stake`, is the same for every fleet. This is step
// 2 of the argument at the top of src/fleet.stet.
part of bill

spec fn plan_cents(plan: Plan) -> Int {
  plan.days.sum(planned => daytime_cents(planned, plan) + night_cents(planned, plan.group))
}

proof fn only_the_stake_differs(plan: Plan, other: Plan, tour: Tour, party: Party) {
  require is_plan_for(plan, tour, party) and is_plan_for(other, tour, party)
  claim plan.group.guides == other.group.guides
  claim plan_cents(plan) - cents_at_stake(plan.fleet, tour, plan.group.guides)
    == plan_cents(other) - cents_at_stake(other.fleet, tour, other.group.guides)

  plan_splits(plan, tour, party)
  plan_splits(other, tour, party)
}

proof fn plan_splits(plan: Plan, tour: Tour, party: Party) {
  require is_plan_for(plan, tour, party)

  spec guides = party.guests.ceil_div(tour.guides.guests_each)
  claim plan.group.guides == guides
  claim plan_cents(plan)
    == cents_at_stake(plan.fleet, tour, guides)
      + tour.days.sum(day => fixed_cents(day, tour, party, guides))

  prove plan.group.guides == guides
  prove every planned in plan.days {
    daytime_cents(planned, plan) + night_cents(planned, plan.group)
      == fleet_day_cents(plan.fleet, planned.day)
        + staff_night_cents(planned.day, guides + plan.fleet.size)
        + fixed_cents(planned.day, tour, party, guides)
  } by {
    prove animal_cents(planned) == fixed_animal_cents(planned.day, party.guests + guides)
    night_splits(planned, plan.group)
  }

  fleet_by_days(plan.fleet, tour)
}

// What a day costs whichever vehicles are hired.
spec fn fixed_cents(day: Day, tour: Tour, party: Party, guides: Int) -> Int {
  tour.guides.per_day.units * guides
    + fixed_animal_cents(day, party.guests + guides)
    + guest_night_cents(day, party)
}

spec fn fixed_animal_cents(day: Day, walkers: Int) -> Int {
  animals = day.pack_animals else return 0
  animals.per_day.units
    * (animals.camp_kg + animals.kg_per_person * walkers).ceil_div(animals.carries_kg)
}

spec fn guest_night_cents(day: Day, party: Party) -> Int {
  lodging = day.lodging else return 0
  twins = max(party.guests - party.separate, 0) / 2
  lodging.twin.units * twins
    + lodging.single.units * (party.guests - 2 * twins)
    + lodging.fees.sum(fee => fee.amount.units * if fee.per is :group { 1 } else { party.guests })
}

proof fn night_splits(planned: DayPlan, group: Group) {
  require if planned.day.lodging is some(lodging) {
    no_room_is_spare(group, planned.rooms, lodging.staff_beds)
  }

  claim night_cents(planned, group)
    == guest_night_cents(planned.day, group.party)
      + staff_night_cents(planned.day, group.guides + group.drivers)

  if planned.day.lodging is some(lodging) {
    spec staff = group.guides + group.drivers
    rooms_by_kind(planned.rooms, lodging)
    prove planned.rooms.count(room => room.kind == :staff) == staff.ceil_div(lodging.staff_beds)
    prove fee_cents(planned, group)
      == lodging.fees.sum(
        fee => fee.amount.units * if fee.per is :group { 1 } else { group.party.guests }
      ) + lodging.fees.sum(fee => if fee.per is :person { fee.amount.units * staff } else { 0 })
  }
}

proof fn rooms_by_kind(rooms: [Room], lodging: Lodging) {
  claim rooms.sum(room => match room.kind {
    :single => lodging.single.units
    :twin => lodging.twin.units
    :staff => lodging.staff_room.units
  })
    == lodging.single.units * rooms.count(room => room.kind == :single)
      + lodging.twin.units * rooms.count(room => room.kind == :twin)
      + lodging.staff_room.units * rooms.count(room => room.kind == :staff)

  if not rooms.is_empty() { rooms_by_kind(rooms[..rooms.size - 1], lodging) }
}

spec fn fleet_day_cents(fleet: [Vehicle], day: Day) -> Int {
  (if day.has_drive { fleet.sum(vehicle => vehicle.per_drive.units) } else { 0 })
    + fleet.sum(vehicle => vehicle.driver_per_day.units)
}

proof fn fleet_by_days(fleet: [Vehicle], tour: Tour) {
  claim tour.days.sum(day => fleet_day_cents(fleet, day)) == fleet_cents(fleet, tour)

  if fleet.last() is some(last) {
    spec others = fleet[..fleet.size - 1]
    fleet_by_days(others, tour)
    vehicle_by_days(last, tour.days)
    prove every day in tour.days {
      fleet_day_cents(fleet, day) == fleet_day_cents(others, day) + vehicle_day_cents(last, day)
    }
  }
}

spec fn vehicle_day_cents(vehicle: Vehicle, day: Day) -> Int {
  vehicle.driver_per_day.units + if day.has_drive { vehicle.per_drive.units } else { 0 }
}

proof fn vehicle_by_days(vehicle: Vehicle, days: [Day]) {
  claim days.sum(day => vehicle_day_cents(vehicle, day))
    == vehicle.per_drive.units * days.count(day => day.has_drive)
      + vehicle.driver_per_day.units * days.size

  if not days.is_empty() { vehicle_by_days(vehicle, days[..days.size - 1]) }
}
