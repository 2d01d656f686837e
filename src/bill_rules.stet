// What a plan's bill should hold. These share no helper with the code that they check.
part of bill

spec fn daytime_cents(planned: DayPlan, plan: Plan) -> Int {
  vehicle_cents(planned, plan) + guide_cents(plan) + animal_cents(planned)
}

spec fn night_cents(planned: DayPlan, group: Group) -> Int {
  room_cents(planned) + fee_cents(planned, group)
}

spec fn resource_cents(resource: Resource, planned: DayPlan, plan: Plan) -> Int {
  match resource {
    :rooms => room_cents(planned)
    :vehicles => vehicle_cents(planned, plan)
    :guides => guide_cents(plan)
    :pack_animals => animal_cents(planned)
    :fees => fee_cents(planned, plan.group)
  }
}

spec fn vehicle_cents(planned: DayPlan, plan: Plan) -> Int {
  planned.cars.sum(car => car.vehicle.per_drive.units)
    + plan.fleet.sum(vehicle => vehicle.driver_per_day.units)
}

spec fn guide_cents(plan: Plan) -> Int { plan.guiding.per_day.units * plan.group.guides }

spec fn animal_cents(planned: DayPlan) -> Int {
  animals = planned.day.pack_animals else return 0
  animals.per_day.units * planned.animals
}

spec fn room_cents(planned: DayPlan) -> Int {
  lodging = planned.day.lodging else return 0
  planned.rooms.sum(room => match room.kind {
    :single => lodging.single.units
    :twin => lodging.twin.units
    :staff => lodging.staff_room.units
  })
}

spec fn fee_cents(planned: DayPlan, group: Group) -> Int {
  lodging = planned.day.lodging else return 0
  lodging.fees.sum(fee => fee.amount.units * times_owed(fee, group))
}

pub spec fn Bill.cents_under(self, resource: Resource) -> Int {
  @items.sum(item => if item.charge.resource == resource { item.amount.units } else { 0 })
}

spec fn Bill.grew_only_under(self, grown: Resource, earlier: Bill) -> Bool {
  every resource: Resource {
    added = if resource == grown { @total.units - earlier.total.units } else { 0 }
    @cents_under(resource) == earlier.cents_under(resource) + added
  }
}

spec fn Bill.quantity_of(self, charge: Charge) -> Int {
  @items.sum(item => if item.charge == charge { item.quantity } else { 0 })
}

// How many of the thing that a charge describes the plan has on the charge's day.
spec fn quantity_used(charge: Charge, plan: Plan) -> Int {
  planned = plan.days.get(charge.day) else return 0
  used_by_day(charge, planned, plan) + used_at_night(charge, planned, plan.group)
}

spec fn used_by_day(charge: Charge, planned: DayPlan, plan: Plan) -> Int {
  hires_in(planned.cars, charge)
    + wages_in(plan.fleet, charge)
    + (if charge.is_for(:guides, "guide", plan.guiding.per_day) { plan.group.guides } else { 0 })
    + if planned.day.pack_animals is some(animals)
        and charge.is_for(:pack_animals, "pack animal", animals.per_day) {
          planned.animals
        } else {
          0
        }
}

spec fn hires_in(cars: [Car], charge: Charge) -> Int {
  cars.count(car => charge.is_for(:vehicles, car.vehicle.name, car.vehicle.per_drive))
}

spec fn wages_in(fleet: [Vehicle], charge: Charge) -> Int {
  fleet.count(vehicle => charge.is_for(:vehicles, "driver", vehicle.driver_per_day))
}

spec fn used_at_night(charge: Charge, planned: DayPlan, group: Group) -> Int {
  lodging = planned.day.lodging else return 0
  rooms = planned.rooms.count(room => match room.kind {
    :single => charge.is_for(:rooms, "single room", lodging.single)
    :twin => charge.is_for(:rooms, "twin room", lodging.twin)
    :staff => charge.is_for(:rooms, "staff room", lodging.staff_room)
  })

  fees = lodging.fees.sum(fee => if charge.is_for(:fees, fee.name, fee.amount) {
    times_owed(fee, group)
  } else {
    0
  })

  rooms + fees
}

spec fn times_owed(fee: Fee, group: Group) -> Int {
  match fee.per {
    :guest => group.party.guests
    :person => group.party.guests + group.guides + group.drivers
    :group => 1
  }
}

spec fn Charge.is_for(self, resource: Resource, what: Str, rate: Price) -> Bool {
  @resource == resource and @what == what and @rate == rate
}
