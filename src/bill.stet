// Prices everything that a plan uses.
import ./fleet { cents_at_stake, could_hire, fleet_cents, staff_night_cents }
import ./money { Price, plus, times }
import ./names { reserved_for_drivers }
import ./people { Group, Party }
import ./plan { DayPlan, Plan }
import ./rooms { Room, RoomKind, no_room_is_spare }
import ./seats { Car }
import ./tour { Day, Fee, Lodging, Tour, Vehicle }

part bill_rules, lowest_bill, proofs/fixed_costs

// Drivers' wages count under vehicles, and the staff's beds under rooms.
pub table Resource | label: Str {
  rooms            | "rooms"
  vehicles         | "vehicles"
  guides           | "guides"
  pack_animals     | "pack animals"
  fees             | "fees"
}

// Something that's paid for on one day, by the unit. Days are counted from 0.
pub data Charge { day: Int, resource: Resource, what: Text, rate: Price }
pub data Item { charge: Charge, quantity: Size, amount: Price }

pub type Bill { pub readonly items: List<Item> = [], pub readonly total: Price = 0 }
  claim @total == @items.sum(item => item.amount)
  claim every item in @items { item.amount == item.charge.rate * item.quantity }
  claim every item in @items { item.quantity >= 1 }
  claim every charge: Charge { @items.count(item => item.charge == charge) <= 1 }

pub fn Bill.new(plan: Plan) -> Bill {
  // Nothing that the group uses is left off, or paid for twice.
  claim if succeeds {
    result.total.units
      == plan.days.sum(planned => daytime_cents(planned, plan) + night_cents(planned, plan.group))
  }

  // Each thing is billed under its own day, resource, name and rate, and nothing else is billed.
  claim if succeeds {
    every charge: Charge { result.quantity_of(charge) == quantity_used(charge, plan) }
  }

  claim if succeeds {
    every resource: Resource {
      result.cents_under(resource)
        == plan.days.sum(planned => resource_cents(resource, planned, plan))
    }
  }

  var bill = Bill {}
  for day, planned in plan.days {
    invariant every charge: Charge {
      bill.quantity_of(charge) == if charge.day < day { quantity_used(charge, plan) } else { 0 }
    }

    bill.add_daytime(day, planned, plan)
    bill.add_night(day, planned, plan.group)
  }

  bill
}

pub fn Bill.cost_of(self, resource: Resource) -> Price {
  claim result.units == @cents_under(resource)

  @items.filter(item => item.charge.resource == resource).sum(item => item.amount)
}

pub proof fn resources_add_up(bill: Bill) {
  claim bill.cost_of(:rooms)
      + bill.cost_of(:vehicles)
      + bill.cost_of(:guides)
      + bill.cost_of(:pack_animals)
      + bill.cost_of(:fees)
    == bill.total
}

fn Bill.add_daytime(edit self, day: Int, planned: DayPlan, plan: Plan) {
  claim if succeeds {
    @total.units == old @total.units + daytime_cents(planned, plan)
  }

  claim if succeeds {
    every charge: Charge {
      @quantity_of(charge)
        == (old self).quantity_of(charge)
          + if charge.day == day { used_by_day(charge, planned, plan) } else { 0 }
    }
  }

  claim if succeeds {
    every resource: Resource {
      added = if resource is :rooms | :fees { 0 } else { resource_cents(resource, planned, plan) }
      @cents_under(resource) == (old self).cents_under(resource) + added
    }
  }

  for index, car in planned.cars {
    invariant every charge: Charge {
      hires = if charge.day == day { hires_in(planned.cars[..index], charge) } else { 0 }
      @quantity_of(charge) == (old self).quantity_of(charge) + hires
    }

    invariant @grew_only_under(:vehicles, old self)

    vehicle = car.vehicle
    @add(Charge { day, resource: :vehicles, what: vehicle.name, rate: vehicle.per_drive }, 1)
  }

  spec with_hires = self
  for index, vehicle in plan.fleet {
    invariant every charge: Charge {
      wages = if charge.day == day { wages_in(plan.fleet[..index], charge) } else { 0 }
      @quantity_of(charge) == with_hires.quantity_of(charge) + wages
    }

    invariant @grew_only_under(:vehicles, old self)

    wage = vehicle.driver_per_day
    @add(Charge { day, resource: :vehicles, what: reserved_for_drivers, rate: wage }, 1)
  }

  guiding = Charge { day, resource: :guides, what: "guide", rate: plan.guiding.per_day }
  @add(guiding, plan.group.guides)
  if planned.day.pack_animals is some(animals) {
    charge = Charge { day, resource: :pack_animals, what: "pack animal", rate: animals.per_day }
    @add(charge, planned.animals)
  }
}

fn Bill.add_night(edit self, day: Int, planned: DayPlan, group: Group) {
  claim if succeeds {
    @total.units == old @total.units + night_cents(planned, group)
  }

  claim if succeeds {
    every charge: Charge {
      @quantity_of(charge)
        == (old self).quantity_of(charge)
          + if charge.day == day { used_at_night(charge, planned, group) } else { 0 }
    }
  }

  claim if succeeds {
    every resource: Resource {
      added = match resource {
        :rooms => room_cents(planned)
        :fees => fee_cents(planned, group)
        else => 0
      }

      @cents_under(resource) == (old self).cents_under(resource) + added
    }
  }

  lodging = planned.day.lodging else return
  for room in planned.rooms {
    rate = room_rate(lodging, room.kind)
    @add(Charge { day, resource: :rooms, what: room.kind.label, rate }, 1)
  }

  for fee in lodging.fees {
    @add(Charge { day, resource: :fees, what: fee.name, rate: fee.amount }, payers(fee, group))
  }
}

// A charge that the bill already has is added to its item.
fn Bill.add(edit self, take charge: Charge, quantity: Size) {
  claim if succeeds {
    @total.units == old (@total.units + charge.rate.units * quantity)
  }

  claim if succeeds {
    every other: Charge {
      @quantity_of(other)
        == (old self).quantity_of(other) + if other == old charge { quantity } else { 0 }
    }
  }

  claim if succeeds { @grew_only_under(old charge.resource, old self) }

  if quantity == 0 { return }

  amount = times(charge.rate, quantity)
  @total = plus(@total, amount)
  if edit @items.last_where(listed => listed.charge == charge) is some(item) {
    item.quantity += quantity
    item.amount += amount
  } else {
    @items.push(Item { charge, quantity, amount })
  }
}

fn room_rate(lodging: Lodging, kind: RoomKind) -> Price {
  match kind {
    :single => lodging.single
    :twin => lodging.twin
    :staff => lodging.staff_room
  }
}

fn payers(fee: Fee, group: Group) -> Size {
  match fee.per {
    :guest => group.party.guests
    :person => group.party.guests + group.guides + group.drivers
    :group => 1
  }
}
