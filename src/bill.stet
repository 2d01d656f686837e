// Prices everything that a plan uses.
import ./money { Price, plus, times }
import ./people { Group }
import ./plan { DayPlan, Plan }
import ./rooms { RoomKind }
import ./tour { Fee, Lodging }

// Drivers' wages count under vehicles, and the staff's beds under rooms.
pub table Resource | label: Str {
  rooms            | "rooms"
  vehicles         | "vehicles"
  guides           | "guides"
  pack_animals     | "pack animals"
  fees             | "fees"
}

// Something that's paid for on one day, by the unit. Days are counted from 0.
pub data Charge { day: Int, resource: Resource, what: Text, rate: Price }
pub data Item { charge: Charge, quantity: Size, amount: Price }

pub type Bill { pub readonly items: List<Item> = [], pub readonly total: Price = 0 }
  claim @total == @items.sum(item => item.amount)
  claim every item in @items { item.amount == item.charge.rate * item.quantity }

pub fn Bill.new(plan: Plan) -> Bill {
  // Nothing that the group uses is left off, or paid for twice.
  claim if succeeds {
    result.total.units
      == plan.days.sum(planned => daytime_cents(planned, plan) + night_cents(planned, plan.group))
  }

  var bill = Bill {}
  for day, planned in plan.days {
    bill.add_daytime(day, planned, plan)
    bill.add_night(day, planned, plan.group)
  }

  bill
}

pub fn Bill.cost_of(self, resource: Resource) -> Price {
  @items.filter(item => item.charge.resource == resource).sum(item => item.amount)
}

pub proof fn resources_add_up(bill: Bill) {
  claim bill.cost_of(:rooms)
      + bill.cost_of(:vehicles)
      + bill.cost_of(:guides)
      + bill.cost_of(:pack_animals)
      + bill.cost_of(:fees)
    == bill.total
}

fn Bill.add_daytime(edit self, day: Int, planned: DayPlan, plan: Plan) {
  claim if succeeds {
    @total.units == old @total.units + daytime_cents(planned, plan)
  }

  for car in planned.cars {
    vehicle = car.vehicle
    @add(Charge { day, resource: :vehicles, what: vehicle.name, rate: vehicle.per_drive }, 1)
  }

  for vehicle in plan.fleet {
    @add(Charge { day, resource: :vehicles, what: "driver", rate: vehicle.driver_per_day }, 1)
  }

  guiding = Charge { day, resource: :guides, what: "guide", rate: plan.guiding.per_day }
  @add(guiding, plan.group.guides)
  if planned.day.pack_animals is some(animals) {
    charge = Charge { day, resource: :pack_animals, what: "pack animal", rate: animals.per_day }
    @add(charge, planned.animals)
  }
}

fn Bill.add_night(edit self, day: Int, planned: DayPlan, group: Group) {
  claim if succeeds {
    @total.units == old @total.units + night_cents(planned, group)
  }

  lodging = planned.day.lodging else return
  for room in planned.rooms {
    rate = room_rate(lodging, room.kind)
    @add(Charge { day, resource: :rooms, what: room.kind.label, rate }, 1)
  }

  for fee in lodging.fees {
    @add(Charge { day, resource: :fees, what: fee.name, rate: fee.amount }, payers(fee, group))
  }
}

// A charge that the bill already has is added to its item.
fn Bill.add(edit self, take charge: Charge, quantity: Size) {
  claim if succeeds {
    @total.units == old (@total.units + charge.rate.units * quantity)
  }

  amount = times(charge.rate, quantity)
  @total = plus(@total, amount)
  if edit @items.last_where(listed => listed.charge == charge) is some(item) {
    item.quantity += quantity
    item.amount += amount
  } else {
    @items.push(Item { charge, quantity, amount })
  }
}

fn room_rate(lodging: Lodging, kind: RoomKind) -> Price {
  match kind {
    :single => lodging.single
    :twin => lodging.twin
    :staff => lodging.staff_room
  }
}

fn payers(fee: Fee, group: Group) -> Size {
  match fee.per {
    :guest => group.party.guests
    :person => group.party.guests + group.guides + group.drivers
    :group => 1
  }
}

// What the company owes for a day. These share no helper with the code that they check.
spec fn daytime_cents(planned: DayPlan, plan: Plan) -> Int {
  planned.cars.sum(car => car.vehicle.per_drive.units)
    + plan.fleet.sum(vehicle => vehicle.driver_per_day.units)
    + plan.guiding.per_day.units * plan.group.guides
    + if planned.day.pack_animals is some(animals) {
      animals.per_day.units * planned.animals
    } else {
      0
    }
}

spec fn night_cents(planned: DayPlan, group: Group) -> Int {
  lodging = planned.day.lodging else return 0
  rooms = planned.rooms.sum(room => match room.kind {
    :single => lodging.single.units
    :twin => lodging.twin.units
    :staff => lodging.staff_room.units
  })

  fees = lodging.fees.sum(fee => match fee.per {
    :guest => fee.amount.units * group.party.guests
    :person => fee.amount.units * (group.party.guests + group.guides + group.drivers)
    :group => fee.amount.units
  })

  rooms + fees
}
