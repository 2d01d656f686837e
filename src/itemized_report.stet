// Writes one party's costs, day by day.
import unicode
import ./bill { Bill, Item, Resource }
import ./money { shown }
import ./people { Person }
import ./plan { DayPlan, Plan }

pub fn write(tour_name: Str, plan: Plan, bill: Bill, shows_places: Bool) -> Text {
  group = plan.group
  counts = [
    group.party.guests.with_noun("guest"),
    group.guides.with_noun("guide"),
    group.drivers.with_noun("driver"),
  ]

  var report = "{tour_name}: {counts.join(", ")}\n"
  for day, planned in plan.days {
    report.add("\n{heading(day, planned)}\n")
    report.add(item_table(bill.items.filter(item => item.charge.day == day)))
    if shows_places { report.add(places(planned)) }
  }

  "{report}\n{totals(bill)}"
}

fn heading(day: Int, planned: DayPlan) -> Text {
  title = "Day {day + 1}: {planned.day.title}"
  if planned.day.lodging is some(lodging) { "{title} (night: {lodging.name})" } else { title }
}

fn item_table(items: [Item]) -> Text {
  var rows = List<List<Text>>()
  for item in items {
    charge = item.charge
    rows.push(["", charge.what, "{item.quantity} x", shown(charge.rate), shown(item.amount)])
  }

  unicode.format_table(rows, [:left, :left, :right, :right, :right])
}

fn places(planned: DayPlan) -> Text {
  var text = ""
  for car in planned.cars { text.add(place(car.vehicle.name, car.riders)) }
  for room in planned.rooms { text.add(place(room.kind.label, room.sleepers)) }
  text
}

fn place(name: Str, people: [Person]) -> Text {
  "  - {name}: {people.map(person => person.label()).join(", ")}\n"
}

fn totals(bill: Bill) -> Text {
  var rows = List<List<Text>>()
  for resource in Resource.all { rows.push([resource.label, shown(bill.cost_of(resource))]) }
  rows.push(["Group cost", shown(bill.total)])
  unicode.format_table(rows, [:left, :right])
}
