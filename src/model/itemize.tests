// The model of what `itemize` prints.
import ./costing { Resource, costs }
import ./days { cars_on, group_for, items_on, rooms_on }
import ./sketch { Sketch }
import ./words { counted, money }

pub fn itemized(sketch: Sketch, guests: Int, separate: Int, shows_places: Bool) -> List<Text> {
  group = group_for(sketch, guests, separate)
  staff = "{counted(group.guides, "guide")}, {counted(group.fleet.size, "driver")}"
  var report: List<Text> = ["sketch: {counted(guests, "guest")}, {staff}"]
  for day in 0..sketch.days.size {
    night = if day < sketch.nights() { " (night: lodging {day})" } else { "" }
    report.push("Day {day + 1}: title {day}{night}")
    for item in items_on(sketch, group, day) {
      amount = money(item.quantity * item.rate)
      report.push("{item.what} {item.quantity} x {money(item.rate)} {amount}")
    }

    if shows_places {
      places = cars_on(sketch, group, day) + rooms_on(sketch, group, day)
      report += places.map(place => "- {place.name}: {place.people.join(", ")}")
    }
  }

  subtotals = costs(sketch, guests, separate)
  report += Resource.all.map(resource => "{resource.label} {money(subtotals[Int(resource)])}")
  report + ["Group cost {money(subtotals.sum())}"]
}
