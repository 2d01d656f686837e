// The model of what a party costs, and of the old markup.
import ./sketch { Sketch }

pub table Resource | label: Str {
  rooms            | "rooms"
  vehicles         | "vehicles"
  guides           | "guides"
  pack_animals     | "pack animals"
  fees             | "fees"
}

// Returns the cost of each Resource, in the table's order.
pub fn costs(sketch: Sketch, guests: Int, separate: Int) -> List<Int> {
  costs_with(sketch, cheapest_mix(sketch, guests, separate), guests, separate)
}

// The old markup's price per traveler, which is rounded up to a whole amount.
pub fn marked_up(sketch: Sketch, cents: Int, travelers: Int) -> Int {
  (cents * (100 + Int(sketch.markup_percent))).ceil_div(travelers * 10_000) * 100
}

pub fn new_quote(sketch: Sketch, guests: Int, separate: Int) -> Int {
  marked_up(sketch, costs(sketch, guests, separate).sum(), guests)
}

// A sketch's file gives its standard group's real cost, so every size was quoted that group's
// price.
pub fn old_quote(sketch: Sketch) -> Int { new_quote(sketch, sketch.standard_size, 0) }

pub fn fewest(need: Int, each_holds: Int) -> Int {
  var count = 0
  while count * each_holds < need { count += 1 }
  count
}

// How many of each kind of vehicle are hired, and what they cost for the whole tour.
pub data Mix { counts: List<Int>, cents: Int }

// Costs the whole tour with every mix. Of those that tie on both counts, `min_by` takes the first.
pub fn cheapest_mix(sketch: Sketch, guests: Int, separate: Int) -> Mix {
  if not sketch.has_drive() { return Mix { counts: [], cents: 0 } }

  mixes = every_mix(sketch, 0, guests + fewest(guests, sketch.guests_per_guide))
  mixes.min_by(mix => (costs_with(sketch, mix, guests, separate).sum(), mix.counts.sum()))
    else panic("there's a vehicle")
}

// Lists every mix of the kinds from `first` on, with the most of the earlier kinds first.
fn every_mix(sketch: Sketch, first: Int, passengers: Int) -> List<Mix> {
  kind = sketch.vehicles[first]
  each_costs =
    sketch.days.sum(day => kind.driver_per_day + if day.drive { kind.per_drive } else { 0 })
  most = fewest(passengers, kind.passengers)
  if first == sketch.vehicles.size - 1 { return [Mix { counts: [most], cents: most * each_costs }] }

  var mixes = List<Mix>()
  for count in reverse 0..most + 1 {
    for rest in every_mix(sketch, first + 1, passengers - count * kind.passengers) {
      mixes.push(Mix { counts: [count] + rest.counts, cents: count * each_costs + rest.cents })
    }
  }

  mixes
}

fn costs_with(sketch: Sketch, mix: Mix, guests: Int, separate: Int) -> List<Int> {
  guides = fewest(guests, sketch.guests_per_guide)
  drivers = mix.counts.sum()
  twins = max(guests - separate, 0) / 2
  var rooms = 0, fees = 0
  for day in sketch.days[..sketch.nights()] {
    lodging = day.lodging
    rooms += twins * lodging.twin + (guests - 2 * twins) * lodging.single
    rooms += fewest(guides + drivers, lodging.staff_beds) * lodging.staff_room
    fees += guests * sketch.guest_fee + lodging.group_fee
    fees += (guests + guides + drivers) * (sketch.person_fee + lodging.bed_tax)
  }

  guiding = guides * sketch.guide_per_day * sketch.days.size
  animals = fewest(sketch.camp_kg + (guests + guides) * sketch.kg_per_person, sketch.carries_kg)
  treks = sketch.days.count(day => day.trek)
  [rooms, mix.cents, guiding, animals * treks * sketch.animal_per_day, fees]
}
