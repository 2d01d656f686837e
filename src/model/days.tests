// The model of each day's seats, beds and items. `itemize` lists them, and a jump compares them.
import ./costing { Resource, cheapest_mix, fewest }
import ./sketch { Sketch }

// A party with its staff. `fleet` has an index into the sketch's vehicles for each one that's
// hired, with the largest first.
pub data Group { guests: Int, separate: Int, guides: Int, fleet: List<Int> }

// A vehicle or a room, and who is in it.
pub data Place { name: Text, rate: Int, people: List<Text> }

pub data Item { resource: Resource, what: Text, rate: Int, quantity: Int }

pub fn group_for(sketch: Sketch, guests: Int, separate: Int) -> Group {
  guides = fewest(guests, sketch.guests_per_guide)
  var fleet = List<Int>()
  for kind, count in cheapest_mix(sketch, guests, separate).counts { fleet.grow_by(count, kind) }
  Group {
    guests,
    separate,
    guides,
    fleet: fleet.sorted_by(kind => -sketch.vehicles[kind].passengers),
  }
}

fn named(role: Str, count: Int) -> List<Text> {
  List.filled_by(count, index => "{role} {index + 1}")
}

pub fn cars_on(sketch: Sketch, group: Group, day: Int) -> List<Place> {
  if not sketch.days[day].drive { return [] }

  var cars = List<Place>(), waiting = named("guide", group.guides) + named("guest", group.guests)
  for driver, kind in group.fleet {
    var people: List<Text> = ["driver {driver + 1}"]
    for _ in 0..min(sketch.vehicles[kind].passengers, waiting.size) {
      people.push(waiting.remove(0))
    }

    cars.push(Place { name: "vehicle {kind}", rate: sketch.vehicles[kind].per_drive, people })
  }

  cars
}

pub fn rooms_on(sketch: Sketch, group: Group, day: Int) -> List<Place> {
  if day >= sketch.nights() { return [] }

  lodging = sketch.days[day].lodging
  guests = named("guest", group.guests)
  alone = min(group.separate, group.guests)
  staff = named("guide", group.guides) + named("driver", group.fleet.size)
  var rooms = guests[..alone].map(guest => Place {
    name: "single room",
    rate: lodging.single,
    people: [guest],
  })

  for people in guests[alone..].chunks(2) {
    rooms.push(
      if people.size == 2 {
        Place { name: "twin room", rate: lodging.twin, people }
      } else {
        Place { name: "single room", rate: lodging.single, people }
      }
    )
  }

  for people in staff.chunks(lodging.staff_beds) {
    rooms.push(Place { name: "staff room", rate: lodging.staff_room, people })
  }

  rooms
}

pub fn items_on(sketch: Sketch, group: Group, day: Int) -> List<Item> {
  today = sketch.days[day]
  walkers = group.guests + group.guides
  var items = List<Item>()
  for car in cars_on(sketch, group, day) { tally(edit items, :vehicles, car.name, car.rate) }
  for kind in group.fleet {
    tally(edit items, :vehicles, "driver", sketch.vehicles[kind].driver_per_day)
  }

  tally(edit items, :guides, "guide", sketch.guide_per_day, group.guides)
  if today.trek {
    animals = fewest(sketch.camp_kg + walkers * sketch.kg_per_person, sketch.carries_kg)
    tally(edit items, :pack_animals, "pack animal", sketch.animal_per_day, animals)
  }

  for room in rooms_on(sketch, group, day) { tally(edit items, :rooms, room.name, room.rate) }
  if day < sketch.nights() {
    tally(edit items, :fees, "guest fee", sketch.guest_fee, group.guests)
    tally(edit items, :fees, "person fee", sketch.person_fee, walkers + group.fleet.size)
    tally(edit items, :fees, "group fee", today.lodging.group_fee)
    tally(edit items, :fees, "bed tax", today.lodging.bed_tax, walkers + group.fleet.size)
  }

  items.filter(item => item.quantity != 0)
}

fn tally(edit items: List<Item>, resource: Resource, what: Str, rate: Int, quantity: Int = 1) {
  if edit items.first_where(item => item.what == what and item.rate == rate) is some(listed) {
    listed.quantity += quantity
  } else {
    items.push(Item { resource, what, rate, quantity })
  }
}
