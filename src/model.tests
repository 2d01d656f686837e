// Compares the program with a slow, plain costing of generated tours. The model follows README.md
// and NOTES.md, works in cents, and calls none of the program's code.
import ./bill { Resource }
import ./jumps
import ./people { Party }
import ./plan { Plan }
import ./quotes { Quote }
import ./tour_file { InvalidTour }
import ./tour_json { Amount }

pub type Cents = Int where 0 <= it <= 30_000
pub type Few = Int where 1 <= it <= 9
pub type Kg = Int where 0 <= it <= 40

pub data Ride { passengers: Few, hire: Cents, wage: Cents }

pub data Inn {
  twin: Cents,
  single: Cents,
  staff_room: Cents,
  staff_beds: Few,
  group_fee: Cents,
  bed_tax: Cents,  // This is a fee per person.
}

pub data Stage { drive: Bool, trek: Bool, inn: Inn }

pub type Stages = List<Stage> where 1 <= it.size <= 9
pub type Rides = List<Ride> where 1 <= it.size <= 4

pub data Sketch {
  stages: Stages,
  has_last_night: Bool,
  rides: Rides,
  guests_per_guide: Few,
  guide_wage: Cents,
  animal_hire: Cents,
  animal_kg: Few,
  person_kg: Kg,
  camp_kg: Kg,
  guest_fee: Cents,
  person_fee: Cents,
  standard_size: Few,
  markup_percent: u8,
}

fn Sketch.has_drive(self) -> Bool { @stages.any(stage => stage.drive) }

fn Sketch.has_trek(self) -> Bool { @stages.any(stage => stage.trek) }

pub fn Sketch.nights(self) -> Int {
  if @has_last_night { @stages.size } else { @stages.size - 1 }
}

pub fn Sketch.file(self) -> Text { @file_listing(@has_drive(), @has_trek()) }

fn fee(name: Str, cents: Int, per: Str) -> tour_json.Fee {
  tour_json.Fee { name, amount: Amount.units(cents), per }
}

fn Sketch.file_listing(self, lists_vehicles: Bool, lists_animals: Bool) -> Text {
  var tour = tour_json.Tour {
    name: "sketch",
    old_pricing: tour_json.OldPricing {
      standard_size: @standard_size,
      standard_cost: Amount.units(@costs(@standard_size, 0).sum()),
      markup_percent: @markup_percent,
    },
    guides: tour_json.Guides { guests_each: @guests_per_guide, per_day: Amount.units(@guide_wage) },
    nightly_fees: [fee("guest fee", @guest_fee, "guest"), fee("person fee", @person_fee, "person")],
    days: [],
  }

  if lists_vehicles {
    for index, ride in @rides {
      tour.vehicles.push(tour_json.Vehicle {
        name: "ride {index}",
        seats: ride.passengers + 1,
        per_drive: Amount.units(ride.hire),
        driver_per_day: Amount.units(ride.wage),
      })
    }
  }

  if lists_animals {
    tour.pack_animals = tour_json.PackAnimals {
      per_day: Amount.units(@animal_hire),
      carries_kg: @animal_kg,
      kg_per_person: @person_kg,
      camp_kg: @camp_kg,
    }
  }

  for index, stage in @stages {
    inn = stage.inn
    tour.lodgings.push(tour_json.Lodging {
      name: "inn {index}",
      twin: Amount.units(inn.twin),
      single: Amount.units(inn.single),
      staff_room: Amount.units(inn.staff_room),
      staff_beds: inn.staff_beds,
      fees: [fee("group fee", inn.group_fee, "group"), fee("bed tax", inn.bed_tax, "person")],
    })

    tour.days.push(tour_json.Day {
      title: "stage {index}",
      drive: stage.drive,
      trek: stage.trek,
      night: if index < @nights() { "inn {index}" } else { none },
    })
  }

  tour.file()
}

pub fn fewest(need: Int, each_holds: Int) -> Int {
  var count = 0
  while count * each_holds < need { count += 1 }
  count
}

// How many of each kind of ride are hired, and what they cost for the whole tour.
pub data Mix { counts: List<Int>, cents: Int }

// Lists every mix of the rides from `first` on, with the most of the earlier rides first.
fn Sketch.mixes(self, first: Int, passengers: Int) -> List<Mix> {
  ride = @rides[first]
  each_costs = @stages.sum(stage => ride.wage + if stage.drive { ride.hire } else { 0 })
  most = fewest(passengers, ride.passengers)
  if first == @rides.size - 1 { return [Mix { counts: [most], cents: most * each_costs }] }

  var mixes = List<Mix>()
  for count in reverse 0..most + 1 {
    for rest in @mixes(first + 1, passengers - count * ride.passengers) {
      mixes.push(Mix { counts: [count] + rest.counts, cents: count * each_costs + rest.cents })
    }
  }

  mixes
}

// Costs the whole tour with every mix. Of those that tie on both counts, `min_by` takes the first.
pub fn Sketch.transport(self, guests: Int, separate: Int) -> Mix {
  if not @has_drive() { return Mix { counts: [], cents: 0 } }

  mixes = @mixes(0, guests + fewest(guests, @guests_per_guide))
  mixes.min_by(mix => (@costs_with(mix, guests, separate).sum(), mix.counts.sum()))
    else panic("there's a ride")
}

// Returns the cost of the rooms, vehicles, guides, pack animals and fees.
pub fn Sketch.costs(self, guests: Int, separate: Int) -> List<Int> {
  @costs_with(@transport(guests, separate), guests, separate)
}

fn Sketch.costs_with(self, mix: Mix, guests: Int, separate: Int) -> List<Int> {
  guides = fewest(guests, @guests_per_guide)
  drivers = mix.counts.sum()
  twins = max(guests - separate, 0) / 2
  var rooms = 0, fees = 0
  for stage in @stages[..@nights()] {
    inn = stage.inn
    rooms += twins * inn.twin + (guests - 2 * twins) * inn.single
    rooms += fewest(guides + drivers, inn.staff_beds) * inn.staff_room
    fees += guests * @guest_fee + inn.group_fee
    fees += (guests + guides + drivers) * (@person_fee + inn.bed_tax)
  }

  animals = fewest(@camp_kg + (guests + guides) * @person_kg, @animal_kg)
  treks = @stages.count(stage => stage.trek)
  [rooms, mix.cents, guides * @guide_wage * @stages.size, animals * treks * @animal_hire, fees]
}

pub fn Sketch.price(self, guests: Int, separate: Int) -> Int {
  marked_up = @costs(guests, separate).sum() * (100 + Int(@markup_percent))
  marked_up.ceil_div(guests * 10_000) * 100
}

test "a file lists vehicles just if it has a drive, and animals just if it has a trek" (
  sketch: Sketch,
  lists_vehicles: Bool,
  lists_animals: Bool,
) {
  file = sketch.file_listing(lists_vehicles, lists_animals)
  if lists_vehicles == sketch.has_drive() and lists_animals == sketch.has_trek() {
    expect tour_file.parse(file).days.size == sketch.stages.size
  } else {
    expect tour_file.parse(file) fails InvalidTour { .. }
  }
}

test "costs, quotes, losses and jumps match the model" (sketch: Sketch, asked: Few?) {
  tour = tour_file.parse(sketch.file())
  separate: Size = asked else 0
  old_price = sketch.price(sketch.standard_size, 0)
  for guests in 1..=20 {
    quote = Quote.new(tour, Party { guests, separate })
    costs = sketch.costs(guests, separate)
    expect Resource.all.map(resource => quote.bill.cost_of(resource).units) == costs
    expect quote.bill.total.units == costs.sum()
    expect quote.old_price.units == old_price
    expect quote.new_price.units == sketch.price(guests, separate)
    expect quote.was_a_loss() == (old_price * guests < costs.sum())

    next_costs = sketch.costs(guests + 1, separate)
    rises =
      List.filled_by(costs.size, index => next_costs[index] * guests - costs[index] * (guests + 1))
    causes = jumps.causes(quote, Quote.new(tour, Party { guests: guests + 1, separate }))
    expected: List<Int> = if rises.sum() > 0 {
      rises.filter(rise => rise > 0).sorted().reversed()
    } else {
      []
    }

    expect causes.map(resource => rises[Int(resource)]) == expected
  }
}

// With every price that bears on the choice at 0, 1 or 2 cents, many mixes tie.
fn with_ties(take sketch: Sketch) -> Sketch {
  sketch.person_fee %= 3
  for edit ride in sketch.rides {
    ride.hire %= 3
    ride.wage %= 3
  }

  for edit stage in sketch.stages {
    stage.inn.staff_room %= 3
    stage.inn.bed_tax %= 3
  }

  sketch
}

test "ties are settled as in the model" (drawn: Sketch) {
  sketch = with_ties(drawn)
  tour = tour_file.parse(sketch.file())
  for guests in 1..=12 {
    fleet = Plan.new(tour, Party { guests }).fleet
    for kind, count in sketch.transport(guests, 0).counts {
      expect fleet.count(vehicle => vehicle.name == "ride {kind}") == count
    }
  }
}
