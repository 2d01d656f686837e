// Reads a tour from JSON. README.md describes the file.
import json { Json }
import ./names { first_repeat, is_reserved, reserved_for_drivers }
import ./old_pricing { Terms }
import ./tour { Day, Fee, Guides, Lodging, Name, PackAnimals, Tour, Vehicle }

data TourFile is Json {
  name: Name,
  old_pricing: Terms,
  guides: Guides,
  vehicles: List<Vehicle> = [],
  pack_animals: PackAnimals?,
  // This has no default, so that a tour's largest cost can't be left out by accident.
  nightly_fees: List<Fee>,
  lodgings: List<Lodging> = [],
  days: List<DayEntry>,
}

data DayEntry { title: Name, drive: Bool = false, trek: Bool = false, night: Name? }

pub data InvalidTour { reason: Text }

pub fn parse(source: [u8]) -> Tour {
  file = json.decode_strict<TourFile>(source) catch e { fail InvalidTour { reason: "{e}" } }
  file.tour()
}

fn TourFile.tour(self) -> Tour {
  // The vehicles and animals that are listed are never dropped altogether.
  claim if succeeds {
    result.vehicles == @vehicles and (@vehicles.is_empty() or result.has_drive())
  }

  claim if succeeds {
    @pack_animals is none or result.days.any(day => day.pack_animals == @pack_animals)
  }

  @check()
  Tour {
    name: @name,
    old_pricing: @old_pricing,
    guides: @guides,
    vehicles: @vehicles,
    days: @days.map(entry => @day(entry)),
  }
}

fn TourFile.day(self, entry: DayEntry) -> Day {
  Day {
    title: entry.title,
    has_drive: entry.drive,
    pack_animals: if entry.trek { @pack_animals } else { none },
    lodging: if entry.night is some(name) { @lodging_named(name) } else { none },
  }
}

// Returns the lodging, with the whole tour's nightly fees added to its own.
fn TourFile.lodging_named(self, name: Name) -> Lodging? {
  lodging = try @lodgings.first_where(listed => listed.name == name)
  Lodging { ..lodging, fees: @fees_at(lodging) }
}

fn TourFile.fees_at(self, lodging: Lodging) -> List<Fee> { @nightly_fees + lodging.fees }

// Only the first fault is reported, so the order here decides what a file with several is told.
fn TourFile.check(self) {
  if @days.is_empty() { fail InvalidTour { reason: "the tour has no days" } }
  @check_names()

  vehicles = supply(not @vehicles.is_empty(), @days.find_where(entry => entry.drive))
  animals = supply(@pack_animals is not none, @days.find_where(entry => entry.trek))

  // A trek with no animals is its day's fault, and comes before that night's or a later one's.
  earlier_days = if animals is :missing(day) { day } else { @days.size }
  for day in 0..earlier_days { @check_night(day) }
  if supply_fault(vehicles, animals) is some(reason) { fail InvalidTour { reason } }
}

fn TourFile.check_names(self) {
  if @vehicles.any(vehicle => is_reserved(vehicle.name)) {
    reason = "a vehicle can't be named \"{reserved_for_drivers}\", as the drivers' wages are"
    fail InvalidTour { reason }
  }

  refuse_repeats("vehicles", @vehicles.map(vehicle => vehicle.name))
  refuse_repeats("lodgings", @lodgings.map(lodging => lodging.name))
  for lodging in @lodgings {
    refuse_repeats("fees at {lodging.name}", @fees_at(lodging).map(fee => fee.name))
  }
}

fn refuse_repeats(what: Str, names: [Name]) {
  if first_repeat(names) is some(name) {
    fail InvalidTour { reason: "two {what} are named \"{name}\"" }
  }
}

// Days are counted from 0, and shown from 1.
fn TourFile.check_night(self, day: Int) {
  name = @days[day].night else {
    if day == @days.size - 1 { return }
    fail InvalidTour { reason: "day {day + 1} needs a night, since it isn't the last day" }
  }

  if @lodging_named(name) is none {
    fail InvalidTour { reason: "day {day + 1}: no lodging is named \"{name}\"" }
  }
}

// Vehicles go with drives, and pack animals with treks. Each has to be listed if some day needs it,
// and only then.
type Supply = as_needed | missing(first_day: Int) | unused

table supply(is_listed: Bool, first_needed_on: Int?) -> Supply {
  false | some(day) => :missing(day)
  true  | none      => :unused
  _     | _         => :as_needed
}

table supply_fault(vehicles: Supply, animals: Supply) -> Text? {
  _           | :missing(day) => "day {day + 1} has a trek, but the tour has no pack_animals"
  :missing(_) | _             => "the tour has a drive, but no vehicles"
  :unused     | _             => "the tour has vehicles, but no day has a drive"
  _           | :unused       => "the tour has pack_animals, but no day has a trek"
  :as_needed  | :as_needed    => none
}
