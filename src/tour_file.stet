// Reads a tour from JSON. README.md describes the file.
import json { Json }
import ./names { first_repeat, is_reserved, reserved_for_drivers }
import ./old_pricing { Terms }
import ./tour { Day, Fee, Guides, Lodging, Name, PackAnimals, Tour, Vehicle, has_transport }

data TourFile is Json {
  name: Name,
  old_pricing: Terms,
  guides: Guides,
  vehicles: List<Vehicle> = [],
  pack_animals: PackAnimals?,
  // This has no default, so that a tour's largest cost can't be left out by accident.
  nightly_fees: List<Fee>,
  lodgings: List<Lodging> = [],
  days: List<DayEntry>,
}

data DayEntry { title: Name, drive: Bool = false, trek: Bool = false, night: Name? }

pub data InvalidTour { reason: Text }

pub fn parse(source: [u8]) -> Tour {
  file = json.decode_strict<TourFile>(source) catch e { fail InvalidTour { reason: "{e}" } }
  file.tour()
}

fn TourFile.tour(self) -> Tour {
  // The vehicles and animals that are listed are never dropped altogether.
  claim if succeeds {
    result.vehicles == @vehicles and (@vehicles.is_empty() or result.days.any(day => day.has_drive))
  }

  claim if succeeds {
    @pack_animals is none or result.days.any(day => day.pack_animals == @pack_animals)
  }

  if @days.is_empty() { fail InvalidTour { reason: "the tour has no days" } }
  if @vehicles.any(vehicle => is_reserved(vehicle.name)) {
    reason = "a vehicle can't be named \"{reserved_for_drivers}\", as the drivers' wages are"
    fail InvalidTour { reason }
  }

  check_names("vehicles", @vehicles.map(vehicle => vehicle.name))
  check_names("lodgings", @lodgings.map(lodging => lodging.name))
  for lodging in @lodgings {
    check_names("fees at {lodging.name}", @fees_at(lodging).map(fee => fee.name))
  }

  var days = List<Day>()
  for index, entry in @days { days.push(@day(index + 1, entry)) }
  if not has_transport(days, @vehicles) {
    fail InvalidTour { reason: "the tour has a drive, but no vehicles" }
  }

  if not @vehicles.is_empty() and not days.any(day => day.has_drive) {
    fail InvalidTour { reason: "the tour has vehicles, but no day has a drive" }
  }

  if @pack_animals is not none and not @days.any(entry => entry.trek) {
    fail InvalidTour { reason: "the tour has pack_animals, but no day has a trek" }
  }

  Tour { name: @name, old_pricing: @old_pricing, guides: @guides, vehicles: @vehicles, days }
}

fn check_names(what: Str, names: [Name]) {
  if first_repeat(names) is some(name) {
    fail InvalidTour { reason: "two {what} are named \"{name}\"" }
  }
}

fn TourFile.fees_at(self, lodging: Lodging) -> List<Fee> { @nightly_fees + lodging.fees }

fn TourFile.day(self, number: Int, entry: DayEntry) -> Day {
  if entry.trek and @pack_animals is none {
    fail InvalidTour { reason: "day {number} has a trek, but the tour has no pack_animals" }
  }

  Day {
    title: entry.title,
    has_drive: entry.drive,
    pack_animals: if entry.trek { @pack_animals } else { none },
    lodging: @lodging(number, entry),
  }
}

// Returns the night's lodging, with the whole tour's nightly fees added to its own.
fn TourFile.lodging(self, number: Int, entry: DayEntry) -> Lodging? {
  name = entry.night else {
    if number == @days.size { return none }
    fail InvalidTour { reason: "day {number} needs a night, since it isn't the last day" }
  }

  lodging = @lodgings.first_where(listed => listed.name == name)
    else fail InvalidTour { reason: "day {number}: no lodging is named \"{name}\"" }
  Lodging { ..lodging, fees: @fees_at(lodging) }
}
