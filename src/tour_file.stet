// Reads a tour from JSON. README.md describes the file.
import json { Json }
import unicode
import ./old_pricing { Terms }
import ./tour { Day, Fee, Guides, Lodging, Name, PackAnimals, Tour, Vehicle, has_transport }

data TourFile is Json {
  name: Name,
  old_pricing: Terms,
  guides: Guides,
  vehicles: List<Vehicle> = [],
  pack_animals: PackAnimals?,
  // This has no default, so that a tour's largest cost can't be left out by accident.
  nightly_fees: List<Fee>,
  lodgings: List<Lodging> = [],
  days: List<DayEntry>,
}

data DayEntry { title: Name, drive: Bool = false, trek: Bool = false, night: Name? }

pub data InvalidTour { reason: Text }

pub fn parse(source: [u8]) -> Tour {
  file = json.decode_strict<TourFile>(source) catch e { fail InvalidTour { reason: "{e}" } }
  if file.days.is_empty() { fail InvalidTour { reason: "the tour has no days" } }
  if file.vehicles.any(vehicle => unicode.name_key(vehicle.name) == "driver") {
    fail InvalidTour { reason: `a vehicle can't be named "driver", as the drivers' wages are` }
  }

  check_names("vehicles", file.vehicles.map(vehicle => vehicle.name))
  check_names("lodgings", file.lodgings.map(lodging => lodging.name))
  for lodging in file.lodgings {
    check_names("fees at {lodging.name}", file.fees_at(lodging).map(fee => fee.name))
  }

  var days = List<Day>()
  for index, entry in file.days { days.push(file.day(index + 1, entry)) }
  if not has_transport(days, file.vehicles) {
    fail InvalidTour { reason: "the tour has a drive, but no vehicles" }
  }

  Tour {
    name: file.name,
    old_pricing: file.old_pricing,
    guides: file.guides,
    vehicles: file.vehicles,
    days,
  }
}

fn check_names(what: Str, names: [Name]) {
  var seen = Set<Text>()
  for name in names {
    if not seen.add(unicode.name_key(name)) {
      fail InvalidTour { reason: "two {what} are named \"{name}\"" }
    }
  }
}

fn TourFile.fees_at(self, lodging: Lodging) -> List<Fee> { @nightly_fees + lodging.fees }

fn TourFile.day(self, number: Int, entry: DayEntry) -> Day {
  if entry.trek and @pack_animals is none {
    fail InvalidTour { reason: "day {number} has a trek, but the tour has no pack_animals" }
  }

  Day {
    title: entry.title,
    has_drive: entry.drive,
    pack_animals: if entry.trek { @pack_animals } else { none },
    lodging: @lodging(number, entry),
  }
}

// Returns the night's lodging, with the whole tour's nightly fees added to its own.
fn TourFile.lodging(self, number: Int, entry: DayEntry) -> Lodging? {
  name = entry.night else {
    if number == @days.size { return none }
    fail InvalidTour { reason: "day {number} needs a night, since it isn't the last day" }
  }

  lodging = @lodgings.first_where(listed => listed.name == name)
    else fail InvalidTour { reason: "day {number}: no lodging is named \"{name}\"" }
  Lodging { ..lodging, fees: @fees_at(lodging) }
}
