// Start here to read the slow model. It works out, in the plainest way, what README.md and NOTES.md
// say that the program gives. It counts in cents and calls none of the program's code. The tests
// that compare the two are beside the modules that they check, and have "model" in their titles.
//
// sketch_file.tests writes a sketch as a tour file, and costing.tests costs it. itemize.tests,
// compare.tests and sheet.tests each give one command's report, and the other files help them.
//
// A Sketch is a small tour that a test can generate. Its parts have the names that they have in a
// tour file, with ranges that keep the model quick. Each day has a lodging of its own.

pub type Cents = Int where 0 <= it <= 30_000
pub type Few = Int where 1 <= it <= 9
pub type Guests = Int where 1 <= it <= 20
pub type Kg = Int where 0 <= it <= 40

// `passengers` is the number of seats, less the driver's.
pub data Vehicle { passengers: Few, per_drive: Cents, driver_per_day: Cents }

pub data Lodging {
  twin: Cents,
  single: Cents,
  staff_room: Cents,
  staff_beds: Few,
  group_fee: Cents,
  bed_tax: Cents,  // This is a fee per person.
}

pub data Day { drive: Bool, trek: Bool, lodging: Lodging }

pub type Days = List<Day> where 1 <= it.size <= 9
pub type Vehicles = List<Vehicle> where 1 <= it.size <= 4

pub data Sketch {
  days: Days,
  has_last_night: Bool,
  vehicles: Vehicles,
  guests_per_guide: Few,
  guide_per_day: Cents,
  animal_per_day: Cents,
  carries_kg: Few,
  kg_per_person: Kg,
  camp_kg: Kg,
  guest_fee: Cents,  // This and the next are the nightly fees.
  person_fee: Cents,
  standard_size: Few,
  markup_percent: u8,
}

pub fn Sketch.has_drive(self) -> Bool { @days.any(day => day.drive) }

pub fn Sketch.has_trek(self) -> Bool { @days.any(day => day.trek) }

pub fn Sketch.nights(self) -> Int {
  if @has_last_night { @days.size } else { @days.size - 1 }
}
