// A tour's days and rates, which are the same for a party of any size.
import ./money { Price }
import ./old_pricing { Terms }

pub type Name = Text where is_name(it), "can't be blank or have control characters"

fn is_name(text: Str) -> Bool {
  not text.is_blank() and not text.chars.any(char => char.is_unsafe_to_print())
}

pub type Count = Int where it >= 1
pub type Seats = Int where it >= 2, "must be at least 2, since the driver takes one"
pub type Kilograms = Int where it >= 0

pub data Guides { guests_each: Count, per_day: Price }
pub data Vehicle { name: Name, seats: Seats, per_drive: Price, driver_per_day: Price }

pub data PackAnimals {
  per_day: Price,
  carries_kg: Count,
  kg_per_person: Kilograms,
  camp_kg: Kilograms,
}

// A fee per person is paid for guides and drivers too.
pub type FeeBasis = guest | person | group
pub data Fee { name: Name, amount: Price, per: FeeBasis }

pub data Lodging {
  name: Name,
  twin: Price,
  single: Price,
  staff_room: Price,
  staff_beds: Count,
  fees: List<Fee> = [],
}

pub data Day { title: Name, has_drive: Bool, pack_animals: PackAnimals?, lodging: Lodging? }

pub data Tour {
  name: Name,
  old_pricing: Terms,
  guides: Guides,
  vehicles: List<Vehicle>,
  days: List<Day>,
} where has_every_night(days) and has_transport(days, vehicles)

// This is for claims. The code that they check works it out for itself.
pub spec fn Tour.has_drive(self) -> Bool { @days.any(day => day.has_drive) }

// Only the last day may end without a night's lodging.
pub fn has_every_night(days: [Day]) -> Bool {
  every index in 0..days.size - 1 { days[index].lodging is not none }
}

fn has_transport(days: [Day], vehicles: [Vehicle]) -> Bool {
  not vehicles.is_empty() or days.all(day => not day.has_drive)
}

// That many guides, animals or rooms meet the need, and one fewer wouldn't.
pub spec fn is_just_enough(count: Int, each_takes: Int, need: Int) -> Bool {
  (count - 1) * each_takes < need <= count * each_takes
}
