// Writes a tour file for a test. These records follow README.md, and aren't the program's own, so a
// slip in a field's name there can't hide here.
import json { Json }

pub type Amount = Decimal(2)

pub data Tour {
  name: Text = "test tour",
  old_pricing: OldPricing = OldPricing { standard_size: 1, standard_cost: 1, markup_percent: 0 },
  guides: Guides = Guides { guests_each: 1, per_day: 1 },
  vehicles: List<Vehicle> = [],
  pack_animals: PackAnimals? = none,
  nightly_fees: List<Fee> = [],
  lodgings: List<Lodging> = [],
  days: List<Day>,
}

pub data OldPricing { standard_size: Int, standard_cost: Amount, markup_percent: Int }
pub data Guides { guests_each: Int, per_day: Amount }
pub data Vehicle { name: Text, seats: Int, per_drive: Amount, driver_per_day: Amount }
pub data PackAnimals { per_day: Amount, carries_kg: Int, kg_per_person: Int, camp_kg: Int }
pub data Fee { name: Text, amount: Amount, per: Text }

pub data Lodging {
  name: Text,
  twin: Amount,
  single: Amount,
  staff_room: Amount,
  staff_beds: Int,
  fees: List<Fee>,
}

pub data Day { title: Text = "a day", drive: Bool = false, trek: Bool = false, night: Text? = none }

// The sample tours leave out what they don't have, so these try the other way to say it.
Tour is Json { writes_null = true }
Day is Json { writes_null = true }

pub fn Tour.file(self) -> Text { json.encode(self) }
