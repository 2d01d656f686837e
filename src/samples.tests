// The tours that several modules' tests share, and a way to ask why one is refused.
import ./tour { Tour }
import ./tour_file

pub const druk_path_json: [u8] = embed "../examples/druk-path.json"

pub fn druk_path() -> Tour { tour_file.parse(druk_path_json) }

// A tour that's small enough to cost by hand. The van takes a driver, a guide and six guests.
pub const weekend_json = `
  {
    "name": "Paro weekend",
    "old_pricing": {"standard_size": 6, "standard_cost": 1200, "markup_percent": 10},
    "guides": {"guests_each": 8, "per_day": 30},
    "vehicles": [{"name": "van", "seats": 8, "per_drive": 100, "driver_per_day": 10}],
    "nightly_fees": [{"name": "levy", "amount": 100, "per": "guest"}],
    "lodgings": [{"name": "inn", "twin": 100, "single": 80, "staff_room": 20, "staff_beds": 2}],
    "days": [{"title": "Arrive", "drive": true, "night": "inn"}, {"title": "Leave", "drive": true}]
  }
  `

// Returns the reason that a tour file is refused, or "accepted".
pub fn refusal(file: [u8]) -> Text {
  _ = tour_file.parse(file) catch e { return e.reason }
  "accepted"
}

// The same, for the Druk Path's file with one text replaced by another.
pub fn refusal_after(before: Str, after: Str) -> Text {
  refusal(druk_path_json.replace(before, after))
}
