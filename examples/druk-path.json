{
  "name": "Druk Path trek",
  "old_pricing": { "standard_size": 6, "standard_cost": 6538, "markup_percent": 8 },
  "guides": { "guests_each": 8, "per_day": 45 },
  "vehicles": [
    { "name": "minibus", "seats": 8, "per_drive": 130, "driver_per_day": 25 },
    { "name": "SUV", "seats": 4, "per_drive": 95, "driver_per_day": 25 }
  ],
  "pack_animals": { "per_day": 22, "carries_kg": 50, "kg_per_person": 25, "camp_kg": 125 },
  "nightly_fees": [{ "name": "development fee", "amount": 100, "per": "guest" }],
  "lodgings": [
    { "name": "Paro hotel", "twin": 90, "single": 75, "staff_room": 20, "staff_beds": 2 },
    { "name": "Thimphu hotel", "twin": 110, "single": 85, "staff_room": 24, "staff_beds": 3 },
    {
      "name": "camp", "twin": 30, "single": 25, "staff_room": 10, "staff_beds": 2,
      "fees": [{ "name": "campsite fee", "amount": 12, "per": "group" }]
    }
  ],
  "days": [
    { "title": "Arrive in Paro", "drive": true, "night": "Paro hotel" },
    { "title": "Trek to Jele Dzong", "drive": true, "trek": true, "night": "camp" },
    { "title": "Trek to Jimilang Tsho", "trek": true, "night": "camp" },
    { "title": "Trek to Phajoding", "trek": true, "night": "camp" },
    { "title": "Down to Thimphu", "drive": true, "trek": true, "night": "Thimphu hotel" },
    { "title": "Tiger's Nest", "drive": true, "night": "Paro hotel" },
    { "title": "To the airport", "drive": true }
  ]
}
