// Turns a sketch into the tour file that the program is given.
import ../tour_json { Amount }
import ./costing { costs }
import ./sketch { Sketch }

pub fn file_of(sketch: Sketch) -> Text {
  file_listing(sketch, sketch.has_drive(), sketch.has_trek())
}

// This may list what no day needs, or leave out what one does.
pub fn file_listing(sketch: Sketch, lists_vehicles: Bool, lists_animals: Bool) -> Text {
  var tour = tour_json.Tour {
    name: "sketch",
    old_pricing: tour_json.OldPricing {
      standard_size: sketch.standard_size,
      standard_cost: Amount.units(costs(sketch, sketch.standard_size, 0).sum()),
      markup_percent: sketch.markup_percent,
    },
    guides: tour_json.Guides {
      guests_each: sketch.guests_per_guide,
      per_day: Amount.units(sketch.guide_per_day),
    },
    nightly_fees: [
      fee("guest fee", sketch.guest_fee, "guest"),
      fee("person fee", sketch.person_fee, "person"),
    ],
    days: [],
  }

  if lists_vehicles {
    for index, vehicle in sketch.vehicles {
      tour.vehicles.push(tour_json.Vehicle {
        name: "vehicle {index}",
        seats: vehicle.passengers + 1,
        per_drive: Amount.units(vehicle.per_drive),
        driver_per_day: Amount.units(vehicle.driver_per_day),
      })
    }
  }

  if lists_animals {
    tour.pack_animals = tour_json.PackAnimals {
      per_day: Amount.units(sketch.animal_per_day),
      carries_kg: sketch.carries_kg,
      kg_per_person: sketch.kg_per_person,
      camp_kg: sketch.camp_kg,
    }
  }

  for index, day in sketch.days {
    lodging = day.lodging
    tour.lodgings.push(tour_json.Lodging {
      name: "lodging {index}",
      twin: Amount.units(lodging.twin),
      single: Amount.units(lodging.single),
      staff_room: Amount.units(lodging.staff_room),
      staff_beds: lodging.staff_beds,
      fees: [
        fee("group fee", lodging.group_fee, "group"),
        fee("bed tax", lodging.bed_tax, "person"),
      ],
    })

    tour.days.push(tour_json.Day {
      title: "title {index}",
      drive: day.drive,
      trek: day.trek,
      night: if index < sketch.nights() { "lodging {index}" } else { none },
    })
  }

  tour.file()
}

fn fee(name: Str, cents: Int, per: Str) -> tour_json.Fee {
  tour_json.Fee { name, amount: Amount.units(cents), per }
}
