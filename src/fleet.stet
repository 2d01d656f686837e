// Chooses the cheapest mix of vehicles that has room for a number of passengers.
import ./money { Price, plus, times }
import ./tour { Count, Tour, Vehicle }

part proofs/fleet

// A vehicle, with the cost of its hire and its driver's wages for the whole tour.
data Offer { vehicle: Vehicle, cost: Price }

// The best fleet for some number of passengers: one offer, and the best fleet for those it leaves.
data Choice { cost: Price, vehicles: Size, offer_index: Size }

pub fn passenger_seats(vehicle: Vehicle) -> Count { vehicle.seats - 1 }

// What a vehicle and its driver cost for the whole tour.
spec fn tour_cents(vehicle: Vehicle, tour: Tour) -> Int {
  vehicle.per_drive.units * tour.days.count(day => day.has_drive)
    + vehicle.driver_per_day.units * tour.days.size
}

spec fn fleet_cents(fleet: [Vehicle], tour: Tour) -> Int {
  fleet.sum(vehicle => tour_cents(vehicle, tour))
}

pub spec fn could_hire(fleet: [Vehicle], tour: Tour, passengers: Int) -> Bool {
  fleet.sum(vehicle => vehicle.seats - 1) >= passengers
    and every vehicle in fleet { tour.vehicles.has(vehicle) }
}

// No other fleet costs less, and none that costs the same has fewer vehicles.
pub spec fn is_cheapest_fleet(fleet: [Vehicle], tour: Tour, passengers: Int) -> Bool {
  if not tour.days.any(day => day.has_drive) { return fleet.is_empty() }

  could_hire(fleet, tour, passengers) and every other: List<Vehicle> {
    if could_hire(other, tour, passengers) {
      (fleet_cents(fleet, tour), fleet.size) <= (fleet_cents(other, tour), other.size)
    }
  }
}

// Without any one of the vehicles, someone would have no seat.
pub spec fn no_vehicle_is_spare(fleet: [Vehicle], passengers: Int) -> Bool {
  every vehicle in fleet {
    fleet.sum(hired => hired.seats - 1) - (vehicle.seats - 1) < passengers
  }
}

// The same vehicles and drivers stay with the group for the whole tour. The largest come first.
pub fn hire_fleet(tour: Tour, passengers: Size) -> List<Vehicle> {
  claim if succeeds and tour.days.any(day => day.has_drive) {
    result.sum(vehicle => passenger_seats(vehicle)) >= passengers
  }

  claim if succeeds {
    every vehicle in result { tour.vehicles.has(vehicle) }
  }

  claim if succeeds { is_cheapest_fleet(result, tour, passengers) }

  drives = tour.days.count(day => day.has_drive)
  if drives == 0 { return [] }

  var offers = List<Offer>()
  for index, vehicle in tour.vehicles {
    invariant offers.map(offer => offer.vehicle) == tour.vehicles[..index]
    invariant are_priced(offers, tour)

    cost = plus(times(vehicle.per_drive, drives), times(vehicle.driver_per_day, tour.days.size))
    offers.push(Offer { vehicle, cost })
  }

  mix = cheapest_mix(offers, passengers)
  fleet = mix.map(offer => offer.vehicle)
  prove fleet_cents(fleet, tour) == cents_of(mix)
  prove every other: List<Vehicle> {
    if could_hire(other, tour, passengers) {
      (cents_of(mix), mix.size) <= (fleet_cents(other, tour), other.size)
    }
  } by {
    prove can_carry(offers_for(other, offers), offers, passengers) by {
      same_mix(other, offers, tour)
    }
  }

  fleet.sorted_by(vehicle => -vehicle.seats)
}

spec fn room_in(mix: [Offer]) -> Int { mix.sum(offer => offer.vehicle.seats - 1) }
spec fn cents_of(mix: [Offer]) -> Int { mix.sum(offer => offer.cost.units) }

spec fn can_carry(mix: [Offer], offers: [Offer], passengers: Int) -> Bool {
  room_in(mix) >= passengers and every offer in mix { offers.has(offer) }
}

fn Offer.leaves(self, passengers: Size) -> Size { max(passengers - passenger_seats(@vehicle), 0) }

fn cheapest_mix(offers: [Offer], passengers: Size) -> List<Offer> {
  require not offers.is_empty()
  claim if succeeds { can_carry(result, offers, passengers) }
  claim if succeeds {
    every other: List<Offer> {
      if can_carry(other, offers, passengers) {
        (cents_of(result), result.size) <= (cents_of(other), other.size)
      }
    }
  }

  var best: List<Choice> = [Choice { cost: 0, vehicles: 0, offer_index: 0 }]
  while best.size <= passengers {
    invariant is_solved(best, offers)

    best.push(next_choice(best, offers))
  }

  var mix = List<Offer>(), left = passengers
  while left > 0 {
    invariant can_carry(mix, offers, passengers - left)
    invariant cents_of(mix) + best[left].cost.units == best[passengers].cost.units
    invariant mix.size + best[left].vehicles == best[passengers].vehicles

    offer = offers[best[left].offer_index]
    mix.push(offer)
    left = offer.leaves(left)
  }

  prove every other: List<Offer> {
    if can_carry(other, offers, passengers) {
      best[passengers].score() <= (cents_of(other), other.size)
    }
  } by {
    no_mix_is_cheaper(best, offers, other, passengers)
  }

  mix
}

// Given the best fleet for each smaller number, returns the one for `best.size` passengers. A tie
// goes to fewer vehicles, since each driver needs a bed.
fn next_choice(best: [Choice], offers: [Offer]) -> Choice {
  require not best.is_empty() and not offers.is_empty()
  claim if succeeds { is_best(result, best.size, best, offers) }

  var choices = List<Choice>()
  for offer_index, offer in offers {
    invariant choices.size == offer_index
    invariant every index, choice in choices {
      choice.offer_index == index and choice.score() == score_with(offers[index], best.size, best)
    }

    rest = best[offer.leaves(best.size)]
    choices.push(Choice {
      cost: plus(offer.cost, rest.cost),
      vehicles: rest.vehicles + 1,
      offer_index,
    })
  }

  choices.min_by(choice => (choice.cost, choice.vehicles)) else panic("there's an offer")
}
