// Chooses the mix of vehicles that seats a number of passengers and makes the whole bill lowest.
//
// Start here to see why no other mix would give a lower bill. The argument has three steps:
// 1. Only a part of the bill depends on the fleet, and `cents_at_stake` below is that part.
//    `hire_fleet` claims that no fleet with enough seats makes it lower. proofs/fleet.stet shows
//    that the search misses none.
// 2. The rest of the bill is the same for every fleet, as proofs/fixed_costs.stet shows.
// 3. So no other plan has a lower bill. lowest_bill.stet claims that of the bill itself.
import ./tour { Count, Day, Tour, Vehicle }

part proofs/fleet

// This is wider than a Price, so that a mix that's too dear to bill just loses to the others.
type Cents = i128 where it >= 0

// A vehicle, with the cost of its hire and its driver's wages for the whole tour.
data Offer { vehicle: Vehicle, cost: Cents }

// A fleet for some number of passengers: one offer, and one of the choices for those it leaves.
data Choice { cost: Cents, vehicles: Size, offer_index: Size, rest_index: Size }

pub fn passenger_seats(vehicle: Vehicle) -> Count { vehicle.seats - 1 }

// What a vehicle and its driver cost for the whole tour.
spec fn tour_cents(vehicle: Vehicle, tour: Tour) -> Int {
  vehicle.per_drive.units * tour.days.count(day => day.has_drive)
    + vehicle.driver_per_day.units * tour.days.size
}

pub spec fn fleet_cents(fleet: [Vehicle], tour: Tour) -> Int {
  fleet.sum(vehicle => tour_cents(vehicle, tour))
}

// What the staff's rooms and fees cost on one day.
pub spec fn staff_night_cents(day: Day, staff: Int) -> Int {
  lodging = day.lodging else return 0
  lodging.staff_room.units * staff.ceil_div(lodging.staff_beds)
    + lodging.fees.sum(fee => if fee.per is :person { fee.amount.units * staff } else { 0 })
}

spec fn staff_cents(tour: Tour, staff: Int) -> Int {
  tour.days.sum(day => staff_night_cents(day, staff))
}

// All of the bill that depends on the fleet. Guides are included because they share with drivers.
pub spec fn cents_at_stake(fleet: [Vehicle], tour: Tour, guides: Int) -> Int {
  fleet_cents(fleet, tour) + staff_cents(tour, guides + fleet.size)
}

pub spec fn could_hire(fleet: [Vehicle], tour: Tour, passengers: Int) -> Bool {
  fleet.sum(vehicle => vehicle.seats - 1) >= passengers
    and every vehicle in fleet { tour.vehicles.has(vehicle) }
}

// With no drive, there's no fleet. Otherwise it's made of the tour's vehicles and seats everyone,
// no other such fleet costs less, and none that costs the same has fewer vehicles.
pub spec fn is_cheapest_fleet(fleet: [Vehicle], tour: Tour, passengers: Int, guides: Int) -> Bool {
  if not tour.has_drive() { return fleet.is_empty() }

  could_hire(fleet, tour, passengers) and every other: List<Vehicle> {
    if could_hire(other, tour, passengers) {
      (cents_at_stake(fleet, tour, guides), fleet.size)
        <= (cents_at_stake(other, tour, guides), other.size)
    }
  }
}

// Without any one of the vehicles, someone would have no seat.
pub spec fn no_vehicle_is_spare(fleet: [Vehicle], passengers: Int) -> Bool {
  every vehicle in fleet {
    fleet.sum(hired => hired.seats - 1) - (vehicle.seats - 1) < passengers
  }
}

// The same vehicles and drivers stay with the group for the whole tour. The largest come first.
// The passengers include the guides.
pub fn hire_fleet(tour: Tour, passengers: Size, guides: Size) -> List<Vehicle> {
  claim is_cheapest_fleet(result, tour, passengers, guides)

  drives = tour.days.count(day => day.has_drive)
  if drives == 0 { return [] }

  var offers = List<Offer>()
  for vehicle in tour.vehicles {
    invariant are_priced(offers, tour)

    cost =
      i128(vehicle.per_drive.units) * drives + i128(vehicle.driver_per_day.units) * tour.days.size
    offers.push(Offer { vehicle, cost })
  }

  mix = cheapest_mix(offers, passengers, tour, guides)
  fleet = mix.map(offer => offer.vehicle)
  prove fleet_cents(fleet, tour) == cents_of(mix)
  prove every other: List<Vehicle> {
    if could_hire(other, tour, passengers) {
      score(cents_of(mix), mix.size, tour, guides)
        <= (cents_at_stake(other, tour, guides), other.size)
    }
  } by {
    prove can_carry(offers_for(other, offers), offers, passengers) by {
      same_mix(other, offers, tour)
    }
  }

  fleet.sorted_by(vehicle => -vehicle.seats)
}

spec fn room_in(mix: [Offer]) -> Int { mix.sum(offer => offer.vehicle.seats - 1) }
spec fn cents_of(mix: [Offer]) -> Int { mix.sum(offer => offer.cost) }

spec fn can_carry(mix: [Offer], offers: [Offer], passengers: Int) -> Bool {
  room_in(mix) >= passengers and every offer in mix { offers.has(offer) }
}

fn Offer.leaves(self, passengers: Size) -> Size { max(passengers - passenger_seats(@vehicle), 0) }

// Staff rooms are paid for whole, so a driver has no cost of their own that an offer could include.
// Beds and fees are added last, to each fleet that could still be the cheapest.
fn cheapest_mix(offers: [Offer], passengers: Size, tour: Tour, guides: Size) -> List<Offer> {
  require not offers.is_empty()
  claim can_carry(result, offers, passengers)
  claim every other: List<Offer> {
    if can_carry(other, offers, passengers) {
      score(cents_of(result), result.size, tour, guides)
        <= score(cents_of(other), other.size, tour, guides)
    }
  }

  // These are the unbeaten fleets for each number of passengers, from 0 up.
  var best: List<List<Choice>> = [[Choice { cost: 0, vehicles: 0, offer_index: 0, rest_index: 0 }]]
  while best.size <= passengers {
    invariant is_solved(best, offers)

    best.push(unbeaten(next_choices(best, offers)))
  }

  cheapest = best[passengers].min_by(choice => {
    (choice.cost + staff_cost(tour, guides + choice.vehicles), choice.vehicles)
  }) else panic("there's an offer")

  var mix = List<Offer>(), left = passengers, rest = cheapest
  while left > 0 {
    invariant best[left].has(rest)
    invariant can_carry(mix, offers, passengers - left)
    invariant cents_of(mix) + rest.cost == cheapest.cost
    invariant mix.size + rest.vehicles == cheapest.vehicles

    offer = offers[rest.offer_index]
    mix.push(offer)
    left = offer.leaves(left)
    rest = best[left][rest.rest_index]
  }

  prove every other: List<Offer> {
    if can_carry(other, offers, passengers) {
      score(cheapest.cost, cheapest.vehicles, tour, guides)
        <= score(cents_of(other), other.size, tour, guides)
    }
  } by {
    no_mix_is_better(best, offers, other, passengers)
    prove every choice in best[passengers] {
      if choice.vehicles <= other.size {
        staff_cents(tour, guides + choice.vehicles) <= staff_cents(tour, guides + other.size)
      }
    } by {
      fewer_staff_cost_no_more(tour, guides + choice.vehicles, guides + other.size)
    }
  }

  mix
}

// Given the best fleets for each smaller number, returns each way to add a vehicle to one of them
// and seat `best.size` passengers, in the order of the offers.
fn next_choices(best: [List<Choice>], offers: [Offer]) -> List<Choice> {
  require not best.is_empty()
  claim every choice in result { choice.follows_from(best, offers, best.size) }
  claim covers(result, best, offers, best.size)

  var choices = List<Choice>()
  for offer_index, offer in offers {
    for rest_index, rest in best[offer.leaves(best.size)] {
      cost = offer.cost + rest.cost
      choices.push(Choice { cost, vehicles: rest.vehicles + 1, offer_index, rest_index })
    }
  }

  choices
}

// Drops each choice that another beats or equals in both cost and vehicles, since fewer drivers
// never cost more to lodge. Of equal choices the first stays, which favors the kinds listed first.
fn unbeaten(choices: [Choice]) -> List<Choice> {
  claim every choice in result { choices.has(choice) }
  claim every choice in choices { has_as_good(result, choice.cost, choice.vehicles) }

  sorted = choices.sorted_by(choice => (choice.vehicles, choice.cost))
  var kept = List<Choice>()
  for index, choice in sorted {
    invariant every seen in kept { sorted[..index].has(seen) }

    if kept.last() is some(last) and last.cost <= choice.cost { continue }
    kept.push(choice)
  }

  kept
}

// What the rooms and fees of that many guides and drivers cost for the whole tour.
fn staff_cost(tour: Tour, staff: Size) -> Cents {
  claim result == staff_cents(tour, staff)

  var cost: Cents = 0
  for day in tour.days {
    lodging = day.lodging else continue
    cost += i128(lodging.staff_room.units) * staff.ceil_div(lodging.staff_beds)
    for fee in lodging.fees {
      if fee.per is :person { cost += i128(fee.amount.units) * staff }
    }
  }

  cost
}
