// Why the fleet that's hired is the cheapest. This is step 1 of the argument at the top of
// src/fleet.stet.
part of fleet

// Mixes are ranked by this, given their hire and wages and their number of vehicles.
spec fn score(cents: Int, vehicles: Int, tour: Tour, guides: Int) -> (Int, Int) {
  (cents + staff_cents(tour, guides + vehicles), vehicles)
}

spec fn has_as_good(choices: [Choice], cents: Int, vehicles: Int) -> Bool {
  any choice in choices { choice.cost <= cents and choice.vehicles <= vehicles }
}

spec fn Choice.follows_from(self, best: [List<Choice>], offers: [Offer], passengers: Size) -> Bool {
  offer = offers.get(@offer_index) else return false
  rests = best.get(offer.leaves(passengers)) else return false
  rest = rests.get(@rest_index) else return false
  @cost == offer.cost + rest.cost and @vehicles == rest.vehicles + 1
}

// However an offer is added to a smaller fleet, one of the choices is as good.
spec fn covers(choices: [Choice], best: [List<Choice>], offers: [Offer], passengers: Size) -> Bool {
  every offer in offers {
    every rest in best[offer.leaves(passengers)] {
      has_as_good(choices, offer.cost + rest.cost, rest.vehicles + 1)
    }
  }
}

spec fn is_solved(best: [List<Choice>], offers: [Offer]) -> Bool {
  best.size >= 1
    and best[0].size == 1
    and best[0][0].cost == 0
    and best[0][0].vehicles == 0
    and every passengers in 1..best.size {
      covers(best[passengers], best, offers, passengers)
        and every choice in best[passengers] { choice.follows_from(best, offers, passengers) }
    }
}

proof fn no_mix_is_better(best: [List<Choice>], offers: [Offer], mix: [Offer], passengers: Size) {
  require is_solved(best, offers) and passengers < best.size
  claim if can_carry(mix, offers, passengers) {
    has_as_good(best[passengers], cents_of(mix), mix.size)
  }

  if mix.last() is some(last) {
    no_mix_is_better(best, offers, mix[..mix.size - 1], last.leaves(passengers))
  }
}

proof fn fewer_staff_cost_no_more(tour: Tour, fewer: Int, more: Int) {
  require fewer <= more
  claim staff_cents(tour, fewer) <= staff_cents(tour, more)

  prove every day in tour.days {
    staff_night_cents(day, fewer) <= staff_night_cents(day, more)
  }
}

spec fn are_priced(offers: [Offer], tour: Tour) -> Bool {
  every offer in offers { offer.cost == tour_cents(offer.vehicle, tour) }
}

spec fn offers_for(fleet: [Vehicle], offers: [Offer]) -> [Offer] {
  last = fleet.last() else return []
  offer = offers.first_where(listed => listed.vehicle == last) else return []
  offers_for(fleet[..fleet.size - 1], offers) + [offer]
}

// Any fleet of the tour's vehicles is one of the mixes that `cheapest_mix` considers.
proof fn same_mix(fleet: [Vehicle], offers: [Offer], tour: Tour) {
  require offers.map(offer => offer.vehicle) == tour.vehicles and are_priced(offers, tour)
  require every vehicle in fleet { tour.vehicles.has(vehicle) }

  spec mix = offers_for(fleet, offers)
  claim mix.size == fleet.size and cents_of(mix) == fleet_cents(fleet, tour)
  claim can_carry(mix, offers, fleet.sum(vehicle => vehicle.seats - 1))

  if not fleet.is_empty() { same_mix(fleet[..fleet.size - 1], offers, tour) }
}

pub proof fn cheapest_has_no_spare(fleet: List<Vehicle>, tour: Tour, passengers: Int, guides: Int) {
  require is_cheapest_fleet(fleet, tour, passengers, guides)
  claim no_vehicle_is_spare(fleet, passengers)

  prove every index, vehicle in fleet {
    fleet.sum(hired => hired.seats - 1) - (vehicle.seats - 1) < passengers
  } by {
    // The rest are fewer and cost no more, so they'd have been chosen if they had enough seats.
    fewer_staff_cost_no_more(tour, guides + fleet.size - 1, guides + fleet.size)
    prove fleet_cents(fleet.without(index), tour) <= fleet_cents(fleet, tour)
  }
}
