// Why the fleet that's hired is the cheapest.
part of fleet

spec fn Choice.score(self) -> (Int, Int) { (@cost.units, @vehicles) }

spec fn score_with(offer: Offer, passengers: Size, best: [Choice]) -> (Int, Int) {
  rest = best[offer.leaves(passengers)]
  (offer.cost.units + rest.cost.units, rest.vehicles + 1)
}

spec fn is_best(choice: Choice, passengers: Size, best: [Choice], offers: [Offer]) -> Bool {
  choice.offer_index < offers.size
    and choice.score() == score_with(offers[choice.offer_index], passengers, best)
    and every offer in offers { choice.score() <= score_with(offer, passengers, best) }
}

spec fn is_solved(best: [Choice], offers: [Offer]) -> Bool {
  best.size >= 1
    and best[0].score() == (0, 0)
    and every passengers in 1..best.size { is_best(best[passengers], passengers, best, offers) }
}

proof fn no_mix_is_cheaper(best: [Choice], offers: [Offer], mix: [Offer], passengers: Size) {
  require is_solved(best, offers) and passengers < best.size
  claim if can_carry(mix, offers, passengers) {
    best[passengers].score() <= (cents_of(mix), mix.size)
  }

  if mix.last() is some(last) {
    no_mix_is_cheaper(best, offers, mix[..mix.size - 1], last.leaves(passengers))
  }
}

spec fn are_priced(offers: [Offer], tour: Tour) -> Bool {
  every offer in offers { offer.cost.units == tour_cents(offer.vehicle, tour) }
}

spec fn offers_for(fleet: [Vehicle], offers: [Offer]) -> [Offer] {
  last = fleet.last() else return []
  offer = offers.first_where(listed => listed.vehicle == last) else return []
  offers_for(fleet[..fleet.size - 1], offers) + [offer]
}

// Any fleet of the tour's vehicles is one of the mixes that `cheapest_mix` considers.
proof fn same_mix(fleet: [Vehicle], offers: [Offer], tour: Tour) {
  require offers.map(offer => offer.vehicle) == tour.vehicles and are_priced(offers, tour)
  require every vehicle in fleet { tour.vehicles.has(vehicle) }

  spec mix = offers_for(fleet, offers)
  claim mix.size == fleet.size and cents_of(mix) == fleet_cents(fleet, tour)
  claim can_carry(mix, offers, fleet.sum(vehicle => vehicle.seats - 1))

  if not fleet.is_empty() { same_mix(fleet[..fleet.size - 1], offers, tour) }
}

pub proof fn cheapest_has_no_spare(fleet: List<Vehicle>, tour: Tour, passengers: Int) {
  require is_cheapest_fleet(fleet, tour, passengers)
  claim no_vehicle_is_spare(fleet, passengers)

  prove every index, vehicle in fleet {
    fleet.sum(hired => hired.seats - 1) - (vehicle.seats - 1) < passengers
  } by {
    // The rest are fewer and cost no more, so they'd have been chosen if they had enough seats.
    prove fleet_cents(fleet.without(index), tour) <= fleet_cents(fleet, tour)
  }
}
