// Why the fleet that's hired is the cheapest.
part of fleet

// Mixes are ranked by this, given their hire and wages and their number of vehicles.
spec fn score(cents: Int, vehicles: Int, tour: Tour, guides: Int) -> (Int, Int) {
  (cents + staff_cents(tour, guides + vehicles), vehicles)
}

spec fn are_priced(offers: [Offer], tour: Tour) -> Bool {
  every offer in offers { offer.cost == tour_cents(offer.vehicle, tour) }
}

spec fn offers_for(fleet: [Vehicle], offers: [Offer]) -> [Offer] {
  last = fleet.last() else return []
  offer = offers.first_where(listed => listed.vehicle == last) else return []
  offers_for(fleet[..fleet.size - 1], offers) + [offer]
}

// Any fleet of the tour's vehicles is one of the mixes that `cheapest_mix` considers.
proof fn same_mix(fleet: [Vehicle], offers: [Offer], tour: Tour) {
  require offers.map(offer => offer.vehicle) == tour.vehicles and are_priced(offers, tour)
  require every vehicle in fleet { tour.vehicles.has(vehicle) }

  spec mix = offers_for(fleet, offers)
  claim mix.size == fleet.size and cents_of(mix) == fleet_cents(fleet, tour)
  claim can_carry(mix, offers, fleet.sum(vehicle => vehicle.seats - 1))

  if not fleet.is_empty() { same_mix(fleet[..fleet.size - 1], offers, tour) }
}

pub proof fn cheapest_has_no_spare(fleet: List<Vehicle>, tour: Tour, passengers: Int, guides: Int) {
  require is_cheapest_fleet(fleet, tour, passengers, guides)
  claim no_vehicle_is_spare(fleet, passengers)

  prove every index, vehicle in fleet {
    fleet.sum(hired => hired.seats - 1) - (vehicle.seats - 1) < passengers
  } by {
    // The rest are fewer and cost no more, so they'd have been chosen if they had enough seats.
    prove fleet_cents(fleet.without(index), tour) <= fleet_cents(fleet, tour)
  }
}
