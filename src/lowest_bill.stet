// The choice of vehicles, judged by the bill itself. This is step 3 of the argument at the top of
// fleet.stet. If a cost that depends on the vehicles is ever billed, but left out of the choice,
// these stop holding.
part of bill

// No other plan for this tour and party has a lower bill, whichever of the vehicles it hires.
pub proof fn no_other_plan_costs_less(tour: Tour, party: Party, other: Plan) {
  require is_plan_for(other, tour, party)
  require if tour.has_drive() {
    could_hire(other.fleet, tour, party.guests + other.group.guides)
  }

  claim if Plan.new(tour, party) returns plan
      and Bill.new(plan) returns bill
      and Bill.new(other) returns other_bill {
    bill.total <= other_bill.total
  }

  if Plan.new(tour, party) returns plan { only_the_stake_differs(plan, other, tour, party) }
}

pub proof fn more_kinds_never_cost_more(tour: Tour, with_more: Tour, party: Party) {
  require with_more.days == tour.days and with_more.guides == tour.guides
  require every vehicle in tour.vehicles { with_more.vehicles.has(vehicle) }
  claim if Plan.new(tour, party) returns plan
      and Plan.new(with_more, party) returns plan_with_more
      and Bill.new(plan) returns bill
      and Bill.new(plan_with_more) returns bill_with_more {
    bill_with_more.total <= bill.total
  }

  if Plan.new(tour, party) returns plan { no_other_plan_costs_less(with_more, party, plan) }
}

spec fn is_plan_for(plan: Plan, tour: Tour, party: Party) -> Bool {
  plan.group.party == party
    and plan.guiding == tour.guides
    and plan.days.map(planned => planned.day) == tour.days
}
