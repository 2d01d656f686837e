// Finds where a larger party costs more per traveler, and which resources made it so.
import ./bill { Bill, Resource, resources_add_up }
import ./money { Price }
import ./quotes { Quote }

// How many of something the smaller party and the larger one use on the same day.
pub data Change { what: Text, before: Int, after: Int }

// Returns the resources whose cost per traveler rose, with the largest rise first. There are none
// unless the whole cost per traveler rose.
pub fn causes(before: Quote, after: Quote) -> List<Resource> {
  spec is_jump = after.bill.total * before.guests > before.bill.total * after.guests
  claim result.is_empty() == not is_jump
  claim every resource: Resource {
    result.has(resource)
      == (is_jump
        and after.bill.cost_of(resource) * before.guests
          > before.bill.cost_of(resource) * after.guests)
  }

  claim every resource: Resource { result.count_of(resource) <= 1 }
  claim every index, later in result {
    every earlier in result[..index] {
      exact_rise(later, before, after) <= exact_rise(earlier, before, after)
    }
  }

  proof resources_add_up(before.bill)
  proof resources_add_up(after.bill)
  if weighted(after.bill.total, before) <= weighted(before.bill.total, after) { return [] }

  risen = Resource.all.filter(resource => rise_in(resource, before, after) > 0)
  risen.sorted_by(resource => -rise_in(resource, before, after))
}

// The rise in cents per traveler, as a fraction over the product of the two sizes. This checks
// `rise_in`, so it mustn't call it or its helpers.
spec fn exact_rise(resource: Resource, before: Quote, after: Quote) -> Int {
  after.bill.cents_under(resource) * before.guests
    - before.bill.cents_under(resource) * after.guests
}

// Multiplying each party's cost by the other's size compares costs per traveler with no rounding.
fn weighted(cost: Price, other: Quote) -> i128 { i128(cost.units) * other.guests }

fn rise_in(resource: Resource, before: Quote, after: Quote) -> i128 {
  weighted(after.bill.cost_of(resource), before) - weighted(before.bill.cost_of(resource), after)
}

// Something that's used on one day. It has no rate, so that drivers on different wages are counted
// together.
data Usage { day: Int, what: Text }

// Lists what differs between two bills for one resource. A change on several days is listed once.
pub fn changes(resource: Resource, before: Bill, after: Bill) -> List<Change> {
  claim every change in result {
    change.before != change.after
      and any usage: Usage { change.describes(usage, resource, before, after) }
  }

  claim every usage: Usage {
    if number_billed(before, resource, usage) != number_billed(after, resource, usage) {
      any change in result { change.describes(usage, resource, before, after) }
    }
  }

  had = quantities(before, resource)
  has = quantities(after, resource)
  usages = has.keys() + had.keys()
  prove every usage: Usage {
    if has.has(usage) or had.has(usage) { usages.has(usage) }
  }

  var found = List<Change>()
  for index, usage in usages {
    invariant every seen in usages[..index] {
      if number_billed(before, resource, seen) != number_billed(after, resource, seen) {
        any change in found { change.describes(seen, resource, before, after) }
      }
    }

    change = Change {
      what: usage.what,
      before: had.get(usage) else 0,
      after: has.get(usage) else 0,
    }

    if change.before != change.after { found.push_unique(change) }
  }

  found
}

fn quantities(bill: Bill, resource: Resource) -> Map<Usage, Int> {
  claim every usage: Usage {
    (result.get(usage) else 0) == number_billed(bill, resource, usage)
  }

  var totals = Map<Usage, Int>()
  for item in bill.items {
    charge = item.charge
    if charge.resource == resource {
      totals.get_or_insert(Usage { day: charge.day, what: charge.what }, 0) += item.quantity
    }
  }

  totals
}

spec fn Change.describes(self, usage: Usage, resource: Resource, had: Bill, has: Bill) -> Bool {
  @what == usage.what
    and @before == number_billed(had, resource, usage)
    and @after == number_billed(has, resource, usage)
}

spec fn number_billed(bill: Bill, resource: Resource, usage: Usage) -> Int {
  bill.items.sum(item => {
    is_match = item.charge.day == usage.day and item.charge.what == usage.what
    if is_match and item.charge.resource == resource { item.quantity } else { 0 }
  })
}
