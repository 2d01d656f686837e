// The model of what `compare` prints.
import ./costing { Resource, costs, new_quote, old_quote }
import ./days { Group, Item, group_for, items_on }
import ./sketch { Sketch }
import ./words { counted, money }

pub fn compared(sketch: Sketch, smallest: Int, largest: Int, separate: Int) -> List<Text> {
  rooms = ", with separate rooms for up to {counted(separate, "guest")}"
  var report: List<Text> = [
    "sketch{if separate > 0 { rooms } else { "" }}",
    "Guests Group cost Per guest Old quote New quote Old margin",
  ]

  old_price = old_quote(sketch)
  var losses = List<Text>(), jumps = List<Text>()
  for guests in smallest..=largest {
    cost = costs(sketch, guests, separate).sum()
    margin = old_price * guests - cost
    prices = "{money(old_price)} {money(new_quote(sketch, guests, separate))}"
    mark = if margin < 0 { " LOSS" } else { "" }
    report.push("{guests} {money(cost)} {share(cost, guests)} {prices} {money(margin)}{mark}")
    if margin < 0 { losses.push("{guests}") }
    if guests < largest { jumps += jump_after(sketch, guests, separate) }
  }

  if losses.is_empty() { losses.push("none") }
  if jumps.is_empty() {
    jumps.push("The cost per guest never rises between these sizes.")
  }

  report + ["Sizes quoted at a loss: {losses.join(", ")}"] + jumps
}

// Returns no lines unless one more guest raises the cost per traveler.
fn jump_after(sketch: Sketch, guests: Int, separate: Int) -> List<Text> {
  next = guests + 1
  before = costs(sketch, guests, separate)
  after = costs(sketch, next, separate)
  rises = List.filled_by(before.size, index => after[index] * guests - before[index] * next)
  if rises.sum() <= 0 { return [] }

  smaller = group_for(sketch, guests, separate)
  larger = group_for(sketch, next, separate)
  quotes = [guests, next].map(size => money(new_quote(sketch, size, separate)))
  ranked = Resource.all.sorted_by(resource => -rises[Int(resource)])
  var section: List<Text> = [
    "Jump from {guests} to {next} guests: {ranked[0].label}",
    "new quote {quotes[0]} -> {quotes[1]}",
  ]

  for resource in ranked {
    index = Int(resource)
    if rises[index] <= 0 { break }
    shares = "{share(before[index], guests)} -> {share(after[index], next)}"
    changes = changes_in(sketch, resource, smaller, larger)
    expect not changes.is_empty()
    section.push("{resource.label} per guest {shares} {changes.join(", ")}")
  }

  section
}

fn changes_in(sketch: Sketch, resource: Resource, before: Group, after: Group) -> List<Text> {
  var changes = List<Text>()
  for group in [after, before] {
    for day in 0..sketch.days.size {
      for item in items_on(sketch, group, day).filter(listed => listed.resource == resource) {
        had = number_of(item.what, items_on(sketch, before, day))
        has = number_of(item.what, items_on(sketch, after, day))
        if had != has { changes.push_unique("{item.what} {had} -> {has}") }
      }
    }
  }

  changes
}

fn number_of(what: Str, items: [Item]) -> Int {
  items.sum(item => if item.what == what { item.quantity } else { 0 })
}

fn share(cents: Int, guests: Int) -> Text { money((2 * cents + guests) / (2 * guests)) }
