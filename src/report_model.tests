// Runs the real main on generated tours, and compares every word that it prints with what the model
// expects. main.tests checks how the columns are spaced.
import server/scenarios
import ./bands { StartingPrices }
import ./model/costing { Resource, cheapest_mix, costs, fewest, marked_up, new_quote, old_quote }
import ./model/sketch { Few, Sketch }
import ./model/sketch_file { file_of }
import ./money { Money }
import ./running { run_on }

// `fleet` has an index into the sketch's vehicles for each vehicle, with the largest first.
data Outing { guests: Int, separate: Int, guides: Int, fleet: List<Int> }

// A vehicle or a room, and who is in it.
data Place { name: Text, rate: Int, people: List<Text> }

data Line { resource: Resource, what: Text, rate: Int, quantity: Int }

fn Sketch.outing(self, guests: Int, separate: Int) -> Outing {
  guides = fewest(guests, @guests_per_guide)
  var fleet = List<Int>()
  for kind, count in cheapest_mix(self, guests, separate).counts { fleet.grow_by(count, kind) }
  Outing { guests, separate, guides, fleet: fleet.sorted_by(kind => -@vehicles[kind].passengers) }
}

fn named(role: Str, count: Int) -> List<Text> {
  List.filled_by(count, index => "{role} {index + 1}")
}

fn Sketch.cars(self, outing: Outing, day: Int) -> List<Place> {
  if not @days[day].drive { return [] }

  var cars = List<Place>(), waiting = named("guide", outing.guides) + named("guest", outing.guests)
  for driver, kind in outing.fleet {
    var people: List<Text> = ["driver {driver + 1}"]
    for _ in 0..min(@vehicles[kind].passengers, waiting.size) { people.push(waiting.remove(0)) }
    cars.push(Place { name: "vehicle {kind}", rate: @vehicles[kind].per_drive, people })
  }

  cars
}

fn Sketch.rooms(self, outing: Outing, day: Int) -> List<Place> {
  if day >= @nights() { return [] }

  lodging = @days[day].lodging
  guests = named("guest", outing.guests)
  alone = min(outing.separate, outing.guests)
  staff = named("guide", outing.guides) + named("driver", outing.fleet.size)
  var rooms = guests[..alone].map(guest => Place {
    name: "single room",
    rate: lodging.single,
    people: [guest],
  })

  for people in guests[alone..].chunks(2) {
    rooms.push(
      if people.size == 2 {
        Place { name: "twin room", rate: lodging.twin, people }
      } else {
        Place { name: "single room", rate: lodging.single, people }
      }
    )
  }

  for people in staff.chunks(lodging.staff_beds) {
    rooms.push(Place { name: "staff room", rate: lodging.staff_room, people })
  }

  rooms
}

fn Sketch.lines(self, outing: Outing, day: Int) -> List<Line> {
  today = @days[day]
  walkers = outing.guests + outing.guides
  var lines = List<Line>()
  for car in @cars(outing, day) { tally(edit lines, :vehicles, car.name, car.rate) }
  for kind in outing.fleet {
    tally(edit lines, :vehicles, "driver", @vehicles[kind].driver_per_day)
  }

  tally(edit lines, :guides, "guide", @guide_per_day, outing.guides)
  if today.trek {
    animals = fewest(@camp_kg + walkers * @kg_per_person, @carries_kg)
    tally(edit lines, :pack_animals, "pack animal", @animal_per_day, animals)
  }

  for room in @rooms(outing, day) { tally(edit lines, :rooms, room.name, room.rate) }
  if day < @nights() {
    tally(edit lines, :fees, "guest fee", @guest_fee, outing.guests)
    tally(edit lines, :fees, "person fee", @person_fee, walkers + outing.fleet.size)
    tally(edit lines, :fees, "group fee", today.lodging.group_fee)
    tally(edit lines, :fees, "bed tax", today.lodging.bed_tax, walkers + outing.fleet.size)
  }

  lines.filter(line => line.quantity != 0)
}

fn tally(edit lines: List<Line>, resource: Resource, what: Str, rate: Int, quantity: Int = 1) {
  if edit lines.first_where(line => line.what == what and line.rate == rate) is some(listed) {
    listed.quantity += quantity
  } else {
    lines.push(Line { resource, what, rate, quantity })
  }
}

fn money(cents: Int) -> Text {
  sign = if cents < 0 { "-" } else { "" }
  "{sign}{(cents.abs() / 100).with_commas()}.{(cents.abs() % 100).zero_pad(2)}"
}

fn counted(count: Int, noun: Str) -> Text { "{count} {noun}{if count == 1 { "" } else { "s" }}" }

fn Sketch.itemized(self, guests: Int, separate: Int, shows_places: Bool) -> List<Text> {
  outing = @outing(guests, separate)
  staff = "{counted(outing.guides, "guide")}, {counted(outing.fleet.size, "driver")}"
  var report: List<Text> = ["sketch: {counted(guests, "guest")}, {staff}"]
  for day in 0..@days.size {
    night = if day < @nights() { " (night: lodging {day})" } else { "" }
    report.push("Day {day + 1}: title {day}{night}")
    for line in @lines(outing, day) {
      amount = money(line.quantity * line.rate)
      report.push("{line.what} {line.quantity} x {money(line.rate)} {amount}")
    }

    if shows_places {
      places = @cars(outing, day) + @rooms(outing, day)
      report += places.map(place => "- {place.name}: {place.people.join(", ")}")
    }
  }

  subtotals = costs(self, guests, separate)
  report += Resource.all.map(resource => "{resource.label} {money(subtotals[Int(resource)])}")
  report + ["Group cost {money(subtotals.sum())}"]
}

fn share(cents: Int, guests: Int) -> Text { money((2 * cents + guests) / (2 * guests)) }

fn Sketch.compared(self, smallest: Int, largest: Int, separate: Int) -> List<Text> {
  rooms = ", with separate rooms for up to {counted(separate, "guest")}"
  var report: List<Text> = [
    "sketch{if separate > 0 { rooms } else { "" }}",
    "Guests Group cost Per guest Old quote New quote Old margin",
  ]

  old_price = old_quote(self)
  var losses = List<Text>(), jumps = List<Text>()
  for guests in smallest..=largest {
    cost = costs(self, guests, separate).sum()
    margin = old_price * guests - cost
    prices = "{money(old_price)} {money(new_quote(self, guests, separate))}"
    mark = if margin < 0 { " LOSS" } else { "" }
    report.push("{guests} {money(cost)} {share(cost, guests)} {prices} {money(margin)}{mark}")
    if margin < 0 { losses.push("{guests}") }
    if guests < largest { jumps += @jump_after(guests, separate) }
  }

  if losses.is_empty() { losses.push("none") }
  if jumps.is_empty() {
    jumps.push("The cost per guest never rises between these sizes.")
  }

  report + ["Sizes quoted at a loss: {losses.join(", ")}"] + jumps
}

// Returns no lines unless one more guest raises the cost per traveler.
fn Sketch.jump_after(self, guests: Int, separate: Int) -> List<Text> {
  next = guests + 1
  before = costs(self, guests, separate)
  after = costs(self, next, separate)
  rises = List.filled_by(before.size, index => after[index] * guests - before[index] * next)
  if rises.sum() <= 0 { return [] }

  ranked = Resource.all.sorted_by(resource => -rises[Int(resource)])
  var section: List<Text> = [
    "Jump from {guests} to {next} guests: {ranked[0].label}",
    "new quote {money(new_quote(self, guests, separate))} -> {money(new_quote(self, next, separate))}",
  ]

  for resource in ranked {
    index = Int(resource)
    if rises[index] <= 0 { break }
    shares = "{share(before[index], guests)} -> {share(after[index], next)}"
    changes = @changes(resource, @outing(guests, separate), @outing(next, separate))
    expect not changes.is_empty()
    section.push("{resource.label} per guest {shares} {changes.join(", ")}")
  }

  section
}

fn Sketch.changes(self, resource: Resource, before: Outing, after: Outing) -> List<Text> {
  var changes = List<Text>()
  for outing in [after, before] {
    for day in 0..@days.size {
      for line in @lines(outing, day).filter(listed => listed.resource == resource) {
        had = number_of(line.what, @lines(before, day))
        has = number_of(line.what, @lines(after, day))
        if had != has { changes.push_unique("{line.what} {had} -> {has}") }
      }
    }
  }

  changes
}

fn number_of(what: Str, lines: [Line]) -> Int {
  lines.sum(line => if line.what == what { line.quantity } else { 0 })
}

fn expect_report(sketch: Sketch, command: Str, expected: [Text]) {
  outcome = run_on(file_of(sketch), command)
  expect outcome.exit_code == 0 and outcome.stderr == ""

  lines = outcome.stdout.lines().filter(line => not line.is_blank())
  expect lines.map(line => line.words().list().join(" ")) == expected
}

type Guests = Int where 1 <= it <= 20

test "itemize prints the model's items, seats and beds for each day" (
  sketch: Sketch,
  guests: Guests,
  asked: Few?,
  shows_places: Bool,
) with scenarios {
  separate = min(asked else 0, guests)
  places = if shows_places { "--places" } else { "" }
  command = "itemize tour --guests {guests} --separate {separate} {places}"
  expect_report(sketch, command, sketch.itemized(guests, separate, shows_places))
}

test "compare prints the model's quotes, losses, jumps and changes" (
  sketch: Sketch,
  smallest: Few,
  sizes: Guests,
  asked: Few?,
) with scenarios {
  separate = asked else 0
  largest = smallest + sizes - 1
  command = "compare tour --from {smallest} --to {largest} --separate {separate}"
  expect_report(sketch, command, sketch.compared(smallest, largest, separate))
}

// A party on a price sheet.
data Booking { guests: Int, separate: Int, cost: Int }

// Counts the guests who pay. The first is the leader.
fn payers(guests: Int, free_from: Int?) -> Int {
  var count = 0
  for guest in 1..=guests {
    travels_free = guest == 1 and free_from is some(size) and guests >= size
    if not travels_free { count += 1 }
  }

  count
}

fn Sketch.supplement(self) -> Int {
  extra = @days[..@nights()].sum(day => 2 * day.lodging.single - day.lodging.twin)
  marked_up(self, max(extra, 0), 2)
}

// Counts up a whole amount at a time, until every party from `first` up pays enough.
fn Sketch.band_price(self, bookings: [Booking], first: Int, free_from: Int?) -> Int {
  var price = 0
  for booking in bookings.filter(listed => listed.guests >= first) {
    needed = marked_up(self, booking.cost, 1) - booking.separate * @supplement()
    places = payers(booking.guests, free_from)
    while price * places < needed { price += 100 }
  }

  price
}

// Lists the first sizes of the bands, for every way to split the sizes.
fn every_split(smallest: Int, largest: Int) -> List<List<Int>> {
  var splits: List<List<Int>> = [[smallest]]
  for size in smallest + 1..=largest { splits += splits.map(firsts => firsts + [size]) }
  splits
}

fn takings(firsts: [Int], largest: Int, prices: Map<Int, Int>, free_from: Int?) -> Int {
  var cents = 0, price = 0
  for guests in firsts[0]..=largest {
    if firsts.has(guests) { price = prices[guests] }
    cents += payers(guests, free_from) * price
  }

  cents
}

// The sorts are stable, so the last tie goes to the split whose bands start, and so end, soonest.
fn cheapest_split(
  smallest: Int,
  largest: Int,
  limit: Int,
  prices: Map<Int, Int>,
  free_from: Int?,
) -> List<Int> {
  allowed = every_split(smallest, largest).filter(firsts => firsts.size <= limit)
  allowed.sorted()
    .sorted_by(firsts => (takings(firsts, largest, prices, free_from), firsts.size))[0]
}

// With no limit, the bands start at `given`.
fn Sketch.sheet(
  self,
  given: [Int],
  largest: Int,
  limit: Int?,
  free_from: Int? = none,
) -> List<Text> {
  smallest = given[0]
  var bookings = List<Booking>(), prices = Map<Int, Int>()
  for guests in smallest..=largest {
    for separate in 0..=guests {
      bookings.push(Booking { guests, separate, cost: costs(self, guests, separate).sum() })
    }
  }

  for first in smallest..=largest { prices[first] = @band_price(bookings, first, free_from) }

  firsts: List<Int> = if limit is some(most) {
    cheapest_split(smallest, largest, most, prices, free_from)
  } else {
    given
  }

  var report: List<Text> = ["sketch", "Guests Price Lowest margin"]
  for index, first in firsts {
    last = (firsts.get(index + 1) else (largest + 1)) - 1
    margins = bookings.filter(booking => first <= booking.guests <= last).map(booking => {
      paid = payers(booking.guests, free_from) * prices[first] + booking.separate * @supplement()
      (paid - booking.cost, booking.guests, booking.separate)
    })

    (margin, guests, separate) = margins.sorted()[0]
    sizes = if first == last { "{first}" } else { "{first}-{last}" }
    party = "{counted(guests, "guest")}, {separate} separate"
    report.push("{sizes} {money(prices[first])} {money(margin)} {party}")
  }

  report.push("Single supplement: {money(@supplement())}")
  if free_from is some(size) {
    report.push("The leader travels free in a party of {size} or more.")
  }

  report
}

test "sheet prints the bands that the model finds by trying every split" (
  sketch: Sketch,
  smallest: Few,
  sizes: Few,
  limit: Few,
) with scenarios {
  largest = smallest + sizes - 1
  command = "sheet tour --from {smallest} --to {largest} --bands {limit}"
  expect_report(sketch, command, sketch.sheet([smallest], largest, limit))
}

test "sheet prints the model's prices and margins for given breaks" (
  sketch: Sketch,
  smallest: Few,
  gaps: [Few; 3],
) with scenarios {
  largest = smallest + 9
  var firsts: List<Int> = [smallest]
  for gap in gaps.sorted() { firsts.push_unique(smallest + gap) }
  list = firsts[1..].map(size => "{size}").join(",")
  command = "sheet tour --from {smallest} --to {largest} --breaks {list}"
  expect_report(sketch, command, sketch.sheet(firsts, largest, none))
}

test "sheet prints the model's bands, prices and margins with a free leader" (
  sketch: Sketch,
  smallest: Few,
  sizes: Few,
  limit: Few,
  offered: Few,
) with scenarios {
  // The free place may start before the sheet does, or at any size on it but 1.
  largest = max(smallest + sizes - 1, 2)
  free_from = max(largest + 1 - offered, 2)
  command = "sheet tour --from {smallest} --to {largest} --free-from {free_from}"
  if smallest < largest and each(false, true) {
    given = sketch.sheet([smallest, largest], largest, none, free_from)
    expect_report(sketch, "{command} --breaks {largest}", given)
  } else {
    chosen = sketch.sheet([smallest], largest, limit, free_from)
    expect_report(sketch, "{command} --bands {limit}", chosen)
  }
}

// Real prices seldom tie, so these are a few cents each.
test "ties between bands are settled as in the model" (
  drawn: [Few; 7],
  smallest: Few,
  limit: Few,
  offered: Few,
) {
  free_from: Int? = each(none, smallest + offered)
  cents = drawn.sorted().reversed()
  largest = smallest + cents.size - 1
  prices = Map.of_pairs(List.filled_by(cents.size, index => (smallest + index, Int(cents[index]))))
  starting = StartingPrices { smallest, prices: cents.map(price => Money.units(price)), free_from }
  expect starting.cheapest_bands(limit).map(band => band.first)
    == cheapest_split(smallest, largest, limit, prices, free_from)
}
