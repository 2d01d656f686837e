// Which names in a tour file are refused as repeated or reserved.
import server/scenarios
import ./bill { Bill, Resource }
import ./people { Party }
import ./plan { Plan }
import ./running { refused, run_on }
import ./samples { druk_path, druk_path_json, refusal, refusal_after, weekend_json }
import ./tour_file { InvalidTour }

test "a name can't be used twice" {
  expect refusal_after("SUV", "minibus") == `two vehicles are named "minibus"`
  expect refusal_after("Thimphu hotel", "camp") == `two lodgings are named "camp"`
  expect refusal_after("campsite", "development") == `two fees at camp are named "development fee"`
}

test "a name is the same in another case, or with a space at either end" {
  fee = each("Development Fee", "development fee ", "\u{a0}development fee")
  expect refusal_after("campsite fee", fee) == "two fees at camp are named \"{fee}\""
  expect refusal_after("SUV", "Minibus") == `two vehicles are named "Minibus"`
  expect refusal_after("Thimphu hotel", "camp ") == `two lodgings are named "camp"`
  expect refusal_after("campsite fee", "development fee 2") == "accepted"
}

test "a name is the same with other spacing inside it" {
  fee = each("development  fee", "development\u{a0}fee", "develop\u{200b}ment fee")
  expect refusal_after("campsite fee", fee) == "two fees at camp are named \"{fee}\""

  bus = "Mini\u{a0}bus\u{200b}"
  expect refusal_after("SUV", bus) == "two vehicles are named \"{bus}\""

  lodgings = druk_path_json.replace("Paro hotel", "Campsite").replace("Thimphu hotel", "camp site")
  expect refusal(lodgings) == `two lodgings are named "camp site"`
  expect refusal_after("SUV", "dri ver").starts_with(`a vehicle can't be named "driver"`)
}

test "a vehicle can't be billed as a driver" with scenarios {
  message = `a vehicle can't be named "driver", as the drivers' wages are`
  expect run_on(weekend_json.replace("van", each("driver", "Driver ")), "compare tour")
    == refused(1, "in the tour file, {message}")

  expect run_on(weekend_json.replace("van", "van with driver"), "compare tour").stdout
    .contains("van with driver 1 -> 2, driver 1 -> 2\n")
}

// Things are counted by name within a resource. The names tried come from a bill that has one of
// everything, so a new kind of item is tried too.
test "two things under one resource never share a name" {
  party = Party { guests: 7 }
  items = Bill.new(Plan.new(druk_path(), party)).items
  things = Set.of(items.map(item => (item.charge.resource, item.charge.what))).keys()
  (resource, name) = each((Resource.vehicles, "SUV"), (Resource.fees, "campsite fee"))
  (other_resource, new_name) = each(things)
  renamed = druk_path_json.replace(name, new_name)
  if other_resource == resource and new_name != name {
    expect tour_file.parse(renamed) fails InvalidTour { .. }
  } else {
    bill = Bill.new(Plan.new(tour_file.parse(renamed), party))
    expect bill.items.map(item => (item.quantity, item.amount))
      == items.map(item => (item.quantity, item.amount))
  }
}

// All of Unicode's white space that a name may hold, and then the five invisible characters.
const gaps = " \u{a0}\u{1680}\u{2000}\u{2001}\u{2002}\u{2003}\u{2004}\u{2005}\u{2006}\u{2007}"
  + "\u{2008}\u{2009}\u{200a}\u{202f}\u{205f}\u{3000}\u{200b}\u{200c}\u{200d}\u{2060}\u{feff}"

type Slip = gap(at: u8, kind: u8) | capital(at: u8)
type Slips = List<Slip> where it.size <= 8

fn typed_with(slips: Slips, name: Str) -> Text {
  var parts = name.char_list().map(char => "{char}")
  kinds = gaps.char_list()
  for slip in slips {
    match slip {
      :gap(at, kind) => parts.insert(Int(at) % (parts.size + 1), "{kinds[Int(kind) % kinds.size]}")
      :capital(at) => parts[Int(at) % parts.size] = unicode.upper(parts[Int(at) % parts.size])
    }
  }

  parts.join("")
}

// Each of these pairs is two vehicles, two lodgings or two fees of one night.
fn with_pair_named(first: Str, second: Str) -> List<u8> {
  (one, other) =
    each(("minibus", "SUV"), ("Paro hotel", "camp"), ("development fee", "campsite fee"))
  druk_path_json.replace("\"{one}\"", "\"{first}\"").replace("\"{other}\"", "\"{second}\"")
}

test "no capitals or spacing make two things of one name" (first: Slips, second: Slips) {
  // An accent may be typed as a character of its own, and a gap may then come before it.
  (name, again) = each(("yak", "yak"), ("café", "cafe\u{301}"), ("སྤ་རོ", "སྤ་རོ"))
  repeat = typed_with(second, again)
  expect refusal(with_pair_named(typed_with(first, name), repeat))
    .ends_with(" are named \"{repeat}\"")
}

test "no capitals or spacing let a vehicle be named driver" (slips: Slips) {
  expect refusal_after("SUV", typed_with(slips, "driver"))
    .starts_with(`a vehicle can't be named "driver"`)
}

test "names that differ in any other way are two things, and are kept as typed" (slips: Slips) {
  // The last three have a soft hyphen, a Cyrillic letter and a wide letter.
  name = typed_with(slips, each("yaks", "ya-k", "yák", "ya\u{ad}k", "y\u{430}k", "\u{ff59}ak"))
  tour = tour_file.parse(with_pair_named("yak", name))
  camp = tour.days[1].lodging else panic("day 2 ends at camp")
  expect tour.vehicles[1].name == name or camp.name == name or camp.fees[1].name == name
}
