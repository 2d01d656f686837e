import server/scenarios
import ./running { refused, run_on }
import ./samples { druk_path, druk_path_json }
import ./tour_json

test "each day gets its own drive, animals, lodging and fees" {
  days = druk_path().days
  expect days.map(day => day.has_drive) == [true, true, false, false, true, true, true]
  expect days.map(day => day.pack_animals is not none)
    == [false, true, true, true, true, false, false]
  expect days[6].lodging is none

  camp = days[1].lodging else panic("day 2 ends at camp")
  expect camp.fees.map(fee => "{fee.name} {fee.amount}")
    == ["development fee 100.00", "campsite fee 12.00"]
}

fn refusal(source: [u8]) -> Text {
  _ = parse(source) catch e { return e.reason }
  "accepted"
}

fn refusal_after(before: Str, after: Str) -> Text { refusal(druk_path_json.replace(before, after)) }

fn refusal_of_days(days: [tour_json.Day]) -> Text { refusal(tour_json.Tour { days }.file()) }

test "a day can't need what the tour doesn't have" {
  expect refusal_of_days([tour_json.Day {}]) == "accepted"
  expect refusal_of_days([]) == "the tour has no days"
  expect refusal_of_days([tour_json.Day { drive: true }]) == "the tour has a drive, but no vehicles"
  expect refusal_of_days([tour_json.Day { trek: true }])
    == "day 1 has a trek, but the tour has no pack_animals"
  expect refusal_of_days([tour_json.Day { night: "inn" }]) == `day 1: no lodging is named "inn"`
  expect refusal_of_days([tour_json.Day {}, tour_json.Day {}])
    == "day 1 needs a night, since it isn't the last day"
}

fn expect_every_command_refuses(tour: [u8], reason: Str) {
  command = each("compare tour --from 7 --to 7", "itemize tour --guests 7", "sheet tour")
  expect run_on(tour, command) == refused(1, "in the tour file, {reason}")
}

test "a tour that lists vehicles has to have a drive" with scenarios {
  tour = druk_path_json.replace(`, "drive": true`, "")
  expect_every_command_refuses(tour, "the tour has vehicles, but no day has a drive")
}

test "a tour that lists pack animals has to have a trek" with scenarios {
  tour = druk_path_json.replace(`, "trek": true`, "")
  expect_every_command_refuses(tour, "the tour has pack_animals, but no day has a trek")
}

test "a name can't be used twice" {
  expect refusal_after("SUV", "minibus") == `two vehicles are named "minibus"`
  expect refusal_after("Thimphu hotel", "camp") == `two lodgings are named "camp"`
  expect refusal_after("campsite", "development") == `two fees at camp are named "development fee"`
}

test "a name is the same in another case, or with a space at either end" {
  fee = each("Development Fee", "development fee ", "\u{a0}development fee")
  expect refusal_after("campsite fee", fee) == "two fees at camp are named \"{fee}\""
  expect refusal_after("SUV", "Minibus") == `two vehicles are named "Minibus"`
  expect refusal_after("Thimphu hotel", "camp ") == `two lodgings are named "camp"`
  expect refusal_after("campsite fee", "development fee 2") == "accepted"
}

test "a name is the same with other spacing inside it" {
  fee = each("development  fee", "development\u{a0}fee", "develop\u{200b}ment fee")
  expect refusal_after("campsite fee", fee) == "two fees at camp are named \"{fee}\""

  bus = "Mini\u{a0}bus\u{200b}"
  expect refusal_after("SUV", bus) == "two vehicles are named \"{bus}\""

  lodgings = druk_path_json.replace("Paro hotel", "Campsite").replace("Thimphu hotel", "camp site")
  expect refusal(lodgings) == `two lodgings are named "camp site"`
  expect refusal_after("SUV", "dri ver").starts_with(`a vehicle can't be named "driver"`)
}

// All of Unicode's white space that a name may hold, and then the five invisible characters.
const gaps = " \u{a0}\u{1680}\u{2000}\u{2001}\u{2002}\u{2003}\u{2004}\u{2005}\u{2006}\u{2007}"
  + "\u{2008}\u{2009}\u{200a}\u{202f}\u{205f}\u{3000}\u{200b}\u{200c}\u{200d}\u{2060}\u{feff}"

type Slip = gap(at: u8, kind: u8) | capital(at: u8)
type Slips = List<Slip> where it.size <= 8

fn typed_with(slips: Slips, name: Str) -> Text {
  var parts = name.char_list().map(char => "{char}")
  kinds = gaps.char_list()
  for slip in slips {
    match slip {
      :gap(at, kind) => parts.insert(Int(at) % (parts.size + 1), "{kinds[Int(kind) % kinds.size]}")
      :capital(at) => parts[Int(at) % parts.size] = unicode.upper(parts[Int(at) % parts.size])
    }
  }

  parts.join("")
}

// Each of these pairs is two vehicles, two lodgings or two fees of one night.
fn with_pair_named(first: Str, second: Str) -> List<u8> {
  (one, other) =
    each(("minibus", "SUV"), ("Paro hotel", "camp"), ("development fee", "campsite fee"))
  druk_path_json.replace("\"{one}\"", "\"{first}\"").replace("\"{other}\"", "\"{second}\"")
}

test "no capitals or spacing make two things of one name" (first: Slips, second: Slips) {
  // An accent may be typed as a character of its own, and a gap may then come before it.
  (name, again) = each(("yak", "yak"), ("café", "cafe\u{301}"), ("སྤ་རོ", "སྤ་རོ"))
  repeat = typed_with(second, again)
  expect refusal(with_pair_named(typed_with(first, name), repeat))
    .ends_with(" are named \"{repeat}\"")
}

test "no capitals or spacing let a vehicle be named driver" (slips: Slips) {
  expect refusal_after("SUV", typed_with(slips, "driver"))
    .starts_with(`a vehicle can't be named "driver"`)
}

test "names that differ in any other way are two things, and are kept as typed" (slips: Slips) {
  // The last three have a soft hyphen, a Cyrillic letter and a wide letter.
  name = typed_with(slips, each("yaks", "ya-k", "yák", "ya\u{ad}k", "y\u{430}k", "\u{ff59}ak"))
  tour = parse(with_pair_named("yak", name))
  camp = tour.days[1].lodging else panic("day 2 ends at camp")
  expect tour.vehicles[1].name == name or camp.name == name or camp.fees[1].name == name
}

test "a night has to match its lodging exactly" {
  night = each("Camp", "ca mp", "camp\u{200b}")
  expect refusal_after(`"night": "camp"`, "\"night\": \"{night}\"")
    == "day 2: no lodging is named \"{night}\""
}

test "a bad value is refused with its place" {
  expect refusal_after(`"seats": 4`, `"seats": 1`)
    == `"vehicles[1].seats": must be at least 2, since the driver takes one`
  expect refusal_after(`"twin": 90`, each(`"twin": -90`, `"twin": 90.005`))
    .starts_with(`"lodgings[0].twin"`)
  expect refusal_after(`"carries_kg": 50`, `"carries_kg": 0`)
    .starts_with(`"pack_animals.carries_kg"`)
  expect refusal_after(`"drive"`, `"drives"`)
    == `"days[0]": line 20: drives isn't allowed here. Did you mean drive?`
  expect refusal_after("SUV", each(" ", `\u001b[2J`)).starts_with(`"vehicles[1].name"`)
}

test "a damaged file never causes a panic" (position: u16, new_byte: u8?) {
  var source = copy druk_path_json
  index = Int(position) % source.size
  if new_byte is some(byte) { source[index] = byte } else { source.truncate(index) }
  expect not refusal(source).is_empty()
}
