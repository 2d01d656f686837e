// Reads the command line. The comments on Command, its cases and their options are the help.
//
// tour-prices compare TOUR [--from N] [--to N] [--separate N]
// tour-prices itemize TOUR --guests N [--separate N] [--places]
// tour-prices sheet TOUR [--from N] [--to N] [--bands N | --breaks LIST] [--free-from N]
import cli
import system
import ./bands { are_breaks }
import ./free_place { FreeFrom }
import ./sheet { Banding }
import ./tour { Count }

// Costs a tour by the rooms, vehicles, guides and pack animals that a party really needs.
pub type Command =
  | compare(tour: cli.File, CompareOptions)  // compare old and new quotes across party sizes
  | itemize(tour: cli.File, ItemizeOptions)  // list one party's costs, day by day
  | sheet(tour: cli.File, SheetOptions)      // print a price sheet, with bands of sizes

// These are the owner's limits on a party, and on the sizes of a sheet.
type PartySize = Int where 1 <= it <= 1000
type SheetSize = Int where 1 <= it <= 100

const default_bands = 4  // The help for `bands` gives this too.

pub data CompareOptions {
  smallest: PartySize = 1,  // the smallest party
  largest: PartySize = 16,  // the largest party
  separate: Size = 0,       // how many guests in each party asked for separate rooms
} where smallest <= largest, "--from is above --to"

pub data ItemizeOptions {
  guests: PartySize,   // the size of the party
  separate: Size = 0,  // how many guests asked for separate rooms
  places: Bool,        // also list who sits and sleeps where
} where separate <= guests, "--separate is more than --guests"

pub data SheetOptions {
  smallest: SheetSize = 1,  // the smallest party
  largest: SheetSize = 16,  // the largest party
  bands: Count?,            // choose at most this many bands, or 4 if it's left out
  breaks: Breaks?,          // instead, start a band at each of these sizes, as in 4,7,10
  free_from: FreeFrom?,     // the leader travels free in a party of this size or more
}
  where smallest <= largest, "--from is above --to",
    bands is none or breaks is none, "--bands can't be used with --breaks",
    breaks is not some(listed) or are_breaks(listed.sizes, smallest, largest),
    "each of --breaks has to be above the one before, above --from and at most --to",
    free_from is not some(size) or size <= largest, "--free-from is above --to"

pub fn SheetOptions.banding(self) -> Banding {
  match @breaks {
    some(breaks) => :starting_at(breaks.sizes)
    none => :at_most(@bands else default_bands)
  }
}

pub data Breaks { sizes: List<Int> }

pub Breaks is Shown {
  fn text(self) -> Text { @sizes.map(size => "{size}").join(",") }
}

pub Breaks is FromText {
  misfit = "has to be whole numbers between commas"

  fn read(text: Str) -> Breaks? {
    var sizes = List<Int>()
    for digits in text.split(',') { sizes.push(try digits.parse_digits(10)) }
    Breaks { sizes }
  }
}

pub Command is cli.Cli
CompareOptions is cli.Cli { smallest as "--from", largest as "--to" }
ItemizeOptions is cli.Cli

SheetOptions is cli.Cli {
  smallest as "--from", largest as "--to", breaks as "--breaks LIST"
}

pub fn read_command() -> Command {
  command = cli.read<Command>("tour-prices", reject_repeats: true) catch e {
    fail with_size_limit(e)
  }

  refuse_repeated_flags()
  command
}

// The library's `reject_repeats` only covers options that take a value.
fn refuse_repeated_flags() {
  var seen = Set<Text>()
  for word in Env.args() {
    if word == "--" { break }
    if word.starts_with("--") and not seen.add(word) {
      fail cli.invalid("tour-prices", "{system.unquoted_line(word)} was given twice")
    }
  }
}

// Of a size that's too large even for an Int, the library only says that it's out of range.
fn with_size_limit(take e: cli.Error) -> cli.Error {
  if e.reason is not :invalid { return e }

  limit = size_limit(e) else return e
  cli.invalid("tour-prices", "{e.name} must be 1 to {limit}")
}

// The help gives a size's range from its type, as in "(1 to 100)", so a limit is written in that
// type alone. Returns none if the rejected option isn't a size.
fn size_limit(e: cli.Error) -> Int? {
  help = e.help.map(line => "{line}")
  option_line = try help.first_where(line => line.starts_with("  {e.name} "))
  (_, rest) = option_line.cut_text("(1 to ")
  (digits, _) = (try rest).cut(')')
  digits.to_int()
}
