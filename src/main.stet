// tour-prices compare TOUR [--from N] [--to N] [--separate N]
// tour-prices itemize TOUR --guests N [--separate N] [--places]
// tour-prices sheet TOUR [--from N] [--to N] [--bands N | --breaks LIST] [--free-from N]
//
// Costs a tour by the rooms, vehicles, guides and pack animals that a party really needs.
import cli
import glue
import io
import system
import ./bands { are_breaks }
import ./bill { Bill }
import ./comparison_report
import ./free_place { FreeFrom }
import ./itemized_report
import ./money { Overflow }
import ./people { Party }
import ./plan { Plan }
import ./quotes { PricedBelowCost, Quote }
import ./sheet { Banding, Sheet }
import ./sheet_report
import ./tour { Count, Tour }
import ./tour_file { InvalidTour }

// Whatever the command line says, no work is started on a size above the owner's limits.
claim before Plan.new(_, party) { party.guests <= 1000 }
claim before Sheet.new(_, _, largest, _, _) { largest <= 100 }

// Costs a tour by the rooms, vehicles, guides and pack animals that a party really needs.
type Command =
  | compare(tour: cli.File, Compare)     // compare old and new quotes across party sizes
  | itemize(tour: cli.File, Itemize)     // list one party's costs, day by day
  | sheet(tour: cli.File, SheetOptions)  // print a price sheet, with bands of sizes

const max_guests = 1000
const max_sheet_guests = 100

type PartySize = Int where 1 <= it <= max_guests
type SheetSize = Int where 1 <= it <= max_sheet_guests

data Compare {
  smallest: PartySize = 1,  // the smallest party
  largest: PartySize = 16,  // the largest party
  separate: Size = 0,       // how many guests in each party asked for separate rooms
} where smallest <= largest, "--from is above --to"

data Itemize {
  guests: PartySize,   // the size of the party
  separate: Size = 0,  // how many guests asked for separate rooms
  places: Bool,        // also list who sits and sleeps where
} where separate <= guests, "--separate is more than --guests"

data SheetOptions {
  smallest: SheetSize = 1,  // the smallest party
  largest: SheetSize = 16,  // the largest party
  bands: Count?,            // choose at most this many bands, or 4 if it's left out
  breaks: Breaks?,          // instead, start a band at each of these sizes, as in 4,7,10
  free_from: FreeFrom?,     // the leader travels free in a party of this size or more
}
  where smallest <= largest, "--from is above --to",
    bands is none or breaks is none, "--bands can't be used with --breaks",
    breaks is not some(listed) or are_breaks(listed.sizes, smallest, largest),
    "each of --breaks has to be above the one before, above --from and at most --to",
    free_from is not some(size) or size <= largest, "--free-from is above --to"

data Breaks { sizes: List<Int> }

Breaks is Shown {
  fn text(self) -> Text { @sizes.map(size => "{size}").join(",") }
}

Breaks is FromText {
  misfit = "has to be whole numbers between commas"

  fn read(text: Str) -> Breaks? {
    var sizes = List<Int>()
    for digits in text.split(',') { sizes.push(try digits.parse_digits(10)) }
    Breaks { sizes }
  }
}

Command is cli.Cli
Compare is cli.Cli { smallest as "--from", largest as "--to" }
Itemize is cli.Cli

SheetOptions is cli.Cli {
  smallest as "--from", largest as "--to", breaks as "--breaks LIST"
}

fn read_command() -> Command {
  command = cli.read<Command>("tour-prices", reject_repeats: true) catch e {
    fail with_size_limit(e)
  }

  // `reject_repeats` only covers options that take a value, so this covers flags.
  var seen = Set<Text>()
  for word in Env.args() {
    if word == "--" { break }
    if word.starts_with("--") and not seen.add(word) {
      fail cli.invalid("tour-prices", "{system.unquoted_line(word)} was given twice")
    }
  }

  command
}

// Of a size that's too large even for an Int, the library only says that it's out of range.
fn with_size_limit(take e: cli.Error) -> cli.Error {
  is_size = "{e.name}" is "--from" | "--to" | "--guests"
  if not is_size or e.reason is not :invalid { return e }

  limit = if e.command == "sheet" { max_sheet_guests } else { max_guests }
  cli.invalid("tour-prices", "{e.name} must be 1 to {limit}")
}

fn read_tour(file: cli.File) -> Tour { tour_file.parse(io.read(file.path())) }

fn compare(tour: Tour, options: Compare) -> Text {
  var quotes = List<Quote>()
  for guests in options.smallest..=options.largest {
    quotes.push(Quote.new(tour, Party { guests, separate: options.separate }))
  }

  comparison_report.write(tour.name, options.separate, quotes)
}

fn itemize(tour: Tour, options: Itemize) -> Text {
  plan = Plan.new(tour, Party { guests: options.guests, separate: options.separate })
  itemized_report.write(tour.name, plan, Bill.new(plan), options.places)
}

fn price_sheet(tour: Tour, options: SheetOptions) -> Text {
  banding: Banding = match options.breaks {
    some(breaks) => :starting_at(breaks.sizes)
    none => :at_most(options.bands else 4)
  }

  sheet = Sheet.new(tour, options.smallest, options.largest, banding, options.free_from)
  sheet_report.write(tour.name, sheet)
}

fn run(command: Command) -> Text {
  match command {
    :compare(file, options) => compare(read_tour(file), options)
    :itemize(file, options) => itemize(read_tour(file), options)
    :sheet(file, options) => price_sheet(read_tour(file), options)
  }
}

fn report_error(exit_code: u8, message: Str) -> u8 {
  io.report(exit_code, "tour-prices: {system.unquoted_line(message)}")
}

fn main() -> u8 {
  command = read_command() catch e { return cli.report(e) }
  report = run(command) catch failure {
    return match failure {
      io.Error(e) => report_error(2, "{e}")
      InvalidTour(e) => report_error(1, "in the tour file, {e.reason}")
      Overflow(_) => report_error(1, "the numbers are too large to add up exactly")
      PricedBelowCost(e) =>
        report_error(1, "the old markup prices a party of {e.guests} below its cost")
      glue.LibraryError(e) => report_error(1, "the old pricing module failed: {e.message}")
    }
  }

  io.with_stdout(print => print(report)) catch e {
    return report_error(3, "the output is incomplete: {e}")
  }

  0
}
