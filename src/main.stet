// Costs a tour by the rooms, vehicles, guides and pack animals that a party really needs. This
// runs each command, and options.stet reads the command line.
import cli
import glue
import io
import system
import ./bill { Bill }
import ./comparison_report
import ./itemized_report
import ./money { Overflow }
import ./options { Command, CompareOptions, ItemizeOptions, SheetOptions, read_command }
import ./people { Party }
import ./plan { Plan }
import ./quotes { PricedBelowCost, Quote }
import ./sheet { Sheet }
import ./sheet_report
import ./tour { Tour }
import ./tour_file { InvalidTour }

// Whatever the command line says, no work is started on a size above the owner's limits.
claim before Plan.new(_, party) { party.guests <= 1000 }
claim before Sheet.new(_, _, largest, _, _) { largest <= 100 }

fn read_tour(file: cli.File) -> Tour { tour_file.parse(io.read(file.path())) }

fn compare(tour: Tour, options: CompareOptions) -> Text {
  var quotes = List<Quote>()
  for guests in options.smallest..=options.largest {
    quotes.push(Quote.new(tour, Party { guests, separate: options.separate }))
  }

  comparison_report.write(tour.name, options.separate, quotes)
}

fn itemize(tour: Tour, options: ItemizeOptions) -> Text {
  plan = Plan.new(tour, Party { guests: options.guests, separate: options.separate })
  itemized_report.write(tour.name, plan, Bill.new(plan), options.places)
}

fn price_sheet(tour: Tour, options: SheetOptions) -> Text {
  sheet = Sheet.new(tour, options.smallest, options.largest, options.banding(), options.free_from)
  sheet_report.write(tour.name, sheet)
}

fn run(command: Command) -> Text {
  match command {
    :compare(file, options) => compare(read_tour(file), options)
    :itemize(file, options) => itemize(read_tour(file), options)
    :sheet(file, options) => price_sheet(read_tour(file), options)
  }
}

fn report_error(exit_code: u8, message: Str) -> u8 {
  io.report(exit_code, "tour-prices: {system.unquoted_line(message)}")
}

fn main() -> u8 {
  command = read_command() catch e { return cli.report(e) }
  report = run(command) catch failure {
    return match failure {
      io.Error(e) => report_error(2, "{e}")
      InvalidTour(e) => report_error(1, "in the tour file, {e.reason}")
      Overflow(_) => report_error(1, "the numbers are too large to add up exactly")
      PricedBelowCost(e) =>
        report_error(1, "the old markup prices a party of {e.guests} below its cost")
      glue.LibraryError(e) => report_error(1, "the old pricing module failed: {e.message}")
    }
  }

  io.with_stdout(print => print(report)) catch e {
    return report_error(3, "the output is incomplete: {e}")
  }

  0
}
