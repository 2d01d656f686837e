// tour-prices itemize TOUR --guests N [--separate N] [--places]
//
// Costs a tour by the rooms, vehicles, guides and pack animals that a party really needs.
import cli
import io
import system
import ./bill { Bill }
import ./itemized_report
import ./money { Overflow }
import ./old_pricing { Count }
import ./people { Party }
import ./plan { Plan }
import ./tour { Tour }
import ./tour_file { InvalidTour }

// Costs a tour by the rooms, vehicles, guides and pack animals that a party really needs.
type Command =
  | itemize(tour: cli.File, Itemize)  // list one party's costs, day by day

data Itemize {
  guests: Count,       // the size of the party
  separate: Size = 0,  // how many guests asked for separate rooms
  places: Bool,        // also list who sits and sleeps where
} where separate <= guests, "--separate is more than --guests"

Command is cli.Cli
Itemize is cli.Cli

fn read_tour(file: cli.File) -> Tour { tour_file.parse(io.read(file.path())) }

fn itemize(tour: Tour, options: Itemize) -> Text {
  plan = Plan.new(tour, Party { guests: options.guests, separate: options.separate })
  itemized_report.write(tour.name, plan, Bill.new(plan), options.places)
}

fn run(command: Command) -> Text {
  match command {
    :itemize(file, options) => itemize(read_tour(file), options)
  }
}

fn report_error(exit_code: u8, message: Str) -> u8 {
  io.report(exit_code, "tour-prices: {system.unquoted_line(message)}")
}

fn main() -> u8 {
  command = cli.read<Command>("tour-prices") catch e { return cli.report(e) }
  report = run(command) catch failure {
    return match failure {
      io.Error(e) => report_error(2, "{e}")
      InvalidTour(e) => report_error(1, "in the tour file, {e.reason}")
      Overflow(_) => report_error(1, "the numbers are too large to add up exactly")
    }
  }

  io.with_stdout(print => print(report)) catch e {
    return report_error(3, "the output is incomplete: {e}")
  }

  0
}
