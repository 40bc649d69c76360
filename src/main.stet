// The command. Only this module prints, and only it and pieces.stet read files.
import cli
import io
import system
import time { Date }
import ./board
import ./board/readings_csv
import ./board/sheets { Mistake, Sheet }
import ./board/weather_csv
import ./check
import ./check_report
import ./fuel { Lot }
import ./pieces
import ./planning { Planned }
import ./report
import ./risk { Percent, Winters }
import ./school { CannotPlan, School, is_current }
import ./settings { Settings }
import ./ship { is_between_ships }

// Decides how much heating fuel each school should get on the year's only ship. FOLDER holds
// schools.csv, timetables.csv, readings.csv, weather.csv and ships.csv.
data Options {
  folder: cli.File,
  check: Date?,                // check the tanks on this morning, in place of the orders
  risk: Percent = 1,           // the tolerated chance that a school runs short
  warn_risk: Percent = 10,     // the chance of running short at which staff should warn
  lot: Lot = 1,                // order and deliver in whole lots of this many liters
  winters: Winters = 100_000,  // how many winters to simulate for each school
  seed: Int = 1,               // the same seed gives the same winters
}

Options is cli.Cli {
  folder as "FOLDER",
  check as "--check DATE",
  risk as "--risk PERCENT",
  warn_risk as "--warn-risk PERCENT",
  lot as "--lot LITERS"
}

fn Options.settings(self) -> Settings {
  Settings {
    tolerance: @risk,
    warning_tolerance: @warn_risk,
    winters: @winters,
    seed: @seed,
    lot: @lot,
  }
}

spec fn Options.are_followed_by(self, settings: Settings) -> Bool {
  settings.tolerance == @risk
    and settings.warning_tolerance == @warn_risk
    and settings.winters == @winters
    and settings.seed == @seed
    and settings.lot == @lot
}

// The report is printed as `run_orders` or `run_check` returned it.
claim before io.write_stdout(bytes) {
  (last run_orders returned orders and bytes == orders.bytes)
    or (last run_check returned checks and bytes == checks.bytes)
}

fn path_of(folder: Path, sheet: Sheet) -> Path { "{folder}/{sheet.name}.csv" }

fn read_sheet(folder: Path, sheet: Sheet) -> Text { io.read_text(path_of(folder, sheet)) }

// Returns none if anything is wrong or unusual.
fn read_in_pieces(folder: Path, check_on: Date?) -> List<School>? {
  claim if result is some(schools) and check_on is none {
    schools.all(school => is_current(school))
  }

  claim if result is some(schools) { board.are_as_put_together(schools) }

  {
    board.read_with_pieces(
      read_sheet(folder, :schools),
      read_sheet(folder, :timetables),
      read_sheet(folder, :ships),
      try pieces.read(path_of(folder, :readings), readings_csv.read_piece),
      try pieces.read(path_of(folder, :weather), weather_csv.read_piece),
      check_on,
    )
  } catch _ {
    none
  }
}

fn read_board(folder: Path, check_on: Date?) -> List<School> {
  claim if succeeds and check_on is none { result.all(school => is_current(school)) }
  claim if succeeds { board.are_as_put_together(result) }

  read_in_pieces(folder, check_on) else board.read(
    board.Files {
      schools: read_sheet(folder, :schools),
      timetables: read_sheet(folder, :timetables),
      readings: read_sheet(folder, :readings),
      weather: read_sheet(folder, :weather),
      ships: read_sheet(folder, :ships),
    },
    check_on,
  )
}

fn run_orders(options: Options) -> Text {
  // Every school that was read is planned, by the options that were given.
  claim before planning.make(schools, settings) {
    options.are_followed_by(settings) and last read_board returned all and identical(schools, all)
  }

  // The report is given those plans, just as they were made.
  claim before report.write(sites, plans, settings) {
    options.are_followed_by(settings)
      and last planning.make returned made
      and identical(sites, made.sites)
      and identical(plans, made.plans)
  }

  // No order rests on a reading that could be from before last year's ship.
  claim before report.write(sites, _, _) {
    every site in sites { is_between_ships(site.ahead.read_on, site.ahead.ship) }
  }

  claim if succeeds { last report.write returned text and result == text }

  settings = options.settings()
  Planned { sites, plans } = planning.make(read_board(options.folder.path(), none), settings)
  report.write(sites, plans, settings)
}

fn run_check(options: Options, check_on: Date) -> Text {
  // Every school that was read is checked, by the options that were given.
  claim before check.make_all(schools, day, settings) {
    day == check_on
      and options.are_followed_by(settings)
      and last read_board returned all
      and identical(schools, all)
  }

  // The report is given those checks, just as they were made.
  claim before check_report.write(checks, _, _) {
    last check.make_all returned made and identical(checks, made)
  }

  claim if succeeds { last check_report.write returned text and result == text }

  (schools, settings) = (read_board(options.folder.path(), check_on), options.settings())
  check_report.write(check.make_all(schools, check_on, settings), check_on, settings)
}

fn complain(exit_code: u8, message: Str) -> u8 {
  io.report(exit_code, "fuel-order: {system.unquoted_line(message)}")
}

fn main() -> u8 {
  options = cli.read<Options>("fuel-order") catch e { return cli.report(e) }
  text = {
    if options.check is some(day) { run_check(options, day) } else { run_orders(options) }
  } catch failure {
    return match failure {
      Mistake(mistake) => complain(1, "{mistake}")
      CannotPlan(e) => complain(1, "{e.school}: {e.reason}")
      io.Error(e) => complain(2, "{e}")
    }
  }

  io.write_stdout(text) catch e { return complain(3, "the output is incomplete: {e}") }
  0
}
