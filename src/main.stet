// The command. Only this module prints, and only it and pieces.stet read files.
import cli
import io
import parallel
import system
import time { Date }
import ./board
import ./board/readings_csv
import ./board/sheets { Mistake, Sheet }
import ./board/weather_csv
import ./check { Check }
import ./check_report
import ./check_rules
import ./fuel { Lot }
import ./pieces
import ./plan { Plan, Site }
import ./quick_plan
import ./report
import ./risk { Percent, Winters }
import ./rules
import ./school { CannotPlan, School, burns_too_much, is_current }
import ./settings { Settings }
import ./ship { is_between_ships }
import ./survey { Tuning }
import ./winters

// Decides how much heating fuel each school should get on the year's only ship. FOLDER holds
// schools.csv, timetables.csv, readings.csv, weather.csv and ships.csv.
data Options {
  folder: cli.File,
  check: Date?,                // check the tanks on this morning, in place of the orders
  risk: Percent = 1,           // the tolerated chance that a school runs short
  warn_risk: Percent = 10,     // the chance of running short at which staff should warn
  lot: Lot = 1,                // order and deliver in whole lots of this many liters
  winters: Winters = 100_000,  // how many winters to simulate for each school
  seed: Int = 1,               // the same seed gives the same winters
}

Options is cli.Cli {
  folder as "FOLDER",
  check as "--check DATE",
  risk as "--risk PERCENT",
  warn_risk as "--warn-risk PERCENT",
  lot as "--lot LITERS"
}

fn Options.settings(self) -> Settings {
  Settings {
    tolerance: @risk,
    warning_tolerance: @warn_risk,
    winters: @winters,
    seed: @seed,
    lot: @lot,
  }
}

// The report is printed as `run` or `run_check` returned it.
claim before io.write_stdout(bytes) {
  (last run returned orders and bytes == orders.bytes)
    or (last run_check returned checks and bytes == checks.bytes)
}

fn path_of(folder: Path, sheet: Sheet) -> Path { "{folder}/{sheet.name}.csv" }

fn read_sheet(folder: Path, sheet: Sheet) -> Text { io.read_text(path_of(folder, sheet)) }

// Returns none if anything is wrong or unusual.
fn read_in_pieces(folder: Path, check_on: Date?) -> List<School>? {
  claim if result is some(schools) and check_on is none {
    schools.all(school => is_current(school))
  }

  claim if result is some(schools) { board.are_as_put_together(schools) }

  {
    board.read_with_pieces(
      read_sheet(folder, :schools),
      read_sheet(folder, :timetables),
      read_sheet(folder, :ships),
      try pieces.read(path_of(folder, :readings), readings_csv.read_piece),
      try pieces.read(path_of(folder, :weather), weather_csv.read_piece),
      check_on,
    )
  } catch _ {
    none
  }
}

fn read_board(folder: Path, check_on: Date?) -> List<School> {
  claim if succeeds and check_on is none { result.all(school => is_current(school)) }
  claim if succeeds { board.are_as_put_together(result) }

  read_in_pieces(folder, check_on) else board.read(
    board.Files {
      schools: read_sheet(folder, :schools),
      timetables: read_sheet(folder, :timetables),
      readings: read_sheet(folder, :readings),
      weather: read_sheet(folder, :weather),
      ships: read_sheet(folder, :ships),
    },
    check_on,
  )
}

type Fitted = site(Site) | unfit(CannotPlan)

// Returns the sites before the first school that can't be fitted, and why that one can't.
fn fit_all(take schools: List<School>) -> (List<Site>, CannotPlan?) {
  proved require schools.all(school => is_current(school))

  // Each site is its own school's, and none is left out without a reason.
  claim result.0.size <= schools.size and (result.1 is none) == (result.0.size == schools.size)
  claim every at, site in result.0 { plan.is_site_of(site, schools[at]) }
  claim every at, site in result.0 { plan.simulates(site, schools[at]) }

  fitted = parallel.map(schools, school => {
    Fitted.site(Site.new(school) catch why { return Fitted.unfit(why) })
  })

  var sites = List<Site>()
  for one in take fitted {
    match take one {
      :site(site) => sites.push(site)
      :unfit(why) => return (sites, why)
    }
  }

  (sites, none)
}

fn plan_for(site: Site, settings: Settings) -> Plan {
  claim if succeeds { site.tank.level + result.order.liters <= site.tank.capacity }
  claim if succeeds { rules.is_plan_for(result, site, settings) }

  plan.make(site, settings) catch winters.TooMuchFuel(_) { fail burns_too_much(site.name) }
}

// With fewer winters than this, it's quicker to run them all.
const min_winters_to_survey = 1000

// It's false only if this school's plan came from a survey that made too poor an estimate.
spec fn estimates_held(sites: [Site], at: Int, settings: Settings) -> Bool {
  settings.winters < min_winters_to_survey
    or quick_plan.estimates_held(sites, at, settings, Tuning {})
}

spec fn is_own_plan(made: Plan, sites: [Site], at: Int, settings: Settings) -> Bool {
  opaque

  require 0 <= at < sites.size

  sites[at].tank.level + made.order.liters <= sites[at].tank.capacity
    and (not estimates_held(sites, at, settings) or rules.is_plan_for(made, sites[at], settings))
}

// Each school has its own plan, whichever way that was made.
spec fn are_plans_for(plans: [Plan], sites: [Site], settings: Settings) -> Bool {
  plans.size == sites.size and every at, made in plans { is_own_plan(made, sites, at, settings) }
}

fn plan_all(sites: [Site], settings: Settings) -> List<Plan> {
  claim if succeeds { are_plans_for(result, sites, settings) }

  quick = if settings.winters >= min_winters_to_survey {
    quick_plan.make_all(sites, settings)
  } else {
    List<Plan?>.filled(sites.size, none)
  }

  prove every at, found in quick {
    if found is some(made) { is_own_plan(made, sites, at, settings) }
  }

  parallel.filled_by(sites.size, at => quick_or_full(quick[at], sites, at, settings))
}

fn quick_or_full(quick: Plan?, sites: [Site], at: Size, settings: Settings) -> Plan {
  require at < sites.size

  spec is_quick_own = if quick is some(made) {
    is_own_plan(made, sites, at, settings)
  } else {
    true
  }

  claim if succeeds and is_quick_own { is_own_plan(result, sites, at, settings) }

  quick else plan_for(sites[at], settings)
}

// Either run may survey the school, or run it in full.
pub proof fn lower_tolerance_never_prints_less(
  sites: [Site],
  at: Size,
  settings: Settings,
  lower: Percent,
) {
  require at < sites.size, lower <= settings.tolerance

  spec stricter = Settings { ..settings, tolerance: lower }
  claim if plan_all(sites, stricter) returns strict and plan_all(sites, settings) returns lax {
    if estimates_held(sites, at, stricter) and estimates_held(sites, at, settings) {
      strict[at].order.liters >= lax[at].order.liters
    }
  }

  if plan_all(sites, stricter) returns strict and plan_all(sites, settings) returns lax {
    if estimates_held(sites, at, stricter) and estimates_held(sites, at, settings) {
      rules.lower_tolerance_never_plans_less(sites[at], stricter, strict[at], settings, lax[at])
    }
  }
}

fn run(options: Options) -> Text {
  // The report has a plan for every school that was read, by the options that were given.
  claim before report.write(sites, plans, settings) {
    are_plans_for(plans, sites, settings)
      and settings.tolerance == options.risk
      and settings.warning_tolerance == options.warn_risk
      and settings.winters == options.winters
      and settings.seed == options.seed
      and settings.lot == options.lot
      and last read_board returned schools
      and schools.size == sites.size
      and every at, site in sites { plan.is_site_of(site, schools[at]) }
  }

  // No order rests on a reading that could be from before last year's ship.
  claim before report.write(sites, _, _) {
    every site in sites { is_between_ships(site.ahead.read_on, site.ahead.ship) }
  }

  // The sites are just as they were fitted to those schools.
  claim before fit_all(schools) { last read_board returned all and identical(schools, all) }
  claim before report.write(sites, _, _) {
    last fit_all returned fitted and identical(sites, fitted.0)
  }

  claim if succeeds { last report.write returned text and result == text }

  (sites, unfit) = fit_all(read_board(options.folder.path(), none))
  settings = options.settings()

  // The first school that can't be planned is the one to name, whatever the reason.
  plans = plan_all(sites, settings)
  if unfit is some(why) { fail why }
  report.write(sites, plans, settings)
}

fn check_for(school: School, check_on: Date, settings: Settings) -> Check {
  claim if succeeds { check_rules.is_check_of(result, school, check_on, settings) }

  check.make(school, check_on, settings) catch winters.TooMuchFuel(_) {
    fail burns_too_much(school.name)
  }
}

fn check_all(schools: [School], check_on: Date, settings: Settings) -> List<Check> {
  claim if succeeds { result.size == schools.size }
  claim if succeeds {
    every at, made in result {
      check_rules.is_check_of(made, schools[at], check_on, settings)
    }
  }

  parallel.map(schools, school => check_for(school, check_on, settings))
}

fn run_check(options: Options, check_on: Date) -> Text {
  // Every school that was read is checked, by the options that were given.
  claim before check_all(schools, day, settings) {
    day == check_on
      and settings.tolerance == options.risk
      and settings.warning_tolerance == options.warn_risk
      and settings.winters == options.winters
      and settings.seed == options.seed
      and settings.lot == options.lot
      and last read_board returned all
      and identical(schools, all)
  }

  // The report is given those checks, just as they were made.
  claim before check_report.write(checks, _, _) {
    last check_all returned made and identical(checks, made)
  }

  claim if succeeds { last check_report.write returned text and result == text }

  (schools, settings) = (read_board(options.folder.path(), check_on), options.settings())
  check_report.write(check_all(schools, check_on, settings), check_on, settings)
}

fn complain(exit_code: u8, message: Str) -> u8 {
  io.report(exit_code, "fuel-order: {system.unquoted_line(message)}")
}

fn main() -> u8 {
  options = cli.read<Options>("fuel-order") catch e { return cli.report(e) }
  text = {
    if options.check is some(day) { run_check(options, day) } else { run(options) }
  } catch failure {
    return match failure {
      Mistake(mistake) => complain(1, "{mistake}")
      CannotPlan(e) => complain(1, "{e.school}: {e.reason}")
      io.Error(e) => complain(2, "{e}")
    }
  }

  io.write_stdout(text) catch e { return complain(3, "the output is incomplete: {e}") }
  0
}
