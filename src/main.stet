// The command. Only this module prints, and only it and pieces.stet read files.
import cli
import io
import parallel
import system
import ./board { Sheet }
import ./fuel
import ./pieces
import ./plan { Plan, School, Settings, Site }
import ./quick_plan
import ./report
import ./risk { Percent, Winters }
import ./winters

// Decides how much heating fuel each school should get on the year's only ship. FOLDER holds
// schools.csv, timetables.csv, readings.csv, weather.csv and ships.csv.
data Options {
  folder: cli.File,
  risk: Percent = 1,           // the tolerated chance that a school runs short
  warn_risk: Percent = 10,     // the chance of running short at which staff should warn
  winters: Winters = 100_000,  // how many winters to simulate for each school
  seed: Int = 1,               // the same seed gives the same winters
}

Options is cli.Cli {
  folder as "FOLDER", risk as "--risk PERCENT", warn_risk as "--warn-risk PERCENT"
}

data CannotPlan { school: Text, reason: Text }

fn path_of(folder: Path, sheet: Sheet) -> Path { "{folder}/{sheet.name}.csv" }

fn read_sheet(folder: Path, sheet: Sheet) -> Text { io.read_text(path_of(folder, sheet)) }

// Returns none if anything is wrong or unusual.
fn read_in_pieces(folder: Path) -> List<School>? {
  claim if result is some(schools) { schools.all(school => plan.is_current(school)) }

  {
    board.read_with_pieces(
      read_sheet(folder, :schools),
      read_sheet(folder, :timetables),
      read_sheet(folder, :ships),
      try pieces.read(path_of(folder, :readings), board.readings_in_piece),
      try pieces.read(path_of(folder, :weather), board.weather_in_piece),
    )
  } catch _ {
    none
  }
}

fn read_board(folder: Path) -> List<School> {
  claim if succeeds { result.all(school => plan.is_current(school)) }

  read_in_pieces(folder) else board.read(board.Files {
    schools: read_sheet(folder, :schools),
    timetables: read_sheet(folder, :timetables),
    readings: read_sheet(folder, :readings),
    weather: read_sheet(folder, :weather),
    ships: read_sheet(folder, :ships),
  })
}

type Fitted = site(Site) | unfit(CannotPlan)

// Returns the sites before the first school that can't be fitted, and why that one can't.
fn fit_all(take schools: List<School>) -> (List<Site>, CannotPlan?) {
  proved require schools.all(school => plan.is_current(school))

  // Each site is its own school's, and none is left out without a reason.
  claim result.0.size <= schools.size and (result.1 is none) == (result.0.size == schools.size)
  claim every at, site in result.0 { plan.is_site_of(site, schools[at]) }

  fitted = parallel.map(schools, school => {
    Fitted.site(Site.new(school) catch unfit {
      return Fitted.unfit(CannotPlan { school: school.name, reason: unfit.message })
    })
  })

  var sites = List<Site>()
  for one in take fitted {
    match take one {
      :site(site) => sites.push(site)
      :unfit(why) => return (sites, why)
    }
  }

  (sites, none)
}

fn plan_for(site: Site, settings: Settings) -> Plan {
  plan.make(site, settings) catch winters.TooMuchFuel(_) {
    reason = "by its readings, it could burn over {fuel.max_liters.with_commas()} liters"
    fail CannotPlan { school: site.name, reason }
  }
}

// With fewer winters than this, it's quicker to run them all.
const min_winters_to_survey = 1000

fn plan_all(sites: [Site], settings: Settings) -> List<Plan> {
  quick = if settings.winters >= min_winters_to_survey {
    quick_plan.make_all(sites, settings)
  } else {
    List<Plan?>.filled(sites.size, none)
  }

  parallel.filled_by(sites.size, at => quick[at] else plan_for(sites[at], settings))
}

fn run(options: Options) -> Text {
  (sites, unfit) = fit_all(read_board(options.folder.path()))
  settings = Settings {
    tolerance: options.risk,
    warning_tolerance: options.warn_risk,
    winters: options.winters,
    seed: options.seed,
  }

  // The first school that can't be planned is the one to name, whatever the reason.
  plans = plan_all(sites, settings)
  if unfit is some(why) { fail why }
  report.write(sites, plans, settings)
}

fn complain(exit_code: u8, message: Str) -> u8 {
  io.report(exit_code, "fuel-order: {system.unquoted_line(message)}")
}

fn main() -> u8 {
  options = cli.read<Options>("fuel-order") catch e { return cli.report(e) }
  text = run(options) catch failure {
    return match failure {
      board.Mistake(mistake) => complain(1, "{mistake}")
      CannotPlan(e) => complain(1, "{e.school}: {e.reason}")
      io.Error(e) => complain(2, "{e}")
    }
  }

  io.write_stdout(text) catch e { return complain(3, "the output is incomplete: {e}") }
  0
}
