// Plans a whole board's orders. It fits every school, and then surveys their winters, or runs them
// in full where a survey won't do.
import parallel
import ./plan { Plan, Site }
import ./quick_plan
import ./risk { Percent }
import ./rules
import ./school { CannotPlan, School, burns_too_much, is_current }
import ./settings { Settings }
import ./survey { Tuning }
import ./winters { TooMuchFuel }

// Item by item, the schools and their plans.
pub data Planned { sites: List<Site>, plans: List<Plan> }

// Fails for the first school that can't be planned, whatever the reason.
pub fn make(take schools: List<School>, settings: Settings) -> Planned {
  proved require schools.all(school => is_current(school))

  // Every school has its own site and its own plan.
  claim if succeeds { are_sites_of(result.sites, schools) }
  claim if succeeds { are_plans_for(result.plans, result.sites, settings) }

  // The schools are fitted as they were given, and their sites aren't changed after.
  claim before fit_all(given) { identical(given, schools) }
  claim if succeeds {
    last fit_all returned fitted and identical(result.sites, fitted)
  }

  sites = fit_all(schools) catch stopped {
    // An earlier school may burn too much, and only its winters can show that.
    _ = plan_all(stopped.earlier, settings)
    fail stopped.why
  }

  Planned { plans: plan_all(sites, settings), sites }
}

pub spec fn are_sites_of(sites: [Site], schools: [School]) -> Bool {
  sites.size == schools.size and every at, site in sites {
    plan.is_site_of(site, schools[at]) and plan.simulates(site, schools[at])
  }
}

// Why a school can't be fitted, and the sites of those before it.
data Stopped { why: CannotPlan, earlier: List<Site> }

type Fitted = site(Site) | unfit(CannotPlan)

// It takes the schools so that their records are freed before any winter is run.
fn fit_all(take schools: List<School>) -> List<Site> {
  proved require schools.all(school => is_current(school))
  claim if succeeds { are_sites_of(result, schools) }
  claim if fails Stopped { earlier, .. } {
    earlier.size < schools.size and are_sites_of(earlier, schools[..earlier.size])
  }

  fitted = parallel.map(schools, school => {
    Fitted.site(Site.new(school) catch why { return Fitted.unfit(why) })
  })

  var sites = List<Site>()
  for one in take fitted {
    match take one {
      :site(site) => sites.push(site)
      :unfit(why) => fail Stopped { why, earlier: sites }
    }
  }

  sites
}

fn plan_for(site: Site, settings: Settings) -> Plan {
  claim if succeeds { site.tank.level + result.order.liters <= site.tank.capacity }
  claim if succeeds { rules.is_plan_for(result, site, settings) }

  plan.make(site, settings) catch TooMuchFuel(_) { fail burns_too_much(site.name) }
}

// With fewer winters than this, it's quicker to run them all.
const min_winters_to_survey = 1000

// It's false only if this school's plan came from a survey that made too poor an estimate.
spec fn estimates_held(sites: [Site], at: Int, settings: Settings) -> Bool {
  settings.winters < min_winters_to_survey
    or quick_plan.estimates_held(sites, at, settings, Tuning {})
}

spec fn is_own_plan(made: Plan, sites: [Site], at: Int, settings: Settings) -> Bool {
  opaque

  require 0 <= at < sites.size

  sites[at].tank.level + made.order.liters <= sites[at].tank.capacity
    and (not estimates_held(sites, at, settings) or rules.is_plan_for(made, sites[at], settings))
}

// Each school has its own plan, whichever way that was made.
pub spec fn are_plans_for(plans: [Plan], sites: [Site], settings: Settings) -> Bool {
  plans.size == sites.size and every at, made in plans { is_own_plan(made, sites, at, settings) }
}

fn plan_all(sites: [Site], settings: Settings) -> List<Plan> {
  claim if succeeds { are_plans_for(result, sites, settings) }

  quick = if settings.winters >= min_winters_to_survey {
    quick_plan.make_all(sites, settings)
  } else {
    List<Plan?>.filled(sites.size, none)
  }

  prove every at, found in quick {
    if found is some(made) { is_own_plan(made, sites, at, settings) }
  }

  parallel.filled_by(sites.size, at => quick_or_full(quick[at], sites, at, settings))
}

fn quick_or_full(quick: Plan?, sites: [Site], at: Size, settings: Settings) -> Plan {
  require at < sites.size

  spec is_quick_own = if quick is some(made) {
    is_own_plan(made, sites, at, settings)
  } else {
    true
  }

  claim if succeeds and is_quick_own { is_own_plan(result, sites, at, settings) }

  quick else plan_for(sites[at], settings)
}

// Either run may survey the school, or run it in full.
pub proof fn lower_tolerance_never_prints_less(
  sites: [Site],
  at: Size,
  settings: Settings,
  lower: Percent,
) {
  require at < sites.size, lower <= settings.tolerance

  spec stricter = Settings { ..settings, tolerance: lower }
  claim if plan_all(sites, stricter) returns strict and plan_all(sites, settings) returns lax {
    if estimates_held(sites, at, stricter) and estimates_held(sites, at, settings) {
      strict[at].order.liters >= lax[at].order.liters
    }
  }

  if plan_all(sites, stricter) returns strict and plan_all(sites, settings) returns lax {
    if estimates_held(sites, at, stricter) and estimates_held(sites, at, settings) {
      rules.lower_tolerance_never_plans_less(sites[at], stricter, strict[at], settings, lax[at])
    }
  }
}
