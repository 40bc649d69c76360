// One school's records and the fit to them, which both reports start from.
import time { Date }
import ./climate { Climate, Weather }
import ./fuel { Tank }
import ./heating { Building, Fit, Reading }
import ./ship { Ship, is_between_ships }

// The weather is in order of date.
pub data Community { ship: Ship, weather: Weather, climate: Climate }

// `readings` are in order of date, and `tank` is as the last of them found it, on `read_on`.
pub data School {
  name: Text,
  community: Frozen<Community>,
  building: Building,
  readings: List<Reading>,
  tank: Tank,
  read_on: Date,
}

pub spec fn is_current(school: School) -> Bool {
  is_between_ships(school.read_on, school.community.ship)
}

// What a school's figures rest on. It's all that a report shows of the records, but for the tank.
pub data Basis { fit: Fit, days_of_weather: Size }

pub fn School.fit(self) -> Basis {
  // The fit is made from the school's own records.
  claim if succeeds {
    heating.current_fit(
      @building, @readings, @community.weather, @community.climate,
    ) returned (result.fit)
  }

  claim if succeeds { result.days_of_weather == @community.weather.size }

  fit = heating.current_fit(
    @building, @readings, @community.weather, @community.climate,
  ) catch unfit {
    fail CannotPlan { school: @name, reason: unfit.message }
  }

  Basis { fit, days_of_weather: @community.weather.size }
}

// Its rows are sound one by one, but no figures can be worked out from them.
pub data CannotPlan { school: Text, reason: Text }

pub fn burns_too_much(school: Str) -> CannotPlan {
  reason = "by its readings, it could burn over {fuel.max_liters.with_commas()} liters"
  CannotPlan { school, reason }
}
