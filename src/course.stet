// Lays out a school's days so that a winter's burn is quick to estimate, and works out how far an
// estimate can be from the meter that winters.stet keeps.
//
// A day's anomaly is its spell plus the year's offset. Apart from rounding, the day burns
//
//     thirst * (fixed + the sum of weight * min(anomaly, limit))
//
// with one term for the open hours and one for the rest. Above its limit, a term needs no heat.
import ./demand { Day, mean_of_four_bytes }
import ./draws { max_normal }
import ./outlook { Outlook }

pub data Term { day: u16, weight: F32, limit: F32 }
pub data DayBurn { fixed: F32, open: Term, closed: Term }

// Names one of a school's estimated meters.
pub type Mark = u8

// This meter is always zero.
pub const at_reading: Mark = 0

// No month is longer.
pub const max_leg_days = 32

// The days from `start` up to `end`, whose burn takes one meter to another.
pub data Leg { start: Size, end: Size, from: Mark, to: Mark, kind: LegKind }

pub type LegKind =
  | whole(Shortcut)
  | until_ship(days_late: i32)  // A winter only burns on while its ship is later than this.
  | until_next_ship(days_late: i32)

// All of a leg's days in fewer terms, for when no anomaly is above the course's `warm`. The terms
// from `first` up to `first_limited` can't reach their limits then, and the rest run up to `end`.
pub data Shortcut { fixed: F32, first: Size, first_limited: Size, end: Size }

// What a leg adds to the distance between an estimate and the true meter, at worst.
data Slip {
  liters: F64,   // from working out its burn
  ceiling: F64,  // no meter can be above this when it ends
}

pub type Course {
  pub readonly days: List<DayBurn>,
  pub readonly warm: F32,
  pub readonly terms: List<Term> = [],
  pub readonly legs: List<Leg> = [],
  pub readonly marks: Size = 1,
  pub readonly at_ship: Mark = at_reading,
  pub readonly at_next_ship: Mark = at_reading,
  slips: List<Slip> = [],  // one for each leg
}

// Few blocks have an anomaly above this many standard deviations. It only affects the speed.
const rare_warmth = 4.5

pub fn rare_anomaly(ahead: Outlook) -> F32 {
  F32(rare_warmth * ahead.demand.anomalies.spell_spread.hypot(ahead.demand.anomalies.year_spread))
}

// Returns none if an estimate might overflow.
pub fn Course.new(ahead: Outlook, warm: F32) -> Course? {
  claim never panics

  // There's a meter for each day that a plan asks about.
  claim if result is some(made) {
    ahead.month_starts.all(month => made.has_meter_on(month.day))
      and made.has_meter_on(ahead.due_day)
      and made.has_meter_on(ahead.next_due_day)
  }

  // An estimate only remembers `max_leg_days` of weather, so a longer leg would use the wrong
  // days'.
  claim if result is some(made) { made.legs.all(leg => leg.fits(ahead)) }

  limits = try Limits.new(ahead)
  days = List.filled_by(ahead.demand.days.size, day => day_burn(ahead, day, limits.anomaly))
  var course = Course { days, warm }, start = 0, from = at_reading

  ends = leg_ends(ahead)
  for at, end in ends {
    invariant start == (if at == 0 { 0 } else { ends[at - 1] }) and course.marks <= at + 1
    invariant course.days.size == ahead.demand.days.size and course.slips.size == course.legs.size
    invariant every done in 0..at { course.has_meter_on(ends[done]) }
    invariant course.legs.all(leg => leg.fits(ahead))

    if end == start { continue }
    (shortcut, rounding) = course.add_shortcut(start, end, limits.anomaly)
    leg = Leg { start, end, from, to: Mark(course.marks), kind: :whole(shortcut) }
    course.add_leg(leg, ahead, limits, rounding)
    (start, from) = (end, leg.to)
  }

  course.at_ship = course.add_wait(ahead.due_day, ahead, limits, late => :until_ship(late))
  course.at_next_ship =
    course.add_wait(ahead.next_due_day, ahead, limits, late => :until_next_ship(late))
  if course.slips.all(slip => slip.ceiling < 1e30) { course } else { none }
}

fn leg_ends(ahead: Outlook) -> List<Size> {
  claim never panics
  claim result.size <= 29 and result.all(end => end <= ahead.next_due_day)
  claim ahead.month_starts.all(month => result.has(month.day))
  claim result.has(ahead.due_day) and result.has(ahead.next_due_day)
  claim result[0] <= 31 and every at in 1..result.size { 0 <= result[at] - result[at - 1] <= 31 }

  ends = ahead.month_starts.map(month => month.day) + [ahead.due_day, ahead.next_due_day]
  in_order = ends.sorted()
  prove ahead.month_starts.all(month => in_order.has(month.day))
  prove every at in 1..in_order.size { in_order[at] - in_order[at - 1] <= 31 } by {
    outlook.a_month_soon_starts(ahead.month_starts, ahead.next_due_day, in_order[at - 1])
    prove in_order[at] <= ahead.next_due_day
    prove every end in in_order { end <= in_order[at - 1] or end >= in_order[at] }
  }

  in_order
}

spec fn Leg.fits(self, ahead: Outlook) -> Bool {
  @start < @end <= ahead.demand.days.size and @end - @start <= max_leg_days
}

pub spec fn Course.has_meter_on(self, day: Int) -> Bool {
  day == 0 or @legs.any(leg => leg.end == day)
}

// The meter at the start of the first day, of a month, or of a day that a ship is due.
pub fn Course.at_day(self, day: Size) -> Mark {
  if day == 0 { return at_reading }
  leg = @legs.first_where(leg => leg.end == day) else panic("a leg ends on that day")
  leg.to
}

fn day_burn(ahead: Outlook, day: Size, max_anomaly: F64) -> DayBurn {
  Day { mean, spread, open_share } = ahead.demand.days[day]
  heat_loss = F64(F32(ahead.demand.heating.heat_loss))
  var fixed = F64(F32(ahead.demand.heating.base_load))
  var terms = [Term { day: u16(day), weight: 0.0, limit: F32(max_anomaly) }; 2]
  hours = [(ahead.demand.day_celsius, open_share), (ahead.demand.night_celsius, 1.0 - open_share)]
  for at, (inside, share) in hours {
    (gap, reach) = (F64(inside) - F64(mean), F64(spread) * max_anomaly)
    if gap <= -reach { continue }  // It's never cold enough.
    fixed += heat_loss * F64(share) * gap
    terms[at].weight = F32(-heat_loss * F64(share) * F64(spread))
    if gap < reach { terms[at].limit = F32(gap / F64(spread)) }
  }

  DayBurn { fixed: F32(fixed), open: terms[0], closed: terms[1] }
}

// Also returns the total size of the sums that adding up its terms has to round.
fn Course.add_shortcut(edit self, start: Size, end: Size, max_anomaly: F64) -> (Shortcut, F64) {
  first = @terms.size
  var fixed = 0.0, limited = List<Term>()
  for day in @days[start..end] {
    fixed += F64(day.fixed)
    var weight = F32(0.0)
    for term in [day.open, day.closed] {
      if term.limit >= @warm {
        weight += term.weight
      } else if term.weight != 0.0 {
        limited.push(term)
      }
    }

    if weight != 0.0 {
      @terms.push(Term { day: day.open.day, weight, limit: @warm })
    }
  }

  first_limited = @terms.size
  @terms.append(limited)

  var sum = 0.0, rounding = 0.0
  for term in @terms[first..] {
    sum += F64(term.weight.abs()) * max_anomaly
    rounding += sum
  }

  (Shortcut { fixed: F32(fixed), first, first_limited, end: @terms.size }, rounding)
}

// Adds the days that a ship may be late, and returns the meter for when it comes.
fn Course.add_wait(
  edit self,
  due_day: Size,
  ahead: Outlook,
  limits: Limits,
  kind: fn(i32) -> LegKind,
) -> Mark {
  to = Mark(@marks)
  var from = @at_day(due_day)
  for late in 0..ahead.ship.max_days_late by max_leg_days {
    end = due_day + min(late + max_leg_days, ahead.ship.max_days_late)
    @add_leg(
      Leg { start: due_day + late, end, from, to, kind: kind(i32(late)) },
      ahead,
      limits,
      0.0,
    )
    from = to
  }

  from
}

// Rounding to an F32 moves a number by at most this share of it.
const rounding_share = 1.0 / 16_777_216.0

// This covers the rounding of errors themselves, and of the limits below.
const safety = 1.01

// What no winter can exceed, on either side of zero.
data Limits {
  thirst: F64,
  anomaly: F64,
  anomaly_rounding: F64,  // how far both runs' anomalies stray in all, in rounding shares
}

fn Limits.new(ahead: Outlook) -> Limits? {
  persistence = F64(F32(ahead.demand.anomalies.persistence))
  if not (0.0 <= persistence <= 0.99) { return none }
  shock = F64(ahead.demand.shock_scale().abs()) * F64(mean_of_four_bytes)
  spell = max(max_normal * ahead.demand.anomalies.spell_spread.abs(), shock / (1.0 - persistence))
  year = max_normal * ahead.demand.anomalies.year_spread.abs()
  anomaly = safety * (spell + year)

  // Each day the true run rounds a faded spell, a shock and their sum. The estimate rounds its
  // anomaly twice, and twice the part of the year's offset that has faded. Old errors fade too.
  anomaly_rounding = (2.0 * spell + shock + 2.0 * anomaly) / (1.0 - persistence) + 2.0 * year
  Limits { thirst: 1.0 + max_normal * ahead.demand.heating.error.abs(), anomaly, anomaly_rounding }
}

fn Course.add_leg(edit self, leg: Leg, ahead: Outlook, limits: Limits, shortcut_rounding: F64) {
  (heat_loss, base_load) = (ahead.demand.heating.heat_loss, ahead.demand.heating.base_load)
  var most_liters = 0.0, daily_rounding = 0.0, sum_rounding = 0.0
  for day in ahead.demand.days[leg.start..leg.end] {
    (mean, spread) = (F64(day.mean), F64(day.spread))
    gap = max(
      (F64(ahead.demand.day_celsius) - mean).abs(),
      (F64(ahead.demand.night_celsius) - mean).abs(),
    )
    most_today = base_load + heat_loss * (gap + spread * limits.anomaly)
    most_liters += most_today

    // Besides the mean, the true run rounds nine amounts that are no more than a day's most, and
    // the estimate six: its weights twice, its limits, its fixed part twice, and the leg's total.
    daily_rounding += heat_loss * (spread * limits.anomaly_rounding + mean.abs())
      + 15.0 * most_today

    // With no shortcut, it rounds a day's burn twice, and then the sum so far.
    sum_rounding += 2.0 * most_today + most_liters
  }

  rounding = daily_rounding + max(sum_rounding, shortcut_rounding)
  before = @legs.find_last_where(earlier => earlier.to == leg.from)
  @slips.push(Slip {
    liters: safety * limits.thirst * rounding * rounding_share,
    ceiling: (before.map(at => @slips[at].ceiling) else 0.0) + safety * limits.thirst * most_liters,
  })

  @legs.push(leg)
  @marks = leg.to + 1
}

// For each mark, how far its estimate can be from its true meter, if no winter's estimate ends
// above `highest`. Errors build up leg by leg, so the burn between two marks that a winter passes
// in turn is only out by the difference of theirs.
pub fn Course.errors(self, highest: F64) -> List<F64> {
  loose = @errors_below(F64.infinity())[@at_next_ship]
  @errors_below(highest + 2.0 * loose)
}

// Most of the error comes from the true meter, which is rounded each day. An estimate is rounded
// once a leg.
fn Course.errors_below(self, highest_meter: F64) -> List<F64> {
  var errors = List.filled(@marks, 0.0)
  for at, leg in @legs {
    slip = @slips[at]
    rounding = max_rounding(min(slip.ceiling, highest_meter))
    errors[leg.to] = errors[leg.from] + slip.liters + F64(leg.end - leg.start + 1) * rounding
  }

  errors
}

// The most that rounding to an F32 can move a number that's no larger than this.
pub fn max_rounding(size: F64) -> F64 {
  (_, exponent) = max(size, 1.0).frexp()
  rounding_share.ldexp(exponent - 1)
}
