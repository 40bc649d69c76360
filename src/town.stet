// Estimates a block of winters, one in each SIMD lane, for schools that share their weather and
// ship. Their spells are the same, so those are run once, and each school then takes about two
// instructions a day where its true meter takes 36.
import masks
import ./course { Course, DayBurn, Leg, Shortcut, Term, max_leg_days }
import ./draws { Block, Draws, block_size, lanes, rows }
import ./outlook { Outlook }

// More would crowd the cache.
pub const max_schools = 12

pub type Town {
  ahead: Outlook,  // the first school's, for what they all share
  pub readonly courses: List<Course> = [],
  misfit_scales: List<F32> = [],
  pub readonly meters_each: Size = 0,  // how many blocks each school's meters take
  schedule: List<(Size, Leg)> = [],    // each school's legs, by the day that they end
}

pub fn Town.new(ahead: Outlook) -> Town { Town { ahead } }

pub fn Town.suits(self, ahead: Outlook) -> Bool {
  ahead.demand.anomalies == @ahead.demand.anomalies
    and ahead.ship.late_percent == @ahead.ship.late_percent
    and ahead.ship.max_days_late == @ahead.ship.max_days_late
}

// The school gets room for this many meters, which begin with its course's.
pub fn Town.add(edit self, ahead: Outlook, take laid_out: Course, marks: Size) {
  require @suits(ahead), marks >= laid_out.marks, @courses.all(other => other.warm == laid_out.warm)

  for leg in laid_out.legs { @schedule.push((@courses.size, leg)) }
  @schedule.sort_by(((_, leg)) => leg.end)
  @meters_each = max(@meters_each, marks)
  @misfit_scales.push(F32(ahead.demand.heating.error))
  @courses.push(laid_out)
}

// The anomalies of the last few days, each at its number modulo the size. It fits the fastest
// cache.
pub type Recent = [Block<F32>; max_leg_days]

// A block that stays in registers.
type Rows = [[F32; lanes]; rows]

// Fills in every school's meters, at `school * meters_each + mark`.
pub simd fn Town.estimate(
  self,
  drawn: Draws,
  shocks: [Block<F32>],
  edit recent: Recent,
  edit meters: [Block<F32>],
) {
  delays = drawn.delays(@ahead)
  latest = delays.ship.max() else panic("a block has lanes")
  latest_next = delays.next_ship.max() else panic("a block has lanes")
  var spells = Spells.new(@ahead, drawn, @courses[0].warm, edit recent)
  var thirsts = [[F32(0.0); block_size]; max_schools]
  for school, scale in @misfit_scales {
    meters[school * @meters_each + course.at_reading].fill(0.0)
    edit thirst = thirsts[school]
    for r in 0..rows {
      for k in 0..lanes {
        thirst[r * lanes + k] = larger(1.0 + scale * drawn.misfit[r * lanes + k], 0.0)
      }
    }
  }

  for (school, leg) in @schedule {
    laid_out = @courses[school]
    end = match leg.kind {
      :whole(_) => leg.end
      :until_ship(late) => (leg.start + latest - late).clamp(leg.start, leg.end)
      :until_next_ship(late) => (leg.start + latest_next - late).clamp(leg.start, leg.end)
    }

    if spells.today < end and leg.start < end { spells.run_until(end, shocks, edit recent) }
    days = laid_out.days[leg.start..end]
    var burned = [[F32(0.0); lanes]; rows]
    match leg.kind {
      :whole(shortcut) => if spells.cold_since <= leg.start {
        add_terms(edit burned, shortcut, laid_out.terms, recent)
      } else {
        add_days(edit burned, days, recent, never_comes, 0)
      }
      :until_ship(late) => add_days(edit burned, days, recent, delays.ship, late)
      :until_next_ship(late) => add_days(edit burned, days, recent, delays.next_ship, late)
    }

    first = school * @meters_each
    (thirst, before) = (thirsts[school], meters[first + leg.from])
    for r in 0..rows {
      for k in 0..lanes {
        burned[r][k] = thirst[r * lanes + k].mul_add(burned[r][k], before[r * lanes + k])
      }
    }

    edit after = meters[first + leg.to]
    for r in 0..rows {
      for k in 0..lanes { after[r * lanes + k] = burned[r][k] }
    }
  }
}

const never_comes: Block<i32> = [i32.max_value(); block_size]

data Spells {
  pull: Block<F32>,  // what keeps each anomaly near its year's offset as the rest fades
  persistence: F32,
  shock_scale: F32,
  warm: F32,
  today: Size = 0,
  cold_since: Size = 0,  // no anomaly from this day on was above `warm`
}

inline fn Spells.new(ahead: Outlook, drawn: Draws, warm: F32, edit recent: Recent) -> Spells {
  persistence = F32(ahead.demand.anomalies.persistence)
  (spell_spread, year_spread) =
    (F32(ahead.demand.anomalies.spell_spread), F32(ahead.demand.anomalies.year_spread))
  var spells = Spells {
    pull: [0.0; block_size],
    persistence,
    shock_scale: ahead.demand.shock_scale(),
    warm,
  }

  for r in 0..rows {
    for k in 0..lanes {
      year_offset = year_spread * drawn.year[r * lanes + k]
      spells.pull[r * lanes + k] = (1.0 - persistence) * year_offset
      recent[max_leg_days - 1][r * lanes + k] =
        spell_spread * drawn.spell[r * lanes + k] + year_offset
    }
  }

  spells
}

inline fn Spells.run_until(edit self, end: Size, shocks: [Block<F32>], edit recent: Recent) {
  require @today <= end <= shocks.size

  (persistence, shock_scale, warm) = (@persistence, @shock_scale, @warm)
  yesterday = (@today + max_leg_days - 1) % max_leg_days
  var anomaly = [[F32(0.0); lanes]; rows], pull = [[F32(0.0); lanes]; rows]
  var warmest = [[warm; lanes]; 4]
  for r in 0..rows {
    for k in 0..lanes {
      (anomaly[r][k], pull[r][k]) = (recent[yesterday][r * lanes + k], @pull[r * lanes + k])
    }
  }

  for at, shock in shocks[@today..end] {
    edit today = recent[(@today + at) & (max_leg_days - 1)]
    for r in 0..rows {
      for k in 0..lanes {
        faded = anomaly[r][k].mul_add(persistence, pull[r][k])
        anomaly[r][k] = shock_scale.mul_add(shock[r * lanes + k], faded)
        warmest[r % 4][k] = larger(warmest[r % 4][k], anomaly[r][k])
      }

      for k in 0..lanes { today[r * lanes + k] = anomaly[r][k] }
    }
  }

  too_warm = masks.bitmask_x16(k => {
    larger(larger(warmest[0][k], warmest[1][k]), larger(warmest[2][k], warmest[3][k])) > warm
  })

  if too_warm != 0 { @cold_since = end }
  @today = end
}

inline fn add_terms(edit burned: Rows, shortcut: Shortcut, terms: [Term], recent: Recent) {
  for term in terms[shortcut.first..shortcut.first_limited] {
    (slot, weight) = (term.day % max_leg_days, term.weight)
    for r in 0..rows {
      for k in 0..lanes {
        burned[r][k] = weight.mul_add(recent[slot][r * lanes + k], burned[r][k])
      }
    }
  }

  for term in terms[shortcut.first_limited..shortcut.end] {
    (slot, weight, limit) = (term.day % max_leg_days, term.weight, term.limit)
    for r in 0..rows {
      for k in 0..lanes {
        burned[r][k] = weight.mul_add(smaller(limit, recent[slot][r * lanes + k]), burned[r][k])
      }
    }
  }

  fixed = shortcut.fixed
  for r in 0..rows {
    for k in 0..lanes { burned[r][k] += fixed }
  }
}

// Adds each day for the winters that are still waiting on it.
inline fn add_days(
  edit burned: Rows,
  days: [DayBurn],
  recent: Recent,
  delays: Block<i32>,
  days_late: i32,
) {
  var late = days_late
  for day in days {
    DayBurn { fixed, open, closed } = day
    slot = open.day % max_leg_days
    for r in 0..rows {
      for k in 0..lanes {
        anomaly = recent[slot][r * lanes + k]
        while_open = open.weight.mul_add(smaller(anomaly, open.limit), fixed)
        tonight = burned[r][k] + closed.weight.mul_add(smaller(anomaly, closed.limit), while_open)
        burned[r][k] = if late < delays[r * lanes + k] { tonight } else { burned[r][k] }
      }
    }

    late += 1
  }
}

// Each of these is one instruction, where `min` and `max` also have to look for NaN.
pub inline fn smaller(a: F32, b: F32) -> F32 {
  if a < b { a } else { b }
}

pub inline fn larger(a: F32, b: F32) -> F32 {
  if a > b { a } else { b }
}
