// Makes the plans that `plan.make` does, for a whole board at once. A plan only rests on a few
// dozen ranks and counts of the winters, so this asks a survey for those.
import parallel
import ./bracket { Answer, Target }
import ./fuel { Burn, Liters, Tank }
import ./order { Order }
import ./outlook { MonthStart, Outlook }
import ./plan { Month, Plan, Sample, Settings, Site }
import ./risk { Percent, Risk, Winters }
import ./survey { Inquiry, Question, Tuning }
import ./winters { End, Stretch }

// A school gets none if a survey can't plan it. `plan.make` then can, or says why not.
pub fn make_all(sites: [Site], settings: Settings, tuning: Tuning = Tuning {}) -> List<Plan?> {
  claim result.size == sites.size

  // An order never exceeds the tank's free space.
  claim every at, found in result {
    if found is some(made) {
      sites[at].tank.level + made.order.liters <= sites[at].tank.capacity
    }
  }

  tested claim every at, found in result {
    if found is some(made) { made == plan.make(sites[at], settings) }
  }

  inquiries =
    sites.map(site => Inquiry { ahead: site.ahead, questions: questions_for(site, settings) })
  answers = survey.answer(inquiries, settings.winters, settings.seed, tuning)
  parallel.filled_by(sites.size, at => {
    answers[at].map(found => from_answers(sites[at].tank, inquiries[at], found.answers, settings))
  })
}

fn questions_for(site: Site, settings: Settings) -> List<Question> {
  (tank, ahead, count) = (site.tank, site.ahead, settings.winters)
  var questions: List<Question> = [
    short_before_ship(tank),
    short_with(0, tank),
    short_with(tank.free_space(), tank),
  ]
  if tolerated_rank(settings.tolerance, count) is some(rank) { questions.push(need_at(rank, tank)) }
  for sample in Sample.all { questions.push(sample_burn(sample, count)) }
  for month in ahead.month_starts {
    questions.push(typical_use(month, ahead, tank, count))
    if tolerated_rank(settings.warning_tolerance, count) is some(rank) {
      questions.push(still_to_burn(month, ahead, rank))
    }
  }

  questions
}

// The rank of the hardest winter that has to be covered, or none if they may all run short.
fn tolerated_rank(tolerance: Percent, count: Winters) -> Size? {
  may_run_short = count * tolerance.units / 10_000
  if may_run_short < count { may_run_short + 1 } else { none }
}

fn since_reading(end: End) -> Stretch { Stretch { start: :day(0), end } }

fn from_order(tank: Tank, end: End) -> Stretch { Stretch { start: :order_in_use(tank.level), end } }

fn short_before_ship(tank: Tank) -> Question {
  Question { stretch: since_reading(:ship), target: :liters(tank.level) }
}

fn short_with(order: Liters, tank: Tank) -> Question {
  Question { stretch: from_order(tank, :next_ship), target: :liters(order) }
}

fn need_at(rank: Size, tank: Tank) -> Question {
  Question { stretch: from_order(tank, :next_ship), target: :rank_with_ties(rank) }
}

fn sample_burn(sample: Sample, count: Winters) -> Question {
  rank = tolerated_rank(sample.burn_more, count) else panic("a sample is one of the winters")
  Question { stretch: since_reading(:next_ship), target: :rank_with_ties(rank) }
}

fn still_to_burn(month: MonthStart, ahead: Outlook, rank: Size) -> Question {
  end: End = if month.day < ahead.due_day { :ship } else { :next_ship }
  Question { stretch: Stretch { start: :day(month.day), end }, target: :rank(rank) }
}

// A level falls as this rises, so the median level's rank is counted from the other end.
fn typical_use(month: MonthStart, ahead: Outlook, tank: Tank, count: Winters) -> Question {
  end = End.day(month.day)
  stretch = if month.day <= ahead.due_day { since_reading(end) } else { from_order(tank, end) }
  Question { stretch, target: :rank(count - count / 2) }
}

fn answer_to(question: Question, inquiry: Inquiry, answers: [Answer]) -> Answer {
  answers[inquiry.questions.find(question) else panic("it was asked")]
}

fn from_answers(tank: Tank, inquiry: Inquiry, answers: [Answer], settings: Settings) -> Plan {
  (ahead, count) = (inquiry.ahead, settings.winters)
  placed = order_from(tank, inquiry, answers, settings)
  months = ahead.month_starts.map(month => {
    is_before_ship = month.day < ahead.due_day
    delivered: Liters = if is_before_ship { 0 } else { placed.liters }
    used = answer_to(typical_use(month, ahead, tank, count), inquiry, answers).liters
    typical_level: Liters = if month.day <= ahead.due_day {
      max(tank.level - used, 0) + delivered
    } else {
      max(delivered - used, 0)
    }

    warn_below: Liters = tolerated_rank(settings.warning_tolerance, count)
        .map(rank => answer_to(still_to_burn(month, ahead, rank), inquiry, answers).liters)
      else 0
    Month { date: month.date, is_before_ship, warn_below, typical_level }
  })

  balances = Sample.all.map(sample => {
    Answer { liters, first_winter, .. } = answer_to(sample_burn(sample, count), inquiry, answers)
    winter = first_winter else panic("it was asked with its ties")
    measured = winters.measure(ahead, since_reading(:ship), [winter], settings.seed) catch _ {
      panic("the survey has metered this winter")
    }

    burn = Burn { before_ship: measured[0], after_ship: liters - measured[0] }
    (sample, tank.balance(placed.liters, burn))
  })

  Plan { order: placed, months, balances }
}

fn order_from(tank: Tank, inquiry: Inquiry, answers: [Answer], settings: Settings) -> Order {
  needed = tolerated_rank(settings.tolerance, settings.winters)
    .map(rank => answer_to(need_at(rank, tank), inquiry, answers))
  wanted: Liters = max(needed?.liters else 0, 0)
  liters = min(wanted, tank.free_space())
  after_ship = if needed is some(found) and found.liters == liters {
    found
  } else {
    answer_to(short_with(liters, tank), inquiry, answers)
  }

  Order {
    liters,
    wanted,
    risk_before_ship: risk_in(
      answer_to(short_before_ship(tank), inquiry, answers),
      settings.winters,
    ),
    risk_after_ship: risk_in(after_ship, settings.winters),
  }
}

fn risk_in(found: Answer, winters: Winters) -> Risk {
  Risk { short: found.winters_above else panic("they were counted"), winters }
}
