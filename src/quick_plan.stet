// Makes the plans that `plan.make` does, for a whole board at once. A plan only rests on a few
// dozen ranks and counts of the winters, so this asks a survey for those.
part proofs/quick_plan

import parallel
import ./bracket { Answer }
import ./calendar { days_from }
import ./fuel { Balance, Burn, Liters, Tank }
import ./order { Order }
import ./outlook { MonthStart, Outlook }
import ./plain_run
import ./plan { Month, Plan, Sample, Site }
import ./risk { Percent, Risk, Winters, winters_short }
import ./rules
import ./settings { Settings }
import ./survey { Inquiry, Question, Tuning }
import ./winters { End, Stretch }

// This school got no plan from the survey, or its estimates were all within their errors.
pub spec fn estimates_held(sites: [Site], at: Int, settings: Settings, tuning: Tuning) -> Bool {
  opaque

  inquiries = inquiries_for(sites, settings, tuning)
  inquiry = inquiries.get(at) else return true
  found = survey.answer(inquiries, settings.winters, settings.seed, tuning).get(at) else return true
  response = found else return true
  response.estimates_held(inquiry, settings.winters, settings.seed)
}

// A school gets none if a survey can't plan it. `plan.make` then can, or says why not.
pub fn make_all(sites: [Site], settings: Settings, tuning: Tuning = Tuning {}) -> List<Plan?> {
  claim result.size == sites.size

  // An order never exceeds the tank's free space.
  claim every at, found in result {
    if found is some(made) {
      sites[at].tank.level + made.order.liters <= sites[at].tank.capacity
    }
  }

  claim every at, found in result {
    if found is some(made) and estimates_held(sites, at, settings, tuning) {
      rules.is_plan_for(made, sites[at], settings)
    }
  }

  // This follows from the claim above wherever the estimates hold, so it's a test that they do.
  tested claim every at, found in result {
    if found is some(made) { made == plan.make(sites[at], settings) }
  }

  inquiries = inquiries_for(sites, settings, tuning)
  answers = survey.answer(inquiries, settings.winters, settings.seed, tuning)
  parallel.filled_by(sites.size, at => {
    found = try answers[at]
    from_answers(sites[at], inquiries[at], found.answers, settings)
  })
}

fn inquiries_for(sites: [Site], settings: Settings, tuning: Tuning) -> List<Inquiry> {
  claim result.size == sites.size
  claim every at, inquiry in result { identical(inquiry.ahead, sites[at].ahead) }

  orders = rounded_orders(sites, settings, tuning)
  List.filled_by(sites.size, at => {
    Inquiry { ahead: sites[at].ahead, questions: questions_for(sites[at], orders[at], settings) }
  })
}

// A survey only counts the winters above an amount that it's given at the start. So where an order
// has to be rounded, a smaller survey finds it first. That only picks a question for the main one.
fn rounded_orders(sites: [Site], settings: Settings, tuning: Tuning) -> List<Liters?> {
  if settings.lot > 1 and tolerated_rank(settings.tolerance, settings.winters) is some(rank) {
    needs = sites.map(site => Inquiry { ahead: site.ahead, questions: [need_at(rank, site.tank)] })
    responses = survey.answer(needs, settings.winters, settings.seed, tuning)
    return List.filled_by(sites.size, at => {
      responses[at].map(
        found => sites[at].tank.order_for(max(found.answers[0].liters, 0), settings.lot)
      )
    })
  }

  List<Liters?>.filled(sites.size, none)
}

fn questions_for(site: Site, rounded_order: Liters?, settings: Settings) -> List<Question> {
  (tank, ahead, count) = (site.tank, site.ahead, settings.winters)
  var questions: List<Question> = [
    short_before_ship(tank),
    short_with(0, tank),
    short_with(tank.room_in_lots(settings.lot), tank),
  ]
  if rounded_order is some(liters) { questions.push_unique(short_with(liters, tank)) }
  if tolerated_rank(settings.tolerance, count) is some(rank) { questions.push(need_at(rank, tank)) }
  for sample in Sample.all { questions.push(sample_burn(sample, count)) }
  for month in ahead.month_starts {
    questions.push(typical_use(month, ahead, tank, count))
    if tolerated_rank(settings.warning_tolerance, count) is some(rank) {
      questions.push(still_to_burn(month, ahead, rank))
    }
  }

  questions
}

// The rank of the hardest winter that has to be covered, or none if they may all run short.
fn tolerated_rank(tolerance: Percent, count: Winters) -> Size? {
  may_run_short = count * tolerance.units / 10_000
  if may_run_short < count { may_run_short + 1 } else { none }
}

fn since_reading(end: End) -> Stretch { Stretch { start: :day(0), end } }

fn from_order(tank: Tank, end: End) -> Stretch { Stretch { start: :order_in_use(tank.level), end } }

fn short_before_ship(tank: Tank) -> Question {
  Question { stretch: since_reading(:ship), target: :liters(tank.level) }
}

fn short_with(order: Liters, tank: Tank) -> Question {
  Question { stretch: from_order(tank, :next_ship), target: :liters(order) }
}

// The order rests on this.
fn need_at(rank: Size, tank: Tank) -> Question {
  Question {
    stretch: from_order(tank, :next_ship),
    target: :rank_with_ties(rank),
    is_audited: true,
  }
}

fn sample_burn(sample: Sample, count: Winters) -> Question {
  rank = tolerated_rank(sample.burn_more, count) else panic("a sample is one of the winters")
  Question { stretch: since_reading(:next_ship), target: :rank_with_ties(rank) }
}

fn still_to_burn(month: MonthStart, ahead: Outlook, rank: Size) -> Question {
  end: End = if month.day < ahead.due_day { :ship } else { :next_ship }
  Question { stretch: Stretch { start: :day(month.day), end }, target: :rank(rank) }
}

// A level falls as this rises, so the median level's rank is counted from the other end.
fn typical_use(month: MonthStart, ahead: Outlook, tank: Tank, count: Winters) -> Question {
  end = End.day(month.day)
  stretch = if month.day <= ahead.due_day { since_reading(end) } else { from_order(tank, end) }
  Question { stretch, target: :rank(count - count / 2) }
}

// A survey's answers, with all that's needed to read them.
data Answered { site: read Site, questions: [Question], answers: [Answer], settings: Settings }

spec fn Answered.is_exact(self) -> Bool {
  @answers.size == @questions.size and every at, question in @questions {
    @answers[at].is_exact(question.target, amounts(question.stretch, @site, @settings))
  }
}

fn Answered.to(self, question: Question) -> Answer {
  claim if @is_exact() {
    result.is_exact(question.target, amounts(question.stretch, @site, @settings))
  }

  @answers[@questions.find(question) else panic("it was asked")]
}

fn from_answers(site: Site, inquiry: Inquiry, answers: [Answer], settings: Settings) -> Plan? {
  spec are_exact = identical(inquiry.ahead, site.ahead)
    and survey.are_exact(answers, inquiry, settings.winters, settings.seed)
  claim if result is some(made) { site.tank.level + made.order.liters <= site.tank.capacity }
  claim if result is some(made) and are_exact { rules.is_plan_for(made, site, settings) }

  answered = Answered { site, questions: inquiry.questions, answers, settings }
  placed = try answered.order()
  months = List.filled_by(site.ahead.month_starts.size, at => answered.month(at, placed.liters))
  balances = Sample.all.map(sample => (sample, answered.books(sample, placed.liters)))
  Plan { order: placed, months, balances }
}

fn Answered.month(self, at: Size, ordered: Liters) -> Month {
  require at < @site.ahead.month_starts.size
  claim if @is_exact() {
    rules.is_month_for(result, @site.ahead.month_starts[at].date, ordered, @site, @settings)
  }

  month = @site.ahead.month_starts[at]
  Month {
    date: month.date,
    is_before_ship: month.day < @site.ahead.due_day,
    warn_below: @warning_level(month),
    typical_level: @typical_level(month, ordered),
  }
}

spec fn is_ahead(month: MonthStart, ahead: Outlook) -> Bool {
  month.day == days_from(ahead.read_on, month.date) and month.day < ahead.next_due_day
}

fn Answered.warning_level(self, month: MonthStart) -> Liters {
  proved require is_ahead(month, @site.ahead)

  spec left = rules.left_to_burn(month.date, @site, @settings)
  claim if @is_exact() {
    risk.is_least_enough(result, left, @settings.warning_tolerance)
  }

  rank = tolerated_rank(@settings.warning_tolerance, @settings.winters) else return 0

  question = still_to_burn(month, @site.ahead, rank)
  liters = @to(question).liters
  prove amounts(question.stretch, @site, @settings) == left

  liters
}

fn Answered.typical_level(self, month: MonthStart, ordered: Liters) -> Liters {
  proved require is_ahead(month, @site.ahead)

  spec levels = rules.levels(month.date, ordered, @site, @settings)
  claim if @is_exact() { risk.is_least_enough(result, levels, 50) }

  (tank, ahead) = (@site.tank, @site.ahead)
  question = typical_use(month, ahead, tank, @settings.winters)
  used = @to(question).liters

  // The order adds to what's left on the day that it's due, and is drawn on after that.
  stock: Liters = if month.day <= ahead.due_day { tank.level } else { ordered }
  added: Liters = if month.day == ahead.due_day { ordered } else { 0 }
  proof levels_are_surveyed(@site, @settings, month, ordered)
  proof levels_fall_with_use(
    amounts(question.stretch, @site, @settings),
    levels,
    stock,
    added,
    used,
  )
  max(stock - used, 0) + added
}

fn Answered.books(self, sample: Sample, ordered: Liters) -> Balance {
  claim if @is_exact() {
    rules.are_books_for(result, sample, ordered, @site, @settings)
  }

  question = sample_burn(sample, @settings.winters)
  Answer { liters, first_winter, .. } = @to(question)
  winter = first_winter else panic("it was asked with its ties")
  measured = winters.measure(@site.ahead, since_reading(:ship), [winter], @settings.seed) catch _ {
    panic("the survey has metered this winter")
  }

  proof the_meter_starts_at_zero(@site, @settings)
  spec totals = rules.totals(@site, @settings)
  prove amounts(question.stretch, @site, @settings) == totals
  burn = Burn { before_ship: measured[0], after_ship: liters - measured[0] }
  prove if @is_exact() {
    burn == plain_run.winter(@site.ahead, @settings.seed, winter).burn()
  }

  @site.tank.balance(ordered, burn)
}

// Returns none if the order's risk wasn't asked for, as when `rounded_orders` gave up on the
// school.
fn Answered.order(self) -> Order? {
  claim if result is some(placed) { @site.tank.level + placed.liters <= @site.tank.capacity }
  claim if result is some(placed) and @is_exact() {
    order.is_decided(
      placed,
      @site.tank,
      rules.burns(@site, @settings),
      @settings.tolerance,
      @settings.lot,
    )
  }

  (tank, count) = (@site.tank, @settings.winters)
  needed = tolerated_rank(@settings.tolerance, count).map(rank => @to(need_at(rank, tank)))
  wanted: Liters = max(needed?.liters else 0, 0)
  liters = tank.order_for(wanted, @settings.lot)
  after_ship = if needed is some(found) and found.liters == liters {
    found
  } else if @questions.has(short_with(liters, tank)) {
    @to(short_with(liters, tank))
  } else {
    return none
  }

  proof if @is_exact() {
    a_rank_is_least_enough(
      needed?.liters else 0,
      amounts(from_order(tank, :next_ship), @site, @settings),
      @settings.tolerance,
    )
    needs_are_surveyed(@site, @settings, wanted)
    needs_are_surveyed(@site, @settings, wanted - 1)
    needs_are_surveyed(@site, @settings, liters)
    early_shortages_are_surveyed(@site, @settings)
  }

  Order {
    liters,
    wanted,
    risk_before_ship: risk_in(@to(short_before_ship(tank)), count),
    risk_after_ship: risk_in(after_ship, count),
  }
}

fn risk_in(found: Answer, winters: Winters) -> Risk {
  Risk { short: found.winters_above else panic("they were counted"), winters }
}
