import ./made_up { date, true_outlook }
import ./heating

const count = 300
const small = Tuning { max_group: 3, max_town: 2, first_round: 128 }

fn outlook_from(start: Str, ship: Ship) -> Outlook {
  var ahead = true_outlook(date(start), ship)
  ahead.demand.heating.error = 0.02
  ahead
}

fn inquiry(ahead: Outlook) -> Inquiry {
  (first, october) = (ahead.month_starts[0].day, ahead.due_day + 21)
  asked = [
    (Stretch { start: :day(0), end: :day(first) }, Target.rank(150)),
    (Stretch { start: :day(first), end: :ship }, Target.rank(31)),
    (Stretch { start: :day(october), end: :next_ship }, Target.rank(31)),
    (Stretch { start: :order_in_use(9000), end: :day(october) }, Target.rank(150)),
    (Stretch { start: :order_in_use(9000), end: :next_ship }, Target.rank_with_ties(4)),
    (Stretch { start: :day(0), end: :ship }, Target.liters(10_000)),
  ]
  Inquiry { ahead, questions: asked.map(((stretch, target)) => Question { stretch, target }) }
}

fn plain_answers(asked: Inquiry) -> List<Answer> {
  asked.questions.map(question => {
    numbers = List.filled_by(count, at => u32(at))
    amounts = winters.measure(asked.ahead, question.stretch, numbers, 1)
    liters = match question.target {
      :liters(liters) => liters
      :rank(rank) | :rank_with_ties(rank) => amounts.sorted()[count - rank]
    }

    first_winter = amounts.find(liters).map(at => u32(at))
    winters_above = amounts.count(amount => amount > liters)
    match question.target {
      :rank(_) => Answer { liters, winters_above: none, first_winter: none }
      :liters(_) => Answer { liters, winters_above, first_winter: none }
      :rank_with_ties(_) => Answer { liters, winters_above, first_winter }
    }
  })
}

fn answers_to(
  inquiries: [Inquiry],
  winters: Winters,
  seed: Int,
  tuning: Tuning,
) -> List<List<Answer>?> {
  answer(inquiries, winters, seed, tuning).map(found => found.map(response => response.answers))
}

test "schools in several towns and groups get the answers of running every winter" {
  set_time_limit(120s)
  (usual, punctual) = (made_up.ship(), Ship { ..made_up.ship(), late_percent: 0, max_days_late: 0 })
  outlooks = [
    outlook_from("2027-06-17", usual),
    outlook_from("2027-07-01", punctual),
    outlook_from("2027-07-20", usual),
    outlook_from("2027-08-02", usual),
  ]
  inquiries = outlooks.map(ahead => inquiry(ahead))
  for at, found in answers_to(inquiries, count, 1, small) {
    expect found == plain_answers(inquiries[at])
  }
}

test "a school whose bracket misses is asked again" {
  ahead = outlook_from("2027-07-01", made_up.ship())
  asked = inquiry(ahead)
  expect answers_to([asked], count, 1, Tuning { ..small, caution: 0.0 }) == [none]
  expect answers_to([asked], count, 1, Tuning { ..small, caution: 0.5 }) == [plain_answers(asked)]
}

test "winters that are all alike, or that burn too much to meter, get no answer" {
  var ahead = outlook_from("2027-07-01", Ship { ..made_up.ship(), late_percent: 0 })
  ahead.demand.heating = heating.Heating {
    heat_loss: each(0.0, 2000.0, 1e300),
    base_load: 1.0,
    error: 0.0,
  }

  expect answers_to([inquiry(ahead)], count, 1, small) == [none]
}

test "a vast heat loss in a climate that never needs heat gets no answer, and no panic" {
  var ahead = outlook_from("2027-07-01", made_up.ship())
  ahead.demand.heating.heat_loss = each(1e6, 1e7, 1e12)
  for edit day in ahead.demand.days { day.mean = 55.0 }
  expect answers_to([inquiry(ahead)], count, 1, small) == [none]
}

// Returns whether the school is given up after the first round, if the course that it's estimated
// by isn't quite that of the winters that are run in full.
fn fails_audit(is_audited: Bool, extra_base_load: F64) -> Bool {
  ahead = outlook_from("2027-07-01", made_up.ship())
  var truth = copy ahead
  truth.demand.heating.base_load += extra_base_load
  questions: List<Question> = [Question { ..inquiry(ahead).questions[4], is_audited }]

  var group = Group.new([Inquiry { ahead, questions }], [0], 40, small), hauls = List<Haul>()
  group.run([Inquiry { ahead: truth, questions }], 40, 1, small, edit hauls)
  group.cases[0].is_hopeless
}

test "an audit finds estimates that are a few liters out" {
  expect not fails_audit(is_audited: true, extra_base_load: 0.0)
  expect fails_audit(is_audited: true, extra_base_load: each(-0.02, 0.02))
  expect not fails_audit(is_audited: false, extra_base_load: 0.02)
}
