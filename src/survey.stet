// Answers questions about many schools' winters, without keeping the winters or running most of
// them in full. The answers are exactly those of running them all, so long as every estimate is
// within its error.
//
// It takes a group of schools at a time, which share the cost of drawing each winter. The winters
// come in rounds, which the cores share, and after each round the brackets close in.
part proofs/survey

import parallel
import ./bracket { Accuracy, Answer, Bracket, Progress, Target }
import ./course { Course, max_leg_days }
import ./draws { Draws, block_size }
import ./fuel { max_liters }
import ./guesses { Guess }
import ./haul { Finds, Haul, all_above, all_sifted }
import ./outlook { Outlook }
import ./plain_run
import ./risk { Winters }
import ./ship { Ship }
import ./sieve { Sieve }
import ./sifted { as_ints }
import ./town { Town }
import ./winters { Stretch }

// If it's audited, every winter of the first round is also run in full, to check its estimate.
// Otherwise only the winters nearest the answer are.
pub data Question { stretch: Stretch, target: Target, is_audited: Bool = false }

pub data Inquiry { ahead: read Outlook, questions: List<Question> }

// All of the estimates that were made for one question, and how good they were taken to be.
pub spec data Estimates { guesses: List<Guess>, accuracy: Accuracy }

// Item by item, an inquiry's answers and what they were found from.
pub data Response { answers: List<Answer>, estimates: ProofOnly<List<Estimates>> }

// What a plain run of each winter burns in a stretch.
pub spec fn amounts(ahead: Outlook, stretch: Stretch, count: Int, seed: Int) -> List<Int> {
  range_list(0, count).map(at => stretch.liters(plain_run.winter(ahead, seed, at)))
}

// This is all that the proofs of a survey take on trust: each estimate that it made was within its
// error of what a plain run burns. The errors are worked out by hand in course.stet, and tested.
pub spec fn Response.estimates_held(self, inquiry: Inquiry, count: Int, seed: Int) -> Bool {
  @estimates.size == inquiry.questions.size and every at, question in inquiry.questions {
    made = @estimates[at]
    made.accuracy.allows_all(made.guesses, amounts(inquiry.ahead, question.stretch, count, seed))
  }
}

pub spec fn are_exact(answers: [Answer], inquiry: Inquiry, count: Int, seed: Int) -> Bool {
  answers.size == inquiry.questions.size and every at, question in inquiry.questions {
    answers[at].is_exact(question.target, amounts(inquiry.ahead, question.stretch, count, seed))
  }
}

// Each question had one estimate of each winter, and if those held, its answer is exact.
pub spec fn Response.is_sound(self, inquiry: Inquiry, count: Int, seed: Int) -> Bool {
  @estimates.size == inquiry.questions.size
    and @estimates.all(made => guesses.cover(made.guesses, count))
    and (not @estimates_held(inquiry, count, seed) or are_exact(@answers, inquiry, count, seed))
}

spec fn are_sound(responses: [Response?], inquiries: [Inquiry], count: Int, seed: Int) -> Bool {
  responses.size == inquiries.size and every at, found in responses {
    if found is some(response) { response.is_sound(inquiries[at], count, seed) }
  }
}

// These don't change an answer.
pub data Tuning {
  max_group: Size = 64,  // Memory grows with a group, and the work for each school shrinks.
  max_town: Size = town.max_schools,
  first_round: Size = 128,  // Every winter of this round is inside every bracket.
  caution: F64 = 4.5,       // With this, about one school in 10,000 has a bracket that misses.
  is_strict: Bool = false,  // For tests. It audits every question, and panics if that fails.
}

// A school gets none if its estimates can't tell its winters apart, or it may burn too much to
// meter.
pub fn answer(
  inquiries: [Inquiry],
  count: Winters,
  seed: Int,
  tuning: Tuning = Tuning {},
) -> List<Response?> {
  claim are_sound(result, inquiries, count, seed)

  var responses = List<Response?>.filled(inquiries.size, none)
  var hauls = List<Haul>()
  var open = List.filled_by(inquiries.size, at => at)
  open.sort_by(at => {
    (anomalies, ship) = (inquiries[at].ahead.demand.anomalies, inquiries[at].ahead.ship)
    (anomalies.persistence, anomalies.year_spread, ship.late_percent.units, ship.max_days_late)
  })

  // A school whose bracket missed gets one more try, with wider ones.
  for caution in [tuning.caution, 2.0 * tuning.caution] {
    invariant are_sound(responses, inquiries, count, seed)

    if open.is_empty() { break }
    var missed = List<Int>()
    for members in open.chunks(open.size.ceil_div(open.size.ceil_div(tuning.max_group))) {
      invariant are_sound(responses, inquiries, count, seed)

      var group = Group.new(inquiries, members, count, Tuning { ..tuning, caution })
      group.run(inquiries, count, seed, Tuning { ..tuning, caution }, edit hauls)
      for (at, outcome) in group.settle(inquiries, count, seed) {
        invariant are_sound(responses, inquiries, count, seed)

        match outcome {
          :answered(found) => responses[at] = found
          :missed => missed.push(at)
          :hopeless => {}
        }
      }
    }

    open = missed
  }

  responses
}

// One school's part of a survey.
data Case {
  inquiry: Size,
  town: Size,
  place_in_town: Size,
  sieve: Sieve,
  targets: List<Target>,
  brackets: List<Bracket>,
  highest: F32 = 0.0,
  is_hopeless: Bool = false,
}

// The cases are in order of their towns.
data Group {
  towns: List<Town> = [],
  cases: List<Case> = [],
  days: Size = 0,
  ships: List<Ship> = [],
}

fn Group.new(inquiries: [Inquiry], members: [Int], total: Winters, tuning: Tuning) -> Group {
  claim result.cases.all(case => case.has_seen(0)) and result.ships.size == result.cases.size

  var group = Group {}
  courses = parallel.map(members, at => {
    ahead = inquiries[at].ahead
    Course.new(ahead, course.rare_anomaly(ahead))
  })

  for place, found in take courses {
    laid_out = take found else continue
    Inquiry { ahead, questions } = inquiries[members[place]]
    has_town =
      group.towns.last() is some(last) and last.suits(ahead) and last.courses.size < tuning.max_town
    if not has_town { group.towns.push(Town.new(ahead)) }
    edit town = group.towns[group.towns.size - 1]
    sieve = Sieve.new(ahead, laid_out, questions.map(question => question.stretch))
    town.add(ahead, laid_out, sieve.marks)
    brackets = questions.map(question => Bracket.new(question.target, total, tuning.caution))
    prove brackets.all(own => own.guesses().is_empty())
    group.cases.push(Case {
      inquiry: members[place],
      town: group.towns.size - 1,
      place_in_town: town.courses.size - 1,
      sieve,
      targets: questions.map(question => question.target),
      brackets,
    })

    group.days = max(group.days, ahead.demand.days.size)
    group.ships.push(ahead.ship)
  }

  group
}

// A round's winters are sorted by their ships in runs of this many.
const sorted_run = 8192

// A job takes this share of the winters that are left in its round. The last jobs are then small,
// and no core waits long for another.
const job_share = 6

fn split_into_jobs(numbers: [u32]) -> List<[u32]> {
  claim all_numbers(result) == as_ints(numbers)
  claim result.all(job => job.all(number => numbers.has(number)))

  var jobs = List<[u32]>(), left = numbers
  while not left.is_empty() {
    job = left.first_items(left.size.ceil_div(job_share).round_up(block_size))
    jobs.push(job)
    left = left[job.size..]
  }

  jobs
}

// A round's finds wait until it ends, so it stops at about this many for each bracket.
const finds_in_round = 250

// The winters so far are doubled, unless that would find too many.
fn Group.round_size(self, seen: Size, tuning: Tuning) -> Size {
  max(min(seen, seen * finds_in_round * @brackets() / max(@held(), 1)), tuning.first_round)
}

fn Group.brackets(self) -> Int { @cases.sum(case => case.brackets.size) }
fn Group.held(self) -> Int { @cases.sum(case => case.held()) }
fn Case.held(self) -> Int { @brackets.sum(bracket => bracket.size()) }

fn Group.run(
  edit self,
  inquiries: [Inquiry],
  total: Winters,
  seed: Int,
  tuning: Tuning,
  edit all_hauls: List<Haul>,
) {
  proved require @cases.all(case => case.has_seen(0)) and @ships.size == @cases.size
  claim @cases.all(case => case.has_seen(total))

  most_punctual = @ships.min_by(ship => ship.late_percent) else return
  least_punctual = @ships.max_by(ship => ship.late_percent) else return
  audit = Audit { inquiries, seed, is_strict: tuning.is_strict }
  var seen = 0
  while seen < total and @cases.any(case => not case.is_hopeless) {
    // Between rounds, every bracket has had each winter so far just once.
    invariant 0 <= seen <= total and @cases.all(case => case.has_seen(seen))

    first = seen
    seen += min(@round_size(first, tuning).round_up(block_size), total - first)
    numbers = by_lateness(first, seen, seed, most_punctual, least_punctual)
    jobs = split_into_jobs(numbers)
    while all_hauls.size < jobs.size { all_hauls.push(Haul.new()) }
    edit hauls = all_hauls[..jobs.size]
    @sift_all(jobs, seed, first, edit hauls)
    prove every school, case in @cases {
      case.is_in_hauls(hauls, school, range_list(first, seen))
    } by {
      any_order_will_do(case, hauls, school, all_numbers(jobs), range_list(first, seen))
    }

    progress = Progress { seen, total, caution: tuning.caution }
    narrow_all(edit @cases, hauls, @towns, first, progress, audit)
  }
}

// The winters from `first` up to `end`, in an order that's quick to estimate.
fn by_lateness(
  first: Size,
  end: Winters,
  seed: Int,
  most_punctual: Ship,
  least_punctual: Ship,
) -> List<u32> {
  require first <= end
  claim is_permutation(as_ints(result), range_list(first, end))
    and result.all(number => number < end)

  var numbers = List.filled_by(end - first, at => u32(first + at))
  spec in_order = numbers
  prove as_ints(in_order) == range_list(first, end)
  numbers.parallel_chunks(sorted_run, (_, edit run) => {
    invariant is_permutation(numbers, in_order)

    draws.sort_by_lateness(edit run, seed, most_punctual, least_punctual)
  })

  numbers
}

fn Group.sift_all(self, jobs: [[u32]], seed: Int, seen: Size, edit hauls: [Haul]) {
  proved require hauls.size == jobs.size, @cases.all(case => case.has_seen(seen))
  proved require jobs.all(job => job.all(number => number < risk.max_winters))
  claim every school, case in @cases { case.is_in_hauls(hauls, school, all_numbers(jobs)) }

  hauls.parallel_each((at, edit found) => {
    invariant every done in 0..at { @is_in_haul(hauls[done], as_ints(jobs[done])) }

    @sift(jobs[at], seed, seen, edit found)
  })

  prove every school, case in @cases { case.is_in_hauls(hauls, school, all_numbers(jobs)) } by {
    hauls_add_up(case, hauls, jobs, school)
  }
}

fn narrow_all(
  edit cases: [Case],
  hauls: [Haul],
  towns: [Town],
  first: Size,
  progress: Progress,
  audit: Audit,
) {
  proved require first <= progress.seen, cases.all(case => case.has_seen(first))
  proved require every school, case in cases {
    case.is_in_hauls(hauls, school, range_list(first, progress.seen))
  }

  claim cases.all(case => case.has_seen(progress.seen))

  cases.parallel_each((at, edit case) => {
    invariant every done in 0..at { cases[done].has_seen(progress.seen) }

    case.narrow(hauls, at, towns, first, progress, audit)
  })
}

fn Group.sift(self, numbers: [u32], seed: Int, seen: Size, edit found: Haul) {
  proved require @cases.all(case => case.has_seen(seen)),
    numbers.all(number => number < risk.max_winters)
  claim @is_in_haul(found, as_ints(numbers))

  most_meters = @towns.map(town => town.courses.size * town.meters_each).max() else 0
  var shocks = List.filled(@days, [F32(0.0); block_size])
  var meters = List.filled(most_meters, [F32(0.0); block_size])
  var recent = [[F32(0.0); block_size]; max_leg_days]
  found.reset(@cases.size, @likely_catches(numbers.size, seen))
  var start = 0
  while start < numbers.size {
    spec done = as_ints(numbers[..start])

    invariant 0 <= start <= numbers.size and @is_turn_of(found, 0) and @is_in_haul(found, done)

    block = numbers[start..].first_items(block_size)
    drawn = Draws.new(seed, block)
    drawn.fill_shocks(edit shocks)
    var estimated: Int? = none
    for at, case in @cases {
      invariant @is_turn_of(found, at)
      invariant every school, other in @cases {
        other.is_in_haul(found, school, if school < at { done + as_ints(block) } else { done })
      }

      spec before = found
      if case.is_hopeless {
        found.end_run(proof_only(sifted.Sifted {}))
      } else {
        town = @towns[case.town]
        if estimated != case.town { town.estimate(drawn, shocks, edit recent, edit meters) }
        estimated = case.town
        edit own = meters.chunk(case.place_in_town, town.meters_each)
        case.sieve.sift(
          edit own,
          drawn.numbers,
          block.size,
          at,
          edit found,
          proof_only(case.brackets),
        )
      }

      proof its_own_run_adds_a_block(case, before, found, at, done, as_ints(block))
      prove every school, other in @cases {
        school == at
          or other.is_in_haul(found, school, if school < at { done + as_ints(block) } else { done })
      } by {
        another_run_changes_nothing(
          other,
          before,
          found,
          school,
          at,
          if school < at { done + as_ints(block) } else { done },
        )
      }
    }

    prove as_ints(numbers[..start + block.size]) == done + as_ints(block)
    start += block.size
  }
}

// It allows a fifth more than the winters so far would suggest.
fn Group.likely_catches(self, winters: Size, seen: Size) -> Size {
  if seen == 0 { return winters * @brackets() }
  @held() * winters / seen * 6 / 5
}

// Estimates that may be this many liters out can't tell any school's winters apart, and could be
// too far below zero for a bracket to count.
const useless_error = 100_000.0

// Returns none for those, or if a winter may have burned more than a meter can show.
fn Case.accuracies(self, towns: [Town]) -> List<Accuracy>? {
  (laid_out, highest) = (towns[@town].courses[@place_in_town], F64(@highest))
  errors = laid_out.errors(highest)
  worst = errors[laid_out.at_next_ship]
  if worst > useless_error or highest + worst > F64(max_liters) { return none }
  @sieve.accuracies(errors, highest)
}

data Audit { inquiries: [Inquiry], seed: Int, is_strict: Bool }

// The first round's finds have every one of its `count` winters, since no bracket has closed in.
fn Audit.passes(self, inquiry: Size, finds: Finds, accuracies: [Accuracy], count: Size) -> Bool {
  Inquiry { ahead, questions } = @inquiries[inquiry]
  for at, question in questions {
    if not (question.is_audited or @is_strict) { continue }
    round = finds.round(at)
    measured = winters.measure(ahead, question.stretch, round.winters, @seed) catch _ {
      List<i32>()
    }

    if measured.size == count and accuracies[at].holds_for(round.ticks, measured) { continue }
    if @is_strict { panic("an estimate was further out than its error") }
    return false
  }

  true
}

// `own` is the case's place in its group.
fn Case.narrow(
  edit self,
  hauls: [Haul],
  own: Size,
  towns: [Town],
  first: Size,
  progress: Progress,
  audit: Audit,
) {
  proved require first <= progress.seen, @has_seen(first)
  proved require @is_in_hauls(hauls, own, range_list(first, progress.seen))
  claim @has_seen(progress.seen)

  if @is_hopeless { return }
  for found in hauls { @highest = max(@highest, found.tallies[own].highest) }
  accuracies = @accuracies(towns) else return @give_up()

  finds = Finds.new(hauls, own)
  if first == 0 and not audit.passes(@inquiry, finds, accuracies, progress.seen) {
    return @give_up()
  }

  for at in 0..@brackets.size {
    narrow_bracket(edit @brackets[at], finds, at, @targets[at], accuracies[at], first, progress)
  }

  @sieve.follow(@brackets)

  // Chance alone keeps no more than this in a bracket. If they hold half of the winters besides,
  // too many are alike, and it's cheaper to run them all.
  by_chance = 16.0 + 1.25 * progress.caution * (2.0 + F64(progress.seen).sqrt())
  held = F64(@held())
  if held > by_chance * F64(@brackets.size) + F64(progress.seen) / 2.0 { @give_up() }
}

inline fn narrow_bracket(
  edit own: Bracket,
  finds: Finds,
  question: Size,
  target: Target,
  accuracy: Accuracy,
  first: Size,
  progress: Progress,
) {
  require question < haul.max_questions
  proved require first <= progress.seen, guesses.cover(own.guesses(), first)
  proved require finds.sifted.is_sound(
    question,
    finds.above[question],
    range_list(first, progress.seen),
    own,
  )
  claim guesses.cover(own.guesses(), progress.seen)

  round = finds.round(question)
  spec both = own.guesses() + round.guesses()
  proof guesses.a_round_covers_more(own.guesses(), round.guesses(), first, progress.seen)
  own.narrow(round, target, accuracy, progress)
  proof guesses.order_is_ignored(own.guesses(), both, progress.seen)
}

fn Case.give_up(edit self) {
  @is_hopeless = true
  @brackets.clear()
}

type Outcome = answered(Response) | missed | hopeless

fn Group.settle(self, inquiries: [Inquiry], count: Winters, seed: Int) -> List<(Size, Outcome)> {
  proved require @cases.all(case => case.has_seen(count))
  claim every (at, outcome) in result {
    if outcome is :answered(found) {
      at < inquiries.size and found.is_sound(inquiries[at], count, seed)
    }
  }

  parallel.map(
    @cases,
    case => (case.inquiry, case.settle(inquiries[case.inquiry], @towns, count, seed)),
  )
}

fn Case.settle(self, inquiry: Inquiry, towns: [Town], count: Winters, seed: Int) -> Outcome {
  proved require @has_seen(count)
  claim if result is :answered(found) { found.is_sound(inquiry, count, seed) }

  if @is_hopeless { return :hopeless }
  accuracies = @accuracies(towns) else return :hopeless
  var found = Response { answers: [], estimates: proof_only([]) }
  for at, question in inquiry.questions {
    (own, accuracy) = (@brackets[at], accuracies[at])
    found.answers.push(
      settle_question(own, accuracy, inquiry.ahead, question, count, seed) else return :missed
    )
    found.estimates = proof_only(found.estimates + [Estimates { guesses: own.guesses(), accuracy }])
  }

  :answered(found)
}

fn settle_question(
  own: Bracket,
  accuracy: Accuracy,
  ahead: Outlook,
  question: Question,
  count: Winters,
  seed: Int,
) -> Answer? {
  proved require guesses.cover(own.guesses(), count)

  spec truth = amounts(ahead, question.stretch, count, seed)
  claim if result is some(found) and accuracy.allows_all(own.guesses(), truth) {
    found.is_exact(question.target, truth)
  }

  own.settle(question.target, accuracy, proof_only(truth), numbers => {
    winters.measure(ahead, question.stretch, numbers, seed)
  }) catch _ {
    panic("no estimate was near the most that a meter can show")
  }
}
