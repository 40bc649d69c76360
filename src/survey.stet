// Answers questions about many schools' winters, without keeping the winters or running most of
// them in full. The answers are exactly those of running them all.
//
// It takes a group of schools at a time, which share the cost of drawing each winter. The winters
// come in rounds, which the cores share, and after each round the brackets close in.
import parallel
import ./bracket { Accuracy, Answer, Bracket, Progress, Target }
import ./course { Course, max_leg_days }
import ./draws { Draws, block_size }
import ./fuel { max_liters }
import ./haul { Finds, Haul }
import ./outlook { Outlook, Ship }
import ./risk { Winters }
import ./sieve { Sieve }
import ./sifted
import ./town { Town }
import ./winters { Stretch }

pub data Question { stretch: Stretch, target: Target }
pub data Inquiry { ahead: read Outlook, questions: List<Question> }

// These only affect the time and the memory that a survey takes.
pub data Tuning {
  max_group: Size = 64,  // Memory grows with a group, and the work for each school shrinks.
  max_town: Size = town.max_schools,
  first_round: Size = 128,  // Every winter of this round is inside every bracket.
  caution: F64 = 4.5,       // With this, about one school in 10,000 has a bracket that misses.
}

// A school gets none if its estimates can't tell its winters apart, or it may burn too much to
// meter.
pub fn answer(
  inquiries: [Inquiry],
  count: Winters,
  seed: Int,
  tuning: Tuning = Tuning {},
) -> List<List<Answer>?> {
  var answers = List<List<Answer>?>.filled(inquiries.size, none)
  var hauls = List<Haul>()
  var open = List.filled_by(inquiries.size, at => at)
  open.sort_by(at => {
    Outlook { anomalies, ship, .. } = inquiries[at].ahead
    (anomalies.persistence, anomalies.year_spread, ship.late_percent.units, ship.max_days_late)
  })

  // A school whose bracket missed gets one more try, with wider ones.
  for caution in [tuning.caution, 2.0 * tuning.caution] {
    if open.is_empty() { break }
    var missed = List<Int>()
    for members in open.chunks(open.size.ceil_div(open.size.ceil_div(tuning.max_group))) {
      var group = Group.new(inquiries, members, count, Tuning { ..tuning, caution })
      group.run(count, seed, Tuning { ..tuning, caution }, edit hauls)
      for (at, outcome) in group.settle(inquiries, seed) {
        match outcome {
          :answered(found) => answers[at] = found
          :missed => missed.push(at)
          :hopeless => {}
        }
      }
    }

    open = missed
  }

  answers
}

// One school's part of a survey.
data Case {
  inquiry: Size,
  town: Size,
  place_in_town: Size,
  sieve: Sieve,
  targets: List<Target>,
  brackets: List<Bracket>,
  highest: F32 = 0.0,
  is_hopeless: Bool = false,
}

// The cases are in order of their towns.
data Group {
  towns: List<Town> = [],
  cases: List<Case> = [],
  days: Size = 0,
  ships: List<Ship> = [],
}

fn Group.new(inquiries: [Inquiry], members: [Int], total: Winters, tuning: Tuning) -> Group {
  var group = Group {}
  courses = parallel.map(members, at => {
    ahead = inquiries[at].ahead
    Course.new(ahead, course.rare_anomaly(ahead))
  })

  for place, found in take courses {
    laid_out = take found else continue
    Inquiry { ahead, questions } = inquiries[members[place]]
    has_town =
      group.towns.last() is some(last) and last.suits(ahead) and last.courses.size < tuning.max_town
    if not has_town { group.towns.push(Town.new(ahead)) }
    edit town = group.towns[group.towns.size - 1]
    sieve = Sieve.new(ahead, laid_out, questions.map(question => question.stretch))
    town.add(ahead, laid_out, sieve.marks)
    group.cases.push(Case {
      inquiry: members[place],
      town: group.towns.size - 1,
      place_in_town: town.courses.size - 1,
      sieve,
      targets: questions.map(question => question.target),
      brackets: questions.map(question => Bracket.new(question.target, total, tuning.caution)),
    })

    group.days = max(group.days, ahead.days.size)
    group.ships.push(ahead.ship)
  }

  group
}

// A round's winters are sorted by their ships in runs of this many.
const sorted_run = 8192

// A job takes this share of the winters that are left in its round. The last jobs are then small,
// and no core waits long for another.
const job_share = 6

fn split_into_jobs(numbers: [u32]) -> List<[u32]> {
  var jobs = List<[u32]>(), left = numbers
  while not left.is_empty() {
    job = left.first_items(left.size.ceil_div(job_share).round_up(block_size))
    jobs.push(job)
    left = left[job.size..]
  }

  jobs
}

// A round's finds wait until it ends, so it stops at about this many for each bracket.
const finds_in_round = 250

// The winters so far are doubled, unless that would find too many.
fn Group.round_size(self, seen: Size, tuning: Tuning) -> Size {
  max(min(seen, seen * finds_in_round * @brackets() / max(@held(), 1)), tuning.first_round)
}

fn Group.brackets(self) -> Int { @cases.sum(case => case.brackets.size) }
fn Group.held(self) -> Int { @cases.sum(case => case.held()) }
fn Case.held(self) -> Int { @brackets.sum(bracket => bracket.size()) }

fn Group.run(edit self, total: Winters, seed: Int, tuning: Tuning, edit all_hauls: List<Haul>) {
  most_punctual = @ships.min_by(ship => ship.late_percent) else return
  least_punctual = @ships.max_by(ship => ship.late_percent) else return
  var seen = 0
  while seen < total and @cases.any(case => not case.is_hopeless) {
    size = min(@round_size(seen, tuning).round_up(block_size), total - seen)
    var numbers = List.filled_by(size, at => u32(seen + at))
    numbers.parallel_chunks(sorted_run, (_, edit run) => {
      draws.sort_by_lateness(edit run, seed, most_punctual, least_punctual)
    })

    jobs = split_into_jobs(numbers)
    while all_hauls.size < jobs.size { all_hauls.push(Haul.new()) }
    edit hauls = all_hauls[..jobs.size]
    hauls.parallel_each((at, edit found) => @sift(jobs[at], seed, seen, edit found))
    seen += size

    progress = Progress { seen, total, caution: tuning.caution }
    towns = @towns[..]
    @cases.parallel_each((at, edit case) => case.narrow(hauls, at, towns, progress))
  }
}

fn Group.sift(self, numbers: [u32], seed: Int, seen: Size, edit found: Haul) {
  most_meters = @towns.map(town => town.courses.size * town.meters_each).max() else 0
  var shocks = List.filled(@days, [F32(0.0); block_size])
  var meters = List.filled(most_meters, [F32(0.0); block_size])
  var recent = [[F32(0.0); block_size]; max_leg_days]
  found.reset(@cases.size, @likely_catches(numbers.size, seen))
  for block in numbers.chunks(block_size) {
    drawn = Draws.new(seed, block)
    drawn.fill_shocks(edit shocks)
    var estimated: Int? = none
    for at, case in @cases {
      if not case.is_hopeless {
        town = @towns[case.town]
        if estimated != case.town { town.estimate(drawn, shocks, edit recent, edit meters) }
        estimated = case.town
        edit own = meters.chunk(case.place_in_town, town.meters_each)
        case.sieve.sift(edit own, drawn.numbers, block.size, at, edit found)
      }

      found.end_run(proof_only(sifted.Sifted { inside: found.open_run }))
    }
  }
}

// It allows a fifth more than the winters so far would suggest.
fn Group.likely_catches(self, winters: Size, seen: Size) -> Size {
  if seen == 0 { return winters * @brackets() }
  @held() * winters / seen * 6 / 5
}

// Estimates that may be this many liters out can't tell any school's winters apart, and could be
// too far below zero for a bracket to count.
const useless_error = 100_000.0

// Returns none for those, or if a winter may have burned more than a meter can show.
fn Case.accuracies(self, towns: [Town]) -> List<Accuracy>? {
  (laid_out, highest) = (towns[@town].courses[@place_in_town], F64(@highest))
  errors = laid_out.errors(highest)
  worst = errors[laid_out.at_next_ship]
  if worst > useless_error or highest + worst > F64(max_liters) { return none }
  @sieve.accuracies(errors, highest)
}

// `own` is the case's place in its group.
fn Case.narrow(edit self, hauls: [Haul], own: Size, towns: [Town], progress: Progress) {
  if @is_hopeless { return }
  for found in hauls { @highest = max(@highest, found.tallies[own].highest) }
  accuracies = @accuracies(towns) else return @give_up()

  finds = Finds.new(hauls, own)
  for at, edit bracket in @brackets {
    bracket.narrow(finds.round(at), @targets[at], accuracies[at], progress)
  }

  @sieve.follow(@brackets)

  // Chance alone keeps no more than this in a bracket. If they hold half of the winters besides,
  // too many are alike, and it's cheaper to run them all.
  by_chance = 16.0 + 1.25 * progress.caution * (2.0 + F64(progress.seen).sqrt())
  held = F64(@held())
  if held > by_chance * F64(@brackets.size) + F64(progress.seen) / 2.0 { @give_up() }
}

fn Case.give_up(edit self) {
  @is_hopeless = true
  @brackets.clear()
}

type Outcome = answered(List<Answer>) | missed | hopeless

fn Group.settle(self, inquiries: [Inquiry], seed: Int) -> List<(Size, Outcome)> {
  parallel.map(@cases, case => (case.inquiry, case.settle(inquiries[case.inquiry], @towns, seed)))
}

fn Case.settle(self, inquiry: Inquiry, towns: [Town], seed: Int) -> Outcome {
  if @is_hopeless { return :hopeless }
  accuracies = @accuracies(towns) else return :hopeless
  var answers = List<Answer>()
  for at, question in inquiry.questions {
    found = @brackets[at].settle(question.target, accuracies[at], proof_only([]), numbers => {
      winters.measure(inquiry.ahead, question.stretch, numbers, seed)
    }) catch _ {
      panic("no estimate was near the most that a meter can show")
    }

    answers.push(found else return :missed)
  }

  :answered(answers)
}
