// What a job finds for every school of a group, and the sorting of that into each bracket's round.
part proofs/haul

import ./bracket { Round }
import ./guesses { Guess }
import ./sifted { Entry, Sifted, asked, own_runs }

// Two for each of up to 25 months, and a few more.
pub const max_questions = 64

// The top byte of `label` is the question, and the rest is the winter.
type Catch { estimate: F32, label: u32 }

inline fn Catch.question(self) -> Int { Int(@label >> 24) % max_questions }
inline fn Catch.winter(self) -> u32 { @label & 0xff_ffff }

spec fn Catch.entry(self) -> Entry {
  Entry {
    question: @question(),
    guess: Guess { winter: @winter(), tick: bracket.nearest_tick(@estimate) },
  }
}

spec fn entries(catches: [Catch]) -> List<Entry> { catches.map(found => found.entry()) }

pub data Tally {
  above: [i32; max_questions] = [0; max_questions],  // how many winters were over each bracket
  highest: F32 = 0.0,                                // of the meters when the next ship comes
}

// The catches are in one list, as many short ones would take twice the memory. Each block adds a
// run for each school in turn.
pub type Haul {
  pub tallies: List<Tally> = [],
  catches: List<Catch> = [],
  run_ends: List<u32> = [0],
  pub readonly runs: ProofOnly<List<Sifted>> = proof_only([]),
  pub readonly open_run: ProofOnly<List<Entry>> = proof_only([]),
}
  claim @run_ends.size == @runs.size + 1 and @run_ends.all(end => end <= @catches.size)
  claim entries(@catches[@run_ends[@runs.size]..]) == @open_run
  claim every at, run in @runs {
    @run_ends[at] <= @run_ends[at + 1]
      and entries(@catches[@run_ends[at]..@run_ends[at + 1]]) == run.inside
  }

pub spec fn Haul.sifted(self, school: Int) -> Sifted { own_runs(@runs, @tallies.size, school) }

pub spec fn Haul.above(self, school: Int, question: Int) -> Int {
  if 0 <= school < @tallies.size and 0 <= question < max_questions {
    @tallies[school].above[question]
  } else {
    0
  }
}

pub spec fn Haul.has_same_counts(self, other: Haul, but_for: Int) -> Bool {
  @tallies.size == other.tallies.size and every school, tally in @tallies {
    school == but_for or tally.above == other.tallies[school].above
  }
}

pub fn Haul.new() -> Haul { Haul {} }

pub fn Haul.reset(edit self, schools: Size, likely_catches: Size) {
  claim @runs.is_empty() and @open_run.is_empty() and @tallies.size == schools
  claim @tallies.all(tally => tally.above.all(count => count == 0))

  @tallies.clear()
  @tallies.grow_to(schools, Tally {})
  @catches.clear()
  @catches.reserve(likely_catches)
  @run_ends.clear()
  @run_ends.push(0)
  @runs = proof_only([])
  @open_run = proof_only([])
}

pub inline fn Haul.add(edit self, question: u8, winter: u32, estimate: F32) {
  spec entry = Entry { question, guess: Guess { winter, tick: bracket.nearest_tick(estimate) } }
  claim if question < max_questions and winter < 1 << 24 { @open_run == old @open_run + [entry] }
  claim @runs == old @runs and identical(@tallies, old @tallies)

  found = Catch { estimate, label: (u32(question) << 24) | winter }
  @catches.push(found)
  @open_run = proof_only(@open_run + [found.entry()])
}

// `run` has the catches since the last one ended, and the guesses that were left out.
pub fn Haul.end_run(edit self, run: ProofOnly<Sifted>) {
  proved require run.inside == @open_run
  claim @runs == old @runs + [run] and @open_run.is_empty() and identical(@tallies, old @tallies)

  @run_ends.push(u32(@catches.size))
  @runs = proof_only(@runs + [run])
  @open_run = proof_only([])
}

// Adds one school's runs to the list.
inline fn Haul.list_runs(self, school: Size, edit runs: List<[Catch]>) {
  from self
  require school < @tallies.size
  claim joined(runs) == joined(old runs) + @sifted(school).inside

  schools = @tallies.size
  var run = school
  proof sifted.other_runs_add_nothing(@runs, schools, school, 0, min(school, @runs.size))
  while run < @run_ends.size - 1 {
    invariant run >= 0 and run % schools == school
    invariant joined(runs)
      == joined(old runs) + own_runs(@runs[..min(run, @runs.size)], schools, school).inside

    runs.push(@catches[@run_ends[run]..@run_ends[run + 1]])
    proof {
      sifted.turns_come_round(run, schools, schools)
      sifted.other_runs_add_nothing(@runs, schools, school, run + 1, min(run + schools, @runs.size))
    }

    run += schools
  }
}

spec fn joined(runs: [[Catch]]) -> List<Entry> { runs.flat_map(run => entries(run)) }

pub spec fn all_sifted(hauls: [Haul], school: Int) -> Sifted {
  last = hauls.last() else return Sifted {}
  all_sifted(hauls[..hauls.size - 1], school).plus(last.sifted(school))
}

pub spec fn all_above(hauls: [Haul], school: Int, question: Int) -> Int {
  hauls.sum(haul => haul.above(school, question))
}

// One school's catches from all of a round's hauls, in order of their questions.
pub type Finds {
  pub readonly above: [i32; max_questions],
  ends: [u32; max_questions],
  ticks: List<i32>,
  winters: List<u32>,
  pub readonly sifted: ProofOnly<Sifted>,
}
  claim every question, end in @ends { end == starts_at(@sifted.inside, question + 1) }
  claim are_placed(@ticks, @winters, @sifted.inside, @sifted.inside)

spec fn starts_at(all: [Entry], question: Int) -> Int {
  all.count(entry => 0 <= entry.question < question)
}

// Each question's part of the lists begins with its entries in `done`.
spec fn are_placed(ticks: [i32], winters: [u32], all: [Entry], done: [Entry]) -> Bool {
  ticks.size == winters.size and every question in 0..max_questions {
    start = starts_at(all, question)
    every at, guess in asked(done, question) {
      start + at < ticks.size
        and ticks[start + at] == guess.tick
        and winters[start + at] == guess.winter
    }
  }
}

pub simd fn Finds.new(hauls: [Haul], school: Size) -> Finds {
  claim result.sifted == all_sifted(hauls, school)
  claim every question, count in result.above { count == all_above(hauls, school, question) }

  var above = [i32(0); max_questions], runs = List<[Catch]>()
  for done, haul in hauls {
    invariant joined(runs) == all_sifted(hauls[..done], school).inside
    invariant every question, count in above { count == all_above(hauls[..done], school, question) }

    for at in 0..max_questions { above[at] += haul.tallies[school].above[at] }

    haul.list_runs(school, edit runs)
  }

  // Other cores wrote these short runs, so it's much quicker to ask for them all at once.
  for run in runs {
    for at in 0..run.size + 7 by 8 { run.prefetch(at) }
  }

  (ends, ticks, winters) = by_question(runs)
  Finds { above, ends, ticks, winters, sifted: proof_only(all_sifted(hauls, school)) }
}

// Returns where each question's catches will start, and how many there are in all.
inline fn starts_of(runs: [[Catch]]) -> ([u32; max_questions], u32) {
  claim every question, start in result.0 { start == starts_at(joined(runs), question) }

  var next = [u32(0); max_questions], total: u32 = 0
  for done, run in runs {
    invariant every question, count in next { count == asked(joined(runs[..done]), question).size }

    for at, found in run {
      invariant every question, count in next {
        count == asked(joined(runs[..done]) + entries(run[..at]), question).size
      }

      next[found.question()] += 1
    }
  }

  for at in 0..max_questions {
    invariant total == starts_at(joined(runs), at)

    proof parts_are_apart(joined(runs), at, at)
    (next[at], total) = (total, total + next[at])
  }

  (next, total)
}

// Returns where each question's catches end, and their ticks and winters.
inline fn by_question(runs: [[Catch]]) -> ([u32; max_questions], List<i32>, List<u32>) {
  spec all = joined(runs)
  claim every question, end in result.0 { end == starts_at(all, question + 1) }
  claim are_placed(result.1, result.2, all, all)

  (starts, total) = starts_of(runs)
  var next = starts, ticks = List.filled(total, i32(0)), winters = List.filled(total, u32(0))
  for done, run in runs {
    prove all == joined(runs[..done]) + entries(run) + joined(runs[done + 1..])

    for at, found in run {
      spec placed = joined(runs[..done]) + entries(run[..at])

      invariant are_placed(ticks, winters, all, placed) and are_next(next, all, placed)

      place = next[found.question()]
      prove joined(runs[..done]) + entries(run[..at + 1]) == placed + [found.entry()]
      proof if place < ticks.size {
        one_more_is_placed(ticks, winters, all, placed, found.entry(), place)
      }

      (ticks[place], winters[place]) = (bracket.in_ticks(found.estimate), found.winter())
      next[found.question()] = place + 1
    }
  }

  prove every question, end in next { end == starts_at(all, question + 1) } by {
    parts_are_apart(all, question, question)
  }

  (next, ticks, winters)
}

spec fn are_next(places: [u32], all: [Entry], done: [Entry]) -> Bool {
  every question, place in places {
    place == starts_at(all, question) + asked(done, question).size
  }
}

pub fn Finds.round(self, question: Size) -> Round {
  require question < max_questions
  claim result.above == @above[question]
  claim result.over == asked(@sifted.over, question)
    and result.under == asked(@sifted.under, question)
  claim guesses.zipped(result.ticks, result.winters) == asked(@sifted.inside, question)

  (start, end) = (@ends.get(question - 1) else 0, @ends[question])
  proof parts_are_apart(@sifted.inside, question, question)
  Round {
    above: @above[question],
    ticks: @ticks[start..end],
    winters: @winters[start..end],
    over: proof_only(asked(@sifted.over, question)),
    under: proof_only(asked(@sifted.under, question)),
  }
}
