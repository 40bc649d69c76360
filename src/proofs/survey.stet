// Why each of a survey's brackets gets every winter once.
part of survey

// Each of its brackets has had each of the first `count` winters once.
spec fn Case.has_seen(self, count: Int) -> Bool {
  @is_hopeless
    or (@sieve.follows(@brackets) and @brackets.all(own => guesses.cover(own.guesses(), count)))
}

spec fn Case.is_in_haul(self, found: Haul, school: Int, numbers: [Int]) -> Bool {
  @is_hopeless or every question, own in @brackets {
    found.sifted(school).is_sound(question, found.above(school, question), numbers, own)
  }
}

spec fn Group.is_in_haul(self, found: Haul, numbers: [Int]) -> Bool {
  every school, case in @cases { case.is_in_haul(found, school, numbers) }
}

// The haul's next run will be this school's. After the last school, it's the first's turn again.
spec fn Group.is_turn_of(self, found: Haul, school: Int) -> Bool {
  found.tallies.size == @cases.size
    and found.open_run.is_empty()
    and (@cases.is_empty()
      or found.runs.size % @cases.size == if school == @cases.size { 0 } else { school })
}

spec fn Case.is_in_hauls(self, hauls: [Haul], school: Int, numbers: [Int]) -> Bool {
  @is_hopeless or every question, own in @brackets {
    all_sifted(hauls, school).is_sound(question, all_above(hauls, school, question), numbers, own)
  }
}

// The haul has one more run, which is this school's.
spec fn adds_run(before: Haul, after: Haul, school: Int) -> Bool {
  0 <= school < before.tallies.size
    and before.runs.size % before.tallies.size == school
    and after.runs.size == before.runs.size + 1
    and after.runs[..after.runs.size - 1] == before.runs
    and after.has_same_counts(before, but_for: school)
}

proof fn another_run_changes_nothing(
  case: Case,
  before: Haul,
  after: Haul,
  own: Int,
  school: Int,
  numbers: [Int],
) {
  require adds_run(before, after, school), own != school, case.is_in_haul(before, own, numbers)
  claim case.is_in_haul(after, own, numbers)
}

proof fn its_own_run_adds_a_block(
  case: Case,
  before: Haul,
  after: Haul,
  school: Int,
  done: [Int],
  block: [Int],
) {
  require adds_run(before, after, school), case.is_in_haul(before, school, done)
  require case.is_hopeless or every question, own in case.brackets {
    above = after.above(school, question) - before.above(school, question)
    after.runs[after.runs.size - 1].is_sound(question, above, block, own)
  }

  claim case.is_in_haul(after, school, done + block)

  run = after.runs[after.runs.size - 1]
  if not case.is_hopeless {
    prove every question, own in case.brackets {
      after.sifted(school).is_sound(question, after.above(school, question), done + block, own)
    } by {
      earlier = before.above(school, question)
      sifted.sound_parts_join(
        before.sifted(school),
        run,
        question,
        (earlier, after.above(school, question) - earlier),
        done,
        block,
        own,
      )
    }
  }
}

spec fn all_numbers(jobs: [[u32]]) -> List<Int> { jobs.flat_map(job => as_ints(job)) }

proof fn hauls_add_up(case: Case, hauls: [Haul], jobs: [[u32]], school: Int) {
  require hauls.size == jobs.size
  require every at, found in hauls { case.is_in_haul(found, school, as_ints(jobs[at])) }
  claim case.is_in_hauls(hauls, school, all_numbers(jobs))

  last = hauls.size - 1
  if last >= 0 and not case.is_hopeless {
    hauls_add_up(case, hauls[..last], jobs[..last], school)
    prove every question, own in case.brackets {
      all_sifted(hauls, school)
        .is_sound(question, all_above(hauls, school, question), all_numbers(jobs), own)
    } by {
      above = (all_above(hauls[..last], school, question), hauls[last].above(school, question))
      sifted.sound_parts_join(
        all_sifted(hauls[..last], school),
        hauls[last].sifted(school),
        question,
        above,
        all_numbers(jobs[..last]),
        as_ints(jobs[last]),
        own,
      )
    }
  }
}

proof fn any_order_will_do(case: Case, hauls: [Haul], school: Int, one: [Int], other: [Int]) {
  require case.is_in_hauls(hauls, school, one), is_permutation(one, other)
  claim case.is_in_hauls(hauls, school, other)
}
