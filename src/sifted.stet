// Words for the proof that sifting loses no winter. Nothing here is built.
import ./bracket { Bracket }
import ./guesses { Guess }

pub spec data Entry { question: Int, guess: Guess }

// One school's guesses, by which side of their questions' brackets they were found on.
pub spec data Sifted { over: List<Entry> = [], inside: List<Entry> = [], under: List<Entry> = [] }

pub spec fn Sifted.plus(self, other: Sifted) -> Sifted {
  Sifted { over: @over + other.over, inside: @inside + other.inside, under: @under + other.under }
}

pub spec fn asked(entries: [Entry], question: Int) -> List<Guess> {
  entries.filter(entry => entry.question == question).map(entry => entry.guess)
}

pub spec fn winters_asked(entries: [Entry], question: Int) -> List<Int> {
  asked(entries, question).map(guess => Int(guess.winter))
}

// For this question, it has each of these winters once, and those left out are on the right sides.
pub spec fn Sifted.is_sound(
  self,
  question: Int,
  above: Int,
  numbers: [Int],
  bracket: Bracket,
) -> Bool {
  above == asked(@over, question).size
    and asked(@over, question).all(guess => guess.tick >= bracket.high())
    and asked(@under, question).all(guess => guess.tick <= bracket.low())
    and is_permutation(
      winters_asked(@over, question)
        + winters_asked(@inside, question)
        + winters_asked(@under, question),
      numbers,
    )
}

pub spec fn as_ints(numbers: [u32]) -> List<Int> { numbers.map(number => Int(number)) }

pub proof fn asking_joins(one: [Entry], other: [Entry], question: Int) {
  claim asked(one + other, question) == asked(one, question) + asked(other, question)
  claim winters_asked(one + other, question)
    == winters_asked(one, question) + winters_asked(other, question)
}

pub proof fn sound_parts_join(
  one: Sifted,
  other: Sifted,
  question: Int,
  above: (Int, Int),
  first: [Int],
  then: [Int],
  bracket: Bracket,
) {
  require one.is_sound(question, above.0, first, bracket),
    other.is_sound(question, above.1, then, bracket)
  claim one.plus(other).is_sound(question, above.0 + above.1, first + then, bracket)

  asking_joins(one.over, other.over, question)
  asking_joins(one.inside, other.inside, question)
  asking_joins(one.under, other.under, question)
}

// Adds up one school's runs, where the schools take turns.
pub spec fn own_runs(runs: [Sifted], schools: Int, school: Int) -> Sifted {
  last = runs.size - 1
  if last < 0 or schools <= 0 { return Sifted {} }
  earlier = own_runs(runs[..last], schools, school)
  if last % schools == school { earlier.plus(runs[last]) } else { earlier }
}

pub proof fn other_runs_add_nothing(
  runs: [Sifted],
  schools: Int,
  school: Int,
  start: Int,
  end: Int,
) {
  require 0 <= school < schools, 0 <= start <= end <= runs.size
  require every run in start..end { run % schools != school }
  decreases end - start
  claim own_runs(runs[..end], schools, school) == own_runs(runs[..start], schools, school)

  if start < end {
    other_runs_add_nothing(runs, schools, school, start, end - 1)
  }
}

pub proof fn turns_come_round(run: Int, schools: Int, later: Int) {
  require run >= 0, 0 < later <= schools
  claim ((run + later) % schools == run % schools) == (later == schools)
}
