// What a job finds for every school of a group, and the sorting of that into each bracket's round.
import ./bracket { Round }

// Two for each of up to 25 months, and a few more.
pub const max_questions = 64

// The top byte of `label` is the question, and the rest is the winter.
type Catch { estimate: F32, label: u32 }

inline fn Catch.question(self) -> Int { Int(@label >> 24) % max_questions }
inline fn Catch.winter(self) -> u32 { @label & 0xff_ffff }

pub data Tally {
  above: [i32; max_questions] = [0; max_questions],  // how many winters were over each bracket
  highest: F32 = 0.0,                                // of the meters when the next ship comes
}

// The catches are in one list, as many short ones would take twice the memory. Each block adds a
// run for each school in turn.
pub type Haul { pub tallies: List<Tally> = [], catches: List<Catch> = [], run_ends: List<u32> = [] }

pub fn Haul.new() -> Haul { Haul {} }

pub fn Haul.reset(edit self, schools: Size, likely_catches: Size) {
  @tallies.clear()
  @tallies.grow_to(schools, Tally {})
  @catches.clear()
  @catches.reserve(likely_catches)
  @run_ends.clear()
  @run_ends.push(0)
}

pub inline fn Haul.add(edit self, question: u8, winter: u32, estimate: F32) {
  @catches.push(Catch { estimate, label: (u32(question) << 24) | winter })
}

pub fn Haul.end_run(edit self) { @run_ends.push(u32(@catches.size)) }

// One school's catches from all of a round's hauls, in order of their questions.
pub type Finds {
  above: [i32; max_questions],
  ends: [u32; max_questions],
  ticks: List<i32>,
  winters: List<u32>,
}

pub simd fn Finds.new(hauls: [Haul], school: Size) -> Finds {
  var above = [i32(0); max_questions], runs = List<[Catch]>()
  for haul in hauls {
    for at in 0..max_questions { above[at] += haul.tallies[school].above[at] }
    for run in school..haul.run_ends.size - 1 by haul.tallies.size {
      runs.push(haul.catches[haul.run_ends[run]..haul.run_ends[run + 1]])
    }
  }

  // Other cores wrote these short runs, so it's much quicker to ask for them all at once.
  for run in runs {
    for at in 0..run.size + 7 by 8 { run.prefetch(at) }
  }

  var next = [u32(0); max_questions], total: u32 = 0
  for run in runs {
    for found in run { next[found.question()] += 1 }
  }

  for edit place in next { (place, total) = (total, total + place) }
  var ticks = List.filled(total, i32(0)), winters = List.filled(total, u32(0))
  for run in runs {
    for found in run {
      place = next[found.question()]
      (ticks[place], winters[place]) = (bracket.in_ticks(found.estimate), found.winter())
      next[found.question()] = place + 1
    }
  }

  Finds { above, ends: next, ticks, winters }
}

pub fn Finds.round(self, question: Int) -> Round {
  (start, end) = (@ends.get(question - 1) else 0, @ends[question])
  Round { above: @above[question], ticks: @ticks[start..end], winters: @winters[start..end] }
}
