// Why sifting a block puts each of its winters on exactly one side of each bracket.
part of sieve

// One winter of a block, for one question.
spec data Spot { question: Int, lane: Int }

spec type Side = over | inside | under

// All that decides what a block's sifting finds.
spec data View { gauges: List<Gauge>, meters: List<Block<F32>>, numbers: Block<u32>, used: Int }

spec fn View.has(self, spot: Spot) -> Bool {
  0 <= spot.question < @gauges.size and 0 <= spot.lane < min(@used, block_size)
}

spec fn View.estimate(self, spot: Spot) -> F32 {
  if not @has(spot) { return 0.0 }
  gauge = @gauges[spot.question]
  if max(gauge.start, gauge.end) >= @meters.size { return 0.0 }
  @meters[gauge.end][spot.lane] - @meters[gauge.start][spot.lane]
}

spec fn View.is_on(self, side: Side, spot: Spot) -> Bool {
  if not @has(spot) { return false }
  (gauge, estimate) = (@gauges[spot.question], @estimate(spot))
  match side {
    :over => estimate > gauge.high
    :inside => not (estimate > gauge.high) and estimate >= gauge.low
    :under => not (estimate > gauge.high) and not (estimate >= gauge.low)
  }
}

spec fn View.guess(self, spot: Spot) -> Guess {
  Guess { winter: @numbers.get(spot.lane) else 0, tick: bracket.nearest_tick(@estimate(spot)) }
}

spec fn View.entries(self, spots: [Spot]) -> List<Entry> {
  spots.map(spot => Entry { question: spot.question, guess: @guess(spot) })
}

spec fn View.guesses(self, question: Int, some_lanes: [Int]) -> List<Guess> {
  some_lanes.map(lane => @guess(Spot { question, lane }))
}

spec fn View.lanes_on(self, side: Side, question: Int) -> List<Int> {
  range_list(0, @used).filter(lane => @is_on(side, Spot { question, lane }))
}

// Those of the first few questions.
spec fn View.spots_on(self, side: Side, questions: Int) -> List<Spot> {
  if questions <= 0 { return [] }
  question = questions - 1
  @spots_on(side, question) + @lanes_on(side, question).map(lane => Spot { question, lane })
}

spec fn View.sifted(self, taken: [Spot]) -> Sifted {
  Sifted {
    over: @entries(@spots_on(:over, @gauges.size)),
    inside: @entries(taken),
    under: @entries(@spots_on(:under, @gauges.size)),
  }
}

// The spots of half a block that are still to be taken.
spec data Mask { bits: u64, place: u8 }

spec fn Mask.has(self, spot: Spot) -> Bool {
  0 <= spot.lane < block_size
    and @place == 2 * spot.question + spot.lane / half
    and has_bit(@bits, spot.lane % half)
}

spec fn times_in(waiting: [Mask], spot: Spot) -> Int { waiting.count(mask => mask.has(spot)) }

// The arrays have these masks, from `start` on.
spec fn are_listed(waiting: [Mask], inside: [u64], places: [u8], start: Int) -> Bool {
  0 <= start
    and start + waiting.size <= min(inside.size, places.size)
    and every at, mask in waiting {
      mask.bits != 0 and inside[start + at] == mask.bits and places[start + at] == mask.place
    }
}

spec fn lanes_of(spots: [Spot], question: Int) -> List<Int> {
  spots.filter(spot => spot.question == question).map(spot => spot.lane)
}

proof fn asking_picks_lanes(view: View, spots: [Spot], question: Int) {
  claim asked(view.entries(spots), question) == view.guesses(question, lanes_of(spots, question))
  claim every lane in 0..block_size {
    lanes_of(spots, question).count_of(lane) == spots.count_of(Spot { question, lane })
  }

  if spots.size > 0 { asking_picks_lanes(view, spots[..spots.size - 1], question) }
}

proof fn lanes_come_back(some_lanes: [Int], own: Int, question: Int) {
  claim lanes_of(some_lanes.map(lane => Spot { question: own, lane }), question)
    == if own == question { some_lanes } else { [] }

  if some_lanes.size > 0 {
    lanes_come_back(some_lanes[..some_lanes.size - 1], own, question)
  }
}

proof fn spots_have_their_lanes(view: View, side: Side, questions: Int, question: Int) {
  require question >= 0
  claim lanes_of(view.spots_on(side, questions), question)
    == if question < questions { view.lanes_on(side, question) } else { [] }

  if questions > 0 {
    spots_have_their_lanes(view, side, questions - 1, question)
    lanes_come_back(view.lanes_on(side, questions - 1), questions - 1, question)
  }
}

proof fn a_lane_comes_once(count: Int, lane: Int) {
  claim range_list(0, count).count_of(lane) == Int(0 <= lane < count)

  if count > 0 { a_lane_comes_once(count - 1, lane) }
}

proof fn lanes_are_shared_out(view: View, taken: [Spot], question: Int) {
  require 0 <= question < view.gauges.size, 0 <= view.used <= block_size
  require is_each_inside_once(view, taken)
  claim is_permutation(
    view.lanes_on(:over, question) + lanes_of(taken, question) + view.lanes_on(:under, question),
    range_list(0, view.used),
  )

  asking_picks_lanes(view, taken, question)
  prove lanes_of(taken, question).all(lane => 0 <= lane < view.used)
  prove every lane in 0..view.used {
    view.lanes_on(:over, question).count_of(lane)
        + lanes_of(taken, question).count_of(lane)
        + view.lanes_on(:under, question).count_of(lane)
      == 1
      == range_list(0, view.used).count_of(lane)
  } by {
    a_lane_comes_once(view.used, lane)
  }
}

spec fn is_each_inside_once(view: View, taken: [Spot]) -> Bool {
  every spot: Spot { taken.count_of(spot) == Int(view.is_on(:inside, spot)) }
}

proof fn sifting_is_sound(view: View, taken: [Spot], question: Int, own: Bracket) {
  require 0 <= question < view.gauges.size, 0 <= view.used <= block_size
  require is_each_inside_once(view, taken)
  require own.has_ends(view.gauges[question].low, view.gauges[question].high)

  spec above = view.lanes_on(:over, question).size
  claim view.sifted(taken).is_sound(question, above, sifted.as_ints(view.numbers[..view.used]), own)

  (over, under) = (view.lanes_on(:over, question), view.lanes_on(:under, question))
  spots_have_their_lanes(view, :over, view.gauges.size, question)
  spots_have_their_lanes(view, :under, view.gauges.size, question)
  asking_picks_lanes(view, view.spots_on(:over, view.gauges.size), question)
  asking_picks_lanes(view, view.spots_on(:under, view.gauges.size), question)
  asking_picks_lanes(view, taken, question)

  gauge = view.gauges[question]
  prove every lane in over { view.guess(Spot { question, lane }).tick >= own.high() } by {
    bracket.ends_are_safe(own, gauge.low, gauge.high, view.estimate(Spot { question, lane }))
  }

  prove every lane in under { view.guess(Spot { question, lane }).tick <= own.low() } by {
    bracket.ends_are_safe(own, gauge.low, gauge.high, view.estimate(Spot { question, lane }))
  }

  lanes_are_shared_out(view, taken, question)
  inside = lanes_of(taken, question)
  permutation_map(over + inside + under, range_list(0, view.used), lane => view.winter(lane))
  prove view.winters(range_list(0, view.used)) == sifted.as_ints(view.numbers[..view.used])
  prove view.winters(over + inside + under)
    == view.winters(over) + view.winters(inside) + view.winters(under)
  prove sifted.winters_asked(view.sifted(taken).over, question) == view.winters(over)
  prove sifted.winters_asked(view.sifted(taken).inside, question) == view.winters(inside)
  prove sifted.winters_asked(view.sifted(taken).under, question) == view.winters(under)
}

spec fn View.winter(self, lane: Int) -> Int { @numbers.get(lane) else 0 }
spec fn View.winters(self, some_lanes: [Int]) -> List<Int> { some_lanes.map(lane => @winter(lane)) }

// How many of the first few lanes are over the bracket.
spec fn View.count_over(self, question: Int, end: Int) -> Int {
  range_list(0, end).count(lane => @is_on(:over, Spot { question, lane }))
}

proof fn bits_are_counted(view: View, question: Int, side: Int, over: u64, bits: Int) {
  require 0 <= side < 2, 0 <= bits <= half
  require every k in 0..half {
    has_bit(over, k) == view.is_on(:over, Spot { question, lane: side * half + k })
  }

  claim view.count_over(question, side * half + bits)
    == view.count_over(question, side * half) + range_list(0, bits).count(k => has_bit(over, k))

  if bits > 0 { bits_are_counted(view, question, side, over, bits - 1) }
}

proof fn ones_are_bits(mask: u64) {
  claim mask.count_ones() == range_list(0, half).count(k => has_bit(mask, k))
}

proof fn unused_lanes_add_nothing(view: View, question: Int, end: Int) {
  require 0 <= view.used <= end
  decreases end
  claim view.count_over(question, end) == view.lanes_on(:over, question).size

  if end > view.used { unused_lanes_add_nothing(view, question, end - 1) }
}

proof fn one_bit_is_taken(bits: u64, place: u8) {
  require bits != 0

  spec first = Spot { question: place / 2, lane: Int(place % 2) * half + masks.first_set_bit(bits) }
  spec rest = Mask { bits: masks.clear_first_set_bit(bits), place }
  claim Mask { bits, place }.has(first)
  claim every spot: Spot {
    Int(Mask { bits, place }.has(spot)) == Int(spot == first) + Int(rest.has(spot))
  }
}
