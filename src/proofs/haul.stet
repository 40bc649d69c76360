// Why sorting the catches by question loses none.
part of haul

proof fn parts_are_apart(all: [Entry], question: Int, later: Int) {
  require question >= 0
  claim starts_at(all, question + 1) == starts_at(all, question) + asked(all, question).size
  claim if question < later { starts_at(all, question + 1) <= starts_at(all, later) }

  if all.size > 0 { parts_are_apart(all[..all.size - 1], question, later) }
}

proof fn one_more_is_placed(
  ticks: [i32],
  winters: [u32],
  all: [Entry],
  done: [Entry],
  entry: Entry,
  place: Int,
) {
  require are_placed(ticks, winters, all, done),
    (done + [entry]).is_prefix_of(all),
    entry.question >= 0
  require place == starts_at(all, entry.question) + asked(done, entry.question).size,
    0 <= place < ticks.size
  claim are_placed(
    ticks.with_item_at(place, entry.guess.tick),
    winters.with_item_at(place, entry.guess.winter),
    all,
    done + [entry],
  )

  rest = all[done.size + 1..]
  prove every question in 0..max_questions {
    asked(done + [entry], question)
        == asked(done, question) + (if question == entry.question { [entry.guess] } else { [] })
      and (question == entry.question
        or place < starts_at(all, question)
        or place >= starts_at(all, question) + asked(done, question).size)
  } by {
    sifted.asking_joins(done + [entry], rest, entry.question)
    parts_are_apart(all, question, entry.question)
    parts_are_apart(all, entry.question, question)
  }
}
