// Tests of the passes taken together. Those of each rule that a user relies on are in rules/.
import ./parser
import ./random_programs { Shape, random_program }
import ./report
import ./runs { runs_of, trips_by }
import ./samples {
  article, cart_example, login, looping_handler, meeting_branches, replacing_handler, sized_handler,
  upload,
}

test "no message is sent after the response" {
  set_time_limit(120s)
  for run in runs_of(random_program(each(0..1000), Shape { has_lists: each(false, true) })) {
    expect run.deliveries.all(delivery => delivery.effects_before < run.effects.size)
  }
}

// Sizes choose between these two plans, so this tries the second even where it would lose.
test "leeway for calculations changes no request's round trips" {
  set_time_limit(120s)
  seed = each(0..600)
  source = parser.parse(match each(0..5) {
    0 => random_program(seed, Shape { has_lists: seed % 2 == 0 })
    1 => meeting_branches(seed)
    2 => looping_handler(seed)
    3 => replacing_handler(seed)
    else => sized_handler(seed, seed)
  })

  steps = steps_for(source)
  timetable = Timetable.new(steps)
  expect trips_by(plan_with(steps, placement.place(timetable.with_leeway())), source)
    == trips_by(plan_with(steps, placement.place(timetable)), source)
}

test "a program that has lost any one word is split or refused, with no panic" {
  words = each(article, cart_example, login, upload).split_text(" ")
  for lost in 0..words.size {
    source = parser.parse((words[..lost] + words[lost + 1..]).join(" ")) catch _ { continue }
    split = compile(source) catch _ { continue }
    expect report.run_samples(source, split).size == source.requests.size
  }
}
