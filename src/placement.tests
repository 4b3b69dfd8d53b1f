import random
import ./hoisting
import ./parser
import ./random_programs { Shape, random_program }
import ./samples { program_with, steps_of }
import ./stage_model { earliest_stages, is_on_the_way, stages_of_effects }
import ./steps { Step }

fn stages_for(steps: [Step], cut_limit: Int = max_cuts) -> List<Stage> {
  place(Timetable.new(steps), cut_limit).stages
}

fn stage_of_x(body: Str) -> Stage {
  steps = steps_of(program_with(body))
  stages_for(steps)[steps.find_where(step => step.name == "x") else panic("there's no x")]
}

test "a calculation goes to its large values" {
  expect stage_of_x(`let x = hash(body) audit(x) respond 200, ""`) == 0
  expect stage_of_x(`let x = hash(pages[path]) respond 200, x`) == 1
  expect stage_of_x(`let x = body ++ body audit(x) respond 200, ""`) == 1
  expect stage_of_x(`let x ~9kb = upper(pages[path]) respond 200, x`) == 2
  expect stage_of_x(`let x ~1kb = upper(pages[path]) respond 200, x`) == 1
}

test "a second name for a value counts by its own size" {
  start = `let tag ~10 = body let x = hash(`
  expect stage_of_x(start + `tag) audit(x) respond 200, ""`) == 1
  expect stage_of_x(start + `body) audit(x ++ tag) respond 200, ""`) == 0
}

test "a calculation goes to its large values even if another's estimate is far larger" {
  expect stage_of_x(`
    var all = path
    for id in split(path, ",") max 60 { all = before(all, id) ++ after(all, id) }
    audit(all)
    let x = first(pages[path], 14)
    respond 200, x ++ all
    `)
    == 1
}

test "a value that two steps use is paid for once" {
  expect stage_of_x(
    `let page = pages[path] let x ~3kb = upper(page) let y ~3kb = lower(page) log(x) respond 200, y`
  ) == 2
}

test "bytes are never saved at the price of a round trip" {
  expect stage_of_x(`let x = hash(pages[path] ++ body) audit(x) respond 200, ""`) == 1
}

// A slow model: tries every stage for every step, and returns the fewest bytes, if any way fits.
fn fewest_bytes(steps: [Step], stage_count: Int, edit stages: List<Stage>) -> Int? {
  step = steps.get(stages.size) else return bytes_sent(steps, stages)
  var ready = 0
  step.each_use((id, _) => ready = max(ready, stages[id]))
  for id, stage in stages {
    if step.is_effect() and steps[id].is_effect() { ready = max(ready, stage) }
  }

  // A later stage at the same site costs the same, and only leaves less room.
  var costs = List<Int>()
  for stage in ready..min(ready + 2, stage_count) {
    if not step.may_run_at(site_of(stage)) { continue }
    stages.push(stage)
    if fewest_bytes(steps, stage_count, edit stages) is some(cost) { costs.push(cost) }
    _ = stages.pop()
  }

  costs.min()
}

fn sent_values(steps: [Step], stages: [Stage]) -> Set<Id> {
  var sent = Set<Id>()
  for user, step in steps {
    step.each_use((id, _) => if stages[id] % 2 != stages[user] % 2 { sent.add(id) })
  }

  sent
}

// A value that has a smaller size under another name counts once for each.
fn bytes_sent(steps: [Step], stages: [Stage]) -> Int {
  var sent = Set<(Id, Size)>()
  for user, step in steps {
    step.each_use((id, _) => if stages[id] % 2 != stages[user] % 2 {
      sent.add((id, min(steps[id].size, step.size_of(id, steps))))
    })
  }

  sent.keys().sum(((_, size)) => size + 6)
}

// A handler with no branches, whose ten calculations are tangled up with its effects.
fn tangle(seed: Int) -> List<Step> {
  var rng = random.new(seed), names: List<Text> = ["path"], body = ""
  for number in 0..16 {
    recent = names.last_items(4)
    (left, right) = (recent[rng.below(recent.size)], recent[rng.below(recent.size)])
    value = match rng.below(8) {
      0 | 1 => "pages[{left}]"
      2 => "cache[{left}]"
      else => "{left} ++ {right}"
    }

    body.add("let v{number} ~{1 << rng.below(13)} = {value}\n")
    names.push("v{number}")
  }

  steps_of(program_with("{body}respond 200, v15"))
}

fn expect_best(steps: [Step]) {
  stages = stages_for(steps)
  stage_count = stages[steps.size - 1] + 1
  var tried = List<Stage>()
  expect fewest_bytes(steps, stage_count - 1, edit tried) is none
  expect fewest_bytes(steps, stage_count, edit tried) == bytes_sent(steps, stages)
}

test "no placement has fewer stages, or as few and fewer bytes" {
  set_time_limit(120s)
  for seed in 0..5000 { expect_best(tangle(seed)) }
}

test "with marked calculations, no placement has fewer stages, or as few and fewer bytes" {
  set_time_limit(120s)
  expect_best(steps_of(random_program(each(0..1000), Shape { statements: 7, has_branches: false })))
}

test "a search that's cut short has the same stages, and may send more" {
  steps = tangle(1457)
  hurried = stages_for(steps, cut_limit: 0)
  expect hurried.max() == stages_for(steps).max()
  expect bytes_sent(steps, hurried) == 1052 and bytes_sent(steps, stages_for(steps)) == 54
}

// ## Handlers with branches

test "with branches, each effect has its earliest stage, and nothing comes after the last" {
  set_time_limit(120s)
  program = random_program(each(0..500), Shape { statements: each(7, 30) })
  steps = steps_of(program)
  stages = stages_for(steps, cut_limit: each(0, max_cuts))
  earliest = stages_of_effects(steps, earliest_stages(parser.parse(program).handler, steps))
  expect stages_of_effects(steps, stages) == earliest
  expect stages.max() == earliest.max()
}

// The stages that the slow model may give each step. It takes no request out of its way.
fn stages_on_the_way(program: Str, steps: [Step]) -> List<List<Stage>> {
  effect_stages = stages_of_effects(steps, earliest_stages(parser.parse(program).handler, steps))
  var open = List<List<Stage>>(), effects = 0
  for step in steps {
    var stages = List<Stage>()
    for stage in 0..=(effect_stages.max() else 0) {
      is_open = match step.operation {
        :input(_) => stage == 0
        :effect(_, _) => stage == effect_stages[effects]
        else => step.may_run_at(site_of(stage)) and is_on_the_way(steps, effect_stages, step, stage)
      }

      if is_open { stages.push(stage) }
    }

    if step.is_effect() { effects += 1 }
    open.push(stages)
  }

  open
}

// Tries each step at each site, in the first open stage there, and returns the fewest bytes. With
// `is_eager`, an unmarked calculation only waits for its arguments.
fn fewest_bytes_in(
  steps: [Step],
  open: [List<Stage>],
  is_eager: Bool,
  edit stages: List<Stage>,
) -> Int? {
  step = steps.get(stages.size) else return bytes_sent(steps, stages)
  var ready = 0, costs = List<Int>()
  step.each_use((id, _) => ready = max(ready, stages[id]))
  if is_eager and step.mark is none and step.operation is :calculate(_, _) {
    ready = step.arguments().map(id => stages[id]).max() else 0
  }

  for site in Site.all {
    stage = open[stages.size].first_where(at => at >= ready and site_of(at) == site) else continue
    stages.push(stage)
    if fewest_bytes_in(steps, open, is_eager, edit stages) is some(cost) { costs.push(cost) }
    _ = stages.pop()
  }

  costs.min()
}

test "with branches, no placement that's on each request's way sends fewer bytes than the search's" {
  set_time_limit(120s)
  is_eager = each(false, true)
  var compared = 0, ties = 0
  for seed in 0..2000 {
    program = random_program(seed, Shape { statements: 6 })
    steps = steps_of(program)
    open = stages_on_the_way(program, steps)
    if steps.all(step => step.guard.is_empty()) or open.count(stages => stages.size > 1) > 14 {
      continue
    }

    var tried = List<Stage>()
    fewest = fewest_bytes_in(steps, open, is_eager, edit tried) else continue
    timetable = if is_eager { Timetable.new(steps).with_leeway() } else { Timetable.new(steps) }
    best = Search.run(timetable.windows, max_cuts).best
    found = bytes_sent(hoisting.hoist(steps, best), best)
    expect found <= fewest
    compared += 1
    if found == fewest { ties += 1 }
  }

  // The compiler knows of a few more stages that are on the way, so it's sometimes cheaper.
  expect compared > 400 and ties > compared * 9 / 10
}

test "moving conditions sooner adds only bools and ints to what's sent" {
  set_time_limit(120s)
  steps = steps_of(random_program(each(0..1000), Shape { has_lists: each(false, true) }))
  for timetable in [Timetable.new(steps), Timetable.new(steps).with_leeway()] {
    searched = Search.run(timetable.windows, max_cuts).best
    adjusted = timing.adjust(timetable.windows, searched)
    for id in sent_values(steps, adjusted).difference(sent_values(steps, searched)) {
      expect steps[id].holds is not (:text | :list)
    }
  }
}
