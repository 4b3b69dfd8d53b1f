import ./compiler { plan_for }
import ./effects { Stores }
import ./lowering
import ./parser
import ./plan { Split, Stage }
import ./random_programs { random_program }
import ./runs { trips_by }
import ./samples { program_with }
import ./stage_model { earliest_stages, is_on_the_way, stages_of_effects }
import ./unsplit

test "a calculation moves to the branch that uses it, but a read stays" {
  source = parser.parse(`
    origin store s: int handler(n: int) {
      let unused = -n
      let read = s["a"]
      let inner = n + 1
      let both = n + 2
      let is_positive = n > 0
      if is_positive { respond inner + both, "" }
      respond both, ""
    }
    `)
  depths = narrow(lowering.lower(source)).filter_map(step => "{try step.name} {step.guard.size}")
  expect depths == ["n 0", "read 0", "is_positive 0", "inner 1", "both 0"]
}

test "narrowing changes no effect" {
  source = parser.parse(random_program(each(0..500)))
  steps = lowering.lower(source)
  narrowed = narrow(steps)
  stores = Stores.of(source)
  for request in source.requests {
    expect unsplit.run(narrowed, request.values, stores).effects
      == unsplit.run(steps, request.values, stores).effects
  }
}

// For each effect, whether it waits for a marked calculation whose earliest stage is out of its
// way.
fn waits_for_detour(steps: [Step], stages: [Stage]) -> List<Bool> {
  effect_stages = stages_of_effects(steps, stages)
  var waits = List<Bool>(), of_effects = List<Bool>()
  for id, step in steps {
    var does_wait = step.follows.any(earlier => waits[earlier])
      or (step.mark is not none and not is_on_the_way(steps, effect_stages, step, stages[id]))
    step.each_use((used, _) => if waits[used] { does_wait = true })
    waits.push(does_wait)
    if step.is_effect() { of_effects.push(does_wait) }
  }

  of_effects
}

test "narrowing delays no effect, except to keep requests from going out of their way" {
  set_time_limit(120s)
  for seed in 0..2000 {
    source = parser.parse(random_program(seed))
    lowered = lowering.lower(source)
    narrowed = narrow(lowered)
    earliest = earliest_stages(source.handler, lowered)
    before = stages_of_effects(lowered, earliest)
    after = stages_of_effects(narrowed, earliest_stages(source.handler, narrowed))
    expect after.size == before.size
    for at, may_be_later in waits_for_detour(lowered, earliest) {
      expect after[at] == before[at] or (may_be_later and after[at] > before[at])
    }
  }
}

// Had x run in the audit's stage, a hit would have made a second trip for it.
test "a marked calculation waits for its condition, if only some requests visit a sooner stage" {
  source = parser.parse(program_with(`
    edge let page = upper(pages[path])
    origin let x = lower(page)
    if path == "/none" { log(page) audit(path) }
    if cache[path] != nil { respond 200, "hit" }
    respond 200, x
    `))
  expect trips_by(plan_for(narrow(lowering.lower(source))), source) == [1, 2, 3]
}

// An effect that comes sooner needs its condition sooner. Where branches meet, that can cost
// another request a trip, as it would if the calculation had no mark.
test "widening saves far more round trips than it costs" {
  set_time_limit(120s)
  var saved = 0, lost = 0
  for seed in 0..4000 {
    source = parser.parse(random_program(seed))
    lowered = lowering.lower(source)
    (narrowest, _) = in_order_of_need(with_narrow_guards(lowered))
    widened = narrow(lowered)
    if widened == narrowest { continue }

    before = trips_by(plan_for(narrowest), source)
    for at, trips in trips_by(plan_for(widened), source) {
      saved += max(before[at] - trips, 0)
      lost += max(trips - before[at], 0)
    }
  }

  expect saved > 10 * lost
}
