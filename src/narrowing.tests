import ./effects { Stores }
import ./lowering
import ./machine
import ./messages
import ./parser
import ./placement
import ./plan { Split }
import ./random_programs { random_program }
import ./stage_model { earliest_stages, stages_of_effects }
import ./syntax { Source }
import ./unsplit

test "a calculation moves to the branch that uses it, but a read stays" {
  source = parser.parse(`
    origin store s: int handler(n: int) {
      let unused = -n
      let read = s["a"]
      let inner = n + 1
      let both = n + 2
      let is_positive = n > 0
      if is_positive { respond inner + both, "" }
      respond both, ""
    }
    `)
  depths = narrow(lowering.lower(source)).filter_map(step => "{try step.name} {step.guard.size}")
  expect depths == ["n 0", "read 0", "is_positive 0", "inner 1", "both 0"]
}

test "narrowing changes no effect" {
  source = parser.parse(random_program(each(0..500)))
  steps = lowering.lower(source)
  narrowed = narrow(steps)
  stores = Stores.of(source)
  for request in source.requests {
    expect unsplit.run(narrowed, request.values, stores).effects
      == unsplit.run(steps, request.values, stores).effects
  }
}

// It may do so to keep other requests from the origin, but none of these handlers calls for that.
test "narrowing delays no effect" {
  set_time_limit(120s)
  for seed in 0..2000 {
    source = parser.parse(random_program(seed))
    lowered = lowering.lower(source)
    narrowed = narrow(lowered)
    expect stages_of_effects(narrowed, earliest_stages(source.handler, narrowed))
      == stages_of_effects(lowered, earliest_stages(source.handler, lowered))
  }
}

fn round_trips(source: Source, steps: [Step]) -> List<Int> {
  split = Split.of(messages.plan_messages(steps, placement.place(steps)), source)
    else panic("the plan is sound")
  stores = Stores.of(source)
  var trips = List<Int>()
  for request in source.requests {
    whole = unsplit.run(steps, request.values, stores)
    trips.push(machine.run(split, request.values, stores, proof_only(whole)).round_trips())
  }

  trips
}

// An effect that comes sooner needs its condition sooner. Where branches meet, that can cost
// another request a trip, as it would if the calculation had no mark.
test "widening saves far more round trips than it costs" {
  set_time_limit(120s)
  var saved = 0, lost = 0
  for seed in 0..4000 {
    source = parser.parse(random_program(seed))
    lowered = lowering.lower(source)
    (narrowest, _) = in_order_of_need(with_narrow_guards(lowered))
    widened = narrow(lowered)
    if widened == narrowest { continue }

    before = round_trips(source, narrowest)
    for at, trips in round_trips(source, widened) {
      saved += max(before[at] - trips, 0)
      lost += max(trips - before[at], 0)
    }
  }

  expect saved > 10 * lost
}
