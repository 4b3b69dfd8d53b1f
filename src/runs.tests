// Runs sample requests on the two halves, and counts their round trips.
import ./compiler
import ./effects { Stores }
import ./interpreter
import ./machine { Run }
import ./need_model { needs_origin }
import ./parser
import ./plan { Plan, Split }
import ./samples { program_with }
import ./syntax { Request, Source }
import ./unsplit

// The halves must do just what the handler does.
fn checked_run(source: Source, split: Split, request: Request, stores: Stores) -> Run {
  whole = unsplit.run(split.plan.steps, request.values, stores)
  run = machine.run(split, request.values, stores, proof_only(whole))
  expect run.effects == interpreter.run(source.handler, request, stores)
  expect run.deliveries.size == 2 * run.round_trips()
  run
}

// Each request sees the writes of those before it.
pub fn runs_of(program: Str) -> List<Run> {
  source = parser.parse(program)
  split = compiler.compile(source)
  var stores = Stores.of(source), runs = List<Run>()
  for request in source.requests {
    run = checked_run(source, split, request, stores)
    stores.commit(run.effects)
    runs.push(run)
  }

  runs
}

pub fn trips_of(program: Str) -> List<Int> { runs_of(program).map(run => run.round_trips()) }

// With this handler, for a page that's cached, one that's at the origin, and one that's nowhere.
pub fn page_trips(body: Str) -> List<Int> { trips_of(program_with(body)) }

// With a plan that the test made. Each request starts from the stores as they're declared.
pub fn trips_by(plan: Plan, source: Source) -> List<Int> {
  split = Split.of(plan, source) else panic("the plan is sound")
  stores = Stores.of(source)
  source.requests.map(request => checked_run(source, split, request, stores).round_trips())
}

// Returns the number of requests that don't need the origin, by the handler's text.
pub fn expect_no_needless_trip(program: Str) -> Int {
  source = parser.parse(program)
  var stores = Stores.of(source), unneeded = 0
  for at, run in runs_of(program) {
    if not needs_origin(source, source.requests[at], stores) {
      expect (program, run.deliveries) == (program, [])
      unneeded += 1
    }

    stores.commit(run.effects)
  }

  unneeded
}

// How often each request of `page_trips` has its body in a message.
pub fn times_body_is_sent(body: Str) -> List<Int> {
  runs_of(program_with(body)).map(run => {
    run.deliveries.sum(
      delivery => delivery.message.values.count(((_, value)) => value == :text("b"))
    )
  })
}
