import ./effects { Stores }
import ./lowering
import ./parser
import ./random_programs { random_program }
import ./unsplit

test "a calculation moves to the branch that uses it, but a read stays" {
  source = parser.parse(`
    origin store s: int handler(n: int) {
      let unused = -n
      let read = s["a"]
      let inner = n + 1
      let both = n + 2
      let is_positive = n > 0
      if is_positive { respond inner + both, "" }
      respond both, ""
    }
    `)
  depths = narrow(lowering.lower(source)).filter_map(step => "{try step.name} {step.guard.size}")
  expect depths == ["n 0", "read 0", "is_positive 0", "inner 1", "both 0"]
}

test "narrowing changes no effect" {
  source = parser.parse(random_program(each(0..500)))
  steps = lowering.lower(source)
  narrowed = narrow(steps)
  stores = Stores.of(source)
  for request in source.requests {
    expect unsplit.run(narrowed, request.values, stores).effects
      == unsplit.run(steps, request.values, stores).effects
  }
}
