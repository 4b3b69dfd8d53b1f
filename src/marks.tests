import ./effects { Effect, Stores }
import ./interpreter
import ./lowering
import ./parser
import ./random_programs { Shape, random_program }
import ./samples { program_with, steps_of }
import ./unsplit

// Whether the check passes the handler's steps, and refuses them once the last x is damaged.
fn notices(body: Str, damage: fn(edit Step)) -> Bool {
  program = program_with("{body} respond 200, \"\"")
  var steps = steps_of(program)
  expect are_sound(steps, parser.parse(program))

  id = steps.find_last_where(step => step.name == "x") else panic("there's no x")
  damage(edit steps[id])
  not are_sound(steps, parser.parse(program))
}

test "a lost mark is noticed, however the value depends on a central-only one" {
  body = each(
    "let x = keys[path] audit(x)",
    "let x = upper(keys[path]) audit(x)",
    "let x = hash(keys[path]) audit(x)",
    "let x = pages[keys[path]] audit(x)",
    `if keys[path] == "" { let x = pages[path] audit(x) }`,
    `var x = "" if path == "" { x = keys[path] } audit(x)`,
    `var x = keys[path] if path == "" { x = "" } audit(x)`,
    `var x = "no" if keys[path] == "" { x = "yes" } audit(x)`,
  )
  expect notices(body, step => step.mark = each<Mark?>(none, :origin, :edge))
}

test "only what can be released passes as that, at the origin and under public conditions" {
  release = "let x = release(hash(keys[path])) log(x)"
  expect notices(release, step => step.is_released = false)
  expect notices(release, step => step.mark = each<Mark?>(none, :edge))

  body = each(
    "let x = upper(keys[path]) audit(x)",
    "let x = mask(keys[path]) audit(x)",
    "let x = pages[keys[path]] audit(x)",
    `if keys[path] == "" { let x = hash(path) audit(x) }`,
  )
  expect notices(body, step => (step.mark, step.is_released) = (:origin, true))
}

test "an effect is where its store or action was declared" {
  expect notices("let x = cache[path]", step => step.mark = each<Mark?>(none, :origin, :central))
  expect notices("let x = pages[path]", step => step.mark = each<Mark?>(none, :edge))

  target = each<Target>(:write("pages"), :write("cache"), :call("log"), :respond, :read("unknown"))
  expect notices("let x = keys[path]", step => step.operation = :effect(target, []))
}

test "in a random handler, no one step can lose its central-only mark unnoticed" {
  set_time_limit(120s)

  // With no marked variables, every such mark follows from a declaration or from another step's.
  program = random_program(each(0..200), Shape { has_marks: false })
  source = parser.parse(program)
  var steps = lowering.lower(source)
  for id in 0..steps.size {
    if not steps[id].is_central() { continue }
    steps[id].mark = :origin
    expect not are_sound(steps, source)
    steps[id].mark = :central
  }
}

test "only what the handler releases is released" {
  set_time_limit(120s)
  program = random_program(each(0..200), Shape { has_releases: each(true, false) })
  steps = lowering.lower(parser.parse(program))
  expect steps.count(step => step.is_released) <= program.count("release(")
}

// The proof about secrets lets off whatever the steps release, so that has to be no more than the
// text does. The interpreter runs a copy of the handler in which each release shows up as a read.
test "a request only releases values whose `release` the handler's text gets to" {
  set_time_limit(120s)
  seed = each(0..1500)
  source = parser.parse(random_program(seed))
  noting = parser.parse(random_program(seed, Shape { notes_releases: true })).handler
  steps = steps_of(random_program(seed))
  stores = Stores.of(source)
  for request in source.requests {
    var allowed = interpreter.run(noting, request, stores)
    values = unsplit.run(steps, request.values, stores).values
    for id, step in steps {
      has_run = step.guard.all(test => values[test.id].is_true() == test.expected)
      if not (step.is_released and has_run) { continue }

      note = Effect { target: :read("released"), values: [values[id]] }
      expect allowed.has(note)
      if allowed.find(note) is some(at) { _ = allowed.swap_remove(at) }
    }
  }
}
