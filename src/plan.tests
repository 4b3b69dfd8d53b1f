import ./parser

fn declarations() -> Source {
  parser.parse(`origin store far: text edge action log(text) handler() {}`)
}

const if_set: Guard = [Test { id: 0, expected: true }]
const if_clear: Guard = [Test { id: 0, expected: false }]

// The plan for `if flag { log(far[key]) }`.
fn sound_plan() -> Plan {
  Plan {
    steps: [
      Step { operation: :input(0), mark: :edge },
      Step { operation: :input(1), mark: :edge },
      Step { guard: if_set, operation: :effect(:read("far"), [:step(1)]), mark: :origin },
      Step { guard: if_set, operation: :effect(:call("log"), [:step(2)]), mark: :edge },
    ],
    places: [
      Place { stage: 0, send: Send { stage: 0, guard: [] } },
      Place { stage: 0, send: Send { stage: 0, guard: if_set } },
      Place { stage: 1, send: Send { stage: 1, guard: if_set } },
      Place { stage: 2 },
    ],
    hand_overs: [[if_set], [[]], []],
  }
}

fn is_refused(damage: fn(edit Plan)) -> Bool {
  var plan = sound_plan()
  damage(edit plan)
  Split.of(plan, declarations()) is none
}

test "a sound plan passes" { expect Split.of(sound_plan(), declarations()) is not none }

test "a value has to arrive before it's used" {
  expect is_refused(plan => plan.places[each(0..3)].send = none)
  expect is_refused(plan => plan.places[1].send = Send { stage: 0, guard: if_clear })
  expect is_refused(plan => plan.places[1].send = Send { stage: 2, guard: [] })
  expect is_refused(plan => plan.places[2].send = Send { stage: 1, guard: [] })
  expect is_refused(plan => plan.hand_overs[0].push([Test { id: 2, expected: true }]))
}

test "a stage with work to do can't be skipped" {
  expect is_refused(plan => plan.hand_overs[each(0, 1)] = [if_clear])
  expect is_refused(plan => plan.places[3].stage = 4)
}

test "marks are kept" {
  expect is_refused(plan => plan.steps[2].mark = :central)
  expect is_refused(plan => plan.places[3].stage = 1)
}

test "a mark that was lost before the plan was made is noticed" {
  var plan = sound_plan()
  plan.steps.push(Step {
    guard: if_set,
    operation: :calculate(:same, [:constant(:nil)]),
    mark: :central,
  })

  plan.steps.push(Step { guard: if_set, operation: :calculate(:upper, [:step(4)]), mark: :central })
  plan.places.extend([Place { stage: 1 }, Place { stage: 1 }])
  expect Split.of(plan, declarations()) is not none

  plan.steps[5].mark = none
  plan.places[5].send = Send { stage: 1, guard: if_set }
  expect plan.is_sound() and Split.of(plan, declarations()) is none
}

test "no message depends on a central-only condition" {
  var plan = sound_plan()
  plan.steps.push(Step { guard: if_set, operation: :calculate(:same, [:step(2)]), mark: :central })
  plan.places.push(Place { stage: 1 })
  expect plan.is_sound()

  guard = if_set + [Test { id: 4, expected: true }]
  if each(true, false) {
    plan.hand_overs[1].push(guard)
  } else {
    plan.steps[3].operation = :effect(:call("log"), [])
    plan.places[2].send = Send { stage: 1, guard }
  }

  expect not plan.is_sound()
}

test "an effect may overtake another only if no request has both" {
  guard = each<Guard>([], if_set, if_clear)
  var plan = sound_plan()
  plan.steps.push(Step { guard, operation: :effect(:call("log"), []), mark: :edge })
  plan.places.push(Place { stage: 0 })
  expect plan.is_sound() == (guard == if_clear)
}

test "an effect may be written below a response only if no request has both" {
  guard = each<Guard>([], if_set, if_clear)
  var plan = sound_plan()
  plan.steps[3].operation = :effect(:respond, [:step(2)])
  plan.steps.push(Step { guard, operation: :effect(:call("log"), []), mark: :edge })
  plan.places.push(Place { stage: 2 })
  expect plan.is_sound() == (guard == if_clear)
}
