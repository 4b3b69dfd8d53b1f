import ./parser

fn declarations() -> Source {
  parser.parse(`origin store far: text edge action log(text) handler() {}`)
}

const if_set: Guard = [Test { id: 0, expected: true }]
const if_clear: Guard = [Test { id: 0, expected: false }]

// The plan for `if flag { log(far[key]) }`.
fn sound_plan() -> Plan {
  Plan {
    steps: [
      Step { operation: :input(0), mark: :edge },
      Step { operation: :input(1), mark: :edge },
      Step { guard: if_set, operation: :effect(:read("far"), [:step(1)]), mark: :origin },
      Step { guard: if_set, operation: :effect(:call("log"), [:step(2)]), mark: :edge },
    ],
    places: [
      Place { stage: 0, send: Send { stage: 0, guard: [] } },
      Place { stage: 0, send: Send { stage: 0, guard: if_set } },
      Place { stage: 1, send: Send { stage: 1, guard: if_set } },
      Place { stage: 2 },
    ],
    hand_overs: [[if_set], [[]], []],
  }
}

fn is_refused(damage: fn(edit Plan)) -> Bool {
  var plan = sound_plan()
  damage(edit plan)
  Split.of(plan, declarations()) is none
}

test "a sound plan passes" { expect Split.of(sound_plan(), declarations()) is not none }

test "a value has to arrive before it's used" {
  expect is_refused(plan => plan.places[each(0..3)].send = none)
  expect is_refused(plan => plan.places[1].send = Send { stage: 0, guard: if_clear })
  expect is_refused(plan => plan.places[1].send = Send { stage: 2, guard: [] })
  expect is_refused(plan => plan.places[2].send = Send { stage: 1, guard: [] })
  expect is_refused(plan => plan.hand_overs[0].push([Test { id: 2, expected: true }]))
}

test "a value may be used under any guard that has the tests of its own" {
  var plan = sound_plan()
  other = Test { id: 1, expected: true }
  plan.steps[3].guard = [other] + if_set
  expect plan.is_sound()

  plan.steps[3].guard = [other] + if_clear
  expect not plan.is_sound()
}

test "a stage with work to do can't be skipped" {
  expect is_refused(plan => plan.hand_overs[each(0, 1)] = [if_clear])
  expect is_refused(plan => plan.places[3].stage = 4)
}

test "marks are kept" {
  expect is_refused(plan => plan.steps[2].mark = :central)
  expect is_refused(plan => plan.places[3].stage = 1)
}

test "a mark that was lost before the plan was made is noticed" {
  var plan = sound_plan()
  plan.steps.push(Step {
    guard: if_set,
    operation: :calculate(:same, [:constant(:nil)]),
    mark: :central,
  })

  plan.steps.push(Step { guard: if_set, operation: :calculate(:upper, [:step(4)]), mark: :central })
  plan.places.extend([Place { stage: 1 }, Place { stage: 1 }])
  expect Split.of(plan, declarations()) is not none

  plan.steps[5].mark = none
  plan.places[5].send = Send { stage: 1, guard: if_set }
  expect plan.is_sound() and Split.of(plan, declarations()) is none
}

test "no message depends on a central-only condition" {
  var plan = sound_plan()
  plan.steps.push(Step { guard: if_set, operation: :calculate(:same, [:step(2)]), mark: :central })
  plan.places.push(Place { stage: 1 })
  expect plan.is_sound()

  guard = if_set + [Test { id: 4, expected: true }]
  if each(true, false) {
    plan.hand_overs[1].push(guard)
  } else {
    plan.steps[3].operation = :effect(:call("log"), [])
    plan.places[2].send = Send { stage: 1, guard }
  }

  expect not plan.is_sound()
}

test "an effect may overtake another only if no request has both" {
  guard = each<Guard>([], if_set, if_clear)
  var plan = sound_plan()
  plan.steps.push(Step { guard, operation: :effect(:call("log"), []), mark: :edge })
  plan.places.push(Place { stage: 0 })
  expect plan.is_sound() == (guard == if_clear)
}

test "an effect may be written below a response only if no request has both" {
  guard = each<Guard>([], if_set, if_clear)
  var plan = sound_plan()
  plan.steps[3].operation = :effect(:respond, [:step(2)])
  plan.steps.push(Step { guard, operation: :effect(:call("log"), []), mark: :edge })
  plan.places.push(Place { stage: 2 })
  expect plan.is_sound() == (guard == if_clear)
}

// The plan for `var page = key`, `if flag { page = far[key] }` and `log(page)`. The origin merges
// the two pages, and the edge does if the flag is clear.
fn plan_with_copy() -> Plan {
  var plan = sound_plan()
  arms = (Arm { guard: if_set, value: :step(2) }, Arm { guard: if_clear, value: :step(1) })
  plan.steps.insert(3, Step { operation: :merge(arms.0, arms.1) })
  plan.steps[4] = Step { operation: :effect(:call("log"), [:step(3)]), mark: :edge }
  plan.places[1].send = Send { stage: 0, guard: [], is_brief: true }
  plan.places[2].send = none
  plan.places.insert(3, Place { stage: 1, send: Send { stage: 1, guard: [] }, copy_at_edge: :kept })
  plan
}

test "the edge may only stand in for a calculation that it can do" {
  var plan = plan_with_copy()
  expect plan.is_sound()

  match each(0..4) {
    0 => plan.places[3].copy_at_edge = none
    1 => plan.places[2].copy_at_edge = :kept
    2 => plan.steps[3].mark = :origin
    else => plan.hand_overs[0] = []
  }

  expect not plan.is_sound()
}

test "a later stage at the origin can't use what the edge may have kept or held back" {
  var plan = plan_with_copy()
  used = each<Id>(1, 3)
  plan.steps.push(Step { operation: :effect(:read("far"), [:step(used)]), mark: :origin })
  plan.places.push(Place { stage: 3 })
  plan.hand_overs = [[if_set], [[]], [[]], [[]], []]
  expect not plan.is_sound()

  plan.places[1].send = Send { stage: 0, guard: [] }
  plan.places[3].copy_at_edge = :passed_on
  expect plan.is_sound()
}

// A loop's flag for two responses, and that of an `if` around it. The effect is below them all.
test "an effect may follow a loop's responses only if its flag takes in each of them" {
  (yes, no) = (Operand.constant(:bool(true)), Operand.constant(:bool(false)))
  flag_test = Test { id: 3, expected: true }
  var steps = sound_plan().steps[..2] + [
    Step { operation: :merge(Arm { guard: if_set, value: yes }, Arm { guard: [], value: no }) },
    Step {
      operation: :merge(Arm { guard: if_clear, value: yes }, Arm { guard: [], value: :step(2) }),
    },
    Step {
      operation: :merge(Arm { guard: [flag_test], value: yes }, Arm { guard: [], value: no }),
    },
  ]

  later = [Test { id: each<Id>(3, 4), expected: false }]
  expect excludes(steps, if_set, later) and excludes(steps, if_clear, later)
  expect not excludes(steps, [], later) and not excludes(steps, if_set, [flag_test])

  steps[3].operation = :merge(Arm { guard: if_clear, value: yes }, Arm { guard: [], value: no })
  expect not excludes(steps, if_set, later)
}
