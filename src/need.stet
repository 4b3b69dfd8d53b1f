// Which requests need the origin. A request is given here by the values of its steps.
import ./plan { Plan, site_of }
import ./scoping { is_in_order }
import ./steps { Arm, Guard, Id, Operand, Step, Test, is_covered, is_inside, passes, simplified }
import ./traffic { has_responded_by }
import ./unsplit { holds, value_in }
import ./values { Value }

// The request has an effect at the origin, or one of its effects, or a condition that it tests on
// the way to one, is calculated from a step that's tied to the origin.
pub spec fn needs_origin(steps: [Step], values: [Value]) -> Bool {
  any id in 0..steps.size {
    is_far_effect(steps[id], values, near_values(steps, values, id))
  }
}

pub spec fn is_far_effect(step: Step, values: [Value], near: [Value?]) -> Bool {
  step.is_effect()
    and not (has_conditions(step.guard, values, near)
      and (not holds(step.guard, values) or is_near(step, values, near)))
}

// The values of the steps before `next`, with none for each that's skipped or needs the origin.
pub spec fn near_values(steps: [Step], values: [Value], next: Id) -> [Value?] {
  claim result.size == next and agree(result, values)

  if next == 0 { return [] }
  id: Id = next - 1
  before = near_values(steps, values, id)
  is_found = steps.get(id) is some(step) and is_near(step, values, before)
  before + [if is_found { values.get(id) } else { none }]
}

// The step runs, isn't tied to the origin, and only uses these values in this request.
pub spec fn is_near(step: Step, values: [Value], near: [Value?]) -> Bool {
  not step.is_tied_to_origin()
    and holds(step.guard, values)
    and has_conditions(step.guard, values, near)
    and match step.operation {
      :input(_) => true
      :calculate(function, operands) => has_operands(operands, near)
        or (operands.size == 2
          and has_operand(operands[0], near)
          and function.is_settled_by(value_in(operands[0], values)))
      :effect(_, operands) => has_operands(operands, near)
      :merge(first, second) => has_arm(first, values, near)
        and (holds(first.guard, values) or has_arm(second, values, near))
    }
}

pub spec fn agree(known: [Value?], values: [Value]) -> Bool {
  every id, held in known {
    if held is some(value) { id < values.size and value == values[id] }
  }
}

pub spec fn has(known: [Value?], id: Int) -> Bool { 0 <= id < known.size and known[id] is not none }

// A request tests a guard's conditions as far as the first that fails.
pub spec fn has_conditions(guard: [Test], values: [Value], known: [Value?]) -> Bool {
  every at, test in guard {
    if holds(guard[..at], values) { has(known, test.id) }
  }
}

pub spec fn has_operand(operand: Operand, known: [Value?]) -> Bool {
  if operand is :step(id) { has(known, id) } else { true }
}

pub spec fn has_operands(operands: [Operand], known: [Value?]) -> Bool {
  every operand in operands { has_operand(operand, known) }
}

pub spec fn has_arm(arm: Arm, values: [Value], known: [Value?]) -> Bool {
  has_conditions(arm.guard, values, known)
    and if holds(arm.guard, values) { has_operand(arm.value, known) }
}

// ## Plans whose stages keep every other request at the edge

pub spec fn only_hands_over_for_need(plan: Plan) -> Bool {
  every values: List<Value>, stage: Int {
    if values.size == plan.steps.size
        and 0 <= stage < plan.hand_overs.size
        and stage % 2 == 0
        and (any guard in plan.hand_overs[stage] { holds(guard, values) }) {
      is_settled(plan, values)
    }
  }
}

// The request needs the origin, or has ended before any hand-over.
spec fn is_settled(plan: Plan, values: [Value]) -> Bool {
  needs_origin(plan.steps, values) or has_responded_by(plan, values, 0)
}

// Whether that's plain from the guards.
pub fn wastes_no_trip(plan: Plan) -> Bool {
  proved require plan.places.size == plan.steps.size
  claim if result { only_hands_over_for_need(plan) }

  if not is_in_order(plan.steps) { return false }

  guards = settling_guards(plan)
  spec settling = guards
  blocks = simplified(guards)
  prove every block in blocks { settles(plan, block) } by { cover_settles(plan, block, settling) }
  every stage in 0..plan.hand_overs.size {
    site_of(stage) == :origin
      or plan.hand_overs[stage].all(guard => blocks.any(block => is_inside(guard, block)))
  }
}

fn settling_guards(plan: Plan) -> List<Guard> {
  proved require plan.places.size == plan.steps.size and is_in_order(plan.steps)
  claim are_settling(plan, result)

  var guards = List<Guard>(), is_far = List<Bool>()
  for id, step in plan.steps {
    invariant is_far.size == id and are_settling(plan, guards)
    invariant every values: List<Value> { are_far(is_far, near_values(plan.steps, values, id)) }

    if far_guard(step, is_far) is some(guard) {
      guards.push(guard)
    } else if step.is_response() and plan.places[id].stage == 0 {
      guards.push(step.guard)
    }

    is_far.push(is_always_far(step, is_far))
  }

  guards
}

spec fn are_settling(plan: Plan, guards: [Guard]) -> Bool {
  every guard in guards {
    (every test in guard { test.id < plan.steps.size }) and settles(plan, guard)
  }
}

spec fn settles(plan: Plan, guard: [Test]) -> Bool {
  every values: List<Value> {
    if values.size == plan.steps.size and holds(guard, values) { is_settled(plan, values) }
  }
}

proof fn cover_settles(plan: Plan, block: [Test], guards: [Guard]) {
  require are_settling(plan, guards), is_covered(block, guards)
  claim settles(plan, block)

  prove every values: List<Value> {
    if values.size == plan.steps.size and holds(block, values) { is_settled(plan, values) }
  } by {
    spec truth = values.map(value => value.is_true())
    prove passes(block, truth)
    prove every guard in guards {
      if passes(guard, truth) { holds(guard, values) }
    }
  }
}

spec fn are_far(is_far: [Bool], near: [Value?]) -> Bool {
  every id, flag in is_far { not (flag and has(near, id)) }
}

// A guard under which this step is an effect that needs the origin.
fn far_guard(step: Step, is_far: [Bool]) -> Guard? {
  claim if result is some(guard) {
    guard.is_prefix_of(step.guard) and every values: List<Value>, near: List<Value?> {
      if are_far(is_far, near) and holds(guard, values) { is_far_effect(step, values, near) }
    }
  }

  if not step.is_effect() { return none }
  if step.guard.find_where(test => is_far[test.id]) is some(at) { return step.guard[..at] }
  if is_always_far(step, is_far) { step.guard } else { none }
}

// Whether no request has this step without the origin, given the same of the earlier steps.
fn is_always_far(step: Step, is_far: [Bool]) -> Bool {
  claim every values: List<Value>, near: List<Value?> {
    if result and are_far(is_far, near) { not is_near(step, values, near) }
  }

  step.is_tied_to_origin() or step.guard.any(test => is_far[test.id]) or match step.operation {
    :input(_) => false
    :merge(first, _) => first.guard.get(step.guard.size) is some(test)
      and is_far[test.id]
      and is_inside(first.guard, step.guard)
    :calculate(:either | :both | :or_else, [left, _]) => is_far_operand(left, is_far)
    :calculate(_, operands) | :effect(_, operands) =>
      operands.any(operand => is_far_operand(operand, is_far))
  }
}

fn is_far_operand(operand: Operand, is_far: [Bool]) -> Bool { operand is :step(id) and is_far[id] }
