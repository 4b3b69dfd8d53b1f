// Which values a step may use: earlier ones, which are sure to have been computed if it runs.
import ./plan { Plan }
import ./steps { Arm, Id, Operand, Step, Test }

pub fn is_in_order(steps: [Step]) -> Bool {
  every id in 0..steps.size { uses_only_before(steps[id], id) }
}

pub fn uses_only_before(step: Step, end: Id) -> Bool {
  tests_only_before(step.guard, end) and match step.operation {
    :input(_) => true
    :calculate(_, operands) | :effect(_, operands) =>
      operands.all(operand => is_before(operand, end))
    :merge(first, second) => is_arm_before(first, end) and is_arm_before(second, end)
  }
}

pub fn tests_only_before(guard: [Test], end: Id) -> Bool { guard.all(test => test.id < end) }

fn is_before(operand: Operand, end: Id) -> Bool {
  if operand is :step(id) { id < end } else { true }
}

fn is_arm_before(arm: Arm, end: Id) -> Bool {
  tests_only_before(arm.guard, end) and is_before(arm.value, end)
}

// A value is only used under a guard that begins with its own. A sound plan's steps are like this.
pub spec fn is_well_scoped(steps: [Step]) -> Bool {
  every step in steps { is_scoped_step(steps, step) }
}

pub spec fn is_scoped_step(steps: [Step], step: Step) -> Bool {
  is_scoped_guard(steps, step.guard) and match step.operation {
    :input(_) => true
    :calculate(_, operands) | :effect(_, operands) => every operand in operands {
      is_in_scope(steps, step.guard, operand)
    }
    :merge(first, second) => is_scoped_arm(steps, first) and is_scoped_arm(steps, second)
  }
}

pub spec fn is_scoped_guard(steps: [Step], guard: [Test]) -> Bool {
  every at, test in guard { is_in_scope(steps, guard[..at], :step(test.id)) }
}

spec fn is_scoped_arm(steps: [Step], arm: Arm) -> Bool {
  is_scoped_guard(steps, arm.guard) and is_in_scope(steps, arm.guard, arm.value)
}

spec fn is_in_scope(steps: [Step], guard: [Test], operand: Operand) -> Bool {
  if operand is :step(id) { id < steps.size and steps[id].guard.is_prefix_of(guard) } else { true }
}

pub proof fn sound_plan_is_well_scoped(plan: Plan) {
  require plan.is_sound()
  claim is_well_scoped(plan.steps)
}
