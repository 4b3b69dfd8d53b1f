// Which values a step may use: earlier ones, which are sure to have been computed if it runs.
import ./steps { Arm, Id, Operand, Step, Test, is_inside, shared_size }

pub fn is_in_order(steps: [Step]) -> Bool {
  every id in 0..steps.size { uses_only_before(steps[id], id) }
}

pub fn uses_only_before(step: Step, end: Id) -> Bool {
  tests_only_before(step.guard, end) and match step.operation {
    :input(_) => true
    :calculate(_, operands) | :effect(_, operands) =>
      operands.all(operand => is_before(operand, end))
    :merge(first, second) => is_arm_before(first, end) and is_arm_before(second, end)
  }
}

pub fn tests_only_before(guard: [Test], end: Id) -> Bool { guard.all(test => test.id < end) }

fn is_before(operand: Operand, end: Id) -> Bool {
  if operand is :step(id) { id < end } else { true }
}

fn is_arm_before(arm: Arm, end: Id) -> Bool {
  tests_only_before(arm.guard, end) and is_before(arm.value, end)
}

// A value is only used under a guard that begins with its own.
pub spec fn is_well_scoped(steps: [Step]) -> Bool {
  every step in steps { is_scoped_step(steps, step) }
}

pub spec fn is_scoped_step(steps: [Step], step: Step) -> Bool {
  is_scoped_guard(steps, step.guard) and match step.operation {
    :input(_) => true
    :calculate(_, operands) | :effect(_, operands) => every operand in operands {
      is_in_scope(steps, step.guard, operand)
    }
    :merge(first, second) => is_scoped_arm(steps, first) and is_scoped_arm(steps, second)
  }
}

pub spec fn is_scoped_guard(steps: [Step], guard: [Test]) -> Bool {
  every at, test in guard { is_in_scope(steps, guard[..at], :step(test.id)) }
}

spec fn is_scoped_arm(steps: [Step], arm: Arm) -> Bool {
  is_scoped_guard(steps, arm.guard) and is_in_scope(steps, arm.guard, arm.value)
}

fn is_in_scope(steps: [Step], guard: [Test], operand: Operand) -> Bool {
  if operand is :step(id) { id < steps.size and is_inside(guard, steps[id].guard) } else { true }
}

pub fn check_scopes(steps: [Step]) -> Bool {
  claim if result { is_well_scoped(steps) }

  for id, step in steps {
    if not check_guard(steps, step.guard, if id == 0 { [] } else { steps[id - 1].guard }) {
      return false
    }

    is_scoped = match step.operation {
      :input(_) => true
      :calculate(_, operands) | :effect(_, operands) =>
        operands.all(operand => is_in_scope(steps, step.guard, operand))
      :merge(first, second) =>
        check_arm(steps, first, step.guard) and check_arm(steps, second, step.guard)
    }

    if not is_scoped { return false }
  }

  true
}

fn check_arm(steps: [Step], arm: Arm, checked: [Test]) -> Bool {
  proved require is_scoped_guard(steps, checked)
  claim if result { is_scoped_arm(steps, arm) }

  check_guard(steps, arm.guard, checked) and is_in_scope(steps, arm.guard, arm.value)
}

// This skips the tests that the guard shares with one that has been checked, which are most.
fn check_guard(steps: [Step], guard: [Test], checked: [Test]) -> Bool {
  proved require is_scoped_guard(steps, checked)
  claim if result { is_scoped_guard(steps, guard) }

  every at in shared_size(guard, checked)..guard.size {
    is_in_scope(steps, guard[..at], :step(guard[at].id))
  }
}
