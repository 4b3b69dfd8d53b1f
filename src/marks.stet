// Checks the steps' marks against the program's declarations, and against each other.
//
// Lowering gives the marks. This shares none of its code, not even `each_use`, so that one slip
// can't both lose a mark and hide that.
import ./effects { Target }
import ./steps { Arm, Id, Operand, Step, Test }
import ./syntax { Mark, Source }

pub fn are_sound(steps: [Step], source: Source) -> Bool {
  steps.all(step => is_where_declared(step, source) and keeps_secrets(step, steps))
}

// Where the program says that an effect's store or action is.
pub fn declared_mark(source: Source, target: Target) -> Mark? {
  match target {
    :read(store) | :write(store) => source.stores.get(store)?.mark
    :call(action) => source.actions.get(action)?.mark
    :respond => :edge
  }
}

pub fn is_where_declared(step: Step, source: Source) -> Bool {
  match step.operation {
    :input(_) => step.mark == :edge
    :calculate(_, _) | :merge(_, _) => true
    :effect(target, _) => {
      declared = declared_mark(source, target) else return false

      // What's written to any other store could be read back, and sent to the edge.
      may_be_central = declared == :origin and target is not :write(_)
      step.mark == declared or (may_be_central and step.is_central())
    }
  }
}

// Only a central-only step can use a central-only value, apart from the arguments of a release.
pub fn keeps_secrets(step: Step, steps: [Step]) -> Bool {
  if step.is_central() { return true }
  is_public_guard(step.guard, steps)
    and if step.is_released {
      step.mark == :origin and step.operation is :calculate(function, _) and function.can_release
    } else {
      match step.operation {
        :input(_) => true
        :calculate(_, operands) | :effect(_, operands) =>
          operands.all(operand => is_public_operand(operand, steps))
        :merge(first, second) => is_public_arm(first, steps) and is_public_arm(second, steps)
      }
    }
}

pub fn is_public(id: Id, steps: [Step]) -> Bool {
  steps.get(id) is some(step) and not step.is_central()
}

pub fn is_public_guard(guard: [Test], steps: [Step]) -> Bool {
  guard.all(test => is_public(test.id, steps))
}

pub fn is_public_operand(operand: Operand, steps: [Step]) -> Bool {
  if operand is :step(id) { is_public(id, steps) } else { true }
}

pub fn is_public_arm(arm: Arm, steps: [Step]) -> Bool {
  is_public_guard(arm.guard, steps) and is_public_operand(arm.value, steps)
}
