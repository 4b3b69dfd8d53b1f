// The edge's try at a request by itself. It goes through the steps in order, works out what it can,
// and stops at the first effect that needs the origin. So a value that it can't work out only costs
// a trip if the request uses it.
import ./effects { Effect, Stores }
import ./steps { Arm, Id, Operand, Step, Test }
import ./values { Value, apply }

// The edge has been through as many steps as there are values.
pub data Attempt { values: List<Value?> = [], effects: List<Effect> = [], is_stuck: Bool = false }

pub fn attempt(steps: [Step], inputs: [Value], stores: Stores) -> Attempt {
  var so_far = Attempt {}
  for step in steps {
    if not so_far.add(step, inputs, stores) { return Attempt { ..so_far, is_stuck: true } }
    if effects.ends_with_response(so_far.effects) { break }
  }

  so_far
}

// Returns false if the step needs the origin.
fn Attempt.add(edit self, step: Step, inputs: [Value], stores: Stores) -> Bool {
  :effect(target, operands) = step.operation else {
    @values.push(work_out(step, inputs, @values))
    return true
  }

  is_taken = decide(step.guard, @values) else return false
  if not is_taken {
    @values.push(none)
    return true
  }

  if step.is_tied_to_origin() { return false }
  effect = Effect { target, values: values_of(operands, @values) else return false }
  @values.push(stores.answer(@effects, effect))
  @effects.push(effect)
  true
}

// The value of a step that has no effect, if it runs and the edge can get it from what's known.
pub fn work_out(step: Step, inputs: [Value], known: [Value?]) -> Value? {
  if step.is_tied_to_origin() or not try decide(step.guard, known) { return none }
  match step.operation {
    :input(field) => inputs[field]
    :calculate(function, operands) => {
      if operands is [left, _]
          and value_of(left, known) is some(value)
          and function.is_settled_by(value) {
        return value
      }

      apply(function, try values_of(operands, known))
    }
    :merge(first, second) => {
      if try decide(first.guard, known) { return value_of(first.value, known) }
      if try decide(second.guard, known) { value_of(second.value, known) } else { Value.nil }
    }
    :effect(_, _) => none
  }
}

// Whether the guard holds, unless that takes a condition which isn't known.
pub fn decide(guard: [Test], known: [Value?]) -> Bool? {
  for test in guard {
    some(some(condition)) = known.get(test.id) else return none
    if condition.is_true() != test.expected { return false }
  }

  true
}

fn value_of(operand: Operand, known: [Value?]) -> Value? {
  match operand {
    :constant(value) => value
    :step(id) => try known.get(id)
  }
}

fn values_of(operands: [Operand], known: [Value?]) -> List<Value>? {
  var found = List<Value>()
  for operand in operands { found.push(try value_of(operand, known)) }
  found
}
