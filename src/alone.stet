// The edge's try at a request by itself. It goes through the steps in order, works out what it can,
// and stops at the first effect that needs the origin. So a value that it can't work out only costs
// a trip if the request uses it.
//
// As in machine.stet, the proof follows it against `whole`, which the code can't read.
import ./effects { Effect, Stores, ends_with_response }
import ./need {
  agree, has, has_conditions, has_operand, has_operands, is_far_effect, is_near, near_values,
}
import ./steps { Id, Operand, Step, Test }
import ./unsplit { Trace, are_made, holds, is_blocked, is_made, value_in, values_in }
import ./values { Value, apply }

// The edge has been through as many steps as there are values.
pub data Attempt { values: List<Value?> = [], effects: List<Effect> = [], is_stuck: Bool = false }

pub fn attempt(steps: [Step], inputs: [Value], stores: Stores, whole: ProofOnly<Trace>) -> Attempt {
  proved require whole.is_run_of(steps, inputs, stores)
  claim result.follows(steps, whole)
  claim result.is_stuck == gets_stuck(steps, whole.values)
  claim if result.is_stuck {
    has_no_response_before(steps, whole.values, result.values.size)
  } else {
    ends_with_response(result.effects) or result.values.size == steps.size
  }

  var so_far = Attempt {}
  for id, step in steps {
    invariant so_far.values == near_values(steps, whole.values, id) and not so_far.is_stuck
    invariant so_far.follows(steps, whole) and has_no_response_before(steps, whole.values, id)
    invariant every done in 0..id {
      not is_far_effect(steps[done], whole.values, near_values(steps, whole.values, done))
    }

    if not so_far.add(proof_only(steps), step, inputs, stores, whole) {
      return Attempt { ..so_far, is_stuck: true }
    }

    if step.is_response() and so_far.values[id] is not none { break }
  }

  so_far
}

// The request comes to an effect that needs the origin before it has responded.
pub spec fn gets_stuck(steps: [Step], values: [Value]) -> Bool {
  any id in 0..steps.size {
    is_far_effect(steps[id], values, near_values(steps, values, id))
      and has_no_response_before(steps, values, id)
  }
}

pub spec fn has_no_response_before(steps: [Step], values: [Value], next: Int) -> Bool {
  every id, step in steps {
    not (id < next and step.is_response() and holds(step.guard, values))
  }
}

// It has had just the effects of the steps that it has been through, and all are the edge's.
pub spec fn Attempt.follows(self, steps: [Step], whole: Trace) -> Bool {
  @values.size <= steps.size
    and agree(@values, whole.values)
    and @effects.is_prefix_of(whole.effects)
    and (every at, id in whole.sources { (at < @effects.size) == (id < @values.size) })
    and every id in 0..@values.size {
      if steps[id].is_effect() and holds(steps[id].guard, whole.values) {
        has(@values, id) and steps[id].may_run_at(:edge)
      }
    }
}

// Returns false if the step needs the origin.
fn Attempt.add(
  edit self,
  steps: ProofOnly<[Step]>,
  step: Step,
  inputs: [Value],
  stores: Stores,
  whole: ProofOnly<Trace>,
) -> Bool {
  proved require whole.is_run_of(steps, inputs, stores) and @follows(steps, whole)
  proved require @values.size < steps.size and steps[@values.size] == step
  claim result == not is_far_effect(step, whole.values, old @values)
  claim @follows(steps, whole) and @is_stuck == old @is_stuck
  claim @values
    == if not result {
      old @values
    } else if is_near(step, whole.values, old @values) {
      old @values + [whole.values.get(old @values.size)]
    } else {
      old @values + [none]
    }

  claim if result and step.is_response() and holds(step.guard, whole.values) {
    ends_with_response(@effects)
  }

  :effect(target, operands) = step.operation else {
    @values.push(work_out(step, inputs, @values, whole))
    return true
  }

  is_taken = decide(step.guard, @values, whole) else return false
  if not is_taken {
    @values.push(none)
    return true
  }

  if step.is_tied_to_origin() { return false }
  effect = Effect { target, values: values_of(operands, @values, whole) else return false }

  @values.push(stores.answer(@effects, effect))
  @effects.push(effect)
  true
}

// The value of a step that has no effect, if it runs and the edge can get it from what's known.
pub fn work_out(step: Step, inputs: [Value], known: [Value?], whole: ProofOnly<Trace>) -> Value? {
  proved require agree(known, whole.values) and not step.is_effect()

  // Among other things, the edge never works out a step that the author marked for the origin.
  claim (result is not none) == is_near(step, whole.values, known)
  claim every id: Int, stores: Stores {
    if result is not none and whole.explains(id, step, inputs, stores) {
      result == whole.values.get(id)
    }
  }

  if step.is_tied_to_origin() or not try decide(step.guard, known, whole) { return none }
  match step.operation {
    :input(field) => inputs[field]
    :calculate(function, operands) => {
      if operands is [left, _]
          and value_of(left, known, whole) is some(value)
          and function.is_settled_by(value) {
        return function.answer_from(value)
      }

      apply(function, try values_of(operands, known, whole))
    }
    :merge(first, second) => {
      if try decide(first.guard, known, whole) { return value_of(first.value, known, whole) }
      if not try decide(second.guard, known, whole) { return Value.nil }
      value_of(second.value, known, whole)
    }
    :effect(_, _) => panic("an effect isn't worked out")
  }
}

// Whether the guard holds, unless that takes a condition which isn't known.
pub fn decide(guard: [Test], known: [Value?], whole: ProofOnly<Trace>) -> Bool? {
  proved require agree(known, whole.values)
  claim (result is not none) == has_conditions(guard, whole.values, known)
  claim if result == true { holds(guard, whole.values) }
  claim if result == false { is_blocked(guard, whole.values) }

  for test in guard {
    some(some(condition)) = known.get(test.id) else return none
    if condition.is_true() != test.expected { return false }
  }

  true
}

fn value_of(operand: Operand, known: [Value?], whole: ProofOnly<Trace>) -> Value? {
  proved require agree(known, whole.values)
  claim (result is not none) == has_operand(operand, known)
  claim if result is some(value) {
    is_made(operand, whole.values) and value == value_in(operand, whole.values)
  }

  match operand {
    :constant(value) => value
    :step(id) => try known.get(id)
  }
}

fn values_of(operands: [Operand], known: [Value?], whole: ProofOnly<Trace>) -> List<Value>? {
  proved require agree(known, whole.values)
  claim (result is not none) == has_operands(operands, known)
  claim if result is some(found) { found == values_in(operands, whole.values) }

  var found = List<Value>()
  for operand in operands { found.push(try value_of(operand, known, whole)) }

  found
}
