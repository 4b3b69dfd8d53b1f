// What a list of steps means: running them in order on one machine. The proofs compare the split
// program with this.
import ./effects { Effect, Stores }
import ./steps { Id, Operand, Step, Test }
import ./values { Value, apply }

pub data Trace {
  values: List<Value> = [],  // Each step's value, which is nil if it didn't run.
  effects: List<Effect> = [],
  sources: List<Id> = [],      // The step that had each effect.
  positions: List<Size> = [],  // The number of effects before each step.
}

fn passes(guard: [Test], values: [Value]) -> Bool {
  guard.all(test => values[test.id].is_true() == test.expected)
}

fn value_of(operand: Operand, values: [Value]) -> Value {
  match operand {
    :constant(value) => value
    :step(id) => values[id]
  }
}

pub fn run(steps: [Step], inputs: [Value], stores: Stores) -> Trace {
  var trace = Trace {}
  for id, step in steps {
    trace.positions.push(trace.effects.size)
    if not passes(step.guard, trace.values) {
      trace.values.push(:nil)
      continue
    }

    value = match step.operation {
      :input(field) => inputs[field]
      :calculate(function, operands) =>
        apply(function, operands.map(operand => value_of(operand, trace.values)))
      :merge(first, second) => if passes(first.guard, trace.values) {
        value_of(first.value, trace.values)
      } else if passes(second.guard, trace.values) {
        value_of(second.value, trace.values)
      } else {
        :nil
      }
      :effect(target, operands) => {
        effect = Effect { target, values: operands.map(operand => value_of(operand, trace.values)) }
        answer = stores.answer(trace.effects, effect)
        trace.effects.push(effect)
        trace.sources.push(id)
        answer
      }
    }

    trace.values.push(value)
  }

  trace
}
