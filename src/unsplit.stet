// What a list of steps means: running them in order on one machine. The proofs compare the split
// program with this.
import ./effects { Effect, Stores }
import ./history { History, history_of }
import ./steps { Arm, Id, Operand, Step, Test }
import ./values { Value, apply, calculate }

pub data Trace {
  values: List<Value> = [],  // Each step's value, which is nil if it didn't run.
  effects: List<Effect> = [],
  sources: List<Id> = [],      // The step that had each effect.
  positions: List<Size> = [],  // The number of effects before each step.
}

pub fn run(steps: [Step], inputs: [Value], stores: Stores) -> Trace {
  claim result.is_run_of(steps, inputs, stores)
  claim result.ends_like(history_of(steps, inputs, stores))

  var trace = Trace {}
  for id, step in steps {
    // The trace is that of the steps so far.
    invariant trace.values.size == id and trace.lists_effects_of(steps)
    invariant trace.ends_like(history_of(steps[..id], inputs, stores))

    spec before = trace
    trace.add(step, inputs, stores)
    prove every done in 0..id { trace.explains(done, steps[done], inputs, stores) } by {
      stays_explained(before, trace, done, steps[done], inputs, stores)
    }
  }

  trace
}

fn Trace.add(edit self, step: Step, inputs: [Value], stores: Stores) {
  proved require @positions.size == @values.size and @sources.size == @effects.size
  claim @values.size == old @values.size + 1 and @extends(old self)
  claim @positions == old @positions + [old @effects.size] and @sources.size == @effects.size
  claim @sources
    == if step.is_effect() and holds(step.guard, @values) {
      old @sources + [old @values.size]
    } else {
      old @sources
    }

  claim @explains(old @values.size, step, inputs, stores)
  claim every before: History {
    if (old self).ends_like(before)
        and before.inputs == inputs
        and identical(before.stores, stores) {
      @values == before.values + [before.value_of(step, before.effects())]
        and @effects == before.effects() + before.effects_of(step)
    }
  }

  @positions.push(@effects.size)
  if not @passes(step.guard) {
    @values.push(:nil)
    return
  }

  value = match step.operation {
    :input(field) => inputs[field]
    :calculate(function, operands) => apply(function, @values_of(operands))
    :merge(first, second) => if @passes(first.guard) {
      @value_of(first.value)
    } else if @passes(second.guard) {
      @value_of(second.value)
    } else {
      :nil
    }
    :effect(target, operands) => {
      effect = Effect { target, values: @values_of(operands) }
      answer = stores.answer(@effects, effect)
      @effects.push(effect)
      @sources.push(@values.size)
      answer
    }
  }

  @values.push(value)
}

fn Trace.passes(self, guard: [Test]) -> Bool {
  claim if result { holds(guard, @values) } else { is_blocked(guard, @values) }

  for test in guard {
    if @values[test.id].is_true() != test.expected { return false }
  }

  true
}

fn Trace.value_of(self, operand: Operand) -> Value {
  claim is_made(operand, @values) and result == value_in(operand, @values)

  match operand {
    :constant(value) => value
    :step(id) => @values[id]
  }
}

fn Trace.values_of(self, operands: [Operand]) -> List<Value> {
  claim are_made(operands, @values) and result == values_in(operands, @values)

  operands.map(operand => @value_of(operand))
}

// ## The same, as facts about a finished trace
// These don't depend on the order in which the values were worked out.

pub spec fn Trace.is_run_of(self, steps: [Step], inputs: [Value], stores: Stores) -> Bool {
  @values.size == steps.size
    and @lists_effects_of(steps)
    and every id in 0..steps.size { @explains(id, steps[id], inputs, stores) }
}

pub spec fn Trace.ends_like(self, history: History) -> Bool {
  @values == history.values and @effects == history.effects()
}

// The effects come from steps that ran, in the order of those steps.
pub spec fn Trace.lists_effects_of(self, steps: [Step]) -> Bool {
  @positions.size == @values.size
    and @values.size <= steps.size
    and @sources.size == @effects.size
    and every at, id in @sources {
      id < @values.size
        and @positions[id] == at
        and steps[id].is_effect()
        and holds(steps[id].guard, @values)
    }
    and every later in 0..@sources.size {
      every at in 0..later { @sources[at] < @sources[later] }
    }
}

// The step didn't run, or its value and its effect are the ones that its arguments lead to.
pub spec fn Trace.explains(self, id: Int, step: Step, inputs: [Value], stores: Stores) -> Bool {
  opaque
  if not (0 <= id < @values.size and id < @positions.size) { return false }
  if is_blocked(step.guard, @values) { return true }

  value = @values[id]
  at = @positions[id]
  holds(step.guard, @values) and match step.operation {
    :input(field) => field < inputs.size and value == inputs[field]
    :calculate(function, operands) => are_made(operands, @values)
      and value == (calculate(function, values_in(operands, @values)) else :nil)
    :merge(first, second) => is_chosen(first, @values, value)
      or (is_blocked(first.guard, @values)
        and (is_chosen(second, @values, value)
          or (is_blocked(second.guard, @values) and value == :nil)))
    :effect(target, operands) => at < @effects.size
      and at < @sources.size
      and @sources[at] == id
      and are_made(operands, @values)
      and @effects[at].target == target
      and @effects[at].values == values_in(operands, @values)
      and value == stores.answer(@effects[..at], @effects[at])
  }
}

pub spec fn holds(guard: [Test], values: [Value]) -> Bool {
  every test in guard {
    test.id < values.size and values[test.id].is_true() == test.expected
  }
}

pub spec fn is_blocked(guard: [Test], values: [Value]) -> Bool {
  any test in guard {
    test.id < values.size and values[test.id].is_true() != test.expected
  }
}

pub spec fn is_chosen(arm: Arm, values: [Value], value: Value) -> Bool {
  holds(arm.guard, values) and is_made(arm.value, values) and value == value_in(arm.value, values)
}

pub spec fn is_made(operand: Operand, values: [Value]) -> Bool {
  if operand is :step(id) { id < values.size } else { true }
}

pub spec fn are_made(operands: [Operand], values: [Value]) -> Bool {
  every operand in operands { is_made(operand, values) }
}

pub spec fn value_in(operand: Operand, values: [Value]) -> Value {
  match operand {
    :constant(value) => value
    :step(id) => if id < values.size { values[id] } else { :nil }
  }
}

pub spec fn values_in(operands: [Operand], values: [Value]) -> [Value] {
  claim result.size == operands.size

  operands.map(operand => value_in(operand, values))
}

spec fn Trace.extends(self, before: Trace) -> Bool {
  before.values.is_prefix_of(@values)
    and before.effects.is_prefix_of(@effects)
    and before.sources.is_prefix_of(@sources)
    and before.positions.is_prefix_of(@positions)
}

proof fn stays_explained(
  before: Trace,
  after: Trace,
  id: Int,
  step: Step,
  inputs: [Value],
  stores: Stores,
) {
  require after.extends(before), before.explains(id, step, inputs, stores)
  claim after.explains(id, step, inputs, stores)

  if step.operation is :calculate(_, operands) | :effect(_, operands)
      and are_made(operands, before.values) {
    prove values_in(operands, after.values) == values_in(operands, before.values)
  }
}
