// What a list of steps means, as a value that proofs can compare. `unsplit.run` is proved to agree.
import ./effects { Effect, Stores, answer_from }
import ./scoping { is_in_order, uses_only_before }
import ./steps { Guard, Id, Operand, Operation, Step, Test }
import ./unsplit { holds, is_made, value_in, values_in }
import ./values { Value, calculate }

// One request's run of some steps, in order and on one machine.
pub spec data History {
  inputs: List<Value>,
  stores: Stores,
  values: List<Value>,                 // Each step's value, which is nil if it didn't run.
  effects_before: List<List<Effect>>,  // For each step, and then for the end.
}

pub spec fn History.effects_at(self, id: Int) -> [Effect] { @effects_before.get(id) else [] }
pub spec fn History.effects(self) -> [Effect] { @effects_at(@values.size) }

pub spec fn history_of(steps: [Step], inputs: [Value], stores: Stores) -> History {
  claim result.inputs == inputs and identical(result.stores, stores)
  claim result.values.size == steps.size and result.effects_before.size == steps.size + 1
  claim result.effects_at(0) == []

  step = steps.last() else return History { inputs, stores, values: [], effects_before: [[]] }
  before = history_of(steps[..steps.size - 1], inputs, stores)
  History {
    inputs,
    stores,
    values: before.values + [before.value_of(step, before.effects())],
    effects_before: before.effects_before + [before.effects() + before.effects_of(step)],
  }
}

// The value of a step that comes after these effects.
pub spec fn History.value_of(self, step: Step, earlier: [Effect]) -> Value {
  if not holds(step.guard, @values) { return :nil }
  match step.operation {
    :input(field) => @inputs.get(field) else :nil
    :calculate(function, operands) => calculate(function, values_in(operands, @values)) else :nil
    :merge(first, second) => if holds(first.guard, @values) {
      value_in(first.value, @values)
    } else if holds(second.guard, @values) {
      value_in(second.value, @values)
    } else {
      :nil
    }
    :effect(target, operands) =>
      answer_from(@stores, earlier, Effect { target, values: values_in(operands, @values) })
  }
}

// A step has one effect or none.
pub spec fn History.effects_of(self, step: Step) -> [Effect] {
  if step.operation is :effect(target, operands) and holds(step.guard, @values) {
    [Effect { target, values: values_in(operands, @values) }]
  } else {
    []
  }
}

pub proof fn grows_by_a_step(steps: [Step], id: Int, inputs: [Value], stores: Stores) {
  spec before = history_of(steps[..id], inputs, stores)
  spec after = history_of(steps[..id + 1], inputs, stores)

  require 0 <= id < steps.size

  claim after.values == before.values + [before.value_of(steps[id], before.effects())]
  claim after.effects() == before.effects() + before.effects_of(steps[id])
}

// Later steps only add to a history.
pub proof fn stays_as_it_was(steps: [Step], count: Int, inputs: [Value], stores: Stores) {
  spec early = history_of(steps[..count], inputs, stores)
  spec whole = history_of(steps, inputs, stores)

  require 0 <= count <= steps.size

  claim early.values.is_prefix_of(whole.values)
  claim early.effects_before.is_prefix_of(whole.effects_before)

  if count < steps.size {
    stays_as_it_was(steps[..steps.size - 1], count, inputs, stores)
  }
}

// ## The same, as facts about a finished history

// These are its first steps.
pub spec fn History.fits(self, steps: [Step]) -> Bool {
  every id, step in steps { @explains(id, step.guard, step.operation) }
}

pub spec fn History.explains(self, id: Int, guard: Guard, operation: Operation) -> Bool {
  opaque
  step = Step { guard, operation }
  0 <= id < @values.size
    and @values[id] == @value_of(step, @effects_at(id))
    and @effects_at(id + 1) == @effects_at(id) + @effects_of(step)
}

pub spec fn History.gives(self, operand: Operand, value: Value) -> Bool {
  is_made(operand, @values) and value_in(operand, @values) == value
}

pub spec fn History.passes(self, test: Test) -> Bool {
  test.id < @values.size and @values[test.id].is_true() == test.expected
}

pub spec fn History.starts_like(self, other: History) -> Bool {
  @inputs == other.inputs
    and identical(@stores, other.stores)
    and @effects_at(0) == other.effects_at(0)
}

pub proof fn fits_its_steps(steps: [Step], inputs: [Value], stores: Stores) {
  spec whole = history_of(steps, inputs, stores)

  require is_in_order(steps)

  claim whole.fits(steps)

  prove every id, step in steps { whole.explains(id, step.guard, step.operation) } by {
    grows_by_a_step(steps, id, inputs, stores)
    stays_as_it_was(steps, id, inputs, stores)
    stays_as_it_was(steps, id + 1, inputs, stores)
    later_values_are_ignored(history_of(steps[..id], inputs, stores), whole, step, id)
  }
}

proof fn later_values_are_ignored(early: History, whole: History, step: Step, id: Id) {
  require early.values.size == id,
    early.values.is_prefix_of(whole.values),
    uses_only_before(step, id)
  require early.starts_like(whole)
  claim whole.value_of(step, early.effects()) == early.value_of(step, early.effects())
  claim whole.effects_of(step) == early.effects_of(step)

  if step.operation is :calculate(_, operands) | :effect(_, operands) {
    prove values_in(operands, whole.values) == values_in(operands, early.values)
  }
}
