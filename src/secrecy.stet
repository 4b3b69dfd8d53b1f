// Why the check of the marks is enough: with it, nothing that the edge sees depends on what the
// central stores hold, except through the values that are released.
import ./alone
import ./effects { Effect, Stores, held_after }
import ./history { History, history_of }
import ./machine
import ./marks { declared_mark }
import ./need { agree, has_conditions, is_far_effect, is_near, near_values }
import ./plan { Split }
import ./steps { Id, Step, Test }
import ./syntax { Source }
import ./unsplit { Trace, holds, values_in }
import ./values { Value }

// The halves run one request twice, on stores that differ only in the central ones. If the same
// values are released, there are the same messages and the same effects at the edge, and the stores
// still differ only in the central ones, ready for the next request.
pub fn keeps_secrets(split: Split, inputs: [Value], a: Stores, b: Stores) -> ProofOnly<Bool> {
  spec source = split.source
  proved require hold_the_same(source, a, [], b, [])
  proved require release_the_same(
    split.plan.steps,
    history_of(split.plan.steps, inputs, a),
    history_of(split.plan.steps, inputs, b),
  )
  claim result

  whole_a = unsplit.run(split.plan.steps, inputs, a)
  whole_b = unsplit.run(split.plan.steps, inputs, b)
  one = machine.run(split, inputs, a, proof_only(whole_a))
  other = machine.run(split, inputs, b, proof_only(whole_b))
  proof runs_end_alike(source, split.plan.steps, inputs, a, b)
  proof edge_gets_as_far(source, split.plan.steps, inputs, a, b, whole_a, whole_b)
  proof_only(
    one.deliveries.map(delivery => delivery.message)
        == other.deliveries.map(delivery => delivery.message)
      and edge_effects(source, one.effects) == edge_effects(source, other.effects)
      and hold_the_same(source, a, one.effects, b, other.effects)
  )
}

// After these effects, every store that isn't central holds the same in both.
pub spec fn hold_the_same(
  source: Source,
  a: Stores,
  after_a: [Effect],
  b: Stores,
  after_b: [Effect],
) -> Bool {
  every store: Text, key: Text {
    declared_mark(source, :read(store)) == :central
      or held_after(a, after_a, store, key) == held_after(b, after_b, store, key)
  }
}

pub spec fn release_the_same(steps: [Step], one: History, other: History) -> Bool {
  every id, step in steps {
    if step.is_released { one.values.get(id) == other.values.get(id) }
  }
}

// The steps' values, with nil in place of each that's central-only.
pub spec fn public_values(steps: [Step], values: [Value]) -> [Value] {
  claim result.size == steps.size
  claim every id, step in steps {
    result[id] == if step.is_central() { :nil } else { values.get(id) else :nil }
  }

  range_list(0, steps.size)
    .map(id => if steps[id].is_central() { Value.nil } else { values.get(id) else :nil })
}

// The response is one of these.
pub spec fn edge_effects(source: Source, effects: [Effect]) -> [Effect] {
  effects.filter(effect => declared_mark(source, effect.target) == :edge)
}

// ## The proof, a step at a time

spec fn are_alike(source: Source, steps: [Step], one: History, other: History) -> Bool {
  have_same_public_values(steps, one.values, other.values)
    and edge_effects(source, one.effects()) == edge_effects(source, other.effects())
    and hold_the_same(source, one.stores, one.effects(), other.stores, other.effects())
}

spec fn have_same_public_values(steps: [Step], one: [Value], other: [Value]) -> Bool {
  one.size == other.size
    and one.size <= steps.size
    and every id in 0..one.size { steps[id].is_central() or one[id] == other[id] }
}

proof fn runs_end_alike(source: Source, steps: [Step], inputs: [Value], a: Stores, b: Stores) {
  spec one = history_of(steps, inputs, a)
  spec other = history_of(steps, inputs, b)

  require marks.are_sound(steps, source)
  require hold_the_same(source, a, [], b, [])
  require release_the_same(steps, one, other)

  claim public_values(steps, one.values) == public_values(steps, other.values)
  claim edge_effects(source, one.effects()) == edge_effects(source, other.effects())
  claim hold_the_same(source, a, one.effects(), b, other.effects())

  runs_stay_alike(source, steps, steps.size, inputs, a, b)
}

proof fn runs_stay_alike(
  source: Source,
  steps: [Step],
  count: Int,
  inputs: [Value],
  a: Stores,
  b: Stores,
) {
  require 0 <= count <= steps.size, marks.are_sound(steps, source)
  require hold_the_same(source, a, [], b, [])
  require release_the_same(steps, history_of(steps, inputs, a), history_of(steps, inputs, b))
  decreases count
  claim are_alike(
    source,
    steps,
    history_of(steps[..count], inputs, a),
    history_of(steps[..count], inputs, b),
  )

  if count == 0 { return }
  id = count - 1
  runs_stay_alike(source, steps, id, inputs, a, b)
  one = history_of(steps[..id], inputs, a)
  other = history_of(steps[..id], inputs, b)
  history.grows_by_a_step(steps, id, inputs, a)
  history.grows_by_a_step(steps, id, inputs, b)
  history.stays_as_it_was(steps, count, inputs, a)
  history.stays_as_it_was(steps, count, inputs, b)
  if steps[id].is_central() {
    central_effect_is_hidden(source, steps[id], one)
    central_effect_is_hidden(source, steps[id], other)
  } else {
    public_step_is_alike(source, steps, steps[id], one, other)
    same_effects_keep_alike(source, one, other, one.effects_of(steps[id]))
  }
}

proof fn central_effect_is_hidden(source: Source, step: Step, run: History) {
  spec after = run.effects() + run.effects_of(step)

  require step.is_central(), marks.is_where_declared(step, source)

  claim edge_effects(source, after) == edge_effects(source, run.effects())
  claim hold_the_same(source, run.stores, after, run.stores, run.effects())
}

proof fn public_step_is_alike(
  source: Source,
  steps: [Step],
  step: Step,
  one: History,
  other: History,
) {
  require not step.is_central(),
    marks.is_where_declared(step, source),
    marks.keeps_secrets(step, steps)
  require are_alike(source, steps, one, other), one.inputs == other.inputs
  claim one.effects_of(step) == other.effects_of(step)
  claim step.is_released
    or one.value_of(step, one.effects()) == other.value_of(step, other.effects())

  if step.is_released { return }
  if step.operation is :calculate(_, operands) | :effect(_, operands) {
    prove values_in(operands, one.values) == values_in(operands, other.values)
  }
}

proof fn same_effects_keep_alike(source: Source, one: History, other: History, more: [Effect]) {
  require more.size <= 1
  require hold_the_same(source, one.stores, one.effects(), other.stores, other.effects())
  claim hold_the_same(
    source,
    one.stores,
    one.effects() + more,
    other.stores,
    other.effects() + more,
  )
}

// ## When it's alone, the edge works out the same values in both runs

proof fn edge_gets_as_far(
  source: Source,
  steps: [Step],
  inputs: [Value],
  a: Stores,
  b: Stores,
  one: Trace,
  other: Trace,
) {
  require marks.are_sound(steps, source)
  require one.is_run_of(steps, inputs, a), other.is_run_of(steps, inputs, b)
  require public_values(steps, one.values) == public_values(steps, other.values)
  claim alone.gets_stuck(steps, one.values) == alone.gets_stuck(steps, other.values)

  prove have_same_public_values(steps, one.values, other.values)
  prove every id, step in steps {
    is_far_effect(step, one.values, near_values(steps, one.values, id))
      == is_far_effect(step, other.values, near_values(steps, other.values, id))
  } by {
    near_values_are_alike(steps, id, inputs, a, b, one, other)
    step_is_as_near(step, one.values, other.values, near_values(steps, one.values, id))
  }

  prove every step in steps {
    if step.is_response() {
      holds(step.guard, one.values) == holds(step.guard, other.values)
    }
  }
}

proof fn near_values_are_alike(
  steps: [Step],
  next: Id,
  inputs: [Value],
  a: Stores,
  b: Stores,
  one: Trace,
  other: Trace,
) {
  require next <= steps.size, have_same_public_values(steps, one.values, other.values)
  require one.is_run_of(steps, inputs, a), other.is_run_of(steps, inputs, b)
  decreases next
  claim near_values(steps, one.values, next) == near_values(steps, other.values, next)

  if next == 0 { return }
  id: Id = next - 1
  near_values_are_alike(steps, id, inputs, a, b, one, other)
  near = near_values(steps, one.values, id)
  step_is_as_near(steps[id], one.values, other.values, near)
  if steps[id].is_central() and is_near(steps[id], one.values, near) {
    near_step_is_alike(steps[id], id, inputs, a, b, one, other, near)
  }
}

proof fn near_step_is_alike(
  step: Step,
  id: Id,
  inputs: [Value],
  a: Stores,
  b: Stores,
  one: Trace,
  other: Trace,
  near: [Value?],
) {
  require one.explains(id, step, inputs, a), other.explains(id, step, inputs, b)
  require agree(near, one.values), agree(near, other.values), not step.is_effect()
  require is_near(step, one.values, near), is_near(step, other.values, near)
  claim one.values.get(id) == other.values.get(id)

  if step.operation is :calculate(_, operands) and need.has_operands(operands, near) {
    prove values_in(operands, one.values) == values_in(operands, other.values)
  }
}

proof fn step_is_as_near(step: Step, one: [Value], other: [Value], near: [Value?]) {
  require agree(near, one), agree(near, other)
  claim is_near(step, one, near) == is_near(step, other, near)
  claim is_far_effect(step, one, near) == is_far_effect(step, other, near)

  guard_is_alike(step.guard, one, other, near)
  if step.operation is :merge(first, second) {
    guard_is_alike(first.guard, one, other, near)
    guard_is_alike(second.guard, one, other, near)
  }
}

proof fn guard_is_alike(guard: [Test], one: [Value], other: [Value], near: [Value?]) {
  require agree(near, one), agree(near, other)
  decreases guard.size
  claim has_conditions(guard, one, near) == has_conditions(guard, other, near)
  claim if has_conditions(guard, one, near) { holds(guard, one) == holds(guard, other) }

  if guard.size > 0 { guard_is_alike(guard[..guard.size - 1], one, other, near) }
}
