// Checks that a pass only dropped, moved and guarded calculations, and that it kept every mark and
// each test that has to be kept.
import ./history { History }
import ./multipliers { kept_tests }
import ./steps { Arm, Guard, Id, Operand, Step, Test, includes, shared_size }
import ./scoping { check_scopes, is_in_order, is_scoped_guard, is_well_scoped, tests_only_before }
import ./unsplit { holds, values_in }

part proofs/rearrangement

// `old_ids` has the position in `before` of each step in `after`.
pub data Rearrangement { before: [Step], after: [Step], old_ids: [Id] }

pub fn Rearrangement.is_faithful(self) -> Bool {
  claim if result {
    @keeps_marks() and is_in_order(@before) and is_in_order(@after)
  }

  claim if result { has_same_effects(@before, @after) }

  if not (is_in_order(@before) and is_in_order(@after) and @old_ids.size == @after.size) {
    return false
  }

  if not check_scopes(@after) { return false }

  var next: Id = 0  // The effects before this step of `before` have all been found.
  for id, step in @after {
    invariant next <= @before.size and every done in 0..id { @is_same_step(done) }
    invariant every was: History, now: History {
      if @are_runs(was, now) { @agree_up_to(was, now, id, next) }
    }

    if not @is_same_step(id) { return false }
    spec was_next = next
    if step.is_effect() {
      if @old_ids[id] < next or not @has_no_effects(next, @old_ids[id]) { return false }
      next = @old_ids[id] + 1
    }

    prove every was: History, now: History {
      if @are_runs(was, now) { @agree_up_to(was, now, id + 1, next) }
    } by {
      step_agrees(self, was, now, id, was_next)
    }
  }

  if not @has_no_effects(next, @before.size) { return false }

  // What comes after the last effect adds no other.
  prove every was: History {
    if was.fits(@before) { was.effects_at(@before.size) == was.effects_at(next) }
  } by {
    effects_stay(self, was, next, @before.size)
  }

  true
}

pub spec fn has_same_effects(before: [Step], after: [Step]) -> Bool {
  every was: History, now: History {
    if was.fits(before) and now.fits(after) and now.starts_like(was) {
      now.effects_at(after.size) == was.effects_at(before.size)
    }
  }
}

pub spec fn Rearrangement.keeps_marks(self) -> Bool {
  @old_ids.size == @after.size and every id, old_id in @old_ids {
    old_id < @before.size
      and @after[id].mark == @before[old_id].mark
      and @after[id].inherits_mark == @before[old_id].inherits_mark
  }
}

fn Rearrangement.has_no_effects(self, from: Id, to: Id) -> Bool {
  to <= @before.size and every id in from..to { not @before[id].is_effect() }
}

fn Rearrangement.is_same_step(self, id: Id) -> Bool {
  now = @after.get(id) else return false
  was = @before.get(@old_ids.get(id) else return false) else return false
  guard = @as_before(now.guard) else return false
  now.mark == was.mark
    and now.is_released == was.is_released
    and now.inherits_mark == was.inherits_mark
    and includes(guard, was.guard)
    and @as_before(kept_tests(now)) == kept_tests(was)
    and match (now.operation, was.operation) {
      (:input(field), :input(old_field)) => field == old_field
      (:calculate(function, operands), :calculate(old_function, old_operands)) =>
        function == old_function and @are_same_operands(operands, old_operands)
      (:merge(first, second), :merge(old_first, old_second)) =>
        @is_same_arm(first, old_first, now.guard) and @is_same_arm(second, old_second, now.guard)
      (:effect(target, operands), :effect(old_target, old_operands)) =>
        target == old_target and guard == was.guard and @are_same_operands(operands, old_operands)
      else => false
    }
}

// A guard of `after`, with the ids that its conditions have in `before`.
fn Rearrangement.as_before(self, guard: [Test]) -> Guard? {
  claim if result is some(tests) { @stands_for(guard, tests) }

  if not tests_only_before(guard, @old_ids.size) { return none }
  guard.map(test => Test { id: @old_ids[test.id], expected: test.expected })
}

// An arm may have gained tests that it shares with its merge, since those are sure to pass.
fn Rearrangement.is_same_arm(self, now: Arm, was: Arm, merge_guard: [Test]) -> Bool {
  guard = @as_before(now.guard) else return false
  includes(guard, was.guard)
    and includes(was.guard, guard[shared_size(now.guard, merge_guard)..])
    and @is_same_operand(now.value, was.value)
}

fn Rearrangement.are_same_operands(self, now: [Operand], was: [Operand]) -> Bool {
  now.size == was.size and every at in 0..now.size { @is_same_operand(now[at], was[at]) }
}

fn Rearrangement.is_same_operand(self, now: Operand, was: Operand) -> Bool {
  match now {
    :constant(_) => now == was
    :step(id) => was is :step(old_id) and @old_ids.get(id) == old_id
  }
}
