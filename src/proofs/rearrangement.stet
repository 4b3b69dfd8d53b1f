// Why a faithful rearrangement has the same effects. A step only uses values under a guard that
// makes sure they were computed, so a calculation that no longer runs is never missed.
part of rearrangement

spec fn Rearrangement.are_runs(self, was: History, now: History) -> Bool {
  was.fits(@before) and now.fits(@after) and now.starts_like(was)
}

spec fn Rearrangement.stands_for(self, now: [Test], was: [Test]) -> Bool {
  was.size == now.size and every at in 0..was.size {
    @old_ids.get(now[at].id) == was[at].id and now[at].expected == was[at].expected
  }
}

// Each of the first steps that runs has the value that it had before.
spec fn Rearrangement.values_agree(self, was: History, now: History, count: Int) -> Bool {
  count <= @after.size
    and count <= @old_ids.size
    and count <= now.values.size
    and every id in 0..count {
      @old_ids[id] < was.values.size
        and if holds(@after[id].guard, now.values) { now.values[id] == was.values[@old_ids[id]] }
    }
}

spec fn Rearrangement.agree_up_to(
  self,
  was: History,
  now: History,
  count: Int,
  old_count: Int,
) -> Bool {
  @values_agree(was, now, count) and now.effects_at(count) == was.effects_at(old_count)
}

proof fn effects_stay(change: Rearrangement, was: History, from: Id, to: Id) {
  require from <= to, change.has_no_effects(from, to), was.fits(change.before)
  decreases to
  claim was.effects_at(to) == was.effects_at(from)

  if from < to { effects_stay(change, was, from, to - 1) }
}

proof fn guard_agrees(
  change: Rearrangement,
  was: History,
  now: History,
  count: Id,
  guard: [Test],
  old_guard: [Test],
  size: Int,
) {
  require change.values_agree(was, now, count), change.stands_for(guard, old_guard)
  require tests_only_before(guard, count), is_scoped_guard(change.after, guard)
  require 0 <= size <= old_guard.size
  decreases size
  claim holds(guard[..size], now.values) == holds(old_guard[..size], was.values)

  if size > 0 {
    guard_agrees(change, was, now, count, guard, old_guard, size - 1)
  }
}

proof fn arm_agrees(
  change: Rearrangement,
  was: History,
  now: History,
  count: Id,
  arm: Arm,
  old_arm: Arm,
  merge_guard: [Test],
) {
  require change.values_agree(was, now, count), change.is_same_arm(arm, old_arm, merge_guard)
  require tests_only_before(arm.guard, count), is_scoped_guard(change.after, arm.guard)
  require holds(merge_guard, now.values)
  claim holds(arm.guard, now.values) == holds(old_arm.guard, was.values)

  tests = change.as_before(arm.guard) else return
  guard_agrees(change, was, now, count, arm.guard, tests, tests.size)
}

proof fn step_agrees(change: Rearrangement, was: History, now: History, id: Id, next: Id) {
  require change.is_same_step(id), change.are_runs(was, now), change.agree_up_to(was, now, id, next)
  require is_in_order(change.after), is_well_scoped(change.after)
  require if change.after[id].is_effect() {
    next <= change.old_ids[id] and change.has_no_effects(next, change.old_ids[id])
  }

  claim change.agree_up_to(
    was,
    now,
    id + 1,
    if change.after[id].is_effect() { change.old_ids[id] + 1 } else { next },
  )

  step = change.after[id]
  old_step = change.before[change.old_ids[id]]
  tests = change.as_before(step.guard) else return
  guard_agrees(change, was, now, id, step.guard, tests, tests.size)
  prove if holds(step.guard, now.values) { holds(old_step.guard, was.values) }
  if step.is_effect() { effects_stay(change, was, next, change.old_ids[id]) }
  if holds(step.guard, now.values)
      and step.operation is :merge(first, second)
      and old_step.operation is :merge(old_first, old_second) {
    arm_agrees(change, was, now, id, first, old_first, step.guard)
    arm_agrees(change, was, now, id, second, old_second, step.guard)
  }

  if holds(step.guard, now.values)
      and step.operation is :calculate(_, operands) | :effect(_, operands)
      and old_step.operation is :calculate(_, old_operands) | :effect(_, old_operands) {
    prove values_in(operands, now.values) == values_in(old_operands, was.values)
  }
}
