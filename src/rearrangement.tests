import ./multipliers { GuardParts }
import ./syntax { Mark }

fn if_set(id: Id) -> List<Test> { [Test { id, expected: true }] }

// The steps of `let unused = -x`, `central let key = "hush"`, `log()` and `if x { audit(key) }`.
fn lowered() -> List<Step> {
  [
    Step { operation: :input(0) },
    Step { operation: :calculate(:negate, [:step(0)]) },
    Step { operation: :calculate(:same, [:constant(:text("hush"))]), mark: :central },
    Step { operation: :effect(:call("log"), []) },
    Step { guard: if_set(0), operation: :effect(:call("audit"), [:step(2)]) },
  ]
}

// Whether the check passes those steps once they're narrowed, and then damaged.
fn passes(damage: fn(edit List<Step>, edit List<Id>)) -> Bool {
  before = lowered()
  var old_ids: List<Id> = [0, 3, 2, 4]
  var after = old_ids.map(id => copy before[id])
  after[2].guard = if_set(0)
  damage(edit after, edit old_ids)
  Rearrangement { before, after, old_ids }.is_faithful()
}

test "a calculation may be dropped, moved or guarded" {
  expect passes((_, _) => {})
}

test "a calculation may not be guarded so that it's missing where it's used" {
  expect not passes((after, _) => after[2].guard = [Test { id: 0, expected: false }])
}

// Whether a merge that's moved inside the first of two conditions may have this arm.
fn may_have_arm(guard: List<Test>) -> Bool {
  inputs = List<Step>.filled_by(2, field => Step { operation: :input(field) })
  (one, otherwise) = (Operand.constant(:int(1)), Arm { guard: [], value: :constant(:nil) })
  was = Step { operation: :merge(Arm { guard: if_set(1), value: one }, otherwise) }
  now = Step { guard: if_set(0), operation: :merge(Arm { guard, value: one }, otherwise) }
  Rearrangement { before: inputs + [was], after: inputs + [now], old_ids: [0, 1, 2] }.is_faithful()
}

test "an arm may only gain the tests of its merge, and may lose none" {
  expect may_have_arm(if_set(1)) and may_have_arm(if_set(0) + if_set(1))
  expect not may_have_arm(if_set(0))
  expect not may_have_arm([Test { id: 0, expected: false }] + if_set(1))
}

test "no mark may be lost, even one that follows from no other" {
  expect not passes((after, _) => after[2].mark = each<Mark?>(none, :origin))
  expect not passes((after, _) => after[2].is_released = true)
  expect not passes((after, _) => after[2].inherits_mark = true)
}

// Whether a step under the first of two conditions may be moved under this guard.
fn may_move(before: GuardParts, guard: List<Test>, guard_parts: GuardParts) -> Bool {
  inputs = List<Step>.filled_by(2, field => Step { operation: :input(field) })
  was = Step { guard: if_set(0), operation: :calculate(:same, [:step(0)]), guard_parts: before }
  after = inputs + [Step { ..was, guard, guard_parts }]
  Rearrangement { before: inputs + [was], after, old_ids: [0, 1, 2] }.is_faithful()
}

test "a multiplier's own tests have to be the same ones after a move" {
  (guard, own_end, is_same) = each(
    (if_set(0) + if_set(1), 1, true),
    (if_set(1) + if_set(0), 1, false),
    (if_set(0) + if_set(1), 2, false),
    (if_set(0), 0, false),
  )
  expect may_move(GuardParts { own_end: 1 }, guard, GuardParts { own_end }) == is_same
}

test "a side's own tests have to be the same ones after a move" {
  (guard, side_start, is_same) = each(
    (if_set(1) + if_set(0), 1, true),
    (if_set(1) + if_set(0), 0, false),
    (if_set(0) + if_set(1), 1, false),
    (if_set(0), 1, false),
  )
  expect may_move(GuardParts { side_start: 0 }, guard, GuardParts { side_start }) == is_same
}

test "no step may change what it does" {
  expect not passes((after, _) => after[0].operation = :input(1))
  expect not passes((after, _) => after[2].operation = :calculate(:same, [:constant(:nil)]))
  expect not passes((after, _) => after[3].operation = :effect(:call("audit"), [:step(0)]))
}

test "no effect may be lost, repeated, moved or guarded differently" {
  expect not passes((after, _) => after[1].guard = if_set(0))
  expect not passes((after, _) => after[3].guard = each<List<Test>>([], if_set(2)))
  expect not passes((after, old_ids) => {
    after.truncate(3)
    old_ids.truncate(3)
  })

  expect not passes((after, old_ids) => {
    after.push(copy after[3])
    old_ids.push(4)
  })

  expect not passes((after, old_ids) => {
    after.push(after.remove(1))
    old_ids.push(old_ids.remove(1))
    after[2].operation = :effect(:call("audit"), [:step(1)])
  })
}
