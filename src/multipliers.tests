fn guard_of(ids: [Id]) -> Guard { ids.map(id => Test { id, expected: true }) }

// A multiplier that was written under condition 0, and on a side that condition 1 may skip.
fn multiplier_in_side() -> Step {
  Step {
    guard: guard_of([0, 1]),
    operation: :calculate(:replace, [:step(2), :step(2), :step(2)]),
    guard_parts: GuardParts { own_end: 1, side_start: 1 },
  }
}

test "a move only changes the tests between a multiplier's own and its side's" {
  var step = multiplier_in_side()
  for outer in [guard_of([0, 3, 4]), guard_of([0, 4]), guard_of([0])] {
    move_under(edit step, outer)
    expect step.guard == outer + guard_of([1])
    expect outer_guard(step) == outer
    expect kept_tests(step) == guard_of([0, 1])
  }
}

test "a use inside a side counts as one under its outer guard" {
  each_outer_use(multiplier_in_side(), (id, guard) => if id != 0 { expect guard == guard_of([0]) })
}
