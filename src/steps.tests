fn yes(id: Id) -> Test { Test { id, expected: true } }
fn no(id: Id) -> Test { Test { id, expected: false } }

test "both sides of an if are the whole of it" {
  expect simplified([[yes(0), no(1)], [no(0)], [yes(0), yes(1)]]) == [[]]
  expect simplified([[yes(0), no(1)], [yes(2)], [yes(0)], [yes(0)]]) == [[yes(0)], [yes(2)]]
}

type Condition = Int where 0 <= it < 3

fn any_holds(guards: [Guard], truth: [Bool]) -> Bool {
  guards.any(guard => guard.all(test => truth[test.id] == test.expected))
}

test "simplified guards hold just when the given ones do" (
  tests: List<List<(Condition, Bool)>>,
  truth: [Bool; 3],
) {
  guards = tests.map(guard => guard.map(((id, expected)) => Test { id, expected }))
  expect any_holds(simplified(guards), truth) == any_holds(guards, truth)
}
