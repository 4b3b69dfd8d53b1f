// The `replace`s and `join`s that wait for their conditions, and how steps are moved around them.
//
// A multiplier is a `replace` or a `join` whose last argument isn't a literal. It repeats that
// argument, so a request can make the result far larger than all that it sent. It's therefore only
// worked out where the handler's text gets to it, which takes two things:
//
// - It keeps the conditions that it was written under, wherever it's moved.
// - An `and`, an `or` or a `??` that has one on its right side becomes a branch. That branch, here
//   called a side, mustn't change where anything else goes. So the passes move all its steps
//   together, as if they were still one calculation, and only look at the guard outside it.
import ./steps { Guard, Id, Step, Test }
import ./syntax { Expression }
import ./values { Function }

pub fn is_multiplier(function: Function, arguments: [Expression]) -> Bool {
  function is :replace | :join and arguments.last()?.form is not some(:literal(_))
}

pub fn has_multiplier(expression: Expression) -> Bool {
  match expression.form {
    :literal(_) | :variable(_) => false
    :read(_, inner) | :release(inner) => has_multiplier(inner)
    :apply(function, arguments) =>
      is_multiplier(function, arguments) or arguments.any(has_multiplier)
  }
}

// Two positions that divide a step's guard. A move may only add or drop tests between them.
//
//     |------------ outer guard ------------|
//     | a multiplier's own | free to change | a side's own |
//     0                 own_end         side_start
pub data GuardParts {
  own_end: Size = 0,
  side_start: Size? = none,  // A step that isn't part of a side has none.
}

pub fn outer_guard(step: Step) -> [Test] {
  step.guard[..step.guard_parts.side_start else step.guard.size]
}

// The tests that no move may take from the step.
pub fn kept_tests(step: Step) -> Guard {
  step.guard.first_items(step.guard_parts.own_end) + step.guard[outer_guard(step).size..]
}

// Gives the step another outer guard.
pub fn move_under(edit step: Step, take outer: Guard) {
  side_start = step.guard_parts.side_start else {
    step.guard = outer
    return
  }

  step.guard = outer + step.guard[side_start..]
  step.guard_parts.side_start = outer.size
  if edit step.operation is :merge(first, second) {
    first.guard = outer + first.guard[side_start..]
    second.guard = outer + second.guard[side_start..]
  }
}

// Like `Step.each_use`, but a use inside a side counts as one under that side's outer guard.
pub fn each_outer_use(step: Step, visit: fn(Id, [Test])) {
  limit = step.guard_parts.side_start else Size.largest()
  step.each_use((id, guard) => visit(id, guard.first_items(limit)))
}

// Whether the step is part of a side that the edge may have other steps of.
pub fn is_in_public_side(step: Step, steps: [Step]) -> Bool {
  step.guard_parts.side_start is not none
    and not outer_guard(step).any(test => steps[test.id].is_central())
}
