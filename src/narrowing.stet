// Moves each calculation into the innermost branch that holds all its uses, and drops the ones that
// have none. A request then never visits the origin for a value that only another branch needs.
import ./multipliers { each_outer_use, is_in_public_side, move_under, outer_guard }
import ./rearrangement { Rearrangement }
import ./scoping { is_in_order }
import ./steps { Arm, Guard, Id, Operand, Step, Test, cut_to_shared, public_part }
import ./widening

pub fn narrow(steps: [Step]) -> List<Step> {
  claim is_in_order(steps) and is_in_order(result)
  claim rearrangement.has_same_effects(steps, result)

  var (narrowed, old_ids) = in_order_of_need(with_narrow_guards(steps))
  widening.widen(edit narrowed, steps, old_ids)
  if not (Rearrangement { before: steps, after: narrowed, old_ids }).is_faithful() {
    panic("narrowing changed what the steps do")
  }

  narrowed
}

fn with_narrow_guards(take steps: List<Step>) -> List<Step> {
  var needed_under = List<Guard?>.filled(steps.size, none)
  for id in reverse 0..steps.size {
    if not is_kept_in_place(steps[id]) {
      guard = needed_under[id].take() else continue

      // The edge may have to run a step that isn't central, and can't see a central condition.
      // A side's steps all move together, so that goes for each of them.
      is_hidden = steps[id].is_central() and not is_in_public_side(steps[id], steps)
      outer: Guard = if is_hidden { guard } else { public_part(steps, guard) }
      move_under(edit steps[id], outer)
    }

    each_outer_use(steps[id], (used, guard) => {
      if edit needed_under[used] is some(shared) {
        cut_to_shared(edit shared, guard, outer_guard(steps[used]).size)
      } else {
        needed_under[used] = guard
      }
    })
  }

  steps
}

fn is_kept_in_place(step: Step) -> Bool { step.operation is :input(_) | :effect(_, _) }

// Puts each calculation just before its first use, and so after the conditions of its new guard.
// Also returns where each step was.
fn in_order_of_need(steps: [Step]) -> (List<Step>, List<Id>) {
  var ordered = List<Step>(), old_ids = List<Id>()
  var new_ids = List<Id?>.filled(steps.size, none)
  for root, step in steps {
    if not is_kept_in_place(step) { continue }

    var waiting: List<Id> = [root]
    while waiting.last() is some(id) {
      var missing: Id? = none
      steps[id].each_use((used, _) => if missing is none and new_ids[used] is none {
        missing = used
      })

      if missing is some(used) {
        waiting.push(used)
      } else {
        new_ids[id] = ordered.size
        ordered.push(renumbered(steps[id], new_ids))
        old_ids.push(id)
        _ = waiting.pop()
      }
    }
  }

  (ordered, old_ids)
}

fn renumbered(take step: Step, new_ids: [Id?]) -> Step {
  renumber_guard(edit step.guard, new_ids)
  for edit id in step.follows { renumber(edit id, new_ids) }
  for edit entry in step.other_sizes { renumber(edit entry.0, new_ids) }
  match edit step.operation {
    :input(_) => {}
    :calculate(_, operands) | :effect(_, operands) => for edit operand in operands {
      if edit operand is :step(id) { renumber(edit id, new_ids) }
    }
    :merge(first, second) => {
      renumber_arm(edit first, new_ids)
      renumber_arm(edit second, new_ids)
    }
  }

  step
}

fn renumber_arm(edit arm: Arm, new_ids: [Id?]) {
  renumber_guard(edit arm.guard, new_ids)
  if edit arm.value is :step(id) { renumber(edit id, new_ids) }
}

fn renumber_guard(edit guard: [Test], new_ids: [Id?]) {
  for edit test in guard { renumber(edit test.id, new_ids) }
}

fn renumber(edit id: Id, new_ids: [Id?]) {
  id = new_ids[id] else panic("a step comes after those that it uses")
}
