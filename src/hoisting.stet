// Frees each calculation from the conditions that are only known after its stage. No calculation
// can fail or has an effect, so a request that turns out not to use one only wastes the work. Where
// that could be far too much, the step's kept tests are known by its stage.
import ./multipliers { kept_tests, move_under, outer_guard }
import ./plan { Stage }
import ./rearrangement { Rearrangement, has_same_effects }
import ./scoping { is_in_order }
import ./steps { Id, Step }

pub fn hoist(steps: [Step], stages: [Stage]) -> List<Step> {
  claim is_in_order(steps) and is_in_order(result) and has_same_effects(result, steps)

  // What's marked, released or central-only stays under all its conditions.
  claim result.size == steps.size
    and every id, step in steps { step.mark is none or result[id] == step }

  // No step leaves a condition that it has to keep.
  claim every id, step in steps { kept_tests(result[id]) == kept_tests(step) }

  hoisted = List<Step>.filled_by(steps.size, id => {
    if steps[id].mark is none {
      without_later_tests(steps[id], stages[id], stages)
    } else {
      steps[id]
    }
  })

  // Putting the tests back would only be narrowing.
  old_ids = List<Id>.filled_by(steps.size, id => id)
  if not (Rearrangement { before: hoisted, after: steps, old_ids }).is_faithful() {
    panic("hoisting changed what the steps do")
  }

  hoisted
}

fn without_later_tests(take step: Step, stage: Stage, stages: [Stage]) -> Step {
  if step.guard.all(test => stages[test.id] <= stage) { return step }

  step.is_hoisted = true
  move_under(edit step, outer_guard(step).filter(test => stages[test.id] <= stage))
  if edit step.operation is :merge(first, second) {
    first.guard.retain(test => stages[test.id] <= stage)
    second.guard.retain(test => stages[test.id] <= stage)
  }

  step
}
