// Which requests need the origin.
import ./plan { Plan, site_of }
import ./steps { Guard, Operand, Step, is_inside, simplified }

// Whether it's plain from the guards that the edge only hands over requests that need the origin.
pub fn wastes_no_trip(plan: Plan) -> Bool {
  // A request for which one of these holds needs the origin, or has ended before any hand-over.
  var settled = List<Guard>(), is_far = List<Bool>()
  for id, step in plan.steps {
    if step.is_effect() {
      if step.guard.find_where(test => is_far[test.id]) is some(at) {
        settled.push(step.guard[..at])
      } else if is_always_far(step, is_far) or (step.is_response() and plan.places[id].stage == 0) {
        settled.push(step.guard)
      }
    }

    is_far.push(is_always_far(step, is_far))
  }

  blocks = simplified(settled)
  every stage in 0..plan.hand_overs.size {
    site_of(stage) == :origin
      or plan.hand_overs[stage].all(guard => blocks.any(block => is_inside(guard, block)))
  }
}

// Whether no request can have this step without the origin, given the same of the earlier steps.
fn is_always_far(step: Step, is_far: [Bool]) -> Bool {
  step.is_tied_to_origin() or match step.operation {
    :input(_) => false
    :calculate(:either | :both | :or_else, [left, _]) => is_far_operand(left, is_far)
    :calculate(_, operands) | :effect(_, operands) =>
      operands.any(operand => is_far_operand(operand, is_far))
    :merge(first, second) =>
      is_far_operand(first.value, is_far) and is_far_operand(second.value, is_far)
  }
}

fn is_far_operand(operand: Operand, is_far: [Bool]) -> Bool { operand is :step(id) and is_far[id] }
