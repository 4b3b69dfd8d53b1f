// Takes a marked calculation back out of a branch, if waiting for its condition would cost a round
// trip. Narrowing can't harm a calculation with no mark, which can always run beside its user.
import ./multipliers { each_outer_use, move_under, outer_guard }
import ./plan { Stage, site_of }
import ./steps { Guard, Id, Step, public_part, simplified }
import ./timetable { first_stages }

// What's known of a step from before it was narrowed.
data Start {
  stage: Stage,  // The earliest that it could have.
  // It and all that it's made from can run by then, without taking any request out of its way.
  is_on_the_way: Bool = true,
}

const no_deadline = Int.max_value()

// `old_ids` has the position in `lowered` of each step, whose guard may have grown since.
pub fn widen(edit steps: [Step], lowered: [Step], old_ids: [Id]) {
  starts = starts_of(lowered)
  var guard_sizes = steps.map(step => outer_guard(step).size)

  // The last stage in which each step can run without delaying an effect.
  var deadlines = List.filled(steps.size, no_deadline)
  for id in reverse 0..steps.size {
    start = starts[old_ids[id]]
    if steps[id].is_effect() { deadlines[id] = start.stage }
    if not start.is_on_the_way { deadlines[id] = no_deadline }

    // What a widened step is made from has to come out of the branch with it.
    var outer = copy steps[id].guard[..guard_sizes[id]]
    if steps[id].mark is some(mark) and deadlines[id] != no_deadline {
      if site_of(deadlines[id]) != mark.site { deadlines[id] -= 1 }
      if outer.find_where(test => starts[old_ids[test.id]].stage > deadlines[id]) is some(late) {
        outer.truncate(late)
      }
    }

    move_under(edit steps[id], outer)
    each_outer_use(steps[id], (used, guard) => {
      deadlines[used] = min(deadlines[used], deadlines[id])
      guard_sizes[used] = min(guard_sizes[used], guard.size)
    })
  }
}

fn starts_of(steps: [Step]) -> List<Start> {
  var starts = first_stages(steps).map(stage => Start { stage })
  visits = visits_of(steps, starts)
  for id, step in steps {
    if step.is_effect() { continue }
    var is_on_the_way = step.mark is none
      or visits.get(starts[id].stage) is some(guards)
        and guards.any(guard => step.guard.starts_with(guard))
    step.each_use((used, _) => if not starts[used].is_on_the_way { is_on_the_way = false })
    starts[id].is_on_the_way = is_on_the_way
  }

  starts
}

// For each stage, the guards under which a request goes through it for the sake of its effects.
fn visits_of(steps: [Step], starts: [Start]) -> List<List<Guard>> {
  var guards: List<List<Guard>> = [[[]]]
  for id, step in steps {
    if not step.is_effect() { continue }
    guards.grow_to(starts[id].stage + 1, [])
    guards[starts[id].stage].push(public_part(steps, step.guard))
  }

  guards[guards.size - 1].push([])
  guards.map(stage_guards => simplified(stage_guards))
}
