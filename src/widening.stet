// Takes a marked calculation back out of a branch, if waiting for its condition would cost a round
// trip. Narrowing can't harm a calculation with no mark, which can always run beside its user.
import ./multipliers { each_outer_use, move_under, outer_guard }
import ./plan { Stage, site_of }
import ./stage_guards { StageGuards }
import ./steps { Id, Step }
import ./timetable { first_stages }

// What's known of a step from before it was narrowed.
data Start {
  stage: Stage,  // The earliest that it could have.
  // It and all that it's made from can run by then, without taking any request out of its way.
  is_on_the_way: Bool = true,
}

const no_deadline = Int.max_value()

// `old_ids` has the position in `lowered` of each step, whose guard may have grown since.
pub fn widen(edit steps: [Step], lowered: [Step], old_ids: [Id]) {
  starts = starts_of(lowered)
  var guard_sizes = steps.map(step => outer_guard(step).size)

  // The last stage in which each step can run without delaying an effect.
  var deadlines = List.filled(steps.size, no_deadline)
  for id in reverse 0..steps.size {
    start = starts[old_ids[id]]
    if steps[id].is_effect() { deadlines[id] = start.stage }
    if not start.is_on_the_way { deadlines[id] = no_deadline }

    // What a widened step is made from has to come out of the branch with it.
    var outer = copy steps[id].guard[..guard_sizes[id]]
    if steps[id].mark is some(mark) and deadlines[id] != no_deadline {
      if site_of(deadlines[id]) != mark.site { deadlines[id] -= 1 }
      if outer.find_where(test => starts[old_ids[test.id]].stage > deadlines[id]) is some(late) {
        outer.truncate(late)
      }
    }

    move_under(edit steps[id], outer)
    each_outer_use(steps[id], (used, guard) => {
      deadlines[used] = min(deadlines[used], deadlines[id])
      guard_sizes[used] = min(guard_sizes[used], guard.size)
    })
  }
}

fn starts_of(steps: [Step]) -> List<Start> {
  var starts = first_stages(steps).map(stage => Start { stage })
  effect_stages = List<Stage?>.filled_by(steps.size, id => {
    if steps[id].is_effect() { starts[id].stage } else { none }
  })

  last_stage = effect_stages.filter_map(stage => stage).max() else panic("a handler responds")
  effects = StageGuards.new(steps, last_stage, id => effect_stages[id])
  for id, step in steps {
    if step.is_effect() { continue }
    stage = starts[id].stage
    var is_on_the_way =
      step.mark is none or (stage <= last_stage and effects.covers(stage, step.guard))
    step.each_use((used, _) => if not starts[used].is_on_the_way { is_on_the_way = false })
    starts[id].is_on_the_way = is_on_the_way
  }

  starts
}
