// The cut charges for a value even if only one branch needs it. This adjusts its schedule so that
// conditions are known before values have to go, and the sender can hold back what isn't needed.
import ./plan { Stage, site_of }
import ./steps { Id, Step }
import ./timetable { Windows }

pub fn adjust(windows: Windows, take stages: List<Stage>) -> List<Stage> {
  var users = List.filled(stages.size, List<Id>())
  for id, step in windows.steps { step.each_use((value, _) => users[value].push(id)) }

  deciding = deciding_steps(windows.steps)
  for id, is_deciding in deciding {
    if is_deciding and sooner_stage(windows, users, stages, id) is some(stage) {
      stages[id] = stage
    }
  }

  for id, is_deciding in reverse deciding {
    // A user that's in an earlier stage does without this condition.
    var limit =
      users[id].map(user => stages[user]).filter(stage => stage >= stages[id]).min() else continue

    // A condition waits for nothing but its own conditions.
    if is_deciding {
      limit = min(limit, guard_stage(windows.steps[id], stages) + 1)
    }

    stages[id] = windows.latest_beside(id, stages[id], limit)
  }

  stages
}

// An earlier stage at the other site, if the step's arguments are there anyway. Moving it there
// costs only the few bytes of its result.
fn sooner_stage(windows: Windows, users: [List<Id>], stages: [Stage], id: Id) -> Stage? {
  site = site_of(stages[id]).other()
  stage = try windows.earliest_at(id, site, stages)
  has_arguments = windows.steps[id].arguments().all(argument => {
    site_of(stages[argument]) == site
      or users[argument].any(user => site_of(stages[user]) == site and stages[user] <= stage)
  })

  if guard_stage(windows.steps[id], stages) <= stage < stages[id] and has_arguments {
    stage
  } else {
    none
  }
}

// The stage in which the last of a step's conditions is worked out.
fn guard_stage(step: Step, stages: [Stage]) -> Stage {
  step.guard.map(test => stages[test.id]).max() else 0
}

// Flags the conditions, and the numbers and bools that they're calculated from.
fn deciding_steps(steps: [Step]) -> List<Bool> {
  var is_deciding = List.filled(steps.size, false)
  for id, step in reverse steps {
    for test in step.guard { is_deciding[test.id] = true }
    if not is_deciding[id] { continue }
    for argument in step.arguments() {
      if not steps[argument].holds.can_be_long() { is_deciding[argument] = true }
    }
  }

  is_deciding
}
