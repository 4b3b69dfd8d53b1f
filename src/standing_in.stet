// Lets the edge stand in for one of the origin's stages, in a request that has nothing there but
// unmarked calculations. Where branches meet, a stage often has those to find an effect's
// condition.
import ./plan { Plan, Stage, site_of }
import ./steps { Step }

// Gives the edge a copy of each step that some requests have without a hand-over to its stage.
pub fn add_copies(edit plan: Plan) {
  claim plan.steps == old plan.steps

  for id, step in plan.steps {
    stage = plan.places[id].stage
    if can_stand_in(step, stage) and not plan.is_reached(stage, step.guard) {
      plan.places[id].copy_at_edge = :passed_on
    }
  }
}

pub fn can_stand_in(step: Step, stage: Stage) -> Bool {
  site_of(stage) == :origin and step.mark is none
}

// When the edge stands in for a stage, the origin isn't sent what only that stage would have used.
pub fn hold_back_unneeded(edit plan: Plan) {
  claim plan.steps == old plan.steps

  has_copies = Set.of(plan.places.filter_map(place => place.copy_at_edge.map(_ => place.stage)))
  if has_copies.is_empty() { return }

  last_uses = last_uses_at_origin(plan)
  for id, edit place in plan.places {
    if place.copy_at_edge is not none and last_uses[id] <= place.stage {
      place.copy_at_edge = :kept
    }

    if edit place.send is some(send) and has_copies.has(send.stage + 1) {
      send.is_brief = last_uses[id] == send.stage + 1
    }
  }
}

fn last_uses_at_origin(plan: Plan) -> List<Stage> {
  var last = List<Stage>.filled(plan.steps.size, 0)
  for id, place in plan.places {
    plan.steps[id].each_use((used, _) => note_use(edit last[used], place.stage))
    send = place.send else continue
    note_use(edit last[id], send.stage)
    for test in send.guard { note_use(edit last[test.id], send.stage) }
  }

  for stage, guards in plan.hand_overs {
    for guard in guards {
      for test in guard { note_use(edit last[test.id], stage) }
    }
  }

  last
}

fn note_use(edit last: Stage, stage: Stage) {
  if site_of(stage) == :origin { last = max(last, stage) }
}
