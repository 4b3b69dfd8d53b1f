// Lets the edge stand in for one of the origin's stages, in a request that has nothing there but
// calculations. Where branches meet, a stage often has those just so that it can act on them.
import ./plan { Plan, Stage, site_of }
import ./steps { Guard, Id, Operand, Test, is_inside, simplified }

// Copies such calculations to the edge, and narrows the hand-overs to the requests that need more.
// Returns whether there were any.
pub fn add_copies(edit plan: Plan) -> Bool {
  claim plan.steps == old plan.steps

  var ids = List.filled(plan.hand_overs.size, List<Id>()), has_copies = false
  for id, place in plan.places { ids[place.stage].push(id) }
  for stage in 1..ids.size by 2 {
    if copy_stage(edit plan, stage, ids[stage]) { has_copies = true }
  }

  has_copies
}

fn copy_stage(edit plan: Plan, stage: Stage, ids: [Id]) -> Bool {
  claim plan.steps == old plan.steps

  var exits = List<Guard>()
  for id in ids {
    step = plan.steps[id]
    if exits.any(exit => is_inside(step.guard, exit)) { continue }

    arguments: List<Operand> = if step.operation is :calculate(_, operands) { operands } else { [] }
    if first_lack(plan, stage, step.guard, arguments) is some(exit) {
      exits.push(exit)
    } else if step.mark is not none {
      exits.push(step.guard)
    } else {
      plan.places[id].copy_at_edge = :passed_on
      :merge(first, second) = step.operation else continue
      for arm in [first, second] {
        lack = first_lack(plan, stage, arm.guard, [arm.value]) else continue
        if exits.any(exit => is_inside(lack, exit)) { continue }

        // An arm of a merge that was moved into a branch may hold for requests outside that branch.
        exits.push(if is_inside(lack, step.guard) { lack } else { step.guard })
      }
    }
  }

  exits = simplified(exits)
  for id in ids {
    if exits.any(exit => is_inside(plan.steps[id].guard, exit)) {
      plan.places[id].copy_at_edge = none
    }
  }

  if ids.all(id => plan.places[id].copy_at_edge is none) { return false }
  plan.hand_overs[stage - 1] = exits
  true
}

// The guard under which the edge would first lack one of these conditions or values.
fn first_lack(plan: Plan, stage: Stage, guard: [Test], operands: [Operand]) -> Guard? {
  for at, test in guard {
    if not edge_has(plan, stage, guard[..at], test.id) { return guard[..at] }
  }

  for operand in operands {
    if operand is :step(id) and not edge_has(plan, stage, guard, id) { return guard }
  }

  none
}

fn edge_has(plan: Plan, stage: Stage, guard: [Test], id: Id) -> Bool {
  place = plan.places[id]
  if place.stage == stage { return place.copy_at_edge is not none }
  plan.has_value(plan.end_of(stage - 1), guard, id)
}

// When the edge stands in for a stage, the origin isn't sent what only that stage would have used.
pub fn hold_back_unneeded(edit plan: Plan) {
  claim plan.steps == old plan.steps

  last_uses = last_uses_at_origin(plan)
  has_copies = Set.of(plan.places.filter_map(place => place.copy_at_edge.map(_ => place.stage)))
  for id, edit place in plan.places {
    if place.copy_at_edge is not none and last_uses[id] <= place.stage {
      place.copy_at_edge = :kept
    }

    if edit place.send is some(send) and has_copies.has(send.stage + 1) {
      send.is_brief = last_uses[id] == send.stage + 1
    }
  }
}

fn last_uses_at_origin(plan: Plan) -> List<Stage> {
  var last = List<Stage>.filled(plan.steps.size, 0)
  for id, place in plan.places {
    plan.steps[id].each_use((used, _) => note_use(edit last[used], place.stage))
    send = place.send else continue
    note_use(edit last[id], send.stage)
    for test in send.guard { note_use(edit last[test.id], send.stage) }
  }

  for stage, guards in plan.hand_overs {
    for guard in guards {
      for test in guard { note_use(edit last[test.id], stage) }
    }
  }

  last
}

fn note_use(edit last: Stage, stage: Stage) {
  if site_of(stage) == :origin { last = max(last, stage) }
}
