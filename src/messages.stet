// Works out what each stage sends, and when it hands over, once every step has its stage.
import ./placement { Schedule, bytes_per_value }
import ./plan { Place, Plan, Send, Stage, site_of }
import ./standing_in
import ./steps {
  Guard, Id, Step, Test, cut_to_shared, each_test, is_inside, public_part, simplified,
}

// The other half first needs a value in this stage, and only ever needs it under this guard.
data Need { stage: Stage, guard: Guard }

pub fn plan_messages(take steps: List<Step>, schedule: Schedule) -> Plan {
  claim result.steps == old steps

  stages = schedule.stages
  hand_overs = hand_overs_for(steps, schedule)
  var plan = Plan { steps, places: stages.map(stage => Place { stage }), hand_overs }
  standing_in.add_copies(edit plan)

  // What may be a condition is sent as soon as it's made, so that other sends can depend on it.
  needs = needs_of(plan)
  for id, need in needs {
    if need is not none {
      plan.places[id].send = Send { stage: stages[id], guard: plan.steps[id].guard }
    }
  }

  for id, need in needs {
    if need is some(known) and plan.steps[id].holds is :text | :int | :list {
      plan.places[id].send = sparing_send(plan, id, known)
    }
  }

  standing_in.hold_back_unneeded(edit plan)
  plan
}

// A stage hands over if the request has to visit the next, or has work there that only its half can
// do. The last stage has no next.
fn hand_overs_for(steps: [Step], schedule: Schedule) -> List<List<Guard>> {
  var guards = copy schedule.visits[1..]
  guards.push([])
  for id, stage in schedule.stages {
    if stage > 0 and not standing_in.can_stand_in(steps[id], stage) {
      guards[stage - 1].push(public_part(steps, steps[id].guard))
    }
  }

  guards.map(stage_guards => simplified(stage_guards))
}

fn needs_of(plan: Plan) -> List<Need?> {
  var needs = List<Need?>.filled(plan.steps.size, none)
  for user, step in plan.steps {
    place = plan.places[user]
    step.each_use((id, guard) => {
      note_use(edit needs[id], plan, id, place.stage, guard)

      // A round trip matters more than bytes, so the edge is sent all that its copies may use.
      if place.copy_at_edge is not none
          and plan.places[id].stage < place.stage
          and not plan.is_reached(place.stage, guard) {
        note_use(edit needs[id], plan, id, place.stage - 1, guard)
      }
    })
  }

  for stage, guards in plan.hand_overs {
    for hand_over in guards {
      each_test(hand_over, 0, (id, guard) => note_use(edit needs[id], plan, id, stage, guard))
    }
  }

  needs
}

fn note_use(edit need: Need?, plan: Plan, id: Id, stage: Stage, used_under: [Test]) {
  made = plan.places[id]

  // The edge makes its own copy of a value from the stage that it stands in for.
  if site_of(stage) == site_of(made.stage) or stage < made.stage { return }

  // A hoisted value's own tests may be spread among those of its user.
  own = plan.steps[id].guard[..]
  guard = if plan.steps[id].is_hoisted and not is_inside(used_under, own) {
    own
  } else {
    used_under
  }

  if edit need is some(known) {
    known.stage = min(known.stage, stage)
    cut_to_shared(edit known.guard, guard, own.size)
  } else {
    need = Need { stage, guard }
  }
}

// Sends a value in as few requests as it can. A later stage may know more about whether it's
// needed.
fn sparing_send(plan: Plan, id: Id, need: Need) -> Send {
  var best = Send { stage: plan.places[id].stage, guard: plan.steps[id].guard }
  needed_under = public_part(plan.steps, need.guard)
  for stage in best.stage..need.stage by 2 {
    // Its own stage may be one that the edge stands in for, and then nothing has to be sent.
    is_own = stage == plan.places[id].stage
    if not (is_own or plan.is_reached(stage, needed_under)) { continue }

    guard = known_part(plan, stage, needed_under, best.guard.size)
    if guard.size > best.guard.size and (is_own or plan.is_reached(stage, guard)) {
      best = Send { stage, guard }
    }
  }

  best
}

// As much of a guard as can be tested at the end of a stage, given that its first tests can.
fn known_part(plan: Plan, stage: Stage, guard: [Test], known: Size) -> Guard {
  for at in known..guard.size {
    if not plan.has_value(plan.end_of(stage), guard[..at], guard[at].id) { return guard[..at] }
  }

  guard
}

// A measure for comparing plans. Unlike the cut, it knows what's sent for the edge's copies, and
// counts a value for less with each condition that can hold it back.
pub fn likely_traffic(plan: Plan) -> i128 {
  var total: i128 = 0
  for id, place in plan.places {
    step = plan.steps[id]
    if place.send is some(send) { total += weight_of(step, send.guard) }
    if place.copy_at_edge == :passed_on { total += weight_of(step, step.guard) }
  }

  total
}

// In thousandths of a byte.
fn weight_of(step: Step, guard: [Test]) -> i128 {
  i128(step.size + bytes_per_value) * 1000 / (1 + guard.size)
}
