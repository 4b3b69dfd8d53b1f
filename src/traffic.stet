// The messages of a request, worked out from the plan and the steps' values alone. Only proofs use
// this.
import ./plan { Plan, Stage, site_of }
import ./steps { Id }
import ./syntax { Site }
import ./unsplit { holds }
import ./values { Value }

// A message, and the stage at which its receiver carries on.
pub spec data Sent { stage: Int, values: List<(Id, Value)> }

pub spec data Traffic { site: Site, queue: List<(Id, Value)>, messages: List<Sent> }

// The messages of a request that goes through the stages.
pub spec fn messages_for(plan: Plan, values: [Value]) -> [Sent] {
  traffic_before(plan, values, plan.hand_overs.size).messages
}

pub spec fn traffic_before(plan: Plan, values: [Value], next: Size) -> Traffic {
  if next == 0 { return Traffic { site: :edge, queue: [], messages: [] } }
  stage = next - 1
  before = traffic_before(plan, values, stage)
  if site_of(stage) != before.site or has_responded_by(plan, values, stage) { return before }

  queue = before.queue + queued_in(plan, values, stage, plan.places.size)
  if not hands_over(plan, values, stage) { return Traffic { ..before, queue } }
  Traffic {
    site: before.site.other(),
    queue: [],
    messages: before.messages + [Sent { stage: next, values: queue }],
  }
}

pub spec fn has_responded_by(plan: Plan, values: [Value], stage: Int) -> Bool {
  any id, step in plan.steps {
    step.is_response()
      and plan.places.get(id) is some(place)
      and place.stage <= stage
      and holds(step.guard, values)
  }
}

pub proof fn ends_at_response(plan: Plan, values: [Value], stage: Size, next: Size) {
  require has_responded_by(plan, values, stage), stage <= next
  decreases next
  claim traffic_before(plan, values, next).messages == traffic_before(plan, values, stage).messages

  if stage < next { ends_at_response(plan, values, stage, next - 1) }
}

// What a stage queues of the steps before `next`.
pub spec fn queued_in(plan: Plan, values: [Value], stage: Stage, next: Id) -> [(Id, Value)] {
  if next == 0 { return [] }
  id: Id = next - 1
  before = queued_in(plan, values, stage, id)
  if not is_queued_in(plan, values, stage, id) { return before }
  before + [(id, values.get(id) else :nil)]
}

pub spec fn is_queued_in(plan: Plan, values: [Value], stage: Stage, id: Id) -> Bool {
  plan.places.get(id) is some(place)
    and plan.steps.get(id) is some(step)
    and place.queued_under(step, stage, hands_over(plan, values, stage)) is some(guard)
    and holds(guard, values)
}

pub spec fn hands_over(plan: Plan, values: [Value], stage: Int) -> Bool {
  plan.hand_overs.get(stage) is some(guards) and any guard in guards { holds(guard, values) }
}
