// Why a plan that passes the check runs as its steps would on one machine.
part of machine

// ## What a half has in its memory

spec fn Memory.has(self, id: Int) -> Bool { 0 <= id < @values.size and @values[id] is not none }

// Whatever it has is what the unsplit run has.
spec fn Memory.is_right(self) -> Bool {
  @values.size == @whole.values.size and every id, held in @values {
    if held is some(value) { value == @whole.values[id] }
  }
}

spec fn Memory.follows(self, whole: Trace) -> Bool { @whole == whole and @is_right() }

spec fn Memory.has_all_of(self, other: Memory) -> Bool {
  every id in 0..other.values.size {
    if other.has(id) { @has(id) }
  }
}

// It has all that was computed here, or sent here, before this point.
spec fn Memory.is_ready(self, plan: Plan, point: StagePoint) -> Bool {
  @is_right()
    and @values.size == plan.steps.size
    and plan.places.size == plan.steps.size
    and every id, place in plan.places {
      (if point.follows_step(place, id) and holds(plan.steps[id].guard, @whole.values) { @has(id) })
        and (if place.send is some(send)
            and point.follows_send(send)
            and holds(send.guard, @whole.values) {
              @has(id)
            })
    }
}

// The same between two stages, where some of what was sent may still be in the other half's queue.
// This leaves out what the origin only has during one stage.
spec fn Memory.is_up_to_date(
  self,
  plan: Plan,
  site: Site,
  stage: Int,
  queue: [(Id, Value)],
) -> Bool {
  plan.places.size == plan.steps.size and every id, place in plan.places {
    (if place.stage < stage
        and site_of(place.stage) == site
        and place.copy_at_edge != :kept
        and holds(plan.steps[id].guard, @whole.values) {
      @has(id) or is_queued(queue, id)
    })
      and (if place.send is some(send)
          and send.stage < stage
          and not send.is_brief
          and site_of(send.stage) != site
          and holds(send.guard, @whole.values) {
            @has(id) or is_queued(queue, id)
          })
  }
}

spec fn Memory.has_brief_values(self, plan: Plan, stage: Int) -> Bool {
  every id, place in plan.places {
    if place.send is some(send) and send.stage + 1 == stage and holds(send.guard, @whole.values) {
      @has(id)
    }
  }
}

spec fn Memory.can_test(self, guard: [Test]) -> Bool {
  every at, test in guard {
    if holds(guard[..at], @whole.values) { @has(test.id) }
  }
}

spec fn Memory.can_use(self, operand: Operand) -> Bool {
  if operand is :step(id) { @has(id) } else { true }
}

spec fn Memory.can_try(self, arm: Arm) -> Bool {
  @can_test(arm.guard) and if holds(arm.guard, @whole.values) { @can_use(arm.value) }
}

spec fn Memory.can_evaluate(self, step: Step) -> Bool {
  @is_right() and match step.operation {
    :input(_) => true
    :calculate(_, operands) | :effect(_, operands) => operands.all(operand => @can_use(operand))
    :merge(first, second) => @can_try(first) and @can_try(second)
  }
}

// A value is only used under a guard that includes the one under which it was made or sent.
proof fn step_can_run(plan: Plan, memory: Memory, id: Id) {
  require id < plan.steps.size, id < plan.places.size, plan.can_run(id)
  require memory.is_ready(plan, StagePoint { stage: plan.places[id].stage, next: id })
  claim memory.can_test(plan.steps[id].guard)
  claim if holds(plan.steps[id].guard, memory.whole.values) { memory.can_evaluate(plan.steps[id]) }
}

// ## Messages and hand-overs

spec fn is_queued(queue: [(Id, Value)], id: Int) -> Bool {
  any entry in queue { entry.0 == id }
}

spec fn is_sent_in(plan: Plan, whole: Trace, id: Int, stage: Stage, is_handing_over: Bool) -> Bool {
  plan.places.get(id) is some(place)
    and plan.steps.get(id) is some(step)
    and place.queued_under(step, stage, is_handing_over) is some(guard)
    and holds(guard, whole.values)
}

spec fn is_skipped(plan: Plan, whole: Trace, stage: Int) -> Bool {
  0 < stage <= plan.hand_overs.size
    and every guard in plan.hand_overs[stage - 1] { not holds(guard, whole.values) }
}

// A stage that's skipped has nothing to run or send, apart from what the edge has a copy of.
proof fn skipped_stage_is_idle(plan: Plan, whole: Trace, stage: Stage) {
  require plan.is_sound(), is_skipped(plan, whole, stage)
  claim every id, place in plan.places {
    if place.stage == stage and holds(plan.steps[id].guard, whole.values) {
      place.copy_at_edge is not none and not plan.steps[id].is_effect()
    }
  }

  claim every id, place in plan.places {
    if place.send is some(send) and send.stage == stage and holds(send.guard, whole.values) {
      is_copied_in(plan, whole, id, stage)
    }
  }
}

// ## Standing in for the origin

spec fn is_copied_in(plan: Plan, whole: Trace, id: Int, stage: Int) -> Bool {
  plan.places.get(id) is some(place)
    and plan.steps.get(id) is some(step)
    and place.stage == stage
    and place.copy_at_edge is not none
    and holds(step.guard, whole.values)
}

spec fn Memory.has_copies(self, plan: Plan, stage: Int, next: Int) -> Bool {
  every id in 0..next {
    if is_copied_in(plan, @whole, id, stage) { @has(id) }
  }
}

spec fn passes_copies_on(plan: Plan, whole: Trace, stage: Int, queue: [(Id, Value)]) -> Bool {
  every id, place in plan.places {
    if is_copied_in(plan, whole, id, stage) and place.copy_at_edge == :passed_on {
      is_queued(queue, id)
    }
  }
}

// It has run the stage, and the next one's copies too if it won't hand over.
spec fn Memory.can_end(self, plan: Plan, stage: Stage) -> Bool {
  @is_ready(plan, plan.end_of(stage))
    and if is_skipped(plan, @whole, stage + 1) { @has_copies(plan, stage + 1, plan.steps.size) }
}

// The edge is at this point of a stage that it stands in for.
spec fn Memory.is_standing_in(self, plan: Plan, point: StagePoint) -> Bool {
  point.stage > 0
    and @is_ready(plan, plan.end_of(point.stage - 1))
    and is_skipped(plan, @whole, point.stage)
    and @has_copies(plan, point.stage, point.next)
}

proof fn edge_has_operand(
  plan: Plan,
  memory: Memory,
  point: StagePoint,
  guard: [Test],
  operand: Operand,
) {
  require memory.is_standing_in(plan, point), plan.edge_can_use(point, guard, operand)
  claim if holds(guard, memory.whole.values) { memory.can_use(operand) }
}

proof fn edge_has_conditions(plan: Plan, memory: Memory, point: StagePoint, guard: [Test]) {
  require memory.is_standing_in(plan, point), plan.edge_can_test(point, guard)
  claim memory.can_test(guard)
}

proof fn copy_can_run(plan: Plan, memory: Memory, stage: Stage, id: Id) {
  spec point = StagePoint { stage: plan.places[id].stage, next: id }
  spec step = plan.steps[id]

  require id < plan.steps.size, id < plan.places.size, plan.can_run(id)
  require plan.places[id].stage == stage + 1, plan.places[id].copy_at_edge is not none

  claim not step.is_effect()
  claim if memory.is_standing_in(plan, point) and holds(step.guard, memory.whole.values) {
    need.is_near(step, memory.whole.values, memory.values)
  }

  if not memory.is_standing_in(plan, point) { return }
  if step.operation is :calculate(_, operands) and holds(step.guard, memory.whole.values) {
    prove every operand in operands { memory.can_use(operand) } by {
      edge_has_operand(plan, memory, point, step.guard, operand)
    }
  }
}

proof fn hand_over_can_be_tested(plan: Plan, memory: Memory, stage: Stage, guard: Guard) {
  require stage < plan.hand_overs.size, plan.is_sound(), memory.can_end(plan, stage)
  require plan.hand_overs[stage].has(guard)
  claim if is_skipped(plan, memory.whole, stage + 1) { memory.can_test(guard) }

  if is_skipped(plan, memory.whole, stage + 1) and site_of(stage) == :edge {
    edge_has_conditions(plan, memory, plan.end_of(stage + 1), guard)
  }
}

proof fn value_can_be_queued(
  plan: Plan,
  memory: Memory,
  stage: Stage,
  id: Id,
  is_handing_over: Bool,
  guard: [Test],
) {
  require plan.is_sound(), memory.can_end(plan, stage), id < plan.steps.size
  require is_handing_over or is_skipped(plan, memory.whole, stage + 1)
  require plan.places[id].queued_under(plan.steps[id], stage, is_handing_over) == guard
  claim memory.can_test(guard) and if holds(guard, memory.whole.values) { memory.has(id) }
  claim plan.is_public(guard) and not plan.steps[id].is_central()

  if plan.places[id].stage == stage + 1
      and plan.places[id].copy_at_edge is not none
      and not is_handing_over {
    edge_has_conditions(
      plan,
      memory,
      StagePoint { stage: stage + 1, next: id },
      plan.steps[id].guard,
    )
  }
}

// ## What the edge did when it was alone

// The effects of the steps before `done` are all the edge's, and none is the response.
spec fn is_head_start(plan: Plan, whole: Trace, done: Int) -> Bool {
  plan.places.size == plan.steps.size and every id, step in plan.steps {
    if id < done and step.is_effect() and holds(step.guard, whole.values) {
      site_of(plan.places[id].stage) == :edge and not step.is_response()
    }
  }
}

spec fn Memory.has_done(self, plan: Plan, done: Int) -> Bool {
  every id, step in plan.steps {
    if id < done and step.is_effect() and holds(step.guard, @whole.values) { @has(id) }
  }
}

// ## The order of effects

// The effects so far begin the unsplit run's, and are those of the steps before this point, or
// before `done`.
spec fn are_effects_before(
  plan: Plan,
  whole: Trace,
  point: StagePoint,
  done: Id,
  effects: [Effect],
) -> Bool {
  effects.is_prefix_of(whole.effects) and every at, id in whole.sources {
    id < plan.places.size
      and (at < effects.size)
        == (id < done
          or plan.places[id].stage < point.stage
          or (plan.places[id].stage == point.stage and id < point.next))
  }
}

// An effect that's about to happen is the unsplit run's next one. If another came first there, it
// would be in a later stage here, which the check only allows if no request has both.
proof fn effect_is_next(
  plan: Plan,
  whole: Trace,
  inputs: [Value],
  stores: Stores,
  id: Id,
  done: Id,
  effects: [Effect],
) {
  require id < plan.steps.size, plan.places.size == plan.steps.size, plan.keeps_its_turn(id)
  require whole.is_run_of(plan.steps, inputs, stores), holds(plan.steps[id].guard, whole.values)
  require are_effects_before(
    plan,
    whole,
    StagePoint { stage: plan.places[id].stage, next: id },
    done,
    effects,
  )
  claim if plan.steps[id].is_effect() and id >= done {
    whole.positions[id] == effects.size and whole.sources.get(effects.size) == id
  }
}

spec fn only_responds_last(effects: [Effect]) -> Bool {
  every at, effect in effects {
    if effect.target == :respond { at == effects.size - 1 }
  }
}

// The check only allows an effect below a response if no request has both.
proof fn response_is_last(plan: Plan, whole: Trace, inputs: [Value], stores: Stores) {
  require plan.is_sound(), whole.is_run_of(plan.steps, inputs, stores)
  claim only_responds_last(whole.effects) by {
    prove every at in 1..whole.effects.size { whole.effects[at - 1].target != :respond } by {
      spec earlier = whole.sources[at - 1]
      spec later = whole.sources[at]
      prove whole.explains(earlier, plan.steps[earlier], inputs, stores)
      prove plan.keeps_its_turn(later) and earlier < later
      prove not plan.steps[earlier].is_response()
    }
  }
}

proof fn response_is_seen(
  plan: Plan,
  whole: Trace,
  inputs: [Value],
  stores: Stores,
  stage: Stage,
  done: Id,
  effects: [Effect],
) {
  require whole.is_run_of(plan.steps, inputs, stores), only_responds_last(whole.effects)
  require is_head_start(plan, whole, done)
  require are_effects_before(plan, whole, plan.end_of(stage), done, effects)
  claim ends_with_response(effects) == has_responded_by(plan, whole.values, stage)
}
