// Why a plan that passes the check runs as its steps would on one machine.
part of machine

// ## What a half has in its memory

spec fn Memory.has(self, id: Int) -> Bool { 0 <= id < @values.size and @values[id] is not none }

// Whatever it has is what the unsplit run has.
spec fn Memory.is_right(self) -> Bool {
  @values.size == @whole.values.size and every id, held in @values {
    if held is some(value) { value == @whole.values[id] }
  }
}

spec fn Memory.follows(self, whole: Trace) -> Bool { @whole == whole and @is_right() }

// It has all that was computed here, or sent here, before this point.
spec fn Memory.is_ready(self, plan: Plan, point: Point) -> Bool {
  @is_right()
    and @values.size == plan.steps.size
    and plan.places.size == plan.steps.size
    and every id, place in plan.places {
      (if point.follows_step(place, id) and holds(plan.steps[id].guard, @whole.values) { @has(id) })
        and (if place.send is some(send)
            and point.follows_send(send)
            and holds(send.guard, @whole.values) {
              @has(id)
            })
    }
}

// The same between two stages, where some of what was sent may still be in the other half's queue.
spec fn Memory.is_up_to_date(
  self,
  plan: Plan,
  site: Site,
  stage: Int,
  queue: [(Id, Value)],
) -> Bool {
  plan.places.size == plan.steps.size and every id, place in plan.places {
    (if place.stage < stage
        and site_of(place.stage) == site
        and holds(plan.steps[id].guard, @whole.values) {
      @has(id)
    })
      and (if place.send is some(send)
          and send.stage < stage
          and site_of(send.stage) != site
          and holds(send.guard, @whole.values) {
            @has(id) or is_queued(queue, id)
          })
  }
}

spec fn Memory.can_test(self, guard: [Test]) -> Bool {
  every at, test in guard {
    if holds(guard[..at], @whole.values) { @has(test.id) }
  }
}

spec fn Memory.can_use(self, operand: Operand) -> Bool {
  if operand is :step(id) { @has(id) } else { true }
}

spec fn Memory.can_try(self, arm: Arm) -> Bool {
  @can_test(arm.guard) and if holds(arm.guard, @whole.values) { @can_use(arm.value) }
}

spec fn Memory.can_evaluate(self, step: Step) -> Bool {
  @is_right() and match step.operation {
    :input(_) => true
    :calculate(_, operands) | :effect(_, operands) => operands.all(operand => @can_use(operand))
    :merge(first, second) => @can_try(first) and @can_try(second)
  }
}

// A value is only used under a guard that begins with the one under which it was made or sent.
proof fn step_can_run(plan: Plan, memory: Memory, id: Id) {
  require id < plan.steps.size, id < plan.places.size, plan.can_run(id)
  require memory.is_ready(plan, Point { stage: plan.places[id].stage, next: id })
  claim memory.can_test(plan.steps[id].guard)
  claim if holds(plan.steps[id].guard, memory.whole.values) { memory.can_evaluate(plan.steps[id]) }
}

// ## Messages and hand-overs

spec fn is_queued(queue: [(Id, Value)], id: Int) -> Bool {
  any entry in queue { entry.0 == id }
}

spec fn is_sent_in(plan: Plan, whole: Trace, id: Int, stage: Int) -> Bool {
  plan.places.get(id) is some(place)
    and place.send is some(send)
    and send.stage == stage
    and holds(send.guard, whole.values)
}

spec fn is_skipped(plan: Plan, whole: Trace, stage: Int) -> Bool {
  0 < stage <= plan.hand_overs.size
    and every guard in plan.hand_overs[stage - 1] { not holds(guard, whole.values) }
}

proof fn skipped_guard_fails(plan: Plan, whole: Trace, stage: Stage, guard: [Test]) {
  require is_skipped(plan, whole, stage), plan.is_reached(stage, guard)
  claim not holds(guard, whole.values)
}

proof fn skipped_stage_is_idle(plan: Plan, whole: Trace, stage: Stage) {
  require plan.is_sound(), is_skipped(plan, whole, stage)
  claim every id, place in plan.places {
    if place.stage == stage { not holds(plan.steps[id].guard, whole.values) }
  }

  claim every id, place in plan.places { not is_sent_in(plan, whole, id, stage) } by {
    if place.send is some(send) and send.stage == stage {
      skipped_guard_fails(plan, whole, stage, send.guard)
    }
  }
}

// ## The order of effects

// The effects so far begin the unsplit run's, and are those of the steps before this point.
spec fn are_effects_before(plan: Plan, whole: Trace, point: Point, effects: [Effect]) -> Bool {
  effects.is_prefix_of(whole.effects) and every at, id in whole.sources {
    id < plan.places.size
      and (at < effects.size)
        == (plan.places[id].stage < point.stage
          or (plan.places[id].stage == point.stage and id < point.next))
  }
}

// An effect that's about to happen is the unsplit run's next one. If another came first there, it
// would be in a later stage here, which the check only allows if no request has both.
proof fn effect_is_next(
  plan: Plan,
  whole: Trace,
  inputs: [Value],
  stores: Stores,
  id: Id,
  effects: [Effect],
) {
  require id < plan.steps.size, plan.places.size == plan.steps.size, plan.keeps_its_turn(id)
  require whole.is_run_of(plan.steps, inputs, stores), holds(plan.steps[id].guard, whole.values)
  require are_effects_before(plan, whole, Point { stage: plan.places[id].stage, next: id }, effects)
  claim if plan.steps[id].is_effect() {
    whole.positions[id] == effects.size and whole.sources.get(effects.size) == id
  }
}
