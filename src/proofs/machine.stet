// Why a plan that passes the check runs as its steps would on one machine.
part of machine

// ## What a half has in its memory

spec fn Memory.has(self, id: Int) -> Bool { 0 <= id < @values.size and @values[id] is not none }

// Whatever it has is what the unsplit run has.
spec fn Memory.is_right(self) -> Bool {
  @values.size == @whole.values.size and every id, held in @values {
    if held is some(value) { value == @whole.values[id] }
  }
}

spec fn Memory.follows(self, whole: Trace) -> Bool { @whole == whole and @is_right() }

// It has all that was computed here, or sent here, before this point.
spec fn Memory.is_ready(self, plan: Plan, point: Point) -> Bool {
  @is_right()
    and @values.size == plan.steps.size
    and plan.places.size == plan.steps.size
    and every id, place in plan.places {
      (if point.follows_step(place.stage, id) and holds(plan.steps[id].guard, @whole.values) {
        @has(id)
      })
        and (if place.send is some(send)
            and point.follows_send(send.stage)
            and holds(send.guard, @whole.values) {
              @has(id)
            })
    }
}

// The same between two stages, where some of what was sent may still be in the other half's queue.
spec fn Memory.is_up_to_date(
  self,
  plan: Plan,
  site: Site,
  stage: Int,
  queue: [(Id, Value)],
) -> Bool {
  plan.places.size == plan.steps.size and every id, place in plan.places {
    (if place.stage < stage
        and site_of(place.stage) == site
        and holds(plan.steps[id].guard, @whole.values) {
      @has(id)
    })
      and (if place.send is some(send)
          and send.stage < stage
          and site_of(send.stage) != site
          and holds(send.guard, @whole.values) {
            @has(id) or is_queued(queue, id)
          })
  }
}

spec fn Memory.can_test(self, guard: [Test]) -> Bool {
  every at, test in guard {
    if holds(guard[..at], @whole.values) { @has(test.id) }
  }
}

spec fn Memory.can_use(self, operand: Operand) -> Bool {
  if operand is :step(id) { @has(id) } else { true }
}

spec fn Memory.can_try(self, arm: Arm) -> Bool {
  @can_test(arm.guard) and if holds(arm.guard, @whole.values) { @can_use(arm.value) }
}

spec fn Memory.can_evaluate(self, step: Step) -> Bool {
  @is_right() and match step.operation {
    :input(_) => true
    :calculate(_, operands) | :effect(_, operands) => operands.all(operand => @can_use(operand))
    :merge(first, second) => @can_try(first) and @can_try(second)
  }
}

proof fn outer_guard_holds(guard: [Test], outer: [Test], values: [Value]) {
  claim if guard.starts_with(outer) and holds(guard, values) { holds(outer, values) }
}

proof fn value_is_there(plan: Plan, memory: Memory, point: Point, guard: [Test], id: Id) {
  require memory.is_ready(plan, point),
    plan.has_value(point, guard, id),
    holds(guard, memory.whole.values)
  claim memory.has(id)

  outer_guard_holds(guard, plan.steps[id].guard, memory.whole.values)
  if plan.places[id].send is some(send) {
    outer_guard_holds(guard, send.guard, memory.whole.values)
  }
}

proof fn guard_can_be_tested(plan: Plan, memory: Memory, point: Point, guard: [Test]) {
  require memory.is_ready(plan, point), plan.can_test(point, guard)
  claim memory.can_test(guard)

  prove every at, test in guard {
    if holds(guard[..at], memory.whole.values) { memory.has(test.id) }
  } by {
    value_is_there(plan, memory, point, guard[..at], test.id)
  }
}

proof fn arm_can_be_tried(plan: Plan, memory: Memory, point: Point, arm: Arm) {
  require memory.is_ready(plan, point), plan.can_try(point, arm)
  claim memory.can_try(arm)

  guard_can_be_tested(plan, memory, point, arm.guard)
  if holds(arm.guard, memory.whole.values) and arm.value is :step(id) {
    value_is_there(plan, memory, point, arm.guard, id)
  }
}

proof fn step_can_run(plan: Plan, memory: Memory, id: Id) {
  require id < plan.steps.size, id < plan.places.size, plan.can_run(id)
  require memory.is_ready(plan, Point { stage: plan.places[id].stage, next: id })
  claim memory.can_test(plan.steps[id].guard)
  claim if holds(plan.steps[id].guard, memory.whole.values) { memory.can_evaluate(plan.steps[id]) }

  step = plan.steps[id]
  point = Point { stage: plan.places[id].stage, next: id }
  guard_can_be_tested(plan, memory, point, step.guard)
  if not holds(step.guard, memory.whole.values) { return }
  match step.operation {
    :input(_) => {}
    :calculate(_, operands) | :effect(_, operands) => {
      prove every operand in operands { memory.can_use(operand) } by {
        if operand is :step(used) { value_is_there(plan, memory, point, step.guard, used) }
      }
    }
    :merge(first, second) => {
      arm_can_be_tried(plan, memory, point, first)
      arm_can_be_tried(plan, memory, point, second)
    }
  }
}

// ## Messages and hand-overs

spec fn is_queued(queue: [(Id, Value)], id: Int) -> Bool {
  any entry in queue { entry.0 == id }
}

spec fn is_sent_in(plan: Plan, whole: Trace, id: Int, stage: Int) -> Bool {
  plan.places.get(id) is some(place)
    and place.send is some(send)
    and send.stage == stage
    and holds(send.guard, whole.values)
}

spec fn is_skipped(plan: Plan, whole: Trace, stage: Int) -> Bool {
  0 < stage <= plan.hand_overs.size
    and every guard in plan.hand_overs[stage - 1] { not holds(guard, whole.values) }
}

proof fn skipped_guard_fails(plan: Plan, whole: Trace, stage: Stage, guard: [Test]) {
  require is_skipped(plan, whole, stage), plan.is_reached(stage, guard)
  claim not holds(guard, whole.values)

  if plan.hand_overs[stage - 1].first_where(entry => guard.starts_with(entry)) is some(entry) {
    outer_guard_holds(guard, entry, whole.values)
  }
}

proof fn skipped_stage_is_idle(plan: Plan, whole: Trace, stage: Stage) {
  require plan.is_sound(), is_skipped(plan, whole, stage)
  claim every id, place in plan.places {
    if place.stage == stage { not holds(plan.steps[id].guard, whole.values) }
  } by {
    skipped_guard_fails(plan, whole, stage, plan.steps[id].guard)
  }

  claim every id, place in plan.places { not is_sent_in(plan, whole, id, stage) } by {
    if place.send is some(send) and send.stage == stage {
      skipped_guard_fails(plan, whole, stage, send.guard)
    }
  }
}

// ## The order of effects

// The effects so far begin the unsplit run's, and are those of the steps before this point.
spec fn are_effects_before(plan: Plan, whole: Trace, point: Point, effects: [Effect]) -> Bool {
  effects.is_prefix_of(whole.effects) and every at, id in whole.sources {
    id < plan.places.size
      and (at < effects.size)
        == (plan.places[id].stage < point.stage
          or (plan.places[id].stage == point.stage and id < point.next))
  }
}

proof fn exclusive_guards(
  steps: [Step],
  whole: Trace,
  inputs: [Value],
  stores: Stores,
  earlier: [Test],
  later: [Test],
) {
  require whole.is_run_of(steps, inputs, stores),
    holds(earlier, whole.values),
    holds(later, whole.values)
  claim not excludes(steps, earlier, later)

  prove every test in later {
    test.expected or not is_made_true(steps, test.id, earlier, later)
  } by {
    flag = steps[test.id]
    prove whole.explains(test.id, flag, inputs, stores)
    outer_guard_holds(later, flag.guard, whole.values)
    if flag.operation is :merge(first, _) { outer_guard_holds(earlier, first.guard, whole.values) }
  }
}

// An effect that's about to happen is the unsplit run's next one. If another came first there, it
// would be in a later stage here, which the check only allows if no request has both.
proof fn effect_is_next(
  plan: Plan,
  whole: Trace,
  inputs: [Value],
  stores: Stores,
  id: Id,
  effects: [Effect],
) {
  require id < plan.steps.size, plan.places.size == plan.steps.size, plan.keeps_its_turn(id)
  require whole.is_run_of(plan.steps, inputs, stores), holds(plan.steps[id].guard, whole.values)
  require are_effects_before(plan, whole, Point { stage: plan.places[id].stage, next: id }, effects)
  claim if plan.steps[id].is_effect() {
    whole.positions[id] == effects.size and whole.sources.get(effects.size) == id
  }

  if not plan.steps[id].is_effect() { return }
  at = whole.positions[id]
  prove whole.explains(id, plan.steps[id], inputs, stores)
  prove at < whole.sources.size and whole.sources[at] == id
  prove at >= effects.size
  if at > effects.size {
    other = whole.sources[effects.size]
    prove other < id
    exclusive_guards(
      plan.steps,
      whole,
      inputs,
      stores,
      plan.steps[other].guard,
      plan.steps[id].guard,
    )
  }
}

proof fn all_effects_happened(plan: Plan, whole: Trace, effects: [Effect]) {
  require plan.is_sound(), whole.lists_effects_of(plan.steps)
  require are_effects_before(plan, whole, Point { stage: plan.hand_overs.size, next: 0 }, effects)
  claim effects == whole.effects

  if whole.sources.get(effects.size) is some(id) { prove plan.can_run(id) }
}
