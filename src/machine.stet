// Runs the two halves of a split program. Each has its own memory, and all that passes between them
// is encoded as bytes.
//
// The proof follows the run against `whole`, the trace of the same steps on one machine. The code
// can't read it.
import bytes
import ./alone { Attempt }
import ./effects { Effect, Stores, ends_with_response }
import ./need
import ./plan { Plan, StagePoint, Split, Stage, site_of }
import ./secrecy { public_values }
import ./steps { Arm, Guard, Id, Operand, Step, Test }
import ./syntax { Site }
import ./traffic {
  Sent, ends_at_response, hands_over, has_responded_by, is_queued_in, messages_for, queued_in,
  traffic_before,
}
import ./unsplit { Trace, holds, is_blocked, value_in, values_in }
import ./values { Value, apply }

part proofs/machine

// `stage` is where the receiver carries on.
pub data Message { stage: Stage, values: List<(Id, Value)> }

pub data Delivery { message: Message, size: Size, effects_before: Size }

pub data Run { effects: List<Effect> = [], deliveries: List<Delivery> = [] }

pub fn Run.round_trips(self) -> Int {
  @deliveries.count(delivery => site_of(delivery.message.stage) == :origin)
}

pub fn Run.bytes_to(self, site: Site) -> Int {
  @deliveries.sum(delivery => if site_of(delivery.message.stage) == site {
    delivery.size
  } else {
    0
  })
}

pub fn run(split: Split, inputs: [Value], stores: Stores, whole: ProofOnly<Trace>) -> Run {
  proved require whole.is_run_of(split.plan.steps, inputs, stores)

  // The halves have the same effects as the unsplit steps, in the same order. The response is one.
  claim result.effects == whole.effects

  // No message is sent after the response.
  claim every delivery in result.deliveries { comes_before_response(delivery, whole.effects) }

  // A request that doesn't need the origin has no messages at all.
  claim if not need.needs_origin(split.plan.steps, whole.values) { result.deliveries.is_empty() }

  // Each value in a message is that of the step that it names, which isn't central-only.
  claim every delivery in result.deliveries {
    are_right(delivery.message.values, whole)
      and has_nothing_central(split.plan, delivery.message.values)
  }

  // Which messages there are, and all that's in them, follows from the values that aren't, and
  // from whether the edge gets stuck when it's alone. secrecy.stet shows that those settle that
  // too.
  spec public = public_values(split.plan.steps, whole.values)
  spec stays_alone = split.starts_alone and not alone.gets_stuck(split.plan.steps, whole.values)
  claim result.carries(if stays_alone { [] } else { messages_for(split.plan, public) })

  plan = split.plan
  proof response_is_last(plan, whole, inputs, stores)
  attempt = if split.starts_alone {
    alone.attempt(plan.steps, inputs, stores, whole)
  } else {
    Attempt {}
  }

  if split.starts_alone and not attempt.is_stuck { return Run { effects: attempt.effects } }

  done = attempt.values.size
  prove is_head_start(plan, whole, done)
  var running = Memory.new(plan.steps.size, attempt.values, proof_only(whole))
  var waiting = Memory.new(plan.steps.size, [], proof_only(whole))
  var site = Site.edge, queue = List<(Id, Value)>(), so_far = Run { effects: attempt.effects }
  for stage in 0..plan.hand_overs.size {
    invariant running.follows(whole) and waiting.follows(whole)
    invariant running.is_up_to_date(plan, site, stage, [])
      and waiting.is_up_to_date(plan, site.other(), stage, queue)
    invariant if site == :edge {
      running.has_done(plan, done)
    } else {
      waiting.has_done(plan, done)
    }

    invariant are_right(queue, whole) and has_nothing_central(plan, queue)
    invariant if site_of(stage) == site {
      running.has_brief_values(plan, stage)
    } else {
      is_skipped(plan, whole, stage)
        and running.has_copies(plan, stage, plan.steps.size)
        and passes_copies_on(plan, whole, stage, queue)
    }

    invariant are_effects_before(plan, whole, StagePoint { stage, next: 0 }, done, so_far.effects)
    invariant need.needs_origin(plan.steps, whole.values)
      or (site == :edge and so_far.deliveries.is_empty())
    invariant every delivery in so_far.deliveries { comes_before_response(delivery, whole.effects) }
    invariant every delivery in so_far.deliveries {
      are_right(delivery.message.values, whole)
        and has_nothing_central(plan, delivery.message.values)
    }

    spec traffic = traffic_before(plan, public, stage)

    invariant site == traffic.site and queue == traffic.queue and so_far.carries(traffic.messages)

    if site_of(stage) != site {
      proof skipped_stage_is_idle(plan, whole, stage)
      continue
    }

    run_steps(plan, stage, done, inputs, stores, edit running, edit so_far.effects)
    proof response_is_seen(plan, whole, inputs, stores, stage, done, so_far.effects)
    prove has_responded_by(plan, public, stage) == has_responded_by(plan, whole.values, stage)
    if ends_with_response(so_far.effects) {
      proof ends_at_response(plan, public, stage, plan.hand_overs.size)
      return so_far
    }

    run_copies(plan, stage, inputs, proof_only(stores), edit running)
    is_handing_over = should_hand_over(plan, stage, running)
    queue_sends(plan, stage, is_handing_over, running, edit queue)
    if is_handing_over {
      message = Message { stage: stage + 1, values: replace(edit queue, []) }
      size = deliver(message, edit waiting)
      so_far.deliveries.push(Delivery { message, size, effects_before: so_far.effects.size })
      swap(edit running, edit waiting)
      site = site.other()
    }
  }

  so_far
}

pub spec fn Run.carries(self, messages: [Sent]) -> Bool {
  @deliveries.size == messages.size and every at, delivery in @deliveries {
    delivery.message.stage == messages[at].stage and delivery.message.values == messages[at].values
  }
}

pub spec fn comes_before_response(delivery: Delivery, effects: [Effect]) -> Bool {
  every at, effect in effects {
    if effect.target == :respond { delivery.effects_before <= at }
  }
}

pub spec fn are_right(queue: [(Id, Value)], whole: Trace) -> Bool {
  every entry in queue {
    entry.0 < whole.values.size and entry.1 == whole.values[entry.0]
  }
}

pub spec fn has_nothing_central(plan: Plan, values: [(Id, Value)]) -> Bool {
  every entry in values {
    entry.0 < plan.steps.size and plan.steps[entry.0].mark != :central
  }
}

// The edge has already had the effects of the steps before `done`.
fn run_steps(
  plan: Plan,
  stage: Stage,
  done: Id,
  inputs: [Value],
  stores: Stores,
  edit memory: Memory,
  edit effects: List<Effect>,
) {
  proved require plan.is_sound() and memory.whole.is_run_of(plan.steps, inputs, stores)
  proved require memory.is_ready(plan, StagePoint { stage, next: 0 })
  proved require are_effects_before(
    plan,
    memory.whole,
    StagePoint { stage, next: 0 },
    done,
    effects,
  )
  proved require is_head_start(plan, memory.whole, done)
  proved require site_of(stage) == :origin or memory.has_done(plan, done)
  claim memory.has_all_of(old memory)
  claim memory.whole == old memory.whole and memory.is_ready(plan, plan.end_of(stage))
  claim are_effects_before(plan, memory.whole, plan.end_of(stage), done, effects)

  // A step only runs at the site that it's marked for.
  claim before evaluate(step, _, _, _, _, _) {
    if step.mark is some(mark) { mark.site == site_of(stage) }
  }

  for id, step in plan.steps {
    invariant memory.whole == old memory.whole
      and memory.is_ready(plan, StagePoint { stage, next: id })
    invariant are_effects_before(plan, memory.whole, StagePoint { stage, next: id }, done, effects)

    if plan.places[id].stage != stage { continue }
    if site_of(stage) == :edge and step.is_effect() and id < done { continue }

    proof step_can_run(plan, memory, id)
    if memory.passes(step.guard) {
      proof effect_is_next(plan, memory.whole, inputs, stores, id, done, effects)
      memory.values[id] = evaluate(step, proof_only(id), inputs, stores, memory, edit effects)
    }
  }
}

fn evaluate(
  step: Step,
  id: ProofOnly<Id>,
  inputs: [Value],
  stores: Stores,
  memory: Memory,
  edit effects: List<Effect>,
) -> Value {
  proved require memory.can_evaluate(step) and holds(step.guard, memory.whole.values)
  proved require memory.whole.explains(id, step, inputs, stores)
  proved require effects.is_prefix_of(memory.whole.effects)
  proved require if step.is_effect() { memory.whole.positions.get(id) == effects.size }
  claim memory.whole.values.get(id) == result
  claim effects.is_prefix_of(memory.whole.effects)
  claim effects.size == old effects.size + if step.is_effect() { 1 } else { 0 }

  match step.operation {
    :input(field) => inputs[field]
    :calculate(function, operands) => apply(function, memory.values_of(operands))
    :merge(first, second) => {
      if memory.passes(first.guard) { return memory.value_of(first.value) }
      if memory.passes(second.guard) { memory.value_of(second.value) } else { :nil }
    }
    :effect(target, operands) => {
      effect = Effect { target, values: memory.values_of(operands) }
      answer = stores.answer(effects, effect)
      effects.push(effect)
      answer
    }
  }
}

// The edge works out what it can of the origin's next stage, in case that spares it a hand-over.
fn run_copies(
  plan: Plan,
  stage: Stage,
  inputs: [Value],
  stores: ProofOnly<Stores>,
  edit memory: Memory,
) {
  proved require plan.is_sound() and memory.whole.is_run_of(plan.steps, inputs, stores)
  proved require stage < plan.hand_overs.size and memory.is_ready(plan, plan.end_of(stage))
  claim memory.whole == old memory.whole and memory.has_all_of(old memory)
  claim memory.can_end(plan, stage)

  for id, place in plan.places {
    invariant memory.is_ready(plan, plan.end_of(stage))

    if place.stage != stage + 1 or place.copy_at_edge is none { continue }

    proof copy_can_run(plan, memory, stage, id)
    if alone.work_out(plan.steps[id], inputs, memory.values, memory.whole) is some(value) {
      memory.values[id] = value
    }
  }
}

fn queue_sends(
  plan: Plan,
  stage: Stage,
  is_handing_over: Bool,
  memory: Memory,
  edit queue: List<(Id, Value)>,
) {
  spec public = public_values(plan.steps, memory.whole.values)
  proved require plan.is_sound() and memory.can_end(plan, stage)
  proved require is_handing_over == hands_over(plan, public, stage)
  proved require is_handing_over or is_skipped(plan, memory.whole, stage + 1)
  proved require are_right(queue, memory.whole) and has_nothing_central(plan, queue)
  claim are_right(queue, memory.whole) and has_nothing_central(plan, queue)
  claim every id in 0..plan.steps.size {
    if is_queued(old queue, id) or is_sent_in(plan, memory.whole, id, stage, is_handing_over) {
      is_queued(queue, id)
    }
  }

  claim queue == old queue + queued_in(plan, public, stage, plan.places.size)

  for id, place in plan.places {
    invariant queue == old queue + queued_in(plan, public, stage, id)

    guard = place.queued_under(plan.steps[id], stage, is_handing_over) else continue
    proof value_can_be_queued(plan, memory, stage, id, is_handing_over, guard)
    if memory.passes(guard) { queue.push((id, memory.get(id))) }
  }
}

fn should_hand_over(plan: Plan, stage: Stage, memory: Memory) -> Bool {
  proved require stage < plan.hand_overs.size and plan.is_sound() and memory.can_end(plan, stage)
  claim result == not is_skipped(plan, memory.whole, stage + 1)
  claim result == hands_over(plan, public_values(plan.steps, memory.whole.values), stage)

  for guard in plan.hand_overs[stage] {
    // The edge only lacks one of these conditions if another of the guards holds.
    proof hand_over_can_be_tested(plan, memory, stage, guard)
    if alone.decide(guard, memory.values, memory.whole) != false { return true }
  }

  false
}

// Returns the message's size on the wire.
fn deliver(message: Message, edit receiver: Memory) -> Size {
  proved require receiver.is_right() and are_right(message.values, receiver.whole)
  claim receiver.follows(old receiver.whole)
  claim every id in 0..receiver.values.size {
    if (old receiver).has(id) or is_queued(message.values, id) { receiver.has(id) }
  }

  wire = bytes.encode((message.stage, message.values))
  (_, values) =
    bytes.try_decode<(Stage, List<(Id, Value)>)>(wire) else panic("a message reads back")
  for (id, value) in values { receiver.values[id] = value }

  wire.size
}

// The values that one half has computed or received.
type Memory { values: List<Value?>, whole: ProofOnly<Trace> }

fn Memory.new(size: Size, take values: List<Value?>, whole: ProofOnly<Trace>) -> Memory {
  values.grow_to(size, none)
  Memory { values, whole }
}

fn Memory.get(self, id: Id) -> Value {
  // Every value is computed or received before it's used.
  proved require @has(id)

  @values[id] else panic("a value arrives before it's used")
}

fn Memory.passes(self, guard: [Test]) -> Bool {
  proved require @is_right() and @can_test(guard)
  claim if result { holds(guard, @whole.values) } else { is_blocked(guard, @whole.values) }

  for test in guard {
    if @get(test.id).is_true() != test.expected { return false }
  }

  true
}

fn Memory.value_of(self, operand: Operand) -> Value {
  proved require @is_right() and @can_use(operand)
  claim result == value_in(operand, @whole.values)

  match operand {
    :constant(value) => value
    :step(id) => @get(id)
  }
}

fn Memory.values_of(self, operands: [Operand]) -> List<Value> {
  proved require @is_right() and every operand in operands { @can_use(operand) }
  claim result == values_in(operands, @whole.values)

  operands.map(operand => @value_of(operand))
}
