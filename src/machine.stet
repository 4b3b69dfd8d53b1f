// Runs the two halves of a split program. Each has its own memory, and all that passes between them
// is encoded as bytes.
import bytes
import ./effects { Effect, Stores }
import ./plan { Plan, Split, Stage, site_of }
import ./steps { Id, Operand, Step, Test }
import ./syntax { Site }
import ./values { Value, apply }

// `stage` is where the receiver carries on.
pub data Message { stage: Stage, values: List<(Id, Value)> }

pub data Delivery { message: Message, size: Size, effects_before: Size }

pub data Run { effects: List<Effect> = [], deliveries: List<Delivery> = [] }

pub fn Run.round_trips(self) -> Int {
  @deliveries.count(delivery => site_of(delivery.message.stage) == :origin)
}

pub fn Run.bytes_to(self, site: Site) -> Int {
  @deliveries.sum(delivery => if site_of(delivery.message.stage) == site {
    delivery.size
  } else {
    0
  })
}

pub fn run(split: Split, inputs: [Value], stores: Stores) -> Run {
  plan = split.plan
  var running = Memory.new(plan.steps.size), waiting = Memory.new(plan.steps.size)
  var site = Site.edge, queue = List<(Id, Value)>(), so_far = Run {}
  for stage, guards in plan.hand_overs {
    if site_of(stage) != site { continue }

    run_steps(plan, stage, inputs, stores, edit running, edit so_far.effects)
    queue_sends(plan, stage, running, edit queue)
    if guards.any(guard => running.passes(guard)) {
      message = Message { stage: stage + 1, values: replace(edit queue, []) }
      size = deliver(message, edit waiting)
      so_far.deliveries.push(Delivery { message, size, effects_before: so_far.effects.size })
      swap(edit running, edit waiting)
      site = site.other()
    }
  }

  so_far
}

fn run_steps(
  plan: Plan,
  stage: Stage,
  inputs: [Value],
  stores: Stores,
  edit memory: Memory,
  edit effects: List<Effect>,
) {
  for id, step in plan.steps {
    if plan.places[id].stage == stage and memory.passes(step.guard) {
      memory.values[id] = evaluate(step, inputs, stores, memory, edit effects)
    }
  }
}

fn evaluate(
  step: Step,
  inputs: [Value],
  stores: Stores,
  memory: Memory,
  edit effects: List<Effect>,
) -> Value {
  match step.operation {
    :input(field) => inputs[field]
    :calculate(function, operands) => apply(function, memory.values_of(operands))
    :merge(first, second) => {
      if memory.passes(first.guard) { return memory.value_of(first.value) }
      if memory.passes(second.guard) { memory.value_of(second.value) } else { :nil }
    }
    :effect(target, operands) => {
      effect = Effect { target, values: memory.values_of(operands) }
      answer = stores.answer(effects, effect)
      effects.push(effect)
      answer
    }
  }
}

fn queue_sends(plan: Plan, stage: Stage, memory: Memory, edit queue: List<(Id, Value)>) {
  for id, place in plan.places {
    if place.send is some(send) and send.stage == stage and memory.passes(send.guard) {
      queue.push((id, memory.get(id)))
    }
  }
}

// Returns the message's size on the wire.
fn deliver(message: Message, edit receiver: Memory) -> Size {
  wire = bytes.encode((message.stage, message.values))
  (_, values) =
    bytes.try_decode<(Stage, List<(Id, Value)>)>(wire) else panic("a message reads back")
  for (id, value) in values { receiver.values[id] = value }
  wire.size
}

// The values that one half has computed or received.
type Memory { values: List<Value?> }

fn Memory.new(size: Size) -> Memory { Memory { values: List<Value?>.filled(size, none) } }

fn Memory.get(self, id: Id) -> Value { @values[id] else panic("a value arrives before it's used") }

fn Memory.passes(self, guard: [Test]) -> Bool {
  for test in guard {
    if @get(test.id).is_true() != test.expected { return false }
  }

  true
}

fn Memory.value_of(self, operand: Operand) -> Value {
  match operand {
    :constant(value) => value
    :step(id) => @get(id)
  }
}

fn Memory.values_of(self, operands: [Operand]) -> List<Value> {
  operands.map(operand => @value_of(operand))
}
