// A handler that's divided in two, and the check that every division has to pass.
//
// The work is done in stages. The edge has the even ones, and the origin the odd ones. A stage runs
// its steps, and queues what it has to send. Then it either hands over to the next stage, with all
// that's queued in one message, or skips that stage and carries on with the one after. The response
// ends the request, whichever stage it's in. If the edge skips one of the origin's stages, it does
// the calculations that the request has there itself.
import ./effects { Stores }
import ./marks
import ./need
import ./steps { Arm, Guard, Id, Operand, Step, Test, includes, is_inside }
import ./syntax { Site, Source }
import ./unsplit { Trace, holds }
import ./values { Value }

pub type Stage = Size

pub fn site_of(stage: Stage) -> Site {
  if stage % 2 == 0 { :edge } else { :origin }
}

// A value is queued at the end of this stage, if the guard holds.
pub data Send {
  stage: Stage,
  guard: Guard,
  is_brief: Bool = false,  // It's only for the next stage, so it's only sent with a hand-over.
}

// The edge also has a copy of this calculation of the origin's, for the requests that skip its
// stage. The result is then passed on to the origin if a later stage there may use it.
pub type EdgeCopy = kept | passed_on

pub data Place { stage: Stage, send: Send? = none, copy_at_edge: EdgeCopy? = none }

pub data Plan {
  steps: List<Step>,
  places: List<Place>,            // One for each step.
  hand_overs: List<List<Guard>>,  // Each stage hands over if any of its guards holds.
}

// A plan that has passed the check. Only these can be printed or run.
pub type Split {
  pub readonly plan: Plan,
  // Before the stages, the edge tries the whole request by itself. They skip the effects it had.
  pub readonly starts_alone: Bool,
  pub readonly source: ProofOnly<Source>,
}
  claim @plan.is_sound()
  claim marks.are_sound(@plan.steps, @source)
  claim @starts_alone or need.only_hands_over_for_need(@plan)

pub fn Split.of(take plan: Plan, source: Source) -> Split? {
  if not (plan.is_sound() and marks.are_sound(plan.steps, source)) { return none }
  Split { starts_alone: not need.wastes_no_trip(plan), plan, source: proof_only(source) }
}

// The moment in a stage when it has run its steps that come before `next`.
pub data StagePoint { stage: Stage, next: Id }

pub fn Plan.end_of(self, stage: Stage) -> StagePoint { StagePoint { stage, next: @steps.size } }

pub fn Plan.is_sound(self) -> Bool {
  @places.size == @steps.size
    and every id in 0..@steps.size { @can_run(id) and @can_send(id) }
    and every stage in 0..@hand_overs.size { @can_hand_over(stage) }
    and every id in 0..@steps.size { @keeps_its_turn(id) }
}

pub fn Plan.can_run(self, id: Id) -> Bool {
  step = @steps.get(id) else return false
  place = @places.get(id) else return false
  point = StagePoint { stage: place.stage, next: id }
  step.may_run_at(site_of(place.stage))
    and (if place.copy_at_edge is none {
      @is_reached(place.stage, step.guard)
    } else {
      @can_copy(point, step)
    })
    and @can_test(point, step.guard)
    and match step.operation {
      :input(_) => site_of(place.stage) == :edge
      :calculate(_, operands) | :effect(_, operands) =>
        operands.all(operand => @can_use(point, step.guard, operand))
      :merge(first, second) => @can_try(point, first) and @can_try(point, second)
    }
}

fn Plan.can_send(self, id: Id) -> Bool {
  step = @steps.get(id) else return false
  place = @places.get(id) else return false
  send = place.send else return true
  not step.is_central()
    and (@is_reached(send.stage, send.guard)
      or (place.copy_at_edge is not none and send.stage == place.stage))
    and @is_public(send.guard)
    and @can_test(@end_of(send.stage), send.guard)
    and @has_value(@end_of(send.stage), send.guard, id)
}

fn Plan.can_hand_over(self, stage: Stage) -> Bool {
  guards = @hand_overs.get(stage) else return false
  guards.all(
    guard => @is_public(guard)
      and if site_of(stage) == :edge {
        @edge_can_test(@end_of(stage + 1), guard)
      } else {
        @can_test(@end_of(stage), guard)
      }
  )
}

// Whether the edge can work out one of the origin's steps, in each request that skips its stage.
fn Plan.can_copy(self, point: StagePoint, step: Step) -> Bool {
  site_of(point.stage) == :origin
    and point.stage < @hand_overs.size
    and step.mark is none
    and @is_public(step.guard)
    and @edge_can_test(point, step.guard)
    and match step.operation {
      :input(_) | :effect(_, _) => false
      :calculate(_, operands) => operands.all(operand => @edge_can_use(point, step.guard, operand))
      :merge(first, second) => @edge_can_try(point, first) and @edge_can_try(point, second)
    }
}

// Whether the edge has the value at this point of the origin's stage, while it stands in for that.
fn Plan.edge_has_value(self, point: StagePoint, guard: [Test], id: Id) -> Bool {
  if point.stage == 0 or id >= @steps.size or id >= @places.size { return false }
  @has_value(@end_of(point.stage - 1), guard, id)
    or (@places[id].copy_at_edge is not none
      and @places[id].stage == point.stage
      and id < point.next
      and includes(guard, @steps[id].guard))
}

// It needn't have a value that's only used in requests which it hands over.
pub fn Plan.edge_can_use(self, point: StagePoint, guard: [Test], operand: Operand) -> Bool {
  :step(id) = operand else return true
  @edge_has_value(point, guard, id) or @is_reached(point.stage, guard)
}

pub fn Plan.edge_can_test(self, point: StagePoint, guard: [Test]) -> Bool {
  every at in 0..guard.size { @edge_can_use(point, guard[..at], :step(guard[at].id)) }
}

fn Plan.edge_can_try(self, point: StagePoint, arm: Arm) -> Bool {
  @edge_can_test(point, arm.guard) and @edge_can_use(point, arm.guard, arm.value)
}

// Whether a message is sent, or what it holds, would give away the conditions that decide that.
pub fn Plan.is_public(self, guard: [Test]) -> Bool {
  guard.all(test => @steps.get(test.id) is some(condition) and not condition.is_central())
}

// Whether every request for which the guard holds goes through this stage.
pub fn Plan.is_reached(self, stage: Stage, guard: [Test]) -> Bool {
  stage < @hand_overs.size
    and (stage == 0 or @hand_overs[stage - 1].any(entry => is_inside(guard, entry)))
}

// Whether the half that's running has computed or received the value, given that the guard holds.
pub fn Plan.has_value(self, point: StagePoint, guard: [Test], id: Id) -> Bool {
  if id >= @steps.size or id >= @places.size { return false }
  place = @places[id]
  (point.follows_step(place, id) and includes(guard, @steps[id].guard))
    or (place.send is some(send) and point.follows_send(send) and includes(guard, send.guard))
}

pub fn StagePoint.follows_step(self, place: Place, id: Id) -> Bool {
  site_of(place.stage) == site_of(@stage)
    and if place.stage == @stage {
      id < @next
    } else {
      place.stage < @stage and place.copy_at_edge != :kept
    }
}

pub fn StagePoint.follows_send(self, send: Send) -> Bool {
  site_of(send.stage) != site_of(@stage)
    and if send.is_brief { send.stage + 1 == @stage } else { send.stage < @stage }
}

// The guard under which a stage queues a step's value, given whether it then hands over.
pub fn Place.queued_under(self, step: Step, stage: Stage, hands_over: Bool) -> [Test]? {
  if @send is some(send) and send.stage == stage and (hands_over or not send.is_brief) {
    send.guard
  } else if @copy_at_edge == :passed_on and @stage == stage + 1 and not hands_over {
    step.guard
  } else {
    none
  }
}

fn Plan.can_test(self, point: StagePoint, guard: [Test]) -> Bool {
  every at in 0..guard.size { @has_value(point, guard[..at], guard[at].id) }
}

fn Plan.can_use(self, point: StagePoint, guard: [Test], operand: Operand) -> Bool {
  if operand is :step(id) { @has_value(point, guard, id) } else { true }
}

fn Plan.can_try(self, point: StagePoint, arm: Arm) -> Bool {
  @can_test(point, arm.guard) and @can_use(point, arm.guard, arm.value)
}

// An effect may be in an earlier stage than one that's written above it, or be written below a
// response, only if no request has both.
pub fn Plan.keeps_its_turn(self, id: Id) -> Bool {
  if id >= @steps.size or id >= @places.size { return false }
  not @steps[id].is_effect() or every earlier in 0..id {
    (@places[earlier].stage <= @places[id].stage and not @steps[earlier].is_response())
      or not @steps[earlier].is_effect()
      or excludes(@steps, @steps[earlier].guard, @steps[id].guard)
  }
}

// Whether the two guards can't both hold: they take different sides of an `if`, or the later one
// tests that the handler didn't respond or break in a block that the earlier one is in.
fn excludes(steps: [Step], earlier: [Test], later: [Test]) -> Bool {
  // Guards nearly always part ways near the end of the earlier one, so the search starts there.
  end = min(earlier.size, later.size)
  (any back in 0..end { part_ways_at(steps, earlier, later, end - 1 - back) })
    or any at in end..later.size { part_ways_at(steps, earlier, later, at) }
}

fn part_ways_at(steps: [Step], earlier: [Test], later: [Test], at: Size) -> Bool {
  test = later.get(at) else return false
  earlier.get(at) == test.opposite()
    or (not test.expected and is_made_true(steps, test.id, earlier, later))
}

// Whether a flag is true if both guards hold. A loop's flag takes in the one for the response
// before, and the flag of an `if` around the loop tests the last of those.
fn is_made_true(steps: [Step], id: Id, earlier: [Test], later: [Test]) -> Bool {
  claim every whole: Trace, inputs: List<Value>, stores: Stores {
    if result
        and whole.is_run_of(steps, inputs, stores)
        and holds(earlier, whole.values)
        and holds(later, whole.values) {
      whole.values.get(id) == :bool(true)
    }
  }

  flag = steps.get(id) else return false
  :merge(Arm { guard, value: :constant(:bool(true)) }, otherwise) = flag.operation else return false
  is_set = is_under(flag, earlier, guard)
    or (otherwise.value is :step(before)
      and before < id
      and is_under(flag, earlier, otherwise.guard)
      and is_made_true(steps, before, earlier, later))
    or (guard.last() is some(Test { id: inner, expected: true })
      and inner < id
      and is_under(flag, earlier, guard[..guard.size - 1])
      and is_made_true(steps, inner, earlier, later))

  is_set and (is_under(flag, later, flag.guard) or is_under(flag, earlier, flag.guard))
}

// Only a hoisted flag's tests can be spread among others, and looking for those takes longer.
fn is_under(flag: Step, guard: [Test], tests: [Test]) -> Bool {
  if flag.is_hoisted { includes(guard, tests) } else { is_inside(guard, tests) }
}
