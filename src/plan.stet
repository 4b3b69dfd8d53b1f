// A handler that's divided in two, and the check that every division has to pass.
//
// The work is done in stages. The edge has the even ones, and the origin the odd ones. A stage runs
// its steps, and queues what it has to send. Then it either hands over to the next stage, with all
// that's queued in one message, or skips that stage and carries on with the one after. The response
// ends the request, whichever stage it's in.
import ./marks
import ./need
import ./steps { Arm, Guard, Id, Operand, Step, Test, is_inside }
import ./syntax { Site, Source }

pub type Stage = Size

pub fn site_of(stage: Stage) -> Site {
  if stage % 2 == 0 { :edge } else { :origin }
}

// A value is queued at the end of this stage, if the guard holds.
pub data Send { stage: Stage, guard: Guard }

pub data Place { stage: Stage, send: Send? = none }

pub data Plan {
  steps: List<Step>,
  places: List<Place>,            // One for each step.
  hand_overs: List<List<Guard>>,  // Each stage hands over if any of its guards holds.
}

// A plan that has passed the check. Only these can be printed or run.
pub type Split {
  pub readonly plan: Plan,
  // Before the stages, the edge tries the whole request by itself. They skip the effects it had.
  pub readonly starts_alone: Bool,
  pub readonly source: ProofOnly<Source>,
}
  claim @plan.is_sound()
  claim marks.are_sound(@plan.steps, @source)

pub fn Split.of(take plan: Plan, source: Source) -> Split? {
  if not (plan.is_sound() and marks.are_sound(plan.steps, source)) { return none }
  Split { starts_alone: not need.wastes_no_trip(plan), plan, source: proof_only(source) }
}

// The moment in a stage when it has run its steps that come before `next`.
pub data Point { stage: Stage, next: Id }

pub fn Plan.end_of(self, stage: Stage) -> Point { Point { stage, next: @steps.size } }

pub fn Plan.is_sound(self) -> Bool {
  @places.size == @steps.size
    and every id in 0..@steps.size { @can_run(id) and @can_send(id) }
    and every stage in 0..@hand_overs.size { @can_hand_over(stage) }
    and every id in 0..@steps.size { @keeps_its_turn(id) }
}

pub fn Plan.can_run(self, id: Id) -> Bool {
  step = @steps.get(id) else return false
  place = @places.get(id) else return false
  point = Point { stage: place.stage, next: id }
  step.may_run_at(site_of(place.stage))
    and @is_reached(place.stage, step.guard)
    and @can_test(point, step.guard)
    and match step.operation {
      :input(_) => site_of(place.stage) == :edge
      :calculate(_, operands) | :effect(_, operands) =>
        operands.all(operand => @can_use(point, step.guard, operand))
      :merge(first, second) => @can_try(point, first) and @can_try(point, second)
    }
}

fn Plan.can_send(self, id: Id) -> Bool {
  step = @steps.get(id) else return false
  place = @places.get(id) else return false
  send = place.send else return true
  not step.is_central()
    and @is_reached(send.stage, send.guard)
    and @is_public(send.guard)
    and @can_test(@end_of(send.stage), send.guard)
    and @has_value(@end_of(send.stage), send.guard, id)
}

fn Plan.can_hand_over(self, stage: Stage) -> Bool {
  guards = @hand_overs.get(stage) else return false
  guards.all(guard => @is_public(guard) and @can_test(@end_of(stage), guard))
}

// Whether a message is sent, or what it holds, would give away the conditions that decide that.
fn Plan.is_public(self, guard: [Test]) -> Bool {
  guard.all(test => @steps.get(test.id) is some(condition) and not condition.is_central())
}

// Whether every request for which the guard holds goes through this stage.
pub fn Plan.is_reached(self, stage: Stage, guard: [Test]) -> Bool {
  stage < @hand_overs.size
    and (stage == 0 or @hand_overs[stage - 1].any(entry => guard.starts_with(entry)))
}

// Whether the half that's running has computed or received the value, given that the guard holds.
pub fn Plan.has_value(self, point: Point, guard: [Test], id: Id) -> Bool {
  if id >= @steps.size or id >= @places.size { return false }
  place = @places[id]
  (point.follows_step(place.stage, id) and guard.starts_with(@steps[id].guard))
    or (place.send is some(send)
      and point.follows_send(send.stage)
      and guard.starts_with(send.guard))
}

pub fn Point.follows_step(self, stage: Stage, id: Id) -> Bool {
  site_of(stage) == site_of(@stage) and (stage < @stage or (stage == @stage and id < @next))
}

pub fn Point.follows_send(self, stage: Stage) -> Bool {
  site_of(stage) != site_of(@stage) and stage < @stage
}

fn Plan.can_test(self, point: Point, guard: [Test]) -> Bool {
  every at in 0..guard.size { @has_value(point, guard[..at], guard[at].id) }
}

fn Plan.can_use(self, point: Point, guard: [Test], operand: Operand) -> Bool {
  if operand is :step(id) { @has_value(point, guard, id) } else { true }
}

fn Plan.can_try(self, point: Point, arm: Arm) -> Bool {
  @can_test(point, arm.guard) and @can_use(point, arm.guard, arm.value)
}

// An effect may be in an earlier stage than one that's written above it, or be written below a
// response, only if no request has both.
pub fn Plan.keeps_its_turn(self, id: Id) -> Bool {
  if id >= @steps.size or id >= @places.size { return false }
  not @steps[id].is_effect() or every earlier in 0..id {
    (@places[earlier].stage <= @places[id].stage and not @steps[earlier].is_response())
      or not @steps[earlier].is_effect()
      or excludes(@steps, @steps[earlier].guard, @steps[id].guard)
  }
}

// Whether the two guards can't both hold: they take different sides of an `if`, or the later one
// tests that the handler didn't respond in a block that the earlier one is in.
fn excludes(steps: [Step], earlier: [Test], later: [Test]) -> Bool {
  // Guards nearly always part ways near the end of the earlier one, so the search starts there.
  end = min(earlier.size, later.size)
  (any back in 0..end { part_ways_at(steps, earlier, later, end - 1 - back) })
    or any at in end..later.size { part_ways_at(steps, earlier, later, at) }
}

fn part_ways_at(steps: [Step], earlier: [Test], later: [Test], at: Size) -> Bool {
  test = later.get(at) else return false
  earlier.get(at) == test.opposite()
    or (not test.expected and is_made_true(steps, test.id, earlier, later))
}

fn is_made_true(steps: [Step], id: Id, earlier: [Test], later: [Test]) -> Bool {
  flag = steps.get(id) else return false
  flag.operation is :merge(Arm { guard, value: :constant(:bool(true)) }, _)
    and is_inside(earlier, guard)
    and later.starts_with(flag.guard)
}
