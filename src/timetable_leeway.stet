// Gives the unmarked calculations more stages to choose from, so that each can run beside its large
// input. One only waits for the conditions that it has to keep, and may go in any stage that costs
// no round trip.
//
// Requests still make the visits that the usual timetable gives them. That's why sizes
// can't change their trips, whichever calculations they move.
part of timetable

type Leeway {
  usual: List<Window>,
  is_loose: List<Bool>,
  is_open: List<Bool>,  // For each stage, whether it's the edge's and any request may go there.
}

pub fn Timetable.with_leeway(take self) -> Timetable {
  var timetable = self
  steps = timetable.steps
  is_loose = loose_steps(steps)
  timetable.leeway =
    Frozen.of(Leeway { usual: timetable.windows, is_loose, is_open: open_stages(timetable.visits) })
  for id, is_growing in growing_steps(steps) {
    if is_loose[id] { timetable.loosen(id, is_growing) }
  }

  // A visit's conditions are needed for it, even if the step that it was for has moved.
  for stage, guards in timetable.visits {
    for test in guards.flat_map(guard => guard) {
      timetable.windows[test.id].last = min(timetable.windows[test.id].last, stage)
    }
  }

  timetable.pin([])
  timetable
}

// A stage of the edge's costs no trip if no request goes from one stage at the origin to a later
// one across it. One that's at the origin then has to come back anyway, before it has more to do
// there.
fn open_stages(visits: [List<Guard>]) -> List<Bool> {
  var is_open = List<Bool>.filled_by(visits.size, stage => site_of(stage) == :edge)
  for stage in 1..visits.size by 2 {
    for guard in visits[stage] {
      var before = stage - 1
      while not visits[before].any(entry => is_inside(guard, entry)) {
        is_open[before] = false
        before -= 2
      }
    }
  }

  is_open
}

// Flags the unmarked calculations, apart from any whose value seems to have doubled many times. A
// condition may be all that keeps a request from running out of memory for that.
fn loose_steps(steps: [Step]) -> List<Bool> {
  var largest = sizes.usual_size(:list)
  for step in steps {
    if step.size != sizes.estimate(steps, step) { largest = max(largest, step.size) }
  }

  limit = i128(largest) * steps.size
  steps.map(step => step.mark is none and step.size <= limit)
}

fn Timetable.loosen(edit self, id: Id, is_growing: Bool) {
  step = @steps[id]
  var used = @used[id].split_off(step.guard.size) + exit_flags_of(step, @steps)
  for test in kept_tests(step) { used.push(test.id) }
  ready = used.map(earlier => @windows[earlier].first).max() else 0

  // Nothing is done for a pass that isn't made, if that can be known by then.
  for test in step.guard {
    if @steps[test.id].starts_pass and (is_growing or @windows[test.id].first <= ready) {
      used.push(test.id)
    }
  }

  var first = used.map(earlier => @windows[earlier].first).max() else 0
  @windows[id] = Window { first, last: @visits.size - 1, site: none }
  if @can_stand_in_at(step, first) { @windows[id].stand_in_stage = first }
  while not @fits(id, first) { first += 1 }
  @windows[id].first = first
  @used[id] = used
}

// Whether the edge could do the step in a request that skips this stage of the origin's, without
// being sent a text or a list from an earlier one. The cut wouldn't count that.
fn Timetable.can_stand_in_at(self, step: Step, stage: Stage) -> Bool {
  can_stand_in(step, stage) and step.arguments().all(argument => {
    first = @windows[argument].first
    first == 0
      or first + 1 >= stage
      or not @steps[argument].holds.can_be_long()
      or @windows[argument].site == :edge
  })
}

// The tests that a merge's own `if` wasn't left early. Without them, neither arm might hold.
fn exit_flags_of(step: Step, steps: [Step]) -> List<Id> {
  :merge(first, second) = step.operation else return []
  fork = shared_size(first.guard, second.guard)
  condition = second.guard.get(fork) else return []
  step.guard[fork..].map(test => test.id).filter(id => {
    steps[id].operation is :merge(exit, _) and exit.guard.get(fork)?.id == condition.id
  })
}

// Flags the steps that add to what an earlier pass has added to. Such a value could double in each
// pass that the limit allows, whatever size its variable was given.
fn growing_steps(steps: [Step]) -> List<Bool> {
  var is_growing = List<Bool>(), first_additions = List<Int>()
  for step in steps {
    pass = step.guard.count(test => steps[test.id].starts_pass)
    adds = pass > 0 and step.operation is :calculate(:join | :join_items | :append | :replace, _)
    first = step.arguments().map(id => first_additions[id]).min() else no_addition
    is_growing.push(adds and first < pass)
    first_additions.push(if adds { min(first, pass) } else { first })
  }

  is_growing
}

const no_addition = Int.max_value()

// Whether a loose step could be added to this stage without costing any request a trip.
fn Timetable.has_room(self, leeway: Leeway, id: Id, stage: Stage) -> Bool {
  leeway.is_open[stage]
    or @windows[id].stand_in_stage == stage
    or @visits[stage].any(guard => is_inside(@steps[id].guard, guard))
}

// The values that a step may need to have sent, or to be sent for. A condition that it needn't wait
// for is one if it could be known at the other site by then.
pub fn Timetable.may_use(self, id: Id) -> List<Id> {
  if not (@leeway is some(leeway) and leeway.is_loose[id]) { return @used[id] }

  var used = copy @used[id]
  for site in Site.all {
    last = @last_stage_at(id, site) else continue
    for test in @steps[id].guard {
      if @first_stage_at(test.id, site.other(), @windows[test.id].first) is some(stage)
          and stage < last {
        used.push(test.id)
      }
    }
  }

  used
}

fn Timetable.last_stage_at(self, id: Id, site: Site) -> Stage? {
  first = try @first_stage_at(id, site, @windows[id].first)
  @latest_beside(id, first, @windows[id].last)
}
