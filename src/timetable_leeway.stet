// Gives the unmarked calculations more stages to choose from, so that each can run beside its large
// input. One only waits for the conditions that it has to keep, and may go in any stage that costs
// no round trip.
//
// Requests still make the visits that the usual timetable gives them. That's why sizes
// can't change their trips, whichever calculations they move.
part of timetable

type Leeway {
  loose: List<Loose?>,  // For each step, unless it keeps its usual window.
  fixed: Frozen<FixedWork>,
  visits: StageGuards,
  is_free: List<Bool>,  // For each stage, whether it's the edge's and any request may go there.
}

data Loose {
  usual: Window,
  // It may follow an argument into this stage of the origin's, which some requests skip.
  stand_in_stage: Stage?,
}

pub fn Timetable.with_leeway(take self) -> Timetable {
  Timetable { windows, visits } = take self
  Timetable { windows: windows.loosened(visits), visits }
}

fn Windows.loosened(take self, visits: StageGuards) -> Windows {
  from self

  var windows = self
  var leeway = Leeway {
    loose: List<Loose?>.filled(windows.steps.size, none),
    fixed: windows.fixed,
    visits,
    is_free: free_edge_stages(visits),
  }

  is_growing = growing_steps(windows.steps)
  for id, is_loose in loose_steps(windows.steps) {
    if is_loose { windows.loosen(id, is_growing[id], edit leeway) }
  }

  windows.leeway = Frozen.of(leeway)

  // A visit's conditions are needed for it, even if the step that it was for has moved.
  for stage, guards in visits.by_stage {
    for test in guards.flat_map(guard => guard) {
      windows.by_step[test.id].last = min(windows.by_step[test.id].last, stage)
    }
  }

  // A loose window still runs to the last stage, though the step's users may come sooner.
  windows.tighten()
  windows
}

// Whether a loose step could be in this stage without costing any request a trip.
fn Leeway.costs_no_trip(self, loose: Loose, step: Step, stage: Stage) -> Bool {
  usual = loose.usual
  @is_free[stage]
    or loose.stand_in_stage == stage
    or @visits.covers(stage, step.guard)
    or (usual.first <= stage <= usual.last
      and usual.has_site_of(stage)
      and usual.avoids_detours(@fixed, step, stage))
}

// A stage of the edge's costs no trip if no request goes from one stage at the origin to a later
// one across it. One that's at the origin then has to come back anyway, before it has more to do
// there.
fn free_edge_stages(visits: StageGuards) -> List<Bool> {
  var is_free = List<Bool>.filled_by(visits.by_stage.size, stage => site_of(stage) == :edge)
  for stage in 1..visits.by_stage.size by 2 {
    for guard in visits.by_stage[stage] {
      var before = stage - 1
      while not visits.covers(before, guard) {
        is_free[before] = false
        before -= 2
      }
    }
  }

  is_free
}

// Flags the unmarked calculations, apart from any whose value seems to have doubled many times. A
// condition may be all that keeps a request from running out of memory for that.
fn loose_steps(steps: [Step]) -> List<Bool> {
  var largest = sizes.usual_size(:list)
  for step in steps {
    if step.size != sizes.estimate(steps, step) { largest = max(largest, step.size) }
  }

  limit = i128(largest) * steps.size
  steps.map(step => step.mark is none and step.size <= limit)
}

// Gives the step a window from its first stage that costs no trip, and adds it to the leeway.
fn Windows.loosen(edit self, id: Id, is_growing: Bool, edit leeway: Leeway) {
  step = @steps[id]
  @used[id] = @awaited_when_loose(id, is_growing)
  var first = @ready_stage(@used[id])
  stand_in_stage = if @can_stand_in_at(step, first) { some(first) } else { none }
  loose = Loose { usual: @by_step[id], stand_in_stage }
  while not leeway.costs_no_trip(loose, step, first) { first += 1 }
  leeway.loose[id] = loose
  @by_step[id] = Window { first, last: leeway.is_free.size - 1, site: none }
}

// The values that a loose step still waits for, which leave out most of its conditions.
fn Windows.awaited_when_loose(self, id: Id, is_growing: Bool) -> List<Id> {
  step = @steps[id]
  var used = @used[id][step.guard.size..] + exit_flags_of(step, @steps)
  for test in kept_tests(step) { used.push(test.id) }
  ready = @ready_stage(used)

  // Nothing is done for a pass that isn't made, if that can be known by then.
  for test in step.guard {
    if @steps[test.id].starts_pass and (is_growing or @by_step[test.id].first <= ready) {
      used.push(test.id)
    }
  }

  used
}

// The first stage by which all these values could have been made.
fn Windows.ready_stage(self, values: [Id]) -> Stage {
  values.map(id => @by_step[id].first).max() else 0
}

// Whether the edge could do the step in a request that skips this stage of the origin's, without
// being sent a text or a list from an earlier one. The cut wouldn't count that.
fn Windows.can_stand_in_at(self, step: Step, stage: Stage) -> Bool {
  can_stand_in(step, stage) and step.arguments().all(argument => {
    first = @by_step[argument].first
    first == 0
      or first + 1 >= stage
      or not @steps[argument].holds.can_be_long()
      or @by_step[argument].site == :edge
  })
}

// The tests that a merge's own `if` wasn't left early. Without them, neither arm might hold.
fn exit_flags_of(step: Step, steps: [Step]) -> List<Id> {
  :merge(first, second) = step.operation else return []
  fork = shared_size(first.guard, second.guard)
  condition = second.guard.get(fork) else return []
  step.guard[fork..].map(test => test.id).filter(id => {
    steps[id].operation is :merge(exit, _) and exit.guard.get(fork)?.id == condition.id
  })
}

// Flags the steps that add to what an earlier pass has added to. Such a value could double in each
// pass that the limit allows, whatever size its variable was given.
fn growing_steps(steps: [Step]) -> List<Bool> {
  var is_growing = List<Bool>(), first_additions = List<Int>()
  for step in steps {
    pass = step.guard.count(test => steps[test.id].starts_pass)
    adds = pass > 0 and step.operation is :calculate(:concatenate | :join | :append | :replace, _)
    first = step.arguments().map(id => first_additions[id]).min() else no_addition
    is_growing.push(adds and first < pass)
    first_additions.push(if adds { min(first, pass) } else { first })
  }

  is_growing
}

const no_addition = Int.max_value()

// The values that a step may need to have sent, or to be sent for. A condition that it needn't wait
// for is one if it could be known at the other site by then.
pub fn Windows.may_use(self, id: Id) -> List<Id> {
  if not (@leeway is some(leeway) and leeway.loose[id] is not none) { return @used[id] }

  var used = copy @used[id]
  for site in Site.all {
    last = @last_stage_at(id, site) else continue
    for test in @steps[id].guard {
      if @first_stage_at(test.id, site.other(), @by_step[test.id].first) is some(stage)
          and stage < last {
        used.push(test.id)
      }
    }
  }

  used
}

fn Windows.last_stage_at(self, id: Id, site: Site) -> Stage? {
  first = try @first_stage_at(id, site, @by_step[id].first)
  @latest_beside(id, first, @by_step[id].last)
}
