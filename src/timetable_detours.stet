// Takes from each window the stages that would send some request out of its way.
part of timetable

// A step's window depends on those of its users, so this goes backward.
fn without_detours(take windows: Windows) -> Windows {
  is_looping = has_loop(windows.steps)
  is_from_mark = from_marked_calculations(windows.steps, windows.used)
  for id in reverse 0..windows.steps.size {
    if is_looping {
      windows.keep_on_the_way_in_loops(id, is_from_mark[id])
    } else {
      windows.keep_on_the_way(id)
    }

    windows.pull_back(id)
    windows.allow_standing_in(id)
  }

  windows.push_forward()
  windows
}

// Flags the origin's marked calculations, and the calculations that use them.
fn from_marked_calculations(steps: [Step], used: [List<Id>]) -> List<Bool> {
  var flags = List<Bool>()
  for id, step in steps {
    flags.push(
      not step.is_effect() and (not step.may_run_at(:edge) or used[id].any(other => flags[other]))
    )
  }

  flags
}

// Without this, the cut could send a cache hit to the origin just to save some bytes on a miss.
fn Windows.keep_on_the_way(edit self, id: Id) {
  if @meets_fixed_work(id, @by_step[id].first) {
    @by_step[id].needs_fixed_work = true
  } else {
    @take_last_stage(id, :edge)
  }
}

// The same where there are loops. A request that skips passes may be at either site, and only the
// origin's stages can be done by either. Many of those just have merges, so a marked step can't
// count on a visit to them.
fn Windows.keep_on_the_way_in_loops(edit self, id: Id, is_from_mark: Bool) {
  is_marked = not @steps[id].may_run_at(:edge)
  if is_marked { @by_step[id].needs_origin_work_after = 0 }

  // An earlier stage could take a marked argument out of its loop's round trip.
  window = @by_step[id]
  first = if is_from_mark and not is_marked { window.last } else { window.first }
  if @meets_fixed_work(id, first) {
    @by_step[id].needs_fixed_work = true
    return
  }

  @by_step[id].needs_origin_work_after = none
  if is_marked { @by_step[id].last = @nearest_stage(id) }
  @take_last_stage(id, :origin)
}

// Whether the step's requests have fixed work in a stage that it may have, from this one on.
fn Windows.meets_fixed_work(self, id: Id, first: Stage) -> Bool {
  any stage in first..=@by_step[id].last {
    @allows(id, stage) and @fixed.of_any_kind.covers(stage, @steps[id].guard)
  }
}

// A detour can't be helped. The step gets just its last stage, so that sizes can't choose which.
fn Windows.take_last_stage(edit self, id: Id, preferred: Site) {
  if @can_be_at(id, preferred) { @by_step[id].site = preferred }
  @pull_back(id)
  @by_step[id].first = @by_step[id].last
}

// The last stage whose marked steps are in the most of this step's branches. That keeps it in the
// round trip that its loop's passes share.
fn Windows.nearest_stage(self, id: Id) -> Stage {
  var nearest = (0, @by_step[id].first)
  for stage in @by_step[id].first..=@by_step[id].last {
    if not @allows(id, stage) { continue }
    guards = @fixed.for_origin.by_stage[stage]
    shared = guards.map(guard => shared_size(guard, @steps[id].guard)).max() else 0
    nearest = max(nearest, (shared, stage))
  }

  nearest.1
}

// Keeps a step out of the origin's stages that the edge could stand in for, where it would get in
// the way. The step keeps its last stage, so no other has fewer to choose from.
fn Windows.allow_standing_in(edit self, id: Id) {
  is_marked = not @steps[id].may_run_at(:edge)

  // The cut doesn't know that the edge's copy has to be sent what stayed at the origin before.
  @by_step[id].needs_origin_work_after = if is_marked {
    0
  } else {
    @steps[id].arguments()
      .filter(argument => @by_step[argument].site != :edge)
      .map(argument => @by_step[argument].first + 1)
      .min()
  }

  if @allows(id, @by_step[id].last) { return }
  @by_step[id].needs_origin_work_after = none

  // Its requests will have to visit that stage, and sizes mustn't choose whether it's another.
  if is_marked { @by_step[id].first = @by_step[id].last }
}
