// Works out the stages in which each step could run without adding a round trip.
//
// Each effect takes the earliest stage that its site, its arguments and the effects before it
// allow. That leaves each calculation a window, between the values that it uses and the steps that
// use it.
import ./multipliers { kept_tests }
import ./plan { Stage, site_of }
import ./sizes
import ./stage_guards { StageGuards }
import ./standing_in { can_stand_in }
import ./steps { Guard, Id, Step, is_inside, shared_size }
import ./syntax { Site }

part timetable_leeway

data Window {
  first: Stage = 0,
  last: Stage = 0,
  site: Site?,
  must_ride: Bool = false,  // It only goes in a stage that its requests would reach without it.
  // Of the origin's stages after this one, it only goes in those that its requests really visit.
  must_visit_after: Stage? = none,
  // With leeway, it may follow an argument into this stage of the origin's, which some requests
  // skip.
  stand_in_stage: Stage? = none,
}

pub type Timetable {
  pub readonly steps: [Step],
  pub readonly used: List<List<Id>>,  // The values that each step has to wait for.
  windows: List<Window>,
  reached_under: List<List<Guard>> = [],  // For each stage, when it's reached however we choose.
  visited_under: List<List<Guard>> = [],  // The same, leaving out what the edge can stand in for.
  // For each stage, when its own half runs it, once every window is settled.
  pub readonly visits: List<List<Guard>> = [],
  leeway: Frozen<Leeway>? = none,
}

pub fn Timetable.new(steps: [Step]) -> Timetable {
  firsts = first_stages(steps)
  var timetable = Timetable {
    steps,
    used: steps.map(used_by),
    windows: List<Window>.filled_by(steps.size, id => Window {
      first: firsts[id],
      site: steps[id].mark?.site,
    }),
  }

  last_stage = timetable.windows.map(window => window.first).max() else panic("a handler responds")
  for id, edit window in timetable.windows {
    window.last = if steps[id].operation is :input(_) | :effect(_, _) {
      window.first
    } else {
      last_stage
    }
  }

  for id in reverse 0..steps.size { timetable.pull_back(id) }
  timetable.reached_under = timetable.fixed_guards(last_stage, (_, _) => true)
  timetable.visited_under =
    timetable.fixed_guards(last_stage, (step, _) => not step.may_run_at(:edge))
  is_looping = has_loop(steps)
  is_from_mark = from_marked_calculations(steps, timetable.used)
  for id in reverse 0..steps.size {
    if is_looping {
      timetable.avoid_detours_in_loops(id, is_from_mark[id])
    } else {
      timetable.avoid_detours(id)
    }

    timetable.pull_back(id)
    timetable.allow_standing_in(id)
  }

  timetable.push_forward()
  timetable.visits =
    timetable.fixed_guards(last_stage, (step, stage) => not can_stand_in(step, stage))
  timetable
}

// The earliest stage that each step can have.
//
// A request that skips passes may be at the origin, and have more to do there. It mustn't come back
// to the edge just for a merge, so with loops that waits for the origin's next stage.
pub fn first_stages(steps: [Step]) -> List<Stage> {
  waits_until = if has_loop(steps) {
    steps.find_last_where(step => not step.may_run_at(:edge)) else 0
  } else {
    0
  }

  var stages = List<Stage>(), effects = List<List<Id>>()
  for id, step in steps {
    var stage: Stage = step.follows.map(earlier => stages[earlier]).max() else 0
    step.each_use((used, _) => stage = max(stage, stages[used]))
    effects.grow_to(stage + 2, [])

    waits = id < waits_until
      and step.operation is :merge(_, _)
      and step.mark is none
      and stage > 0
      and site_of(stage) == :edge
      and not effects[stage].any(effect => is_inside(step.guard, steps[effect].guard))
    if waits or not step.may_run_at(site_of(stage)) { stage += 1 }
    if step.is_effect() { effects[stage].push(id) }
    stages.push(stage)
  }

  stages
}

fn has_loop(steps: [Step]) -> Bool { steps.any(step => step.starts_pass) }

fn used_by(step: Step) -> List<Id> {
  var ids = List<Id>()
  step.each_use((id, _) => ids.push(id))
  ids
}

// Flags the origin's marked calculations, and the calculations that use them.
fn from_marked_calculations(steps: [Step], used: [List<Id>]) -> List<Bool> {
  var flags = List<Bool>()
  for id, step in steps {
    flags.push(
      not step.is_effect() and (not step.may_run_at(:edge) or used[id].any(other => flags[other]))
    )
  }

  flags
}

// For each stage, the guards of those steps that have no other.
fn Timetable.fixed_guards(
  self,
  last_stage: Stage,
  counts: fn(Step, Stage) -> Bool,
) -> List<List<Guard>> {
  StageGuards.new(@steps, last_stage, id => {
    window = @windows[id]
    if window.first == window.last and counts(@steps[id], window.first) {
      window.first
    } else {
      none
    }
  }).by_stage
}

// Without this, the cut could send a cache hit to the origin just to save some bytes on a miss.
fn Timetable.avoid_detours(edit self, id: Id) {
  if @rides_from(id, @windows[id].first) {
    @windows[id].must_ride = true
  } else {
    @take_last_stage(id, :edge)
  }
}

// The same where there are loops. A request that skips passes may be at either site, and only the
// origin's stages can be done by either. Many of those just have merges, so a marked step can't
// count on a visit to them.
fn Timetable.avoid_detours_in_loops(edit self, id: Id, is_from_mark: Bool) {
  is_marked = not @steps[id].may_run_at(:edge)
  if is_marked { @windows[id].must_visit_after = 0 }

  // Riding in an earlier stage could take a marked argument out of its loop's round trip.
  window = @windows[id]
  if @rides_from(id, if is_from_mark and not is_marked { window.last } else { window.first }) {
    @windows[id].must_ride = true
    return
  }

  @windows[id].must_visit_after = none
  if is_marked { @windows[id].last = @nearest_stage(id) }
  @take_last_stage(id, :origin)
}

fn Timetable.rides_from(self, id: Id, first: Stage) -> Bool {
  any stage in first..=@windows[id].last { @fits(id, stage) and @can_ride(id, stage) }
}

// A detour can't be helped. The step gets just its last stage, so that sizes can't choose which.
fn Timetable.take_last_stage(edit self, id: Id, preferred: Site) {
  if @can_be_at(id, preferred) { @windows[id].site = preferred }
  @pull_back(id)
  @windows[id].first = @windows[id].last
}

// The last stage whose marked steps are in the most of this step's branches. That keeps it in the
// round trip that its loop's passes share.
fn Timetable.nearest_stage(self, id: Id) -> Stage {
  var nearest = (0, @windows[id].first)
  for stage in @windows[id].first..=@windows[id].last {
    if not @fits(id, stage) { continue }
    shared = @visited_under[stage].map(guard => shared_size(guard, @steps[id].guard)).max() else 0
    nearest = max(nearest, (shared, stage))
  }

  nearest.1
}

// Keeps a step out of the origin's stages that the edge could stand in for, where it would get in
// the way. The step keeps its last stage, so no other has fewer to choose from.
fn Timetable.allow_standing_in(edit self, id: Id) {
  is_marked = not @steps[id].may_run_at(:edge)

  // The cut doesn't know that the edge's copy has to be sent what stayed at the origin before.
  @windows[id].must_visit_after = if is_marked {
    0
  } else {
    @steps[id].arguments()
      .filter(argument => @windows[argument].site != :edge)
      .map(argument => @windows[argument].first + 1)
      .min()
  }

  if @fits(id, @windows[id].last) { return }
  @windows[id].must_visit_after = none

  // Its requests will have to visit that stage, and sizes mustn't choose whether it's another.
  if is_marked { @windows[id].first = @windows[id].last }
}

fn Timetable.is_in_the_way(self, id: Id, window: Window, stage: Stage) -> Bool {
  site_of(stage) == :origin
    and window.must_visit_after is some(limit)
    and stage > limit
    and not @visited_under[stage].any(guard => is_inside(@steps[id].guard, guard))
}

fn Timetable.can_ride(self, id: Id, stage: Stage) -> Bool {
  @reached_under[stage].any(guard => is_inside(@steps[id].guard, guard))
}

fn Timetable.fits(self, id: Id, stage: Stage) -> Bool {
  if not @suits(id, @windows[id], stage) { return false }
  leeway = @leeway else return true
  usual = leeway.usual[id]
  not leeway.is_loose[id]
    or @has_room(leeway, id, stage)
    or (usual.first <= stage <= usual.last and @suits(id, usual, stage))
}

fn Timetable.suits(self, id: Id, window: Window, stage: Stage) -> Bool {
  window.site != site_of(stage).other()
    and (not window.must_ride or @can_ride(id, stage))
    and not @is_in_the_way(id, window, stage)
}

fn Timetable.first_stage_at(self, id: Id, site: Site, ready: Stage) -> Stage? {
  for stage in ready..=@windows[id].last {
    if site_of(stage) == site and @fits(id, stage) { return stage }
  }

  none
}

fn Timetable.can_be_at(self, id: Id, site: Site) -> Bool {
  @first_stage_at(id, site, @windows[id].first) is not none
}

// Opens each window no sooner than those of the steps that have to come first.
fn Timetable.push_forward(edit self) {
  for id, step in @steps {
    var stage = @windows[id].first
    for earlier in @used[id] + step.follows { stage = max(stage, @windows[earlier].first) }
    while not @fits(id, stage) { stage += 1 }
    @windows[id].first = stage
  }
}

// Closes the windows of the values that a step uses no later than its own.
fn Timetable.pull_back(edit self, id: Id) {
  var stage = @windows[id].last
  while not @fits(id, stage) { stage -= 1 }
  @windows[id].last = stage
  for earlier in @used[id] { @windows[earlier].last = min(@windows[earlier].last, stage) }
}

// The site of each step that has no choice.
pub fn Timetable.fixed_sites(self) -> List<Site?> {
  List<Site?>.filled_by(@steps.size, id => {
    if not @can_be_at(id, :origin) {
      :edge
    } else if not @can_be_at(id, :edge) {
      :origin
    } else {
      none
    }
  })
}

// Gives each step its earliest stage at the wanted site, or at the other if it's too late for that.
pub fn Timetable.schedule(self, wanted: [Site]) -> List<Stage> {
  var stages = List<Stage>()
  for id, site in wanted {
    stage = @earliest_at(id, site, stages) else @earliest_at(id, site.other(), stages)
    stages.push(stage else panic("a window's last stage fits"))
  }

  stages
}

// The first stage at this site that a step could have, given the stages of the steps before it.
pub fn Timetable.earliest_at(self, id: Id, site: Site, stages: [Stage]) -> Stage? {
  var ready = @windows[id].first
  for earlier in @used[id] { ready = max(ready, stages[earlier]) }
  @first_stage_at(id, site, ready)
}

// The last stage up to `limit` that a step could have, at the same site as its present one.
pub fn Timetable.latest_beside(self, id: Id, present: Stage, limit: Stage) -> Stage {
  for stage in reverse present..=min(limit, @windows[id].last) {
    if site_of(stage) == site_of(present) and @fits(id, stage) { return stage }
  }

  present
}

// Keeps these steps at these sites. There has to be a schedule that does so.
pub fn Timetable.pin(edit self, pins: [(Id, Site)]) {
  for (id, site) in pins { @windows[id].site = site }
  for id in reverse 0..@steps.size { @pull_back(id) }
  @push_forward()
}
