// The stages that each step may still be given, and what placement asks about them.
part of timetable

// A step may have the stages from `first` to `last` that the other fields allow.
data Window {
  first: Stage,
  last: Stage,
  site: Site?,
  // It only takes a stage in which its requests have fixed work.
  needs_fixed_work: Bool = false,
  // Past this stage, it only takes one of the origin's if that work is for the origin.
  needs_origin_work_after: Stage? = none,
}

// The steps that have just one stage even in the widest windows, whatever is chosen later.
data FixedWork {
  of_any_kind: StageGuards,  // These requests get to the stage, but the edge may stand in for it.
  for_origin: StageGuards,   // These really go to the origin for it.
}

pub type Windows {
  pub readonly steps: [Step],
  used: List<List<Id>>,  // The values that each step has to wait for.
  by_step: List<Window>,
  fixed: Frozen<FixedWork>,
  leeway: Frozen<Leeway>? = none,
}

// Whether the step may have this stage of its window.
fn Windows.allows(self, id: Id, stage: Stage) -> Bool {
  if not @by_step[id].has_site_of(stage) { return false }
  if @leeway is some(leeway) and leeway.loose[id] is some(loose) {
    leeway.costs_no_trip(loose, @steps[id], stage)
  } else {
    @by_step[id].avoids_detours(@fixed, @steps[id], stage)
  }
}

fn Window.has_site_of(self, stage: Stage) -> Bool { @site != site_of(stage).other() }

fn Window.avoids_detours(self, fixed: FixedWork, step: Step, stage: Stage) -> Bool {
  needs_origin_work =
    site_of(stage) == :origin and @needs_origin_work_after is some(limit) and stage > limit
  (not @needs_fixed_work or fixed.of_any_kind.covers(stage, step.guard))
    and (not needs_origin_work or fixed.for_origin.covers(stage, step.guard))
}

fn Windows.first_stage_at(self, id: Id, site: Site, ready: Stage) -> Stage? {
  for stage in ready..=@by_step[id].last {
    if site_of(stage) == site and @allows(id, stage) { return stage }
  }

  none
}

fn Windows.can_be_at(self, id: Id, site: Site) -> Bool {
  @first_stage_at(id, site, @by_step[id].first) is not none
}

// Brings the windows back into line after some have changed. Each then begins and ends with a stage
// that it allows, and no choice in it leaves another step with none.
fn Windows.tighten(edit self) {
  for id in reverse 0..@steps.size { @pull_back(id) }
  @push_forward()
}

// Opens each window no sooner than those of the steps that have to come first.
fn Windows.push_forward(edit self) {
  for id, step in @steps {
    var stage = @by_step[id].first
    for earlier in @used[id] + step.follows { stage = max(stage, @by_step[earlier].first) }
    while not @allows(id, stage) { stage += 1 }
    @by_step[id].first = stage
  }
}

// Closes the windows of the values that a step uses no later than its own.
fn Windows.pull_back(edit self, id: Id) {
  var stage = @by_step[id].last
  while not @allows(id, stage) { stage -= 1 }
  @by_step[id].last = stage
  for earlier in @used[id] { @by_step[earlier].last = min(@by_step[earlier].last, stage) }
}

// The site of each step that has no choice.
pub fn Windows.fixed_sites(self) -> List<Site?> {
  List<Site?>.filled_by(@steps.size, id => {
    if not @can_be_at(id, :origin) {
      :edge
    } else if not @can_be_at(id, :edge) {
      :origin
    } else {
      none
    }
  })
}

// Gives each step its earliest stage at the wanted site, or at the other if it's too late for that.
pub fn Windows.schedule(self, wanted: [Site]) -> List<Stage> {
  var stages = List<Stage>()
  for id, site in wanted {
    stage = @earliest_at(id, site, stages) else @earliest_at(id, site.other(), stages)
    stages.push(stage else panic("a window's last stage fits"))
  }

  stages
}

// The first stage at this site that a step could have, given the stages of the steps before it.
pub fn Windows.earliest_at(self, id: Id, site: Site, stages: [Stage]) -> Stage? {
  var ready = @by_step[id].first
  for earlier in @used[id] { ready = max(ready, stages[earlier]) }
  @first_stage_at(id, site, ready)
}

// The last stage up to `limit` that a step could have, at the same site as its present one.
pub fn Windows.latest_beside(self, id: Id, present: Stage, limit: Stage) -> Stage {
  for stage in reverse present..=min(limit, @by_step[id].last) {
    if site_of(stage) == site_of(present) and @allows(id, stage) { return stage }
  }

  present
}

// Keeps these steps at these sites. There has to be a schedule that does so.
pub fn Windows.pin(edit self, pins: [(Id, Site)]) {
  for (id, site) in pins { @by_step[id].site = site }
  @tighten()
}
