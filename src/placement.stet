// Gives each step a stage: the timetable keeps the round trips down, and the cut keeps the bytes
// down.
import ./cut { Group }
import ./plan { Stage, site_of }
import ./steps { Id, Step }
import ./syntax { Site }
import ./timetable { Timetable }

// About what a message spends on a value's number, type and length.
const bytes_per_value = 6

// The search can take exponential time, so it settles for its best schedule after this many cuts.
const max_cuts = 200

type Search { groups: List<Group>, best: List<Stage> = [], best_cost: i128? = none, cuts: Int = 0 }

pub fn place(steps: [Step], cut_limit: Int = max_cuts) -> List<Stage> {
  timetable = Timetable.new(steps)
  var search = Search { groups: groups_of(steps, timetable.used) }
  search.repair(timetable)
  search.explore(timetable, cut_limit)
  decide_early(timetable, search.groups, search.best)
}

// The cut charges for a value even if it's only sent in some branch, so it may leave a condition
// until after that value has gone. This moves conditions back to where their arguments already are,
// which costs a few bytes, and lets the sender hold back what the branch doesn't need.
fn decide_early(timetable: Timetable, groups: [Group], take stages: List<Stage>) -> List<Stage> {
  for id, is_deciding in deciding_steps(timetable.steps) {
    if not is_deciding { continue }

    site = site_of(stages[id]).other()
    stage = timetable.earliest_at(id, site, stages) else continue
    has_arguments = timetable.steps[id].arguments().all(argument => {
      groups[argument].members.any(
        member => site_of(stages[member]) == site and stages[member] <= stage
      )
    })

    if stage < stages[id] and has_arguments { stages[id] = stage }
  }

  stages
}

// Flags the conditions, and the numbers and bools that they're calculated from.
fn deciding_steps(steps: [Step]) -> List<Bool> {
  var is_deciding = List.filled(steps.size, false)
  for id, step in reverse steps {
    for test in step.guard { is_deciding[test.id] = true }
    if not is_deciding[id] { continue }
    for argument in step.arguments() {
      if steps[argument].holds != :text { is_deciding[argument] = true }
    }
  }

  is_deciding
}

// A cut knows nothing of time, so it may want a step at a site that it's too late to go back to.
// This pins all such steps to the other site and cuts again, which soon gives a good schedule.
fn Search.repair(edit self, take timetable: Timetable) {
  loop {
    (stages, too_late) = @try_sites(timetable, cut.cheapest_sites(@groups, timetable.fixed_sites()))
    if too_late.is_empty() { return }
    timetable.pin(too_late.map(id => (id, site_of(stages[id]))))
  }
}

// Looks for the best schedule by branch and bound, since none can be cheaper than the cut.
fn Search.explore(edit self, timetable: Timetable, cut_limit: Int) {
  if @cuts >= cut_limit { return }
  @cuts += 1
  sites = cut.cheapest_sites(@groups, timetable.fixed_sites())
  if not @is_beaten_by(sites) { return }

  (_, too_late) = @try_sites(timetable, sites)
  id = too_late.first() else return
  for site in [sites[id], sites[id].other()] {
    var pinned = copy timetable
    pinned.pin([(id, site)])
    @explore(pinned, cut_limit)
  }
}

// Returns the schedule that's nearest to these sites, and the steps that it had to put elsewhere.
fn Search.try_sites(edit self, timetable: Timetable, wanted: [Site]) -> (List<Stage>, List<Id>) {
  stages = timetable.schedule(wanted)
  sites = stages.map(site_of)
  if @is_beaten_by(sites) { (@best, @best_cost) = (stages, cut.cost(@groups, sites)) }

  var too_late = List<Id>()
  for id, site in sites {
    if site != wanted[id] { too_late.push(id) }
  }

  (stages, too_late)
}

fn Search.is_beaten_by(self, sites: [Site]) -> Bool {
  cut.cost(@groups, sites) < (@best_cost else return true)
}

fn groups_of(steps: [Step], used: [List<Id>]) -> List<Group> {
  var groups = List<Group>()
  for id, step in steps {
    groups.push(Group { members: [id], cost: step.size + bytes_per_value })
    for value in used[id] { groups[value].members.push(id) }
  }

  groups
}
