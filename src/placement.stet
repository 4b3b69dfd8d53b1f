// Gives each step a stage: the timetable keeps the round trips down, and the cut keeps the bytes
// down.
import ./cut { Group }
import ./plan { Stage, site_of }
import ./steps { Guard, Id }
import ./syntax { Site }
import ./timetable { Timetable, Windows }
import ./timing

// About what a message spends on a value's number, type and length.
pub const bytes_per_value = 6

// The search can take exponential time, so it settles for its best schedule after this many cuts.
const max_cuts = 200

type Search { groups: List<Group>, best: List<Stage> = [], best_cost: i128? = none, cuts: Int = 0 }

pub data Schedule {
  stages: List<Stage>,        // A calculation's may be sooner than those of its conditions.
  visits: List<List<Guard>>,  // For each stage, when its half runs it, even with no step there.
}

pub fn place(timetable: Timetable, cut_limit: Int = max_cuts) -> Schedule {
  stages = timing.adjust(timetable.windows, Search.run(timetable.windows, cut_limit).best)
  Schedule { stages, visits: timetable.visits.by_stage }
}

fn Search.run(windows: Windows, cut_limit: Int) -> Search {
  var search = Search { groups: groups_of(windows) }
  search.repair(windows)
  search.explore(windows, cut_limit)
  search
}

// A cut knows nothing of time, so it may want a step at a site that it's too late to go back to.
// This pins all such steps to the other site and cuts again, which soon gives a good schedule.
fn Search.repair(edit self, take windows: Windows) {
  loop {
    (stages, too_late) = @try_sites(windows, cut.cheapest_sites(@groups, windows.fixed_sites()))
    if too_late.is_empty() { return }
    windows.pin(too_late.map(id => (id, site_of(stages[id]))))
  }
}

// Looks for the best schedule by branch and bound, since none can be cheaper than the cut.
fn Search.explore(edit self, windows: Windows, cut_limit: Int) {
  if @cuts >= cut_limit { return }
  @cuts += 1
  sites = cut.cheapest_sites(@groups, windows.fixed_sites())
  if not @is_beaten_by(sites) { return }

  (_, too_late) = @try_sites(windows, sites)
  id = too_late.first() else return
  for site in [sites[id], sites[id].other()] {
    var pinned = copy windows
    pinned.pin([(id, site)])
    @explore(pinned, cut_limit)
  }
}

// Returns the schedule that's nearest to these sites, and the steps that it had to put elsewhere.
fn Search.try_sites(edit self, windows: Windows, wanted: [Site]) -> (List<Stage>, List<Id>) {
  stages = windows.schedule(wanted)
  sites = stages.map(site_of)
  if @is_beaten_by(sites) { (@best, @best_cost) = (stages, cut.cost(@groups, sites)) }

  var too_late = List<Id>()
  for id, site in sites {
    if site != wanted[id] { too_late.push(id) }
  }

  (stages, too_late)
}

fn Search.is_beaten_by(self, sites: [Site]) -> Bool {
  cut.cost(@groups, sites) < (@best_cost else return true)
}

// A value has a further group for each smaller size that the author gave it under another name.
fn groups_of(windows: Windows) -> List<Group> {
  steps = windows.steps
  var groups = List<Group>(), smaller = Map<(Id, Size), Group>()
  for id, step in steps {
    groups.push(group_for(id, step.size))
    for value in windows.may_use(id) {
      size = step.size_of(value, steps)
      if size < steps[value].size {
        smaller.get_or_insert((value, size), group_for(value, size)).members.push(id)
      } else {
        groups[value].members.push(id)
      }
    }
  }

  groups + smaller.values()
}

fn group_for(id: Id, size: Size) -> Group { Group { members: [id], cost: size + bytes_per_value } }
