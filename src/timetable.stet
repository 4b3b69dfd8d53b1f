// Works out the stages in which each step could run without adding a round trip.
//
// Each effect takes the earliest stage that its site, its arguments and the effects before it
// allow. That leaves each calculation a window, between the values that it uses and the steps that
// use it. The windows are then cut down until no choice among them changes a request's trips.
import ./multipliers { kept_tests }
import ./plan { Stage, site_of }
import ./sizes
import ./stage_guards { StageGuards }
import ./standing_in { can_stand_in }
import ./steps { Id, Step, is_inside, shared_size }
import ./syntax { Site }

part timetable_windows, timetable_detours, timetable_leeway

pub type Timetable {
  pub readonly windows: Windows,
  // The requests for which each stage's own half runs it, whichever stages the steps are given.
  pub readonly visits: StageGuards,
}

pub fn Timetable.new(steps: [Step]) -> Timetable {
  used = steps.map(used_by)
  widest = widest_windows(steps, used)
  fixed = FixedWork {
    of_any_kind: guards_of_fixed_steps(steps, widest, (_, _) => true),
    for_origin: guards_of_fixed_steps(steps, widest, (step, _) => not step.may_run_at(:edge)),
  }

  windows = without_detours(Windows { steps, used, by_step: widest, fixed: Frozen.of(fixed) })
  visits =
    guards_of_fixed_steps(steps, windows.by_step, (step, stage) => not can_stand_in(step, stage))
  Timetable { windows, visits }
}

// The windows that only the marks and the order of the steps limit.
fn widest_windows(steps: [Step], used: [List<Id>]) -> List<Window> {
  firsts = first_stages(steps)
  last_stage = firsts.max() else panic("a handler responds")
  var windows = List<Window>.filled_by(steps.size, id => Window {
    first: firsts[id],
    last: if steps[id].operation is :input(_) | :effect(_, _) { firsts[id] } else { last_stage },
    site: steps[id].mark?.site,
  })

  for id in reverse 0..steps.size {
    if not windows[id].has_site_of(windows[id].last) { windows[id].last -= 1 }
    for earlier in used[id] {
      windows[earlier].last = min(windows[earlier].last, windows[id].last)
    }
  }

  windows
}

// The earliest stage that each step can have.
//
// A request that skips passes may be at the origin, and have more to do there. It mustn't come back
// to the edge just for a merge, so with loops that waits for the origin's next stage.
pub fn first_stages(steps: [Step]) -> List<Stage> {
  waits_until = if has_loop(steps) {
    steps.find_last_where(step => not step.may_run_at(:edge)) else 0
  } else {
    0
  }

  var stages = List<Stage>(), effects = List<List<Id>>()
  for id, step in steps {
    var stage: Stage = step.follows.map(earlier => stages[earlier]).max() else 0
    step.each_use((used, _) => stage = max(stage, stages[used]))
    effects.grow_to(stage + 2, [])

    waits = id < waits_until
      and step.operation is :merge(_, _)
      and step.mark is none
      and stage > 0
      and site_of(stage) == :edge
      and not effects[stage].any(effect => is_inside(step.guard, steps[effect].guard))
    if waits or not step.may_run_at(site_of(stage)) { stage += 1 }
    if step.is_effect() { effects[stage].push(id) }
    stages.push(stage)
  }

  stages
}

fn has_loop(steps: [Step]) -> Bool { steps.any(step => step.starts_pass) }

fn used_by(step: Step) -> List<Id> {
  var ids = List<Id>()
  step.each_use((id, _) => ids.push(id))
  ids
}

// A step is fixed if its window has just one stage. `counts` says which of those to include.
fn guards_of_fixed_steps(
  steps: [Step],
  windows: [Window],
  counts: fn(Step, Stage) -> Bool,
) -> StageGuards {
  last_stage = windows.map(window => window.first).max() else panic("a handler responds")
  StageGuards.new(steps, last_stage, id => {
    stage = windows[id].first
    if stage == windows[id].last and counts(steps[id], stage) { stage } else { none }
  })
}
