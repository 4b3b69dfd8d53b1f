import ./hoisting
import ./parser
import ./placement
import ./plan { Split }
import ./random_programs { random_program }
import ./runs { trips_by }
import ./samples { meeting_branches, program_with, steps_of }
import ./timetable { Timetable }

fn scheduled(program: Str, has_leeway: Bool) -> (List<Step>, Schedule) {
  steps = steps_of(program)
  timetable = Timetable.new(steps)
  schedule = placement.place(if has_leeway { timetable.with_leeway() } else { timetable })
  (hoisting.hoist(steps, schedule.stages), schedule)
}

// The hand-overs that take a request to every stage that has a step for it.
fn plain_hand_overs(steps: [Step], schedule: Schedule) -> List<List<Guard>> {
  var guards = hand_overs_for(steps, schedule)
  for id, stage in schedule.stages {
    if stage > 0 { guards[stage - 1].push(public_part(steps, steps[id].guard)) }
  }

  guards.map(stage_guards => simplified(stage_guards))
}

fn plain_plan(steps: [Step], schedule: Schedule) -> Plan {
  (stages, hand_overs) = (schedule.stages, plain_hand_overs(steps, schedule))
  var plan = Plan { steps, places: stages.map(stage => Place { stage }), hand_overs }
  for id, need in needs_of(plan) {
    plan.places[id].send = need.map(_ => Send { stage: stages[id], guard: steps[id].guard })
  }

  plan
}

test "no request pays a round trip for the edge's standing in" {
  set_time_limit(120s)
  has_leeway = each(false, true)
  var saved = 0
  for seed in 0..2000 {
    program = if seed % 2 == 0 { meeting_branches(seed) } else { random_program(seed) }
    (source, (steps, schedule)) = (parser.parse(program), scheduled(program, has_leeway))
    (plain, plan) = (plain_plan(steps, schedule), plan_messages(steps, schedule))
    plain_trips = trips_by(plain, source)
    for at, trips in trips_by(plan, source) {
      fewer = plain_trips[at] - trips
      expect fewer >= 0
      saved += fewer
    }
  }

  expect saved > 0
}

fn expect_no_new_hand_over(program: Str) {
  for has_leeway in [false, true] {
    (steps, schedule) = scheduled(program, has_leeway)
    plain = plain_hand_overs(steps, schedule)
    for stage, guards in plan_messages(steps, schedule).hand_overs {
      expect guards.all(guard => plain[stage].any(entry => guard.starts_with(entry)))
    }
  }
}

test "a merge that only one branch uses doesn't make the others hand over" {
  expect_no_new_hand_over(program_with(`
    var key = path
    if path == "/none" { key = pages[path] }
    if cache[path] != nil { if (cache[body] ?? pages[key]) == nil { audit("") } }
    respond 200, ""
    `))
}

test "standing in never hands over a request that had no step in the stage" {
  set_time_limit(120s)
  for seed in 0..5000 { expect_no_new_hand_over(meeting_branches(seed)) }
}
