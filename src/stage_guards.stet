// Which requests have some kind of work in each stage.
import ./plan { Stage }
import ./steps { Guard, Id, Step, Test, is_inside, public_part, simplified }

// A request has work in a stage if any of that stage's guards holds.
pub type StageGuards { pub readonly by_stage: List<List<Guard>> }

// `stage_of` gives the stage of each step that counts as work. Every request has some in the first
// stage and the last.
pub fn StageGuards.new(
  steps: [Step],
  last_stage: Stage,
  stage_of: fn(Id) -> Stage?,
) -> StageGuards {
  var guards = List.filled(last_stage + 1, List<Guard>())
  guards[0].push([])
  guards[last_stage].push([])
  for id, step in steps {
    if stage_of(id) is some(stage) { guards[stage].push(public_part(steps, step.guard)) }
  }

  StageGuards { by_stage: guards.map(stage_guards => simplified(stage_guards)) }
}

// Whether every request for which the guard holds has work in this stage.
pub fn StageGuards.covers(self, stage: Stage, guard: [Test]) -> Bool {
  @by_stage[stage].any(entry => is_inside(guard, entry))
}

test "a stage covers the requests of its steps' branches, and the first and last cover all" {
  (if_set, if_not) = ([Test { id: 0, expected: true }], [Test { id: 0, expected: false }])
  steps = [Step { operation: :input(0) }, Step { guard: if_set, operation: :effect(:respond, []) }]
  guards = StageGuards.new(steps, 3, id => if id == 1 { 1 } else { none })
  expect [0, 1, 2, 3].map(stage => guards.covers(stage, if_set)) == [true, true, false, true]
  expect [0, 1, 2, 3].map(stage => guards.covers(stage, if_not)) == [true, false, false, true]
}
