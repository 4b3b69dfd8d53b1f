// A plain model of when each effect can run, for handlers with branches. It takes the order of the
// effects from the handler's text, and knows nothing of timetables.
import ./plan { Stage, site_of }
import ./steps { Step }
import ./syntax { Expression, Handler, Statement }

// The earliest stage that each step could have.
pub fn earliest_stages(handler: Handler, steps: [Step]) -> List<Stage> {
  var before = List<List<Int>>(), stages = List<Stage>(), effect_stages = List<Stage>()
  _ = walk(handler.body, [], edit before)
  for step in steps {
    var stage = 0
    step.each_use((id, _) => stage = max(stage, stages[id]))
    if step.is_effect() {
      for earlier in before[effect_stages.size] { stage = max(stage, effect_stages[earlier]) }
    }

    if not step.may_run_at(site_of(stage)) { stage += 1 }
    stages.push(stage)
    if step.is_effect() { effect_stages.push(stage) }
  }

  stages
}

// Adds to `before`, for each effect, those that come before it on some path. Returns the effects on
// the paths that get to the end, if any do.
fn walk(
  statements: [Statement],
  take so_far: List<Int>,
  edit before: List<List<Int>>,
) -> List<Int>? {
  for statement in statements {
    count = match statement.command {
      :declare(_, value) | :assign(_, value) | :branch(value, _, _) => reads_in(value)
      :write(_, one, other) | :respond(one, other) => reads_in(one) + reads_in(other) + 1
      :call(_, arguments) => arguments.sum(reads_in) + 1
      :repeat(_) | :leave_loop => panic("this model has no loops")
    }

    for _ in 0..count {
      before.push(so_far)
      so_far.push(before.size - 1)
    }

    if statement.command is :respond(_, _) { return none }
    if statement.command is :branch(_, if_true, if_false) {
      ends = [walk(if_true, so_far, edit before), walk(if_false, so_far, edit before)]
      if ends.all(end => end is none) { return none }
      so_far = Set.of(ends.flat_map(end => end else [])).keys()
    }
  }

  so_far
}

fn reads_in(expression: Expression) -> Int {
  match expression.form {
    :literal(_) | :variable(_) => 0
    :read(_, key) => reads_in(key) + 1
    :release(inner) => reads_in(inner)
    :apply(_, arguments) => arguments.sum(reads_in)
  }
}

pub fn stages_of_effects(steps: [Step], stages: [Stage]) -> List<Stage> {
  var found = List<Stage>()
  for id, step in steps {
    if step.is_effect() { found.push(stages[id]) }
  }

  found
}

// Whether each request that needs this step goes through this stage anyway: it's the first or the
// last, or it has an effect in the same branch or in one around it.
pub fn is_on_the_way(steps: [Step], effect_stages: [Stage], step: Step, stage: Stage) -> Bool {
  effects = steps.filter(other => other.is_effect())
  stage == 0 or stage == effect_stages.max() or any at in 0..effects.size {
    effect_stages[at] == stage and step.guard.starts_with(effects[at].guard)
  }
}
