// Turns a handler into steps, and finds its mistakes on the way.
import ./effects { Effect, Stores, Target }
import ./history { History }
import ./meaning {
  State, after_assigning, after_block, after_branch, after_items, after_loop, after_passes,
  after_statement, all_evaluated, applied, evaluated, read_from,
}
import ./multipliers { GuardParts, has_multiplier, is_multiplier, outer_guard }
import ./sizes { NameUse, Written }
import ./steps { Arm, Guard, Id, Operand, Operation, Step, Test, is_inside }
import ./syntax {
  Expression, Field, Limit, Loop, Mark, Mistake, Name, Source, Statement, Store, Variable,
  max_passes,
}
import ./unsplit { holds, is_made, value_in, values_in }
import ./values { Function, Type, Value, calculate, value_of_item }

part lowering_choices, lowering_expressions, lowering_loops, lowering_marks
part proofs/lowering, proofs/lowering_loops

data Binding {
  variable: Variable,
  value: Operand,
  // It was assigned a literal or an older value under a central-only condition.
  is_hidden: Bool = false,
}

// What's known at one point of the handler.
type Point {
  guard: Guard = [],
  bindings: Map<Text, Binding> = Map(),
  last_effects: List<Id> = [],
  has_left: Bool = false,  // Every request that got here has responded, or come to a `break`.
}
  claim every name, binding in @bindings { binding.variable.name.text == name }

type Lowering {
  source: read Source,
  steps: List<Step> = [],
  here: Point = Point {},
  // The guards under which it has responded so far, or left the loop that it's in.
  exits: List<Guard> = [],
  responses: List<Guard> = [],  // The guard of each `respond` so far.
  loop_ends: List<Point> = [],  // Where the loops that it's in may end, other than by a response.
  passes: Limit? = none,  // Inside a loop's body, the product of the limits of the loops around it.
  variable_mark: Mark? = none,  // The mark of the variable whose value is being added.
  side_start: Size? = none,  // Inside a multiplier's side, what goes in each step's `GuardParts`.
  written: Written = Written {},  // The steps only get their sizes from this at the end.
}

pub fn lower(source: Source) -> List<Step> {
  // Any run of the steps has the effects that the handler's text gives that request.
  claim if succeeds {
    every run: History {
      if run.fits(result) and run.effects_at(0) == [] {
        run.effects_at(result.size) == meaning.effects_of(source.handler, run.inputs, run.stores)
      }
    }
  }

  var lowering = Lowering { source }
  for index, field in source.handler.fields {
    invariant lowering.has_inputs(source.handler.fields[..index])

    lowering.add_input(index, field)
  }

  spec start = lowering
  lowering.add_block(source.handler.body)
  if not lowering.here.has_left {
    fail Mistake { at: source.handler.end, message: "the handler can get here without responding" }
  }

  prove every run: History {
    if run.fits(lowering.steps) and run.effects_at(0) == [] {
      start.starts_in(run, State {
        variables: meaning.variables_for(source.handler.fields, run.inputs),
        effects: [],
      })
    }
  }

  sizes.with_sizes(lowering.steps, lowering.written)
}

fn Lowering.add_step(
  edit self,
  take operation: Operation,
  holds: Type,
  at: Size,
  mark: Mark? = none,
) -> Id {
  claim if succeeds {
    @has_added(old self, old operation, result) and identical(@here, old @here)
  }

  claim if succeeds {
    @has_added_mark(old self, old operation, mark else @variable_mark)
  }

  guard_parts = GuardParts { side_start: @side_start }
  var step = Step { guard: @here.guard, operation, holds, guard_parts }
  wanted = mark else @variable_mark
  step.mark = mark_for(step, wanted, @uses_central(step), at)
  step.inherits_mark = wanted is none and step.is_central()
  @steps.push(step)
  @written.own_sizes.push(none)
  @steps.size - 1
}

fn Lowering.add_effect(
  edit self,
  take target: Target,
  take operands: List<Operand>,
  holds: Type,
  at: Size,
  mark: Mark,
) -> Id {
  claim if succeeds {
    @has_added(old self, :effect(old target, old operands), result)
  }

  claim if succeeds {
    @has_added_mark(old self, :effect(old target, old operands), mark)
  }

  id = @add_step(:effect(target, operands), holds, at, mark)
  @steps[id].follows = replace(edit @here.last_effects, [id])
  id
}

fn Lowering.add_input(edit self, index: Size, field: Field) {
  id = @add_step(:input(index), field.holds, field.name.at, :edge)
  @name_step(id, Variable { name: field.name, can_change: false, mark: none, size: field.size })
}

fn Lowering.name_step(edit self, id: Id, variable: Variable) {
  claim @rebinds(old self, variable, :step(id))

  claim @steps.size == old @steps.size
    and every at, step in @steps { step.operation == (old @steps)[at].operation }

  @steps[id].name = variable.name.text
  if variable.size is some(size) { @written.own_sizes[id] = size }
  @here.bindings[variable.name.text] = Binding { variable, value: :step(id) }
}

fn unknown(what: Str, name: Name) -> Mistake {
  Mistake { at: name.at, message: "there's no {what} called `{name.text}`" }
}

fn Lowering.add_block(edit self, statements: [Statement]) {
  proved require not @here.has_left
  claim if succeeds { @follows_block(old self, statements) }

  for at, statement in statements {
    invariant @follows_block(old self, statements[..at])

    if @here.has_left {
      reason = if @passes is none { "the handler has responded" } else { "the loop has ended" }
      fail Mistake { at: statement.at, message: "this can't run, since {reason}" }
    }

    @add_statement(statement)
  }
}

fn Lowering.add_statement(edit self, statement: Statement) {
  proved require not @here.has_left
  claim if succeeds { @follows_statement(old self, statement) }
  claim if succeeds and statement.command is :declare(variable, _) {
    @has_applied_mark(old self, variable)
      and @here.bindings.get(variable.name.text)?.variable == variable
  }

  claim if succeeds and statement.command is :assign(name, _) {
    (old @here).bindings.get(name.text) is some(binding)
      and @has_applied_mark(old self, binding.variable)
  }

  match statement.command {
    :declare(variable, expression) => {
      @require_new(variable.name)
      @assign(variable, expression, :any)
    }
    :assign(name, expression) => {
      binding = @find_variable(name)
      if not binding.variable.can_change {
        fail Mistake { at: name.at, message: "`{name.text}` can't change, since it isn't a `var`" }
      }

      @assign(binding.variable, expression, binding.value.holds(@steps))
    }
    :write(name, key, value) => {
      (field, mark) = @find_store(name)
      operands = @operands([key, value], [:text, field.holds], name.at)
      _ = @add_effect(:write(name.text), operands, :any, name.at, mark)
    }
    :call(name, arguments) => {
      action = @source.actions.get(name.text) else fail unknown("action", name)
      operands = @operands(arguments, action.parameters, name.at)
      _ = @add_effect(:call(name.text), operands, :any, name.at, action.mark)
    }
    :branch(condition, if_true, if_false) => @add_branch(condition, if_true, if_false)
    :repeat(repeat) => @add_loop(repeat, statement.at)
    :leave_loop => {
      if @passes is none {
        fail Mistake { at: statement.at, message: "`break` has to be in a loop's body" }
      }

      @end_loop()
    }
    :respond(status, body) => {
      operands = @operands([status, body], [:int, :text], statement.at)
      _ = @add_effect(:respond, operands, :any, statement.at, :edge)
      @responses.push(@here.guard)
      @here.has_left = true
    }
  }
}

fn Lowering.require_new(self, name: Name) {
  if @here.bindings.has(name.text) {
    fail Mistake { at: name.at, message: "`{name.text}` is already defined" }
  }
}

fn Lowering.find_variable(self, name: Name) -> read Binding {
  @here.bindings.get(name.text) else fail unknown("variable", name)
}

fn Lowering.find_store(self, name: Name) -> (Field, Mark) {
  store = @source.stores.get(name.text) else fail unknown("store", name)
  (store.field, store.mark)
}

fn Lowering.assign(edit self, variable: Variable, expression: Expression, holds: Type) {
  proved require not @here.has_left
  proved require (@here.bindings.get(variable.name.text)?.variable else variable) == variable
  claim if succeeds {
    @follows_assignment(old self, variable.name.text, expression)
      and @here.bindings.get(variable.name.text)?.variable == variable
  }

  // A variable's mark is on all that's calculated for it. The other claims say that it stays there.
  claim if succeeds { @has_applied_mark(old self, variable) }

  // A central variable is never a second name for a value that has a public one.
  claim if succeeds and variable.mark == :central { (old self).is_no_public_name(expression) }

  first_new = @steps.size
  is_hidden = @here.bindings.has(variable.name.text) and @is_central(@here.guard)
  value = if variable.mark is some(mark) {
    @marked_operand(expression, holds, mark)
  } else {
    @operand(expression, holds)
  }

  if value is :step(id) and id >= first_new {
    if is_hidden { @hide(id) }
    @name_step(id, variable)
  } else {
    @here.bindings[variable.name.text] = Binding { variable, value, is_hidden }
  }
}

fn Lowering.add_branch(
  edit self,
  condition: Expression,
  if_true: [Statement],
  if_false: [Statement],
) {
  proved require not @here.has_left
  claim if succeeds { @follows_branch(old self, condition, if_true, if_false) }

  id = @as_step(@operand(condition, :bool), condition.at)
  first_exit = @exits.size
  true_end = @add_side(Test { id, expected: true }, if_true)
  false_end = @add_side(Test { id, expected: false }, if_false)
  @meet(true_end, false_end, first_exit, "on each side of this `if`", condition.at)
}

// Carries on after two sides. `place` is for the message about a variable whose types differ.
fn Lowering.meet(
  edit self,
  take true_end: Point,
  take false_end: Point,
  first_exit: Size,
  place: Str,
  at: Size,
) {
  proved require not @here.has_left and first_exit <= @exits.size
  proved require true_end.has_variables_of(@here) and @here.has_variables_of(true_end)
  proved require false_end.has_variables_of(@here)
  claim if succeeds { @has_met(old self, old true_end, old false_end, first_exit) }

  // If one side always responds or breaks, what follows the `if` just continues the other side.
  if true_end.has_left {
    @here = false_end
  } else if false_end.has_left {
    @here = true_end
  } else {
    @avoid_exits(first_exit, at)
    @here.last_effects =
      last_of_both(@here.last_effects, true_end.last_effects, false_end.last_effects)
    @merge_variables(true_end, false_end, place, at)
  }
}

// Adds one side of an `if`, and returns the point at its end.
fn Lowering.add_side(edit self, test: Test, statements: [Statement]) -> Point {
  proved require not @here.has_left
  claim if succeeds { @follows_side(old self, test, statements, result) }

  start = copy @here
  first_exit = @exits.size
  @here.guard.push(test)
  @add_block(statements)
  @here.bindings.retain((name, _) => start.bindings.has(name))
  if @here.has_left {
    @exits.truncate(first_exit)
    @exits.push(start.guard + [test])
  }

  replace(edit @here, start)
}

// Keeps what follows from running if there was a response or a `break` inside the `if` that just
// ended.
fn Lowering.avoid_exits(edit self, first_exit: Size, at: Size) {
  proved require first_exit <= @exits.size
  claim if succeeds { @avoids(old self, first_exit, @exits.size) }

  for index in first_exit..@exits.size {
    invariant @avoids(old self, first_exit, index)

    taken = Arm { guard: @exits[index], value: :constant(:bool(true)) }
    id = @add_step(:merge(taken, Arm { guard: [], value: :constant(:bool(false)) }), :bool, at)
    @steps[id].name = if @passes is none { "responded" } else { "left" }
    @here.guard.push(Test { id, expected: false })
  }
}

// Gives each variable the value that it had at the end of whichever side ran.
fn Lowering.merge_variables(edit self, true_end: Point, false_end: Point, place: Str, at: Size) {
  proved require true_end.has_variables_of(@here) and @here.has_variables_of(true_end)
  claim if succeeds {
    @only_rebinds(old self)
      and every name, _ in @here.bindings { @has_merged(name, true_end, false_end) }
  }

  for name, binding in true_end.bindings {
    invariant @only_rebinds(old self)
    invariant every done, _ in @here.bindings {
      _rest.has(done) or @has_merged(done, true_end, false_end)
    }

    other = false_end.bindings[name]
    (first, second) = (binding.value, other.value)
    if first == second {
      @here.bindings[name].value = first
      @here.bindings[name].is_hidden = binding.is_hidden or other.is_hidden
      continue
    }

    holds = first.holds(@steps).unify(second.holds(@steps))
      else fail Mistake { at, message: "`{name}` has a different type {place}" }

    @note_name_use(binding)
    @note_name_use(other)
    merge: Operation = :merge(
      Arm { guard: true_end.guard, value: first },
      Arm { guard: false_end.guard, value: second },
    )
    id = @add_step(merge, holds, at)
    if @is_central(true_end.guard) or @is_central(false_end.guard) { @hide(id) }
    @name_step(id, binding.variable)
  }
}

// The last effects after an `if`. Those of a side already follow the ones from before it.
fn last_of_both(before: [Id], one: [Id], other: [Id]) -> List<Id> {
  if one == before { other } else if other == before { one } else { one + other }
}
