// Why a handler's steps do what its text says.
//
// Each claim is about every `run` that fits the steps so far. That's a run of the finished list, so
// it already has the values of the steps to come, and adding a step changes nothing in it.
part of lowering

// ## A point of the handler, in a run

// Each variable that's in scope stands for the operand that has its value.
spec fn Point.binds(self, run: History, variables: SpecMap<Text, Value>) -> Bool {
  every name, binding in @bindings { run.gives(binding.value, variables.get(name) else :nil) }
}

spec fn Lowering.effects_in(self, run: History) -> [Effect] { run.effects_at(@steps.size) }

// The run gets here, and it's where the handler's text is in this state.
spec fn Lowering.is_in(self, run: History, state: State) -> Bool {
  holds(@here.guard, run.values)
    and @here.binds(run, state.variables)
    and @effects_in(run) == state.effects
}

// ## Marks

// No step has lost its mark, or come to have one that the edge may set aside.
spec fn Lowering.keeps_marks_of(self, before: Lowering) -> Bool {
  before.steps.size <= @steps.size and every id, step in before.steps {
    @steps[id].mark == step.mark and (step.inherits_mark or not @steps[id].inherits_mark)
  }
}

spec fn Lowering.marks_new_steps(self, before: Lowering) -> Bool {
  @variable_mark == before.variable_mark
    and @keeps_marks_of(before)
    and every id, step in before.steps { @steps[id].is_effect() == step.is_effect() }
    and if @variable_mark is some(mark) {
      every id in before.steps.size..@steps.size { has_mark(@steps[id], mark) }
    }
}

spec fn Lowering.has_new_calculation(self, before: Lowering, id: Id) -> Bool {
  before.steps.size <= id < @steps.size and not @steps[id].is_effect()
}

spec fn Lowering.has_added_mark(
  self,
  before: Lowering,
  operation: Operation,
  wanted: Mark?,
) -> Bool {
  id = before.steps.size
  @variable_mark == before.variable_mark
    and @steps.size == id + 1
    and @steps[..id] == before.steps
    and @steps[id].operation == operation
    and if wanted is some(mark) {
      @steps[id].mark?.site == mark.site and has_mark(@steps[id], mark)
    }
}

// ## Expressions

spec fn Lowering.stays_at(self, before: Lowering) -> Bool {
  @here.guard == before.here.guard
    and identical(@here.bindings, before.here.bindings)
    and @here.has_left == before.here.has_left
    and @has_exits_of(before)
}

spec fn Lowering.has_exits_of(self, before: Lowering) -> Bool {
  @exits == before.exits and @has_jumps_of(before)
}

// Steps have been added, which have no effect in a run that doesn't get here.
spec fn Lowering.adds_to(self, before: Lowering) -> Bool {
  @keeps_marks_of(before) and every run: History {
    if run.fits(@steps) {
      run.fits(before.steps)
        and (holds(before.here.guard, run.values) or @effects_in(run) == before.effects_in(run))
    }
  }
}

// Steps have been added, which have no effect in any run.
spec fn Lowering.adds_no_effect_to(self, before: Lowering) -> Bool {
  @keeps_marks_of(before) and every run: History {
    if run.fits(@steps) {
      run.fits(before.steps) and @effects_in(run) == before.effects_in(run)
    }
  }
}

// The new steps have the expression's effects, and leave its value in this operand.
spec fn Lowering.computes(self, before: Lowering, expression: Expression, value: Operand) -> Bool {
  @stays_at(before) and @adds_to(before) and every run: History, state: State {
    if run.fits(@steps) and before.is_in(run, state) {
      @ends_with(run, value, evaluated(expression, state, run.stores))
    }
  }
}

spec fn Lowering.computes_read(
  self,
  before: Lowering,
  store: Name,
  key: Expression,
  value: Operand,
) -> Bool {
  @stays_at(before) and @adds_to(before) and every run: History, state: State {
    if run.fits(@steps) and before.is_in(run, state) {
      @ends_with(run, value, read_from(store.text, key, state, run.stores))
    }
  }
}

spec fn Lowering.computes_call(
  self,
  before: Lowering,
  function: Function,
  arguments: [Expression],
  value: Operand,
) -> Bool {
  @stays_at(before) and @adds_to(before) and every run: History, state: State {
    if run.fits(@steps) and before.is_in(run, state) {
      @ends_with(run, value, applied(function, arguments, state, run.stores))
    }
  }
}

// The same for an `and`, an `or` or a `??`, whose left side is already in an operand.
spec fn Lowering.computes_rest(
  self,
  before: Lowering,
  function: Function,
  left: Operand,
  right: Expression,
  value: Operand,
) -> Bool {
  @stays_at(before) and @adds_to(before) and every run: History, state: State {
    if run.fits(@steps) and before.is_in(run, state) and is_made(left, run.values) {
      spec (side, after) = if function.is_settled_by(value_in(left, run.values)) {
        (value_in(left, run.values), state)
      } else {
        evaluated(right, state, run.stores)
      }

      @ends_with(run, value, (function.answer_from(side), after))
    }
  }
}

spec fn Lowering.copies(self, before: Lowering, value: Operand, id: Id) -> Bool {
  @stays_at(before) and @adds_no_effect_to(before) and every run: History {
    if run.fits(@steps) and holds(@here.guard, run.values) and is_made(value, run.values) {
      run.gives(:step(id), value_in(value, run.values))
    }
  }
}

spec fn Lowering.has_added(self, before: Lowering, operation: Operation, id: Id) -> Bool {
  @stays_at(before) and id == before.steps.size and @steps.size == id + 1 and every run: History {
    if run.fits(@steps) {
      run.fits(before.steps) and run.explains(id, @here.guard, operation)
    }
  }
}

spec fn has_no_effect(expression: Expression) -> Bool {
  every state: State, stores: Stores {
    evaluated(expression, state, stores).1.effects == state.effects
  }
}

proof fn none_has_an_effect(arguments: [Expression], state: State, stores: Stores) {
  require every argument in arguments { has_no_effect(argument) }
  claim all_evaluated(arguments, state, stores).1.effects == state.effects
}

proof fn call_has_no_effect(expression: Expression) {
  claim if expression.form is :apply(_, arguments)
      and every argument in arguments { has_no_effect(argument) } {
    has_no_effect(expression)
  }

  if expression.form is :apply(_, arguments)
      and every argument in arguments { has_no_effect(argument) } {
    prove every state: State, stores: Stores {
      all_evaluated(arguments, state, stores).1.effects == state.effects
    } by {
      none_has_an_effect(arguments, state, stores)
    }
  }
}

proof fn pair_is_evaluated(arguments: [Expression]) {
  require arguments.size == 2
  claim every state: State, stores: Stores {
    identical(
      all_evaluated(arguments, state, stores),
      pair_evaluated(arguments[0], arguments[1], state, stores),
    )
  }
}

proof fn chain_can_be_regrouped(
  function: Function,
  first: Expression,
  second: Expression,
  head: Expression,
  middle: Expression,
  rest: Expression,
) {
  require function is :either | :both | :or_else
  require first.form == :apply(function, [head, middle])
  require rest.form == :apply(function, [middle, second])
  claim every state: State, stores: Stores {
    identical(
      applied(function, [first, second], state, stores),
      applied(function, [head, rest], state, stores),
    )
  }

  pair_is_evaluated([first, second])
  pair_is_evaluated([head, middle])
  pair_is_evaluated([middle, second])
  pair_is_evaluated([head, rest])
}

spec fn pair_evaluated(
  first: Expression,
  second: Expression,
  state: State,
  stores: Stores,
) -> ([Value], State) {
  (left, between) = evaluated(first, state, stores)
  (right, after) = evaluated(second, between, stores)
  ([left, right], after)
}

spec fn Lowering.ends_with(self, run: History, value: Operand, outcome: (Value, State)) -> Bool {
  run.gives(value, outcome.0) and @effects_in(run) == outcome.1.effects
}

spec fn Lowering.computes_all(
  self,
  before: Lowering,
  arguments: [Expression],
  operands: [Operand],
) -> Bool {
  @stays_at(before) and @adds_to(before) and every run: History, state: State {
    if run.fits(@steps) and before.is_in(run, state) {
      values_in(operands, run.values) == all_evaluated(arguments, state, run.stores).0
        and @effects_in(run) == all_evaluated(arguments, state, run.stores).1.effects
    }
  }
}

// ## Statements

spec fn Point.is_reached(self, run: History) -> Bool { not @has_left and holds(@guard, run.values) }

// The other point's variables are in scope here too, as they were declared.
spec fn Point.has_variables_of(self, other: Point) -> Bool {
  every name, binding in other.bindings { @bindings.get(name)?.variable == binding.variable }
}

// The run gets here just if it's had no response or `break`, and then it has the handler's
// variables.
spec fn Point.matches(self, run: History, state: State) -> Bool {
  if state.has_left() {
    not @is_reached(run)
  } else {
    @is_reached(run) and @binds(run, state.variables)
  }
}

spec fn Lowering.has_exited(self, run: History, first_exit: Int) -> Bool {
  any at, exit in @exits { at >= first_exit and holds(exit, run.values) }
}

// What holds of any statements, whatever they compute. A run that doesn't get to their start
// doesn't get to their end.
spec fn Lowering.comes_after(self, before: Lowering) -> Bool {
  @adds_to(before)
    and @here.has_variables_of(before.here)
    and before.exits.is_prefix_of(@exits)
    and @keeps_jumps_of(before)
    and every run: History {
      if run.fits(@steps) and not before.here.is_reached(run) {
        not @here.is_reached(run) and @takes_no_jump(before, run)
      }
    }
}

// And the new exits are the ways in which a run that does get to their start may leave them early.
spec fn Lowering.moves_on_from(self, before: Lowering) -> Bool {
  @comes_after(before) and every run: History {
    if run.fits(@steps) and not @here.has_left {
      @has_exited(run, before.exits.size)
        == (before.here.is_reached(run) and not @here.is_reached(run))
    }
  }
}

spec fn Lowering.starts_in(self, run: History, state: State) -> Bool {
  @is_in(run, state) and not state.has_left()
}

spec fn Lowering.ends_in(self, before: Lowering, run: History, state: State) -> Bool {
  @here.matches(run, state)
    and @effects_in(run) == state.effects
    and @jumps_like(before, run, state)
}

spec fn Lowering.follows_block(self, before: Lowering, statements: [Statement]) -> Bool {
  @moves_on_from(before) and every run: History, state: State {
    if run.fits(@steps) and before.starts_in(run, state) {
      @ends_in(before, run, after_block(statements, state, run.stores))
    }
  }
}

spec fn Lowering.follows_statement(self, before: Lowering, statement: Statement) -> Bool {
  @moves_on_from(before) and every run: History, state: State {
    if run.fits(@steps) and before.starts_in(run, state) {
      @ends_in(before, run, after_statement(statement, state, run.stores))
    }
  }
}

spec fn Lowering.follows_assignment(
  self,
  before: Lowering,
  name: Text,
  expression: Expression,
) -> Bool {
  @moves_on_from(before) and every run: History, state: State {
    if run.fits(@steps) and before.starts_in(run, state) {
      @ends_in(before, run, after_assigning(name, expression, state, run.stores))
    }
  }
}

spec fn Lowering.follows_branch(
  self,
  before: Lowering,
  condition: Expression,
  if_true: [Statement],
  if_false: [Statement],
) -> Bool {
  @moves_on_from(before) and every run: History, state: State {
    if run.fits(@steps) and before.starts_in(run, state) {
      @ends_in(before, run, after_branch(condition, if_true, if_false, state, run.stores))
    }
  }
}

spec fn Lowering.has_inputs(self, fields: [Field]) -> Bool {
  @here.guard == [] and not @here.has_left and every run: History {
    if run.fits(@steps) {
      @effects_in(run) == run.effects_at(0)
        and @here.binds(run, meaning.variables_for(fields, run.inputs))
    }
  }
}

// ## Variables

// Nothing has changed but what the variables stand for.
spec fn Lowering.keeps_its_place(self, before: Lowering) -> Bool {
  @here.guard == before.here.guard
    and @here.has_left == before.here.has_left
    and @has_exits_of(before)
    and @adds_no_effect_to(before)
}

spec fn Lowering.rebinds(self, before: Lowering, variable: Variable, value: Operand) -> Bool {
  @keeps_its_place(before)
    and @here.bindings.get(variable.name.text) == Binding { variable, value }
    and every other: Text {
      other == variable.name.text or @here.bindings.get(other) == before.here.bindings.get(other)
    }
}

spec fn Lowering.only_rebinds(self, before: Lowering) -> Bool {
  @keeps_its_place(before)
    and @here.has_variables_of(before.here)
    and before.here.has_variables_of(@here)
}

// ## The sides of an `if`

spec fn Lowering.enters(self, run: History, test: Test) -> Bool {
  holds(@here.guard, run.values) and run.passes(test)
}

spec fn Lowering.has_added_side(self, before: Lowering, test: Test, end: Point) -> Bool {
  identical(@here, before.here)
    and @keeps_marks_of(before)
    and end.has_variables_of(@here)
    and @here.has_variables_of(end)
    and before.exits.is_prefix_of(@exits)
    and @keeps_jumps_of(before)
    and every run: History {
      if run.fits(@steps) {
        run.fits(before.steps)
          and (before.enters(run, test)
            or (not end.is_reached(run)
              and @effects_in(run) == before.effects_in(run)
              and @takes_no_jump(before, run)))
          and @has_exited(run, before.exits.size)
            == (before.enters(run, test) and not end.is_reached(run))
      }
    }
}

spec fn Lowering.side_ends_in(
  self,
  before: Lowering,
  end: Point,
  run: History,
  state: State,
) -> Bool {
  end.matches(run, state) and @effects_in(run) == state.effects and @jumps_like(before, run, state)
}

spec fn Lowering.follows_side(
  self,
  before: Lowering,
  test: Test,
  statements: [Statement],
  end: Point,
) -> Bool {
  @has_added_side(before, test, end) and every run: History, state: State {
    if run.fits(@steps) and before.starts_in(run, state) and run.passes(test) {
      @side_ends_in(before, end, run, after_block(statements, state, run.stores))
    }
  }
}

// A run gets here if it got to the end of either side, and then it has that side's variables.
spec fn Lowering.has_met(
  self,
  before: Lowering,
  one: Point,
  other: Point,
  first_exit: Size,
) -> Bool {
  @adds_no_effect_to(before)
    and @has_exits_of(before)
    and @here.has_variables_of(before.here)
    and every run: History {
      if run.fits(@steps) and before.parts_ways(run, one, other, first_exit) {
        @here.is_reached(run) == (one.is_reached(run) or other.is_reached(run))
      }
    }
    and every run: History, variables: SpecMap<Text, Value> {
      if run.fits(@steps)
          and before.parts_ways(run, one, other, first_exit)
          and ((one.is_reached(run) and one.binds(run, variables))
            or (other.is_reached(run) and other.binds(run, variables))) {
        @here.binds(run, variables)
      }
    }
}

// A run that gets here goes on to the end of one side or to one of these exits, and no other run
// does.
spec fn Lowering.parts_ways(
  self,
  run: History,
  one: Point,
  other: Point,
  first_exit: Size,
) -> Bool {
  has_ended = one.is_reached(run) or other.is_reached(run)
  not (one.is_reached(run) and other.is_reached(run))
    and (holds(@here.guard, run.values) or not has_ended)
    and @has_exited(run, first_exit) == (holds(@here.guard, run.values) and not has_ended)
}

// The guard now also says that none of these exits was taken.
spec fn Lowering.avoids(self, before: Lowering, first_exit: Size, end: Int) -> Bool {
  identical(@here.bindings, before.here.bindings)
    and @here.has_left == before.here.has_left
    and @has_exits_of(before)
    and @adds_no_effect_to(before)
    and every run: History {
      if run.fits(@steps) {
        holds(@here.guard, run.values)
          == (holds(before.here.guard, run.values)
            and not any at, exit in @exits { first_exit <= at < end and holds(exit, run.values) })
      }
    }
}

// The variable has the value that it had at the end of the side that ran.
spec fn Lowering.has_merged(self, name: Text, true_end: Point, false_end: Point) -> Bool {
  every run: History {
    if run.fits(@steps) and holds(@here.guard, run.values) {
      if holds(true_end.guard, run.values) {
        @here.carries_over(true_end, name, run)
      } else {
        not holds(false_end.guard, run.values) or @here.carries_over(false_end, name, run)
      }
    }
  }
}

spec fn Point.carries_over(self, from: Point, name: Text, run: History) -> Bool {
  @bindings.get(name) is some(now)
    and from.bindings.get(name) is some(was)
    and if is_made(was.value, run.values) { run.gives(now.value, value_in(was.value, run.values)) }
}
