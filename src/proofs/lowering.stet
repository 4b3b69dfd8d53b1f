// Why a handler's steps do what its text says.
//
// Each claim is about every `run` that fits the steps so far. That's a run of the finished list, so
// it already has the values of the steps to come, and adding a step changes nothing in it.
part of lowering

// ## A point of the handler, in a run

// Each variable that's in scope stands for the operand that has its value.
spec fn Point.binds(self, run: History, variables: SpecMap<Text, Value>) -> Bool {
  every name, binding in @bindings { run.gives(binding.value, variables.get(name) else :nil) }
}

spec fn Lowering.effects_in(self, run: History) -> [Effect] { run.effects_at(@steps.size) }

// The run gets here, and it's where the handler's text is in this state.
spec fn Lowering.is_in(self, run: History, state: State) -> Bool {
  holds(@here.guard, run.values)
    and @here.binds(run, state.variables)
    and @effects_in(run) == state.effects
}

// ## Expressions

spec fn Lowering.stays_at(self, before: Lowering) -> Bool {
  @here.guard == before.here.guard
    and identical(@here.bindings, before.here.bindings)
    and @here.has_responded == before.here.has_responded
    and @exits == before.exits
}

// Steps have been added, which have no effect in a run that doesn't get here.
spec fn Lowering.adds_to(self, before: Lowering) -> Bool {
  every run: History {
    if run.fits(@steps) {
      run.fits(before.steps)
        and (holds(before.here.guard, run.values) or @effects_in(run) == before.effects_in(run))
    }
  }
}

// Steps have been added, which have no effect in any run.
spec fn Lowering.adds_no_effect_to(self, before: Lowering) -> Bool {
  every run: History {
    if run.fits(@steps) {
      run.fits(before.steps) and @effects_in(run) == before.effects_in(run)
    }
  }
}

// The new steps have the expression's effects, and leave its value in this operand.
spec fn Lowering.computes(self, before: Lowering, expression: Expression, value: Operand) -> Bool {
  @stays_at(before) and @adds_to(before) and every run: History, state: State {
    if run.fits(@steps) and before.is_in(run, state) {
      @ends_with(run, value, evaluated(expression, state, run.stores))
    }
  }
}

spec fn Lowering.computes_read(
  self,
  before: Lowering,
  store: Name,
  key: Expression,
  value: Operand,
) -> Bool {
  @stays_at(before) and @adds_to(before) and every run: History, state: State {
    if run.fits(@steps) and before.is_in(run, state) {
      @ends_with(run, value, read_from(store.text, key, state, run.stores))
    }
  }
}

spec fn Lowering.computes_call(
  self,
  before: Lowering,
  function: Function,
  arguments: [Expression],
  value: Operand,
) -> Bool {
  @stays_at(before) and @adds_to(before) and every run: History, state: State {
    if run.fits(@steps) and before.is_in(run, state) {
      @ends_with(run, value, applied(function, arguments, state, run.stores))
    }
  }
}

// The same for an `and`, an `or` or a `??`, whose left side is already in an operand.
spec fn Lowering.computes_rest(
  self,
  before: Lowering,
  function: Function,
  left: Operand,
  right: Expression,
  value: Operand,
) -> Bool {
  @stays_at(before) and @adds_to(before) and every run: History, state: State {
    if run.fits(@steps) and before.is_in(run, state) and is_made(left, run.values) {
      if function.is_settled_by(value_in(left, run.values)) {
        @ends_with(run, value, (value_in(left, run.values), state))
      } else {
        @ends_with(run, value, evaluated(right, state, run.stores))
      }
    }
  }
}

spec fn Lowering.copies(self, before: Lowering, value: Operand, id: Id) -> Bool {
  @stays_at(before) and @adds_no_effect_to(before) and every run: History {
    if run.fits(@steps) and holds(@here.guard, run.values) and is_made(value, run.values) {
      run.gives(:step(id), value_in(value, run.values))
    }
  }
}

spec fn Lowering.has_added(self, before: Lowering, operation: Operation, id: Id) -> Bool {
  @stays_at(before) and id == before.steps.size and @steps.size == id + 1 and every run: History {
    if run.fits(@steps) {
      run.fits(before.steps) and run.explains(id, @here.guard, operation)
    }
  }
}

spec fn has_no_effect(expression: Expression) -> Bool {
  every state: State, stores: Stores {
    evaluated(expression, state, stores).1.effects == state.effects
  }
}

proof fn none_has_an_effect(arguments: [Expression], state: State, stores: Stores) {
  require every argument in arguments { has_no_effect(argument) }
  claim all_evaluated(arguments, state, stores).1.effects == state.effects
}

proof fn call_has_no_effect(expression: Expression) {
  claim if expression.form is :apply(_, arguments)
      and every argument in arguments { has_no_effect(argument) } {
    has_no_effect(expression)
  }

  if expression.form is :apply(_, arguments)
      and every argument in arguments { has_no_effect(argument) } {
    prove every state: State, stores: Stores {
      all_evaluated(arguments, state, stores).1.effects == state.effects
    } by {
      none_has_an_effect(arguments, state, stores)
    }
  }
}

proof fn pair_is_evaluated(arguments: [Expression]) {
  require arguments.size == 2
  claim every state: State, stores: Stores {
    identical(
      all_evaluated(arguments, state, stores),
      pair_evaluated(arguments[0], arguments[1], state, stores),
    )
  }
}

spec fn pair_evaluated(
  first: Expression,
  second: Expression,
  state: State,
  stores: Stores,
) -> ([Value], State) {
  (left, between) = evaluated(first, state, stores)
  (right, after) = evaluated(second, between, stores)
  ([left, right], after)
}

spec fn Lowering.ends_with(self, run: History, value: Operand, outcome: (Value, State)) -> Bool {
  run.gives(value, outcome.0) and @effects_in(run) == outcome.1.effects
}

spec fn Lowering.computes_all(
  self,
  before: Lowering,
  arguments: [Expression],
  operands: [Operand],
) -> Bool {
  @stays_at(before) and @adds_to(before) and every run: History, state: State {
    if run.fits(@steps) and before.is_in(run, state) {
      values_in(operands, run.values) == all_evaluated(arguments, state, run.stores).0
        and @effects_in(run) == all_evaluated(arguments, state, run.stores).1.effects
    }
  }
}
