// Adds `and`, `or` and `??`, each of which skips its right side if the left one settles the answer.
part of lowering

fn Lowering.add_choice(
  edit self,
  function: Function,
  first: Expression,
  second: Expression,
  at: Size,
) -> Id {
  proved require function is :either | :both | :or_else
  claim if succeeds {
    @computes_call(old self, function, [first, second], :step(result))
  }

  claim if succeeds and not (reads_or_releases(first) or reads_or_releases(second)) {
    @adds_no_effect_to(old self)
  }

  claim if succeeds {
    @marks_new_steps(old self) and @has_new_calculation(old self, result)
  }

  is_observable = reads_or_releases(second)
  if is_observable and regrouped(function, first, second, at) is some((head, rest)) {
    return @add_choice(function, head, rest, first.at)
  }

  proof pair_is_evaluated([first, second])
  left = @operand(first, function.parameters[0])
  if is_observable { return @add_as_branch(function, left, second, at) }
  if has_multiplier(second) { return @add_as_side(function, left, second, at) }

  // Nothing is harmed if the right side is worked out where it's skipped.
  wanted = @known_type(function.parameters[1], left)
  right = @operand(second, wanted)
  @add_step(:calculate(function, [left, right]), @known_type(wanted, right), at)
}

fn reads_or_releases(expression: Expression) -> Bool {
  claim result or has_no_effect(expression)

  proof call_has_no_effect(expression)
  match expression.form {
    :literal(_) | :variable(_) => false
    :read(_, _) | :release(_) => true
    :apply(_, arguments) => arguments.any(reads_or_releases)
  }
}

// Turns `(a ?? b) ?? c` into `a` and `b ?? c`, if a or b reads or releases. Otherwise c's condition
// would need b's site even in a request that a settles.
fn regrouped(
  function: Function,
  first: Expression,
  second: Expression,
  at: Size,
) -> (Expression, Expression)? {
  proved require function is :either | :both | :or_else
  claim if result is some((head, rest)) {
    every state: State, stores: Stores {
      identical(
        applied(function, [first, second], state, stores),
        applied(function, [head, rest], state, stores),
      )
    }
  }

  :apply(inner, [head, middle]) = first.form else return none
  if inner != function or not reads_or_releases(first) { return none }
  rest = Expression {
    form: :apply(function, [middle, second]),
    at,
    depth: 1 + max(middle.depth, second.depth),
  }

  proof chain_can_be_regrouped(function, first, second, head, middle, rest)
  (head, rest)
}

// ## Branches

fn Lowering.add_as_branch(
  edit self,
  function: Function,
  left: Operand,
  right: Expression,
  at: Size,
) -> Id {
  proved require function is :either | :both | :or_else
  claim if succeeds {
    @computes_rest(old self, function, left, right, :step(result))
  }

  claim if succeeds and not reads_or_releases(right) { @adds_no_effect_to(old self) }
  claim if succeeds {
    @marks_new_steps(old self) and @has_new_calculation(old self, result)
  }

  if function == :or_else {
    @add_fallback(left, right, at)
  } else {
    @add_short_circuit(function, left, right, at)
  }
}

// The branch of a `??`.
fn Lowering.add_fallback(edit self, left: Operand, right: Expression, at: Size) -> Id {
  claim if succeeds {
    @computes_rest(old self, :or_else, left, right, :step(result))
  }

  claim if succeeds and not reads_or_releases(right) { @adds_no_effect_to(old self) }
  claim if succeeds {
    @marks_new_steps(old self) and @has_new_calculation(old self, result)
  }

  wanted = left.holds(@steps)
  id = @add_step(:calculate(:equal, [left, :constant(:nil)]), :bool, at)
  settled = Arm { guard: @here.guard + [Test { id, expected: false }], value: left }
  @here.guard.push(Test { id, expected: true })
  value = @operand(right, wanted)
  unsettled = Arm { guard: @here.guard, value }
  _ = @here.guard.pop()
  @add_step(:merge(unsettled, settled), @known_type(wanted, value), at)
}

// The branch of an `and` or an `or`. Both sides are tested, since either could be nil.
fn Lowering.add_short_circuit(
  edit self,
  function: Function,
  left: Operand,
  right: Expression,
  at: Size,
) -> Id {
  proved require function is :either | :both
  claim if succeeds {
    @computes_rest(old self, function, left, right, :step(result))
  }

  claim if succeeds and not reads_or_releases(right) { @adds_no_effect_to(old self) }
  claim if succeeds {
    @marks_new_steps(old self) and @has_new_calculation(old self, result)
  }

  expected = function == :both
  first = @as_step(left, at)
  @here.guard.push(Test { id: first, expected })
  second = @as_step(@operand(right, :bool), at)
  agreeing = Arm {
    guard: @here.guard + [Test { id: second, expected }],
    value: :constant(:bool(expected)),
  }

  _ = @here.guard.pop()
  otherwise = Arm { guard: @here.guard, value: :constant(:bool(not expected)) }
  id = @add_step(:merge(agreeing, otherwise), :bool, at)
  @steps[id].is_and_or = true
  id
}

// ## A multiplier's side, which multipliers.stet describes

// A side that's inside another is part of that one.
fn Lowering.add_as_side(
  edit self,
  function: Function,
  left: Operand,
  right: Expression,
  at: Size,
) -> Id {
  proved require function is :either | :both | :or_else
  claim if succeeds {
    @computes_rest(old self, function, left, right, :step(result))
  }

  claim if succeeds and not reads_or_releases(right) { @adds_no_effect_to(old self) }
  claim if succeeds {
    @marks_new_steps(old self) and @has_new_calculation(old self, result)
  }

  around = @side_start
  @side_start = around else @here.guard.size
  id = @add_as_branch(function, left, right, at)
  @side_start = around
  id
}

fn needs_no_skipping(expression: Expression) -> Bool {
  not (has_multiplier(expression) or reads_or_releases(expression))
}

// Adds an expression under just the outer guard. A central-only left side would otherwise make it
// central-only, and so keep it from its large input.
fn Lowering.operand_outside_side(
  edit self,
  side_start: Size,
  expression: Expression,
  wanted: Type,
) -> Operand {
  proved require not reads_or_releases(expression)
  claim if succeeds { @computes(old self, expression, result) }
  claim if succeeds { @marks_new_steps(old self) and @adds_no_effect_to(old self) }

  guard = copy @here.guard
  @here.guard.truncate(side_start)
  @side_start = none
  value = @operand(expression, wanted)
  (@here.guard, @side_start) = (guard, side_start)
  value
}
