part of lowering

// Adds the steps of an expression that has to be of this type.
fn Lowering.operand(edit self, expression: Expression, wanted: Type) -> Operand {
  claim if succeeds { @computes(old self, expression, result) }
  claim if succeeds { @marks_new_steps(old self) }
  claim if succeeds and not reads_or_releases(expression) { @adds_no_effect_to(old self) }

  if @side_start is some(size)
      and not (has_multiplier(expression) or reads_or_releases(expression)) {
    return @operand_outside(size, expression, wanted)
  }

  value: Operand = match expression.form {
    :literal(literal) => :constant(literal)
    :variable(name) => @read_variable(name)
    :read(name, key) => :step(@add_read(name, key))
    :release(inner) => :step(@add_release(inner, expression.at))
    :apply(function, arguments) => :step(@add_calculation(function, arguments, expression.at))
  }

  found = value.holds(@steps)
  if found.unify(wanted) is none {
    fail Mistake { at: expression.at, message: "expected {wanted.name}, but this is {found.name}" }
  }

  value
}

// Adds an expression under just the first tests of the guard. A central-only left side would
// otherwise make it central-only, and so keep it from its large input.
fn Lowering.operand_outside(
  edit self,
  size: Size,
  expression: Expression,
  wanted: Type,
) -> Operand {
  proved require not reads_or_releases(expression)
  claim if succeeds { @computes(old self, expression, result) }
  claim if succeeds { @marks_new_steps(old self) and @adds_no_effect_to(old self) }

  guard = copy @here.guard
  @here.guard.truncate(size)
  @side_start = none
  value = @operand(expression, wanted)
  (@here.guard, @side_start) = (guard, size)
  value
}

fn Lowering.read_variable(edit self, name: Name) -> Operand {
  binding = copy @find_variable(name)
  @note_size(binding)
  if not (binding.is_hidden and @is_central(@here.guard)) { return binding.value }

  id = @add_copy(binding.value, name.at)
  @hide(id)
  :step(id)
}

// A variable that's another name for a value may have its own size. That goes on the steps that use
// the name, since a step to carry it could change the round trips.
fn Lowering.note_size(edit self, binding: Binding) {
  :step(id) = binding.value else return
  if binding.variable.size is some(size) and size != @steps[id].size {
    @other_sizes[id] = size
  } else {
    _ = @other_sizes.swap_remove(id)
  }
}

fn Lowering.operands(edit self, arguments: [Expression], types: [Type], at: Size) -> List<Operand> {
  claim if succeeds { @computes_all(old self, arguments, result) }
  claim if succeeds and not arguments.any(reads_or_releases) { @adds_no_effect_to(old self) }
  claim if succeeds { @marks_new_steps(old self) }

  if arguments.size != types.size {
    wanted = types.size.with_noun("argument", "arguments")
    fail Mistake { at, message: "expected {wanted}, but this has {arguments.size}" }
  }

  var operands = List<Operand>()
  for index, argument in arguments {
    invariant @computes_all(old self, arguments[..index], operands) and @marks_new_steps(old self)

    operands.push(@operand(argument, types[index]))
  }

  operands
}

fn Lowering.add_copy(edit self, take value: Operand, at: Size) -> Id {
  claim if succeeds { @copies(old self, old value, result) }
  claim if succeeds { @marks_new_steps(old self) }

  holds = value.holds(@steps)
  @add_step(:calculate(:same, [value]), holds, at)
}

fn Lowering.as_step(edit self, value: Operand, at: Size) -> Id {
  claim if succeeds { @copies(old self, value, result) }
  claim if succeeds { @marks_new_steps(old self) }

  if value is :step(id) { id } else { @add_copy(value, at) }
}

fn Lowering.add_read(edit self, name: Name, key: Expression) -> Id {
  claim if succeeds { @computes_read(old self, name, key, :step(result)) }
  claim if succeeds { @marks_new_steps(old self) }

  (field, store_mark) = @find_store(name)
  mark = @mark_of_read(store_mark, name)
  id = @add_effect(:read(name.text), [@operand(key, :text)], field.holds, name.at, mark)
  if field.size is some(size) { @steps[id].size = size }
  id
}

fn Lowering.add_calculation(
  edit self,
  function: Function,
  arguments: [Expression],
  at: Size,
) -> Id {
  claim if succeeds { @computes_call(old self, function, arguments, :step(result)) }
  claim if succeeds and not arguments.any(reads_or_releases) { @adds_no_effect_to(old self) }
  claim if succeeds {
    @marks_new_steps(old self) and @has_new_calculation(old self, result)
  }

  if function is not (:equal | :unequal | :either | :both | :or_else) {
    operands = @operands(arguments, function.parameters, at)
    if function == :join
        and operands.find_where(operand => operand.holds(@steps) == :list) is some(index) {
      fail Mistake {
        at: arguments[index].at,
        message: "`++` can't take a list, so use `join` or `append`",
      }
    }

    holds = @known_type(function.gives, operands[0])
    id = @add_step(:calculate(function, operands), holds, at)
    if is_multiplier(function, arguments) {
      @steps[id].guard_parts.own_end = outer_guard(@steps[id]).size
    }

    return id
  }

  // These take two values of one type.
  [first, second] = arguments else panic("an infix operator has two sides")
  proof pair_is_evaluated(arguments)
  can_skip = function is :either | :both | :or_else
  is_branch = can_skip and reads_or_releases(second)

  // `a ?? b ?? c` is added as `a ?? (b ?? c)`. Otherwise c's condition would need b's site even in
  // a request that a settles.
  if is_branch
      and first.form is :apply(inner, [head, middle])
      and inner == function
      and reads_or_releases(first) {
    rest = Expression {
      form: :apply(function, [middle, second]),
      at,
      depth: 1 + max(middle.depth, second.depth),
    }

    proof chain_can_be_regrouped(function, first, second, head, middle, rest)
    return @add_calculation(function, [head, rest], first.at)
  }

  left = @operand(first, function.parameters[0])
  wanted = if function.parameters[1] == :any { left.holds(@steps) } else { function.parameters[1] }
  if is_branch or (can_skip and has_multiplier(second)) {
    around = @side_start
    if not is_branch { @side_start = around else @here.guard.size }
    id = if function == :or_else {
      @add_fallback(left, second, wanted, at)
    } else {
      @add_short_circuit(function, left, second, at)
    }

    @side_start = around
    return id
  }

  right = @operand(second, wanted)
  holds = if function == :or_else { @known_type(wanted, right) } else { function.gives }
  @add_step(:calculate(function, [left, right]), holds, at)
}

fn Lowering.known_type(self, wanted: Type, value: Operand) -> Type {
  if wanted == :any { value.holds(@steps) } else { wanted }
}

// An expression with no read, release or multiplier can be calculated even where it's skipped.
fn reads_or_releases(expression: Expression) -> Bool {
  claim result or has_no_effect(expression)

  proof call_has_no_effect(expression)
  match expression.form {
    :literal(_) | :variable(_) => false
    :read(_, _) | :release(_) => true
    :apply(_, arguments) => arguments.any(reads_or_releases)
  }
}

// Adds a `??` as a branch, so that its right side may be skipped.
fn Lowering.add_fallback(
  edit self,
  left: Operand,
  right: Expression,
  wanted: Type,
  at: Size,
) -> Id {
  claim if succeeds {
    @computes_rest(old self, :or_else, left, right, :step(result))
  }

  claim if succeeds and not reads_or_releases(right) { @adds_no_effect_to(old self) }
  claim if succeeds {
    @marks_new_steps(old self) and @has_new_calculation(old self, result)
  }

  id = @add_step(:calculate(:equal, [left, :constant(:nil)]), :bool, at)
  settled = Arm { guard: @here.guard + [Test { id, expected: false }], value: left }
  @here.guard.push(Test { id, expected: true })
  value = @operand(right, wanted)
  unsettled = Arm { guard: @here.guard, value }
  _ = @here.guard.pop()
  @add_step(:merge(unsettled, settled), @known_type(wanted, value), at)
}

// The same for an `and` or an `or`. Both sides are tested, since either could be nil.
fn Lowering.add_short_circuit(
  edit self,
  function: Function,
  left: Operand,
  right: Expression,
  at: Size,
) -> Id {
  proved require function is :either | :both
  claim if succeeds {
    @computes_rest(old self, function, left, right, :step(result))
  }

  claim if succeeds and not reads_or_releases(right) { @adds_no_effect_to(old self) }
  claim if succeeds {
    @marks_new_steps(old self) and @has_new_calculation(old self, result)
  }

  expected = function == :both
  first = @as_step(left, at)
  @here.guard.push(Test { id: first, expected })
  second = @as_step(@operand(right, :bool), at)
  agreeing = Arm {
    guard: @here.guard + [Test { id: second, expected }],
    value: :constant(:bool(expected)),
  }

  _ = @here.guard.pop()
  otherwise = Arm { guard: @here.guard, value: :constant(:bool(not expected)) }
  id = @add_step(:merge(agreeing, otherwise), :bool, at)
  @steps[id].is_and_or = true
  id
}
