part of lowering

// Adds the steps of an expression that has to be of this type.
fn Lowering.operand(edit self, expression: Expression, wanted: Type) -> Operand {
  claim if succeeds { @computes(old self, expression, result) }
  claim if succeeds { @marks_new_steps(old self) }
  claim if succeeds and not reads_or_releases(expression) { @adds_no_effect_to(old self) }

  if @side_start is some(start) and needs_no_skipping(expression) {
    return @operand_outside_side(start, expression, wanted)
  }

  value: Operand = match expression.form {
    :literal(literal) => :constant(literal)
    :variable(name) => @read_variable(name)
    :read(name, key) => :step(@add_read(name, key))
    :release(inner) => :step(@add_release(inner, expression.at))
    :apply(function, arguments) => :step(@add_calculation(function, arguments, expression.at))
  }

  found = value.holds(@steps)
  if found.unify(wanted) is none {
    fail Mistake { at: expression.at, message: "expected {wanted.name}, but this is {found.name}" }
  }

  value
}

fn Lowering.read_variable(edit self, name: Name) -> Operand {
  binding = copy @find_variable(name)
  @note_name_use(binding)
  if not (binding.is_hidden and @is_central(@here.guard)) { return binding.value }

  id = @add_copy(binding.value, name.at)
  @hide(id)
  :step(id)
}

// Records which of its names a value is used by, and where among the steps.
fn Lowering.note_name_use(edit self, binding: Binding) {
  :step(value) = binding.value else return
  @written.name_uses.push(NameUse { value, size: binding.variable.size, next_step: @steps.size })
}

fn Lowering.operands(edit self, arguments: [Expression], types: [Type], at: Size) -> List<Operand> {
  claim if succeeds { @computes_all(old self, arguments, result) }
  claim if succeeds and not arguments.any(reads_or_releases) { @adds_no_effect_to(old self) }
  claim if succeeds { @marks_new_steps(old self) }

  if arguments.size != types.size {
    wanted = types.size.with_noun("argument", "arguments")
    fail Mistake { at, message: "expected {wanted}, but this has {arguments.size}" }
  }

  var operands = List<Operand>()
  for index, argument in arguments {
    invariant @computes_all(old self, arguments[..index], operands) and @marks_new_steps(old self)

    operands.push(@operand(argument, types[index]))
  }

  operands
}

fn Lowering.add_copy(edit self, take value: Operand, at: Size) -> Id {
  claim if succeeds { @copies(old self, old value, result) }
  claim if succeeds { @marks_new_steps(old self) }

  holds = value.holds(@steps)
  @add_step(:calculate(:same, [value]), holds, at)
}

fn Lowering.as_step(edit self, value: Operand, at: Size) -> Id {
  claim if succeeds { @copies(old self, value, result) }
  claim if succeeds { @marks_new_steps(old self) }

  if value is :step(id) { id } else { @add_copy(value, at) }
}

fn Lowering.add_read(edit self, name: Name, key: Expression) -> Id {
  claim if succeeds { @computes_read(old self, name, key, :step(result)) }
  claim if succeeds { @marks_new_steps(old self) }

  (field, store_mark) = @find_store(name)
  mark = @mark_of_read(store_mark, name)
  id = @add_effect(:read(name.text), [@operand(key, :text)], field.holds, name.at, mark)
  if field.size is some(size) { @written.own_sizes[id] = size }
  id
}

fn Lowering.add_calculation(
  edit self,
  function: Function,
  arguments: [Expression],
  at: Size,
) -> Id {
  claim if succeeds { @computes_call(old self, function, arguments, :step(result)) }
  claim if succeeds and not arguments.any(reads_or_releases) { @adds_no_effect_to(old self) }
  claim if succeeds {
    @marks_new_steps(old self) and @has_new_calculation(old self, result)
  }

  match (function, arguments) {
    (:either | :both | :or_else, [first, second]) => @add_choice(function, first, second, at)
    (:equal | :unequal, [first, second]) => @add_equality(function, first, second, at)
    else => @add_call(function, arguments, at)
  }
}

fn Lowering.add_call(edit self, function: Function, arguments: [Expression], at: Size) -> Id {
  require function is not (:either | :both | :or_else)
  claim if succeeds { @computes_call(old self, function, arguments, :step(result)) }
  claim if succeeds and not arguments.any(reads_or_releases) { @adds_no_effect_to(old self) }
  claim if succeeds {
    @marks_new_steps(old self) and @has_new_calculation(old self, result)
  }

  operands = @operands(arguments, function.parameters, at)
  if function == :concatenate
      and operands.find_where(operand => operand.holds(@steps) == :list) is some(index) {
    fail Mistake {
      at: arguments[index].at,
      message: "`++` can't take a list, so use `join` or `append`",
    }
  }

  holds = @known_type(function.gives, operands[0])
  id = @add_step(:calculate(function, operands), holds, at)
  if is_multiplier(function, arguments) {
    @steps[id].guard_parts.own_end = outer_guard(@steps[id]).size
  }

  id
}

// Adds an `==` or a `!=`, which takes two values of any one type.
fn Lowering.add_equality(
  edit self,
  function: Function,
  first: Expression,
  second: Expression,
  at: Size,
) -> Id {
  proved require function is :equal | :unequal
  claim if succeeds {
    @computes_call(old self, function, [first, second], :step(result))
  }

  claim if succeeds and not (reads_or_releases(first) or reads_or_releases(second)) {
    @adds_no_effect_to(old self)
  }

  claim if succeeds {
    @marks_new_steps(old self) and @has_new_calculation(old self, result)
  }

  proof pair_is_evaluated([first, second])
  left = @operand(first, :any)
  right = @operand(second, left.holds(@steps))
  @add_step(:calculate(function, [left, right]), :bool, at)
}

fn Lowering.known_type(self, wanted: Type, value: Operand) -> Type {
  if wanted == :any { value.holds(@steps) } else { wanted }
}
