// The rules about where a step has to run, and which values are central-only.
part of lowering

// The mark of a new step. `wanted` is its store's or its action's, or else its variable's.
fn mark_for(step: Step, wanted: Mark?, uses_central: Bool, at: Size) -> Mark? {
  // Whatever is made from a central-only value, or under a central-only condition, is central-only.
  claim if succeeds and uses_central { result == :central }

  // Nothing is moved from where its author put it.
  claim if succeeds and wanted is some(mark) { result?.site == mark.site }

  // What its author made central-only stays so.
  claim if succeeds and wanted == :central { result == :central }

  if not uses_central { return wanted }
  if wanted == :edge {
    fail Mistake {
      at,
      message: "this runs at the edge, so it can't depend on a central-only value",
    }
  }

  // Otherwise a later request could read the value back, and send it to the edge.
  if step.operation is :effect(:write(store), _) and wanted != :central {
    fail Mistake {
      at,
      message: "`{store}` isn't a central store, so a write to it can't depend on a central-only value",
    }
  }

  :central
}

fn Lowering.uses_central(self, step: Step) -> Bool {
  var found = false
  step.each_use((id, _) => if @steps[id].is_central() { found = true })
  found
}

fn Lowering.is_central(self, guard: [Test]) -> Bool {
  guard.any(test => @steps[test.id].is_central())
}

// What a variable may be assigned under a central-only condition is central-only in every request,
// even one that settles the condition at the edge.
fn Lowering.hide(edit self, id: Id) { @steps[id].inherits_mark = false }

// Adds the value of a marked variable. The mark covers every calculation in the expression.
fn Lowering.marked_operand(edit self, expression: Expression, holds: Type, mark: Mark) -> Operand {
  claim if succeeds { @computes(old self, expression, result) }
  claim if succeeds { @has_marked(old self, result, mark) }
  claim if succeeds and mark == :central { (old self).is_no_public_name(expression) }

  if mark == :central and expression.form is :variable(name) and not @holds_central(name) {
    fail Mistake {
      at: expression.at,
      message: "the edge may already have this value, so mark it `central` where it's made",
    }
  }

  first_new = @steps.size
  @variable_mark = mark
  var value = @operand(expression, holds)
  if not (value is :step(id) and id >= first_new and @steps[id].may_run_at(mark.site)) {
    value = :step(@add_copy(value, expression.at))
  }

  @variable_mark = none
  value
}

fn Lowering.holds_central(self, name: Name) -> Bool {
  @find_variable(name).value is :step(id) and @steps[id].is_central()
}

fn Lowering.mark_of_read(self, store_mark: Mark, name: Name) -> Mark {
  if @variable_mark != :central { return store_mark }
  if store_mark == :edge {
    fail Mistake {
      at: name.at,
      message: "`{name.text}` is at the edge, so what it holds can't be central-only",
    }
  }

  :central
}

// Lets the edge have the result of a comparison, a digest or a mask, though it's made at the
// origin.
fn Lowering.add_release(edit self, inner: Expression, at: Size) -> Id {
  claim if succeeds { @computes(old self, inner, :step(result)) }
  claim if succeeds { @marks_new_steps(old self) }

  refusal = Mistake {
    at,
    message: "only a comparison, a `hash`, a `sign` or a `mask` can be released",
  }

  :apply(function, arguments) = inner.form else fail refusal
  if not function.can_release { fail refusal }

  id = @add_calculation(function, arguments, inner.at)
  stays_central = @variable_mark == :central or @is_central(@here.guard)
  if @steps[id].is_central() and not stays_central {
    @steps[id].mark = :origin
    @steps[id].is_released = true
  }

  id
}

spec fn Lowering.is_no_public_name(self, expression: Expression) -> Bool {
  :variable(name) = expression.form else return true
  @here.bindings.get(name.text)?.value is some(:step(id)) and @steps.get(id)?.mark == :central
}

spec fn Lowering.has_applied_mark(self, before: Lowering, variable: Variable) -> Bool {
  mark = variable.mark else return true
  @here.bindings.get(variable.name.text) is some(binding)
    and @has_marked(before, binding.value, mark)
}

// The new steps have this variable's mark, and the last value is one of them, at the mark's site.
spec fn Lowering.has_marked(self, before: Lowering, value: Operand, mark: Mark) -> Bool {
  every id in before.steps.size..@steps.size { has_mark(@steps[id], mark) }
    and value is :step(id)
    and before.steps.size <= id < @steps.size
    and @steps[id].mark?.site == mark.site
}

// A read stays with its store, but a `central` variable still keeps its result at the origin.
spec fn has_mark(step: Step, mark: Mark) -> Bool {
  step.mark is some(own)
    and not step.inherits_mark
    and if mark == :central { own == :central } else { step.is_effect() or own.site == mark.site }
}
