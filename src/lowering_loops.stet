// Spells out a loop's passes. Each is inside the condition of the one before, so a request only
// works out, or sends, the conditions of the passes that it gets to.
part of lowering

const ways_out = "on some ways out of this loop"

fn Lowering.add_loop(edit self, repeat: Loop, at: Size) {
  proved require not @here.has_left
  claim if succeeds { @follows_loop(old self, repeat) }

  list = @operand(repeat.list, :list)
  @add_both_sides(repeat, list, at)
}

// A loop is like an `if`, with its `else` on one side and its passes on the other.
fn Lowering.add_both_sides(edit self, repeat: Loop, list: Operand, at: Size) {
  proved require not @here.has_left
  claim if succeeds { @follows_items(old self, repeat, list) }

  (count, too_many) = @add_count(list, repeat.limit, at)
  if @steps[too_many].is_central() and not repeat.has_else {
    fail Mistake {
      at,
      message: "this loop is under a central-only condition, so the edge can't answer a list that's too long: write an `else` for it",
    }
  }

  first_exit = @exits.size
  else_end = @add_side(Test { id: too_many, expected: true }, repeat.otherwise)
  passes_end = @add_body_side(Test { id: too_many, expected: false }, repeat, list, count, at)
  @meet(else_end, passes_end, first_exit, ways_out, at)
}

// Adds the list's size, and whether that's over the limit.
fn Lowering.add_count(edit self, list: Operand, limit: Limit, at: Size) -> (Id, Id) {
  claim if succeeds { @counts(old self, list, limit, result.0, result.1) }

  count = @add_step(:calculate(:size, [list]), :int, at)
  too_many = @add_step(:calculate(:greater, [:step(count), :constant(:int(limit))]), :bool, at)
  @steps[too_many].name = "too_many"
  (count, too_many)
}

// Returns the point after the passes.
fn Lowering.add_body_side(
  edit self,
  test: Test,
  repeat: Loop,
  list: Operand,
  count: Id,
  at: Size,
) -> Point {
  proved require not @here.has_left
  claim if succeeds {
    @follows_body_side(old self, test, repeat, list, count, result)
  }

  start = copy @here
  @here.guard.push(test)
  @add_body(repeat, list, count, at)
  replace(edit @here, start)
}

// Adds all the passes, and brings together the ways out of them.
fn Lowering.add_body(edit self, repeat: Loop, list: Operand, count: Id, at: Size) {
  proved require not @here.has_left
  claim if succeeds { @follows_body(old self, repeat, list, count) }

  around = @passes
  @passes = Limit.of((around else 1) * repeat.limit) else fail Mistake {
    at,
    message: "the limits of nested loops can multiply to at most {max_passes}",
  }

  start = copy @here
  (first_step, first_exit, first_response) = (@steps.size, @exits.size, @responses.size)
  first_end = @loop_ends.size
  @add_passes(repeat, list, count, at)
  @passes = around
  ends = @loop_ends.split_off(first_end)
  @exits.truncate(first_exit)
  @here = start
  @here.last_effects = @last_effects_since(first_step, @responses[first_response..])
  @avoid_responses(first_response, at)
  @merge_ends(ends, at)
}

fn Lowering.merge_ends(edit self, ends: [Point], at: Size) {
  proved require every end in ends { end.has_variables_of(@here) }
  claim if succeeds { @has_merged_ends(old self, ends, ends.size) }

  for index, end in ends {
    invariant @has_merged_ends(old self, ends, index)

    @merge_end(end, at)
  }
}

// In a request whose loop ended at this point, each variable has the value that it had there.
fn Lowering.merge_end(edit self, take end: Point, at: Size) {
  proved require end.has_variables_of(@here)
  claim if succeeds { @has_merged_end(old self, old end) }

  end.bindings.retain((name, _) => @here.bindings.has(name))
  @merge_variables(end, copy @here, ways_out, at)
}

fn Lowering.add_passes(edit self, repeat: Loop, list: Operand, count: Id, at: Size) {
  proved require not @here.has_left
  claim if succeeds { @follows_passes(old self, repeat, list, count) }

  for index in 0..repeat.limit {
    invariant @follows_turns(old self, repeat, list, count, index)

    if not @here.has_left { @add_turn(repeat, list, count, index, at) }
  }

  prove every items: List<Text?>, state: State, stores: Stores {
    if items.size <= repeat.limit {
      spec turned = after_turns(repeat, items, repeat.limit, state, stores)
      spec passed = after_passes(repeat, items, state, stores)
      identical(turned.variables, passed.variables) and turned.effects == passed.effects
    }
  } by {
    turns_are_passes(repeat, items, repeat.limit, state, stores)
  }

  if not @here.has_left { @end_loop() }
}

// Adds a pass for the requests whose list has this item, and ends the loop for the others.
fn Lowering.add_turn(edit self, repeat: Loop, list: Operand, count: Id, index: Size, at: Size) {
  proved require not @here.has_left
  claim if succeeds { @follows_turn(old self, repeat, list, count, index) }

  id = @add_step(:calculate(:less, [:constant(:int(index)), :step(count)]), :bool, at)
  @steps[id].name = "more"
  @steps[id].starts_pass = true
  prove every run: History, state: State, value: Value {
    if run.fits(@steps) and (old self).starts_in(run, state) and has_list(run, list, count, value) {
      @starts_in(run, state) and run.passes(Test { id, expected: index < value.items().size })
    }
  }

  @loop_ends.push(Point { ..@here, guard: @here.guard + [Test { id, expected: false }] })
  @here.guard.push(Test { id, expected: true })
  @add_pass(repeat, list, index)
}

fn Lowering.end_loop(edit self) {
  @loop_ends.push(@here)
  @here.has_left = true
}

fn Lowering.add_pass(edit self, repeat: Loop, list: Operand, index: Size) {
  proved require not @here.has_left
  claim if succeeds { @follows_pass(old self, repeat, list, index) }

  outside = copy @here.bindings
  position: Operand = :constant(:int(index))
  if repeat.index is some(name) {
    @require_new(name)
    @here.bindings[name.text] = Binding { variable: fixed(name), value: position }
  }

  @require_new(repeat.item)
  @name_step(
    @add_step(:calculate(:item, [list, position]), :text, repeat.item.at),
    fixed(repeat.item),
  )
  prove every run: History, state: State, value: Value {
    if run.fits(@steps)
        and (old self).starts_in(run, state)
        and run.gives(list, value)
        and value.items().get(index) is some(item) {
      @starts_in(run, state.with_item(repeat, index, value_of_item(item)))
    }
  }

  @add_block(repeat.body)
  @here.bindings.retain((name, _) => outside.has(name))
}

fn fixed(name: Name) -> Variable { Variable { name, can_change: false, mark: none, size: none } }

// Keeps the rest of the handler from running if it responded in one of the passes. That's a single
// condition, since one for each pass could all have to be sent.
fn Lowering.avoid_responses(edit self, first_response: Size, at: Size) {
  proved require first_response <= @responses.size
  claim if succeeds { @avoids_responses(old self, first_response) }

  var has_responded: Operand = :constant(:bool(false))
  for index in first_response..@responses.size {
    invariant @stays_at(old self) and @adds_no_effect_to(old self)
    invariant every run: History {
      if run.fits(@steps) and holds(@here.guard, run.values) {
        run.gives(has_responded, :bool(is_any_taken(@responses, first_response, index, run)))
      }
    }

    taken = Arm { guard: @responses[index], value: :constant(:bool(true)) }
    id = @add_step(:merge(taken, Arm { guard: @here.guard, value: has_responded }), :bool, at)
    @steps[id].name = "responded"
    has_responded = :step(id)
  }

  :step(id) = has_responded else return
  @exits.push(@here.guard + [Test { id, expected: true }])
  @here.guard.push(Test { id, expected: false })
}

// The last effects after a loop that began here, in the requests that get none of these responses.
fn Lowering.last_effects_since(self, first_step: Id, responses: [Guard]) -> List<Id> {
  var last = List<Id>(), followed = Set<Id>()
  for id in reverse first_step..@steps.size {
    step = @steps[id]
    if not step.is_effect() or responses.any(guard => is_inside(step.guard, guard)) { continue }
    if not followed.has(id) { last.push(id) }
    followed.extend(step.follows)
  }

  last + @here.last_effects.filter(id => not followed.has(id))
}
