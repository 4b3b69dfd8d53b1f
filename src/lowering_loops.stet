// Spells out a loop's passes. Each is inside the condition of the one before, so a request only
// works out, or sends, the conditions of the passes that it gets to.
part of lowering

const ways_out = "on some ways out of this loop"

// A loop is like an `if`, with its `else` on one side and its passes on the other.
fn Lowering.add_loop(edit self, repeat: Loop, at: Size) {
  list = @operand(repeat.list, :list)
  count = @add_step(:calculate(:size, [list]), :int, at)
  id = @add_step(:calculate(:greater, [:step(count), :constant(:int(repeat.limit))]), :bool, at)
  @steps[id].name = "too_many"
  if @steps[id].is_central() and not repeat.has_else {
    fail Mistake {
      at,
      message: "this loop is under a central-only condition, so the edge can't answer a list that's too long: write an `else` for it",
    }
  }

  first_exit = @exits.size
  else_end = @add_side(Test { id, expected: true }, repeat.otherwise)

  start = copy @here
  @here.guard.push(Test { id, expected: false })
  @add_body(repeat, list, count, at)
  passes_end = replace(edit @here, start)
  @meet(else_end, passes_end, first_exit, ways_out, at)
}

// Adds all the passes, and brings together the ways out of them.
fn Lowering.add_body(edit self, repeat: Loop, list: Operand, count: Id, at: Size) {
  around = @passes
  @passes = Limit.of((around else 1) * repeat.limit) else fail Mistake {
    at,
    message: "the limits of nested loops can multiply to at most {max_passes}",
  }

  start = copy @here
  (first_step, first_exit, first_response) = (@steps.size, @exits.size, @responses.size)
  first_end = @loop_ends.size
  @add_passes(repeat, list, count, at)
  @passes = around
  @exits.truncate(first_exit)
  @here = start
  @here.last_effects = @last_effects_since(first_step, @responses[first_response..])
  @avoid_responses(first_response, at)
  for end in @loop_ends.split_off(first_end) { @join_end(end, at) }
}

// In a request whose loop ended at this point, each variable has the value that it had there.
fn Lowering.join_end(edit self, take end: Point, at: Size) {
  end.bindings.retain((name, _) => @here.bindings.has(name))
  @join(end, copy @here, ways_out, at)
}

fn Lowering.add_passes(edit self, repeat: Loop, list: Operand, count: Id, at: Size) {
  for index in 0..repeat.limit {
    id = @add_step(:calculate(:less, [:constant(:int(index)), :step(count)]), :bool, at)
    @steps[id].name = "more"
    @steps[id].starts_pass = true
    @loop_ends.push(Point { ..@here, guard: @here.guard + [Test { id, expected: false }] })
    @here.guard.push(Test { id, expected: true })
    @add_pass(repeat, list, index)
    if @here.has_left { return }
  }

  @end_loop()
}

fn Lowering.end_loop(edit self) {
  @loop_ends.push(@here)
  @here.has_left = true
}

fn Lowering.add_pass(edit self, repeat: Loop, list: Operand, index: Size) {
  outside = copy @here.bindings
  position: Operand = :constant(:int(index))
  if repeat.index is some(name) {
    @require_new(name)
    @here.bindings[name.text] = Binding { variable: fixed(name), value: position }
  }

  @require_new(repeat.item)
  @name_step(
    @add_step(:calculate(:item, [list, position]), :text, repeat.item.at),
    fixed(repeat.item),
  )
  @add_block(repeat.body)
  @here.bindings.retain((name, _) => outside.has(name))
}

fn fixed(name: Name) -> Variable { Variable { name, can_change: false, mark: none, size: none } }

// Keeps the rest of the handler from running if it responded in one of the passes. That's a single
// condition, since one for each pass could all have to be sent.
fn Lowering.avoid_responses(edit self, first_response: Size, at: Size) {
  var has_responded: Operand = :constant(:bool(false))
  for index in first_response..@responses.size {
    taken = Arm { guard: @responses[index], value: :constant(:bool(true)) }
    id = @add_step(:merge(taken, Arm { guard: @here.guard, value: has_responded }), :bool, at)
    @steps[id].name = "responded"
    has_responded = :step(id)
  }

  :step(id) = has_responded else return
  @exits.push(@here.guard + [Test { id, expected: true }])
  @here.guard.push(Test { id, expected: false })
}

// The last effects after a loop that began here, in the requests that get none of these responses.
fn Lowering.last_effects_since(self, first_step: Id, responses: [Guard]) -> List<Id> {
  var last = List<Id>(), followed = Set<Id>()
  for id in reverse first_step..@steps.size {
    step = @steps[id]
    if not step.is_effect() or responses.any(guard => is_inside(step.guard, guard)) { continue }
    if not followed.has(id) { last.push(id) }
    followed.extend(step.follows)
  }

  last + @here.last_effects.filter(id => not followed.has(id))
}
