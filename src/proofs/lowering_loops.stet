// Why a loop's steps do what its text says. This carries on from lowering.stet in this folder.
part of lowering

// ## Jumps, which are the responses and the ends of loops

spec fn Lowering.has_jumps_of(self, before: Lowering) -> Bool {
  @responses == before.responses and identical(@loop_ends, before.loop_ends)
}

// Any new end of a loop has the variables that were in scope before.
spec fn Lowering.keeps_jumps_of(self, before: Lowering) -> Bool {
  before.responses.is_prefix_of(@responses)
    and before.loop_ends.size <= @loop_ends.size
    and (every at, end in before.loop_ends { identical(@loop_ends[at], end) })
    and every at, end in @loop_ends {
      at < before.loop_ends.size or end.has_variables_of(before.here)
    }
}

spec fn is_any_taken(guards: [Guard], from: Int, to: Int, run: History) -> Bool {
  any at, guard in guards { from <= at < to and holds(guard, run.values) }
}

spec fn is_any_reached(ends: [Point], from: Int, to: Int, run: History) -> Bool {
  any at, end in ends { from <= at < to and holds(end.guard, run.values) }
}

spec fn all_bind(ends: [Point], from: Int, run: History, variables: SpecMap<Text, Value>) -> Bool {
  every at, end in ends {
    if at >= from and holds(end.guard, run.values) { end.binds(run, variables) }
  }
}

spec fn Lowering.takes_no_jump(self, before: Lowering, run: History) -> Bool {
  not is_any_taken(@responses, before.responses.size, @responses.size, run)
    and not is_any_reached(@loop_ends, before.loop_ends.size, @loop_ends.size, run)
}

// The run takes one of the new jumps just if the handler's text does, and with its variables.
spec fn Lowering.jumps_like(self, before: Lowering, run: History, state: State) -> Bool {
  is_any_taken(@responses, before.responses.size, @responses.size, run) == state.has_responded()
    and is_any_reached(@loop_ends, before.loop_ends.size, @loop_ends.size, run) == state.is_breaking
    and all_bind(@loop_ends, before.loop_ends.size, run, state.variables)
}

// ## Passes

// The steps have a turn for each pass that the limit allows. One that has no item is like a
// `break`.
spec fn after_turn(repeat: Loop, items: [Text?], at: Size, state: State, stores: Stores) -> State {
  item = items.get(at) else return State { ..state, is_breaking: true }
  after_block(repeat.body, state.with_item(repeat, at, value_of_item(item)), stores)
}

spec fn after_turns(
  repeat: Loop,
  items: [Text?],
  count: Size,
  start: State,
  stores: Stores,
) -> State {
  if count == 0 { return start }
  state = after_turns(repeat, items, count - 1, start, stores)
  if state.has_left() { state } else { after_turn(repeat, items, count - 1, state, stores) }
}

proof fn turns_are_passes(repeat: Loop, items: [Text?], count: Size, start: State, stores: Stores) {
  spec turned = after_turns(repeat, items, count, start, stores)
  spec passed = after_passes(repeat, items[..min(count, items.size)], start, stores)

  decreases count

  claim if count <= items.size {
    identical(turned, passed)
  } else {
    turned.has_left()
      and identical(turned.variables, passed.variables)
      and turned.effects == passed.effects
  }

  if count > 0 { turns_are_passes(repeat, items, count - 1, start, stores) }
}

// The run has this list in the operand, and its size in the step `count`.
spec fn has_list(run: History, list: Operand, count: Id, value: Value) -> Bool {
  run.gives(list, value)
    and run.gives(:step(count), if value is :list(items) { :int(items.size) } else { :nil })
}

spec fn Lowering.follows_pass(
  self,
  before: Lowering,
  repeat: Loop,
  list: Operand,
  index: Size,
) -> Bool {
  @comes_after(before) and every run: History, state: State, value: Value {
    if run.fits(@steps)
        and before.starts_in(run, state)
        and run.gives(list, value)
        and index < value.items().size {
      @ends_in(before, run, after_turn(repeat, value.items(), index, state, run.stores))
    }
  }
}

spec fn Lowering.follows_turn(
  self,
  before: Lowering,
  repeat: Loop,
  list: Operand,
  count: Id,
  index: Size,
) -> Bool {
  @comes_after(before) and every run: History, state: State, value: Value {
    if run.fits(@steps) and before.starts_in(run, state) and has_list(run, list, count, value) {
      @ends_in(before, run, after_turn(repeat, value.items(), index, state, run.stores))
    }
  }
}

spec fn Lowering.follows_turns(
  self,
  before: Lowering,
  repeat: Loop,
  list: Operand,
  count: Id,
  turns: Size,
) -> Bool {
  @comes_after(before) and every run: History, state: State, value: Value {
    if run.fits(@steps) and before.starts_in(run, state) and has_list(run, list, count, value) {
      @ends_in(before, run, after_turns(repeat, value.items(), turns, state, run.stores))
    }
  }
}

// Every run that gets to the passes leaves them by a jump.
spec fn Lowering.follows_passes(
  self,
  before: Lowering,
  repeat: Loop,
  list: Operand,
  count: Id,
) -> Bool {
  @comes_after(before) and every run: History, state: State, value: Value {
    if run.fits(@steps)
        and before.starts_in(run, state)
        and has_list(run, list, count, value)
        and value.items().size <= repeat.limit {
      @jumps_out(before, run, after_passes(repeat, value.items(), state, run.stores))
    }
  }
}

spec fn Lowering.jumps_out(self, before: Lowering, run: History, state: State) -> Bool {
  @effects_in(run) == state.effects
    and is_any_taken(@responses, before.responses.size, @responses.size, run)
      == state.has_responded()
    and (state.has_responded()
      or is_any_reached(@loop_ends, before.loop_ends.size, @loop_ends.size, run))
    and all_bind(@loop_ends, before.loop_ends.size, run, state.variables)
}

// ## The end of a loop

// The guard now also says that none of the responses from `first` on was given, and a new exit says
// that one was.
spec fn Lowering.avoids_responses(self, before: Lowering, first: Size) -> Bool {
  identical(@here.bindings, before.here.bindings)
    and @here.has_left == before.here.has_left
    and before.exits.is_prefix_of(@exits)
    and @has_jumps_of(before)
    and @adds_no_effect_to(before)
    and every run: History {
      if run.fits(@steps) {
        spec has_responded = is_any_taken(@responses, first, @responses.size, run)
        holds(@here.guard, run.values)
            == (holds(before.here.guard, run.values) and not has_responded)
          and @has_exited(run, before.exits.size)
            == (holds(before.here.guard, run.values) and has_responded)
      }
    }
}

spec fn Lowering.has_merged_end(self, before: Lowering, end: Point) -> Bool {
  @only_rebinds(before) and every run: History, variables: SpecMap<Text, Value> {
    if run.fits(@steps)
        and holds(@here.guard, run.values)
        and if holds(end.guard, run.values) {
          end.binds(run, variables)
        } else {
          before.here.binds(run, variables)
        } {
      @here.binds(run, variables)
    }
  }
}

spec fn Lowering.has_merged_ends(self, before: Lowering, ends: [Point], count: Int) -> Bool {
  @only_rebinds(before) and every run: History, variables: SpecMap<Text, Value> {
    if run.fits(@steps)
        and holds(@here.guard, run.values)
        and is_any_reached(ends, 0, count, run)
        and all_bind(ends, 0, run, variables) {
      @here.binds(run, variables)
    }
  }
}

spec fn Lowering.follows_body(
  self,
  before: Lowering,
  repeat: Loop,
  list: Operand,
  count: Id,
) -> Bool {
  @moves_on_from(before)
    and not @here.has_left
    and before.here.has_variables_of(@here)
    and every run: History, state: State, value: Value {
      if run.fits(@steps)
          and before.starts_in(run, state)
          and has_list(run, list, count, value)
          and value.items().size <= repeat.limit {
        @ends_in(before, run, State {
          ..after_passes(repeat, value.items(), state, run.stores),
          is_breaking: false,
        })
      }
    }
}

spec fn Lowering.follows_body_side(
  self,
  before: Lowering,
  test: Test,
  repeat: Loop,
  list: Operand,
  count: Id,
  end: Point,
) -> Bool {
  @has_added_side(before, test, end) and every run: History, state: State, value: Value {
    if run.fits(@steps)
        and before.starts_in(run, state)
        and run.passes(test)
        and has_list(run, list, count, value)
        and value.items().size <= repeat.limit {
      @side_ends_in(before, end, run, State {
        ..after_passes(repeat, value.items(), state, run.stores),
        is_breaking: false,
      })
    }
  }
}

spec fn Lowering.counts(
  self,
  before: Lowering,
  list: Operand,
  limit: Limit,
  count: Id,
  too_many: Id,
) -> Bool {
  @stays_at(before)
    and @adds_no_effect_to(before)
    and every run: History, value: Value {
      if run.fits(@steps) and holds(@here.guard, run.values) and run.gives(list, value) {
        has_list(run, list, count, value)
          and run.passes(Test { id: too_many, expected: value.items().size > limit })
      }
    }
    and every run: History {
      if run.fits(@steps) { too_many < run.values.size }
    }
}

spec fn Lowering.follows_items(self, before: Lowering, repeat: Loop, list: Operand) -> Bool {
  @moves_on_from(before) and every run: History, state: State, value: Value {
    if run.fits(@steps) and before.starts_in(run, state) and run.gives(list, value) {
      @ends_in(before, run, after_items(repeat, value.items(), state, run.stores))
    }
  }
}

spec fn Lowering.follows_loop(self, before: Lowering, repeat: Loop) -> Bool {
  @moves_on_from(before) and every run: History, state: State {
    if run.fits(@steps) and before.starts_in(run, state) {
      @ends_in(before, run, after_loop(repeat, state, run.stores))
    }
  }
}
