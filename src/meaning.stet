// What a handler's text means. The proofs compare the split program with this, and the interpreter
// is proved to follow it.
import ./effects { Effect, Stores, Target, answer_from }
import ./syntax { Expression, Field, Handler, Loop, Statement }
import ./values { Function, Value, calculate, value_of_item }

// No variable can hide another, so one map serves for all scopes.
pub spec data State {
  variables: SpecMap<Text, Value>,
  effects: List<Effect>,
  is_breaking: Bool = false,  // It's between a `break` and the end of that loop.
}

pub spec fn State.has_responded(self) -> Bool {
  @effects.last() is some(effect) and effect.target == :respond
}

pub spec fn State.has_left(self) -> Bool { @has_responded() or @is_breaking }

pub spec fn State.has_only_read_since(self, before: State) -> Bool {
  identical(@variables, before.variables)
    and @is_breaking == before.is_breaking
    and if @has_responded() { before.has_responded() }
}

// The effects of a request, of which the last is its response.
pub spec fn effects_of(handler: Handler, inputs: [Value], stores: Stores) -> [Effect] {
  start = State { variables: variables_for(handler.fields, inputs), effects: [] }
  after_block(handler.body, start, stores).effects
}

pub spec fn variables_for(fields: [Field], inputs: [Value]) -> SpecMap<Text, Value> {
  field = fields.last() else return SpecMap<Text, Value>()
  at = fields.size - 1
  variables_for(fields[..at], inputs).with_entry(field.name.text, inputs.get(at) else :nil)
}

// Nothing in a block runs after a response or a `break`.
pub spec fn after_block(statements: [Statement], start: State, stores: Stores) -> State {
  if statements.is_empty() { return start }
  last = statements.size - 1
  state = after_block(statements[..last], start, stores)
  if state.has_left() { state } else { after_statement(statements[last], state, stores) }
}

pub spec fn after_statement(statement: Statement, state: State, stores: Stores) -> State {
  match statement.command {
    :declare(variable, expression) => after_assigning(variable.name.text, expression, state, stores)
    :assign(name, expression) => after_assigning(name.text, expression, state, stores)
    :write(store, key, value) => after_performing(:write(store.text), [key, value], state, stores)
    :call(action, arguments) => after_performing(:call(action.text), arguments, state, stores)
    :respond(status, body) => after_performing(:respond, [status, body], state, stores)
    :branch(condition, if_true, if_false) =>
      after_branch(condition, if_true, if_false, state, stores)
    :repeat(repeat) => after_loop(repeat, state, stores)
    :leave_loop => State { ..state, is_breaking: true }
  }
}

// The list is worked out once.
pub spec fn after_loop(repeat: Loop, state: State, stores: Stores) -> State {
  (list, start) = evaluated(repeat.list, state, stores)
  after_items(repeat, list.items(), start, stores)
}

// Either all the items get a pass, up to a `break` or a response, or none does.
pub spec fn after_items(repeat: Loop, items: [Text?], start: State, stores: Stores) -> State {
  if items.size > repeat.limit {
    after_block(repeat.otherwise, start, stores)
  } else {
    State { ..after_passes(repeat, items, start, stores), is_breaking: false }
  }
}

pub spec fn after_passes(repeat: Loop, items: [Text?], start: State, stores: Stores) -> State {
  if items.is_empty() { return start }
  last = items.size - 1
  state = after_passes(repeat, items[..last], start, stores)
  if state.has_left() { return state }
  after_block(repeat.body, state.with_item(repeat, last, value_of_item(items[last])), stores)
}

pub spec fn State.with_item(self, repeat: Loop, at: Size, item: Value) -> State {
  counted = if repeat.index is some(name) {
    @variables.with_entry(name.text, :int(at))
  } else {
    @variables
  }

  State { ..self, variables: counted.with_entry(repeat.item.text, item) }
}

pub spec fn after_branch(
  condition: Expression,
  if_true: [Statement],
  if_false: [Statement],
  state: State,
  stores: Stores,
) -> State {
  (value, tested) = evaluated(condition, state, stores)
  if value.is_true() {
    after_block(if_true, tested, stores)
  } else {
    after_block(if_false, tested, stores)
  }
}

pub spec fn after_assigning(
  name: Text,
  expression: Expression,
  state: State,
  stores: Stores,
) -> State {
  (value, after) = evaluated(expression, state, stores)
  State { ..after, variables: after.variables.with_entry(name, value) }
}

pub spec fn after_performing(
  target: Target,
  arguments: [Expression],
  state: State,
  stores: Stores,
) -> State {
  (values, after) = all_evaluated(arguments, state, stores)
  after.with_effect(Effect { target, values })
}

pub spec fn State.with_effect(self, effect: Effect) -> State {
  State { ..self, effects: @effects + [effect] }
}

// An expression's value, and the state after its reads.
pub spec fn evaluated(expression: Expression, state: State, stores: Stores) -> (Value, State) {
  claim result.1.has_only_read_since(state)

  match expression.form {
    :literal(value) => (value, state)
    :variable(name) => (state.variables.get(name.text) else :nil, state)
    :release(inner) => evaluated(inner, state, stores)
    :read(store, key) => read_from(store.text, key, state, stores)
    :apply(function, arguments) => applied(function, arguments, state, stores)
  }
}

pub spec fn read_from(
  store: Text,
  key: Expression,
  state: State,
  stores: Stores,
) -> (Value, State) {
  claim result.1.has_only_read_since(state)

  (value, after) = evaluated(key, state, stores)
  read = Effect { target: :read(store), values: [value] }
  (answer_from(stores, after.effects, read), after.with_effect(read))
}

// `and`, `or` and `??` skip their right side if the left one settles the answer.
pub spec fn applied(
  function: Function,
  arguments: [Expression],
  state: State,
  stores: Stores,
) -> (Value, State) {
  require arguments.size <= Size.max_items()
  claim result.1.has_only_read_since(state)

  // `and` and `or` give true or false, whichever side settles them.
  claim if function is :either | :both and arguments.size == 2 { result.0 is :bool(_) }

  if not arguments.is_empty() {
    (first, after) = evaluated(arguments[0], state, stores)
    if function.is_settled_by(first) { return (function.answer_from(first), after) }
  }

  (values, after) = all_evaluated(arguments, state, stores)
  (calculate(function, values) else :nil, after)
}

// Arguments are evaluated from left to right.
pub spec fn all_evaluated(
  arguments: [Expression],
  state: State,
  stores: Stores,
) -> ([Value], State) {
  claim result.0.size == arguments.size
  claim result.1.has_only_read_since(state)

  if arguments.is_empty() { return ([], state) }
  last = arguments.size - 1
  (values, before) = all_evaluated(arguments[..last], state, stores)
  (value, after) = evaluated(arguments[last], before, stores)
  (values + [value], after)
}

// A loop never quietly drops items. One that passes each to an action does so for all, in order.
pub proof fn no_item_is_dropped(
  repeat: Loop,
  action: Text,
  items: [Text?],
  start: State,
  stores: Stores,
) {
  spec end = after_passes(repeat, items, start, stores)

  require only_passes_item_to(repeat, action), not start.has_left()
  decreases items.size

  claim not end.has_left() and end.effects.size == start.effects.size + items.size
  claim every at, item in items {
    end.effects[start.effects.size + at]
      == Effect { target: :call(action), values: [value_of_item(item)] }
  }

  if not items.is_empty() {
    no_item_is_dropped(repeat, action, items[..items.size - 1], start, stores)
  }
}

pub spec fn only_passes_item_to(repeat: Loop, action: Text) -> Bool {
  repeat.body
      is [Statement { command: :call(called, [Expression { form: :variable(name), .. }]), .. }]
    and called.text == action
    and name.text == repeat.item.text
}
