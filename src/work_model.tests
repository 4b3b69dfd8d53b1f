// A plain model of the `replace`s and `join`s that a request gets to. This reads the handler's
// text, and knows nothing of steps or stages.
import ./effects { Effect, Stores, Target, ends_with_response }
import ./syntax { Expression, Handler, Loop, Request, Statement }
import ./values { Function, Value, apply, value_of_item }

pub data Work { function: Function, arguments: List<Value> }

type Model {
  stores: read Stores,
  variables: Map<Text, Value> = Map(),
  effects: List<Effect> = [],
  is_breaking: Bool = false,
  work: List<Work> = [],
}

pub fn work_of(handler: Handler, request: Request, stores: Stores) -> List<Work> {
  var model = Model { stores }
  for at, field in handler.fields { model.variables[field.name.text] = request.values[at] }
  model.walk(handler.body)
  model.work
}

fn Model.walk(edit self, statements: [Statement]) {
  for statement in statements {
    if @is_breaking or ends_with_response(@effects) { return }
    match statement.command {
      :declare(variable, expression) => @assign(variable.name.text, expression)
      :assign(name, expression) => @assign(name.text, expression)
      :write(store, key, value) => _ = @perform(:write(store.text), [key, value])
      :call(action, arguments) => _ = @perform(:call(action.text), arguments)
      :respond(status, body) => _ = @perform(:respond, [status, body])
      :branch(condition, if_true, if_false) => {
        if @evaluate(condition).is_true() { @walk(if_true) } else { @walk(if_false) }
      }
      :repeat(repeat) => @repeat(repeat)
      :leave_loop => @is_breaking = true
    }
  }
}

fn Model.repeat(edit self, repeat: Loop) {
  list = @evaluate(repeat.list)
  if list.items().size > repeat.limit {
    @walk(repeat.otherwise)
    return
  }

  for at, item in list.items() {
    if repeat.index is some(name) { @variables[name.text] = :int(at) }
    @variables[repeat.item.text] = value_of_item(item)
    @walk(repeat.body)
  }

  @is_breaking = false
}

fn Model.assign(edit self, name: Str, expression: Expression) {
  value = @evaluate(expression)
  @variables[name] = value
}

fn Model.perform(edit self, target: Target, arguments: [Expression]) -> Value {
  effect = Effect { target, values: arguments.map(argument => @evaluate(argument)) }
  answer = @stores.answer(@effects, effect)
  @effects.push(effect)
  answer
}

fn Model.evaluate(edit self, expression: Expression) -> Value {
  match expression.form {
    :literal(value) => value
    :variable(name) => @variables[name.text]
    :read(store, key) => @perform(:read(store.text), [key])
    :release(inner) => @evaluate(inner)
    :apply(function, arguments) => {
      first = @evaluate(arguments[0])
      if function.is_settled_by(first) { return function.answer_from(first) }
      given = [first] + arguments[1..].map(argument => @evaluate(argument))
      if function is :replace | :join { @work.push(Work { function, arguments: given }) }
      apply(function, given)
    }
  }
}
