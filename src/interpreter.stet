// Runs the handler as it was written, on one machine. This defines what a program means, and the
// split program is compared with it, so it shares nothing with the compiler but the syntax tree.
import ./effects { Effect, Stores, Target }
import ./syntax { Expression, Handler, Request, Statement }
import ./values { Value, apply }

// No variable can hide another, so one map serves for all scopes.
type Interpreter {
  stores: read Stores,
  variables: Map<Text, Value> = Map(),
  effects: List<Effect> = [],
}

// The request's effects, of which the last is its response. The handler must have no mistakes.
pub fn run(handler: Handler, request: Request, stores: Stores) -> List<Effect> {
  var interpreter = Interpreter { stores }
  for at, field in handler.fields { interpreter.variables[field.name.text] = request.values[at] }
  interpreter.run_block(handler.body)
  interpreter.effects
}

fn Interpreter.run_block(edit self, statements: [Statement]) {
  for statement in statements {
    match statement.command {
      :declare(variable, expression) => @assign(variable.name.text, expression)
      :assign(name, expression) => @assign(name.text, expression)
      :write(store, key, value) => _ = @perform(:write(store.text), [key, value])
      :call(action, arguments) => _ = @perform(:call(action.text), arguments)
      :branch(condition, if_true, if_false) => {
        if @evaluate(condition).is_true() { @run_block(if_true) } else { @run_block(if_false) }
      }
      :respond(status, body) => _ = @perform(:respond, [status, body])
    }

    if @effects.last() is some(Effect { target: :respond, .. }) { return }
  }
}

fn Interpreter.assign(edit self, name: Str, expression: Expression) {
  value = @evaluate(expression)
  @variables[name] = value
}

fn Interpreter.perform(edit self, target: Target, arguments: [Expression]) -> Value {
  effect = Effect { target, values: arguments.map(argument => @evaluate(argument)) }
  answer = @stores.answer(@effects, effect)
  @effects.push(effect)
  answer
}

fn Interpreter.evaluate(edit self, expression: Expression) -> Value {
  match expression.form {
    :literal(value) => value
    :variable(name) => @variables[name.text]
    :read(store, key) => @perform(:read(store.text), [key])
    :release(inner) => @evaluate(inner)
    :apply(function, arguments) => {
      first = @evaluate(arguments[0])
      if function.is_settled_by(first) { return first }
      apply(function, [first] + arguments[1..].map(argument => @evaluate(argument)))
    }
  }
}
