// Runs the handler as it was written, on one machine. The split program is compared with this, so
// it shares nothing with the compiler but the syntax tree.
import ./effects { Effect, Stores, Target }
import ./meaning {
  State, after_block, after_loop, after_passes, after_statement, all_evaluated, evaluated,
}
import ./syntax { Expression, Handler, Loop, Request, Statement }
import ./values { Value, apply, value_of_item }

// No variable can hide another, so one map serves for all scopes.
type Interpreter {
  stores: read Stores,
  variables: Map<Text, Value> = Map(),
  effects: List<Effect> = [],
  is_breaking: Bool = false,
}

spec fn Interpreter.state(self) -> State {
  State { variables: SpecMap.of(@variables), effects: @effects, is_breaking: @is_breaking }
}

// The request's effects, of which the last is its response. The handler must have no mistakes.
pub fn run(handler: Handler, request: Request, stores: Stores) -> List<Effect> {
  claim result == meaning.effects_of(handler, request.values, stores)

  var interpreter = Interpreter { stores }
  for at, field in handler.fields {
    invariant identical(
      SpecMap.of(interpreter.variables),
      meaning.variables_for(handler.fields[..at], request.values),
    )

    interpreter.variables[field.name.text] = request.values[at]
  }

  interpreter.run_block(handler.body)
  interpreter.effects
}

fn Interpreter.run_block(edit self, statements: [Statement]) {
  claim identical(@stores, old @stores)
  claim identical(@state(), after_block(statements, (old self).state(), @stores))

  for at, statement in statements {
    invariant identical(@state(), after_block(statements[..at], (old self).state(), @stores))

    if @is_running() { @run_statement(statement) }
  }
}

fn Interpreter.is_running(self) -> Bool {
  not @is_breaking and @effects.last() is not some(Effect { target: :respond, .. })
}

fn Interpreter.run_statement(edit self, statement: Statement) {
  claim identical(@stores, old @stores)
  claim identical(@state(), after_statement(statement, (old self).state(), @stores))

  match statement.command {
    :declare(variable, expression) => @assign(variable.name.text, expression)
    :assign(name, expression) => @assign(name.text, expression)
    :write(store, key, value) => _ = @perform(:write(store.text), @evaluate_all([key, value]))
    :call(action, arguments) => _ = @perform(:call(action.text), @evaluate_all(arguments))
    :branch(condition, if_true, if_false) => {
      if @evaluate(condition).is_true() { @run_block(if_true) } else { @run_block(if_false) }
    }
    :repeat(repeat) => @run_loop(repeat)
    :leave_loop => @is_breaking = true
    :respond(status, body) => _ = @perform(:respond, @evaluate_all([status, body]))
  }
}

fn Interpreter.run_loop(edit self, repeat: Loop) {
  claim identical(@stores, old @stores)
  claim identical(@state(), after_loop(repeat, (old self).state(), @stores))

  list = @evaluate(repeat.list)
  items = list.items()
  if items.size > repeat.limit {
    @run_block(repeat.otherwise)
    return
  }

  spec start = @state()
  for at, item in items {
    invariant identical(@state(), after_passes(repeat, items[..at], start, @stores))

    if @is_running() { @run_pass(repeat, at, value_of_item(item)) }
  }

  @is_breaking = false
}

fn Interpreter.run_pass(edit self, repeat: Loop, at: Size, item: Value) {
  claim identical(@stores, old @stores)
  claim identical(
    @state(),
    after_block(repeat.body, (old self).state().with_item(repeat, at, item), @stores),
  )

  if repeat.index is some(name) { @variables[name.text] = :int(at) }
  prove identical(
    SpecMap.of(@variables),
    if repeat.index is some(name) {
      (old self).state().variables.with_entry(name.text, :int(at))
    } else {
      (old self).state().variables
    },
  )
  spec counted = SpecMap.of(@variables)
  @variables[repeat.item.text] = item
  prove identical(SpecMap.of(@variables), counted.with_entry(repeat.item.text, item))
  @run_block(repeat.body)
}

fn Interpreter.assign(edit self, name: Str, expression: Expression) {
  value = @evaluate(expression)
  @variables[name] = value
}

fn Interpreter.perform(edit self, target: Target, take values: List<Value>) -> Value {
  effect = Effect { target, values }
  answer = @stores.answer(@effects, effect)
  @effects.push(effect)
  answer
}

fn Interpreter.evaluate_all(edit self, arguments: [Expression]) -> List<Value> {
  claim identical(@stores, old @stores)
  claim identical((result, @state()), all_evaluated(arguments, (old self).state(), @stores))

  var values = List<Value>()
  for at, argument in arguments {
    invariant identical(
      (values, @state()),
      all_evaluated(arguments[..at], (old self).state(), @stores),
    )

    values.push(@evaluate(argument))
  }

  values
}

fn Interpreter.evaluate(edit self, expression: Expression) -> Value {
  claim identical(@stores, old @stores)
  claim identical((result, @state()), evaluated(expression, (old self).state(), @stores))

  match expression.form {
    :literal(value) => value
    :variable(name) => @variables[name.text]
    :read(store, key) => @perform(:read(store.text), [@evaluate(key)])
    :release(inner) => @evaluate(inner)
    :apply(function, arguments) => {
      var values: List<Value> = [@evaluate(arguments[0])]
      if function.is_settled_by(values[0]) { return function.answer_from(values[0]) }
      for at in 1..arguments.size {
        invariant identical(
          (values, @state()),
          all_evaluated(arguments[..at], (old self).state(), @stores),
        )

        values.push(@evaluate(arguments[at]))
      }

      apply(function, values)
    }
  }
}
