// A plain model of whether a request needs the origin: it has an effect there, or one of its own
// effects or conditions is calculated from a value that's marked `origin` or is central-only. This
// reads the handler's text, and knows nothing of steps or stages.
//
// Being under a condition that may be central-only isn't such a need, since the edge may settle the
// condition. But a variable that may be assigned there is central-only in every request.
import ./effects { Effect, Stores, Target, ends_with_response }
import ./syntax { Expression, Form, Loop, Mark, Request, Source, Statement }
import ./values { Value, apply, value_of_item }

data Tracked {
  value: Value = :nil,
  is_central: Bool = false,      // This is the same for all requests.
  is_from_origin: Bool = false,  // This isn't.
  assignments: Int = 0,          // For a variable, how many it has had.
}

// Whether a value is central-only depends on the branches that the request skips, so the model goes
// through those too.
data Context {
  is_skipped: Bool = false,
  is_central: Bool = false,  // Under a central-only condition.
  mark: Mark? = none,        // That of the variable which is being given a value.
}

type Model {
  source: read Source,
  stores: read Stores,
  variables: Map<Text, Tracked> = Map(),
  marks: Map<Text, Mark?> = Map(),
  effects: List<Effect> = [],
  needs_origin: Bool = false,
}

pub fn needs_origin(source: Source, request: Request, stores: Stores) -> Bool {
  var model = Model { source, stores }
  for at, field in source.handler.fields {
    model.variables[field.name.text] = Tracked { value: request.values[at] }
  }

  _ = model.walk(source.handler.body, Context {})
  model.needs_origin
}

fn Model.is_running(self, context: Context) -> Bool {
  not context.is_skipped and not ends_with_response(@effects)
}

fn Model.rely_on(edit self, tracked: Tracked, context: Context) {
  if @is_running(context) and tracked.is_from_origin { @needs_origin = true }
}

// Returns whether every path through the statements responds.
fn Model.walk(edit self, statements: [Statement], context: Context) -> Bool {
  for at, statement in statements {
    match statement.command {
      :declare(variable, expression) => {
        @marks[variable.name.text] = variable.mark
        @assign(variable.name.text, expression, context)
      }
      :assign(name, expression) => {
        count = @variables[name.text].assignments
        @assign(name.text, expression, context)
        @variables[name.text].assignments = count + 1
        if context.is_central { @variables[name.text].is_from_origin = true }
      }
      :write(store, key, value) => _ = @perform(:write(store.text), [key, value], context)
      :call(action, arguments) => _ = @perform(:call(action.text), arguments, context)
      :branch(condition, if_true, if_false) => {
        if @branch(@evaluate(condition, context), if_true, if_false, context) { return true }
      }
      :repeat(repeat) => @repeat(repeat, context)
      :leave_loop => @variables[broke] = made_in(context, Tracked { value: :bool(true) })
      :respond(status, body) => {
        _ = @perform(:respond, [status, body], context)
        return true
      }
    }

    rest = statements[at + 1..]
    if not rest.is_empty()
        and @variables.get(broke) is some(flag)
        and (flag.is_central or flag.value.is_true()) {
      return @branch(flag, [], rest, context)
    }
  }

  false
}

// The model keeps whether the innermost loop has been left as a variable, whose name is reserved.
const broke = "break"

// The last of these passes is always skipped. It puts all of the body under any break's condition.
fn Model.repeat(edit self, repeat: Loop, context: Context) {
  list = made_in(context, @evaluate(repeat.list, context))
  items = list.value.items()
  is_too_long = items.size > repeat.limit
  _ = @branch(Tracked { ..list, value: :bool(is_too_long) }, repeat.otherwise, [], context)

  around = @variables.swap_remove(broke)
  @variables[broke] = Tracked {}
  for at in 0..=repeat.limit {
    if repeat.index is some(name) { @variables[name.text] = Tracked { value: :int(at) } }
    @variables[repeat.item.text] = Tracked { ..list, value: value_of_item(items.get(at) else none) }
    flag = @variables[broke]
    has_pass = Tracked {
      value: :bool(not is_too_long and at < items.size and not flag.value.is_true()),
      is_central: list.is_central or flag.is_central,
      is_from_origin: flag.is_from_origin,
    }

    _ = @branch(has_pass, repeat.body, [], context)
  }

  _ = @variables.swap_remove(broke)
  if around is some(flag) { @variables[broke] = flag }
}

fn Model.assign(edit self, name: Str, expression: Expression, context: Context) {
  marked = Context { ..context, mark: @marks[name] }
  @variables[name] = made_in(marked, @evaluate(expression, marked))
}

fn made_in(context: Context, tracked: Tracked) -> Tracked {
  Tracked {
    value: tracked.value,
    is_central: tracked.is_central or context.is_central or context.mark == :central,
    is_from_origin: tracked.is_from_origin or context.mark?.site == :origin,
  }
}

fn Model.branch(
  edit self,
  tested: Tracked,
  if_true: [Statement],
  if_false: [Statement],
  context: Context,
) -> Bool {
  @rely_on(tested, context)
  (taken, skipped) = if tested.value.is_true() { (if_true, if_false) } else { (if_false, if_true) }
  inside = Context { ..context, is_central: context.is_central or tested.is_central }

  start = copy @variables
  before = Map.of(start.entry_list(), entry => (copy entry.key, entry.value.assignments))
  skipped_responds = @walk(skipped, Context { ..inside, is_skipped: true })
  other = replace(edit @variables, start)
  if @walk(taken, inside) {
    @variables = other
    return skipped_responds
  }

  for name, edit tracked in @variables {
    unmade = other.get(name) else continue
    if skipped_responds { continue }
    if unmade.is_central { tracked.is_central = true }
    if unmade.assignments > (before.get(name) else 0) and inside.is_central {
      tracked.is_from_origin = true
    }

    tracked.assignments = max(tracked.assignments, unmade.assignments)
  }

  false
}

fn Model.perform(edit self, target: Target, arguments: [Expression], context: Context) -> Tracked {
  given = arguments.map(argument => @evaluate(argument, context))
  mark: Mark = match target {
    :read(store) | :write(store) => @source.stores[store].mark
    :call(action) => @source.actions[action].mark
    :respond => :edge
  }

  effect = Effect { target, values: given.map(tracked => tracked.value) }
  answer = Tracked {
    value: @stores.answer(@effects, effect),
    is_central: mark == :central or given.any(tracked => tracked.is_central),
    is_from_origin: mark != :edge,
  }

  for tracked in given + [answer] { @rely_on(tracked, context) }
  if @is_running(context) { @effects.push(effect) }
  answer
}

fn Model.evaluate(edit self, expression: Expression, context: Context) -> Tracked {
  match expression.form {
    :literal(value) => Tracked { value }
    :variable(name) => @variables[name.text]
    :read(store, key) => @perform(:read(store.text), [key], context)
    :release(inner) => {
      tracked = @evaluate(inner, context)
      made_in(context, Tracked { ..tracked, is_central: false })
    }
    :apply(function, arguments) => {
      left = @evaluate(arguments[0], context)
      is_settled = function.is_settled_by(left.value)
      var rest = Context { ..context, is_skipped: context.is_skipped or is_settled }

      // The left side is a condition, if it decides whether there's a read or a release.
      is_branch = function is :either | :both | :or_else
      if is_branch and holds(arguments[1], form => form is :read(_, _)) {
        @rely_on(made_in(context, left), context)
      }

      if is_branch and left.is_central {
        rest.is_central =
          rest.is_central or holds(arguments[1], form => form is :read(_, _) | :release(_))
      }

      given = [left] + arguments[1..].map(argument => @evaluate(argument, rest))
      made_in(rest, Tracked {
        // Values could grow without limit in the passes that are skipped.
        value: if context.is_skipped {
          :nil
        } else {
          apply(function, given.map(tracked => tracked.value))
        },
        is_central: given.any(tracked => tracked.is_central),
        is_from_origin: if is_settled {
          left.is_from_origin
        } else {
          given.any(tracked => tracked.is_from_origin)
        },
      })
    }
  }
}

fn holds(expression: Expression, is_wanted: fn(Form) -> Bool) -> Bool {
  is_wanted(expression.form) or match expression.form {
    :literal(_) | :variable(_) => false
    :read(_, inner) | :release(inner) => holds(inner, is_wanted)
    :apply(_, arguments) => arguments.any(argument => holds(argument, is_wanted))
  }
}
