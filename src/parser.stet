// Reads a whole program: its stores and actions, its handler, and its sample requests.
import scan { Scanner }
import ./expression_parser {
  digits, eat, end_item, expected, max_nesting, next_offset, parse_arguments, parse_enclosed,
  parse_expression, parse_literal, parse_name, require_token, word_letters,
}
import ./syntax {
  Action, Command, Field, Expression, Handler, Limit, Loop, Mark, Mistake, Name, Request, Site,
  Source, Statement, Store, Variable, max_passes,
}
import ./values { Type, Value, type_of }

pub fn parse(text: Str) -> Source {
  var input = scan.new(text, scan.Comments { line: "#" })
  parse_source(edit input) catch TooDeep(_) {
    fail Mistake {
      at: input.offset(),
      message: "this is nested more than {max_nesting} levels deep",
    }
  }
}

fn parse_source(edit input: Scanner) -> Source {
  var stores = Map<Text, Store>(), actions = Map<Text, Action>()
  while not eat(edit input, "handler") {
    mark = eat_mark(edit input)
      else fail expected(edit input, "`edge`, `origin`, `central` or `handler`")
    if eat(edit input, "store") {
      store = parse_store(edit input, mark)
      if stores.has(store.field.name.text) { fail repeated(store.field.name) }
      stores[store.field.name.text] = store
    } else if eat(edit input, "action") {
      action = parse_action(edit input, mark)
      if actions.has(action.name.text) { fail repeated(action.name) }
      actions[action.name.text] = action
    } else {
      fail expected(edit input, "`store` or `action`")
    }
  }

  handler = parse_handler(edit input)
  var requests = List<Request>()
  while input.skip_to_token() is not none {
    if not eat(edit input, "request") { fail expected(edit input, "`request`") }
    requests.push(parse_request(edit input, handler.fields))
  }

  Source { stores, actions, handler, requests }
}

fn repeated(name: Name) -> Mistake {
  Mistake { at: name.at, message: "`{name.text}` appears twice" }
}

fn eat_mark(edit input: Scanner) -> Mark? {
  for mark in Mark.all {
    if eat(edit input, mark.name) { return mark }
  }

  none
}

fn parse_type(edit input: Scanner) -> Type {
  for known in [Type.text, Type.int, Type.bool, Type.list] {
    if eat(edit input, known.name) { return known }
  }

  fail expected(edit input, "`text`, `int`, `bool` or `list`")
}

table unit_bytes(unit: Str) -> Int? {
  "" or "b" => 1
  "kb"      => 1000
  "mb"      => 1_000_000
  "gb"      => 1_000_000_000
  else      => none
}

// Reads a rough size such as `~40` or `~2kb`, if there is one.
fn parse_size(edit input: Scanner) -> Size? {
  at = next_offset(edit input)
  if not input.eat("~") { return none }
  count = input.eat_word(digits).to_int()
  unit = unit_bytes(input.eat_while(word_letters).lower_ascii())
  if (count, unit) is (some(n), some(bytes)) and Size.of(i128(n) * bytes) is some(size) {
    return size
  }

  fail Mistake { at, message: "expected a size such as ~40, ~2kb, ~5mb or ~1gb" }
}

fn parse_field(edit input: Scanner) -> Field {
  name = parse_name(edit input)
  require_token(edit input, ":")
  holds = parse_type(edit input)
  Field { name, holds, size: parse_size(edit input) }
}

// Reads a colon and a literal that suits the field.
fn parse_sample_value(edit input: Scanner, field: Field) -> Value {
  require_token(edit input, ":")
  mistake = expected(edit input, "a literal of type {field.holds.name}")
  value = parse_literal(edit input) else fail mistake
  if type_of(value).unify(field.holds) is none { fail mistake }
  value
}

fn parse_store(edit input: Scanner, mark: Mark) -> Store {
  var store = Store { field: parse_field(edit input), mark, contents: Map() }
  if not eat(edit input, "\{") { return store }
  while not eat(edit input, "}") {
    at = next_offset(edit input)
    some(:text(key)) = parse_literal(edit input)
      else fail Mistake { at, message: "expected a key in quotes" }
    if store.contents.has(key) { fail Mistake { at, message: "this key appears twice" } }
    store.contents[key] = parse_sample_value(edit input, store.field)
    end_item(edit input, '}')
  }

  store
}

fn parse_action(edit input: Scanner, mark: Mark) -> Action {
  var action = Action { name: parse_name(edit input), mark, parameters: [] }
  name = action.name
  if name.text is "send" | "hand_over" {
    fail Mistake { at: name.at, message: "`{name.text}` is reserved for the generated programs" }
  }

  require_token(edit input, "(")
  while not eat(edit input, ")") {
    action.parameters.push(parse_type(edit input))
    end_item(edit input, ')')
  }

  action
}

fn parse_handler(edit input: Scanner) -> Handler {
  var fields = List<Field>()
  require_token(edit input, "(")
  while not eat(edit input, ")") {
    field = parse_field(edit input)
    if fields.any(other => other.name.text == field.name.text) { fail repeated(field.name) }
    fields.push(field)
    end_item(edit input, ')')
  }

  body = parse_block(edit input)
  Handler { fields, body, end: input.offset() - 1 }
}

// A field that the request leaves out is nil.
fn parse_request(edit input: Scanner, fields: [Field]) -> Request {
  var values = List.filled(fields.size, Value.nil), given = Set<Text>()
  require_token(edit input, "(")
  while not eat(edit input, ")") {
    name = parse_name(edit input)
    index = fields.find_where(field => field.name.text == name.text)
      else fail Mistake { at: name.at, message: "the handler has no field called `{name.text}`" }

    if given.has(name.text) { fail repeated(name) }
    given.add(name.text)
    values[index] = parse_sample_value(edit input, fields[index])
    end_item(edit input, ')')
  }

  Request { values }
}

pub fn parse_block(edit input: Scanner) -> List<Statement> {
  var statements = List<Statement>()
  require_token(edit input, "\{")
  while not eat(edit input, "}") { statements.push(parse_statement(edit input)) }
  statements
}

fn parse_statement(edit input: Scanner) -> Statement {
  max_depth max_nesting

  at = next_offset(edit input)
  Statement { command: parse_command(edit input), at }
}

fn parse_command(edit input: Scanner) -> Command {
  if eat(edit input, "if") { return parse_branch(edit input) }
  if eat(edit input, "for") { return :repeat(parse_loop(edit input)) }
  if eat(edit input, "break") { return :leave_loop }
  if eat(edit input, "respond") {
    status = parse_enclosed(edit input, ",")
    return :respond(status, parse_expression(edit input))
  }

  mark = eat_mark(edit input)
  can_change = eat(edit input, "var")
  if can_change or eat(edit input, "let") {
    name = parse_name(edit input)
    variable = Variable { name, can_change, mark, size: parse_size(edit input) }
    require_token(edit input, "=")
    return :declare(variable, parse_expression(edit input))
  }

  if mark is not none { fail expected(edit input, "`let` or `var`") }
  name = parse_name(edit input, "a statement or `}`")
  if eat(edit input, "(") { return :call(name, parse_arguments(edit input)) }
  if eat(edit input, "=") { return :assign(name, parse_expression(edit input)) }
  if not eat(edit input, "[") { fail expected(edit input, "`=`, `(` or `[`") }
  key = parse_enclosed(edit input, "]")
  require_token(edit input, "=")
  :write(name, key, parse_expression(edit input))
}

fn parse_branch(edit input: Scanner) -> Command {
  condition = parse_expression(edit input)
  if_true = parse_block(edit input)
  if not eat(edit input, "else") { return :branch(condition, if_true, []) }

  var ahead = copy input
  if eat(edit ahead, "if") {
    return :branch(condition, if_true, [parse_statement(edit input)])
  }

  :branch(condition, if_true, parse_block(edit input))
}

fn parse_loop(edit input: Scanner) -> Loop {
  var index: Name? = none, item = parse_name(edit input)
  if eat(edit input, ",") { index = replace(edit item, parse_name(edit input)) }
  if not eat(edit input, "in") { fail expected(edit input, "`in`") }
  list = parse_expression(edit input)
  limit = parse_limit(edit input)
  body = parse_block(edit input)
  has_else = eat(edit input, "else")
  otherwise = if has_else { parse_block(edit input) } else { [too_many_items(list.at)] }
  Loop { index, item, list, limit, body, otherwise, has_else }
}

fn parse_limit(edit input: Scanner) -> Limit {
  if not eat(edit input, "max") {
    fail expected(edit input, "`max` and a number from 1 to {max_passes}")
  }

  mistake = expected(edit input, "a number from 1 to {max_passes}")
  literal = parse_literal(edit input) catch _ { fail mistake }
  some(:int(number)) = literal else fail mistake
  Limit.of(number) else fail mistake
}

fn too_many_items(at: Size) -> Statement {
  status = Expression { form: :literal(:int(500)), at, depth: 1 }
  body = Expression { form: :literal(:text("too many items")), at, depth: 1 }
  Statement { command: :respond(status, body), at }
}
