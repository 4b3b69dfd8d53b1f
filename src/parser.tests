const sample = """
  # Every kind of declaration and statement.
  central store keys: text ~2kb \{ "a": "x", "b": nil }
  edge action log(text, int)
  handler(path: text ~40, count: int) \{
    origin var total ~8 = count
    if count > 0 \{ total = 1 } else if count < 0 \{ keys[path] = path } else \{ log(path, 1) }
    respond 200, path
  }
  request(count: -3)
  """

test "a program is read" {
  source = parse(sample)
  keys = source.stores["keys"]
  expect keys.mark == :central and keys.field.size == 2000 and keys.contents["a"] == :text("x")
  expect source.actions["log"].mark == :edge and source.actions["log"].parameters == [:text, :int]
  expect source.handler.fields[0].size == 40 and source.handler.fields[1].size is none
  expect source.handler.body.map(statement => statement.command) is [
    :declare(Variable { can_change: true, mark: some(:origin), size: some(8), .. }, _),
    :branch(_, [_], [Statement { command: :branch(_, [_], [_]), .. }]),
    :respond(_, _),
  ]
  expect source.requests == [Request { values: [:nil, :int(-3)] }]
}

fn refusal(text: Str) -> Text {
  _ = parse(text) catch mistake { return "{mistake.at}: {mistake.message}" }
  "accepted"
}

test "mistakes in declarations" {
  expect refusal("") == "0: expected `edge`, `origin`, `central` or `handler`"
  expect refusal("edge table") == "5: expected `store` or `action`"
  expect refusal("edge store a: int edge store a: int") == "29: `a` appears twice"
  expect refusal("edge action send()") == "12: `send` is reserved for the generated programs"
  expect refusal("edge action a() edge action a()") == "28: `a` appears twice"
  expect refusal(`edge store a: int { "k": 1, "k": 2 }`) == "28: this key appears twice"
  expect refusal(`edge store a: int { "k": "1" }`) == "25: expected a literal of type int"
  expect refusal("edge store a: int ~" + each("", "2tb", "999999999999gb", "72057594037927937"))
    == "18: expected a size such as ~40, ~2kb, ~5mb or ~1gb"
}

test "mistakes in the handler and its requests" {
  expect refusal(`handler(a: int, a: int) {}`) == "16: `a` appears twice"
  expect refusal(`handler() { let if = 1 }`) == "16: expected a name, but `if` is a reserved word"
  expect refusal(`handler() { edge x = 1 }`) == "17: expected `let` or `var`"
  expect refusal(`handler() {`) == "11: expected a statement or `}`"
  expect refusal(`handler(a: int) {} request(b: 1)`) == "27: the handler has no field called `b`"
  expect refusal(`handler(a: int) {} request(a: 1, a: 2)`) == "33: `a` appears twice"
  expect refusal(`handler() {` + `if a {`.repeat(3000)).ends_with("more than 2000 levels deep")
}

test "a loop's limit is a literal from 1 to 200" {
  expect refusal("handler() \{ for x in xs max {each(1, 200)} \{} }") == "accepted"
  limit = each("0", "201", "-1", "n", "nil", `"3"`, "(3)", "99999999999999999999", "")
  expect refusal("handler() \{ for x in xs max {limit}\{} }")
    == "28: expected a number from 1 to 200"
  expect refusal(`handler() { for x in xs {} }`) == "24: expected `max` and a number from 1 to 200"
  expect refusal(`handler() { for x xs max 3 {} }`) == "18: expected `in`"
}

test "a loop's words `in` and `max` can still be names" {
  expect refusal(`handler(in: list, list: list) { for max, item in in max 3 { size = max } }`)
    == "accepted"
  expect refusal(`handler() { for in in max max 3 { format = 1 } }`) == "accepted"
  expect refusal(`handler(for: int) {}`) == "8: expected a name, but `for` is a reserved word"
  expect refusal(`handler(break: int) {}`) == "8: expected a name, but `break` is a reserved word"
}
