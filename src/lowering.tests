import ./parser

const declarations = """
  edge store cache: text
  origin store pages: text ~5kb
  central store keys: text ~32
  edge action log(text)
  origin action audit(text)
  handler(path: text ~40, n: int)
  """

fn lowered(body: Str) -> List<Step> { lower(parser.parse("{declarations} \{ {body} }")) }

fn named(body: Str, name: Str) -> Step {
  lowered(body + ` respond 200, ""`).last_where(step => step.name == name)
    else panic("no such step")
}

fn refusal(body: Str, ending: Str = `respond 200, ""`) -> Text {
  _ = lowered("{body} {ending}") catch mistake { return mistake.message }
  "accepted"
}

test "a size comes from the variable, or else the store, or else an estimate" {
  expect named("let a ~7 = pages[path]", "a").size == 7
  expect named("let a = pages[path]", "a").size == 5000
  expect named("let a = pages[path] ++ path", "a").size == 5040
  expect named(`var a = "" if n > 0 { a = path }`, "a").size == 40
  expect named("let a ~7 = path", "path").size == 40
}

test "what follows an early response is guarded" {
  expect named(`if n > 0 { respond 400, "" } let a = -n`, "a").guard
    == [Test { id: 2, expected: false }]
  expect named(`if n > 0 { log("") } let a = -n`, "a").guard.is_empty()
}

test "mistakes in names" {
  expect refusal("log(x)") == "there's no variable called `x`"
  expect refusal(`if n > 0 { let x = "" } else { respond 400, "" } log(x)`)
    == "there's no variable called `x`"
  expect refusal(each("x[path] = 1", "log(x[path])")) == "there's no store called `x`"
  expect refusal("x()") == "there's no action called `x`"
  expect refusal("let path = 1") == "`path` is already defined"
  expect refusal("n = 1") == "`n` can't change, since it isn't a `var`"
}

test "mistakes in types" {
  expect refusal(
    each(
      "log(n)",
      "cache[n] = path",
      "cache[path] = n",
      "let a = path == n",
      "var a = path a = n",
      "log(nil ?? n)",
    )
  ) == "expected text, but this is int"
  expect refusal(`if n {}`) == "expected bool, but this is int"
  expect refusal("log(hash())") == "expected 1 argument, but this has 0"
  expect refusal(`var a = nil if n > 0 { a = n } else { a = path }`)
    == "`a` has a different type on each side of this `if`"
  expect refusal("var a = path" + " a = a ++ a".repeat(60))
    == "this value's size would be over 70 petabytes"
}

test "a handler responds exactly once" {
  expect refusal(`if n > 0 { respond 200, "" }`, ending: "")
    == "the handler can get here without responding"
  expect refusal(`if n > 0 { respond 200, "" } else { respond 400, "" }`)
    == "this can't run, since the handler has responded"
}
