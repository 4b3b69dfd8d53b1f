import ./parser
import ./random_programs { Shape, random_program }
import ./samples { resized }

const declarations = """
  edge store cache: text
  origin store pages: text ~5kb
  central store keys: text ~32
  edge action log(text)
  origin action audit(text)
  handler(path: text ~40, n: int)
  """

fn lowered(body: Str) -> List<Step> { lower(parser.parse("{declarations} \{ {body} }")) }

fn named(body: Str, name: Str) -> Step {
  lowered(body + ` respond 200, ""`).last_where(step => step.name == name)
    else panic("no such step")
}

fn refusal(body: Str, ending: Str = `respond 200, ""`) -> Text {
  _ = lowered("{body} {ending}") catch mistake { return mistake.message }
  "accepted"
}

test "a size comes from the variable, or else the store, or else an estimate" {
  expect named("let a ~7 = pages[path]", "a").size == 7
  expect named("let a = pages[path]", "a").size == 5000
  expect named("let a = pages[path] ++ path", "a").size == 5040
  expect named(`var a = "" if n > 0 { a = path }`, "a").size == 40
  expect named("let a ~7 = path", "path").size == 40
  expect named("let a ~7 = path let b = upper(a)", "b").size == 7
  expect named("let a ~7 = path log(a) let b = upper(path)", "b").size == 40
}

test "a value with two names counts by the one that was read last" {
  expect named("let a ~7 = path let b = path ++ a", "b").size == 7 + 7
  expect named("let a ~7 = path let b = a ++ path", "b").size == 40 + 40
  expect named("let a ~7 = path let b = path ++ hash(a)", "b").size == 7 + 64

  lists = `let all ~90 = split(path, ",") let few ~7 = all `
  expect named(lists + "for x in few max 2 \{}", "x").size == 7
  expect named(lists + "for x in few max 2 \{ let other = all }", "x").size == 90
}

test "the side of an `and` that branches keeps its own size, as any condition does" {
  start = "let flag = n > 0 let other ~7 = flag let a = other and "
  expect named(start + "path == nil", "a").other_sizes == [(2, 7)]
  expect named(start + "pages[path] == nil", "a").other_sizes == []
}

test "an estimate stops at 2^56 bytes" {
  growth = each(" a = a ++ a", ` a = replace(a, "x", a)`, ` a = join(append(split(a, ","), a), a)`)
  expect named("var a = path" + growth.repeat(60), "a").size == 1 << 56
}

fn without_sizes(program: Str) -> List<Step> {
  lower(parser.parse(program)).map(step => Step { ..step, size: 0, other_sizes: [] })
}

// The round trips are settled by passes that don't look at sizes, so nothing else may carry one.
test "whether a size is written changes nothing in the steps but their sizes" {
  set_time_limit(120s)
  program = random_program(each(0..500), Shape { has_lists: each(false, true) })
  expect without_sizes(resized(program, "")) == without_sizes(program)
}

test "what follows an early response is guarded" {
  expect named(`if n > 0 { respond 400, "" } let a = -n`, "a").guard
    == [Test { id: 2, expected: false }]
  expect named(`if n > 0 { log("") } let a = -n`, "a").guard.is_empty()
}

test "effects that may be skipped don't pile up in what later ones follow" {
  line = each(" a = a ?? (path ?? pages[path])", ` if n > 0 { log("") }`)
  steps = lowered("var a = path{line.repeat(16)} respond 200, a")
  expect steps.sum(step => step.follows.size) == 16
}

// That it lists enough of them is tested by comparing the stages with a model.
test "an effect lists no other twice, nor one that it follows by way of another" {
  set_time_limit(120s)
  steps = lower(parser.parse(random_program(each(0..300), Shape {
    statements: 30,
    has_lists: each(false, true),
  })))

  var all_before = List<Set<Id>>()
  for step in steps {
    var before = Set<Id>()
    for id in step.follows { before.add_all(all_before[id]) }
    for id in step.follows {
      expect not before.has(id)
      before.add(id)
    }

    all_before.push(before)
  }
}

test "mistakes in names" {
  expect refusal("log(x)") == "there's no variable called `x`"
  expect refusal(`if n > 0 { let x = "" } else { respond 400, "" } log(x)`)
    == "there's no variable called `x`"
  expect refusal(each("x[path] = 1", "log(x[path])")) == "there's no store called `x`"
  expect refusal("x()") == "there's no action called `x`"
  expect refusal("let path = 1") == "`path` is already defined"
  expect refusal("n = 1") == "`n` can't change, since it isn't a `var`"
}

test "mistakes in types" {
  expect refusal(
    each(
      "log(n)",
      "cache[n] = path",
      "cache[path] = n",
      "let a = path == n",
      "var a = path a = n",
      "log(nil ?? n)",
    )
  ) == "expected text, but this is int"
  expect refusal(`if n {}`) == "expected bool, but this is int"
  expect refusal("log(hash())") == "expected 1 argument, but this has 0"
  expect refusal(`var a = nil if n > 0 { a = n } else { a = path }`)
    == "`a` has a different type on each side of this `if`"
}

test "a list isn't a text, and none of its functions can be released" {
  expect refusal(each(`log([] ++ "")`, `let a = nil ?? split(path, ",") log(n ++ copy(a))`))
    == "`++` can't take a list, so use `join` or `append`"
  expect refusal(each("log([])", "let a = path == []")) == "expected text, but this is list"
  expect refusal("let a = size(path)") == "expected list, but this is text"
  inner = each(`split(path, "")`, `join([], "")`, "size([])", "item([], 0)", `append([], "")`)
  expect refusal("let a = release({inner})")
    == "only a comparison, a `hash`, a `sign` or a `mask` can be released"
}

test "a copy has the type and the size of its argument" {
  expect named("let a = copy(pages[path])", "a").size == 5000
  expect refusal("cache[path] = copy(n)") == "expected text, but this is int"
}

// Both the check of the types and the sizes for the cut rest on this.
test "each value that isn't nil has exactly the type of its step" {
  set_time_limit(120s)
  source = parser.parse(random_program(each(0..500), Shape { has_lists: each(false, true) }))
  steps = lower(source)
  for request in source.requests {
    for id, value in unsplit.run(steps, request.values, Stores.of(source)).values {
      expect value == :nil or values.type_of(value) == steps[id].holds
    }
  }
}

test "a handler responds exactly once" {
  expect refusal(`if n > 0 { respond 200, "" }`, ending: "")
    == "the handler can get here without responding"
  expect refusal(`if n > 0 { respond 200, "" } else { respond 400, "" }`)
    == "this can't run, since the handler has responded"
}

test "a mark covers every calculation in its expression, but no read" {
  steps = lowered(`edge let a = upper(pages[lower(path)]) respond 200, a ++ ""`)
  expect steps[2..].map(step => step.mark?.name else "free")
    == ["edge", "origin", "edge", "free", "edge"]
  expect named(
    each("origin let a = path", "origin let a = 1", "origin let a = cache[path]"),
    "a",
  ).mark == :origin
}

test "a var keeps its mark for later assignments" {
  mark = each(Mark.all)
  between =
    each("", `a = "x"`, `if n > 0 { a = "x" }`, `if n > 0 { respond 400, "" } else { a = "x" }`)
  expect named("{mark.name} var a = nil {between} a = upper(path)", "a").mark == mark
}

test "nothing that depends on a central-only value reaches the edge or a public store" {
  secret = each(
    "let s = keys[path]",
    `central let s = "x"`,
    "central let s = pages[path]",
    `central var s = nil s = pages[path]`,
    `let s = upper(keys[path]) ++ ""`,
    "let s = hash(keys[path])",
    "let s = mask(keys[path])",
    "let s = pages[keys[path]]",
    "let s = cache[path] ?? keys[path]",
    `var s = "" if n > 0 { s = keys[path] }`,
    `var s = "no" if keys[path] == path { s = "yes" }`,
    `var s = "no" if keys[path] == path { s = release(hash(path)) }`,
  )

  for leak in [
    "log(s)",
    "cache[s] = path",
    "let a = cache[s]",
    "edge let a = s",
    `if s == "" { log("") }`,
    `if n > 0 { respond 200, s }`,
    "edge let a = release(hash(s))",
    "edge let a = release(mask(s))",
  ] {
    expect refusal("{secret} {leak}")
      == "this runs at the edge, so it can't depend on a central-only value"
  }

  for leak in ["pages[path] = s", "pages[s] = path", `if s == "" { pages[path] = "" }`] {
    expect refusal("{secret} {leak}").starts_with("`pages` isn't a central store")
  }

  for fair in [
    "audit(s)",
    "keys[s] = s",
    `if s == "" { audit("") }`,
    "log(release(sign(s, path)))",
  ] {
    expect refusal("{secret} {fair}") == "accepted"
  }
}

test "only a comparison, a digest or a mask is released, and it's made at the origin" {
  expect named("let a = release(keys[path] == path)", "a").mark == :origin
  expect named("let a = release(mask(keys[path]))", "a").mark == :origin
  expect named("let a = release(mask(pages[path]))", "a").size == 5000
  for inner in [
    "keys[path]",
    `keys[path] ++ ""`,
    "copy(keys[path])",
    "first(keys[path], 9)",
    "lower(mask(keys[path]))",
    `keys[path] ?? ""`,
  ] {
    expect refusal("log(release({inner}))")
      == "only a comparison, a `hash`, a `sign` or a `mask` can be released"
  }
}

test "a constant that has a public name can't be given a central one too" {
  alias = each("central let s = key", "central var s = nil s = key")
  expect refusal(`let key = "hush" origin let sent = key log(sent) ` + alias)
    .starts_with("the edge may already have this value")
}

test "what the edge has can't be called central" {
  expect refusal("let a = pages[path] central let s = a")
    .starts_with("the edge may already have this value")
  expect refusal("central let s = cache[path]")
    == "`cache` is at the edge, so what it holds can't be central-only"
}

test "a loop's names can't be assigned, hide others or be used outside its body" {
  name = each("at", "x")
  expect refusal("for at, x in [] max 2 \{ {name} = nil }")
    == "`{name}` can't change, since it isn't a `var`"
  expect refusal("for at, x in [] max 2 \{} " + each("let a = {name}", "else \{ let a = {name} }"))
    == "there's no variable called `{name}`"
  expect refusal("for {each("n", "n, x", "x, n")} in [] max 2 \{}") == "`n` is already defined"
  expect refusal("for x, x in [] max 2 \{}") == "`x` is already defined"
  expect refusal("for x in path max 2 \{}") == "expected list, but this is text"
}

test "a handler can get past a loop whose passes all respond" {
  start = `for x in [] max 2 { respond 200, x }`
  expect refusal(start) == "accepted"
  expect refusal(start, ending: "") == "the handler can get here without responding"
}

test "only the limits of loops whose bodies hold each other are multiplied" {
  expect refusal(`for x in [] max 10 { for y in [] max 4 { for z in [] max 5 {} } }`) == "accepted"
  expect refusal(`for x in [] max 10 { for y in [] max 3 { for z in [] max 7 {} } }`)
    .ends_with("200")
  expect refusal(`for x in [] max 200 {} else { for y in [] max 200 {} } for z in [] max 200 {}`)
    == "accepted"
  expect refusal(`for x in [] max 2 { for y in [] max 1 {} else { for z in [] max 101 {} } }`)
    .ends_with("200")
}

test "a loop over a central-only list is under a central-only condition, and so is its else" {
  start = `var count = 0 for x in split(keys[path], ",") max 2 `
  expect refusal(start + "\{}").ends_with("write an `else` for it")
  expect refusal(`if keys[path] == "" { for x in [] max 2 {} }`).ends_with("write an `else` for it")
  expect refusal(start + `{ audit(x) count = 1 } else { audit("") } log(release(count > 0) ++ "")`)
    == "accepted"
  for leak in [
    `{ log("") } else {}`,
    `{} else { log("") }`,
    `{ respond 200, "" } else {}`,
    `{ count = 1 } else {} log(count ++ "")`,
    `{} else { count = 1 } log(count ++ "")`,
    `{ pages[path] = "" } else {}`,
  ] {
    expect refusal(start + leak).ends_with("can't depend on a central-only value")
  }
}

test "a break has to be in a loop's body, and ends its block" {
  expect refusal(each("break", "if n > 0 \{ break }", "for x in [] max 2 \{} else \{ break }"))
    == "`break` has to be in a loop's body"
  expect refusal(`for x in [] max 2 { break log(x) }`) == "this can't run, since the loop has ended"
  expect refusal(`for x in [] max 2 { log(x) break }`) == "accepted"
  expect refusal(`var a = nil for x in [] max 2 { if n > 0 { a = x break } a = n break }`)
    == "`a` has a different type on some ways out of this loop"
}

test "a central-only break puts the rest of its loop under that condition, and no more" {
  stop = each(
    `if keys[x] == path { break }`,
    `if n > 0 { if keys[x] == path { break } }`,
    `for y in split(keys[x], ",") max 2 {} else { break }`,
  )
  loop_with = `var count = 0 for x in split(path, ",") max 2 { BODY } `
  for leak in ["{stop} log(x)", "log(x) {stop}", "if n < 0 \{ respond 400, x } {stop}"] {
    expect refusal(loop_with.replace("BODY", leak)).ends_with("depend on a central-only value")
  }

  counting = loop_with.replace("BODY", "count = count + 1 {stop}")
  expect refusal(counting + `log(count ++ "")`).ends_with("depend on a central-only value")
  expect refusal(counting + `log(release(count > 1) ++ "")`) == "accepted"
  expect refusal("for z in [] max 2 \{ {counting} log(z) }") == "accepted"
}

test "what's assigned just before a break doesn't reach the rest of the loop" {
  expect refusal(`var a = "" for x in [] max 2 { if n > 0 { a = keys[x] break } log(a) }`)
    == "accepted"
}
