// Short handlers for the tests of the compiler's later passes.
import random
import ./lowering
import ./narrowing
import ./parser
import ./steps { Step }
import ./templates { Filler }

pub const article: Str = embed "../examples/article.handler"
pub const cart_example: Str = embed "../examples/cart.handler"
pub const login: Str = embed "../examples/login.handler"
pub const upload: Str = embed "../examples/upload.handler"

const declarations = `
  edge store cache: text ~5kb { "/hot": "cached" }
  origin store pages: text ~5kb { "/hot": "stored", "/cold": "stored" }
  central store keys: text ~32 { "/hot": "secret" }
  edge action log(text)
  origin action audit(text)
  handler(path: text ~40, body: text ~100kb)
  `

// A program with this handler. Its requests are for a page that's cached, one that's only at the
// origin, and one that's nowhere.
pub fn program_with(body: Str) -> Text {
  requests = ["/hot", "/cold", "/none"].map(path => "request(path: \"{path}\", body: \"b\")")
  "{declarations} \{\n{body}\n}\n{requests.join("\n")}\n"
}

pub fn steps_of(program: Str) -> List<Step> {
  narrowing.narrow(lowering.lower(parser.parse(program)))
}

// The program with another text in place of each rough size that's written in it, such as " ~40".
pub fn resized(program: Str, size: Str) -> Text {
  pieces = program.split_text(" ~").list()
  var text = Text(pieces[0])
  for piece in pieces[1..] {
    text.add(size + piece[piece.bytes.find_where(byte => byte is ' ' | ',' | ')' | '\n') else 0..])
  }

  text
}

// In these, T is a text that the edge may have, S any text, and C a condition.
const meeting_statements: [Str] = [
  `a = T`,
  `b = T`,
  `s = S`,
  `if C { a = T }`,
  `if C { b = T } else { a = T }`,
  `if C { s = S }`,
  `if C { audit(S) }`,
  `if C { log(T) }`,
  `if C { if C { respond 400, T } }`,
  `cache[T] = T`,
  `if C { audit(S) respond 404, T }`,
  `if C and S == S { audit(a) }`,
  `if C or S == S {} else { s = a }`,
  `if C { if C { a = T } else { log(T) } }`,
  `if C { pages[T] = T log(T) }`,
]

const meeting_texts: [Str] = [
  "a",
  "b",
  "path",
  "path",
  `"/hot"`,
  "cache[T]",
  "cache[T]",
  "(cache[T] ?? pages[T])",
  "(T ?? T)",
  "(T ?? id)",
  "lower(T)",
  "(T ?? release(hash(S)))",
  "release(hash(s))",
]

const meeting_conditions: [Str] = [
  "T == nil",
  "T == nil",
  `T == "/cold"`,
  `path == "/none"`,
  `path != "/hot"`,
  "(C and C)",
  "(C or C)",
]

fn meeting_parts(hole: Str, depth: Int) -> [Str] {
  match hole {
    "T" => if depth < 3 { meeting_texts } else { meeting_texts[..5] }
    "S" => ["T", "s", "key", "(T ?? keys[path])", "(T ?? key)"]
    "C" => if depth < 3 { meeting_conditions } else { meeting_conditions[..5] }
    else => []
  }
}

// A program whose branches often meet, and whose requests often skip all that's at the origin.
pub fn meeting_branches(seed: Int) -> Text {
  var filler = Filler.new(seed), body = ""
  for _ in 0..1 + filler.below(6) {
    body.add(filler.fill(filler.pick(meeting_statements), meeting_parts) + "\n")
  }

  start =
    `origin let id = upper(path) central let key = "hush" var a = path var b = nil var s = body`
  program_with("{start}\n{body}respond 200, {filler.fill("T", meeting_parts)}")
}

// What may be inside a condition that a request for "/hot" settles at the edge.
const settled_statements: [Str] = [
  `if C { audit(T) }`,
  `if C { audit(T) }`,
  `if C { S }`,
  `if C { S } else { S }`,
  `if is_free { S }`,
  `if C or pages[T] == nil { S }`,
  `if is_free or keys[T] == nil { S }`,
  `if C { let N = lower(T) if N == "" { audit(N) } }`,
  `for N in split(T, "o") max 2 { if N == "" { audit(N) } S } else { S }`,
  `for N in split(T, "o") max 2 { if C { if C { break } } S } else {}`,
  `s = T`,
]

// A program whose requests often get under a condition that's only central-only for others.
pub fn settled_handler(seed: Int) -> Text {
  var filler = Filler.new(seed), count = 0
  var body = filler.fill(`if is_free { S S } else { S } if is_free { S }`, (hole, _) => {
    if hole != "S" { return [] }
    count += 1
    if count < 8 { settled_statements } else { settled_statements[..1] }
  })

  body = filler.fill_each(body, "C", [`T == ""`, `T != ""`, `T == ""`])
  body = filler.fill_each(body, "T", ["path", "body", "path", "body", `"a"`, "s"])
  program_with(
    "let is_free = path == \"/hot\" or keys[path] == nil var s = body\n{body}\nrespond 200, path"
  )
}

// Calculations of any size, between stages that the edge may stand in for. Each NEW is a new name,
// and each V a recent one.
pub fn sized_handler(seed: Int, size_seed: Int) -> Text {
  lines: [Str] = [
    `let NEW ~SIZE = upper(V)`,
    `let NEW ~SIZE = V ++ V`,
    `origin let NEW ~SIZE = lower(V)`,
    `let NEW ~SIZE = pages[V]`,
    `let NEW ~SIZE = V audit(V)`,
    `let NEW ~SIZE = V log(V)`,
    `let NEW ~SIZE = cache[path] ?? pages[path] if NEW == V { audit("") }`,
    `let NEW ~SIZE = cache[path] ?? pages[V] if NEW == nil { audit(V) }`,
  ]

  var filler = Filler.new(seed)
  var sizes = random.new(size_seed)
  var names: List<Text> = ["body"]
  var body = ""
  for number in 0..8 {
    line = filler.pick(lines).replace("SIZE", "{1 << sizes.below(16)}").replace("NEW", "v{number}")
    body.add(filler.fill_each(line, "V", names.last_items(3).map(name => name[..])) + "\n")
    names.push("v{number}")
  }

  program_with("{body}respond 200, {names.last_items(3).join(" ++ ")}")
}

// Each of these changes x, which is large, or has nothing to do with it. Then comes the REST.
// NEAR is a condition that's known beside x, and FAR one that's only known at the other site.
const lines_before_use: [Str] = [
  `x = lower(x) REST`,
  `x = (x ?? "") ++ path REST`,
  `if NEAR { x = upper(x) } REST`,
  `if NEAR { if NEAR { respond 400, "" } x = upper(x) } REST`,
  `for N in ["a", "b"] max 3 { x = x ++ N } REST`,
  `for N in ["a", "b"] max 3 { if NEAR { break } x = lower(x) } REST`,
  `if FAR { respond 400, "" } REST`,
  `if NEAR and FAR { respond 400, "" } REST`,
  `if FAR { if NEAR { respond 400, "" } } REST`,
  `if FAR { USE("") } REST`,
  `if FAR { REST }`,
  `if FAR { USE(replace(path, "o", path)) } REST`,
  `if FAR or replace(path, "o", path) == "" { REST }`,
  `if FAR { USE("") } else { REST }`,
  `if NEAR { REST }`,
  `for N in split(path, "o") max 2 { if FAR { respond 400, "" } } REST`,
]

const small_uses: [Str] = [
  `USE(hash(x))`,
  `if FAR and length(replace(path, "o", path)) < length(x) { USE("") }`,
  `if length(x) > 20 { USE("") }`,
  `let part = first(x, 14) if FAR { USE(part) }`,
  `let digest = hash(x) for N in split(FAR ++ "", "e") max 3 { USE(digest) }`,
  `for N in split(path, "o") max 3 { if FAR { USE(sign(N, x)) } }`,
]

// A program that has a text of 5,000 bytes at one site, and only needs a few of them at the other.
pub fn shrinking_handler(seed: Int) -> Text {
  var filler = Filler.new(seed)
  lines = filler.below(5)
  var body = filler.fill("REST", (hole, depth) => {
    if hole != "REST" { [] } else if depth < lines { lines_before_use } else { small_uses }
  })

  body = filler.fill_each(body, "NEAR", [`path == "/hot"`, `path != "/cold"`, `contains(x, path)`])
  (large, store, action) = match filler.below(6) {
    0..=2 => ("body", "far", "audit")
    3 => ("pages[path]", "near", "log")
    4 => ("titles[path] ?? pages[path]", "near", "log")
    else => (`"none" if path != "/cold" { x = pages[path] }`, "near", "log")
  }

  body = body.replace("FAR", "{store}[path]").replace("USE", action)
  text = "\"{"x".repeat(5000)}\""
  """
    edge store near: bool \{ "/hot": true, "/cold": false }
    edge store titles: text ~5 \{ "/hot": "title" }
    origin store far: bool \{ "/hot": true, "/cold": false }
    origin store pages: text ~5kb \{ "/hot": {text}, "/cold": {text} }
    edge action log(text) origin action audit(text)
    handler(path: text ~5, body: text ~5kb) \{ var x = {large} {body} respond 200, path }
    request(path: "/hot", body: {text}) request(path: "/cold", body: {text})
    """
}

// In these, T is a text and C a condition. The first few always have an effect.
const loop_statements: [Str] = [
  `log(T)`,
  `audit(T)`,
  `if C { respond 400, a }`,
  `a = cache[T] ?? pages[T]`,
  `a = T`,
  `b = T`,
  `if C { S }`,
  `if C { S } else { S }`,
]

const loop_texts: [Str] = [
  "a",
  "b",
  "id",
  `"/hot"`,
  "cache[T]",
  "pages[T]",
  "(T ?? T)",
  "(cache[T] ?? pages[T])",
  "lower(T)",
]

fn loop_parts(hole: Str, depth: Int) -> [Str] {
  match hole {
    "S" => if depth < 2 { loop_statements } else { loop_statements[..6] }
    "T" => if depth < 3 { loop_texts } else { loop_texts[..4] }
    "C" => meeting_conditions[..3]
    else => []
  }
}

// A program with no marks, and a loop that has room for more items than any request has.
pub fn looping_handler(seed: Int) -> Text {
  var filler = Filler.new(seed)
  before = filler.fill("S ".repeat(filler.below(3)), loop_parts).replace("id", "path")
  after = filler.fill("S ".repeat(filler.below(3)), loop_parts).replace("id", "path")
  rest = filler.pick(["", "S", "S S", "if C \{ S break } S", "for more in ids max 3 \{ S }"])
  body = filler.fill("{filler.pick(loop_statements[..4])} {rest}", loop_parts)
  items = filler.pick(["body", `body ++ first(pages["/hot"], 0)`])
  requests = ["", "/hot", "/cold", "/hot,/none", "/cold,/hot"].map(
    ids => "request(path: \"/cold\", body: \"{ids}\")"
  )
  program_with("""
    var a = path var b = nil let ids = split({items}, ",")
    {before}
    for id in ids max 4 \{ {body} }
    {after}
    respond 200, {filler.fill("T", loop_parts).replace("id", "path")}
    """)
    + requests.join("\n")
}

// In these, S is a statement, C a condition, R a `replace` or a `join`, and B a large text. The
// first four of each kind end the recursion.
table replacing_parts(hole: Str) -> [Str] {
  "S"  => [
    `audit(hash(R))`,
    `log(hash(R))`,
    `a = first(R, 9)`,
    `if keys[path] == nil { audit(hash(replace(body, "N", I))) }`,
    `S S`,
    `let N = R if C { audit(hash(N)) log(first(N, 3)) }`,
    `origin let N = hash(R) if C { log(N) }`,
    `edge let N = hash(R) if C { audit(N) }`,
    `if path == "/hot" or keys[path] == nil { if replace(body, "N", I) == a { audit("") } }`,
    `if C { S }`,
    `if C { S } else { S }`,
    `if C { respond 400, a } S`,
    `if C { if C { respond 400, a } S } else { S }`,
    `for N in split(path, "o") max 3 { S }`,
    `for N in split(page, "e") max 3 { if C { break } S }`,
    `for N in split(path, "/") max 2 { S if C { respond 400, a } }`,
    `for N in split(path, "n") max 2 { if C { if C { break } } S } else { a = replace(B, "N", a) }`,
  ]
  "C"  => [
    `path == "/hot"`,
    `page == nil`,
    `pages[I] != nil`,
    `cache[path] == nil`,
    `a != path`,
    `contains(R, "b")`,
    `(C and C)`,
    `(C or C or C)`,
    `(a ?? R) == path`,
    `(path != "/cold" and contains(R, "b"))`,
    `(page == nil or contains(R, "b") or C)`,
    `release(keys[path] ?? replace(body, "N", I) == a)`,
  ]
  "R"  => [
    `replace(B, "N", I)`,
    `replace(body, "N", I)`,
    `join(split(B, "e"), I ++ "N")`,
    `replace(B, "N", dash)`,
    `replace(B, "N", R)`,
    `(page ?? R)`,
    `(cache[path] ?? R ?? R)`,
  ]
  "B"  => ["body", "page", "a", "(cache[path] ?? pages[path])"]
  else => []
}

// A program whose requests skip many `replace`s and `join`s. None has a literal as its last
// argument, and no two have the same arguments.
pub fn replacing_handler(seed: Int) -> Text {
  var filler = Filler.new(seed)
  body = filler.fill("S S", (hole, depth) => {
    if depth < 3 { replacing_parts(hole) } else { replacing_parts(hole).first_items(4) }
  })

  program_with(`let page = pages[path] let dash = "-" var a = path ` + body + ` respond 200, a`)
}
