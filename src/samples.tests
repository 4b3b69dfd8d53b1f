// Short handlers for the tests of the compiler's later passes.
import random
import ./lowering
import ./narrowing
import ./parser
import ./steps { Step }

const declarations = `
  edge store cache: text ~5kb { "/hot": "cached" }
  origin store pages: text ~5kb { "/hot": "stored", "/cold": "stored" }
  central store keys: text ~32 { "/hot": "secret" }
  edge action log(text)
  origin action audit(text)
  handler(path: text ~40, body: text ~100kb)
  `

// A program with this handler. Its requests are for a page that's cached, one that's only at the
// origin, and one that's nowhere.
pub fn program_with(body: Str) -> Text {
  requests = ["/hot", "/cold", "/none"].map(path => "request(path: \"{path}\", body: \"b\")")
  "{declarations} \{\n{body}\n}\n{requests.join("\n")}\n"
}

pub fn steps_of(program: Str) -> List<Step> {
  narrowing.narrow(lowering.lower(parser.parse(program)))
}

// In these, T is a text that the edge may have, S any text, and C a condition.
const meeting_statements: [Str] = [
  `a = T`,
  `b = T`,
  `s = S`,
  `if C { a = T }`,
  `if C { b = T } else { a = T }`,
  `if C { s = S }`,
  `if C { audit(S) }`,
  `if C { log(T) }`,
  `if C { if C { respond 400, T } }`,
  `cache[T] = T`,
  `if C { audit(S) respond 404, T }`,
  `if C and S == S { audit(a) }`,
  `if C or S == S {} else { s = a }`,
  `if C { if C { a = T } else { log(T) } }`,
  `if C { pages[T] = T log(T) }`,
]

const meeting_texts: [Str] = [
  "a",
  "b",
  "path",
  "path",
  `"/hot"`,
  "cache[T]",
  "cache[T]",
  "(cache[T] ?? pages[T])",
  "(T ?? T)",
  "(T ?? id)",
  "lower(T)",
  "(T ?? release(hash(S)))",
  "release(hash(s))",
]

const meeting_conditions: [Str] = [
  "T == nil",
  "T == nil",
  `T == "/cold"`,
  `path == "/none"`,
  `path != "/hot"`,
  "(C and C)",
  "(C or C)",
]

// A program whose branches often meet, and whose requests often skip all that's at the origin.
pub fn meeting_branches(seed: Int) -> Text {
  var rng = random.new(seed), body = ""
  for _ in 0..1 + rng.below(6) {
    body.add(filled(meeting_statements[rng.below(meeting_statements.size)], edit rng) + "\n")
  }

  start =
    `origin let id = upper(path) central let key = "hush" var a = path var b = nil var s = body`
  program_with("{start}\n{body}respond 200, {filled("T", edit rng)}")
}

fn filled(template: Str, edit rng: random.Rng, depth: Int = 0) -> Text {
  var text = ""
  for letter in template.chars {
    choices: [Str] = match letter {
      'T' => if depth < 3 { meeting_texts } else { meeting_texts[..5] }
      'S' => ["T", "s", "key", "(T ?? keys[path])", "(T ?? key)"]
      'C' => if depth < 3 { meeting_conditions } else { meeting_conditions[..5] }
      else => {
        text.push_char(letter)
        continue
      }
    }

    text.add(filled(choices[rng.below(choices.size)], edit rng, depth + 1))
  }

  text
}

// What may be inside a condition that a request for "/hot" settles at the edge.
const settled_statements: [Str] = [
  `if C { audit(T) }`,
  `if C { audit(T) }`,
  `if C { S }`,
  `if C { S } else { S }`,
  `if is_free { S }`,
  `if C or pages[T] == nil { S }`,
  `if is_free or keys[T] == nil { S }`,
  `if C { let N = lower(T) if N == "" { audit(N) } }`,
  `for N in split(T, "o") max 2 { if N == "" { audit(N) } S } else { S }`,
  `for N in split(T, "o") max 2 { if C { if C { break } } S } else {}`,
  `s = T`,
]

// A program whose requests often get under a condition that's only central-only for others.
pub fn settled_handler(seed: Int) -> Text {
  var rng = random.new(seed), body = `if is_free { S S } else { S } if is_free { S }`, count = 0
  while body.contains("S") {
    count += 1
    choices = if count < 8 { settled_statements } else { settled_statements[..1] }
    (start, some(rest)) = body.cut_text("S") else panic("it has an S")
    body = start + choices[rng.below(choices.size)].replace("N", "n{count}") + rest
  }

  for (letter, choices) in [
    ("C", [`T == ""`, `T != ""`, `T == ""`]),
    ("T", ["path", "body", "path", "body", `"a"`, "s"]),
  ] {
    while body.cut_text(letter) is (start, some(rest)) {
      body = start + choices[rng.below(choices.size)] + rest
    }
  }

  program_with(
    "let is_free = path == \"/hot\" or keys[path] == nil var s = body\n{body}\nrespond 200, path"
  )
}

// Calculations of any size, between stages that the edge may stand in for. Each N is a new name,
// and each V a recent one.
pub fn sized_handler(seed: Int, size_seed: Int) -> Text {
  lines: [Str] = [
    `let N ~SIZE = upper(V)`,
    `let N ~SIZE = V ++ V`,
    `origin let N ~SIZE = lower(V)`,
    `let N ~SIZE = pages[V]`,
    `let N ~SIZE = V audit(V)`,
    `let N ~SIZE = V log(V)`,
    `let N ~SIZE = cache[path] ?? pages[path] if N == V { audit("") }`,
    `let N ~SIZE = cache[path] ?? pages[V] if N == nil { audit(V) }`,
  ]

  var rng = random.new(seed), sizes = random.new(size_seed), names: List<Text> = ["body"], body = ""
  for number in 0..8 {
    line = lines[rng.below(lines.size)].replace("SIZE", "{1 << sizes.below(16)}")
    for letter in line.chars {
      body.add(match letter {
        'N' => "v{number}"
        'V' => rng.choice(names.last_items(3)) else panic("there's a name")
        else => "{letter}"
      })
    }

    body.add("\n")
    names.push("v{number}")
  }

  program_with("{body}respond 200, {names.last_items(3).join(" ++ ")}")
}

// Each of these changes x, which is large, or has nothing to do with it. Then comes the REST.
// NEAR is a condition that's known beside x, and FAR one that's only known at the other site.
const lines_before_use: [Str] = [
  `x = lower(x) REST`,
  `x = (x ?? "") ++ path REST`,
  `if NEAR { x = upper(x) } REST`,
  `if NEAR { if NEAR { respond 400, "" } x = upper(x) } REST`,
  `for ID in ["a", "b"] max 3 { x = x ++ ID } REST`,
  `for ID in ["a", "b"] max 3 { if NEAR { break } x = lower(x) } REST`,
  `if FAR { respond 400, "" } REST`,
  `if NEAR and FAR { respond 400, "" } REST`,
  `if FAR { if NEAR { respond 400, "" } } REST`,
  `if FAR { USE("") } REST`,
  `if FAR { REST }`,
  `if FAR { USE(replace(path, "o", path)) } REST`,
  `if FAR or replace(path, "o", path) == "" { REST }`,
  `if FAR { USE("") } else { REST }`,
  `if NEAR { REST }`,
  `for ID in split(path, "o") max 2 { if FAR { respond 400, "" } } REST`,
]

const small_uses: [Str] = [
  `USE(hash(x))`,
  `if FAR and length(replace(path, "o", path)) < length(x) { USE("") }`,
  `if length(x) > 20 { USE("") }`,
  `let part = first(x, 14) if FAR { USE(part) }`,
  `let digest = hash(x) for ID in split(FAR ++ "", "e") max 3 { USE(digest) }`,
  `for ID in split(path, "o") max 3 { if FAR { USE(sign(ID, x)) } }`,
]

// A program that has a text of 5,000 bytes at one site, and only needs a few of them at the other.
pub fn shrinking_handler(seed: Int) -> Text {
  var rng = random.new(seed), body = "REST"
  for number in 0..rng.below(5) {
    line = lines_before_use[rng.below(lines_before_use.size)]
    body = body.replace("REST", line.replace("ID", "id_{number}"))
  }

  body = body.replace("REST", small_uses[rng.below(small_uses.size)].replace("ID", "id"))
  while body.cut_text("NEAR") is (start, some(rest)) {
    body = start + [`path == "/hot"`, `path != "/cold"`, `contains(x, path)`][rng.below(3)] + rest
  }

  (large, store, action) = match rng.below(6) {
    0..=2 => ("body", "far", "audit")
    3 => ("pages[path]", "near", "log")
    4 => ("titles[path] ?? pages[path]", "near", "log")
    else => (`"none" if path != "/cold" { x = pages[path] }`, "near", "log")
  }

  body = body.replace("FAR", "{store}[path]").replace("USE", action)
  text = "\"{"x".repeat(5000)}\""
  """
    edge store near: bool \{ "/hot": true, "/cold": false }
    edge store titles: text ~5 \{ "/hot": "title" }
    origin store far: bool \{ "/hot": true, "/cold": false }
    origin store pages: text ~5kb \{ "/hot": {text}, "/cold": {text} }
    edge action log(text) origin action audit(text)
    handler(path: text ~5, body: text ~5kb) \{ var x = {large} {body} respond 200, path }
    request(path: "/hot", body: {text}) request(path: "/cold", body: {text})
    """
}

// In these, T is a text and C a condition. The first few always have an effect.
const loop_statements: [Str] = [
  `log(T)`,
  `audit(T)`,
  `if C { respond 400, a }`,
  `a = cache[T] ?? pages[T]`,
  `a = T`,
  `b = T`,
  `if C { S }`,
  `if C { S } else { S }`,
]

const loop_texts: [Str] = [
  "a",
  "b",
  "id",
  `"/hot"`,
  "cache[T]",
  "pages[T]",
  "(T ?? T)",
  "(cache[T] ?? pages[T])",
  "lower(T)",
]

// A program with no marks, and a loop that has room for more items than any request has.
pub fn looping_handler(seed: Int) -> Text {
  var rng = random.new(seed)
  before = looping_text("S ".repeat(rng.below(3)), edit rng).replace("id", "path")
  after = looping_text("S ".repeat(rng.below(3)), edit rng).replace("id", "path")
  rest = ["", "S", "S S", "if C \{ S break } S", "for more in ids max 3 \{ S }"][rng.below(5)]
  body = looping_text("{loop_statements[rng.below(4)]} {rest}", edit rng)
  items = ["body", `body ++ first(pages["/hot"], 0)`][rng.below(2)]
  requests = ["", "/hot", "/cold", "/hot,/none", "/cold,/hot"].map(
    ids => "request(path: \"/cold\", body: \"{ids}\")"
  )
  program_with("""
    var a = path var b = nil let ids = split({items}, ",")
    {before}
    for id in ids max 4 \{ {body} }
    {after}
    respond 200, {looping_text("T", edit rng).replace("id", "path")}
    """)
    + requests.join("\n")
}

fn looping_text(template: Str, edit rng: random.Rng, depth: Int = 0) -> Text {
  var text = ""
  for letter in template.chars {
    choices: [Str] = match letter {
      'S' => if depth < 2 { loop_statements } else { loop_statements[..6] }
      'T' => if depth < 3 { loop_texts } else { loop_texts[..4] }
      'C' => meeting_conditions[..3]
      else => {
        text.push_char(letter)
        continue
      }
    }

    text.add(looping_text(choices[rng.below(choices.size)], edit rng, depth + 1))
  }

  text
}

// The program with another text in place of each rough size that's written in it, such as " ~40".
pub fn resized(program: Str, size: Str) -> Text {
  pieces = program.split_text(" ~").list()
  var text = Text(pieces[0])
  for piece in pieces[1..] {
    text.add(size + piece[piece.bytes.find_where(byte => byte is ' ' | ',' | ')' | '\n') else 0..])
  }

  text
}

// In these, S is a statement, C a condition, R a `replace` or a `join`, and B a large text. N is a
// new name, and I the innermost loop's item. The first few of each kind end the recursion.
table replacing_parts(letter: Char) -> [Str] {
  'S'  => [
    `audit(hash(R))`,
    `log(hash(R))`,
    `a = first(R, 9)`,
    `if keys[path] == nil { audit(hash(replace(body, "N", I))) }`,
    `S S`,
    `let N = R if C { audit(hash(N)) log(first(N, 3)) }`,
    `origin let N = hash(R) if C { log(N) }`,
    `edge let N = hash(R) if C { audit(N) }`,
    `if path == "/hot" or keys[path] == nil { if replace(body, "N", I) == a { audit("") } }`,
    `if C { S }`,
    `if C { S } else { S }`,
    `if C { respond 400, a } S`,
    `if C { if C { respond 400, a } S } else { S }`,
    `for N in split(path, "o") max 3 { S }`,
    `for N in split(page, "e") max 3 { if C { break } S }`,
    `for N in split(path, "/") max 2 { S if C { respond 400, a } }`,
    `for N in split(path, "n") max 2 { if C { if C { break } } S } else { a = replace(B, "N", a) }`,
  ]
  'C'  => [
    `path == "/hot"`,
    `page == nil`,
    `pages[I] != nil`,
    `cache[path] == nil`,
    `a != path`,
    `contains(R, "b")`,
    `(C and C)`,
    `(C or C or C)`,
    `(a ?? R) == path`,
    `(path != "/cold" and contains(R, "b"))`,
    `(page == nil or contains(R, "b") or C)`,
    `release(keys[path] ?? replace(body, "N", I) == a)`,
  ]
  'R'  => [
    `replace(B, "N", I)`,
    `replace(body, "N", I)`,
    `join(split(B, "e"), I ++ "N")`,
    `replace(B, "N", dash)`,
    `replace(B, "N", R)`,
    `(page ?? R)`,
    `(cache[path] ?? R ?? R)`,
  ]
  'B'  => ["body", "page", "a", "(cache[path] ?? pages[path])"]
  else => []
}

// A program whose requests skip many `replace`s and `join`s. None has a literal as its last
// argument, and no two have the same arguments.
pub fn replacing_handler(seed: Int) -> Text {
  var rng = random.new(seed), names = 0
  body = replacing_text("S S", "path", 0, edit rng, edit names)
  program_with(`let page = pages[path] let dash = "-" var a = path ` + body + ` respond 200, a`)
}

fn replacing_text(
  template: Str,
  outer_item: Str,
  depth: Int,
  edit rng: random.Rng,
  edit names: Int,
) -> Text {
  names += 1
  name = "n{names}"
  item: Text = if template.starts_with("for") { name } else { outer_item }
  var text = ""
  for letter in template.chars {
    parts = replacing_parts(letter)
    if parts.is_empty() {
      text.push_char(letter)
      continue
    }

    part = parts[rng.below(if depth < 3 { parts.size } else { 4 })]
    text.add(replacing_text(part, item, depth + 1, edit rng, edit names))
  }

  text.replace("N", name).replace("I", item)
}
