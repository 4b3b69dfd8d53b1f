// Writes random programs, which have no mistakes unless leaks are asked for. coverage.tests checks
// that they use every part of the language.
import random
import ./values { Type }

pub data Shape {
  statements: Int = 14,
  has_branches: Bool = true,
  has_lists: Bool = false,  // And loops over them, if it has branches.
  has_marks: Bool = true,
  has_releases: Bool = true,
  has_leaks: Bool = false,  // Now and then uses a central-only value where that's a mistake.
  has_other_sizes: Bool = false,  // Changes the rough sizes, and nothing else.
  has_other_secrets: Bool = false,  // Changes what the central stores hold, and nothing else.
  // Leaves out most of the origin's effects, so that many requests have none.
  is_mostly_near: Bool = false,
  // Each release first uses its value as a key of the store `released`.
  notes_releases: Bool = false,
}

// Every central-only text in the stores starts with this. Changing its case doesn't hide it.
pub const secret_prefix = "$%"

// The stores whose names begin with `near` are at the edge, `far` at the origin and `vault`
// central.
pub fn random_program(seed: Int, shape: Shape = Shape {}) -> Text {
  var writer = Writer { rng: random.new(seed), shape, budget: shape.statements }
  writer.scope = [
    Known { name: "key", holds: :text },
    Known { name: "n", holds: :int },
    Known { name: "flag", holds: :bool },
  ]

  if shape.has_lists { writer.scope.push(Known { name: "ids", holds: :list }) }

  var body = ""
  while writer.budget > 0 { body.add(writer.statement(is_central: false)) }
  body.add(writer.last_uses(3, is_central: false))
  secrets: List<Text> = if shape.has_other_secrets {
    [`"a": "a", "c": "2"`, `"a": 0, "c": 1`, `"a": false, "c": true`, `"a": ["b"], "c": [nil, "a"]`]
  } else {
    [
      `"a": "S1", "b": "S22"`.replace("S", secret_prefix),
      `"a": 71, "b": -72`,
      `"a": true`,
      `"a": ["S1", "S2"], "b": ["S3", nil, "S4", "S5"]`.replace("S", secret_prefix),
    ]
  }

  lists = if shape.has_lists { writer.list_stores(secrets[3]) } else { "" }
  field = if shape.has_lists { ", ids: list ~{writer.size()}" } else { "" }
  ids = [`["a", "b"]`, `["c"]`, `["b", nil, "a"]`, "[]", `["a", "c", "a", "b"]`].map(
    items => if shape.has_lists { ", ids: {items}" } else { "" }
  )

  """
    edge store near: text ~{writer.size()} \{ "a": "b" }
    edge store near_int: int \{ "a": 1, "b": 5 }
    edge store near_bool: bool \{ "a": false, "b": true }
    origin store far: text ~{writer.size()} \{ "a": "c", "b": "a", "c": "12" }
    origin store far_int: int ~8 \{ "a": 2, "c": -3 }
    origin store far_bool: bool \{ "a": true, "c": false }
    central store vault: text ~{writer.size()} \{ {secrets[0]} }
    central store vault_int: int \{ {secrets[1]} }
    central store vault_bool: bool \{ {secrets[2]} }
    {lists}
    edge action log(text)
    edge action tally(int, bool)
    origin action audit(text)
    origin action ping()
    central action seal(text, int, bool)
    handler(key: text ~{writer.size()}, n: int, flag: bool{field}) \{
    {body}respond 200, {writer.expression(:text, 2, false)}
    }
    request(key: "a", n: 0, flag: true{ids[0]}) request(key: "b", n: 1, flag: false{ids[1]})
    request(key: "c", n: 2, flag: true{ids[2]}) request()
    request(key: "a", n: 3, flag: false{ids[3]}) request(key: "b", n: 0, flag: true{ids[4]})
    """
}

fn Writer.list_stores(edit self, secrets: Str) -> Text {
  """
    edge store near_list: list ~{@size()} \{ "a": ["b", "a"], "b": [] }
    origin store far_list: list ~{@size()} \{ "a": ["c"], "b": ["a", nil, "b"], "c": ["b", "c"] }
    central store vault_list: list \{ {secrets} }
    """
}

// In a template, T, I, B and L are a text, an int, a bool and a list.
const text_templates: [Str] = [
  "(T ++ T)",
  "(T ++ I)",
  "(B ++ T)",
  "(T ?? T)",
  "copy(T)",
  "lower(T)",
  "upper(T)",
  "first(T, I)",
  "before(T, T)",
  "after(T, T)",
  "replace(T, T, T)",
  "mask(T)",
  "hash(T)",
  "sign(T, T)",
  "release(mask(T))",
  "release(hash(T))",
  "release(sign(T, T))",
]

const int_templates: [Str] = [
  "(I + I)", "(I - I)", "(I * I)", "(I / I)", "(I % I)", "(- I)", "(I ?? I)", "copy(I)", "int(T)",
  "length(T)", "count(T, T)",
]

const bool_templates: [Str] = ["(B and B)", "(B or B)", "(not B)", "(B ?? B)", "copy(B)"]

const comparisons: [Str] = [
  "(T == T)", "(I == I)", "(B == B)", "(T != T)", "(T != nil)", "(I < I)", "(I <= I)", "(I > I)",
  "(I >= I)", "contains(T, T)", "starts_with(T, T)",
]

const list_templates: [Str] = ["split(T, T)", "append(L, T)", "(L ?? L)", "copy(L)"]

table use_of_lists(holds: Type) -> [Str] {
  :text         => ["join(L, T)", "item(L, I)"]
  :int          => ["size(L)"]
  :bool or :any => ["(L == L)", "release(L != L)"]
  :list         => list_templates
}

table store_suffix(holds: Type) -> Str {
  :text or :any => ""
  :int          => "_int"
  :bool         => "_bool"
  :list         => "_list"
}

data Known {
  name: Text,
  holds: Type,
  is_central: Bool = false,
  can_change: Bool = false,
  mark: Text = "",
}

type Writer {
  rng: random.Rng,
  shape: Shape,
  budget: Int,
  scope: List<Known> = [],
  loops: List<Bool> = [],  // For each loop around this point, whether its body may be central-only.
  is_at_edge: Bool = false,  // An `edge` mark would cover what's inside a `release` too.
}

fn Writer.size(edit self) -> Int {
  power = @rng.below(13)
  1 << if @shape.has_other_sizes { 24 - 2 * power } else { power }
}

fn Writer.pick(edit self, choices: [Str]) -> Text { choices[@rng.below(choices.size)] }

fn Writer.any_type(edit self) -> Type {
  if @shape.has_lists and @rng.chance(0.2) { return :list }
  [Type.text, Type.text, Type.int, Type.bool][@rng.below(4)]
}

fn Writer.avoids_origin(edit self) -> Bool { @shape.is_mostly_near and @rng.chance(0.7) }

fn Writer.leaf(edit self, holds: Type, may_be_central: Bool) -> Text {
  fitting =
    @scope.filter(known => known.holds == holds and (may_be_central or not known.is_central))
  if @rng.chance(0.75) and @rng.choice(fitting.last_items(4)) is some(known) { return known.name }
  match holds {
    :text => @pick([`"a"`, `"b"`, `"c"`, "nil", `""`, `"7"`, `"-2"`, `"a" "Bc"`, `"\u{e9}\n\"\\#"`])
    :int => @pick(["0", "1", "2", "-1", "nil", "9223372036854775807", "-9223372036854775808"])
    :bool | :any => @pick(["true", "false", "nil", "(n > 0)", `(key == "a")`])
    :list => @pick(["[]", "nil", `["a"]`, `["b", nil, "c"]`, `split("a c", " ")`])
  }
}

fn Writer.template(edit self, holds: Type, may_be_central: Bool) -> Text {
  // Where a central value is allowed, a read at the edge could come to depend on one.
  if @rng.chance(if holds == :text { 0.33 } else { 0.15 }) {
    store = @pick(["far", if may_be_central { "vault" } else { "near" }])
    if store == "near" or not @avoids_origin() { return "{store}{store_suffix(holds)}[T]" }
  }

  if @shape.has_lists and @rng.chance(0.2) { return @pick(use_of_lists(holds)) }
  match holds {
    :list => @pick(list_templates)
    :text => @pick(text_templates)
    :int => @pick(int_templates)
    :bool | :any => match @rng.below(5) {
      0 | 1 => @pick(bool_templates)
      2 | 3 => @pick(comparisons)
      else => "release({@pick(comparisons)})"
    }
  }
}

fn Writer.expression(edit self, holds: Type, depth: Int, may_be_central: Bool) -> Text {
  if @shape.has_leaks and not may_be_central and @rng.chance(0.06) {
    return @expression(holds, depth, true)
  }

  if depth == 0 or @rng.chance(0.2) { return @leaf(holds, may_be_central) }
  template = @template(holds, may_be_central)
  is_release = template.starts_with("release")
  can_skip_a_read = depth > 1 and [" ?? ", " and ", " or "].any(word => template.contains(word))
  is_refused =
    (is_release and not @shape.has_releases) or (can_skip_a_read and not @shape.has_branches)
  if is_refused { return @expression(holds, depth, may_be_central) }

  text = @filled(template, depth - 1, may_be_central or (is_release and not @is_at_edge))
  if is_release and @shape.notes_releases { "(released[{text}] ?? {text})" } else { text }
}

fn Writer.filled(edit self, template: Str, depth: Int, may_be_central: Bool) -> Text {
  template.char_list()
    .map(letter => match letter {
      'T' => @expression(:text, depth, may_be_central)
      'I' => @expression(:int, depth, may_be_central)
      'B' => @expression(:bool, depth, may_be_central)
      'L' => @expression(:list, depth, may_be_central)
      else => "{letter}"
    })
    .join("")
}

// A statement `is_central` if it's inside an `if` whose condition may be.
fn Writer.statement(edit self, is_central: Bool) -> Text {
  @budget -= 1
  if @shape.has_lists and @shape.has_branches {
    if @loops.size < 2 and @rng.chance(0.2) { return @repeat(is_central) }
    if @can_break(is_central) and @rng.chance(0.2) { return @breaking(is_central) }
  }

  line = match @rng.below(14) {
    0 | 1 if not is_central => @filled(@pick(["log(T)", "tally(I, B)"]), 1, false)
    2..=4 if @avoids_origin() => @assignment(is_central)
    2 if not is_central => @write(@pick(["near", "far"]), false)
    3 => @filled(@pick(["audit(T)", "audit(T)", "ping()", "seal(T, I, B)"]), 1, true)
    4 => @write("vault", true)
    5..=7 if @shape.has_branches => @branch(is_central, not is_central)
    8..=10 => @assignment(is_central)
    else => @declaration(is_central or @rng.chance(0.2))
  }

  "{line}\n"
}

fn Writer.write(edit self, store: Str, may_be_central: Bool) -> Text {
  holds = @any_type()
  key = @expression(:text, 1, may_be_central)
  "{store}{store_suffix(holds)}[{key}] = {@expression(holds, 1, may_be_central)}"
}

// Every other name is one that the printed halves have their own use for.
fn name_at(position: Int) -> Text {
  awkward: [Str] = [
    "test_1", "value_1", "far_1", "responded", "send", "far", "stage", "key_1", "hash",
  ]
  if position % 2 == 0 and awkward.get(position / 2 - 2) is some(name) {
    name
  } else {
    "v{position}"
  }
}

fn Writer.declaration(edit self, is_central: Bool) -> Text {
  var known = Known { name: name_at(@scope.size), holds: @any_type(), is_central }
  known.can_change = @rng.chance(0.8)
  if @shape.has_marks and @rng.chance(0.3) {
    known.mark = @pick(["origin ", if is_central { "central " } else { "edge " }])
  }

  size = if @rng.chance(0.5) { " ~{@size()}" } else { "" }
  value = @value_for(known, if @rng.chance(0.2) { 3 } else { 2 })
  @scope.push(known)
  "{known.mark}{if known.can_change { "var" } else { "let" }} {known.name}{size} = {value}"
}

fn Writer.assignment(edit self, is_central: Bool) -> Text {
  changeable = @scope.filter(known => known.can_change and (known.is_central or not is_central))
  target = @rng.choice(changeable) else return @declaration(is_central)
  "{target.name} = {@value_for(target, 1)}"
}

fn Writer.value_for(edit self, variable: Known, depth: Int) -> Text {
  @is_at_edge = variable.mark == "edge "
  value = @expression(variable.holds, depth, variable.is_central)
  @is_at_edge = false

  // A central variable can't be another name for what the edge may have.
  is_alias = @scope.any(known => known.name == value)
  if variable.mark == "central " and is_alias { "copy({value})" } else { value }
}

// At most one side responds, so that more statements can follow.
fn Writer.branch(edit self, is_in_central: Bool, may_respond: Bool) -> Text {
  is_central = is_in_central or @rng.chance(0.15)
  condition = @expression(:bool, 2, is_central)
  responder = if may_respond and not is_central { @pick(["", "", "first", "second"]) } else { "" }
  first = "if {condition} {@block(is_central, responder == "first")}"
  if responder == "second" { return "{first} else {@block(is_central, true)}" }
  match @rng.below(4) {
    0 => first
    1 => "{first} else {@branch(is_central, may_respond)}"
    else => "{first} else {@block(is_central, false)}"
  }
}

fn Writer.repeat(edit self, is_in_central: Bool) -> Text {
  is_central = is_in_central or @rng.chance(0.15)
  list = if @rng.chance(0.4) { "ids" } else { @expression(:list, 2, is_central) }
  outer_size = @scope.size
  for holds in [Type.int, Type.text][@rng.below(2)..] {
    @scope.push(Known { name: name_at(@scope.size), holds, is_central })
  }

  names = @scope[outer_size..].map(known => copy known.name).join(", ")
  @loops.push(is_central)
  body = @block(is_central, not is_central and @rng.chance(0.05))
  _ = @loops.pop()
  @scope.truncate(outer_size)

  otherwise = if is_central or @rng.chance(0.5) { " else {@block(is_central, false)}" } else { "" }
  "for {names} in {list} max {[1, 2, 3, 3, 4][@rng.below(5)]} {body}{otherwise}\n"
}

// A `break` under a central-only condition would make all of its loop's body central-only.
fn Writer.can_break(self, is_central: Bool) -> Bool {
  @loops.last() is some(is_central_loop) and (is_central_loop or not is_central)
}

fn Writer.breaking(edit self, is_central: Bool) -> Text {
  condition = @expression(:bool, 1, is_central)
  "if {condition} {@block(is_central, not is_central and @rng.chance(0.3), breaks: true)}\n"
}

// A block that both breaks and responds does one or the other, by a condition.
fn Writer.block(edit self, is_central: Bool, responds: Bool, breaks: Bool = false) -> Text {
  outer_size = @scope.size
  var body = ""
  for _ in 0..@rng.below(5) {
    if @budget > 0 { body.add(@statement(is_central)) }
  }

  body.add(@last_uses(outer_size, is_central))
  if breaks {
    body.add(if responds { "if {@expression(:bool, 1, false)} \{ break }\n" } else { "break\n" })
  }

  if responds { body.add(@ending()) }
  @scope.truncate(outer_size)
  "\{\n{body}}"
}

// Passes some of the variables from `first` on to actions, since what nothing uses is dropped.
fn Writer.last_uses(edit self, first: Size, is_central: Bool) -> Text {
  var lines = ""
  for known in copy @scope[first..] {
    if not @rng.chance(if known.mark == "" { 0.2 } else { 0.7 }) { continue }
    action = if is_central or known.is_central { "audit" } else { @pick(["audit", "log"]) }
    line = if known.holds == :list {
      "{action}(join({known.name}, \"\"))\n"
    } else {
      "{action}({known.name} ++ \"\")\n"
    }

    lines.add(
      if @avoids_origin() { "if {@expression(:bool, 1, is_central)} \{ {line}}\n" } else { line }
    )
  }

  lines
}

// Responds on every path.
fn Writer.ending(edit self) -> Text {
  if @rng.chance(0.1) {
    return "if {@expression(:bool, 1, false)} {@block(false, true)} else {@block(false, true)}\n"
  }

  status = if @rng.chance(0.2) { @expression(:int, 1, false) } else { "{400 + @budget}" }
  "respond {status}, {@expression(:text, 1, false)}\n"
}
