// Writes random programs that have no mistakes, and use every part of the language.
import random
import ./values { Type }

pub data Shape {
  statements: Int = 14,
  has_branches: Bool = true,
  has_marks: Bool = true,
  has_releases: Bool = true,
}

// Every central-only text in the stores starts with this. Changing its case doesn't hide it.
pub const secret_prefix = "$%"

pub fn random_program(seed: Int, shape: Shape = Shape {}) -> Text {
  var writer = Writer { rng: random.new(seed), shape, budget: shape.statements }
  writer.scope = [Known { name: "key", holds: :text }, Known { name: "n", holds: :int }]
  var body = ""
  while writer.budget > 0 { body.add(writer.statement(is_central: false)) }
  """
    edge store near: text ~{writer.size()} \{ "a": "b" }
    origin store far: text ~{writer.size()} \{ "a": "c", "b": "a", "c": "12" }
    central store vault: text ~{writer.size()} \{ "a": "{secret_prefix}1", "b": "{secret_prefix}22" }
    edge action log(text)
    origin action audit(text)
    handler(key: text ~{writer.size()}, n: int) \{
    {body}respond 200, {writer.expression(:text, 2, false)}
    }
    request(key: "a", n: 0) request(key: "b", n: 1) request(key: "c", n: 2) request()
    request(key: "a", n: 3) request(key: "b", n: 0)
    """
}

data Known { name: Text, holds: Type, is_central: Bool = false, can_change: Bool = false }

type Writer { rng: random.Rng, shape: Shape, budget: Int, scope: List<Known> = [] }

fn Writer.size(edit self) -> Int { 1 << @rng.below(13) }
fn Writer.pick(edit self, choices: [Str]) -> Text { choices[@rng.below(choices.size)] }
fn Writer.text(edit self, may_be_central: Bool) -> Text { @expression(:text, 1, may_be_central) }

fn Writer.leaf(edit self, holds: Type, may_be_central: Bool) -> Text {
  fitting =
    @scope.filter(known => known.holds == holds and (may_be_central or not known.is_central))
  if @rng.chance(0.8) and @rng.choice(fitting.last_items(4)) is some(known) { return known.name }
  match holds {
    :text => @pick([`"a"`, `"b"`, `"c"`, "nil"])
    :int => @pick(["0", "1", "2", "-1"])
    :bool | :any => @pick(["true", "false", "(n > 0)", `(key == "a")`])
  }
}

// In a template, T, I and B are a text, an int and a bool. P is a public text, and S may be
// central.
fn Writer.expression(edit self, holds: Type, depth: Int, may_be_central: Bool) -> Text {
  if depth == 0 or @rng.chance(0.2) { return @leaf(holds, may_be_central) }
  template = match holds {
    :text => @pick([
      "(T ++ T)", "upper(T)", "first(T, I)", "far[T]", "near[P]", "vault[T]", "(T ?? T)",
      "release(hash(S))",
    ])
    :int => @pick(["(I + I)", "(I / I)", "(-I)", "length(T)"])
    :bool | :any => @pick([
      "(T == T)", "(T != nil)", "(I < I)", "(B and B)", "(B or B)", "(not B)", "release(S != S)",
    ])
  }

  // Where a central value is allowed, a read at the edge could come to depend on one.
  is_refused = template.starts_with(if may_be_central { "near" } else { "vault" })
    or (template.starts_with("release") and not @shape.has_releases)
    or (not @shape.has_branches
      and depth > 1
      and ["??", "and", "or"].any(word => template.contains(word)))
  if is_refused { return @expression(holds, depth, may_be_central) }

  template.char_list()
    .map(letter => match letter {
      'T' => @expression(:text, depth - 1, may_be_central)
      'I' => @expression(:int, depth - 1, may_be_central)
      'B' => @expression(:bool, depth - 1, may_be_central)
      'P' | 'S' => @expression(:text, depth - 1, letter == 'S')
      else => "{letter}"
    })
    .join("")
}

// A statement `is_central` if it's inside an `if` whose condition may be.
fn Writer.statement(edit self, is_central: Bool) -> Text {
  @budget -= 1
  match @rng.below(14) {
    0 | 1 if not is_central => "log({@text(false)})\n"
    2 if not is_central => "{@pick(["near", "far"])}[{@text(false)}] = {@text(false)}\n"
    3 => "audit({@text(true)})\n"
    4 => "vault[{@text(true)}] = {@text(true)}\n"
    5..=7 if @shape.has_branches => @branch(is_central or @rng.chance(0.15))
    8..=10 => @assignment(is_central)
    else => @declaration(is_central or @rng.chance(0.2))
  }
}

fn Writer.declaration(edit self, is_central: Bool) -> Text {
  holds = [Type.text, Type.text, Type.int, Type.bool][@rng.below(4)]
  size = if @rng.chance(0.5) { " ~{@size()}" } else { "" }
  var value = @expression(holds, 2, is_central), mark = ""
  if @shape.has_marks and @rng.chance(0.2) { mark = @pick(["origin ", "central ", "edge "]) }

  // An `edge` mark would cover what's inside a `release` too, now or in a later assignment.
  if mark == "edge " and (is_central or value.contains("release")) { mark = "" }
  if mark == "central " {
    (mark, value) = if is_central { (mark, "copy({value})") } else { ("", value) }
  }

  name = "v{@scope.size}"
  @scope.push(Known { name, holds, is_central, can_change: mark != "edge " })
  "{mark}var {name}{size} = {value}\n"
}

fn Writer.assignment(edit self, is_central: Bool) -> Text {
  changeable = @scope.filter(known => known.can_change and (known.is_central or not is_central))
  target = @rng.choice(changeable) else return @declaration(is_central)
  value = @expression(target.holds, 1, target.is_central)
  if target.is_central { "{target.name} = copy({value})\n" } else { "{target.name} = {value}\n" }
}

fn Writer.branch(edit self, is_central: Bool) -> Text {
  condition = @expression(:bool, 2, is_central)
  responder = if is_central { "neither" } else { @pick(["neither", "neither", "first", "second"]) }
  first = @block(is_central, responder == "first")
  "if {condition} {first} else {@block(is_central, responder == "second")}\n"
}

fn Writer.block(edit self, is_central: Bool, responds: Bool) -> Text {
  outer_size = @scope.size
  var body = ""
  for _ in 0..@rng.below(5) {
    if @budget > 0 { body.add(@statement(is_central)) }
  }

  if responds { body.add("respond {400 + @budget}, {@text(false)}\n") }
  @scope.truncate(outer_size)
  "\{\n{body}}"
}
