// The values of the handler language, and the calculations on them.
//
// No calculation can fail: one that has no answer gives nil. That's what lets the compiler move a
// calculation past an effect, or to the other machine, without changing what a request does.
import bytes { Bytes }
import codec
import sha256

pub type Value = nil | bool(Bool) | int(Int) | text(Text) | list(List<Text?>)

pub Value is Bytes

// A value of any type may be nil. The type `any` is that of the literal `nil`, and of a parameter
// that takes everything.
pub type Type = any | bool | int | text | list

// The type that fits both, if there is one.
pub fn Type.unify(self, other: Type) -> Type? {
  if self == :any { other } else if other == :any or other == self { self } else { none }
}

pub fn Type.can_be_long(self) -> Bool { self is :text | :list }

pub table type_of(value: Value) -> Type {
  :nil     => :any
  :bool(_) => :bool
  :int(_)  => :int
  :text(_) => :text
  :list(_) => :list
}

pub fn Value.is_true(self) -> Bool { self is :bool(true) }

fn Value.as_text(self) -> Text? {
  match self {
    :nil | :list(_) => none
    :bool(flag) => "{flag}"
    :int(number) => "{number}"
    :text(text) => text
  }
}

// An item of a list, as a value.
pub fn value_of_item(item: Text?) -> Value {
  if item is some(text) { :text(text) } else { :nil }
}

// What a loop goes through. A nil list counts as empty.
pub fn Value.items(self) -> [Text?] {
  if self is :list(items) { items } else { [] }
}

// The value as it's written in a program, which is also safe to show in a terminal.
pub fn Value.literal(self) -> Text {
  if self is :list(items) {
    return "[{items.map(item => value_of_item(item).literal()).join(", ")}]"
  }

  :text(text) = self else return @as_text() else "nil"
  var quoted = "\""
  for character in text.chars {
    match character {
      '"' | '\\' => quoted.add("\\{character}")
      '\n' => quoted.add("\\n")
      _ if character.is_unsafe_to_print() => quoted.add("\\u\{{Int(character).hex(1)}}")
      else => quoted.push_char(character)
    }
  }

  quoted + "\""
}

// An infix operator has a precedence, and a higher one binds tighter.
pub type Notation = infix(Int) | prefix(Int) | call

// A function that `gives` any type returns one of its arguments, and so has their type.
// One `can_release` if its result doesn't contain its arguments: a comparison or a digest.
// A `mask` may be all of its argument, so `release(mask(t))` is read as a `safe_mask`, which isn't.
pub table Function | spelling: Str | notation: Notation | parameters: [Type] | gives: Type
    | can_release: Bool {
  either      | "or"          | :infix(1)  | [:bool, :bool]        | :bool | false
  both        | "and"         | :infix(2)  | [:bool, :bool]        | :bool | false
  opposite    | "not"         | :prefix(3) | [:bool]               | :bool | false
  equal       | "=="          | :infix(4)  | [:any, :any]          | :bool | true
  unequal     | "!="          | :infix(4)  | [:any, :any]          | :bool | true
  at_most     | "<="          | :infix(4)  | [:int, :int]          | :bool | true
  at_least    | ">="          | :infix(4)  | [:int, :int]          | :bool | true
  less        | "<"           | :infix(4)  | [:int, :int]          | :bool | true
  greater     | ">"           | :infix(4)  | [:int, :int]          | :bool | true
  or_else     | "??"          | :infix(5)  | [:any, :any]          | :any  | false
  concatenate | "++"          | :infix(6)  | [:any, :any]          | :text | false
  add         | "+"           | :infix(7)  | [:int, :int]          | :int  | false
  subtract    | "-"           | :infix(7)  | [:int, :int]          | :int  | false
  multiply    | "*"           | :infix(8)  | [:int, :int]          | :int  | false
  divide      | "/"           | :infix(8)  | [:int, :int]          | :int  | false
  remainder   | "%"           | :infix(8)  | [:int, :int]          | :int  | false
  negate      | "-"           | :prefix(9) | [:int]                | :int  | false
  same        | "copy"        | :call      | [:any]                | :any  | false
  to_int      | "int"         | :call      | [:text]               | :int  | false
  length      | "length"      | :call      | [:text]               | :int  | false
  count       | "count"       | :call      | [:text, :text]        | :int  | false
  contains    | "contains"    | :call      | [:text, :text]        | :bool | true
  starts_with | "starts_with" | :call      | [:text, :text]        | :bool | true
  lower       | "lower"       | :call      | [:text]               | :text | false
  upper       | "upper"       | :call      | [:text]               | :text | false
  first       | "first"       | :call      | [:text, :int]         | :text | false
  before      | "before"      | :call      | [:text, :text]        | :text | false
  after       | "after"       | :call      | [:text, :text]        | :text | false
  replace     | "replace"     | :call      | [:text, :text, :text] | :text | false
  mask        | "mask"        | :call      | [:text]               | :text | false
  safe_mask   | "mask"        | :call      | [:text]               | :text | true
  hash        | "hash"        | :call      | [:text]               | :text | true
  sign        | "sign"        | :call      | [:text, :text]        | :text | true
  split       | "split"       | :call      | [:text, :text]        | :list | false
  join        | "join"        | :call      | [:list, :text]        | :text | false
  size        | "size"        | :call      | [:list]               | :int  | false
  item        | "item"        | :call      | [:list, :int]         | :text | false
  append      | "append"      | :call      | [:list, :text]        | :list | false
}

// Whether the left side alone gives the answer, so that the right side isn't evaluated.
pub fn Function.is_settled_by(self, left: Value) -> Bool {
  match self {
    :either => left.is_true()
    :both => not left.is_true()
    :or_else => left != :nil
    else => false
  }
}

// The answer of an `and`, an `or` or a `??`, given the last side that it evaluates.
pub fn Function.answer_from(self, side: Value) -> Value {
  if self == :or_else { side } else { :bool(side.is_true()) }
}

pub fn apply(function: Function, arguments: [Value]) -> Value {
  calculate(function, arguments) else :nil
}

// Returns none if there's no answer.
pub fn calculate(function: Function, arguments: [Value]) -> Value? {
  match (function, arguments) {
    (:either | :both | :or_else, [left, right]) =>
      function.answer_from(if function.is_settled_by(left) { left } else { right })
    (:opposite, [value]) => :bool(not value.is_true())
    (:equal, [left, right]) => :bool(left == right)
    (:unequal, [left, right]) => :bool(left != right)
    (:at_most, [:int(left), :int(right)]) => :bool(left <= right)
    (:at_least, [:int(left), :int(right)]) => :bool(left >= right)
    (:less, [:int(left), :int(right)]) => :bool(left < right)
    (:greater, [:int(left), :int(right)]) => :bool(left > right)
    (:concatenate, [left, right]) => :text((try left.as_text()) + (try right.as_text()))
    (:add, [:int(left), :int(right)]) => :int(try left.checked_add(right))
    (:subtract, [:int(left), :int(right)]) => :int(try left.checked_sub(right))
    (:multiply, [:int(left), :int(right)]) => :int(try left.checked_mul(right))
    (:divide, [:int(left), :int(right)]) => :int(try left.checked_div(right))
    (:remainder, [:int(left), :int(right)]) if right != 0 => :int(Int(i128(left) % right))
    (:negate, [:int(number)]) => :int(try number.checked_mul(-1))
    (:same, [value]) => value
    (:to_int, [:text(text)]) => :int(try text.to_int())
    (:length, [:text(text)]) => :int(text.char_count())
    (:count, [:text(text), :text(part)]) if part != "" => :int(text.count(part))
    (:contains, [:text(text), :text(part)]) => :bool(text.contains(part))
    (:starts_with, [:text(text), :text(part)]) => :bool(text.starts_with(part))
    (:lower, [:text(text)]) => :text(text.lower_ascii())
    (:upper, [:text(text)]) => :text(text.upper_ascii())
    (:first, [:text(text), :int(count)]) if count >= 0 => :text(text.first_chars(count))
    (:before, [:text(text), :text(part)]) if part != "" => :text(text.cut_text(part).0)
    (:after, [:text(text), :text(part)]) if part != "" => :text(try text.cut_text(part).1)
    (:replace, [:text(text), :text(part), :text(new)]) if part != "" =>
      :text(text.replace(part, new))
    (:mask, [:text(text)]) => :text(masked(text))
    (:safe_mask, [:text(text)]) => :text(safely_masked(text))
    (:hash, [:text(text)]) => :text(codec.hex(sha256.sha256(text)))
    (:sign, [:text(key), :text(text)]) => :text(codec.hex(sha256.hmac_bytes(key, text)))
    (:split, [:text(text), :text(part)]) if part != "" => :list(pieces_of(text, part))
    (:join, [:list(items), :text(part)]) => :text(try joined(items, part))
    (:size, [:list(items)]) => :int(items.size)
    (:item, [:list(items), :int(at)]) => value_of_item(try items.get(at))
    (:append, [:list(items), :text(text)]) => :list(items + [some(copy text)])
    (:append, [:list(items), :nil]) => :list(items + [none])
    else => none
  }
}

// `and`, `or` and `not` count nil as false, and never give it.
claim every left: Value, right: Value {
  apply(:both, [left, right]) == :bool(left.is_true() and right.is_true())
    and apply(:either, [left, right]) == :bool(left.is_true() or right.is_true())
    and apply(:opposite, [left]) == :bool(not left.is_true())
}

const unmasked_characters = 4

fn masked(text: Str) -> Text {
  hidden = text.first_chars(text.char_count() - unmasked_characters)
  "*".repeat(hidden.char_count()) + text[hidden.size..]
}

// Hides everything where a mask would hide nothing, as with a PIN.
fn safely_masked(text: Str) -> Text {
  shown = masked(text)
  if shown == text { "*".repeat(text.char_count()) } else { shown }
}

// The edge is never given a text by releasing its mask, unless that text is only stars anyway.
claim every text: Text {
  apply(:safe_mask, [:text(text)]) != :text(text) or text == "*".repeat(text.char_count())
}

// That's the only way in which releasing a mask changes it.
claim every value: Value {
  apply(:safe_mask, [value]) == apply(:mask, [value])
    or (value is :text(_) and apply(:mask, [value]) == value)
}

fn pieces_of(text: Str, part: Str) -> List<Text?> {
  if text.is_empty() { [] } else { text.split_text(part).map(piece => some(Text(piece))) }
}

fn joined(items: [Text?], part: Str) -> Text? {
  var texts = List<Str>()
  for item in items { texts.push(try item) }
  texts.join(part)
}
