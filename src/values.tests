fn on_ints(function: Function, left: Int, right: Int) -> Value {
  apply(function, [:int(left), :int(right)])
}

fn on_texts(function: Function, texts: [Str]) -> Value {
  apply(function, texts.map(text => Value.text(text)))
}

test "arithmetic rounds toward zero" {
  expect on_ints(:add, 7, 2) == :int(9) and on_ints(:subtract, 7, 2) == :int(5)
  expect on_ints(:multiply, 7, 2) == :int(14) and apply(:negate, [:int(7)]) == :int(-7)
  expect on_ints(:divide, -7, 2) == :int(-3) and on_ints(:remainder, -7, 2) == :int(-1)
  expect on_ints(:remainder, Int.min_value(), -1) == :int(0)
}

test "a calculation that has no answer gives nil" {
  expect on_ints(each(Function.divide, Function.remainder), 1, 0) == :nil
  expect on_ints(each(Function.add, Function.multiply), Int.max_value(), 2) == :nil
  expect on_ints(:divide, Int.min_value(), -1) == :nil
  expect on_texts(:to_int, ["12x"]) == :nil and on_texts(:count, ["abc", ""]) == :nil
  expect apply(:concatenate, [:text("a"), :nil]) == :nil
  expect apply(:first, [:text("a"), :int(-1)]) == :nil
}

test "ints are compared by their values" (left: Int, right: Int) {
  expect on_ints(:less, left, right) == :bool(left < right)
  expect on_ints(:greater, right, left) == :bool(left < right)
  expect on_ints(:at_least, left, right) == :bool(not (left < right))
  expect on_ints(:at_most, right, left) == :bool(not (left < right))
}

test "nil counts as false, and ?? replaces it" {
  expect apply(:opposite, [:nil]) == :bool(true)
  expect apply(:both, [:nil, :bool(true)]) == :bool(false)
  expect apply(:either, [:nil, :bool(true)]) == :bool(true)
  expect apply(:or_else, [:nil, :int(1)]) == :int(1)
  expect apply(:or_else, [:bool(false), :bool(true)]) == :bool(false)
}

test "the functions on texts give their answers" {
  expect on_texts(:length, ["né"]) == :int(2)
  expect apply(:first, [:text("née"), :int(2)]) == :text("né")
  expect apply(:concatenate, [:int(1), :bool(true)]) == :text("1true")
  expect on_texts(:count, ["a;b;", ";"]) == :int(2)
  expect on_texts(:before, ["a=b=c", "="]) == :text("a")
    and on_texts(:before, ["a", "="]) == :text("a")
  expect on_texts(:after, ["a=b=c", "="]) == :text("b=c") and on_texts(:after, ["a", "="]) == :nil
  expect on_texts(:replace, ["a-b-c", "-", "+"]) == :text("a+b+c")
  expect on_texts(:lower, ["aB"]) == :text("ab") and on_texts(:upper, ["aB"]) == :text("AB")
  expect on_texts(:contains, ["abc", "b"]).is_true()
  expect not on_texts(:starts_with, ["abc", "b"]).is_true()
}

test "a mask has a star for each character but the last four" (text: Text) {
  characters = text.char_list()
  var expected = ""
  for at, character in characters {
    expected.push_char(if characters.size - at > 4 { '*' } else { character })
  }

  expect on_texts(:mask, [text]) == :text(expected)
}

test "a mask leaves a short text as it is, and the mask of nil is nil" {
  short = each("", "7", "1234", "Süßé")
  expect on_texts(:mask, [short]) == :text(short)
  expect apply(:mask, [:nil]) == :nil
}

test "a mask that's released hides everything where it would have hidden nothing" {
  texts: [Str] = ["", "7", "123", "1234", "Süßé", "**1234", "12345", "*91234"]
  expect texts.map(text => on_texts(:safe_mask, [text]).literal()).join(" ")
    == `"" "*" "***" "****" "****" "******" "*2345" "**1234"`
  expect apply(:safe_mask, [:nil]) == :nil
}

test "digests match FIPS 180 and RFC 4231" {
  expect on_texts(:hash, ["abc"])
    == :text("ba7816bf8f01cfea414140de5dae2223b00361a396177a9cb410ff61f20015ad")
  expect on_texts(:sign, ["Jefe", "what do ya want for nothing?"])
    == :text("5bdcc146bf60754e6a042426089575c75a003f089d2739839dec58b964ec3843")
}

test "no calculation panics, and each keeps to its signature" (
  function: Function,
  values: [Value; 3],
) {
  arguments = values[..function.parameters.size]
  value = apply(function, arguments)
  for at, argument in arguments {
    if type_of(argument).unify(function.parameters[at]) is none { return }
  }

  expect type_of(value).unify(function.gives) is not none
}

// Lowering and the check of the marks both go by this column, so neither would notice a slip in it.
test "only comparisons, digests and the safe mask can be released" {
  expect not Function.mask.can_release
  expect Function.all
      .filter(function => function.can_release)
      .map(function => function.spelling)
      .join(" ")
    == "== != <= >= < > contains starts_with mask hash sign"
}

fn list_of(items: [Text?]) -> Value { :list(items) }

test "split keeps empty pieces, but an empty text has none" {
  expect on_texts(:split, ["a,,b,", ","]) == list_of(["a", "", "b", ""])
  expect on_texts(:split, ["aaa", "aa"]) == list_of(["", "a"])
  expect on_texts(:split, ["", ","]) == list_of([])
  expect on_texts(:split, [each("", "ab"), ""]) == :nil
}

test "join undoes split" (text: Text, part: Text) {
  expect apply(:join, [on_texts(:split, [text, part]), :text(part)])
    == if part == "" { Value.nil } else { :text(text) }
}

test "the functions on lists give their answers" {
  pair = list_of(["a", none])
  expect apply(:size, [pair]) == :int(2) and apply(:item, [pair, :int(0)]) == :text("a")
  expect apply(:item, [pair, :int(each(-1, 1, 2, Int.min_value()))]) == :nil
  expect apply(:append, [list_of(["a"]), :nil]) == pair
  expect apply(:append, [pair, :text("b")]).literal() == `["a", nil, "b"]`
  expect apply(:join, [pair, :text("")]) == :nil
  expect apply(:equal, [pair, list_of(["a", none])]).is_true()
  expect apply(:unequal, [list_of([]), each(Value.nil, list_of([none]))]).is_true()
}

test "a nil argument of a list's function gives nil, unless it's the item to append" {
  expect apply(:size, [:nil]) == :nil and apply(:item, [:nil, :int(0)]) == :nil
  expect apply(each(Function.split, Function.join, Function.append), [:nil, :text("a")]) == :nil
  expect apply(each(Function.join, Function.item), [list_of(["a"]), :nil]) == :nil
  expect apply(:split, [:text("a"), :nil]) == :nil
}
