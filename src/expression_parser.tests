fn outline(expression: Expression) -> Text {
  match expression.form {
    :literal(value) => value.literal()
    :variable(name) => name.text
    :read(store, key) => "{store.text}[{outline(key)}]"
    :release(inner) => "(release {outline(inner)})"
    :apply(function, arguments) => "({function.spelling} {arguments.map(outline).join(" ")})"
  }
}

fn parsed(text: Str) -> Text {
  var input = scan.new(text)
  outline(parse_expression(edit input)) + input.rest
}

test "operators bind by precedence, and to the left" {
  expect parsed("1 - 2 - 3 * -x") == "(- (- 1 2) (* 3 (- x)))"
  expect parsed("a or not b <= 1 and c") == "(or a (and (not (<= b 1)) c))"
  expect parsed("s[k] ?? a ++ 1 + 2 == nil") == "(== (?? s[k] (++ a (+ 1 2))) nil)"
  expect parsed("(1 + 2) * 3 -1") == "(- (* (+ 1 2) 3) 1)"
  expect parsed("release(sign(key, notes,)) order") == "(release (sign key notes))order"
}

test "a printed literal reads back" (value: Value) {
  printed = value.literal()
  var input = scan.new(printed)
  expect parse_literal(edit input) == value
  expect not printed.has_controls()
}

test "texts side by side are joined" { expect parsed(`"a" "b\u{41}"`) == `"abA"` }

test "a list holds only literal texts and nil" {
  expect parsed(`[] == ["a" "b", nil,]`) == `(== [] ["ab", nil])`
  expect parsed(each("[1]", "[x]", "[[]]", "[")) fails Mistake {
    at: 1,
    message: "expected a text in quotes, `nil` or `]`",
  }

  expect parsed(`["a" ++ "b"]`) fails Mistake { at: 5, message: "expected `,` or `]`" }
}

test "a mistake says where it is" {
  expect parsed("1 + ") fails Mistake { at: 4, message: "expected a value" }
  expect parsed(`1 + "a`) fails Mistake { at: 4, message: "this text has no closing quote" }
  expect parsed(each(`"\q"`, `"\u{d800}"`)) fails Mistake { at: 1, message: "unknown escape" }
  expect parsed("f(1)") fails Mistake { at: 0, message: "there's no function called `f`" }
  expect parsed("hash(1 2)") fails Mistake { at: 7, message: "expected `,` or `)`" }
  expect parsed("9223372036854775808") fails Mistake { at: 0, .. }
}

test "nesting that would overflow the stack is refused" {
  expect parsed("(".repeat(3000)) fails TooDeep {}
  expect parsed("1" + "+1".repeat(3000)) fails TooDeep {}
}
