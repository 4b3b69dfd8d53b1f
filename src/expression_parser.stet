// Reads names, literals and expressions.
import scan { Scanner }
import ./syntax { Expression, Form, Mistake, Name }
import ./values { Function, Value }

// The compiler recurses over the tree, so this keeps it within its stack.
pub const max_nesting = 2000

pub const word_letters = ascii_set_where(c => c is 'a'..='z' | 'A'..='Z' | '0'..='9' | '_')
pub const digits = ascii_set("0123456789")
const hex_digits = ascii_set("0123456789abcdefABCDEF")
const text_stops = ascii_set("\"\\\n")

const reserved_words: List<Text> = [
  "and", "break", "central", "edge", "else", "false", "for", "if", "let", "nil", "not", "or",
  "origin", "release", "respond", "true", "var",
]

pub fn next_offset(edit input: Scanner) -> Size {
  _ = input.skip_to_token()
  input.offset()
}

pub fn expected(edit input: Scanner, what: Str) -> Mistake {
  Mistake { at: next_offset(edit input), message: "expected {what}" }
}

pub fn require_token(edit input: Scanner, token: Str) {
  if not input.eat_token(token) { fail expected(edit input, "`{token}`") }
}

// Consumes a keyword or a piece of punctuation, if it comes next.
pub fn eat(edit input: Scanner, token: Str) -> Bool {
  if word_letters.has(token[0]) {
    input.eat_keyword(token, word_letters)
  } else {
    input.eat_token(token)
  }
}

// Consumes the comma after an item of a list, which the last one needn't have.
pub fn end_item(edit input: Scanner, closer: Ascii) {
  if input.skip_to_token() != closer and not input.eat(",") {
    fail expected(edit input, "`,` or `{Char(closer)}`")
  }
}

pub fn parse_name(edit input: Scanner, what: Str = "a name") -> Name {
  at = next_offset(edit input)
  text: Text = input.eat_while(word_letters)
  if text.is_empty() or text[0].is_digit() { fail Mistake { at, message: "expected {what}" } }
  if reserved_words.has(text) {
    fail Mistake { at, message: "expected {what}, but `{text}` is a reserved word" }
  }

  Name { text, at }
}

// Returns none if what comes next isn't a literal.
pub fn parse_literal(edit input: Scanner) -> Value? {
  if eat(edit input, "nil") { return :nil }
  if eat(edit input, "true") { return :bool(true) }
  if eat(edit input, "false") { return :bool(false) }
  if input.skip_to_token() == '"' { return :text(parse_text(edit input)) }
  if eat(edit input, "[") { return :list(parse_items(edit input)) }

  if not (try input.rest.trim_prefix("-").get(0)).is_digit() { return none }
  at = input.offset()
  _ = input.eat("-")
  input.skip_while(word_letters)
  number = input.text_since(at).to_int()
    else fail Mistake { at, message: "expected a whole number that fits in 64 bits" }

  :int(number)
}

// Reads what follows the opening bracket of a list.
fn parse_items(edit input: Scanner) -> List<Text?> {
  var items = List<Text?>()
  while not eat(edit input, "]") {
    if eat(edit input, "nil") {
      items.push(none)
    } else if input.skip_to_token() == '"' {
      items.push(parse_text(edit input))
    } else {
      fail expected(edit input, "a text in quotes, `nil` or `]`")
    }

    end_item(edit input, ']')
  }

  items
}

// Texts that stand side by side are one text, so a long one can take several lines.
fn parse_text(edit input: Scanner) -> Text {
  var text = ""
  while input.eat_token("\"") {
    at = input.offset() - 1
    loop {
      text.add(input.eat_until_one_of(text_stops))
      if input.eat("\"") { break }
      if not input.eat("\\") {
        fail Mistake { at, message: "this text has no closing quote" }
      }

      escape_at = input.offset() - 1
      text.push_char(parse_escape(edit input)
        else fail Mistake { at: escape_at, message: "unknown escape" })
    }
  }

  text
}

fn parse_escape(edit input: Scanner) -> Char? {
  if input.eat("n") { return '\n' }
  if input.eat("\"") { return '"' }
  if input.eat("\\") { return '\\' }
  if not input.eat("u\{") { return none }
  code = try input.eat_while(hex_digits).parse_digits(16)
  if input.eat("}") { Char.of(try u32.of(code)) } else { none }
}

fn expression_of(take form: Form, at: Size) -> Expression {
  depth = 1 + match form {
    :literal(_) | :variable(_) => 0
    :read(_, inner) | :release(inner) => inner.depth
    :apply(_, arguments) => arguments.map(argument => argument.depth).max() else 0
  }

  if depth > max_nesting { fail TooDeep {} }
  Expression { form, at, depth }
}

// Reads as far as the first operator whose precedence is below `weakest`.
pub fn parse_expression(edit input: Scanner, weakest: Int = 0) -> Expression {
  max_depth max_nesting

  var left = parse_operand(edit input)
  loop {
    at = next_offset(edit input)
    var ahead = input
    (operator, precedence) = eat_infix(edit ahead) else return left
    if precedence < weakest { return left }
    input = ahead
    right = parse_expression(edit input, precedence + 1)
    left = expression_of(:apply(operator, [left, right]), at)
  }
}

// The table lists `++` before `+` and `<=` before `<`, so the first match is the longest.
fn eat_infix(edit input: Scanner) -> (Function, Int)? {
  for function in Function.all {
    if function.notation is :infix(precedence) and eat(edit input, function.spelling) {
      return (function, precedence)
    }
  }

  none
}

fn parse_operand(edit input: Scanner) -> Expression {
  at = next_offset(edit input)
  if parse_literal(edit input) is some(value) { return expression_of(:literal(value), at) }
  if eat(edit input, "(") { return parse_enclosed(edit input, ")") }
  for function in Function.all {
    if function.notation is :prefix(precedence) and eat(edit input, function.spelling) {
      return expression_of(:apply(function, [parse_expression(edit input, precedence)]), at)
    }
  }

  if eat(edit input, "release") {
    require_token(edit input, "(")
    var inner = parse_enclosed(edit input, ")")
    if edit inner.form is :apply(function, _) and function == :mask { function = :safe_mask }
    return expression_of(:release(inner), at)
  }

  name = parse_name(edit input, "a value")
  if eat(edit input, "[") {
    return expression_of(:read(name, parse_enclosed(edit input, "]")), at)
  }

  if not eat(edit input, "(") { return expression_of(:variable(name), at) }

  // The table lists `mask` before `safe_mask`, which has the same spelling.
  function = Function.all.first_where(known => known.spelling == name.text)
    else fail Mistake { at, message: "there's no function called `{name.text}`" }

  expression_of(:apply(function, parse_arguments(edit input)), at)
}

// Reads an expression and the bracket that closes it.
pub fn parse_enclosed(edit input: Scanner, closer: Str) -> Expression {
  inner = parse_expression(edit input)
  require_token(edit input, closer)
  inner
}

// Reads what follows the opening parenthesis of a call.
pub fn parse_arguments(edit input: Scanner) -> List<Expression> {
  var arguments = List<Expression>()
  while not eat(edit input, ")") {
    arguments.push(parse_expression(edit input))
    end_item(edit input, ')')
  }

  arguments
}
