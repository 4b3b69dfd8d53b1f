import ./parser

// The effects of the body on two requests in a row, where n is 1 and then 2.
fn effects_of(body: Str) -> List<Text> {
  source = parser.parse(
    `edge store s: int { "a": 5 } edge action log(int) handler(n: int) {`
      + body
      + `} request(n: 1) request(n: 2)`
  )
  var stores = Stores.of(source)
  source.requests.map(request => {
    effects = run(source.handler, request, stores)
    stores.commit(effects)
    effects
      .map(effect => effect.target.spell(effect.values.map(value => value.literal())))
      .join("; ")
  })
}

test "a response ends the request" {
  expect effects_of(`var x = 0 if n == 1 { respond 401, "" } else { x = 7 } log(x) respond 200, ""`)
    == [`respond 401, ""`, `log(7); respond 200, ""`]
}

test "a read sees the writes of its own request and of earlier ones" {
  expect effects_of(`s["a"] = s["a"] + n respond s["a"], ""`)
    == [`s["a"]; s["a"] = 6; s["a"]; respond 6, ""`, `s["a"]; s["a"] = 8; s["a"]; respond 8, ""`]
}

test "nothing is kept under a nil key" {
  expect effects_of(`s[nil] = 1 respond s[nil], ""`)[1] == `s[nil] = 1; s[nil]; respond nil, ""`
}

test "the right side of and, or and ?? is only read if it's needed" {
  expect effects_of(`respond s["b"] ?? s["a"] ?? s["c"], ""`)[0] == `s["b"]; s["a"]; respond 5, ""`
  expect effects_of(`let b = n == 1 and s["a"] > 0 or s["b"] > 0 respond 200, ""`)
    == [`s["a"]; respond 200, ""`, `s["b"]; respond 200, ""`]
}

test "each item gets one pass, in order, though the list's variable changes" {
  body =
    `var xs = ["5", nil, "7"] for at, x in xs max 3 { xs = [] log(at) log(int(x)) } respond 200, ""`
  expect effects_of(body)[0] == `log(0); log(5); log(1); log(nil); log(2); log(7); respond 200, ""`
  expect effects_of(`for x in nil max 1 { log(1) } else { log(2) } respond 200, ""`)[0]
    == `respond 200, ""`
}

test "a list that's over the limit gets no pass" {
  start = `for x in ["a", "b"] max 1 { log(1) }`
  expect effects_of(start + ` respond 200, ""`)[0] == `respond 500, "too many items"`
  expect effects_of(start + ` else { log(2) } respond 200, ""`)[0] == `log(2); respond 200, ""`
}

test "a break in a loop's else leaves the loop around it" {
  inner = `for y in ["a", "b"] max 1 {} else { break }`
  expect effects_of(
    `for at, x in ["a", "b"] max 2 { log(at) ` + inner + ` log(9) } respond 200, ""`
  )[0] == `log(0); respond 200, ""`
}
