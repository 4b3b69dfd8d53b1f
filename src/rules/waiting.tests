// A `replace` or a `join` whose last argument isn't a literal is only worked out in a request that
// gets to it. listing.tests checks that on the printed halves of random handlers.
import server/scenarios
import ../main { expect_report, with_tool }
import ../runs { expect_no_needless_trip, page_trips, times_body_is_sent, trips_of }
import ../samples { replacing_handler, resized }

const shipping_letter =
  `"Dear {name}, your order has shipped, and should be with you in two days. "`
    + `"Thank you for shopping with us, {name}!"`

test "a replace waits for a size check at the origin, so its template travels" with scenarios {
  handler = `
    origin store limits: int { "ann": 10 }
    origin action record(text)

    handler(user: text, template: text ~50kb, name: text) {
      edge let letters = length(name)
      if letters > limits[user] { respond 413, "name too long" }
      record(hash(replace(template, "{name}", name)))
      respond 200, "ok"
    }

    request(user: "ann", template: LETTER, name: "Ann")
    request(user: "ann", template: LETTER, name: "Annnnnnnnnnnnnnnnnnn")
    `
  printed = `
    request  round trips  bytes to origin  bytes to edge  response
    1                  1              146              9  200 "ok"
    2                  1              163              9  413 "name too long"
    total              2              309             18
    `
  with_tool(() => expect_report(handler.replace("LETTER", shipping_letter), printed))
}

test "a replace waits for a size check at the edge, so its page travels" with scenarios {
  handler = `
    origin store pages: text ~50kb { "/a": LETTER }
    edge store limits: int { "ann": 10 }

    handler(user: text, path: text, name: text) {
      let page = pages[path]
      if length(name) > limits[user] { respond 413, "name too long" }
      respond 200, first(replace(page, "{name}", name), 8)
    }

    request(user: "ann", path: "/a", name: "Ann")
    request(user: "ann", path: "/a", name: "Annnnnnnnnnnnnnnnnnn")
    `
  printed = `
    request  round trips  bytes to origin  bytes to edge  response
    1                  1               11            122  200 "Dear Ann"
    2                  1               11            122  413 "name too long"
    total              2               22            244
    `
  with_tool(() => expect_report(handler.replace("LETTER", shipping_letter), printed))
}

test "a join waits for its if, unless its separator is a literal" with scenarios {
  handler = `
    origin store members: bool { "ann": true }
    origin action record(text)

    handler(user: text, rows: list ~50kb, glue: text) {
      if members[user] { record(hash(join(rows, glue))) }
      respond 200, "ok"
    }

    request(user: "ann", rows: ["a", "b", "c"], glue: ", ")
    request(user: "bob", rows: ["a", "b", "c"], glue: ", ")
    `
  printed = `
    request  round trips  bytes to origin  bytes to edge  response
    1                  1               32              3  200 "ok"
    2                  1               32              3  200 "ok"
    total              2               64              6
    `
  with_tool(() => expect_report(handler, printed))
}

test "a join waits for its if, though its separator is a variable that holds a literal"
    with scenarios {
  handler = `
    origin store members: bool { "ann": true }
    origin action record(text)

    handler(user: text, rows: list ~50kb) {
      let glue = ", "
      if members[user] { record(hash(join(rows, glue))) }
      respond 200, "ok"
    }

    request(user: "ann", rows: ["a", "b", "c"])
    `
  printed = `
    request 1 (user: "ann", rows: ["a", "b", "c"])
      == edge to origin, 24 bytes: user = "ann", rows = ["a", "b", "c"]
      members["ann"]
      record("47a28732d68d18b819f3d2088e11a4b5f5b55d6bc3f0ee0cb6fcc651f1158753")
      == origin to edge, 3 bytes: no values
      respond 200, "ok"

    request  round trips  bytes to origin  bytes to edge  response
    1                  1               24              3  200 "ok"
    total              1               24              3
    `
  with_tool(() => expect_report(handler, printed, options: "--trace"))
}

test "a replace or a join with a literal, or above the check, runs beside its large input"
    with scenarios {
  handler = `
    origin store members: bool { "ann": true }
    origin action record(text)

    handler(user: text, template: text ~50kb, part: text, name: text) {
      LINES
      respond 200, "ok"
    }

    request(user: "ann", template: LETTER, part: "{name}", name: "Ann")
    `.replace("LETTER", shipping_letter)
  with_literals = `
    if members[user] { record(hash(join(split(replace(template, part, "you"), " "), "+"))) }
    `
  above_check = `
    let letter = replace(template, "{name}", name)
    if not members[user] { respond 403, "no" }
    record(hash(letter))
    `
  with_tool(() => {
    expect_report(handler.replace("LINES", with_literals), `
      request  round trips  bytes to origin  bytes to edge  response
      1                  1               83              3  200 "ok"
      total              1               83              3
      `)
    expect_report(handler.replace("LINES", above_check), `
      request  round trips  bytes to origin  bytes to edge  response
      1                  1               83              9  200 "ok"
      total              1               83              9
      `)
  })
}

test "where a replace or a join has to wait, no trip is needless and sizes change none" {
  set_time_limit(120s)
  var unneeded = 0
  for seed in 0..1000 {
    program = replacing_handler(seed).replace("page = pages[path]", "page = cache[path]")
    unneeded += expect_no_needless_trip(program)
    for handler in [program, replacing_handler(seed)] {
      expect trips_of(resized(handler, " ~1")) == trips_of(handler)
    }
  }

  expect unneeded > 300
}

// ## A right side that may be skipped

test "a replace waits for the left side of an `and`" with scenarios {
  handler = `
    origin store members: bool { "ann": true }
    origin action record(text)

    handler(user: text, template: text ~50kb, name: text) {
      if members[user] and contains(replace(template, "{name}", name), "Dear Ann") { record(user) }
      respond 200, "ok"
    }

    request(user: "ann", template: LETTER, name: "Ann")
    request(user: "bob", template: LETTER, name: "Bob")
    `
  printed = `
    request  round trips  bytes to origin  bytes to edge  response
    1                  1              140              3  200 "ok"
    2                  1              140              3  200 "ok"
    total              2              280              6
    `
  with_tool(() => expect_report(handler.replace("LETTER", shipping_letter), printed))
}

test "a body is measured at the edge, beside a replace that a central-only left side may skip"
    with scenarios {
  handler = `
    central store keys: text { "ann": "k" }
    origin action record(text)

    handler(user: text ~20, greeting: text ~20, body: text ~2mb) {
      if keys[user] != nil and length(replace(greeting, "{name}", user)) < length(body) { record(user) }
      respond 200, "ok"
    }

    request(user: "ann", greeting: "Hi {name}", body: "Imagine that this is a few megabytes.")
    request(user: "bob", greeting: "Hi {name}", body: "Imagine that this is a few megabytes.")
    `
  printed = `
    request  round trips  bytes to origin  bytes to edge  response
    1                  1               34              3  200 "ok"
    2                  1               34              3  200 "ok"
    total              2               68              6
    `
  with_tool(() => expect_report(handler, printed))
}

test "a calculation isn't put under a central-only left side for a replace beside it" {
  condition = each(
    `keys[path] != nil and length(replace(path, "o", path)) < length(body)`,
    `keys[path] == nil or (contains(body, "x") and contains(replace(path, "o", path), "x"))`,
    `(keys[path] ?? replace(path, "o", hash(body))) == ""`,
  )
  expect times_body_is_sent(`if ` + condition + ` { audit("") } respond 200, ""`) == [0, 0, 0]
}

test "skipping a replace doesn't keep a marked calculation out of the branch that uses it" {
  start = `let page = pages[path] edge let x = hash(page ?? replace(page, "o", path))`
  expect page_trips(start + ` if body == "" { audit(x) } audit("") respond 200, ""`) == [1, 1, 1]
  expect page_trips(`
    audit("")
    log("")
    origin let x = hash(cache[path] ?? replace(body, "o", path))
    if path == "/cold" { log(x) }
    respond 200, ""
    `)
    == [1, 2, 1]
}

test "skipping a replace doesn't make a marked calculation wait, if that would take a trip" {
  expect page_trips(`
    let token = release(sign(keys[path] ?? replace(body, "o", path), path))
    if cache[path] != nil { respond 200, token }
    respond 404, ""
    `)
    == [1, 1, 1]
}

test "skipping a replace doesn't make its marked argument wait for the left side" {
  expect page_trips(`
    edge let name = upper(path)
    origin let x = after(path, "?") ?? replace(path, "o", name)
    if cache[path] == nil { respond 404, x }
    respond 200, ""
    `)
    == [0, 1, 1]
}
