// A calculation runs beside its large input, and a value is only sent where it may be needed.
import server/scenarios { run_command }
import ../main { expect_report, with_tool }
import ../runs { page_trips, runs_of, times_body_is_sent, trips_of }
import ../samples { program_with, resized, shrinking_handler, upload }

test "a value is sent once, and not at all where it's known not to be needed" {
  expect times_body_is_sent(`audit(body) log("") audit(body) respond 200, body`) == [1, 1, 1]
  expect times_body_is_sent(`audit(path) if path == "/hot" { audit(body) } respond 200, ""`)
    == [1, 0, 0]
  expect times_body_is_sent(`if pages[path] == nil { log("") audit(body) } respond 200, ""`)
    == [0, 0, 1]
}

test "the origin holds back a page that the edge won't use" {
  runs = runs_of(
    program_with(`let page = pages[path] if length(page) > 99 { log(page) } respond 200, ""`)
  )
  expect not runs[0].deliveries[1].message.values.any(((_, value)) => value is :text(_))
}

test "a calculation waits for the stage that needs it, so its arguments can too" {
  expect times_body_is_sent(`if pages[path] == nil { log("") audit(body ++ body) } respond 200, ""`)
    == [0, 0, 1]
}

test "an upload is only sent the first time" with scenarios {
  with_tool(() => {
    expect run_command("upload --trace").stdout.count(`body = "Imagine`) == 1
  })
}

test "an upload is only sent the first time, even after a check at the origin" with scenarios {
  handler = "origin store closed: bool\n"
    + upload.replace("let is_new", `if closed["uploads"] { respond 503, "try later" } let is_new`)
  with_tool(() => {
    expect run_command("- --trace", input: handler).stdout.count(`body = "Imagine`) == 1
  })
}

test "a check's own condition stays where it was, if moving it would save nothing" {
  runs = runs_of(program_with(`
    if pages[path] == nil { respond 404, "" }
    if path == "/hot" { respond 200, pages["/cold"] }
    respond 200, ""
    `))
  expect runs[0].deliveries[0].message.values == [(0, :text("/hot"))]
}

test "a value is sent if its second name says that it's small" with scenarios {
  handler = `
    origin action record(text)

    handler(body: text ~2mb) {
      let tag ~10 = body
      record(hash(tag))
      respond 200, "ok"
    }

    request(body: "v1")
    `
  printed = `
    request  round trips  bytes to origin  bytes to edge  response
    1                  1               11              3  200 "ok"
    total              1               11              3
    `
  with_tool(() => expect_report(handler, printed))
}

// ## Calculations that run ahead of their conditions

test "an article is shortened at the origin, though a check at the edge comes before its use"
    with scenarios {
  handler = `
    origin store articles: text ~50kb {
      "/tides": "The moon pulls the sea toward it, twice in each day, and the sun helps a little."
    }
    edge store banned: bool { "bob": true }

    handler(path: text ~40, user: text ~20) {
      let preview = first(articles[path], 14)
      if banned[user] { respond 403, "no" }
      respond 200, preview
    }

    request(path: "/tides", user: "ann")
    request(path: "/tides", user: "bob")
    `
  printed = `
    request  round trips  bytes to origin  bytes to edge  response
    1                  1               15             23  200 "The moon pulls"
    2                  1               15             23  403 "no"
    total              2               30             46
    `
  with_tool(() => expect_report(handler, printed))
}

test "a body is hashed at the edge, whether that's written before a check at the origin or after"
    with scenarios {
  handler = `
    origin store closed: bool { "photos": false, "films": true }
    origin action record(text)

    handler(kind: text ~10, body: text ~2mb) {
      LINES
      respond 200, "ok"
    }

    request(kind: "photos", body: PHOTO)
    request(kind: "films", body: PHOTO)
    `
  lines = each(
    `let id = hash(body) if closed[kind] { respond 503, "try later" } record(id)`,
    `if closed[kind] { respond 503, "try later" } record(hash(body))`,
  )
  photo = `
    "Imagine that this is a photograph of a few megabytes, "
    "which is far longer than its hash would be."
    `
  printed = `
    request  round trips  bytes to origin  bytes to edge  response
    1                  1               86              9  200 "ok"
    2                  1               85              9  503 "try later"
    total              2              171             18
    `
  with_tool(() => expect_report(handler.replace("LINES", lines).replace("PHOTO", photo), printed))
}

test "a body is measured at the edge, inside a check at the origin" with scenarios {
  handler = `
    origin store members: bool { "ann": true, "bob": false }
    origin action record(text)

    handler(user: text ~20, body: text ~2mb) {
      if members[user] {
        if length(body) > 20 { record(user) }
      }
      respond 200, "ok"
    }

    request(user: "ann", body: "Imagine that this is a few megabytes.")
    request(user: "ann", body: "Short.")
    request(user: "bob", body: "Imagine that this is a few megabytes.")
    `
  printed = `
    request  round trips  bytes to origin  bytes to edge  response
    1                  1               18              3  200 "ok"
    2                  1               18              3  200 "ok"
    3                  1               18              3  200 "ok"
    total              3               54              9
    `
  with_tool(() => expect_report(handler, printed))
}

test "a loop doesn't send a large value to the origin to test it against a miss" {
  handler = `
    for id in split(path ++ ",/cold", ",") max 5 {
      if contains(body, cache[id] ?? pages[id]) { log(id) }
    }
    respond 200, ""
    `
  expect times_body_is_sent(handler) == [0, 0, 0]
  expect page_trips(handler) == [1, 2, 2]
}

test "a calculation that runs ahead of a check is only done for the passes that are made" {
  runs = runs_of(program_with(`
    if pages[path] == nil { respond 404, "" }
    for id in split(path, "o") max 200 { audit(sign(id, body)) }
    respond 200, ""
    `))
  texts = runs[0].deliveries[0].message.values.filter(((_, value)) => value is :text(_))
  expect texts.map(((_, value)) => value.literal().size - 2).sorted() == [4, 64, 64]
}

// This knows nothing of how calculations are placed. It only weighs the messages.
test "a large value stays where it is if a small result will do, whatever branches come between" {
  set_time_limit(120s)
  for seed in 0..2000 {
    program = shrinking_handler(seed)
    runs = runs_of(program)
    expect (seed, runs.all(run => run.bytes_to(:origin) + run.bytes_to(:edge) < 1000))
      == (seed, true)
    expect trips_of(resized(program, " ~1")) == runs.map(run => run.round_trips())
  }
}

// ## Those that have to wait

test "a calculation doesn't run ahead of a central-only condition, or if it's marked" {
  start = `if pages[path] != nil { `
  expect times_body_is_sent(start + `audit(hash(body)) } respond 200, ""`) == [0, 0, 0]
  rest = each(
    `if keys[path] == nil { audit(hash(body)) }`,
    `origin let x = hash(body) audit(x)`,
    `audit(release(sign(keys[path], body)))`,
  )
  expect times_body_is_sent(start + rest + ` } respond 200, ""`) == [1, 1, 1]
}

// Each of these would need terabytes.
test "a value that keeps doubling is only worked out where the handler does that" {
  set_time_limit(120s)
  handler = each(
    `var x = body if pages[path] == "" { DOUBLINGS audit(hash(x)) }`,
    `var x = body if pages[path] == "" { DOUBLINGS if length(x) > 9 { audit("") } }`,
    `var x ~100kb = body for id in split(pages[path], ",") max 45 { x = x ++ x audit(hash(x)) }`,
    `
      var x ~100kb = body
      for id in split(pages[path], ",") max 45 {
        let y ~100kb = lower(x)
        x = y ++ y
        audit(hash(x))
      }
      `,
  )
  expect page_trips(handler.replace("DOUBLINGS", "x = x ++ x ".repeat(45)) + ` respond 200, ""`)
    == [1, 1, 1]
}
