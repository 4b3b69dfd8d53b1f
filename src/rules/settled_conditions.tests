// A condition that's only central-only in other requests costs this one no trip.
import server/scenarios
import ../main { expect_report, with_tool }
import ../runs { expect_no_needless_trip, page_trips, trips_of }
import ../samples { settled_handler }

const staff = `
  central store risks: int { "ann": 10 }
  origin action audit(text)

  handler(user: text ~20, is_staff: bool, method: text ~4) {
    if is_staff or risks[user] < 50 {
      if method == "POST" { audit(user) }
    }
    respond 200, "ok"
  }

  request(user: "ann", is_staff: true, method: "GET")
  request(user: "bob", is_staff: true)
  `

test "a request that skips a central-only value doesn't go to the origin for it" {
  expect page_trips(`if path == "/cold" and keys[path] == nil { audit(path) } respond 200, ""`)
    == [0, 1, 0]
  expect page_trips(`
    central let key = "hush"
    if path != "/cold" or key == body {} else { audit(path) }
    respond 200, ""
    `)
    == [0, 1, 0]
  expect page_trips(`
    var key = body
    if path == "/hot" { key = keys[path] }
    respond 200, release(sign(key, path))
    `)
    == [1, 0, 0]
}

test "the edge works out the conditions inside a condition that it has settled" with scenarios {
  printed = `
    request  round trips  bytes to origin  bytes to edge  response
    1                  0                0              0  200 "ok"
    2                  0                0              0  200 "ok"
    total              0                0              0
    `
  with_tool(() => expect_report(staff, printed))
  expect trips_of(staff + `request(is_staff: true, method: "POST") request(method: "GET")`)
    == [0, 0, 1, 1]
}

test "declaring a variable inside a condition that the edge settles isn't assigning it there"
    with scenarios {
  handler = staff.replace(`if method == "POST"`, `let verb = lower(method) if verb == "post"`)
  printed = `
    request  round trips  bytes to origin  bytes to edge  response
    1                  0                0              0  200 "ok"
    2                  0                0              0  200 "ok"
    total              0                0              0
    `
  with_tool(() => expect_report(handler, printed))
}

test "a variable that may be assigned under a condition that the edge settles takes a trip" {
  start = `var s = "" if path == "/hot" or keys[path] == "" { `
  rest = each(
    `s = "a" } if s == body { audit("") }`,
    `s = "a" if s == body { audit("") } }`,
    `s = lower(path) if s == body { audit("") } }`,
    `if body == "" { s = "a" } } if s == body { audit("") }`,
  )
  expect page_trips(start + rest + ` respond 200, ""`) == [1, 1, 1]
  expect page_trips(
    start + `s = "a" let t = lower(path) if t == body { audit(s) } } respond 200, ""`
  ) == [0, 1, 1]
}

test "a list that's only central-only in other requests costs no trip for passes that aren't made" {
  expect page_trips(`
    var ids = []
    if path == "/hot" { ids = split(keys[path], ",") }
    for id in ids max 4 { audit(id) } else {}
    respond 200, ""
    `)
    == [1, 0, 0]
}

test "a request makes no needless trip under a condition that's only central-only in others" {
  set_time_limit(120s)
  var unneeded = 0
  for seed in 0..3000 { unneeded += expect_no_needless_trip(settled_handler(seed)) }
  expect unneeded > 800
}
