// The origin's work is grouped into few round trips, and a marked calculation runs where it's
// marked.
import server/scenarios
import ../effects { Effect }
import ../main { expect_report, with_tool }
import ../random_programs { Shape, random_program }
import ../runs { page_trips, runs_of, times_body_is_sent }

fn is_at_origin(effect: Effect) -> Bool {
  match effect.target {
    :read(store) | :write(store) => not store.starts_with("near")
    :call(action) => action is "audit" | "ping" | "seal"
    :respond => false
  }
}

test "the origin's work is grouped, unless an effect at the edge comes between" {
  expect page_trips(`audit(pages[upper(pages[path])]) respond 200, ""`) == [1, 1, 1]
  expect page_trips(`audit("") log("") audit("") respond 200, ""`) == [2, 2, 2]
  expect page_trips(`if pages[path] == nil { log("") } audit("") respond 200, ""`) == [1, 1, 2]
  expect page_trips(`
    if path != "/hot" { if pages[path] == nil { log("") respond 404, "" } }
    audit("")
    respond 200, ""
    `)
    == [1, 1, 1]
}

test "an effect at the edge between two at the origin takes a second trip" with scenarios {
  handler = `
    origin store names: text ~20 { "ann": "Ann Lee" }
    origin action audit(text)
    edge action log(text)

    handler(user: text ~20) {
      let name = names[user]
      log(name)
      audit(user)
      respond 200, name
    }

    request(user: "ann")
    `
  printed = `
    request 1 (user: "ann")
      == edge to origin, 12 bytes: user = "ann"
      names["ann"]
      == origin to edge, 16 bytes: name = "Ann Lee"
      log("Ann Lee")
      == edge to origin, 3 bytes: no values
      audit("ann")
      == origin to edge, 3 bytes: no values
      respond 200, "Ann Lee"

    request  round trips  bytes to origin  bytes to edge  response
    1                  2               15             19  200 "Ann Lee"
    total              2               15             19
    `
  with_tool(() => expect_report(handler, printed, options: "--trace"))
}

test "with no branches or marked calculations, each run of effects at the origin is one trip" {
  shape = Shape { has_branches: false, has_marks: false, has_releases: false }
  for run in runs_of(random_program(each(0..200), shape)) {
    expect run.round_trips()
      == run.effects.chunks_by(is_at_origin).count(chunk => is_at_origin(chunk[0]))
  }
}

// ## Marked calculations

test "a marked calculation doesn't wait for a condition, if that would take another trip" {
  expect page_trips(`
    let token = release(sign(keys[path], path))
    if cache[path] != nil { respond 200, token }
    respond 404, ""
    `)
    == [1, 1, 1]
  expect page_trips(`edge let x = hash(body) if pages[path] != nil { audit(x) } respond 200, ""`)
    == [1, 1, 1]
}

test "a marked calculation waits if that keeps a request from the origin, or costs no trip" {
  value = each("origin let x = hash(path)", "origin let y = hash(path) edge let x = upper(y)")
  rest = ` if cache[cache[path] ?? pages[path]] == nil { log(x) } respond 200, ""`
  expect page_trips(value + rest) == [1, 2, 2]
  expect page_trips(value + rest.replace("==", "!=")) == [0, 1, 1]
  expect times_body_is_sent(`
    audit("")
    origin let x = upper(body)
    if cache[path] != nil { audit(x) }
    respond 200, ""
    `)
    == [1, 0, 0]
}

test "a calculation at the edge can be used under a central-only condition" {
  expect page_trips(`edge let x = hash(body) if keys[path] != nil { audit(x) } respond 200, ""`)
    == [1, 1, 1]
}

test "a variable that's marked for the origin is calculated there, in a loop too" with scenarios {
  handler = `
    handler(ids: list ~2kb) {
      origin var last = ""
      for id in ids max 3 { last = hash(id) }
      respond 200, last
    }

    request(ids: ["a"])
    request(ids: ["a", "b", "c", "d"])
    `
  printed = `
    request  round trips  bytes to origin  bytes to edge  response
    1                  1               28             74  200 "ca978112ca1bbdcafac231b39a23dc4da786eff8"...
    2                  0                0              0  500 "too many items"
    total              1               28             74
    `
  with_tool(() => expect_report(handler, printed))
}
