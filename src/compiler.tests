import ./effects { Effect }
import ./parser
import ./random_programs { Shape, random_program }
import ./runs {
  expect_no_needless_trip, page_trips, runs_of, times_body_is_sent, trips_by, trips_of,
}
import ./samples {
  looping_handler, meeting_branches, program_with, replacing_handler, resized, shrinking_handler,
  sized_handler,
}
import ./values { Value }

test "no message is sent after the response" {
  set_time_limit(120s)
  for run in runs_of(random_program(each(0..1000), Shape { has_lists: each(false, true) })) {
    expect run.deliveries.all(delivery => delivery.effects_before < run.effects.size)
  }
}

test "a calculation at the edge can be used under a central-only condition" {
  expect page_trips(`edge let x = hash(body) if keys[path] != nil { audit(x) } respond 200, ""`)
    == [1, 1, 1]
}

test "the origin's work is grouped, unless an effect at the edge comes between" {
  expect page_trips(`audit(pages[upper(pages[path])]) respond 200, ""`) == [1, 1, 1]
  expect page_trips(`audit("") log("") audit("") respond 200, ""`) == [2, 2, 2]
  expect page_trips(`if pages[path] == nil { log("") } audit("") respond 200, ""`) == [1, 1, 2]
  expect page_trips(`
    if path != "/hot" { if pages[path] == nil { log("") respond 404, "" } }
    audit("")
    respond 200, ""
    `)
    == [1, 1, 1]
}

test "a marked calculation doesn't wait for a condition, if that would take another trip" {
  expect page_trips(`
    let token = release(sign(keys[path], path))
    if cache[path] != nil { respond 200, token }
    respond 404, ""
    `)
    == [1, 1, 1]
  expect page_trips(`edge let x = hash(body) if pages[path] != nil { audit(x) } respond 200, ""`)
    == [1, 1, 1]
}

test "a marked calculation waits if that keeps a request from the origin, or costs no trip" {
  value = each("origin let x = hash(path)", "origin let y = hash(path) edge let x = upper(y)")
  rest = ` if cache[cache[path] ?? pages[path]] == nil { log(x) } respond 200, ""`
  expect page_trips(value + rest) == [1, 2, 2]
  expect page_trips(value + rest.replace("==", "!=")) == [0, 1, 1]
  expect times_body_is_sent(`
    audit("")
    origin let x = upper(body)
    if cache[path] != nil { audit(x) }
    respond 200, ""
    `)
    == [1, 0, 0]
}

fn is_at_origin(effect: Effect) -> Bool {
  match effect.target {
    :read(store) | :write(store) => not store.starts_with("near")
    :call(action) => action is "audit" | "ping" | "seal"
    :respond => false
  }
}

test "with no branches or marked calculations, each run of effects at the origin is one trip" {
  shape = Shape { has_branches: false, has_marks: false, has_releases: false }
  for run in runs_of(random_program(each(0..200), shape)) {
    expect run.round_trips()
      == run.effects.chunks_by(is_at_origin).count(chunk => is_at_origin(chunk[0]))
  }
}

test "sizes never change a request's round trips" {
  set_time_limit(120s)
  seed = each(0..1000)
  shape = Shape { has_lists: each(false, true) }
  changed = random_program(seed, Shape { ..shape, has_other_sizes: true })
  expect trips_of(random_program(seed, shape)) == trips_of(changed)
}

test "leaving sizes out or making them the largest changes no trips, and is no mistake" {
  set_time_limit(120s)
  program = random_program(each(0..300), Shape { has_lists: each(false, true) })
  expect trips_of(resized(program, each("", " ~{Size.largest()}"))) == trips_of(program)
}

test "sizes change no trips when a calculation fits no stage that all its requests go through" {
  handler = `
    let is_hot = path == "/hot"
    let page = pages[path] ?? (body ?? cache[body])
    if is_hot { respond 200, "" }
    audit(body)
    log("")
    if page != path { audit("") }
    respond 200, ""
    `
  program = program_with(handler)
  changed = program
    .replace("~100kb", "~1")
    .replace("~40", "~64kb")
    .replace("cache: text ~5kb", "cache: text ~2kb")
  expect trips_of(program) == trips_of(changed)
}

// Sizes choose between these two plans, so this tries the second even where it would lose.
test "leeway for calculations changes no request's round trips" {
  set_time_limit(120s)
  seed = each(0..600)
  source = parser.parse(match each(0..5) {
    0 => random_program(seed, Shape { has_lists: seed % 2 == 0 })
    1 => meeting_branches(seed)
    2 => looping_handler(seed)
    3 => replacing_handler(seed)
    else => sized_handler(seed, seed)
  })

  steps = steps_for(source)
  timetable = Timetable.new(steps)
  expect trips_by(plan_with(steps, placement.place(timetable.with_leeway())), source)
    == trips_by(plan_with(steps, placement.place(timetable)), source)
}

test "a value is sent once, and not at all where it's known not to be needed" {
  expect times_body_is_sent(`audit(body) log("") audit(body) respond 200, body`) == [1, 1, 1]
  expect times_body_is_sent(`audit(path) if path == "/hot" { audit(body) } respond 200, ""`)
    == [1, 0, 0]
  expect times_body_is_sent(`if pages[path] == nil { log("") audit(body) } respond 200, ""`)
    == [0, 0, 1]
}

test "the origin holds back a page that the edge won't use" {
  runs = runs_of(
    program_with(`let page = pages[path] if length(page) > 99 { log(page) } respond 200, ""`)
  )
  expect not runs[0].deliveries[1].message.values.any(((_, value)) => value is :text(_))
}

test "a calculation waits for the stage that needs it, so its arguments can too" {
  expect times_body_is_sent(`if pages[path] == nil { log("") audit(body ++ body) } respond 200, ""`)
    == [0, 0, 1]
}

// This knows nothing of how calculations are placed. It only weighs the messages.
test "a large value stays where it is if a small result will do, whatever branches come between" {
  set_time_limit(120s)
  for seed in 0..2000 {
    program = shrinking_handler(seed)
    runs = runs_of(program)
    expect (seed, runs.all(run => run.bytes_to(:origin) + run.bytes_to(:edge) < 1000))
      == (seed, true)
    expect trips_of(resized(program, " ~1")) == runs.map(run => run.round_trips())
  }
}

test "a loop doesn't send a large value to the origin to test it against a miss" {
  handler = `
    for id in split(path ++ ",/cold", ",") max 5 {
      if contains(body, cache[id] ?? pages[id]) { log(id) }
    }
    respond 200, ""
    `
  expect times_body_is_sent(handler) == [0, 0, 0]
  expect page_trips(handler) == [1, 2, 2]
}

test "a calculation doesn't run ahead of a central-only condition, or if it's marked" {
  start = `if pages[path] != nil { `
  expect times_body_is_sent(start + `audit(hash(body)) } respond 200, ""`) == [0, 0, 0]
  rest = each(
    `if keys[path] == nil { audit(hash(body)) }`,
    `origin let x = hash(body) audit(x)`,
    `audit(release(sign(keys[path], body)))`,
  )
  expect times_body_is_sent(start + rest + ` } respond 200, ""`) == [1, 1, 1]
}

test "a calculation isn't put under a central-only left side for a replace beside it" {
  condition = each(
    `keys[path] != nil and length(replace(path, "o", path)) < length(body)`,
    `keys[path] == nil or (contains(body, "x") and contains(replace(path, "o", path), "x"))`,
    `(keys[path] ?? replace(path, "o", hash(body))) == ""`,
  )
  expect times_body_is_sent(`if ` + condition + ` { audit("") } respond 200, ""`) == [0, 0, 0]
}

test "a calculation that runs ahead of a check is only done for the passes that are made" {
  runs = runs_of(program_with(`
    if pages[path] == nil { respond 404, "" }
    for id in split(path, "o") max 200 { audit(sign(id, body)) }
    respond 200, ""
    `))
  texts = runs[0].deliveries[0].message.values.filter(((_, value)) => value is :text(_))
  expect texts.map(((_, value)) => value.literal().size - 2).sorted() == [4, 64, 64]
}

// Each of these would need terabytes.
test "a value that keeps doubling is only worked out where the handler does that" {
  set_time_limit(120s)
  handler = each(
    `var x = body if pages[path] == "" { DOUBLINGS audit(hash(x)) }`,
    `var x = body if pages[path] == "" { DOUBLINGS if length(x) > 9 { audit("") } }`,
    `var x ~100kb = body for id in split(pages[path], ",") max 45 { x = x ++ x audit(hash(x)) }`,
    `
      var x ~100kb = body
      for id in split(pages[path], ",") max 45 {
        let y ~100kb = lower(x)
        x = y ++ y
        audit(hash(x))
      }
      `,
  )
  expect page_trips(handler.replace("DOUBLINGS", "x = x ++ x ".repeat(45)) + ` respond 200, ""`)
    == [1, 1, 1]
}

test "skipping a replace doesn't keep a marked calculation out of the branch that uses it" {
  start = `let page = pages[path] edge let x = hash(page ?? replace(page, "o", path))`
  expect page_trips(start + ` if body == "" { audit(x) } audit("") respond 200, ""`) == [1, 1, 1]
  expect page_trips(`
    audit("")
    log("")
    origin let x = hash(cache[path] ?? replace(body, "o", path))
    if path == "/cold" { log(x) }
    respond 200, ""
    `)
    == [1, 2, 1]
}

test "skipping a replace doesn't make a marked calculation wait, if that would take a trip" {
  expect page_trips(`
    let token = release(sign(keys[path] ?? replace(body, "o", path), path))
    if cache[path] != nil { respond 200, token }
    respond 404, ""
    `)
    == [1, 1, 1]
}

test "skipping a replace doesn't make its marked argument wait for the left side" {
  expect page_trips(`
    edge let name = upper(path)
    origin let x = after(path, "?") ?? replace(path, "o", name)
    if cache[path] == nil { respond 404, x }
    respond 200, ""
    `)
    == [0, 1, 1]
}

test "where a replace or a join has to wait, no trip is needless and sizes change none" {
  set_time_limit(120s)
  var unneeded = 0
  for seed in 0..1000 {
    program = replacing_handler(seed).replace("page = pages[path]", "page = cache[path]")
    unneeded += expect_no_needless_trip(program)
    for handler in [program, replacing_handler(seed)] {
      expect trips_of(resized(handler, " ~1")) == trips_of(handler)
    }
  }

  expect unneeded > 300
}

test "a check's own condition stays where it was, if moving it would save nothing" {
  runs = runs_of(program_with(`
    if pages[path] == nil { respond 404, "" }
    if path == "/hot" { respond 200, pages["/cold"] }
    respond 200, ""
    `))
  expect runs[0].deliveries[0].message.values == [(0, :text("/hot"))]
}

test "sizes don't decide whether the edge can stand in for a stage" {
  program = program_with(`
    let wanted ~500 = upper(body)
    audit(wanted)
    if (cache[path] ?? pages[path]) == wanted { audit("") }
    respond 200, ""
    `)
  expect trips_of(program.replace("~100kb", each("~100kb", "~1"))) == [1, 2, 2]
}

test "sizes change no round trips in handlers whose stages the edge may stand in for" {
  set_time_limit(120s)
  for seed in 0..3000 {
    expect trips_of(sized_handler(seed, 2 * seed)) == trips_of(sized_handler(seed, 2 * seed + 1))
  }
}

// ## Loops

// No placement could take fewer. So passes that only use the origin share a trip, a pass that isn't
// made costs none, and a loop through a cache takes at most one for each miss.
test "with a loop and no marks, each run of effects at the origin is one trip" {
  set_time_limit(120s)
  for seed in 0..2000 {
    program = looping_handler(seed)
    for run in runs_of(program) {
      is_far = run.effects.map(
        effect => effect.target == :read("pages") or effect.target == :call("audit")
      )
      expect (program, run.round_trips())
        == (program, is_far.chunks_by(flag => flag).count(chunk => chunk[0]))
    }
  }
}

test "a loop through a cache takes a trip for each miss, whatever its limit" {
  set_time_limit(120s)
  handler = `
    var page = ""
    let ids = split("/hot," ++ path ++ ",/hot," ++ path, ",")
    for id in ids max LIMIT { page = page ++ (cache[id] ?? pages[id]) }
    respond 200, page
    `
  expect page_trips(handler.replace("LIMIT", each("4", "5", "200"))) == [0, 2, 2]
}

test "a request whose loop ends at the origin doesn't go back to the edge for the other passes" {
  handler = `
    var hits = 0
    for id in ITEMS max 20 { if cache[id] != nil { hits = hits + 1 } audit(id) }
    if hits > 5 { respond 400, "" }
    audit("done")
    respond 200, ""
    `
  expect page_trips(handler.replace("ITEMS", `["a", "b"]`)) == [2, 2, 2]
  expect page_trips(handler.replace("ITEMS", `split(first(pages[path], 0), ",")`)) == [1, 1, 1]
}

test "a loop's marked calculations share the round trip of its effects" {
  expect page_trips(`
    var all = ""
    for id in ["a", "b"] max 5 {
      origin let digest = hash(id)
      all = all ++ digest
      if path != "/hot" { audit(id) }
    }
    log("")
    if path == "/none" { audit("") }
    respond 200, all
    `)
    == [1, 1, 2]
  expect page_trips(`
    if path == "/none" { audit("") }
    log("")
    for id in ["a", "b"] max 5 {
      if path != "/hot" { audit(id) }
      origin let digest = hash(id)
      if digest == body { break }
    }
    respond 200, ""
    `)
    == [1, 1, 2]
}

// This knows nothing of how a loop is run. It only looks at what the halves logged.
test "a loop logs each of its items in order, up to a break, or else none of them" {
  (limit, count, stop) = (each(1, 2, 7), each(0..10), each(0, 1, 6, 99))
  items = List<Text>.filled_by(count, at => "{at}")
  program = program_with("""
    for at, id in split(first(pages["/hot"], 0) ++ "{items.join(",")}", ",") max {limit} \{
      log(id)
      if at == {stop} \{ break }
    }
    respond 200, ""
    """)
  effects = runs_of(program)[0].effects
  logged = effects.filter(effect => effect.target == :call("log")).map(effect => effect.values[0])
  expect logged
    == items.first_items(if count > limit { 0 } else { stop + 1 }).map(id => Value.text(id))
  expect effects.last()?.values[0] == :int(if count > limit { 500 } else { 200 })
}
