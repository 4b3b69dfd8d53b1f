import ./parser
import ./random_programs { Shape, random_program }
import ./runs {
  expect_no_needless_trip, page_trips, runs_of, times_body_is_sent, trips_by, trips_of,
}
import ./samples {
  looping_handler, meeting_branches, program_with, replacing_handler, resized, shrinking_handler,
  sized_handler,
}

test "no message is sent after the response" {
  set_time_limit(120s)
  for run in runs_of(random_program(each(0..1000), Shape { has_lists: each(false, true) })) {
    expect run.deliveries.all(delivery => delivery.effects_before < run.effects.size)
  }
}

test "sizes never change a request's round trips" {
  set_time_limit(120s)
  seed = each(0..1000)
  shape = Shape { has_lists: each(false, true) }
  changed = random_program(seed, Shape { ..shape, has_other_sizes: true })
  expect trips_of(random_program(seed, shape)) == trips_of(changed)
}

test "leaving sizes out or making them the largest changes no trips, and is no mistake" {
  set_time_limit(120s)
  program = random_program(each(0..300), Shape { has_lists: each(false, true) })
  expect trips_of(resized(program, each("", " ~{Size.largest()}"))) == trips_of(program)
}

test "sizes change no trips when a calculation fits no stage that all its requests go through" {
  handler = `
    let is_hot = path == "/hot"
    let page = pages[path] ?? (body ?? cache[body])
    if is_hot { respond 200, "" }
    audit(body)
    log("")
    if page != path { audit("") }
    respond 200, ""
    `
  program = program_with(handler)
  changed = program
    .replace("~100kb", "~1")
    .replace("~40", "~64kb")
    .replace("cache: text ~5kb", "cache: text ~2kb")
  expect trips_of(program) == trips_of(changed)
}

// Sizes choose between these two plans, so this tries the second even where it would lose.
test "leeway for calculations changes no request's round trips" {
  set_time_limit(120s)
  seed = each(0..600)
  source = parser.parse(match each(0..5) {
    0 => random_program(seed, Shape { has_lists: seed % 2 == 0 })
    1 => meeting_branches(seed)
    2 => looping_handler(seed)
    3 => replacing_handler(seed)
    else => sized_handler(seed, seed)
  })

  steps = steps_for(source)
  timetable = Timetable.new(steps)
  expect trips_by(plan_with(steps, placement.place(timetable.with_leeway())), source)
    == trips_by(plan_with(steps, placement.place(timetable)), source)
}

test "a value is sent once, and not at all where it's known not to be needed" {
  expect times_body_is_sent(`audit(body) log("") audit(body) respond 200, body`) == [1, 1, 1]
  expect times_body_is_sent(`audit(path) if path == "/hot" { audit(body) } respond 200, ""`)
    == [1, 0, 0]
  expect times_body_is_sent(`if pages[path] == nil { log("") audit(body) } respond 200, ""`)
    == [0, 0, 1]
}

test "the origin holds back a page that the edge won't use" {
  runs = runs_of(
    program_with(`let page = pages[path] if length(page) > 99 { log(page) } respond 200, ""`)
  )
  expect not runs[0].deliveries[1].message.values.any(((_, value)) => value is :text(_))
}

test "a calculation waits for the stage that needs it, so its arguments can too" {
  expect times_body_is_sent(`if pages[path] == nil { log("") audit(body ++ body) } respond 200, ""`)
    == [0, 0, 1]
}

// This knows nothing of how calculations are placed. It only weighs the messages.
test "a large value stays where it is if a small result will do, whatever branches come between" {
  set_time_limit(120s)
  for seed in 0..2000 {
    program = shrinking_handler(seed)
    runs = runs_of(program)
    expect (seed, runs.all(run => run.bytes_to(:origin) + run.bytes_to(:edge) < 1000))
      == (seed, true)
    expect trips_of(resized(program, " ~1")) == runs.map(run => run.round_trips())
  }
}

test "a loop doesn't send a large value to the origin to test it against a miss" {
  handler = `
    for id in split(path ++ ",/cold", ",") max 5 {
      if contains(body, cache[id] ?? pages[id]) { log(id) }
    }
    respond 200, ""
    `
  expect times_body_is_sent(handler) == [0, 0, 0]
  expect page_trips(handler) == [1, 2, 2]
}

test "a calculation doesn't run ahead of a central-only condition, or if it's marked" {
  start = `if pages[path] != nil { `
  expect times_body_is_sent(start + `audit(hash(body)) } respond 200, ""`) == [0, 0, 0]
  rest = each(
    `if keys[path] == nil { audit(hash(body)) }`,
    `origin let x = hash(body) audit(x)`,
    `audit(release(sign(keys[path], body)))`,
  )
  expect times_body_is_sent(start + rest + ` } respond 200, ""`) == [1, 1, 1]
}

test "a calculation isn't put under a central-only left side for a replace beside it" {
  condition = each(
    `keys[path] != nil and length(replace(path, "o", path)) < length(body)`,
    `keys[path] == nil or (contains(body, "x") and contains(replace(path, "o", path), "x"))`,
    `(keys[path] ?? replace(path, "o", hash(body))) == ""`,
  )
  expect times_body_is_sent(`if ` + condition + ` { audit("") } respond 200, ""`) == [0, 0, 0]
}

test "a calculation that runs ahead of a check is only done for the passes that are made" {
  runs = runs_of(program_with(`
    if pages[path] == nil { respond 404, "" }
    for id in split(path, "o") max 200 { audit(sign(id, body)) }
    respond 200, ""
    `))
  texts = runs[0].deliveries[0].message.values.filter(((_, value)) => value is :text(_))
  expect texts.map(((_, value)) => value.literal().size - 2).sorted() == [4, 64, 64]
}

// Each of these would need terabytes.
test "a value that keeps doubling is only worked out where the handler does that" {
  set_time_limit(120s)
  handler = each(
    `var x = body if pages[path] == "" { DOUBLINGS audit(hash(x)) }`,
    `var x = body if pages[path] == "" { DOUBLINGS if length(x) > 9 { audit("") } }`,
    `var x ~100kb = body for id in split(pages[path], ",") max 45 { x = x ++ x audit(hash(x)) }`,
    `
      var x ~100kb = body
      for id in split(pages[path], ",") max 45 {
        let y ~100kb = lower(x)
        x = y ++ y
        audit(hash(x))
      }
      `,
  )
  expect page_trips(handler.replace("DOUBLINGS", "x = x ++ x ".repeat(45)) + ` respond 200, ""`)
    == [1, 1, 1]
}

test "skipping a replace doesn't keep a marked calculation out of the branch that uses it" {
  start = `let page = pages[path] edge let x = hash(page ?? replace(page, "o", path))`
  expect page_trips(start + ` if body == "" { audit(x) } audit("") respond 200, ""`) == [1, 1, 1]
  expect page_trips(`
    audit("")
    log("")
    origin let x = hash(cache[path] ?? replace(body, "o", path))
    if path == "/cold" { log(x) }
    respond 200, ""
    `)
    == [1, 2, 1]
}

test "skipping a replace doesn't make a marked calculation wait, if that would take a trip" {
  expect page_trips(`
    let token = release(sign(keys[path] ?? replace(body, "o", path), path))
    if cache[path] != nil { respond 200, token }
    respond 404, ""
    `)
    == [1, 1, 1]
}

test "skipping a replace doesn't make its marked argument wait for the left side" {
  expect page_trips(`
    edge let name = upper(path)
    origin let x = after(path, "?") ?? replace(path, "o", name)
    if cache[path] == nil { respond 404, x }
    respond 200, ""
    `)
    == [0, 1, 1]
}

test "where a replace or a join has to wait, no trip is needless and sizes change none" {
  set_time_limit(120s)
  var unneeded = 0
  for seed in 0..1000 {
    program = replacing_handler(seed).replace("page = pages[path]", "page = cache[path]")
    unneeded += expect_no_needless_trip(program)
    for handler in [program, replacing_handler(seed)] {
      expect trips_of(resized(handler, " ~1")) == trips_of(handler)
    }
  }

  expect unneeded > 300
}

test "a check's own condition stays where it was, if moving it would save nothing" {
  runs = runs_of(program_with(`
    if pages[path] == nil { respond 404, "" }
    if path == "/hot" { respond 200, pages["/cold"] }
    respond 200, ""
    `))
  expect runs[0].deliveries[0].message.values == [(0, :text("/hot"))]
}

test "sizes don't decide whether the edge can stand in for a stage" {
  program = program_with(`
    let wanted ~500 = upper(body)
    audit(wanted)
    if (cache[path] ?? pages[path]) == wanted { audit("") }
    respond 200, ""
    `)
  expect trips_of(program.replace("~100kb", each("~100kb", "~1"))) == [1, 2, 2]
}

test "sizes change no round trips in handlers whose stages the edge may stand in for" {
  set_time_limit(120s)
  for seed in 0..3000 {
    expect trips_of(sized_handler(seed, 2 * seed)) == trips_of(sized_handler(seed, 2 * seed + 1))
  }
}
