import ./parser
import ./random_programs { Shape, random_program }
import ./runs {
  expect_no_needless_trip, page_trips, runs_of, times_body_is_sent, trips_by, trips_of,
}
import ./samples { looping_handler, meeting_branches, replacing_handler, resized, sized_handler }

test "no message is sent after the response" {
  set_time_limit(120s)
  for run in runs_of(random_program(each(0..1000), Shape { has_lists: each(false, true) })) {
    expect run.deliveries.all(delivery => delivery.effects_before < run.effects.size)
  }
}

// Sizes choose between these two plans, so this tries the second even where it would lose.
test "leeway for calculations changes no request's round trips" {
  set_time_limit(120s)
  seed = each(0..600)
  source = parser.parse(match each(0..5) {
    0 => random_program(seed, Shape { has_lists: seed % 2 == 0 })
    1 => meeting_branches(seed)
    2 => looping_handler(seed)
    3 => replacing_handler(seed)
    else => sized_handler(seed, seed)
  })

  steps = steps_for(source)
  timetable = Timetable.new(steps)
  expect trips_by(plan_with(steps, placement.place(timetable.with_leeway())), source)
    == trips_by(plan_with(steps, placement.place(timetable)), source)
}

test "a calculation isn't put under a central-only left side for a replace beside it" {
  condition = each(
    `keys[path] != nil and length(replace(path, "o", path)) < length(body)`,
    `keys[path] == nil or (contains(body, "x") and contains(replace(path, "o", path), "x"))`,
    `(keys[path] ?? replace(path, "o", hash(body))) == ""`,
  )
  expect times_body_is_sent(`if ` + condition + ` { audit("") } respond 200, ""`) == [0, 0, 0]
}

test "skipping a replace doesn't keep a marked calculation out of the branch that uses it" {
  start = `let page = pages[path] edge let x = hash(page ?? replace(page, "o", path))`
  expect page_trips(start + ` if body == "" { audit(x) } audit("") respond 200, ""`) == [1, 1, 1]
  expect page_trips(`
    audit("")
    log("")
    origin let x = hash(cache[path] ?? replace(body, "o", path))
    if path == "/cold" { log(x) }
    respond 200, ""
    `)
    == [1, 2, 1]
}

test "skipping a replace doesn't make a marked calculation wait, if that would take a trip" {
  expect page_trips(`
    let token = release(sign(keys[path] ?? replace(body, "o", path), path))
    if cache[path] != nil { respond 200, token }
    respond 404, ""
    `)
    == [1, 1, 1]
}

test "skipping a replace doesn't make its marked argument wait for the left side" {
  expect page_trips(`
    edge let name = upper(path)
    origin let x = after(path, "?") ?? replace(path, "o", name)
    if cache[path] == nil { respond 404, x }
    respond 200, ""
    `)
    == [0, 1, 1]
}

test "where a replace or a join has to wait, no trip is needless and sizes change none" {
  set_time_limit(120s)
  var unneeded = 0
  for seed in 0..1000 {
    program = replacing_handler(seed).replace("page = pages[path]", "page = cache[path]")
    unneeded += expect_no_needless_trip(program)
    for handler in [program, replacing_handler(seed)] {
      expect trips_of(resized(handler, " ~1")) == trips_of(handler)
    }
  }

  expect unneeded > 300
}
