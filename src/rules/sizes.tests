// Sizes never change a request's round trips, and an estimate is never a mistake.
import server/scenarios
import ../main { expect_report, with_tool }
import ../random_programs { Shape, random_program }
import ../runs { trips_of }
import ../samples { program_with, resized, sized_handler }

test "giving a variable a size adds no round trip" {
  handler = `
    origin store visits: int
    edge store guests: bool
    origin action audit(text)
    handler(user: text, is_staff: bool) {
      var role ~10 = "reader"
      visits[user] = 1
      if not is_staff {
        if guests[user] { role = "reader" }
      }
      if role == "reader" { audit(user) }
      respond 200, role
    }
    request(user: "ann", is_staff: true)
    `
  expect trips_of(handler.replace("~10", each("", "~10"))) == [1]
}

test "sizes change no trips when a calculation fits no stage that all its requests go through" {
  handler = `
    let is_hot = path == "/hot"
    let page = pages[path] ?? (body ?? cache[body])
    if is_hot { respond 200, "" }
    audit(body)
    log("")
    if page != path { audit("") }
    respond 200, ""
    `
  program = program_with(handler)
  changed = program
    .replace("~100kb", "~1")
    .replace("~40", "~64kb")
    .replace("cache: text ~5kb", "cache: text ~2kb")
  expect trips_of(program) == trips_of(changed)
}

test "sizes don't decide whether the edge can stand in for a stage" {
  program = program_with(`
    let wanted ~500 = upper(body)
    audit(wanted)
    if (cache[path] ?? pages[path]) == wanted { audit("") }
    respond 200, ""
    `)
  expect trips_of(program.replace("~100kb", each("~100kb", "~1"))) == [1, 2, 2]
}

test "a loop isn't refused because its estimate doubles with each pass" with scenarios {
  handler = `
    handler(ids: list) {
      var page = "<ul></ul>"
      for id in ids max 50 { page = before(page, "</ul>") ++ id ++ "</ul>" ++ after(page, "</ul>") }
      respond 200, page
    }

    request(ids: ["a", "b", "c"])
    request(ids: [])
    `
  printed = `
    request  round trips  bytes to origin  bytes to edge  response
    1                  0                0              0  200 "<ul>abc</ul>"
    2                  0                0              0  200 "<ul></ul>"
    total              0                0              0
    `
  with_tool(() => expect_report(handler, printed))
}

// ## Random handlers

test "sizes never change a request's round trips" {
  set_time_limit(120s)
  seed = each(0..1000)
  shape = Shape { has_lists: each(false, true) }
  changed = random_program(seed, Shape { ..shape, has_other_sizes: true })
  expect trips_of(random_program(seed, shape)) == trips_of(changed)
}

test "leaving sizes out or making them the largest changes no trips, and is no mistake" {
  set_time_limit(120s)
  program = random_program(each(0..300), Shape { has_lists: each(false, true) })
  expect trips_of(resized(program, each("", " ~{Size.largest()}"))) == trips_of(program)
}

test "sizes change no round trips in handlers whose stages the edge may stand in for" {
  set_time_limit(120s)
  for seed in 0..3000 {
    expect trips_of(sized_handler(seed, 2 * seed)) == trips_of(sized_handler(seed, 2 * seed + 1))
  }
}
