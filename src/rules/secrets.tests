// A central-only value never reaches the edge, and tells it nothing unless it's released.
import server/scenarios
import ../machine { Message }
import ../main { expect_mistake, with_tool }
import ../plan { site_of }
import ../random_programs { Shape, random_program, secret_prefix }
import ../runs { page_trips, runs_of }
import ../samples { program_with }

fn messages_to_edge(program: Str) -> List<Message> {
  runs_of(program)
    .flat_map(run => run.deliveries.map(delivery => delivery.message))
    .filter(message => site_of(message.stage) == :edge)
}

// A released mask could show one at the end of a longer text, as README.md says, but none here
// does.
test "a random handler is split, does the same, and sends the edge no central-only text" {
  set_time_limit(120s)
  for message in messages_to_edge(random_program(each(0..600), Shape {
    statements: each(5, 14, 60),
    has_lists: each(false, true),
  })) {
    for (_, value) in message.values { expect not value.literal().contains(secret_prefix[..1]) }
  }
}

test "with nothing released, the edge gets the same messages whatever the central stores hold" {
  set_time_limit(120s)
  seed = each(0..600)
  shape = Shape { has_releases: false, has_lists: each(false, true) }
  program = random_program(seed, shape)
  changed = random_program(seed, Shape { ..shape, has_other_secrets: true })
  expect changed != program
  expect messages_to_edge(program) == messages_to_edge(changed)
}

test "a handler that may leak is refused, or else tells the edge nothing" {
  set_time_limit(120s)
  shape = Shape { has_releases: false, has_leaks: true, has_lists: each(false, true) }
  var refusals = 0
  for seed in 0..1000 {
    messages = messages_to_edge(random_program(seed, shape)) catch mistake {
      expect mistake.message.contains("central-only")
      refusals += 1
      continue
    }

    changed = random_program(seed, Shape { ..shape, has_other_secrets: true })
    expect messages == messages_to_edge(changed)
  }

  expect 100 < refusals < 900
}

test "a release on a side that's skipped tells the edge nothing, and takes no trip" {
  condition = each(`path == "" and`, `path != "" or`, `(path == "") ??`)
  program = program_with(
    `
      let key = keys["/hot"]
      let is_right = CONDITION release(starts_with(key, "sec"))
      respond 200, is_right ++ ""
      `.replace("CONDITION", condition)
  )
  expect messages_to_edge(program) == messages_to_edge(program.replace("secret", "other"))
  expect page_trips(`central let key = "hush" respond 200, cache[path] ?? release(sign(key, path))`)
    == [0, 1, 1]
}

// ## Central-only lists

test "the edge gets the same messages however long a central-only list is" {
  program = `
    central store keys: list { "k": ITEMS }
    origin store pages: text origin action audit(text) edge action log(text)
    handler(key: text) {
      log("before")
      for known in keys["k"] max 3 { audit(pages[known]) if known == key { break } } else { audit(key) }
      log("after")
      respond 200, pages[key]
    }
    request(key: "b")
    `
  items = each("nil", `["a"]`, `["b", "c"]`, `["a", nil, "c"]`, `["a", "b", "c", "d"]`)
  [one, other] = [items, "[]"].map(list => {
    runs_of(program.replace("ITEMS", list))[0].deliveries
      .map(delivery => (delivery.message, delivery.size))
  }) else panic("there are two")

  expect one == other
}

test "the edge can't count a central-only list's items" with scenarios {
  handler = `
    central store keys: list { "api": ["new key", "old key"] }
    origin action alert(text)
    edge action log(text)

    handler() {
      for known in keys["api"] max 4 { log("one more") } else { alert("too many keys") }
      respond 200, "ok"
    }
    `
  with_tool(() => {
    expect_mistake(
      handler,
      "6:36: this runs at the edge, so it can't depend on a central-only value",
    )
  })
}

test "the edge can't see which pass had a central-only break" with scenarios {
  handler = `
    central store pins: text { "ann": "1234" }
    edge action log(text)

    handler(guesses: list) {
      for guess in guesses max 3 {
        log(guess)
        if pins["ann"] == guess { break }
      }
      respond 200, "ok"
    }
    `
  with_tool(() => {
    expect_mistake(
      handler,
      "6:5: this runs at the edge, so it can't depend on a central-only value",
    )
  })
}
