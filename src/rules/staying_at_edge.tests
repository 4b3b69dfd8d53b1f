// A request that needs nothing from the origin makes no round trip.
import random
import server/scenarios
import ../main { expect_report, with_tool }
import ../random_programs { Shape, random_program }
import ../runs { expect_no_needless_trip, page_trips, runs_of, trips_of }
import ../samples { meeting_branches, program_with }

const health = `
  handler(path: text ~20) {
    central let key = "hush"
    if path == "/token" { respond 200, release(sign(key, "token")) }
    if path == "/health" { respond 200, "ok" }
    respond 200, release(sign(key, path))
  }
  `

const missing = `
  edge store cache: text ~2kb { "/a": "hit" }
  origin store pages: text ~2kb { "/b": "page" }
  origin action audit(text)
  edge action log(text)
  handler(path: text ~20) {
    let page = cache[path] ?? pages[path]
    if page == nil {
      audit(path)
      respond 404, "no such page"
    }
    log(path)
    cache[path] = page
    respond 200, page
  }
  `

const fallbacks = `
  edge store cache: text ~2kb { "/a": "hit" }
  origin store pages: text ~2kb { "/b": "page" }
  origin store archive: text ~2kb { "/c": "old" }
  handler(path: text ~20) {
    var page = cache[path]
    if page == nil { page = pages[path] }
    if page == nil { page = archive[path] }
    respond 200, page
  }
  `

const admin = `
  edge store assets: text ~5kb { "/logo": "a logo" }
  origin store sessions: text ~20 { "s1": "ann" }
  origin action audit(text)
  handler(path: text ~20, token: text ~40) {
    if starts_with(path, "/admin") and sessions[token] == nil {
      audit("refused: " ++ path)
      respond 403, "sign in"
    }
    respond 200, assets[path]
  }
  `

const marked = `
  origin action audit(text)
  handler(path: text ~20, token: text ~40) {
    origin let id = hash(token)
    if path == "/buy" { audit("buy " ++ id) }
    if path == "/sell" { audit("sell " ++ id) }
    respond 200, "done"
  }
  `

test "a request only goes to the origin if it has something to do there" {
  expect page_trips(`respond 200, path`) == [0, 0, 0]
  expect page_trips(`respond 200, hash(cache[path] ?? pages[path])`) == [0, 1, 1]
  expect page_trips(`let big = body ++ body if cache[path] == nil { audit(big) } respond 200, ""`)
    == [0, 1, 1]
  expect page_trips(
    `if path == "/hot" { audit("") } else if path == "/cold" { audit("") } respond 200, ""`
  ) == [1, 1, 0]
}

test "a hit stays at the edge, though there's a second fallback" {
  expect page_trips(`respond 200, cache[path] ?? pages[path] ?? pages["/cold"]`) == [0, 1, 1]
}

test "where branches meet, only a miss goes to the origin, and it goes once" {
  mark = each("", "edge ")
  rest = `let x = hash(body) if (cache[path] ?? pages[path]) == nil { audit(x) } respond 200, ""`
  expect page_trips(mark + rest) == [0, 1, 1]
}

test "a chain of `and`, `or` or `??` goes to the origin just for the reads that it gets to" {
  set_time_limit(120s)
  operator = each("and", "or", "??")
  chain = List<Text>.filled_by(each(2..=4), _ => {
    link = each("cache[path]", "pages[path]", "cache[body]", "pages[body]", "after(path, \"c\")")
    if operator == "??" { link } else { "{link} != nil" }
  })

  for run in runs_of(program_with("respond 200, \"\" ++ ({chain.join(" {operator} ")})")) {
    expect run.round_trips()
      == run.effects
        .chunks_by(effect => effect.target == :read("pages"))
        .count(chunk => chunk[0].target == :read("pages"))
  }
}

test "a request that has been answered doesn't fetch a key for the other routes" with scenarios {
  printed = `
    request 1 (path: "/health")
      respond 200, "ok"

    request  round trips  bytes to origin  bytes to edge  response
    1                  0                0              0  200 "ok"
    total              0                0              0
    `
  with_tool(() => expect_report(health + `request(path: "/health")`, printed, options: "--trace"))
}

test "a hit stays at the edge, though a missing page is audited" with scenarios {
  printed = `
    request 1 (path: "/a")
      cache["/a"]
      log("/a")
      cache["/a"] = "hit"
      respond 200, "hit"

    request  round trips  bytes to origin  bytes to edge  response
    1                  0                0              0  200 "hit"
    total              0                0              0
    `
  with_tool(() => expect_report(missing + `request(path: "/a")`, printed, options: "--trace"))
}

test "a hit stays at the edge, though two fallbacks follow it" with scenarios {
  printed = `
    request  round trips  bytes to origin  bytes to edge  response
    1                  0                0              0  200 "hit"
    total              0                0              0
    `
  with_tool(() => expect_report(fallbacks + `request(path: "/a")`, printed))
}

test "a public path stays at the edge, though a refusal is audited" with scenarios {
  requests = `request(path: "/logo") request(path: "/other", token: "s1")`
  printed = `
    request  round trips  bytes to origin  bytes to edge  response
    1                  0                0              0  200 "a logo"
    2                  0                0              0  200 nil
    total              0                0              0
    `
  with_tool(() => expect_report(admin + requests, printed))
}

test "passing the line that declares an origin's value isn't needing it" with scenarios {
  printed = `
    request  round trips  bytes to origin  bytes to edge  response
    1                  0                0              0  200 "done"
    total              0                0              0
    `
  with_tool(() => expect_report(marked + `request(path: "/look", token: "t")`, printed))
}

test "where other requests stay at the edge, one that needs the origin goes there once" {
  expect trips_of(missing + `request(path: "/b") request(path: "/c")`) == [1, 1]
  expect trips_of(fallbacks + `request(path: "/b") request(path: "/c") request(path: "/d")`)
    == [1, 1, 1]
  expect trips_of(admin + `request(path: "/admin") request(path: "/admin", token: "s1")`) == [1, 1]
  expect trips_of(marked + `request(path: "/buy") request(path: "/sell")`) == [1, 1]
  expect trips_of(health + `request(path: "/token") request(path: "/other")`) == [1, 1]
}

// ## Pages made of parts

// A page of 30 parts. The cache holds a letter for each, apart from those that are `missed`.
fn fragments(missed: [Int]) -> Text {
  var cached = "", body = ""
  for number, letter in "abcdefghijklmnopqrstuvwxyzabcd".char_list() {
    if not missed.has(number) { cached.add("\"{number}\": \"{letter}\", ") }
    body.add(
      `
        let part_N = cache["N"] ?? pages["N"]
        if part_N == nil { audit("N") }
        page = page ++ (part_N ?? "")
        `.replace("N", "{number}")
        + "\n"
    )
  }

  """
    edge store cache: text ~2kb \{ {cached} }
    origin store pages: text ~2kb
    origin action audit(text)
    handler() \{ var page = "" {body} respond 200, page }
    request()
    """
}

// The ways to fill in one part of a page, with what the origin does only if the cache lacks it.
const page_parts: [Str] = [
  `let V = cache[K] ?? pages[K] if V == nil { audit(K) }`,
  `let V = cache[K] ?? pages[K] if V == nil { audit(K) respond 404, K }`,
  `let V = cache[K] ?? pages[K] if length(V) < 3 { pages[K] = path }`,
  `var V = cache[K] if V == nil { V = pages[K] } if V == nil { V = pages["/cold"] }`,
  `let V = cache[K] if V == nil and pages[K] == nil { audit(K) }`,
]

test "a page of 30 parts that are all cached stays at the edge" with scenarios {
  printed = `
    request  round trips  bytes to origin  bytes to edge  response
    1                  0                0              0  200 "abcdefghijklmnopqrstuvwxyzabcd"
    total              0                0              0
    `
  with_tool(() => expect_report(fragments([]), printed))
}

test "a page of 30 parts takes one trip for each part that isn't cached" {
  missed = each<List<Int>>([0], [13], [29], [3, 4, 20])
  expect trips_of(fragments(missed)) == [missed.size]
}

test "however a page is made of parts, the cached ones cost no trip" {
  set_time_limit(120s)
  var rng = random.new(each(0..500)), body = `var page ~10kb = ""`
  if rng.chance(0.5) { body = `var page = ""` }
  for number in 0..2 + rng.below(6) {
    key = [`"/hot"`, `"/hot"`, `"/cold"`, "path"][rng.below(4)]
    part = page_parts[rng.below(page_parts.size)].replace("K", key)
    body.add("\n{part} page = page ++ (V ?? \"\")".replace("V", "part_{number}"))
  }

  for run in runs_of(program_with("{body}\nrespond 200, page")) {
    expect run.round_trips() == run.effects.count(effect => {
      effect.target == :read("cache") and effect.values != [:text("/hot")]
    })
  }
}

// ## Random handlers

test "a request makes no round trip unless the handler's text says that it needs the origin" {
  set_time_limit(120s)
  has_lists = each(false, true)
  var unneeded = 0
  for seed in 0..3000 {
    shape = Shape { statements: [5, 9, 14][seed % 3], is_mostly_near: true, has_lists }
    unneeded += expect_no_needless_trip(random_program(seed, shape))
  }

  expect unneeded > 5000
}

test "a request makes no needless round trip where branches keep meeting" {
  set_time_limit(120s)
  var unneeded = 0
  for seed in 0..3000 { unneeded += expect_no_needless_trip(meeting_branches(seed)) }
  expect unneeded > 2000
}
