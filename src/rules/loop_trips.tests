// A loop's passes share a round trip, and a pass that isn't made costs none.
import server/scenarios
import ../compiler
import ../main { expect_report, with_tool }
import ../parser
import ../report
import ../runs { page_trips, runs_of, trips_of }
import ../samples { cart_example, looping_handler }

const cart = `
  edge store cache: text ~2kb { "a": "Kettle", "b": "Mug" }
  origin store products: text ~2kb { "a": "Kettle", "b": "Mug", "c": "Pot", "d": "Tray" }

  handler(query: text ~60) {
    let ids = split(query, ",")
    var cached = []
    for id in ids max 20 { cached = append(cached, cache[id]) }

    var names = []
    for at, id in ids max 20 { names = append(names, item(cached, at) ?? products[id]) }

    for at, id in ids max 20 {
      if item(cached, at) == nil { cache[id] = item(names, at) }
    }
    respond 200, join(names, ", ")
  }

  request(query: "b,a,b")
  request(query: "")
  request()
  request(query: "c,c,c,c,c,c,c,c,c,c,c,c,c,c,c,c,c,c,c,c,c")
  `

const total = `
  origin store carts: list ~200 { "ann": ["a", "b", "a"], "bob": ["a", "gone", "b"] }
  origin store prices: int { "a": 49, "b": 7 }

  handler(user: text ~20) {
    if user == nil { respond 401, "sign in" }
    var total = 0
    for id in carts[user] max 20 {
      let price = prices[id]
      if price == nil { respond 409, "sold out: " ++ id }
      total = total + price
    }
    respond 200, "total: " ++ total
  }

  request()
  `

const keys = `
  central store keys: list ~200 { "api": ["new key", "old key"] }
  origin action alert(text)

  handler(path: text ~40, key: text ~40) {
    if path == "/" { respond 200, "home" }
    var is_known = false
    for known in keys["api"] max 4 {
      if known == key {
        is_known = true
        break
      }
    } else {
      alert("too many keys")
    }
    if release(is_known == true) { respond 200, "private" }
    respond 403, "no"
  }

  request(path: "/")
  `

// Each request's response and round trips, with this limit in place of the handler's own. None may
// send as much as 150 bytes either way.
fn outcomes(handler: Str, limit: Int, requests: Str) -> List<(Text, Int)> {
  declared = handler.cut_text("request(").0
  source = parser.parse(
    declared.replace("max 20", "max {limit}").replace("max 4", "max {limit}") + requests
  )
  report.run_samples(source, compiler.compile(source)).map(run => {
    expect run.bytes_to(:origin) < 150 and run.bytes_to(:edge) < 150
    response = run.effects.last() else panic("a handler responds")
    (response.values.map(value => value.literal()).join(" "), run.round_trips())
  })
}

test "a cart that's cached, empty or too long stays at the edge" with scenarios {
  printed = `
    request 1 (query: "b,a,b")
      cache["b"]
      cache["a"]
      cache["b"]
      respond 200, "Mug, Kettle, Mug"

    request 2 (query: "")
      respond 200, ""

    request 3 (query: nil)
      respond 200, ""

    request 4 (query: "c,c,c,c,c,c,c,c,c,c,c,c,c,c,c,c,c,c,c,c,c")
      respond 500, "too many items"

    request  round trips  bytes to origin  bytes to edge  response
    1                  0                0              0  200 "Mug, Kettle, Mug"
    2                  0                0              0  200 ""
    3                  0                0              0  200 ""
    4                  0                0              0  500 "too many items"
    total              0                0              0
    `
  with_tool(() => expect_report(cart, printed, options: "--trace"))
}

test "a request that's answered before a loop stays at the edge" with scenarios {
  printed = `
    request  round trips  bytes to origin  bytes to edge  response
    1                  0                0              0  401 "sign in"
    total              0                0              0
    `
  with_tool(() => expect_report(total, printed))
}

test "a request that's answered before a loop over central-only keys stays at the edge"
    with scenarios {
  printed = `
    request  round trips  bytes to origin  bytes to edge  response
    1                  0                0              0  200 "home"
    total              0                0              0
    `
  with_tool(() => expect_report(keys, printed))
}

test "a loop's reads share a round trip, and its limit costs no bytes" {
  set_time_limit(120s)
  limit = each(20, 200)
  expect outcomes(cart, limit, `request(query: "c,a,d") request(query: "c,a,d")`)
    == [(`200 "Pot, Kettle, Tray"`, 1), (`200 "Pot, Kettle, Tray"`, 0)]
  expect outcomes(total, limit, `request(user: "ann") request(user: "bob")`)
    == [(`200 "total: 105"`, 1), (`409 "sold out: gone"`, 1)]

  // Both halves then have to know whether any pass responded.
  saving = total.replace("respond 200", `if total > 0 { prices["last"] = total } respond 200`)
  expect outcomes(saving, limit, `request(user: "ann")`) == [(`200 "total: 105"`, 1)]
}

test "a request is checked against a list of central-only keys in one round trip" {
  set_time_limit(120s)
  requests = `request(path: "/x", key: "old key") request(path: "/x", key: "guess")`
  expect outcomes(keys, each(4, 200), requests) == [(`200 "private"`, 1), (`403 "no"`, 1)]
}

test "the example's three loops take one trip, where a single loop takes one for each miss" {
  expect trips_of(cart_example) == [0, 1, 0]

  (start, some(rest)) = cart_example.cut_text("var cached") else panic("it has that variable")
  single = `
    var names = []
    for id in ids max 20 {
      let name = cache[id] ?? products[id]
      cache[id] = name
      names = append(names, name)
    }
    respond
    `
  expect trips_of(start + single + (rest.cut_text("respond").1 else "")) == [0, 2, 0]
}

test "a loop through a cache takes a trip for each miss, whatever its limit" {
  set_time_limit(120s)
  handler = `
    var page = ""
    let ids = split("/hot," ++ path ++ ",/hot," ++ path, ",")
    for id in ids max LIMIT { page = page ++ (cache[id] ?? pages[id]) }
    respond 200, page
    `
  expect page_trips(handler.replace("LIMIT", each("4", "5", "200"))) == [0, 2, 2]
}

test "a request whose loop ends at the origin doesn't go back to the edge for the other passes" {
  handler = `
    var hits = 0
    for id in ITEMS max 20 { if cache[id] != nil { hits = hits + 1 } audit(id) }
    if hits > 5 { respond 400, "" }
    audit("done")
    respond 200, ""
    `
  expect page_trips(handler.replace("ITEMS", `["a", "b"]`)) == [2, 2, 2]
  expect page_trips(handler.replace("ITEMS", `split(first(pages[path], 0), ",")`)) == [1, 1, 1]
}

test "a loop's marked calculations share the round trip of its effects" {
  expect page_trips(`
    var all = ""
    for id in ["a", "b"] max 5 {
      origin let digest = hash(id)
      all = all ++ digest
      if path != "/hot" { audit(id) }
    }
    log("")
    if path == "/none" { audit("") }
    respond 200, all
    `)
    == [1, 1, 2]
  expect page_trips(`
    if path == "/none" { audit("") }
    log("")
    for id in ["a", "b"] max 5 {
      if path != "/hot" { audit(id) }
      origin let digest = hash(id)
      if digest == body { break }
    }
    respond 200, ""
    `)
    == [1, 1, 2]
}

// No placement could take fewer. So passes that only use the origin share a trip, a pass that isn't
// made costs none, and a loop through a cache takes at most one for each miss.
test "with a loop and no marks, each run of effects at the origin is one trip" {
  set_time_limit(120s)
  for seed in 0..2000 {
    program = looping_handler(seed)
    for run in runs_of(program) {
      is_far = run.effects.map(
        effect => effect.target == :read("pages") or effect.target == :call("audit")
      )
      expect (program, run.round_trips())
        == (program, is_far.chunks_by(flag => flag).count(chunk => chunk[0]))
    }
  }
}
