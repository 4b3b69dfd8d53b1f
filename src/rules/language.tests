// What a handler's operators, lists and loops give when its halves are run.
import server/scenarios
import ../main { expect_mistake, expect_report, with_tool }
import ../runs { runs_of }
import ../samples { program_with }
import ../values { Value }

test "`and` and `or` count nil as false" with scenarios {
  handler = `
    edge store banned: bool { "bob": true, "cy": false }

    handler(is_member: bool, user: text ~20) {
      let is_banned = is_member and banned[user]
      let is_known = is_member or banned[user]
      if is_banned == false { respond 200, "welcome, known: " ++ is_known }
      respond 403, "banned"
    }

    request(is_member: true, user: "ann")
    request(is_member: true, user: "bob")
    request(is_member: false, user: "ann")
    request(user: "ann")
    request(user: "bob")
    request(user: "cy")
    `
  printed = `
    request 1 (is_member: true, user: "ann")
      banned["ann"]
      respond 200, "welcome, known: true"

    request 2 (is_member: true, user: "bob")
      banned["bob"]
      respond 403, "banned"

    request 3 (is_member: false, user: "ann")
      banned["ann"]
      respond 200, "welcome, known: false"

    request 4 (is_member: nil, user: "ann")
      banned["ann"]
      respond 200, "welcome, known: false"

    request 5 (is_member: nil, user: "bob")
      banned["bob"]
      respond 200, "welcome, known: true"

    request 6 (is_member: nil, user: "cy")
      banned["cy"]
      respond 200, "welcome, known: false"

    request  round trips  bytes to origin  bytes to edge  response
    1                  0                0              0  200 "welcome, known: true"
    2                  0                0              0  403 "banned"
    3                  0                0              0  200 "welcome, known: false"
    4                  0                0              0  200 "welcome, known: false"
    5                  0                0              0  200 "welcome, known: true"
    6                  0                0              0  200 "welcome, known: false"
    total              0                0              0
    `
  with_tool(() => expect_report(handler, printed, options: "--trace"))
}

// ## Lists and loops

test "lists are stored, calculated and printed" with scenarios {
  handler = `
    edge store seen: list ~200 { "ann": ["x"] }
    edge action show(list)
    edge action log(text)

    handler(tags: list ~50) {
      show(split("a,,b,", ","))
      show(split("aaa", "aa"))
      show(split("", ","))
      show(split("ab", ""))
      let list = append(tags, nil)
      show(list)
      log(join(list, "-"))
      log(join(tags, ""))
      log(item(tags, 1))
      log(item(tags, -1))
      seen["ann"] = append(seen["ann"], item(tags, 0))
      let size = size(tags) ?? -1
      respond 200, size ++ " " ++ (tags == ["p", "q"])
    }

    request(tags: ["p", "q"])
    request(tags: [])
    request()
    `
  printed = `
    request 1 (tags: ["p", "q"])
      show(["a", "", "b", ""])
      show(["", "a"])
      show([])
      show(nil)
      show(["p", "q", nil])
      log(nil)
      log("pq")
      log("q")
      log(nil)
      seen["ann"]
      seen["ann"] = ["x", "p"]
      respond 200, "2 true"

    request 2 (tags: [])
      show(["a", "", "b", ""])
      show(["", "a"])
      show([])
      show(nil)
      show([nil])
      log(nil)
      log("")
      log(nil)
      log(nil)
      seen["ann"]
      seen["ann"] = ["x", "p", nil]
      respond 200, "0 false"

    request 3 (tags: nil)
      show(["a", "", "b", ""])
      show(["", "a"])
      show([])
      show(nil)
      show(nil)
      log(nil)
      log(nil)
      log(nil)
      log(nil)
      seen["ann"]
      seen["ann"] = ["x", "p", nil, nil]
      respond 200, "-1 false"

    request  round trips  bytes to origin  bytes to edge  response
    1                  0                0              0  200 "2 true"
    2                  0                0              0  200 "0 false"
    3                  0                0              0  200 "-1 false"
    total              0                0              0
    `
  with_tool(() => expect_report(handler, printed, options: "--trace"))
}

test "a break leaves the innermost loop, and a response ends them all" with scenarios {
  handler = `
    edge store rows: list { "1": ["a b", "c stop d", nil, "e"], "2": ["a end b", "c"], "3": ["a b c d", "e"] }
    edge action log(text)

    handler(key: text) {
      var lines = rows[key]
      for at, line in lines max 4 {
        lines = append(lines, "more")
        for word in split(line, " ") max 3 {
          if word == "stop" { break }
          if word == "end" { respond 410, "ended in row " ++ at }
          log(at ++ ":" ++ word)
        } else {
          log("row " ++ at ++ " is too long")
        }
      }
      respond 200, size(lines) ++ " rows"
    }

    request(key: "1")
    request(key: "2")
    request(key: "3")
    `
  printed = `
    request 1 (key: "1")
      rows["1"]
      log("0:a")
      log("0:b")
      log("1:c")
      log("3:e")
      respond 200, "8 rows"

    request 2 (key: "2")
      rows["2"]
      log("0:a")
      respond 410, "ended in row 0"

    request 3 (key: "3")
      rows["3"]
      log("row 0 is too long")
      log("1:e")
      respond 200, "4 rows"

    request  round trips  bytes to origin  bytes to edge  response
    1                  0                0              0  200 "8 rows"
    2                  0                0              0  410 "ended in row 0"
    3                  0                0              0  200 "4 rows"
    total              0                0              0
    `
  with_tool(() => expect_report(handler, printed, options: "--trace"))
}

// This knows nothing of how a loop is run. It only looks at what the halves logged.
test "a loop logs each of its items in order, up to a break, or else none of them" {
  (limit, count, stop) = (each(1, 2, 7), each(0..10), each(0, 1, 6, 99))
  items = List<Text>.filled_by(count, at => "{at}")
  program = program_with("""
    for at, id in split(first(pages["/hot"], 0) ++ "{items.join(",")}", ",") max {limit} \{
      log(id)
      if at == {stop} \{ break }
    }
    respond 200, ""
    """)
  effects = runs_of(program)[0].effects
  logged = effects.filter(effect => effect.target == :call("log")).map(effect => effect.values[0])
  expect logged
    == items.first_items(if count > limit { 0 } else { stop + 1 }).map(id => Value.text(id))
  expect effects.last()?.values[0] == :int(if count > limit { 500 } else { 200 })
}

test "nested loops whose limits multiply to over 200 are refused" with scenarios {
  handler = `
    edge action log(text)

    handler(rows: list) {
      for row in rows max 67 {
        for word in split(row, " ") max 3 { log(word) }
      }
      respond 204, ""
    }
    `
  with_tool(() => {
    expect_mistake(handler, "5:5: the limits of nested loops can multiply to at most 200")
  })
}
