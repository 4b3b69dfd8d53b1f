// These tests run the real main on a simulated machine.
import server/scenarios { CommandResult, run_command, start_command, write_file }
import ./samples { article, cart_example, login, upload }

pub fn with_tool(scene: fn()) {
  scenarios.run(
    main,
    autostart: false,
    files: [("article", article), ("login", login), ("upload", upload)],
    scene,
  )
}

pub fn expect_report(handler: Str, printed: Str, options: Str = "") {
  expect run_command("- --only requests {options}".trim(), input: handler) == CommandResult {
    stdout: "{printed}\n\nEach had the same response and effects as the unsplit handler.\n",
  }
}

pub fn expect_mistake(handler: Str, message: Str) {
  expect run_command("-", input: handler) == CommandResult { exit_code: 1, stderr: "-:{message}\n" }
}

test "the command prints both halves, and then the requests" with scenarios {
  with_tool(() => {
    parts = ["edge", "origin", "requests"].map(part => run_command("article --only {part}").stdout)
    expect run_command("article") == CommandResult { stdout: parts.join("\n") }
    expect parts[0].starts_with("edge(path) ") and parts[1].starts_with("origin() ")
    expect parts[0].contains("page = \"<p>\"") and parts[1].contains("preview = first(article, 80)")
    expect parts[2] == `
      request  round trips  bytes to origin  bytes to edge  response
      1                  1               21             96  200 "<p>The moon pulls the sea toward it, and"...
      2                  0                0              0  200 "<p>The moon pulls the sea toward it, and"...
      3                  1               21              9  404 "no such article"
      total              2               42            105

      Each had the same response and effects as the unsplit handler.

      `
  })
}

test "a trace shows the effects and messages in order" with scenarios {
  with_tool(() => {
    output = run_command("login --only requests --trace").stdout
    expect output.contains(`
      request 2 (user: "bob", password: "123456")
        failures["bob"]
        == edge to origin, 30 bytes: password = "123456", name = "bob", test_1 = false
        digests["bob"]
        == origin to edge, 9 bytes: test_2 = true
        failures["bob"] = 1
        respond 401, "wrong name or password"
      `)
    expect output.contains(`alert_security("ann")`)
    expect not output.contains("f52fbd32") and not output.contains("a sample key")
  })
}

test "a handler may come from standard input, and needn't have requests" with scenarios {
  with_tool(() => {
    expect run_command("- --only requests", input: `handler() { respond 200, "" }`)
      == CommandResult { stdout: "There are no sample requests to run.\n" }
  })
}

test "a mistake exits with 1, and input that can't be read with 2" with scenarios {
  with_tool(() => {
    write_file("leak", login.replace(`"signed in: " ++ name`, "digest"))
    expect run_command("leak") == CommandResult {
      exit_code: 1,
      stderr: "leak:28:3: this runs at the edge, so it can't depend on a central-only value\n",
    }

    name = each("x", "absent.handler")
    expect run_command(name)
      == CommandResult { exit_code: 2, stderr: "edgesplit: \"{name}\": no such file or folder\n" }

    write_file("binary", [0xff])
    expect run_command("binary")
      == CommandResult { exit_code: 2, stderr: "edgesplit: binary isn't UTF-8\n" }
    expect run_command("article --only middle").exit_code == 2
  })
}

test "a byte-order mark isn't counted as a column" with scenarios {
  with_tool(() => {
    expect run_command("-", input: each("", "\u{feff}") + `handler() { x }`)
      == CommandResult { exit_code: 1, stderr: "-:1:15: expected `=`, `(` or `[`\n" }
  })
}

test "a program that has lost any one word is split or refused, with no panic" {
  words = each(article, cart_example, login, upload).split_text(" ")
  for lost in 0..words.size {
    source = parser.parse((words[..lost] + words[lost + 1..]).join(" ")) catch _ { continue }
    split = compiler.compile(source) catch _ { continue }
    expect report.run_samples(source, split).size == source.requests.size
  }
}

test "a reader that goes away ends the tool with 141" with scenarios {
  with_tool(() => {
    process = start_command("article")
    process.close_output()
    expect process.wait_for_exit(1m) == 141
  })
}

// ## Requests that need nothing from the origin

test "the handler in README.md has the round trips and the bytes that it gives" with scenarios {
  handler = `
    edge store cache: text ~100
    origin store articles: text ~50kb { "/tides": "The moon pulls the sea toward it." }
    edge action log(text)
    handler(path: text ~40) {
      let preview = cache[path] ?? first(articles[path], 14)
      if preview == nil {
        log("missing: " ++ path)
        respond 404, "no such article"
      }
      cache[path] = preview
      respond 200, "<p>" ++ preview ++ "</p>"
    }
    request(path: "/tides")
    request(path: "/tides")
    `
  printed = `
    request  round trips  bytes to origin  bytes to edge  response
    1                  1               21             23  200 "<p>The moon pulls</p>"
    2                  0                0              0  200 "<p>The moon pulls</p>"
    total              1               21             23
    `
  with_tool(() => expect_report(handler, printed))
}

// ## A `replace` or a `join` that could give far more than it's given

const shipping_letter =
  `"Dear {name}, your order has shipped, and should be with you in two days. "`
    + `"Thank you for shopping with us, {name}!"`

test "a replace waits for a size check at the origin, so its template travels" with scenarios {
  handler = `
    origin store limits: int { "ann": 10 }
    origin action record(text)

    handler(user: text, template: text ~50kb, name: text) {
      edge let letters = length(name)
      if letters > limits[user] { respond 413, "name too long" }
      record(hash(replace(template, "{name}", name)))
      respond 200, "ok"
    }

    request(user: "ann", template: LETTER, name: "Ann")
    request(user: "ann", template: LETTER, name: "Annnnnnnnnnnnnnnnnnn")
    `
  printed = `
    request  round trips  bytes to origin  bytes to edge  response
    1                  1              146              9  200 "ok"
    2                  1              163              9  413 "name too long"
    total              2              309             18
    `
  with_tool(() => expect_report(handler.replace("LETTER", shipping_letter), printed))
}

test "a replace waits for a size check at the edge, so its page travels" with scenarios {
  handler = `
    origin store pages: text ~50kb { "/a": LETTER }
    edge store limits: int { "ann": 10 }

    handler(user: text, path: text, name: text) {
      let page = pages[path]
      if length(name) > limits[user] { respond 413, "name too long" }
      respond 200, first(replace(page, "{name}", name), 8)
    }

    request(user: "ann", path: "/a", name: "Ann")
    request(user: "ann", path: "/a", name: "Annnnnnnnnnnnnnnnnnn")
    `
  printed = `
    request  round trips  bytes to origin  bytes to edge  response
    1                  1               11            122  200 "Dear Ann"
    2                  1               11            122  413 "name too long"
    total              2               22            244
    `
  with_tool(() => expect_report(handler.replace("LETTER", shipping_letter), printed))
}

test "a join waits for its if, unless its separator is a literal" with scenarios {
  handler = `
    origin store members: bool { "ann": true }
    origin action record(text)

    handler(user: text, rows: list ~50kb, glue: text) {
      if members[user] { record(hash(join(rows, glue))) }
      respond 200, "ok"
    }

    request(user: "ann", rows: ["a", "b", "c"], glue: ", ")
    request(user: "bob", rows: ["a", "b", "c"], glue: ", ")
    `
  printed = `
    request  round trips  bytes to origin  bytes to edge  response
    1                  1               32              3  200 "ok"
    2                  1               32              3  200 "ok"
    total              2               64              6
    `
  with_tool(() => expect_report(handler, printed))
}

test "a replace waits for the left side of an `and`" with scenarios {
  handler = `
    origin store members: bool { "ann": true }
    origin action record(text)

    handler(user: text, template: text ~50kb, name: text) {
      if members[user] and contains(replace(template, "{name}", name), "Dear Ann") { record(user) }
      respond 200, "ok"
    }

    request(user: "ann", template: LETTER, name: "Ann")
    request(user: "bob", template: LETTER, name: "Bob")
    `
  printed = `
    request  round trips  bytes to origin  bytes to edge  response
    1                  1              140              3  200 "ok"
    2                  1              140              3  200 "ok"
    total              2              280              6
    `
  with_tool(() => expect_report(handler.replace("LETTER", shipping_letter), printed))
}

test "a replace or a join with a literal, or above the check, runs beside its large input"
    with scenarios {
  handler = `
    origin store members: bool { "ann": true }
    origin action record(text)

    handler(user: text, template: text ~50kb, part: text, name: text) {
      LINES
      respond 200, "ok"
    }

    request(user: "ann", template: LETTER, part: "{name}", name: "Ann")
    `.replace("LETTER", shipping_letter)
  with_literals = `
    if members[user] { record(hash(join(split(replace(template, part, "you"), " "), "+"))) }
    `
  above_check = `
    let letter = replace(template, "{name}", name)
    if not members[user] { respond 403, "no" }
    record(hash(letter))
    `
  with_tool(() => {
    expect_report(handler.replace("LINES", with_literals), `
      request  round trips  bytes to origin  bytes to edge  response
      1                  1               83              3  200 "ok"
      total              1               83              3
      `)
    expect_report(handler.replace("LINES", above_check), `
      request  round trips  bytes to origin  bytes to edge  response
      1                  1               83              9  200 "ok"
      total              1               83              9
      `)
  })
}

// ## The halves, and where values go

test "both halves of a handler with no requests are printed" with scenarios {
  handler = `
    origin store articles: text ~50kb

    handler(path: text ~40) {
      let preview = first(articles[path], 14)
      respond 200, "<p>" ++ preview ++ "</p>"
    }
    `
  printed = `
    edge(path) {
      stage 0 {
        send(path)  # ~40 bytes
        hand_over(1)
      }
      stage 2 {
        # From stage 1: preview
        respond 200, "<p>" ++ preview ++ "</p>"
      }
    }

    origin() {
      stage 1 {
        # From stage 0: path
        articles_1 = articles[path]
        preview = first(articles_1, 14)
        send(preview)  # ~14 bytes
        hand_over(2)
      }
    }

    There are no sample requests to run.

    `
  with_tool(() => {
    expect run_command("-", input: handler) == CommandResult { stdout: printed }
  })
}

test "a join waits for its if, though its separator is a variable that holds a literal"
    with scenarios {
  handler = `
    origin store members: bool { "ann": true }
    origin action record(text)

    handler(user: text, rows: list ~50kb) {
      let glue = ", "
      if members[user] { record(hash(join(rows, glue))) }
      respond 200, "ok"
    }

    request(user: "ann", rows: ["a", "b", "c"])
    `
  printed = `
    request 1 (user: "ann", rows: ["a", "b", "c"])
      == edge to origin, 24 bytes: user = "ann", rows = ["a", "b", "c"]
      members["ann"]
      record("47a28732d68d18b819f3d2088e11a4b5f5b55d6bc3f0ee0cb6fcc651f1158753")
      == origin to edge, 3 bytes: no values
      respond 200, "ok"

    request  round trips  bytes to origin  bytes to edge  response
    1                  1               24              3  200 "ok"
    total              1               24              3
    `
  with_tool(() => expect_report(handler, printed, options: "--trace"))
}

test "a body is measured at the edge, beside a replace that a central-only left side may skip"
    with scenarios {
  handler = `
    central store keys: text { "ann": "k" }
    origin action record(text)

    handler(user: text ~20, greeting: text ~20, body: text ~2mb) {
      if keys[user] != nil and length(replace(greeting, "{name}", user)) < length(body) { record(user) }
      respond 200, "ok"
    }

    request(user: "ann", greeting: "Hi {name}", body: "Imagine that this is a few megabytes.")
    request(user: "bob", greeting: "Hi {name}", body: "Imagine that this is a few megabytes.")
    `
  printed = `
    request  round trips  bytes to origin  bytes to edge  response
    1                  1               34              3  200 "ok"
    2                  1               34              3  200 "ok"
    total              2               68              6
    `
  with_tool(() => expect_report(handler, printed))
}

test "each pass of a loop is printed inside the one before" with scenarios {
  handler = `
    origin action record(text)

    handler(ids: list ~40) {
      for id in ids max 2 { record(id) }
      respond 200, "ok"
    }
    `
  printed = `
    origin() {
      stage 1 {
        # From stage 0: ids, too_many, more, more_1
        if not too_many and more {
          id = item(ids, 0)
          record(id)
          if more_1 {
            id_1 = item(ids, 1)
            record(id_1)
          }
        }
        hand_over(2)
      }
    }

    `
  with_tool(() => {
    expect run_command("- --only origin", input: handler) == CommandResult { stdout: printed }
  })
}

test "the edge's half shows the stage that it does by itself for a hit" with scenarios {
  handler = `
    edge store cache: text ~2kb
    origin store pages: text ~2kb
    origin action audit(text)

    handler(path: text ~20) {
      let page = cache[path] ?? pages[path]
      if page == nil { audit(path) }
      respond 200, page
    }
    `
  printed = `
    edge(path) {
      stage 0 {
        cache_1 = cache[path]
        test_1 = cache_1 == nil
        # The edge does stage 1 itself, unless the request needs the origin there.
        is_alone = true
        if test_1 {
          is_alone = false
        }
        if is_alone {
          if not test_1 {
            page = cache_1
          }
          test_2 = page == nil
          if test_2 {
            is_alone = false
          }
        }
        if not is_alone {
          send(path)  # ~20 bytes
          send(test_1)  # ~1 byte
          if not test_1 {
            send(cache_1)  # ~2,000 bytes
          }
          hand_over(1)
        }
      }
      stage 2 {
        # From stage 1: page
        respond 200, page
      }
    }

    `
  with_tool(() => {
    expect run_command("- --only edge", input: handler) == CommandResult { stdout: printed }
  })
}
