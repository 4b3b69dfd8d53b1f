// These tests run the real main on a simulated machine. They cover its options, its output and its
// exit codes. The tests in rules/ share the helpers here.
import server/scenarios { CommandResult, run_command, start_command, write_file }
import ./samples { article, login, upload }

pub fn with_tool(scene: fn()) {
  scenarios.run(
    main,
    autostart: false,
    files: [("article", article), ("login", login), ("upload", upload)],
    scene,
  )
}

pub fn expect_report(handler: Str, printed: Str, options: Str = "") {
  expect run_command("- --only requests {options}".trim(), input: handler) == CommandResult {
    stdout: "{printed}\n\nEach had the same response and effects as the unsplit handler.\n",
  }
}

pub fn expect_mistake(handler: Str, message: Str) {
  expect run_command("-", input: handler) == CommandResult { exit_code: 1, stderr: "-:{message}\n" }
}

test "the command prints both halves, and then the requests" with scenarios {
  with_tool(() => {
    parts = ["edge", "origin", "requests"].map(part => run_command("article --only {part}").stdout)
    expect run_command("article") == CommandResult { stdout: parts.join("\n") }
    expect parts[0].starts_with("edge(path) ") and parts[1].starts_with("origin() ")
    expect parts[0].contains("page = \"<p>\"") and parts[1].contains("preview = first(article, 80)")
    expect parts[2] == `
      request  round trips  bytes to origin  bytes to edge  response
      1                  1               21             96  200 "<p>The moon pulls the sea toward it, and"...
      2                  0                0              0  200 "<p>The moon pulls the sea toward it, and"...
      3                  1               21              9  404 "no such article"
      total              2               42            105

      Each had the same response and effects as the unsplit handler.

      `
  })
}

test "a trace shows the effects and messages in order" with scenarios {
  with_tool(() => {
    output = run_command("login --only requests --trace").stdout
    expect output.contains(`
      request 2 (user: "bob", password: "123456")
        failures["bob"]
        == edge to origin, 30 bytes: password = "123456", name = "bob", test_1 = false
        digests["bob"]
        == origin to edge, 9 bytes: test_2 = true
        failures["bob"] = 1
        respond 401, "wrong name or password"
      `)
    expect output.contains(`alert_security("ann")`)
    expect not output.contains("f52fbd32") and not output.contains("a sample key")
  })
}

test "a handler may come from standard input, and needn't have requests" with scenarios {
  with_tool(() => {
    expect run_command("- --only requests", input: `handler() { respond 200, "" }`)
      == CommandResult { stdout: "There are no sample requests to run.\n" }
  })
}

test "a mistake exits with 1, and input that can't be read with 2" with scenarios {
  with_tool(() => {
    write_file("leak", login.replace(`"signed in: " ++ name`, "digest"))
    expect run_command("leak") == CommandResult {
      exit_code: 1,
      stderr: "leak:28:3: this runs at the edge, so it can't depend on a central-only value\n",
    }

    name = each("x", "absent.handler")
    expect run_command(name)
      == CommandResult { exit_code: 2, stderr: "edgesplit: \"{name}\": no such file or folder\n" }

    write_file("binary", [0xff])
    expect run_command("binary")
      == CommandResult { exit_code: 2, stderr: "edgesplit: binary isn't UTF-8\n" }
    expect run_command("article --only middle").exit_code == 2
  })
}

test "a byte-order mark isn't counted as a column" with scenarios {
  with_tool(() => {
    expect run_command("-", input: each("", "\u{feff}") + `handler() { x }`)
      == CommandResult { exit_code: 1, stderr: "-:1:15: expected `=`, `(` or `[`\n" }
  })
}

test "a reader that goes away ends the tool with 141" with scenarios {
  with_tool(() => {
    process = start_command("article")
    process.close_output()
    expect process.wait_for_exit(1m) == 141
  })
}

// ## The examples

const readme: Str = embed "../README.md"
const preview: Str = embed "../examples/preview.handler"

fn is_in_readme(block: Str) -> Bool {
  readme.contains(block.lines().map(line => if line == "" { "" } else { "    {line}" }).join("\n"))
}

test "the example in README.md runs as it's shown" with scenarios {
  arguments = "examples/preview.handler --only {each("requests", "origin")}"
  expect is_in_readme(preview) and is_in_readme("tmp/edgesplit {arguments}")
  with_tool(() => {
    write_file("examples/preview.handler", preview)
    result = run_command(arguments)
    expect result.exit_code == 0 and result.stdout != "" and is_in_readme(result.stdout)
  })
}

test "the report gives the round trips and the bytes of a miss and then a hit" with scenarios {
  handler = `
    edge store cache: text ~100
    origin store articles: text ~50kb { "/tides": "The moon pulls the sea toward it." }
    edge action log(text)
    handler(path: text ~40) {
      let preview = cache[path] ?? first(articles[path], 14)
      if preview == nil {
        log("missing: " ++ path)
        respond 404, "no such article"
      }
      cache[path] = preview
      respond 200, "<p>" ++ preview ++ "</p>"
    }
    request(path: "/tides")
    request(path: "/tides")
    `
  printed = `
    request  round trips  bytes to origin  bytes to edge  response
    1                  1               21             23  200 "<p>The moon pulls</p>"
    2                  0                0              0  200 "<p>The moon pulls</p>"
    total              1               21             23
    `
  with_tool(() => expect_report(handler, printed))
}

// ## The printed halves

test "both halves of a handler with no requests are printed" with scenarios {
  handler = `
    origin store articles: text ~50kb

    handler(path: text ~40) {
      let preview = first(articles[path], 14)
      respond 200, "<p>" ++ preview ++ "</p>"
    }
    `
  printed = `
    edge(path) {
      stage 0 {
        send(path)  # ~40 bytes
        hand_over(1)
      }
      stage 2 {
        # From stage 1: preview
        respond 200, "<p>" ++ preview ++ "</p>"
      }
    }

    origin() {
      stage 1 {
        # From stage 0: path
        articles_1 = articles[path]
        preview = first(articles_1, 14)
        send(preview)  # ~14 bytes
        hand_over(2)
      }
    }

    There are no sample requests to run.

    `
  with_tool(() => {
    expect run_command("-", input: handler) == CommandResult { stdout: printed }
  })
}

test "each pass of a loop is printed inside the one before" with scenarios {
  handler = `
    origin action record(text)

    handler(ids: list ~40) {
      for id in ids max 2 { record(id) }
      respond 200, "ok"
    }
    `
  printed = `
    origin() {
      stage 1 {
        # From stage 0: ids, too_many, more, more_1
        if not too_many and more {
          id = item(ids, 0)
          record(id)
          if more_1 {
            id_1 = item(ids, 1)
            record(id_1)
          }
        }
        hand_over(2)
      }
    }

    `
  with_tool(() => {
    expect run_command("- --only origin", input: handler) == CommandResult { stdout: printed }
  })
}

test "the edge's half shows the stage that it does by itself for a hit" with scenarios {
  handler = `
    edge store cache: text ~2kb
    origin store pages: text ~2kb
    origin action audit(text)

    handler(path: text ~20) {
      let page = cache[path] ?? pages[path]
      if page == nil { audit(path) }
      respond 200, page
    }
    `
  printed = `
    edge(path) {
      stage 0 {
        cache_1 = cache[path]
        test_1 = cache_1 == nil
        # The edge does stage 1 itself, unless the request needs the origin there.
        is_alone = true
        if test_1 {
          is_alone = false
        }
        if is_alone {
          if not test_1 {
            page = cache_1
          }
          test_2 = page == nil
          if test_2 {
            is_alone = false
          }
        }
        if not is_alone {
          send(path)  # ~20 bytes
          send(test_1)  # ~1 byte
          if not test_1 {
            send(cache_1)  # ~2,000 bytes
          }
          hand_over(1)
        }
      }
      stage 2 {
        # From stage 1: page
        respond 200, page
      }
    }

    `
  with_tool(() => {
    expect run_command("- --only edge", input: handler) == CommandResult { stdout: printed }
  })
}
