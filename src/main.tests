// These tests run the real main on a simulated machine.
import server/scenarios { CommandResult, run_command, start_command, write_file }

const article: Str = embed "../examples/article.handler"
const login: Str = embed "../examples/login.handler"
const upload: Str = embed "../examples/upload.handler"

fn with_tool(scene: fn()) {
  scenarios.run(
    main,
    autostart: false,
    files: [("article", article), ("login", login), ("upload", upload)],
    scene,
  )
}

test "it prints both halves, and then the requests" with scenarios {
  with_tool(() => {
    parts = ["edge", "origin", "requests"].map(part => run_command("article --only {part}").stdout)
    expect run_command("article") == CommandResult { stdout: parts.join("\n") }
    expect parts[0].starts_with("edge(path) ") and parts[1].starts_with("origin() ")
    expect parts[0].contains("page = \"<p>\"") and parts[1].contains("preview = first(article, 80)")
    expect parts[2] == `
      request  round trips  bytes to origin  bytes to edge  response
      1                  1               21             96  200 "<p>The moon pulls the sea toward it, and"...
      2                  0                0              0  200 "<p>The moon pulls the sea toward it, and"...
      3                  1               21              9  404 "no such article"
      total              2               42            105

      Each had the same response and effects as the unsplit handler.

      `
  })
}

test "a trace shows the effects and messages in order" with scenarios {
  with_tool(() => {
    output = run_command("login --only requests --trace").stdout
    expect output.contains(`
      request 2 (user: "bob", password: "123456")
        failures["bob"]
        == edge to origin, 30 bytes: password = "123456", name = "bob", test_1 = false
        digests["bob"]
        == origin to edge, 9 bytes: test_2 = true
        failures["bob"] = 1
        respond 401, "wrong name or password"
      `)
    expect output.contains(`alert_security("ann")`)
    expect not output.contains("f52fbd32") and not output.contains("a sample key")
  })
}

test "an upload is only sent the first time" with scenarios {
  with_tool(() => {
    expect run_command("upload --trace").stdout.count(`body = "Imagine`) == 1
  })
}

test "a handler may come from standard input, and needn't have requests" with scenarios {
  with_tool(() => {
    expect run_command("- --only requests", input: `handler() { respond 200, "" }`)
      == CommandResult { stdout: "There are no sample requests to run.\n" }
  })
}

test "a mistake exits with 1, and input that can't be read with 2" with scenarios {
  with_tool(() => {
    write_file("leak", login.replace(`"signed in: " ++ name`, "digest"))
    expect run_command("leak") == CommandResult {
      exit_code: 1,
      stderr: "leak:28:3: this runs at the edge, so it can't depend on a central-only value\n",
    }

    expect run_command("x")
      == CommandResult { exit_code: 2, stderr: "edgesplit: \"x\": no such file or folder\n" }

    write_file("binary", [0xff])
    expect run_command("binary")
      == CommandResult { exit_code: 2, stderr: "edgesplit: binary isn't UTF-8\n" }
    expect run_command("article --only middle").exit_code == 2
  })
}

test "a byte-order mark isn't counted as a column" with scenarios {
  with_tool(() => {
    expect run_command("-", input: each("", "\u{feff}") + `handler() { x }`)
      == CommandResult { exit_code: 1, stderr: "-:1:15: expected `=`, `(` or `[`\n" }
  })
}

test "a program that has lost any one word is split or refused, with no panic" {
  words = each(article, login, upload).split_text(" ")
  for lost in 0..words.size {
    source = parser.parse((words[..lost] + words[lost + 1..]).join(" ")) catch _ { continue }
    split = compiler.compile(source) catch _ { continue }
    expect report.run_samples(source, split).size == source.requests.size
  }
}

test "a reader that goes away ends the tool with 141" with scenarios {
  with_tool(() => {
    process = start_command("article")
    process.close_output()
    expect process.wait_for_exit(1m) == 141
  })
}

// ## Requests that need nothing from the origin

fn expect_report(handler: Str, report: Str, options: Str = "") {
  expect run_command("- --only requests {options}".trim(), input: handler) == CommandResult {
    stdout: "{report}\n\nEach had the same response and effects as the unsplit handler.\n",
  }
}

test "a request that has been answered doesn't fetch a key for the other routes" with scenarios {
  handler = `
    handler(path: text ~20) {
      central let key = "hush"
      if path == "/token" { respond 200, release(sign(key, "token")) }
      if path == "/health" { respond 200, "ok" }
      respond 200, release(sign(key, path))
    }
    request(path: "/health")
    `
  report = `
    request 1 (path: "/health")
      respond 200, "ok"

    request  round trips  bytes to origin  bytes to edge  response
    1                  0                0              0  200 "ok"
    total              0                0              0
    `
  with_tool(() => expect_report(handler, report, options: "--trace"))
}
