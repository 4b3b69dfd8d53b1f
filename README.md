# edgesplit

Write one request handler, and mark what belongs at the edge or the origin. edgesplit places the
other calculations by a minimum cut, groups the transfers into messages and prints both programs.
It then runs your sample requests on them, and reports the round trips and the bytes sent.

    stet build -o tmp/edgesplit
    tmp/edgesplit examples/article.handler                         # both halves, and the requests
    tmp/edgesplit examples/upload.handler --only origin            # or edge, or requests
    tmp/edgesplit examples/login.handler --only requests --trace   # every effect and message

It exits with 1 for a mistake in the handler, 2 for a wrong option or a file that it can't read, and
3 if output was lost. The file `-` is standard input.

## A handler

    edge store cache: text ~100
    origin store articles: text ~50kb { "/tides": "The moon pulls the sea toward it." }
    edge action log(text)

    handler(path: text ~40) {
      let preview = cache[path] ?? first(articles[path], 14)
      if preview == nil {
        log("missing: " ++ path)
        respond 404, "no such article"
      }
      cache[path] = preview
      respond 200, "<p>" ++ preview ++ "</p>"
    }

    request(path: "/tides")
    request(path: "/tides")

The article is shortened at the origin and wrapped at the edge, and the second request is a hit:

    request  round trips  bytes to origin  bytes to edge  response
    1                  1               21             23  200 "<p>The moon pulls</p>"
    2                  0                0              0  200 "<p>The moon pulls</p>"
    total              1               21             23

A file has its stores and actions, then the handler, then the sample requests. `#` starts a comment.

| Write | For |
|-|-|
| `edge`, `origin` or `central` before `store` or `action` | Where it is. `central` is at the origin, and what it holds never leaves |
| `let x = …`, `var x = …`, `x = …` | Variables. Only a `var` can change |
| The same marks before `let` or `var` | Fixing where every calculation in the value runs, or making it central-only |
| `~40`, `~2kb`, `~5mb`, `~1gb` | A rough size, after a type or as in `let x ~2kb = …`. The rest are estimated |
| `store[key]`, `store[key] = …`, `action(…)`, `respond status, body` | Effects. Every path ends with a response |
| `if … { } else if … { } else { }` | Branches. There are no loops |
| `release(…)` | Letting the edge have a comparison, `contains`, `starts_with`, `hash` or `sign` of central-only values |

The types are `text`, `int` and `bool`, and any value may be `nil`. Texts have the escapes `\n`, `\"`,
`\\` and `\u{e9}`, and texts side by side are joined. From weakest to tightest, the operators are
`or`, `and`, `not`, `== != < <= > >=`, `??` (if nil), `++` (join), `+ -` and `* / %`. The functions are
`length(t)`, `lower(t)`, `upper(t)`, `int(t)`, `first(t, n)`, `count(t, part)`, `contains(t, part)`,
`starts_with(t, part)`, `before(t, part)`, `after(t, part)`, `replace(t, part, new)`, `copy(x)`,
`hash(t)` (SHA-256) and `sign(key, t)` (HMAC).

## Reading the halves

The edge has the even stages, and the origin the odd ones. `send(x)` queues a value. `hand_over(n)`
sends all that's queued as one message, and the other half carries on at stage n. A stage that doesn't
hand over is followed by its own half's next one. Each half keeps its variables for the whole request.

## What's proved

The compiler turns the handler into a list of steps, and proposes a plan for them. Every plan is
**checked on every run** before anything is printed. For any plan that passes that check, any request
and any contents of the stores, it's **proved** that when the halves are run:

- They have the same effects as those steps have on one machine, with the same values and in the same
  order. That includes the response.
- Neither reads a value that it hasn't computed or received.
- No message carries the value of a step that's marked central-only.
- A step that's marked for the edge or the origin only runs in one of that half's stages.

That the steps do what the handler's text says is **checked on each sample request**, against a plain
interpreter. A failure of either check is a bug in edgesplit, which then panics.

These are **only tested**, mostly on random handlers:

- Parsing, what each calculation gives, and the stores.
- Finding which steps depend on central-only values, and so get that mark.
- That every handler without a mistake gets a plan that passes the check.
- That the printed halves are the ones that are run. A test runs their text.
- That a handler with no branches gets the fewest stages, and then the fewest estimated bytes.

## Limits

- The cut counts every branch as if it ran. Each effect has one stage for all requests, so where
  branches meet, a request occasionally makes a round trip that its own effects didn't need.
- If the cheapest cut would need another stage, the compiler searches for the cheapest that doesn't,
  and settles for the best that it has after 200 cuts.
- 500,000 calculations compile in about 3 seconds. Time grows with the cube of the number of early
  responses or nested `if`s: 500 take under a second, and 2,000 about 45 seconds.

To read the code, start at src/compiler.stet, which lists the passes. The check is in src/plan.stet, and
the main claims are in src/machine.stet.
