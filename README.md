# edgesplit

A content delivery network has a server near each user, called the **edge**, but some data exists only
at the central server, called the **origin**. With edgesplit you write one request handler for both, and
say where each store and action is. It divides the handler into two programs, called the **halves**, and
works out the messages between them. It keeps the round trips down first, and then the bytes.

## Running it

This is examples/preview.handler. It has two stores, a handler and two sample requests. `~50kb` is a
rough size.

    edge store cache: text ~100
    origin store articles: text ~50kb { "/tides": "The moon pulls the sea toward it." }

    handler(path: text ~40) {
      let cached = cache[path]
      if cached != nil { respond 200, cached }

      let page = "<p>" ++ first(articles[path], 14) ++ "</p>"
      cache[path] = page
      respond 200, page
    }

    request(path: "/tides")
    request(path: "/tides")

Build the tool, and run those requests:

    stet build -o tmp/edgesplit
    tmp/edgesplit examples/preview.handler --only requests

The first request fetches just 14 characters of the article. The second finds the page in the cache.

    request  round trips  bytes to origin  bytes to edge  response
    1                  1               21             23  200 "<p>The moon pulls</p>"
    2                  0                0              0  200 "<p>The moon pulls</p>"
    total              1               21             23

    Each had the same response and effects as the unsplit handler.

A request goes through numbered **stages**. The edge has the even ones, and the origin the odd ones. To
see the origin's half, run:

    tmp/edgesplit examples/preview.handler --only origin

    origin() {
      stage 1 {
        # From stage 0: path, test_1
        if not test_1 {
          articles_1 = articles[path]
          value_2 = first(articles_1, 14)
          send(value_2)  # ~14 bytes
        }
        hand_over(2)
      }
    }

`send` queues a value. `hand_over(2)` sends the queue as one message, and the edge then runs stage 2.

`--only edge` prints the other half, and without `--only` you get all three parts. `--trace` adds each
request's reads, writes, actions and messages. The file `-` is standard input. The tool exits with 1 for
a mistake in the handler, 2 for a wrong option or a file that it can't read, 3 if output was lost, and
141 if its pipe was closed.

## How it divides a handler

An **effect** is a read or a write of a store, a call of an action, or the response. Effects run where
you declared them, in the order that you wrote them. The rest of a handler is **calculations**, such as
`first(…)`.

A request only goes to the origin if it needs something there. The compiler then puts a calculation
beside its large input, if that saves bytes and costs no request a trip. Most calculations may even run
before an `if` that they're written in, so one can cost time and memory in a request that doesn't use
it. To place one yourself, **mark** its variable, as in `edge let id = hash(body)`.

A store, an action or a variable that's marked `central` is at the origin, and its values are
**central-only**, which means that they never go to the edge. Whatever is made from such a value is
central-only too, as is anything that's worked out under a condition on one. You can **release** a few
kinds of result, as in `release(digests[user] == hash(password))`, and the edge may then have those.
examples/login.handler does that.

## What's proved, and what's only tested

The compiler proposes a plan for the halves, which is **checked on every run** before anything is
printed. A failed check is a bug in edgesplit, which then panics. For any handler that's parsed and
passes those checks, any request and any contents of the stores, these are **proved** of a run that
finishes:

- The halves have the effects that the handler's text gives, with the same values and in the same order.
  src/meaning.stet says what the text means, loops included.
- Each effect runs in the half where it was declared, and no message is sent after the response.
- Neither half reads a value that it hasn't computed or received.
- A request has no messages, unless it has an effect at the origin, or one of its effects or their
  conditions is calculated from something that only the origin may work out. That includes a variable
  that may be assigned under a central-only condition. src/need.stet says this exactly.
- No message carries a central-only value.
- The edge learns nothing of what the `central` stores hold, not even a list's length, except what's
  released. If they change and the released values don't, then the messages, the edge's effects and the
  other stores all stay the same. This doesn't cover how long the origin takes, or a secret that starts
  in a `central` variable.
- A released `mask` is never the text that it masks, unless that's empty or only stars. It's the same as
  a plain `mask` wherever that hides something.
- `and`, `or` and `not` give true or false, and count nil as false.

That a variable's calculations run where you marked it is **partly proved**. Each gets the mark and
keeps it through the later statements, and the plan's check holds it to its half. If you didn't mark a
calculation, the edge may work it out in a request where it uses nothing central-only.

These are **only tested**, mostly on random handlers that use every part of the language:

- A handler's text, marks and samples are parsed correctly. Every handler without a mistake is accepted
  and passes the checks.
- Each calculation gives the right answer, and each value has the right type and estimate of size.
- Only the functions listed below can be released, and only where a request gets to their `release`. The
  proofs about secrets trust the compiler on both.
- The compiler only finds that a request needs the origin if the handler's text says so.
- The printed halves are the ones that are run, and the report's counts are right. The edge's half
  doesn't show what a variable is assigned under a central-only condition.
- Sizes never change a request's round trips, and nor does keeping other requests at the edge add any.
  Without loops, each effect has its earliest stage, unless it waits for a marked calculation. With
  loops and no marked or central-only calculations, each run of effects at the origin is one trip.
- A handler without branches gets the fewest estimated bytes for its stages. With branches and loops, a
  large value stays where it is if a small result will do, apart from the limits below.
- A `replace` or a `join` that has to wait (see below) is only worked out in a request that gets to it.
  Every run checks that it stays under the conditions that were found for it, but finding them is only
  tested.

## The language

A file has its stores and actions, then the handler, then the sample requests. `#` starts a comment. You
can't define functions.

| Write | For |
|-|-|
| `edge store name: type { "key": value }` | A store, with any sample contents. It may be `origin` or `central` too |
| `edge action name(type, …)` | An action, with the same marks |
| `let x = …`, `var x = …`, `x = …` | Variables. Only a `var` can change |
| A mark before `let` or `var` | Fixing where every calculation in the value runs, or making it central-only |
| `~40`, `~2kb`, `~5mb`, `~1gb` | A rough size, after a type or as in `let x ~2kb = …`. The rest are estimated |
| `store[key]`, `store[key] = …`, `action(…)`, `respond status, body` | Effects. Every path ends with a response |
| `if … { } else if … { } else { }` | Branches |
| `for at, id in ids max 20 { … } else { … }`, `break` | Loops. `at,` and the `else` may be left out |
| `release(…)` | Releasing a comparison, `contains`, `starts_with`, `hash`, `sign` or `mask` |

The types are `text`, `int`, `bool` and `list`, and any value may be `nil`. Texts have the escapes `\n`,
`\"`, `\\` and `\u{e9}`, and texts side by side are one text.

From weakest to tightest, the operators are `or`, `and`, `not`, `== != < <= > >=`, `??` (if nil), `++`
(one text after another), `+ -` and `* / %`. The functions are `length(t)`, `lower(t)`, `upper(t)`,
`int(t)`, `first(t, n)`, `count(t, part)`, `contains(t, part)`, `starts_with(t, part)`,
`before(t, part)`, `after(t, part)`, `replace(t, part, new)`, `copy(x)`, `mask(t)`, `hash(t)` (SHA-256)
and `sign(key, t)` (HMAC).

`mask(t)` puts a `*` in place of each character but the last four, so `mask("555-0142")` is "****0142".
`release(mask(t))` is all stars if the mask would hide nothing, so the PIN "1234" gives "****".

### Lists and loops

A list's items are texts or nil, and its rough size is the whole list's. A literal holds only literals,
as in `["a", nil]`. `==` and `!=` compare the items, and `++` of a list is a mistake.

| Function | Gives |
|-|-|
| `split(t, part)` | The pieces, with any empty ones. An empty part gives nil, and otherwise an empty text gives `[]` |
| `join(list, part)` | One text, or nil if any item is nil |
| `size(list)` | The number of items |
| `item(list, n)` | An item, counting from 0, or nil outside the list |
| `append(list, t)` | A longer list, even if t is nil |

- A loop works out its list once, and runs its body for each item in order, which is called a **pass**.
  `at` counts from 0. Neither name can be assigned, or used outside the body. A nil list counts as
  empty.
- A list that's longer than `max` gets no pass, and the `else` runs. Leaving that out means
  `else { respond 500, "too many items" }`.
- `break` leaves the innermost loop whose body holds it.
- `max` is a literal from 1 to 200, and the limits of nested loops may multiply to at most 200.
- A loop over a central-only list is under a central-only condition, and so is its `else`. Any loop
  under such a condition needs its `else` written. A `break` under one puts the rest of the loop under
  it, later passes included.

A loop's passes share one round trip if it uses no `edge` variable and has no edge effect but `respond`.
A pass that isn't made causes no trip. A loop of `cache[id] ?? products[id]` reads the cache in each
pass, and so takes a trip for each miss. examples/cart.handler shows how three loops do the same in one
trip.

### A `replace` or a `join` that waits

If a `replace`'s new text or a `join`'s separator isn't a literal, its result can be far larger than its
arguments. So it's only worked out in a request that gets to it in the handler as you wrote it. It waits
for an `if`, an early response, a pass, a `break`, and the left side of an `and`, an `or` or a `??`. A
size check therefore protects it, though its large input may then travel. If you write it above the
check, it can run beside its input.

### Reading the halves

A stage that doesn't hand over is followed by its own half's next one. Each half keeps its variables for
the whole request. A loop is spelled out, with each pass inside the condition `more` of the one before.

The edge may have a copy of a stage of the origin's, or start with a copy of the whole handler, so that
it can do without the origin. It sets `is_alone` to false if it has to give up. `has_x` says whether it
could work out x, and `last_done` lets the stages skip the effects that it has already had.

## Limits

**Secrets.** You answer for what a release gives away.

- The hash of a four-digit PIN tells the PIN. A released mask shows a text's length and last four
  characters, so `release(mask("PIN " ++ pin))` shows it too.
- A request that chooses n in `release(mask(first(card, n)))` can read nearly the whole card in a few
  tries.
- The rules on secrets are about the messages, and not the printed code. A literal that's compared with
  a secret may be printed in the edge's half, so put a secret literal in a `central let`.

**Round trips.** Each effect has one stage for all requests, so a request that needs the origin may make
a trip that another placement would avoid. These are the cases that we know of:

- A marked or central-only calculation runs in the innermost branch that holds all its uses, so a
  request there may make a trip for one that it doesn't use. Write it again in each branch that needs
  it, and write `if a { if keys[k] == nil { … } }` in place of `a and keys[k] == nil`.
- Such a calculation may wait for its branch's condition. Its one stage also has to suit all of a loop's
  passes, so a request that makes fewer may take a trip that it would otherwise have shared.
- A request may come back to the edge, between two effects at the origin, for a calculation that waits
  on another branch's effect at the edge. A handler with loops avoids this, but may send more bytes.
- A loop with an empty body can cost a request that skips it a second trip.

**Bytes.** Calculations are placed by a minimum cut of the estimated bytes.

- The cut counts every branch and pass as if it ran, and leaves out what's sent for the edge's copies.
  So a large value that one branch needs may be sent for both, and a generous `max` can make sending a
  large input look cheaper.
- A calculation on a variable waits until it's known which value that has. With `banned` at the edge,
  `let a = articles[path] var t = "no" if not banned[user] { t = a }` and then `first(t, 14)` sends the
  article. So does shortening a value that may come from either of two trips. Shorten it in each branch.
- `first(cache[path] ?? articles[path], 14)` sends the whole article on a miss, if both stores are
  `~50kb`. Shortening each side avoids that.
- Whether calculations may run before their conditions is chosen once, for the whole handler.
- If the cheapest cut would need another stage, the compiler looks for the cheapest that doesn't, and
  settles for its best after 200 cuts.
- The estimate for `s = before(s, id) ++ after(s, id)` doubles with each pass. It then counts as huge,
  unless you give `s` a size.

**Time and memory.**

- With `mirrors` and `record` at the origin,
  `for at, id in mirrors[user] max 200 { record(hash(body ++ at)) }` works out all 200 passes at the
  edge. For one item and a 2 MB body, that takes about 800 MB.
- 500,000 calculations compile in 1 to 4 seconds. Time grows with the cube of the number of early
  responses, nested `if`s or reads in one chain of `and`, `or` or `??`: 500 take under a second, and
  2,000 from 10 to 45 seconds. If each nested `if` holds an early response, so does memory, and 200
  levels take up to 500 MB.
- Each pass of a loop counts as a nested `if`. So does each `break` or `respond` in it, and a right side
  that has a `replace` or a `join` that waits. The halves grow with the square of `max`: the cart's are
  50 kB, and 3 MB with `max 200`.

## Working on the code

Start at src/compiler.stet, which lists the passes. The checks are in src/rearrangement.stet,
src/scoping.stet, src/marks.stet, src/plan.stet and src/need.stet. The main claims are in
src/compiler.stet, src/machine.stet and src/secrecy.stet. NOTES.md has the finer rules. The tests of
each rule are in src/rules, and those of each pass are beside it.
