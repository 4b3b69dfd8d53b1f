# edgesplit

Write one request handler, and mark what belongs at the edge or the origin. edgesplit places the
other calculations by a minimum cut, groups the transfers into messages and prints both programs.
It then runs your sample requests on them, and reports the round trips and the bytes sent.

    stet build -o tmp/edgesplit
    tmp/edgesplit examples/article.handler                         # both halves, and the requests
    tmp/edgesplit examples/upload.handler --only origin            # or edge, or requests
    tmp/edgesplit examples/login.handler --only requests --trace   # every effect and message

It exits with 1 for a mistake in the handler, 2 for a wrong option or a file that it can't read, 3 if
output was lost, and 141 if its pipe was closed. The file `-` is standard input.

## A handler

    edge store cache: text ~100
    origin store articles: text ~50kb { "/tides": "The moon pulls the sea toward it." }
    edge action log(text)

    handler(path: text ~40) {
      let preview = cache[path] ?? first(articles[path], 14)
      if preview == nil {
        log("missing: " ++ path)
        respond 404, "no such article"
      }
      cache[path] = preview
      respond 200, "<p>" ++ preview ++ "</p>"
    }

    request(path: "/tides")
    request(path: "/tides")

The article is shortened at the origin and wrapped at the edge, and the second request is a hit:

    request  round trips  bytes to origin  bytes to edge  response
    1                  1               21             23  200 "<p>The moon pulls</p>"
    2                  0                0              0  200 "<p>The moon pulls</p>"
    total              1               21             23

A request only goes to the origin if it needs to: it has an effect there, or one of its own effects or
conditions is calculated from a value that's marked `origin` or is central-only. Passing the line that
declares such a value isn't needing it.

An unmarked calculation runs beside its large input if that saves bytes and costs no request a trip, whether
it's written before, inside or after an `if`. So with `closed` at the origin,
`if closed[kind] { respond 503, "later" } record(hash(body))` sends only the hash, which the edge works out
before it knows that it's wanted. So **a calculation may cost time and memory in a request that doesn't use it**.

The exception is a `replace` whose new text isn't a literal, or a `join` whose separator isn't one, since its
result can be far larger than its arguments. **One of those is only worked out in a request that gets to it in
the handler as you wrote it.** That covers an `if`, an early response, a pass that isn't made, a `break`, and a
right side that `and`, `or` or `??` skips. It has to wait for those, so a size check protects it, though its
large input may then travel. If you write it above the check, every request gets to it, and it can run beside its
input. A variable isn't a literal, even if it holds one.

A file has its stores and actions, then the handler, then the sample requests. `#` starts a comment.

| Write | For |
|-|-|
| `edge`, `origin` or `central` before `store` or `action` | Where it is. `central` is at the origin, and what it holds never leaves |
| `let x = …`, `var x = …`, `x = …` | Variables. Only a `var` can change |
| The same marks before `let` or `var` | Fixing where every calculation in the value runs, or making it central-only |
| `~40`, `~2kb`, `~5mb`, `~1gb` | A rough size, after a type or as in `let x ~2kb = …`. The rest are estimated |
| `store[key]`, `store[key] = …`, `action(…)`, `respond status, body` | Effects. Every path ends with a response |
| `if … { } else if … { } else { }` | Branches |
| `for at, id in ids max 20 { … } else { … }`, `break` | Loops. `at,` and the `else` may be left out |
| `release(…)` | Letting the edge have a comparison, `contains`, `starts_with`, `hash`, `sign` or `mask` of central-only values |

The types are `text`, `int`, `bool` and `list`, and any value may be `nil`. Texts have the escapes `\n`,
`\"`, `\\` and `\u{e9}`, and texts side by side are joined. From weakest to tightest, the operators are
`or`, `and`, `not`, `== != < <= > >=`, `??` (if nil), `++` (join), `+ -` and `* / %`. The first three
count nil as false, and always give true or false. The functions are `length(t)`, `lower(t)`, `upper(t)`,
`int(t)`, `first(t, n)`, `count(t, part)`, `contains(t, part)`, `starts_with(t, part)`, `before(t, part)`,
`after(t, part)`, `replace(t, part, new)`, `copy(x)`, `mask(t)`, `hash(t)` (SHA-256) and `sign(key, t)`
(HMAC).

`mask(t)` puts a `*` in place of each character but the last four, so `mask("555-0142")` is "****0142".
It counts characters as `length` does, and leaves a text of four or fewer as it is. But a central-only value
never goes to the edge, so **`release(mask(t))` is all stars if the mask would hide nothing**: the PIN "1234"
gives "****". The halves keep that `release`, to show which is meant. Otherwise the edge learns t's length
and its last four characters, whatever you made t from, so `release(mask("PIN " ++ pin))` does show the PIN.

## Lists and loops

A list's items are texts or nil, and its rough size is the whole list's. A literal holds only literals,
as in `[]` or `["a", nil]`. `==` and `!=` compare the items, and `++` of a list is a mistake.

| Function | Gives |
|-|-|
| `split(t, part)` | The pieces, with any empty ones. An empty part gives nil, and otherwise an empty text gives `[]` |
| `join(list, part)` | One text, or nil if any item is nil |
| `size(list)` | The number of items |
| `item(list, n)` | An item, counting from 0, or nil outside the list |
| `append(list, t)` | A longer list, even if t is nil |

Any other nil argument gives nil, and none of these can be released.

- A loop works out its list once, and gives each item a pass, in order. `at` counts from 0. Neither name
  can be assigned, or used outside the body. A nil list counts as empty.
- A list that's longer than `max` gets no pass, and the `else` runs. Leaving that out means
  `else { respond 500, "too many items" }`.
- `break` leaves the innermost loop whose body holds it.
- `max` is a literal from 1 to 200, and the limits of nested loops may multiply to at most 200.
- The length of a central-only list is central-only too. So its loop and the `else`, which you have to
  write, are under a central-only condition. A `break` under such a condition puts the rest of the loop
  under it, later passes included.

A loop's passes share one round trip if it uses no `edge` variable and has no edge effect but `respond`.
A pass that a request doesn't make causes no round trip. Nothing is sent for it either, unless a small
result saves sending a large input, and has to go before it's known whether the pass is made. The estimate
counts every pass, so a very generous `max` can make the large input look cheaper. Limits has the exceptions
for marked calculations.

This is the handler of examples/cart.handler:

    let ids = split(query, ",")
    var cached = []
    for id in ids max 20 { cached = append(cached, cache[id]) }

    var names = []
    for at, id in ids max 20 { names = append(names, item(cached, at) ?? products[id]) }

    for at, id in ids max 20 {
      if item(cached, at) == nil { cache[id] = item(names, at) }
    }
    respond 200, join(names, ", ")

It has three loops because reads and writes are effects, which edgesplit never reorders. One loop of
`cache[id] ?? products[id]` would have to come back to the edge after each miss, to read the cache for the
next item, and so takes a trip for each miss. Here the first loop reads the cache, the second has no
effect at the edge and so fetches all the misses in one trip, and the third fills the cache afterward.

## Reading the halves

The edge has the even stages, and the origin the odd ones. `send(x)` queues a value. `hand_over(n)`
sends all that's queued as one message, and the other half carries on at stage n. A stage that doesn't
hand over is followed by its own half's next one. Each half keeps its variables for the whole request.
`respond` ends the request, so no line after it runs. A calculation may be outside an `if` that it was
written in, if it runs before that condition is known. A `replace` or a `join` that has to wait never is.

A loop is spelled out, with each pass inside the condition `more` of the one before. After the passes, a
run of `if`s gives each variable the value that it had where the loop ended.

A line of the handler can appear in more than one place for two other reasons. In both, the edge sets
`is_alone` to false when it comes to something that needs the origin.

- Where branches meet, one of the origin's stages may have calculations for requests that have nothing
  else there, such as the condition of an effect. The edge has a copy of those, and does the stage itself
  for such a request. It queues any result that a later stage at the origin may use.
- If the stages might still take a request to the origin for nothing, stage 0 starts with a copy of the
  handler, in which the edge tries the whole request by itself. `has_x` says whether it could work out x.
  If it has to give up, the stages skip the effects that it has had, which `last_done` keeps track of.

## What's proved

The compiler turns the handler into a list of steps, moves calculations into the branches that need them,
and proposes a plan, in which an unmarked one may run ahead of its conditions. The moves, the steps' marks
and the plan are **checked on every run** before anything is printed, whatever the options. A failed check
is a bug in edgesplit, which then panics.

For any handler that's parsed and passes those checks, any request and any contents of the stores, it's
**proved** that when the halves are run:

- They have the effects that the handler's text gives, with the same values and in the same order.
  That includes the response, and doesn't rest on the sample requests. src/meaning.stet says what the
  text means, loops included: either each item gets its pass, until a `break` or a response, or none does.
- Neither reads a value that it hasn't computed or received.
- No message is sent after the response.
- A request has no messages at all, unless it has an effect at the origin, or one of its effects or their
  conditions is calculated from a step that only the origin may run. That includes a variable that may be
  assigned under a central-only condition, even if this request settles the condition at the edge.
  src/need.stet says that exactly.
- No message carries a central-only value. That's the value of a `central` variable, whatever is read from
  a `central` store, and whatever is made from one of those or under a central-only condition. The one
  exception is a released comparison, digest or mask, under no such condition.
- The edge learns nothing of what the `central` stores hold, not even a list's length, except through
  what's released. Change those stores in any way that leaves the released values the same, and the
  messages, the edge's effects and what the other stores hold afterward all stay the same. For a secret
  that starts in a `central` variable, only the rule before this one is proved.
- `and`, `or` and `not` give true or false, with nil counted as false.
- Each effect runs in the half where its store or action was declared.
- A released mask is never the text that it masks, unless that's empty or only stars. It's the same as a
  plain `mask` wherever that hides something. It can still show a whole secret that's only part of the
  text.

Those rules on secrets are about the messages, and not the printed code. A literal may be printed in the
edge's half even if it's only compared with a secret, so put a secret literal in a `central let`.

That a variable's calculations run where you marked it is **partly proved**. Each of them gets the mark, as
do a `central` variable's reads, and a `central` variable is never just another name for a public one. A
marked step then only runs in its half, with one exception. If you didn't mark a calculation, and it's only
at the origin because it may use a central-only value or condition, the edge may work it out in a request
where it uses none. One that you did mark never starts out as one of those, and no later statement or pass
of a loop makes it one. Only a step with no mark is freed from a condition to save bytes.

For a `replace` or a `join` that has to wait, it's **checked on every run** that no move takes it out of the
conditions that were found for it. Finding those in the handler's text is only tested.

The proofs are about runs that finish, and say nothing of how long the origin takes to reply. These
are **only tested**, mostly on random handlers that use every part of the language:

- Parsing, which includes reading the marks, filling in a loop's usual `else`, telling `release(mask(t))`
  from a plain `mask`, and loading the stores' sample contents.
- What each calculation gives, such as which characters a mask hides. The proofs use the same calculations
  on both sides.
- That a request only releases the values of the `release(…)`s that its text gets to, and which
  functions can be released. The proofs about secrets trust the compiler on both.
- That a request's steps only need the origin if the handler's text does, which a model works out from
  the text. A few examples check that the edge's half doesn't show what a variable is assigned under a
  central-only condition.
- That a request which needs the origin makes no more trips for the edge's copies, and that a page of
  cached parts takes one for each miss.
- The round trips of loops. With no marked or central-only calculation, each run of effects at the origin
  is one trip. A few examples cover marked ones, and the bytes.
- That each value has the type that the compiler gives it, and the estimates of sizes.
- That every handler without a mistake is accepted, and passes the checks.
- That the printed halves are the ones that are run. A test runs their text.
- That each effect gets its earliest stage in a handler with no loops, and that sizes never change a
  request's round trips. NOTES.md says when a marked calculation may delay an effect.
- That a handler with no branches gets the fewest estimated bytes for those stages. With branches, the
  search is compared with every placement that takes no request out of its way, with and without waiting
  for conditions. A condition may be moved after that, which adds only bools and ints to what's sent.
- That a large value stays where it is if a small result will do, across branches and loops.
- That a request never works out a `replace` or a `join` that has to wait, unless a model of the handler's text
  gets to it. That's tried on the printed halves and on the steps that are measured.
- The counts of round trips and bytes in the report.

## Limits

- A request that needs the origin may make a trip that another placement would avoid, since each effect
  has one stage for all requests. These are the cases that we know of:
  - It goes to the origin for a marked or central-only calculation that it doesn't use. One of those runs
    in the innermost branch that holds all its uses, for every request there that has needed the origin
    for anything. To avoid that, write it again in each branch that needs it, and write
    `if a { if keys[k] == nil { … } }` in place of `a and keys[k] == nil`.
  - It comes back to the edge, between two effects at the origin, for a calculation or a condition that
    waits on another branch's effect at the edge. The origin never stands in for the edge. A handler with
    loops avoids this, by putting such calculations in a stage of the origin's, which may send more bytes.
  - A marked calculation waits for its branch's condition, as NOTES.md says.
  - A marked or central-only calculation has one stage too, which has to suit all of a loop's passes. If
    the loop has effects at the edge, or the calculation is written outside it, a request that makes fewer
    passes may take a trip for it that it would otherwise have shared.
- The cut counts every branch as if it ran, and doesn't count what the edge is sent for its copies. So a
  large value that one branch needs may be sent for both.
- A calculation on a variable waits until it's known which value that has. With `banned` at the edge,
  `let a = articles[path] var t = "no" if not banned[user] { t = a }` and then `first(t, 14)` sends the
  article. So does shortening a value that may come from either of two trips. Shorten it in each branch.
- One plan lets calculations run ahead and one doesn't, and the better is chosen for the whole handler.
- If the cheapest cut would need another stage, the compiler searches for the cheapest that doesn't,
  and settles for the best that it has after 200 cuts.
- 500,000 calculations compile in 1 to 4 seconds. Time grows with the cube of the number of early
  responses, nested `if`s or reads in one chain of `and`, `or` or `??`: 500 take under a second, and
  2,000 from 10 to 45 seconds. If each nested `if` holds an early response, so does memory: 200 levels
  take up to 500 MB. A right side that has a `replace` or a `join` that waits counts as an `if`.
- Each pass of a loop counts as a nested `if`, and so does each `break` or `respond` in it. The halves grow
  with the square of `max`: the cart's are 50 kB, and 3 MB with `max 200`, which takes under a second.
- A size is estimated for each pass, so that of `s = before(s, id) ++ after(s, id)` doubles each time, up
  to 2^56 bytes. It then counts as huge, and never runs ahead of a condition, unless you give it a size.

To read the code, start at src/compiler.stet, which lists the passes. The checks are in
src/rearrangement.stet, src/scoping.stet, src/marks.stet, src/plan.stet and src/need.stet. The main claims
are in src/compiler.stet, src/machine.stet and src/secrecy.stet, and `run_request` in src/report.stet
joins the first two.
