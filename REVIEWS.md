# Reviews

## 2027-01-09, at fbef835

Three small bugs. No secret was sent without a `release`, and nothing panicked.

### What was tried
- About 250,000 random handlers with 14 requests each, against a model written apart from the project. It
  compared the effects, ran the printed halves and compared their messages with the trace, and checked the
  round trips, also with each `max` raised. The model gave `and` and `or` the program's meaning (bug 2).
- The edges of numbers, escapes, Unicode and `mask`, and variables named like the halves' own.
- A file cut short at every byte, an empty one, a link, a folder, CRLF, a byte order mark, a full disk, and
  the output piped back in.
- Twelve kinds of loop at up to 200 passes (a second at most), 100,000 requests (5 seconds), 500,000 keys
  and 100,000 nested brackets (refused).

### Bugs

**1. A request that needs nothing from the origin makes a round trip.**

    central store risks: int
    origin action audit(text)
    handler(user: text, is_staff: bool, method: text) {
      if is_staff or risks[user] < 50 {
        if method == "POST" { audit(user) }
      }
      respond 200, "ok"
    }
    request(user: "ann", is_staff: true, method: "GET")

This should take no trip, by rule 9. The request has no effect at the origin, and both its conditions come
from its own fields. NOTES.md says that a request "doesn't need the origin for a value that's only
central-only in other requests", and its one exception is for assigned variables. The program makes one
trip, of 27 and 3 bytes, and the reply has no values. It makes none if `method == "POST"` is given a name
above the outer `if`. The model in src/need_model.tests seems to expect the trip, so if it's wanted, as a
way to keep the inner condition from the edge, then rule 9 needs that exception.

**2. `and` and `or` can give nil, where NOTES.md says that they count it as false.**

    origin store banned: bool
    handler(is_member: bool, user: text) {
      let is_banned = is_member and banned[user]
      if is_banned == false { respond 200, "welcome" }
      respond 403, "banned: " ++ is_banned
    }
    request(is_member: false, user: "u")
    request(user: "u")
    request(is_member: true, user: "u")

With nil counted as false, `is_banned` is false each time, so all three should get `200 "welcome"`. The
second and third get `403 nil`. Likewise `false or nil` is nil. The unsplit handler does the same, and
src/values.tests expects nil of `nil and true`, so it may be NOTES.md that should change.

**3. A loop with an empty body costs a request that skips it a second trip.**

    edge store recent: list
    origin store members: bool
    origin action audit(text)
    handler(user: text) {
      if members[user] { for id in recent[user] max 20 { } }
      audit(user)
      respond 200, "ok"
    }
    request(user: "ann")

This should take one trip, since its two effects at the origin are in a row, and README.md's Limits says
that a handler with loops doesn't come back to the edge between them. It takes two. It takes one with an
effect in the body. Each such case that was cut down had a loop that did nothing, so few will meet this.

### Known gaps that could hurt a user, for the owner to decide
- **The request can choose what a released mask shows.** With `release(mask(first(cards[user], n)))` and n
  a field of the request, 5, 8 and 12 gave "*0000", "****0566" and "********5566" for the card
  4000056655665556. So a few requests read nearly all of it. `release(mask("PIN " ++ pins[user]))` gave
  "****1234". NOTES.md's second open question is about this, but only has a fixed n.
- **A mask of a short secret hides little.** The PIN "1234" is released as "****", but "12345" as "*2345".
- **A secret that's written as a literal can be printed in the edge's half.**
  `release((code ?? codes[user]) == "master-key")`, with `codes` central, prints "master-key" there.
  NOTES.md has settled that, but README.md didn't warn of it.
- **An ordinary loop is refused for its estimated size.**
  `for id in ids max 50 { s = before(s, "</ul>") ++ id ++ "</ul>" ++ after(s, "</ul>") }` gives "this value's
  size would be over 70 petabytes". Only README.md, and not the message, says to give `s` a size.
- **A higher `max` can cost a trip.** `for id in ids max 3 { log(far[id]) }`, followed by a released `sign`
  with a `central let` key, takes three trips for three items, and four with `max 20`.
- **A handler can be slower for having no loop.** With `members` and `audit` at the origin and `log` at the
  edge, `if is_signed_in and members[user] { } else { log("guest") }` and then `audit(user)` takes a member
  two trips. With `for id in ids max 20 { audit(id) }` added at the end, it takes one.

### What's called proved
That a marked calculation stays in its half is proved only in part. In a scratch copy, `Lowering.add_turn`
was made to set `inherits_mark` on the step before its own. The edge then worked out `y = hash(id)` in a
loop, for an `origin var y`, with no trip. `stet prove` and `stet test` both still passed (neither was run
with `--thorough`). The committed program runs that line at the origin. README.md now names the gap.

## 2027-01-09, at 78a1d44

Two bugs, of which the first matters. The review above checked effects and round trips, so this one looked
at bytes, sizes and which handlers are refused. No secret was sent without a `release`, and nothing panicked.

### What was tried
- About 45 handlers with a real 2 MB body or 50 kB article, comparing the bytes with a placement by hand.
- 110,000 random handlers with 10 requests each, with no sizes and with three random sets of them,
  comparing the round trips. All were accepted, and three differed (bug 2).
- Those of 400 random handlers that had loops, with `max 200` and random sizes. None took over 5 seconds.
- About 50 handlers at the edges of what's refused: marks, releases, a central-only `break`, types and
  names. Also wrong options, and terminal escapes in a text.

### Bugs

**1. An `if` between a calculation and its use makes the large value travel, and not the small result.**

    origin store articles: text ~50kb { "/a": "…" }    # 50,000 characters
    edge store banned: bool
    handler(path: text, user: text) {
      let preview = first(articles[path], 14)
      if banned[user] { respond 403, "no" }
      respond 200, preview
    }
    request(path: "/a", user: "ann")

This should send 23 bytes to the edge, in one trip. SPEC.md has unmarked calculations placed by a minimum
cut, and shortening the article at the origin, where it's written, costs no request a trip or a byte. The
program sends the whole article, 50,011 bytes, and shortens it at the edge. It sends 23, still in one trip,
with `origin let preview`, or if the 403 uses `preview` too. None of README.md's Limits covers this, and it
says that the search is compared with "every placement that takes no request out of its way".

It happens in the other direction too. In examples/upload.handler, give the requests 2 MB bodies, declare
`origin store closed: bool`, and put `if closed["uploads"] { respond 503, "try later" }` after
`let id = hash(body)`. The repeated upload should still send 80 bytes to the origin, as it does with
`edge let id`. It sends 2,000,018, which undoes the point of that example. Likewise
`if members[user] { if length(body) > 100 { record(user) } }`, with both at the origin, sends the 2 MB body
even for someone who isn't a member, where the same test with `and` sends 18 bytes.

**2. Giving a variable a size can add a round trip.**

    origin store visits: int
    edge store guests: bool
    origin action audit(text)
    handler(user: text, is_staff: bool) {
      var role ~10 = "reader"
      visits[user] = 1
      if not is_staff {
        if guests[user] { role = "reader" }
      }
      if role == "reader" { audit(user) }
      respond 200, role
    }
    request(user: "ann", is_staff: true)

This takes two trips, and one without the `~10`. It should take one either way, since README.md says that
"sizes never change a request's round trips". Each case that was found gave a `var` the value that it
already had, so few will meet this.

### Known gaps that could hurt a user, for the owner to decide
- **A generous `max` can multiply the bytes.** With a `body ~10kb` and `record` at the origin,
  `for id in ids max 20 { record(sign(id, body)) }` sends 92 bytes for one item, and 10,037 with `max 200`.
  Limits says that the cut counts every branch, but README.md also says that nothing is sent for a pass
  that isn't made, "so `max` can be generous".
- **A loop can send a large value to the origin for an unmarked test.** With `words` at the origin,
  `for id in ids max 20 { if contains(body, cache[id] ?? words[id]) { log(id) } }` sends a 2 MB body for
  one miss, and 28 bytes with `max 1`. Limits only says that loops "may send more bytes".
- **One branch that needs a large value makes the other pay for it.**
  `if flag { record(body) } else { record(hash(body)) }` sends the 2 MB body either way, and
  `let a = articles[path] if flag { respond 200, a } respond 200, first(a, 14)` sends the whole article.
- **Shortening after a `??` sends the whole value.** With `let r = cache[path] ?? articles[path]`,
  `first(r, 14)` sends 50,011 bytes to the edge on a miss. The author has to move `first` inside the `??`.
