# Reviews

## 2027-01-09, at fbef835

Three small bugs. No secret was sent without a `release`, and nothing panicked.

### What was tried
- About 250,000 random handlers with 14 requests each, against a model written apart from the project. It
  compared the effects, ran the printed halves and compared their messages with the trace, and checked the
  round trips, also with each `max` raised. The model gave `and` and `or` the program's meaning (bug 2).
- The edges of numbers, escapes, Unicode and `mask`, and variables named like the halves' own.
- A file cut short at every byte, an empty one, a link, a folder, CRLF, a byte order mark, a full disk, and
  the output piped back in.
- Twelve kinds of loop at up to 200 passes (a second at most), 100,000 requests (5 seconds), 500,000 keys
  and 100,000 nested brackets (refused).

### Bugs

**1. A request that needs nothing from the origin makes a round trip.**

    central store risks: int
    origin action audit(text)
    handler(user: text, is_staff: bool, method: text) {
      if is_staff or risks[user] < 50 {
        if method == "POST" { audit(user) }
      }
      respond 200, "ok"
    }
    request(user: "ann", is_staff: true, method: "GET")

This should take no trip, by rule 9. The request has no effect at the origin, and both its conditions come
from its own fields. NOTES.md says that a request "doesn't need the origin for a value that's only
central-only in other requests", and its one exception is for assigned variables. The program makes one
trip, of 27 and 3 bytes, and the reply has no values. It makes none if `method == "POST"` is given a name
above the outer `if`. The model in src/need_model.tests seems to expect the trip, so if it's wanted, as a
way to keep the inner condition from the edge, then rule 9 needs that exception.

**2. `and` and `or` can give nil, where NOTES.md says that they count it as false.**

    origin store banned: bool
    handler(is_member: bool, user: text) {
      let is_banned = is_member and banned[user]
      if is_banned == false { respond 200, "welcome" }
      respond 403, "banned: " ++ is_banned
    }
    request(is_member: false, user: "u")
    request(user: "u")
    request(is_member: true, user: "u")

With nil counted as false, `is_banned` is false each time, so all three should get `200 "welcome"`. The
second and third get `403 nil`. Likewise `false or nil` is nil. The unsplit handler does the same, and
src/values.tests expects nil of `nil and true`, so it may be NOTES.md that should change.

**3. A loop with an empty body costs a request that skips it a second trip.**

    edge store recent: list
    origin store members: bool
    origin action audit(text)
    handler(user: text) {
      if members[user] { for id in recent[user] max 20 { } }
      audit(user)
      respond 200, "ok"
    }
    request(user: "ann")

This should take one trip, since its two effects at the origin are in a row, and README.md's Limits says
that a handler with loops doesn't come back to the edge between them. It takes two. It takes one with an
effect in the body. Each such case that was cut down had a loop that did nothing, so few will meet this.

### Known gaps that could hurt a user, for the owner to decide
- **The request can choose what a released mask shows.** With `release(mask(first(cards[user], n)))` and n
  a field of the request, 5, 8 and 12 gave "*0000", "****0566" and "********5566" for the card
  4000056655665556. So a few requests read nearly all of it. `release(mask("PIN " ++ pins[user]))` gave
  "****1234". NOTES.md's second open question is about this, but only has a fixed n.
- **A mask of a short secret hides little.** The PIN "1234" is released as "****", but "12345" as "*2345".
- **A secret that's written as a literal can be printed in the edge's half.**
  `release((code ?? codes[user]) == "master-key")`, with `codes` central, prints "master-key" there.
  NOTES.md has settled that, but README.md didn't warn of it.
- **An ordinary loop is refused for its estimated size.**
  `for id in ids max 50 { s = before(s, "</ul>") ++ id ++ "</ul>" ++ after(s, "</ul>") }` gives "this value's
  size would be over 70 petabytes". Only README.md, and not the message, says to give `s` a size.
- **A higher `max` can cost a trip.** `for id in ids max 3 { log(far[id]) }`, followed by a released `sign`
  with a `central let` key, takes three trips for three items, and four with `max 20`.
- **A handler can be slower for having no loop.** With `members` and `audit` at the origin and `log` at the
  edge, `if is_signed_in and members[user] { } else { log("guest") }` and then `audit(user)` takes a member
  two trips. With `for id in ids max 20 { audit(id) }` added at the end, it takes one.

### What's called proved
That a marked calculation stays in its half is proved only in part. In a scratch copy, `Lowering.add_turn`
was made to set `inherits_mark` on the step before its own. The edge then worked out `y = hash(id)` in a
loop, for an `origin var y`, with no trip. `stet prove` and `stet test` both still passed (neither was run
with `--thorough`). The committed program runs that line at the origin. README.md now names the gap.
