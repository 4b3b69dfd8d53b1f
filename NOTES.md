# Notes

## Open questions about the spec
- **Is what's calculated from a central-only value central-only too?** The spec speaks only of the
  marked value, but sending `key ++ ""` is as bad as sending `key`. So it is. The only way out is
  `release(…)` around a comparison, a `hash` or a `sign`. The author answers for what those give
  away: the hash of a four-digit PIN tells the PIN.
- **Does marking a value `central` protect what it's made from?** No. After `central let s = copy(a)`
  or `central let s = pages[k]`, the edge can still be sent `a`, or another read of `pages[k]`, and so
  the same bytes. Only plain `central let s = a` is refused. Refusing more would rule out
  `central let s = sign(key, path)` unless some functions were let off. To protect a store, mark it.
- **Is reading a store an effect?** Here it is, so reads keep their order too, even where swapping
  two would save a round trip.
- **Which matters more, a round trip or bytes?** A round trip. The cut saves bytes only among the
  placements that need no further stage.
- **Whose round trip matters more, where branches want different stages?** Each effect takes its
  earliest stage, even if another branch's requests then visit the origin for its condition. But a
  marked calculation waits for its branch's condition, and may delay an effect, if running it sooner
  would take other requests out of their way.
- **Does a handler need loops or functions of its own?** It has neither, only branches and early
  responses. Each value is then made at most once, so its size is what it costs to send.

## Rules that must always hold
1. The split program gives the same response as the handler that I wrote.
2. It has the same effects, with the same values, in the same order.
3. Neither half uses a value before it has computed or received it.
4. A central-only value is never in a message to the edge.
5. What I marked for the edge or the origin runs there.
6. Any handler without a mistake can be split, and saving bytes never adds a round trip.
7. The halves that are printed are the ones that are run and measured.
8. `respond` ends the request. No message is sent after it.
9. A request that doesn't need the origin makes no round trip and sends no bytes. It needs the origin
   only if it has an effect there, or if one of its own effects or conditions is calculated from a
   value that's marked `origin` or is central-only.

## Other rules
- No calculation fails. Division by zero, overflow, a search for an empty part (other than by
  `contains` or `starts_with`) and a nil argument give nil. `==`, `!=` and `??` accept nil, and `if`,
  `not`, `and` and `or` count it as false.
- `and`, `or` and `??` skip their right side, with its reads and releases, if the left one settles the
  answer.
- A missing key, or a field that a request leaves out, is nil. Nothing is kept under a nil key.
- Each sample request sees the writes of the ones before it.
- `length` and `first` count characters. `lower` and `upper` change only ASCII letters.
- A variable can't hide another. A calculation that nothing uses is dropped, even if it's marked.
- A marked calculation that only one branch uses may run, and be sent, before that branch is chosen, if
  that saves a stage. It never leaves an `if` that it's written in, so put a `release` inside the branch
  if the edge should only get it there.
- Whatever is made under a central-only condition is central-only, even if it's released, and the edge
  can have no effect there.
- A write that depends on a central-only value has to be to a `central` store.
- A `var` can't be given a value of another type, unless it holds a plain `nil` at that point.
- An `edge` variable's value can't release a central-only value, since the mark covers all of it.
- With no size given, a text counts as 100 bytes, an int as 4 and a bool as 1. A kb is 1,000 bytes.
  Sizes that add up to over 2 GB are rounded for the cut.
- If the cut finds both sites as cheap, a calculation stays at the edge. A condition may then move to
  the other site, at the cost of a few bytes, if it's known sooner there.
- The bytes that are reported are those of the encoded messages, with no network headers.
- A file is refused if it nests over 2,000 levels deep, or if a size is over 2^56 bytes.
