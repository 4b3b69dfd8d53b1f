# Notes

README.md explains the words that are used here.

## Rules that must always hold
1. The split program has the same effects as the handler that I wrote, with the same values and in the same
   order. The response is one of them.
2. Neither half uses a value before it has computed or received it.
3. A central-only value is never in a message to the edge. The edge learns nothing of a central-only list,
   not even its length, except what's released.
4. What I marked for the edge or the origin runs there.
5. Any handler without a mistake can be split.
6. A round trip matters more than bytes. Saving bytes never adds one, and sizes never change a request's.
7. The halves that are printed are the ones that are run and measured.
8. `respond` ends the request. No message is sent after it.
9. A request that doesn't need the origin makes no round trip and sends no bytes. It needs the origin
   only if it has an effect there, or if one of its own effects or conditions is calculated from a
   value that's marked `origin` or is central-only.
10. A loop never quietly drops items: each gets its pass, until a `break` or a response, or else none does.
11. A request never works out a `replace` whose new text isn't a literal, or a `join` whose separator isn't
    one, unless it gets to it in the handler as I wrote it. A variable isn't a literal, even if it holds one.

## Other rules

### Values and variables
- No calculation fails. Division by zero, overflow, a search for an empty part (other than by `contains` or
  `starts_with`) and a nil argument give nil. `==`, `!=` and `??` accept nil, and `if` counts it as false.
- `and`, `or` and `??` skip their right side, with its reads and releases, if the left one settles the
  answer. The result then isn't calculated from that side, so it doesn't need the origin for it.
- `length`, `first` and `mask` count characters. `lower` and `upper` change only ASCII letters. The name
  `mask` isn't reserved.
- A missing key, or a field that a request leaves out, is nil. Nothing is kept under a nil key.
- A variable can't hide another. A `var` can't be given a value of another type, unless it holds a plain
  `nil` at that point.
- A loop in another loop's `else` isn't nested in it. The two limits aren't multiplied, and a `break` there
  leaves the loop around them both.
- Nothing can follow a `break` in its block. A handler still has to respond after a loop whose passes all
  do, since the list may be empty.
- A file is refused if it nests over 2,000 levels deep, or if a written size is over 2^56 bytes.

### Secrets
- Marking a variable `central` doesn't protect what it's made from, or another read of the same key. The
  author marks the store for that. Only plain `central let s = a` is refused.
- What's made under a central-only condition stays central-only even if it's released, and the edge can have
  no effect there. A write that depends on a central-only value has to be to a `central` store.
- A variable that may be assigned under a central-only condition is central-only in every request, so using
  it takes a trip. Declaring it there isn't assigning it. One that's assigned in a loop which has a
  central-only `break` is central-only after the loop, even with `max 1`.
- Any other value that's only central-only in other requests doesn't make this one need the origin. For
  `if is_admin and keys[k] == nil { audit(k) }`, the edge finds by itself that the condition is false for a
  visitor. It then works out the conditions inside that use only public values, so its half may show those,
  with any constant that isn't marked `central`.
- A `replace` or a `join` of rule 11 that a central-only left side may skip is central-only. If that right
  side has no read or release, its other calculations are placed as they'd be anyway.
- An `edge` variable's value can't release a central-only value, since the mark covers all of it.
- `release(mask(t))` hides a short text even if t is public, so that no mark changes what a handler gives.
  The halves print that `release`. It takes no more round trips than releasing a `hash`.

### Stages and round trips
- Each effect takes its earliest stage, even if another branch's requests, which need the origin anyway,
  then make a further trip. But none of those makes more so that another can stay at the edge. An effect
  may come later in two cases:
  - A marked calculation waits for its branch's condition, if running it sooner would take other requests
    out of their way.
  - In a handler with loops, an effect may wait so that a request which skips passes needn't come back to
    the edge just to find its condition or arguments.
- A marked calculation or a `release` that's written above an `if` may run, and be sent, whichever branch a
  request takes. It never leaves an `if` that it's written in, so put a `release` inside the branch if the
  edge should only get it there.
- A calculation that nothing uses is dropped, even if it's marked. But a read is an effect, and a mark covers
  its key and its condition, so `origin let x = cache[lower(path)]` needs the origin even if x isn't used.
- The edge may do a stage of the origin's, but never the other way around. A line of the handler may then
  appear more than once, but the halves and the compile time don't double with each further `if`.

### Sizes and bytes
- With no size given, a list counts as 1,000 bytes, a text as 100, an int as 4 and a bool as 1. An item
  counts as a text, or as its whole list if that's less, and `mask(t)` counts as t. A kb is 1,000 bytes.
- An estimate is never the author's mistake. One that would pass 2^56 bytes counts as 2^56.
- A variable that's only another name for a value or a literal adds no calculation, even if it has a size.
  A literal keeps its own size, and any other value counts by the name that was used last. So after
  `let tag ~10 = body`, `body ++ tag` counts as 20 bytes, and `tag ++ body` as twice the body.
- Calculations only run ahead of their conditions if that lowers the handler's estimate, in which a value
  counts for less with each condition that can hold it back. None runs ahead of a central-only condition.
- A calculation that runs ahead is only done for the passes that are made, if that can be known as soon as
  its arguments are. Otherwise its result may be sent for every pass that the limit allows. Nothing else is
  sent for a pass that isn't made.
- A calculation waits for its conditions if it seems to keep doubling, since it could run out of memory in
  a request that skips it. That's if its estimate is over the largest size that's given (or 1 kb) times the
  number of steps. One that adds to an earlier pass's value waits for its own pass's condition.
- If the cut finds both sites as cheap, a calculation stays at the edge. A condition may then move to
  the other site, at the cost of a few bytes, if it's known sooner there.

### The report
- Each sample request sees the writes of the ones before it.
- The bytes that are reported are those of the encoded messages, with no network headers.
