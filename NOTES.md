# Notes

## Rules that must always hold
1. The split program gives the same response as the handler that I wrote.
2. It has the same effects, with the same values, in the same order.
3. Neither half uses a value before it has computed or received it.
4. A central-only value is never in a message to the edge.
5. What I marked for the edge or the origin runs there.
6. Any handler without a mistake can be split, and saving bytes never adds a round trip.
7. The halves that are printed are the ones that are run and measured.
8. `respond` ends the request. No message is sent after it.
9. A request that doesn't need the origin makes no round trip and sends no bytes. It needs the origin
   only if it has an effect there, or if one of its own effects or conditions is calculated from a
   value that's marked `origin` or is central-only.
10. A loop never quietly drops items: each gets its pass, until a `break` or a response, or else none
    does. Rules 1 and 2 hold with loops too.
11. The edge learns nothing of a central-only list, not even its length, except what's released.
12. A request never works out a `replace` whose new text isn't a literal, or a `join` whose separator isn't
    one, unless it gets to it in the handler as I wrote it. A variable isn't a literal, even if it holds one.
13. Sizes never change a request's round trips.

## Other rules
The owner has settled these:
- What's calculated from a central-only value is central-only, unless it's released. The author answers
  for what a release gives away: the hash of a four-digit PIN tells the PIN.
- Marking a variable `central` doesn't protect what it's made from, or another read of the same key. The
  author marks the store for that. Only plain `central let s = a` is refused.
- A `release` that's written above an `if` may be sent to a request that takes either branch.
- Reading a store is an effect, and keeps its place in the order.
- A round trip matters more than bytes.
- The growth in compile time and memory that README.md gives for thousands of routes is acceptable.
- A line of the handler may appear more than once in the halves, so long as no request has an effect
  twice. The halves and the compile time don't double with each further `if`.
- A request that needs the origin never makes more round trips so that another can stay at the edge.
- A request doesn't need the origin for a value that's only central-only in other requests. For
  `if is_admin and keys[k] == nil { audit(k) }`, the edge finds by itself that the condition is false for
  a visitor. Once it has settled such a condition, it works out the conditions inside that use only public
  values. So the edge's half may show such a calculation, with any constant in it that isn't marked
  `central`. But a variable that may be assigned under a central-only condition is central-only in every
  request, since the edge mustn't see what it would be given. Using it takes a trip. Declaring a
  variable there isn't assigning it there: only `x = …` is.
- A read inside an `origin let` or a `central let` is an effect of the request's. The mark covers the
  calculation of its key and of its condition, so `origin let x = cache[lower(path)]` needs the origin
  even if x isn't used.
- Each effect takes its earliest stage, even if another branch's requests, which need the origin anyway,
  then make a further trip. But a marked calculation waits for its branch's condition, and may delay an
  effect, if running it sooner would take other requests out of their way.
- A handler has lists, and loops with a stated limit, but no functions of its own.
- A loop over a central-only list runs under a central-only condition, as does its `else`, which has to be
  written. A `break` under such a condition puts the rest of the loop under it, later passes included.
- A loop's passes share one round trip if it uses no `edge` variable and has no edge effect but
  `respond`. A pass that a request doesn't make causes no round trip. A loop of
  `cache[id] ?? products[id]` takes at most one for each miss, and none if all hit.
- The halves may spell out each pass of a loop.
- A loop in another loop's `else` isn't nested in it. The two limits aren't multiplied, and a `break` there
  leaves the loop around them both.
- A loop over a public list can't leave out its `else` under a central-only condition.
- A marked calculation's trip is its own, and isn't caused by a pass that isn't made, though with a lower
  `max` it might have shared a pass's trip.
- `mask(t)` has a `*` for each character of t but the last four, and t's rough size. It can be released,
  in no more round trips than a `hash`. Its name isn't reserved.
- `release(mask(t))` is all stars if the mask would hide nothing. It goes by the `release`, even if t is
  public, so that no mark changes what a handler gives.
- A released mask may be of any text, even one that the request chooses, as in
  `release(mask(first(card, n)))`. The author answers for what that gives away.
- An unmarked calculation runs beside its large input whenever that means fewer estimated bytes and costs
  no request a trip. That holds whether it's written before, inside or after an `if`, and even if a request
  then doesn't use it. Marks, releases and central-only conditions keep their rules. Rule 12 comes first,
  so the large input of such a `replace` or `join` may travel.
- A value that one branch really needs may be sent for both, and the estimate may count every branch and
  pass.
- An estimate is never the author's mistake. One that would pass 2^56 bytes counts as 2^56.

And these were left to us:
- No calculation fails. Division by zero, overflow, a search for an empty part (other than by
  `contains` or `starts_with`) and a nil argument give nil. `==`, `!=` and `??` accept nil, and `if`,
  `not`, `and` and `or` count it as false. Those three always give true or false.
- `and`, `or` and `??` skip their right side, with its reads and releases, if the left one settles the
  answer. The result then isn't calculated from that side, so it doesn't need the origin for it.
- A `replace` or `join` of rule 12 that a central-only left side may skip is central-only, as is what's made
  from it. If that right side has no read or release, its other calculations are placed as they'd be anyway.
- A missing key, or a field that a request leaves out, is nil. Nothing is kept under a nil key.
- Each sample request sees the writes of the ones before it.
- `length`, `first` and `mask` count characters. `lower` and `upper` change only ASCII letters.
- A variable can't hide another. A calculation that nothing uses is dropped, even if it's marked.
- A marked calculation that only one branch uses may run, and be sent, before that branch is chosen, if
  that saves a stage. It never leaves an `if` that it's written in, so put a `release` inside the branch
  if the edge should only get it there.
- Whatever is made under a central-only condition is central-only, even if it's released, and the edge
  can have no effect there.
- A variable that's assigned in a loop which has a central-only `break` is central-only after the loop,
  even with `max 1`.
- In a handler with loops, an effect may wait past its earliest stage, so that a request which skips passes
  needn't come back to the edge just to find the effect's condition or arguments.
- Nothing can follow a `break` in its block. A handler still has to respond after a loop whose passes all
  do, since the list may be empty.
- A write that depends on a central-only value has to be to a `central` store.
- A `var` can't be given a value of another type, unless it holds a plain `nil` at that point.
- An `edge` variable's value can't release a central-only value, since the mark covers all of it.
- With no size given, a list counts as 1,000 bytes, a text as 100, an int as 4 and a bool as 1. An item
  counts as a text, or as its whole list if that's less. A kb is 1,000 bytes.
- A variable that's only another name for a value or a literal adds no calculation, even if it has a size.
  That size counts where the name is used, and a literal keeps its own.
- A calculation that runs ahead is only done for the passes that are made, if that can be known as soon as
  its arguments are. Otherwise its result may be sent for every pass that the limit allows.
- Calculations only run ahead of their conditions if that lowers the handler's estimate, in which a value
  counts for less with each condition that can hold it back.
- A calculation waits for its conditions if it seems to keep doubling, since it could run out of memory in
  a request that skips it. That's if its estimate is over the largest size that's given (or 1 kb) times the
  number of steps. One that adds to an earlier pass's value waits for its own pass's condition.
- If the cut finds both sites as cheap, a calculation stays at the edge. A condition may then move to
  the other site, at the cost of a few bytes, if it's known sooner there.
- The bytes that are reported are those of the encoded messages, with no network headers.
- A file is refused if it nests over 2,000 levels deep, or if a written size is over 2^56 bytes.
