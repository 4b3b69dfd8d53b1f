# Notes

## Open questions about the spec
- **Is what's calculated from a central-only value central-only too?** The spec speaks only of the
  marked value, but sending `key ++ ""` is as bad as sending `key`. So it is. The only way out is
  `release(…)` around a comparison, a `hash` or a `sign`. The author answers for what those give
  away: the hash of a four-digit PIN tells the PIN.
- **Is reading a store an effect?** Here it is, so reads keep their order too, even where swapping
  two would save a round trip.
- **Which matters more, a round trip or bytes?** A round trip. The cut saves bytes only among the
  placements that need no further stage.
- **Does a handler need loops or functions of its own?** It has neither, only branches and early
  responses. Each value is then made at most once, so its size is what it costs to send.

## Rules that must always hold
1. The split program gives the same response as the handler that I wrote.
2. It has the same effects, with the same values, in the same order.
3. Neither half uses a value before it has computed or received it.
4. A central-only value is never in a message to the edge.
5. What I marked for the edge or the origin runs there.
6. Any handler without a mistake can be split, and saving bytes never adds a stage.
7. The halves that are printed are the ones that are run and measured.
