# Notes

## Open questions about the spec
- **Should runs outlive the server?** The spec says only that the viewer uploads them, so they're
  kept in memory, and the viewer uploads them again after a restart.
- **What is a "path" in the busiest paths and the search?** Here it's a whole stack, ranked by the
  samples that ended there. Counting the samples below it too would rank every ancestor of one slow
  function beside that function. Growth that's spread over a branch shows when a tree is expanded.
- **What does folding do to mutual recursion?** It cuts out the whole loop, so `a b a c` becomes
  `a c`. The tree then doesn't show `b` for those samples, but `b`'s total still counts them.
- **Who may see a run?** The spec has one user, so there's no sign-in, and the server listens only
  on the loopback address.
- **Should a line's 60 s keep running while its viewer is being sent replies?** Here they start again
  at each write, as the listener counts them, so a viewer isn't dropped in the middle of a stream
  that it's reading. It can make no new request until the line ends, so it can't keep that up.

## Rules that must always hold
1. A node's samples are exactly its own plus its children's.
2. Recursion never counts a sample twice in a function's total.
3. Hiding functions or folding recursion loses no samples.
4. A handle that I hold means the same thing until I close its tree, whatever is uploaded or deleted.
5. The search gives me the paths whose share grew most, greatest first, and none that didn't grow.
6. An upload is counted whole and once, or not at all.
7. Each of my requests gets exactly one final reply, and a slow one doesn't stop me from browsing.

## Other rules
- A line holds 4 MiB, so a viewer sends a large run as several uploads.
- The server holds 1,000 runs. A run holds 10^15 samples, 1,000,000 stacks and 10,000,000 frames,
  and a stack counts again each time it's uploaded.
- A run's name has 1 to 256 bytes, and a function's 1 to 4,096. Names are compared byte for byte.
- An upload needs at least one stack, and each count is at least 1. An empty stack is the root's own.
- A connection holds 64 open trees, a page 1,000 items, and `hide_prefixes` 256 prefixes.
- When memory runs short, a request that needs more is refused with `over_limit`.
- With 32 requests unanswered, a connection's next one waits, even if it's a `cancel`.
- A request that reuses an unanswered request's id gets `duplicate_id`, whatever else is wrong with
  it, and the first one goes on.
- A `cancel` always succeeds. Its target sends no more items, and ends with `canceled` unless it had
  already done its work.
- Closing a tree doesn't stop the requests that are using it, or close a tree of callers made from it.
- `functions` and `callers` cover all of a tree's samples, even when that's a tree of callers.
  Folding changes no function's total.
- A tree of callers follows each sample from its innermost call of the function. Its paths lead
  outward and leave out that function, and a node's `own` samples are those with no further caller.
- Shares are always of the whole run, even below a node or in a tree of callers.
- An unknown field is a `bad_request`. After a line that has no integer id, even a blank one, or
  after the viewer closes its sending side, the earlier requests are answered and the connection ends.
- A connection is dropped, with whatever it's owed, if a line is too long or takes 60 s to arrive
  (see the open questions), or if the viewer reads none of its replies for 60 s. A shutdown gives it
  up to 4 s.
- A connection that has no open tree and no unanswered request is dropped after 60 s of silence.
