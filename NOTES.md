# Notes

## Open questions about the spec
- **Should runs outlive the server?** The spec says only that the viewer uploads them, so they're
  kept in memory, and the viewer uploads them again after a restart.
- **What is a "path" in the busiest paths and the search?** Here it's a whole stack, ranked by the
  samples that ended there. Counting the samples below it too would rank every ancestor of one slow
  function beside that function. But a branch that grew by 40 points over 1,000 leaves comes after
  one leaf that grew by 1, and only shows when the tree is expanded. The alternative is to rank
  branches too.
- **What does folding do to mutual recursion?** It cuts out the whole loop, so `a b a c` becomes
  `a c`. The tree then doesn't show `b` for those samples, but `b`'s total still counts them.
- **Who may see a run?** The spec has one user, so there's no sign-in, and the server listens only
  on the loopback address.
- **Should a line's 60 s keep running while its viewer is being sent replies?** Here they start again
  at each write, as the listener counts them, so a viewer isn't dropped in the middle of a stream
  that it's reading. It can make no new request until the line ends, so it can't keep that up.
- **Should a viewer that reads a long stream slowly keep its handles?** The server can't see small
  reads through TCP's buffers, so at about 1 KB a second it's dropped as if it read nothing. The
  alternative is never to drop a viewer that has a tree, which lets a stuck one keep its memory.
- **Should a line that's too long, or isn't JSON, cost a viewer its handles?** It ends the
  connection, even if it's an upload with one name in Latin-1. The alternative is to skip the line,
  with an error that has no id.
- **Is it enough to give the server 1 GB?** With a limit of 256 MB that's nearly used up, reading
  several long lines at once can end their connections, before their ids are known. That wasn't seen
  with 1 GB. The alternative is a much shorter line, and so more uploads.
- **Are the quotas large enough?** The spec has none. 10,000 samples that are 1,000 calls deep fill
  a run, even if it's to be folded, and one name of over 4,096 bytes has its whole upload refused.
- **Should it be safe to send an upload again?** It's counted again. So a viewer that lost the reply
  has to look at `runs` first. The alternative is a key on each upload.
- **Should a `cancel` get past 32 unanswered requests?** It waits its turn, so a viewer that may want
  to cancel has to leave a place for it. The alternative is to refuse a 33rd request, and read on.

## Rules that must always hold
1. A node's samples are exactly its own plus its children's.
2. Recursion never counts a sample twice in a function's total.
3. Hiding functions or folding recursion loses no samples.
4. A handle that I hold means the same thing until I close its tree, whatever is uploaded or deleted.
5. The search gives me the paths whose share grew most, greatest first, and none that didn't grow.
6. An upload is counted whole and once, or not at all.
7. Each of my requests gets exactly one final reply, and a slow one doesn't stop me from browsing.

## Other rules
- A line holds 4 MiB, so a viewer sends a large run as several uploads.
- The server holds 1,000 runs. A run holds 10^15 samples, 1,000,000 stacks and 10,000,000 frames,
  and a stack counts again each time it's uploaded.
- A run's name has 1 to 256 bytes, and a function's 1 to 4,096. Names are compared byte for byte.
- An upload needs at least one stack, and each count is at least 1. An empty stack is the root's own.
- A connection holds 64 open trees, a page 1,000 items, and `hide_prefixes` 256 prefixes.
- When memory runs short, a request that needs more is refused with `over_limit`, and its viewer
  keeps its handles. But a connection ends if there's no room even to read its line.
- With 32 requests unanswered, a connection's next one waits, even if it's a `cancel`.
- A request that reuses an unanswered request's id gets `duplicate_id`, whatever else is wrong with
  it, and the first one goes on.
- A `cancel` always succeeds. Its target sends no more items, and ends with `canceled` unless it had
  already done its work.
- Closing a tree doesn't stop the requests that are using it, or close a tree of callers made from it.
- `functions` and `callers` cover all of a tree's samples, even when that's a tree of callers.
  Folding changes no function's total.
- A tree of callers follows each sample from its innermost call of the function. Its paths lead
  outward and leave out that function, and a node's `own` samples are those with no further caller.
- Shares are always of the whole run, even below a node or in a tree of callers.
- An unknown field is a `bad_request`. After a line that isn't UTF-8 JSON with an integer id, even a
  blank one, or after the viewer closes its sending side, the earlier requests are answered and the
  connection ends.
- A connection is dropped, with whatever it's owed, if a line is too long or takes 60 s to arrive,
  or if the viewer reads too little for more to be sent for 60 s (see the open questions). A shutdown
  gives it up to 4 s.
- A connection that has no open tree and no unanswered request is dropped after 60 s of silence.
