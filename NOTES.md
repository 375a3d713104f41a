# Notes

## Open questions about the spec
- **Should runs outlive the server?** The spec says only that the viewer uploads them, so they're
  kept in memory, and the viewer uploads them again after a restart.
- **What is a "path" in the busiest paths and the search?** Here it's a whole stack, ranked by the
  samples that ended there. Counting the samples below it too would rank every ancestor of one slow
  function beside that function. Growth that's spread over a branch shows when a tree is expanded.
- **What does folding do to mutual recursion?** It cuts out the whole loop, so `a b a c` becomes
  `a c`. The tree then doesn't show `b` for those samples, but `b`'s total still counts them.
- **Who may see a run?** The spec has one user, so there's no sign-in, and the server listens only
  on the loopback address.

## Rules that must always hold
1. A node's samples are exactly its own plus its children's.
2. Recursion never counts a sample twice in a function's total.
3. Hiding functions or folding recursion loses no samples.
4. A handle that I hold means the same thing until I close its tree, whatever is uploaded or deleted.
5. The search gives me the paths whose share grew most, greatest first, and none that didn't grow.
6. An upload is counted whole and once, or not at all.
7. Each of my requests gets exactly one final reply, and a slow one doesn't stop me from browsing.
