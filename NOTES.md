# Notes

## Rules that must always hold
1. In every kind of tree, a node's samples are exactly its own plus its children's.
2. Recursion never counts a sample twice in a function's total, or in a tree of its callers or callees.
3. Renaming, hiding and folding lose no samples, in either run. They change no stored run, and no
   other tree.
4. A handle that I hold leads to the node it was given for until I close its tree, whatever is
   uploaded or deleted. After that, or on another connection, it gets an error while the server runs.
5. The search gives me the paths whose share grew most, greatest first, and none that didn't grow.
6. The causes and the rest add up exactly to the node's total, in both runs, and no sample is blamed
   twice. Each cause grew, and no function grew more among the samples then left.
7. An upload is counted whole and once, or not at all. If it has a key, that holds however often I
   send it.
8. Each of my requests gets exactly one final reply, and a slow one doesn't stop me from browsing.
9. Once I've made a request, nothing that a line holds costs me a handle or a reply that I'm owed. A
   skipped line changes nothing, and I'm told once which line it was.

## Other rules

### Uploads
- An upload needs at least one stack, and each count is at least 1. An empty stack is the root's own.
- A run's name has 1 to 256 bytes, and a function's 1 to 65,536. Names are compared byte for byte.
- A `key` of null is a `bad_request`, and doesn't stand for no key.
- The server holds 1,000 runs. A run holds 10^15 samples, 1,000,000 stacks and 10,000,000 frames,
  and a stack counts again each time it's uploaded.

### Trees
- A connection holds 64 open trees, a page or a list of causes 1,000 items, and `hide_prefixes` 256
  prefixes. Only the size of a line limits the number of pairs in a `rename`.
- Closing a tree doesn't stop the requests that are using it, or close a tree of callers or callees
  made from it.
- `functions`, `callers` and `callees` cover all of a snapshot's samples, whatever kind of tree
  they're given.
- A tree of callers follows each sample from its innermost call of the function. Its paths lead
  outward and leave out that function, and a node's `own` samples are those with no further caller.
- A tree of callees follows each sample from its outermost call of the function. Its paths lead
  inward and leave out that call. Folding applies from that call on, so a function that folding cut
  out of the source tree still has its callees.
- Shares are always of the whole run, even below a node or in a tree of callers or callees.
- `paths` and `search` rank whole stacks, and not branches. So a branch that grew by 40 points over
  1,000 leaves comes after one leaf that grew by 1.

### Causes
- A node's own function can be a cause only where it's called again below that node.
- Of two causes that tie, the inner one is the one that comes furthest from the node on any path
  through the node, or in a tree of callers, nearest. That counts every call of a recursive function,
  paths already taken, and paths that only the baseline has.
- A cause's handle is for its first node below the one asked about, on the path that `search` would
  rank first of those that it took. That node's figures are its own, and not the cause's.

### Requests and lines
- An unknown field is a `bad_request`. A refused request counts as a connection's first object with
  an id. An id that's given twice, or doesn't fit in 64 bits, makes a bad line.
- A request that reuses an unanswered request's id gets `duplicate_id`, whatever else is wrong with
  it, and the first one goes on.
- A `cancel` always succeeds. Its target sends no more items, and ends with `canceled` unless it had
  already done its work.
- A line's 4 MiB don't include its LF or CR LF.
- A blank line is empty, or has only spaces, tabs and carriage returns. Over 4 MiB, it's a bad line.
- A skipped line's error is sent when the line has ended, and says so if the line isn't UTF-8.
  Skipping a line takes no more memory than reading the longest allowed one.

### Connections
- The server takes one connection for each 8 MB of its memory limit, so 128 at 1 GB, and at most three
  quarters of its limit on open files. The next is told `over_limit`, that the server is full, unless
  it can take the place of one that has sent nothing yet.
- A connection that has no open tree and no unanswered request is dropped after 60 s of silence. One
  with an open tree keeps its place however long it's silent.
- A connection is dropped, with whatever it's owed, if a line takes 60 s to arrive, even one that's
  being skipped. The 60 s start again at each write to the viewer.
- It's also dropped if the viewer reads too little for more to be sent for 60 s. One that reads 2 KB
  a second is dropped, and one that reads 3 KB is kept. A shutdown gives it up to 4 s.
- If a viewer's input is waiting after the server was paused, as by Ctrl-Z, the viewer has at least 5 s
  more to finish its line or to read. Otherwise the pause counts toward its 60 s.
- While a viewer leaves its replies unread, the server still takes in 4 MiB of its lines, and skips
  any that are too long unless they come after some 256 KiB of others. A viewer that sends more than
  that has to read as it writes.
- After the viewer closes its sending side, the earlier requests are answered and the connection ends.
  A last line with no newline doesn't run. Unless it's blank, it gets an error with no `line`, which
  is `over_limit` if it's too long.

### Limits of time and memory
- `expand` keeps nothing between pages, so each page goes over all the paths through its node. In two
  runs of a million stacks that takes 0.03 s, so 50,000 children take 15 s at the default `limit`.
- A tree keeps its list of functions, at about 40 bytes each, from the first `functions` until it's
  closed. A page that's asked for before the list is ready, or when there's no memory to keep it,
  takes as long as the first.
- A path is sent whole, though under long new names it may be far larger than its upload. If there's
  no memory for it, its stream ends with `over_limit`. Queuing it holds up other requests for about
  1 s per GB.
- When memory runs short, a request that needs more is refused with `over_limit`, and its viewer
  keeps its handles. A large upload then gets `over_limit` even if its samples are malformed. But a
  connection ends if there's no room even to read its line.
- Comparing two of the largest runs can get `over_limit` at `open` on a server of 1 GB.
- Deleting a run may free little memory if it was uploaded a sample at a time, in turns with other
  runs. When four such runs had filled 1 GB, deleting three left large uploads 15% of a fresh server's
  room. It all comes back when the last is deleted, and uploads of 100 samples don't have this effect.
