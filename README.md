# Where the Time Went

A profile server. A viewer uploads stack samples over TCP, and browses them as call trees whose
branches are worked out only when they're opened. It can rename or hide functions, fold
recursion, follow a function's callers or callees, compare two runs, search for the paths whose share
of the time grew most, and find the functions that caused it.

    stet build
    tmp/main --port 7070

It listens on 127.0.0.1, has no sign-in, and keeps its runs in memory until it stops. It needs a
memory limit of at least 1 GB, or a full server drops viewers that send long lines. The limit is
`STET_MEMORY`, as in `STET_MEMORY=1G`, or else its container's or the machine's memory.

## A first session

Connect with a tool such as `nc 127.0.0.1 7070`, and send the lines after `>`, one at a time.

    > {"id":1,"op":"upload","run":"monday","samples":[{"stack":["main","step"],"count":6},{"stack":["main","save"],"count":2}]}
    {"id":1,"ok":{"run":"monday","samples":8,"stacks":2,"frames":4}}
    > {"id":2,"op":"upload","run":"friday","samples":[{"stack":["main","step"],"count":6},{"stack":["main","save"],"count":2},{"stack":["main","step","split","split","std::sort"],"count":8}]}
    {"id":2,"ok":{"run":"friday","samples":16,"stacks":3,"frames":9}}
    > {"id":3,"op":"open","run":"friday","baseline":"monday","hide":["main"],"hide_prefixes":["std::"],"fold":true}
    {"id":3,"ok":{"tree":1,"root":{"handle":"1.0.0","total":16,"own":0,"baseline":{"total":8,"own":0},"growth":0,"has_children":true}}}
    > {"id":4,"op":"expand","handle":"1.0.0","limit":1}
    {"id":4,"ok":{"count":2,"children":[{"handle":"1.1.1","function":"step","total":14,"own":6,"baseline":{"total":6,"own":6},"growth":0.125,"has_children":true}]}}
    > {"id":5,"op":"search","handle":"1.0.0"}
    {"id":5,"item":{"handle":"1.2.2","path":["step","split"],"samples":8,"baseline":0,"growth":0.5}}
    {"id":5,"ok":{"count":1}}

## From a slow run to its causes

On a new connection, open the slow run with a good one as its baseline, and ask for the `causes` at
its root.

    > {"id":1,"op":"upload","run":"old","samples":[{"stack":["main","near"],"count":4},{"stack":["main","far"],"count":4},{"stack":["main","write"],"count":2}]}
    {"id":1,"ok":{"run":"old","samples":10,"stacks":3,"frames":6}}
    > {"id":2,"op":"upload","run":"new","samples":[{"stack":["main","near"],"count":4},{"stack":["main","far"],"count":4},{"stack":["main","write"],"count":5},{"stack":["main","near","soft","pow"],"count":3},{"stack":["main","far","soft","pow"],"count":2},{"stack":["main","far","soft","exp"],"count":2}]}
    {"id":2,"ok":{"run":"new","samples":20,"stacks":6,"frames":18}}
    > {"id":3,"op":"open","run":"new","baseline":"old"}
    {"id":3,"ok":{"tree":1,"root":{"handle":"1.0.0","total":20,"own":0,"baseline":{"total":10,"own":0},"growth":0,"has_children":true}}}
    > {"id":4,"op":"causes","handle":"1.0.0"}
    {"id":4,"item":{"handle":"1.4.3","function":"soft","samples":7,"baseline":0,"growth":0.35}}
    {"id":4,"item":{"handle":"1.5.2","function":"write","samples":5,"baseline":2,"growth":0.05}}
    {"id":4,"ok":{"count":2,"rest":{"samples":8,"baseline":8,"growth":-0.4}}}

`soft` gained 35 points over all its call sites, and `write` gained 5. `far` and `near` aren't
blamed for calling `soft`, nor `pow` for being called by it. A cause's handle is for just one of its
places, so to look inside all of them at once, open its `callees`.

    > {"id":5,"op":"callees","tree":1,"function":"soft"}
    {"id":5,"ok":{"tree":2,"root":{"handle":"2.0.0","function":"soft","total":7,"own":0,"baseline":{"total":0,"own":0},"growth":0.35,"has_children":true}}}
    > {"id":6,"op":"expand","handle":"2.0.0"}
    {"id":6,"ok":{"count":2,"children":[{"handle":"2.1.1","function":"pow","total":5,"own":5,"baseline":{"total":0,"own":0},"growth":0.25,"has_children":false},{"handle":"2.0.1","function":"exp","total":2,"own":2,"baseline":{"total":0,"own":0},"growth":0.1,"has_children":false}]}}

That's a tree like any other, so `causes` at its root says what grew inside `soft`.

## Giving functions another name

If a function's name changed between two runs, it looks new and gets the blame. `rename` gives it one
name in both, for that tree alone. On a new connection:

    > {"id":1,"op":"upload","run":"single","samples":[{"stack":["kernel<float>"],"count":4},{"stack":["save"],"count":6}]}
    {"id":1,"ok":{"run":"single","samples":10,"stacks":2,"frames":2}}
    > {"id":2,"op":"upload","run":"double","samples":[{"stack":["kernel<double>"],"count":4},{"stack":["save"],"count":5},{"stack":["soft"]}]}
    {"id":2,"ok":{"run":"double","samples":10,"stacks":3,"frames":3}}
    > {"id":3,"op":"open","run":"double","baseline":"single","rename":[{"from":"kernel<float>","to":"kernel"},{"from":"kernel<double>","to":"kernel"}]}
    {"id":3,"ok":{"tree":1,"root":{"handle":"1.0.0","total":10,"own":0,"baseline":{"total":10,"own":0},"growth":0,"has_children":true}}}
    > {"id":4,"op":"causes","handle":"1.0.0"}
    {"id":4,"item":{"handle":"1.2.1","function":"soft","samples":1,"baseline":0,"growth":0.1}}
    {"id":4,"ok":{"count":1,"rest":{"samples":9,"baseline":10,"growth":-0.1}}}

Without `rename`, the first cause would be `kernel<double>`, with 40 points.

## The protocol

Each line is a JSON object. A request has an integer `id` and an `op`. It gets one final reply with
that id, which has either `ok` or `error`, and a stream sends its `item` lines before that. Requests
start in the order they're sent, but run at the same time, so replies can come in any order.

| `op` | Fields (`?` is optional) | `ok` |
|-|-|-|
| `upload` | `run`, `samples`: a list of `{stack, count?}`, outermost function first | the run's `samples`, `stacks` and `frames` so far |
| `runs` | | `runs`: the same for every run |
| `delete` | `run` | |
| `open` | `run`, `baseline?`, `rename?` (a list of `{from, to}`), `hide?` (names), `hide_prefixes?`, `fold?` | a new `tree`, and its `root` node |
| `expand` | `handle`, `offset?`, `limit?` | a page of `children`, and the `count` of all of them |
| `functions` | `tree`, `offset?`, `limit?` | a page of `functions`, and the `count` of all of them |
| `callers` | `tree`, `function` | a new `tree`, whose `root` is the function and whose children are its callers |
| `callees` | `tree`, `function` | a new `tree`, whose `root` is the function and whose children are what it calls, from all its call sites |
| `paths` | `handle`, `limit?` | streams the busiest paths through that node, then their `count` |
| `search` | `handle`, `limit?` | streams the paths through it whose share grew most, then their `count` |
| `causes` | `handle`, `limit?` | streams the functions below it that made the run slower, then their `count` and the `rest` |
| `cancel` | `request`: an id | |
| `close` | `tree` | |

- **A tree is a snapshot.** Later uploads and deletions don't change it, so open another to see
  them. Trees and handles belong to their connection. Treat a handle as an opaque string.
- **A node** has the samples that passed through it (`total`) and those that ended there (`own`).
  **A function** has the same, over the whole run. **A path** has the `samples` that ended there.
- **With a baseline,** each of those also has the `baseline`'s counts, and `growth`: its share of
  the run minus its share of the baseline. Pages then list what grew most first, and otherwise the
  busiest. Ties go by name.
- **A cause** is the function whose samples grew most, of those that pass through the node and that
  no earlier cause took. It takes them, in both runs, and the `rest` is what nothing took. Causes come
  in the order found, so a later one may have grown more. They end when nothing left grew. Ties go to
  the inner function, and then by name. `search` and `causes` need a baseline.
- **Renaming** applies to both runs, and to the trees of callers and callees made from that tree.
  `from` is a whole uploaded name, and is ignored if neither run has it. Each name is looked up once,
  so with `a` to `b` and `b` to `c`, `a` shows as `b`. Functions that get one name are one function,
  whose `total` counts a sample once even if several of them were in it. Replies, ties, hiding,
  folding and a request's `function` all go by the new names. Each name has 1 to 65,536 bytes, and no
  two pairs may have the same `from`.
- **A hidden function's** own samples go to its nearest visible caller, or else to the root.
- **Folding** cuts out each loop, so `a a b` becomes `a b`, and `a b a c` becomes `a c`.
- **An error** has a `message` and a `code`: `bad_request`, `unknown_run`, `unknown_tree`,
  `unknown_handle`, `unknown_function`, `no_baseline`, `over_limit`, `duplicate_id`, `canceled`, or
  `failed` for a bug. If its `id` is null and it has no `line`, the server reads no more from the
  connection.
- **A bad line** is one that's over 4 MiB, or is neither blank nor a UTF-8 JSON object with an
  integer id. After a connection's first object with an id, it's skipped, and gets one error such as
  `{"id":null,"line":4,"error":{"code":"bad_request","message":"the line isn't UTF-8"}}`. `line`
  counts all of the connection's lines from 1, and a long line's code is `over_limit`. Before that
  first object, a bad line ends the connection. A blank line gets no reply.
- **Leave a place for a `cancel`.** With 32 requests unanswered, the next one waits, even a `cancel`.
  So a viewer that may want to cancel should leave at most 31 unanswered.

`count` is 1 by default and `limit` is 100. NOTES.md has the quotas and the finer rules.

## What's proved

These hold in both runs of a comparison, for the functions that work out the answers, whenever those
return. Each item ends with where its proof stops, and that part is only tested.

- **Nodes.** A node's total is the uploaded samples whose paths lead through it, and its own are
  those whose paths end there, in a tree of callers or callees too. Its samples equal its own plus
  its children's. It has one child for each function that comes next, and no others. *Only tested:*
  its function's name in a reply, and `has_children`.
- **Renaming.** An uploaded name that's a pair's `from` becomes that pair's `to`, and any other stays
  as it is. A tree's functions are just the resulting names that aren't hidden, each once. *Only
  tested:* refusing a bad `rename`. That it changes no run and no other tree comes from their being
  immutable, and is tested too.
- **Hiding and folding.** A stack's path is the stack under its new names, without those that are
  hidden, and if the tree is folded, without its loops. So the root has every sample, whatever is
  renamed or hidden. A folded stack has no function twice, shows no call that wasn't in it, and begins
  and ends as it did. *Only tested:* that an `open` passes on the runs and the options that it names.
- **Functions.** A function's total counts once each uploaded sample that has it, however many
  functions were given its name, and so does the root of its tree of callers or callees. Its own
  samples are those in which it's the innermost that isn't hidden. *Only tested:* that a `callers` or
  a `callees` passes on its function and its direction, and copying those figures and the name into a
  reply.
- **Causes.** The causes and the rest add up to the node's total. A cause has just the samples that
  have its function below the node and have no earlier cause, so none is blamed twice. Those grew,
  and no function's grew more among the samples then left. Unless the limit is filled, no function's
  samples grew in the rest. A cause's report has its name and its counts, and its handle leads to a
  node of that function. *Only tested:* who wins a tie, which of its nodes the handle is for, that a
  request passes on its node and its limit and streams each cause, and copying the rest into the
  reply.
- **Handles.** The handle in the report of a node or a path leads back to that very node in its
  tree. A tree's id stands for the same unchanging tree until it's closed, and is never given to
  another on that connection. *Only tested:* that a request looks up, and a reply names, the right
  tree id.
- **Order.** Children and functions are sorted by their samples or their exact growth, with ties by
  name. So are the busiest paths and the search, which have no path twice. The search has only paths
  whose share grew, and leaves one out only when its limit is filled with others that come before
  it. *Only tested:* that a request ranks the right paths, and that its pages or items follow that
  order.
- **Uploads.** An upload's stacks and counts are added to its run as they were sent, in one change.
  A request makes that change at most once, and gets an error exactly when it isn't committed. The
  change is refused only at a quota, and then alters nothing. No other run changes, and a snapshot
  has all of a run's uploads. *Only tested:* reading the JSON, and the list of `runs`. That a change
  is committed whole and once, and that a push makes a queue longer, is taken from std's
  `shared_state`.
- **Replies.** Each line that's read, unless it's blank, gets exactly one of an error, a final reply
  and a background job. A job gives its own request one final reply, after any items. A request's id is taken until
  that reply, and the outbox accepts no item or final reply for an id that isn't taken, and no item
  after a cancel. *Only tested:* that the reading loop passes on every line and every job, that a
  job comes to an end, and that what's in the outbox has the right id in its text and reaches the
  viewer.
- **Bad lines.** A line that's skipped starts no command, and gets one error, with the number that
  the reading loop gives it. A blank one gets nothing. The reader counts each line that it returns
  once. After a request, the loop returns only when the reader says that the viewer has stopped
  sending. *Only tested:* finding where lines end and which are bad or blank, that the loop passes
  on the reader's count, and that no line makes the connection fail instead.

src/views.stet has the claims that tie the figures to the uploads. `stet prove --list-claims` lists
them all.

## What's only tested

- The parts named above, and the replies' JSON, with its baselines and `growth`. A slow model checks
  whole trees of generated runs, with counts that nearly fill a run. It also checks generated sessions
  of two viewers over the protocol, who page and reuse handles between uploads and deletions.
- That a slow request doesn't hold up browsing, concurrent viewers, streaming, canceling and shutdown,
  on a simulated network. So are the sizes of names, pages and `hide_prefixes`, and the 60 s limits.
- The largest runs and lines, 32 unanswered requests, and running short of memory, which the
  scripts in test/ try on the built server. One has 16 viewers send lines of nearly 4 MiB to a full
  server of 1 GB. Comparing two runs of a million distinct stacks takes
  about 2 s to open.
- That 1,000 causes in two such runs, over 3,000 functions, take under 10 s. They take about 1.3 s.
  Each cause costs a pass over the functions, so by hand, 2 million functions took 3.5 s, and the 20
  million that two runs can hold took 37 s.
- A `rename` that fills a line, which takes about 0.3 s, and one that makes a path too large for
  memory, which costs only that request.

Overflow and indexes are checked at run time. A failed check ends its request or its connection.

## The code

| In src/ | |
|-|-|
| batches, runs | uploads, and the runs that connections share |
| stacks, renames, profiles, trees, views | a snapshot under its new names and without its hidden functions, and its call tree |
| functions, rankings, causes, reports | the answers |
| protocol, refusal, commands | the requests, and the first step of each |
| talk, lines | a connection, and reading its lines |
| jobs, effort, outbox, handles | a connection's background work and its state |
| proofs/ | the lemmas that the claims rest on |
| model.tests, sessions.tests | the slow model, and the sessions that are compared with it |
| garbling.tests | the bad lines that tests draw |
