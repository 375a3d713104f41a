# Where the Time Went

This server tells you why a program got slower. You sample the program's call stack during a slow run
and during a good one, and upload both sets of samples. The server then names the functions whose
share of the time grew. You can also browse any run as a call tree, follow a function's callers or
callees, and rename, hide or fold what's in the way.

A client, which this page calls a viewer, sends one JSON request on each line of a TCP connection.

## Starting the server

    stet build
    tmp/main --port 7070

It listens only on 127.0.0.1, and has no sign-in. It keeps its runs in memory, so you upload them
again after a restart.

Give it a memory limit of at least 1 GB. With that much, 16 viewers can send lines of nearly 4 MiB
while it's full, and with less it may drop them. The limit is `STET_MEMORY`, as in `STET_MEMORY=1G`,
or else its container's or the machine's memory.

## Finding out why a run is slow

Connect with a tool such as `nc 127.0.0.1 7070`, and send the lines after `>`, one at a time. The
other lines are the server's replies. Until you open a tree, a minute of silence ends the connection.

First upload the good run and the slow one. Each stack begins with its outermost function, and its
`count` is the number of samples that showed it.

    > {"id":1,"op":"upload","run":"old","samples":[{"stack":["main","near"],"count":4},{"stack":["main","far"],"count":4},{"stack":["main","write"],"count":2}]}
    {"id":1,"ok":{"run":"old","samples":10,"stacks":3,"frames":6}}
    > {"id":2,"op":"upload","run":"new","samples":[{"stack":["main","near"],"count":4},{"stack":["main","far"],"count":4},{"stack":["main","write"],"count":5},{"stack":["main","near","soft","pow"],"count":3},{"stack":["main","far","soft","pow"],"count":2},{"stack":["main","far","soft","exp"],"count":2}]}
    {"id":2,"ok":{"run":"new","samples":20,"stacks":6,"frames":18}}

Then open the slow run with the good one as its baseline. That gives you a tree, and a handle for the
tree's root. Ask for the `causes` there.

    > {"id":3,"op":"open","run":"new","baseline":"old"}
    {"id":3,"ok":{"tree":1,"root":{"handle":"1.0.0","total":20,"own":0,"baseline":{"total":10,"own":0},"growth":0,"has_children":true}}}
    > {"id":4,"op":"causes","handle":"1.0.0"}
    {"id":4,"item":{"handle":"1.4.3","function":"soft","samples":7,"baseline":0,"growth":0.35}}
    {"id":4,"item":{"handle":"1.5.2","function":"write","samples":5,"baseline":2,"growth":0.05}}
    {"id":4,"ok":{"count":2,"rest":{"samples":8,"baseline":8,"growth":-0.4}}}

`soft` made the run slower. Over all its call sites, it went from none of the samples to 7 of 20, so
its share grew by 35 points. `write` gained 5 more. `far` and `near` aren't blamed for calling
`soft`, nor is `pow` for being called by it.

A cause's handle is for just one of the places where it's called. To look inside all of them at once,
open its `callees`.

    > {"id":5,"op":"callees","tree":1,"function":"soft"}
    {"id":5,"ok":{"tree":2,"root":{"handle":"2.0.0","function":"soft","total":7,"own":0,"baseline":{"total":0,"own":0},"growth":0.35,"has_children":true}}}
    > {"id":6,"op":"expand","handle":"2.0.0"}
    {"id":6,"ok":{"count":2,"children":[{"handle":"2.1.1","function":"pow","total":5,"own":5,"baseline":{"total":0,"own":0},"growth":0.25,"has_children":false},{"handle":"2.0.1","function":"exp","total":2,"own":2,"baseline":{"total":0,"own":0},"growth":0.1,"has_children":false}]}}

That's a tree like any other, so `causes` at its root says what grew inside `soft`.

Ask for `causes` of a tree that isn't folded. It doesn't see the calls that folding cut out, so if
`sort key sort` is what grew, a folded tree blames `sort` and never names `key`.

## Browsing a tree

This session and the later ones each use a new connection. The server numbers the trees of all its
connections together, so you get the numbers shown if you run the sessions in order on a new server.

This tree hides `main` and the standard library, and folds recursion. `expand` lists a node's
children, and `search` lists the whole paths whose share grew most.

    > {"id":1,"op":"upload","run":"monday","samples":[{"stack":["main","step"],"count":6},{"stack":["main","save"],"count":2}]}
    {"id":1,"ok":{"run":"monday","samples":8,"stacks":2,"frames":4}}
    > {"id":2,"op":"upload","run":"friday","samples":[{"stack":["main","step"],"count":6},{"stack":["main","save"],"count":2},{"stack":["main","step","split","split","std::sort"],"count":8}]}
    {"id":2,"ok":{"run":"friday","samples":16,"stacks":3,"frames":9}}
    > {"id":3,"op":"open","run":"friday","baseline":"monday","hide":["main"],"hide_prefixes":["std::"],"fold":true}
    {"id":3,"ok":{"tree":3,"root":{"handle":"3.0.0","total":16,"own":0,"baseline":{"total":8,"own":0},"growth":0,"has_children":true}}}
    > {"id":4,"op":"expand","handle":"3.0.0","limit":1}
    {"id":4,"ok":{"count":2,"children":[{"handle":"3.1.1","function":"step","total":14,"own":6,"baseline":{"total":6,"own":6},"growth":0.125,"has_children":true}]}}
    > {"id":5,"op":"search","handle":"3.0.0"}
    {"id":5,"item":{"handle":"3.2.2","path":["step","split"],"samples":8,"baseline":0,"growth":0.5}}
    {"id":5,"ok":{"count":1}}

## Giving functions another name

If a function's name changed between two runs, it looks new and gets the blame. `rename` gives it one
name in both, for that tree alone.

    > {"id":1,"op":"upload","run":"single","samples":[{"stack":["kernel<float>"],"count":4},{"stack":["save"],"count":6}]}
    {"id":1,"ok":{"run":"single","samples":10,"stacks":2,"frames":2}}
    > {"id":2,"op":"upload","run":"double","samples":[{"stack":["kernel<double>"],"count":4},{"stack":["save"],"count":5},{"stack":["soft"]}]}
    {"id":2,"ok":{"run":"double","samples":10,"stacks":3,"frames":3}}
    > {"id":3,"op":"open","run":"double","baseline":"single","rename":[{"from":"kernel<float>","to":"kernel"},{"from":"kernel<double>","to":"kernel"}]}
    {"id":3,"ok":{"tree":4,"root":{"handle":"4.0.0","total":10,"own":0,"baseline":{"total":10,"own":0},"growth":0,"has_children":true}}}
    > {"id":4,"op":"causes","handle":"4.0.0"}
    {"id":4,"item":{"handle":"4.2.1","function":"soft","samples":1,"baseline":0,"growth":0.1}}
    {"id":4,"ok":{"count":1,"rest":{"samples":9,"baseline":10,"growth":-0.1}}}

Without `rename`, the first cause would be `kernel<double>`, with 40 points.

## Sending an upload again

If a connection ends before an upload's reply comes, the upload may have counted, or may count a
moment later. So give each upload a `key` of its own, and send again those that got no reply. A run
counts one upload with each key, from whatever connections.

    > {"id":1,"op":"upload","run":"sunday","key":"part 1","samples":[{"stack":["main","step"],"count":6}]}
    {"id":1,"ok":{"run":"sunday","samples":6,"stacks":1,"frames":2}}
    > {"id":2,"op":"upload","run":"sunday","key":"part 1","samples":[{"stack":["main","step"],"count":6}]}
    {"id":2,"error":{"code":"duplicate_key","message":"the run has counted an upload with this key"}}

After either reply, the run has those samples once.

## The protocol

Each line is a JSON object. A request has an integer `id` and an `op`. It gets one final reply with
that id, which has either `ok` or `error`, and a stream sends its `item` lines before that. Requests
start in the order they're sent, but run at the same time, so replies can come in any order.

| `op` | Fields (`?` is optional) | `ok` |
|-|-|-|
| `upload` | `run`, `samples`: a list of `{stack, count?}`, outermost function first, `key?` | the run's `samples`, `stacks` and `frames` so far |
| `runs` | | `runs`: the same for every run |
| `delete` | `run` | |
| `open` | `run`, `baseline?`, `rename?` (a list of `{from, to}`), `hide?` (names), `hide_prefixes?`, `fold?` | a new `tree`, and its `root` node |
| `expand` | `handle`, `offset?`, `limit?` | a page of `children`, and the `count` of all of them |
| `functions` | `tree`, `offset?`, `limit?` | a page of `functions`, and the `count` of all of them |
| `callers` | `tree`, `function` | a new `tree`, whose `root` is the function and whose children are its callers |
| `callees` | `tree`, `function` | a new `tree`, whose `root` is the function and whose children are what it calls, from all its call sites |
| `paths` | `handle`, `limit?` | streams the busiest paths through that node, then their `count` |
| `search` | `handle`, `limit?` | streams the paths through it whose share grew most, then their `count` |
| `causes` | `handle`, `limit?` | streams the functions below it that made the run slower, then their `count` and the `rest` |
| `cancel` | `request`: an id | |
| `close` | `tree` | |

- **A key** is text of 1 to 256 bytes, compared byte for byte. Once a run has counted an upload with
  it, a later well-formed one adds nothing, whatever its samples, and gets `duplicate_key`, even if the
  run is full. When memory is short, it may get `over_limit` instead. A refused upload doesn't use up
  its key. Each run has its own keys, and deleting it forgets them. An upload with no key counts every
  time.
- **A tree is a snapshot.** Later uploads and deletions don't change it, so open another to see
  them. Treat a handle as an opaque string.
- **Trees and handles belong to their connection,** and get `unknown_tree` on any other. That holds
  only while the server runs. After a restart it numbers trees from 1 again, so an old handle or
  number may name another tree's node with no error. Throw them away when a connection ends.
- **A node** has the samples that passed through it (`total`) and those that ended there (`own`).
  **A function** has the same, over the whole run. **A path** has the `samples` that ended there.
- **With a baseline,** each of those also has the `baseline`'s counts, and `growth`: its share of
  the run minus its share of the baseline. Pages then list what grew most first, and otherwise the
  busiest. Ties go by name.
- **A cause** is the function whose samples grew most, of those that pass through the node and that
  no earlier cause took. It takes them, in both runs, and the `rest` is what nothing took. Causes come
  in the order found, so a later one may have grown more. They end when nothing left grew. Ties go to
  the inner function, and then by name. `search` and `causes` need a baseline.
- **A tree renames, then hides, then folds,** in both runs. So do the trees of callers and callees
  that are made from it.
- **Renaming** looks up each whole uploaded name once. So with `a` to `b` and `b` to `c`, `a` shows as
  `b`, whatever the order of the pairs. Two names can be swapped, a name may be renamed to itself, and
  a `from` that neither run has is ignored. Each name has 1 to 65,536 bytes. Giving any `from` twice
  is a `bad_request`, even if both pairs agree. Replies, ties, hiding, folding and a request's
  `function` all go by the new names.
- **Functions that get one name** are one function, so a call between them is recursion. Its `own` is
  the sum of theirs, but its `total` counts a sample once even if several of them were in it.
- **A hidden function's** own samples go to its nearest visible caller, or else to the root.
- **Folding** cuts out each loop, so `a a b` becomes `a b`, and `a b a c` becomes `a c`. It changes no
  function's `total`, so `b`'s still counts those samples.
- **An error** has a `message` and a `code`: `bad_request`, `unknown_run`, `unknown_tree`,
  `unknown_handle`, `unknown_function`, `no_baseline`, `over_limit`, `duplicate_id`, `duplicate_key`,
  `canceled`, or `failed` for a bug. If its `id` is null and it has no `line`, the server reads no more
  from the connection.
- **A bad line** is one that's over 4 MiB, or is neither blank nor a UTF-8 JSON object with an
  integer id. After a connection's first object with an id, it's skipped, and gets one error such as
  `{"id":null,"line":4,"error":{"code":"bad_request","message":"the line isn't UTF-8"}}`. `line`
  counts all of the connection's lines from 1, and a long line's code is `over_limit`. Before that
  first object, a bad line ends the connection. A blank line gets no reply.
- **Leave a place for a `cancel`.** With 32 requests unanswered, the next one waits, even a `cancel`.
  So a viewer that may want to cancel should leave at most 31 unanswered.

`count` is 1 by default and `limit` is 100. A run that doesn't fit in one line is sent as several
uploads. NOTES.md has the quotas and the finer rules.

## What's proved

The compiler proves the rules below for every input. They're about the functions that work out the
answers, whenever those functions finish, and they hold for both runs of a comparison. The next
section says where these proofs stop.

**Nodes**
- A node's `total` counts the uploaded samples whose paths lead through it, and its `own` counts those
  whose paths end there. That's true in a tree of callers or callees too.
- Its total equals its own samples plus its children's totals.
- It has one child for each function that comes next.

**Renaming, hiding and folding**
- An uploaded name that's a pair's `from` becomes that pair's `to`, and any other stays as it is. A
  tree has each resulting name once, unless it's hidden.
- A sample's path is its stack under the new names, without the hidden functions. In a folded tree,
  it's also without its loops.
- The root has every sample, whatever is renamed, hidden or folded.
- Folding leaves no function on a path twice, makes up no call, and keeps the path's first and last
  functions.

**Functions**
- A function's `total` counts each sample that has it once, even if it's recursive or several
  functions were given its name. So does the root of its tree of callers or callees.
- Its `own` samples are those in which it's the innermost function that isn't hidden.

**Causes**
- The causes and the rest add up to the node's total, and no sample is blamed twice.
- A cause takes the samples that no earlier one took, and whose paths have its function below the
  node. So a call that folding cut out isn't blamed.
- Each cause's share grew, and no function's grew more among the samples then left. Unless the limit
  is filled, no function's share grew in the rest.
- A cause's handle leads to a node of its function.

**Order**
- Children, functions, the busiest paths and the search are sorted by their samples or their exact
  growth, with ties by name. No path is listed twice.
- The search has only paths whose share grew. It leaves one out only when its limit is filled with
  others that come before it.

**Handles**
- The handle that's given for a node or a path leads back to that very node.
- A tree's id stands for the same unchanging tree until it's closed.
- The server's counter gives out no id twice, and a connection has only the ids that it took from
  there. That a new id is above the connection's earlier ones is checked on every call.

**Uploads**
- An upload's stacks and counts are added to its run as they were sent, whole and once. Otherwise it
  gets an error and adds nothing.
- No other run changes, and a new tree has all of its run's uploads so far.
- A run counts at most one upload with each key, until it's deleted. Only an upload that it counts
  uses up a key, and only in that run.
- These proofs trust std's `shared_state` to commit a change whole and once, and to make a queue
  longer at each push.

**Replies**
- Each request is either answered at once or handed to one background job, which gives it one final
  reply after any items.
- A request's id is taken until its final reply, and nothing more can be queued for it afterward.

**Bad lines**
- A skipped line starts no command and gets one error, and a blank line gets nothing. Each line is
  counted once.
- After a first request, reading goes on until the viewer stops sending or the connection fails.

src/views.stet has the claims that tie the figures to the uploads. `stet prove --list-claims` lists
them all.

## What's only tested

Three gaps apply to every rule above.

- **The way from a request to its answer** is only tested. That means reading its JSON, and passing on
  the runs, options, tree, function, node and limit that it names. It includes finding a tree's list of
  functions again for its later pages.
- **The way from an answer to its reply** is only tested. That means the JSON that the viewer gets,
  with its ids, names, figures, `growth` and `has_children`. It includes that pages and streams have
  the answer's items in order.
- **That a tree has no empty extras** is only tested. These would be nodes or functions with no
  samples in either run.

Some rules have gaps of their own.

| Subject | Only tests check that |
|-|-|
| Renaming | A bad `rename` is refused. Renaming changes no run and no other tree, which are immutable. |
| Causes | The right function wins a tie. A cause's handle is for the right one of its function's nodes. |
| Handles | All connections share one counter, and each has its own trees. |
| Uploads | The list of `runs` is right. A valid upload is refused only for its key, at a quota or when memory is short. |
| Keys | The right keys are allowed. A repeat's error is `duplicate_key`. |
| Replies | Every line is handled, and every job starts and ends. A `cancel` stops a stream's items. Queued replies reach the viewer. |
| Bad lines | No line makes the connection fail. The server finds where lines end, and which are bad or blank. An error has the right line's number. |

Nothing is proved about time, memory or limits on size, or about how requests and viewers share the
server. Overflow and indexes are checked at run time, and a failed check ends its request or its
connection.

There are three kinds of test. `stet test` runs the first two, and `stet test --scripts` runs all three.

- **A slow model** works out each answer afresh, and shares no code with the server. It checks whole
  trees of generated runs, with counts that nearly fill a run. It also checks generated sessions of
  two viewers, who repeat keys, reconnect, page, and use their own and each other's handles between
  uploads and deletions.
- **Scenes** run the server on a simulated network. They check that a slow request doesn't hold up
  browsing, and they cover concurrent viewers, streaming, canceling and shutdown. They try the sizes
  of names, pages and `hide_prefixes`, and the 60 s limits with and without a pause of the server.
  One runs the sessions on this page.
- **Scripts** in test/ run the built server. They try the largest runs and lines, 32 unanswered
  requests, the most connections, and running short of memory. They also try a `rename` that fills a
  line, one that makes a path too large for memory, and 16 viewers who send lines of nearly 4 MiB to a
  full server of 1 GB. One more, slow/pause.py, stops the server for 65 s, so it's run by hand.

## How long it takes

All but the last of these are for two runs of a million distinct stacks, which are the largest that
the server holds.

| Request | Takes about | A script requires |
|-|-|-|
| Opening the comparison | 2 s | |
| Finding 1,000 causes among 3,000 functions | 1.3 s | under 10 s |
| The same among 2 million functions | 3.5 s | |
| The same among 20 million, which is all that two runs can hold | 37 s | |
| Listing all 50,001 functions, 100 to a page | 0.4 s, mostly for the first page | under 10 s |
| Opening a tree with a `rename` that fills a line | 0.3 s | |

Each cause costs a pass over the functions. NOTES.md has the other limits of time and memory.

## The code

| In src/ | What's there |
|-|-|
| main | the options, and the claims about the whole server |
| batches, runs | uploads, and the runs that connections share |
| stacks, renames, profiles, trees, views | a snapshot under its new names and without its hidden functions, and its call tree |
| functions, rankings, causes, reports | the answers |
| handles, tree_ids, open_trees | the names of nodes and of trees, and the trees that a connection has open |
| protocol, refusal, commands | the requests, and the first step of each |
| talk, lines | a connection, and reading its lines |
| waits | every wait for a viewer, and when a slow one is dropped |
| jobs, effort, outbox | a connection's background work, and the replies that it owes |
| proofs/ | the lemmas that the claims rest on |

| Tests | What's there |
|-|-|
| src/NAME.tests | the tests of one module, and in main.tests, this page's sessions |
| src/model.tests, src/helpers.tests | the slow model, and short ways to write runs |
| src/scenes/ | a file of scenes for each subject. sessions.tests compares generated ones with the model |
| src/scenes/wire.tests, viewer.tests, garbling.tests | the scenes' helpers, for talking to the server, browsing trees and making bad lines |
| test/, slow/ | the scripts, which share test/harness.py |
