# Reviews

## 2027-01-09, of 81e5998

**No bug was found.** All of this was tried on the built server.

- **Answers.** README.md's sessions give the replies that it shows. A model written for this review
  agreed on 6,215 drawn views, with renames, hiding, folding, ties, odd names and huge counts, after
  their runs had been changed or deleted. It checked the children, paths, search, causes and handles
  of every node, in trees of callers and callees too.
- **Lines.** About 60 odd ones, such as repeated fields, half a surrogate pair, the extreme ids and
  made-up handles, and a last line cut short. Each got one fitting reply.
- **Callers.** Another connection's handle, an HTTP request, four viewers uploading while a fifth
  opens trees, 3,000 opens that raced a cancel, and 130 s of silence with a tree open.
- **Sizes.** Full runs that are wide, deep or sent in a million uploads. A small `expand` took 10 ms
  at most behind eight of the largest opens, even on one core. The slowest single answer was 1,000
  causes among 4 million functions, in 24 s.
- **Memory.** At 1 GB, up to 16 viewers sent 4 MiB lines, asked for 64 MB pages and paths, or left
  them unread, on full and nearly full servers. None lost a connection or a final reply.

### For the owner to decide

These follow from rules that the project has chosen, but each could hurt a user.

1. **A viewer that sends everything before it reads can be left with part of a run.** 200,000
   one-sample uploads (16 MB) stalled for 60 s. The connection was then reset, and the run had 5,090
   samples. 100,000 went through. A viewer that sent 2,000 and closed its socket without reading
   left 116, 1,779 and 2,000 in three tries. Nothing marks such a run as partial, and an upload that's
   sent again counts again. Should an upload have a key, so that it's safe to repeat?
2. **Folding can hide the real cause, and renaming makes that likelier.** Both runs have 5 of
   `main sort<int>` and 5 of `main io`, and the new one adds 10 of `main sort<int> key sort<long>`.
   With both sorts renamed to `sort`, `causes` blames `key` for 50 points. With `fold` as well, it
   blames `sort` for 25 and never names `key`, though that tree's `functions` lists `key` first.
   Should `causes` see the functions that folding cut out?
3. **A merged function's `total` isn't always the sum that the ticket asks for.** In that example
   `sort` has 15, and the sum is 25. This is NOTES.md's open question. 15 agrees with SPEC.md.
4. **A slow reader loses its handles at twice the pace that NOTES.md gives.** One that steadily read
   a stream at 2 KB a second was reset after 63 s, three times out of three. At 3 KB a second it was
   kept. NOTES.md says about 1 KB.
5. **Deep recursion fills a run early.** 10,000 samples of one stack that's 1,000 calls deep use all
   of a run's frames, even if it's to be folded. The viewer has to merge equal stacks by `count`.
6. **A 1 GB server took 127 connections,** and told the next that it was full. Neither README.md nor
   NOTES.md gives that limit, and a viewer with an open tree keeps its place however long it's silent.

### What's called proved

README.md said more than the claims do in three places, and now says where they stop. The program is
right in each. In a scratch copy, each of these slips left the changed function's claims proved:

- `Outbox.take_text` forgets every cancel, so a canceled stream would go on.
- `Batch.new` adds a name that no stack has, or `folded_paths` adds a path with no samples, so a tree
  would list a function or a child that was never uploaded.
- `upload` refuses any request with more than two stacks.

## 2027-01-09, of c64c6e9

**No bug was found.** This review looked where the one above didn't, again on the built server.

- **Leaving and coming back.** 186 viewers reset their connections with up to 40 requests sent, some
  in the middle of a line or of their cancels. Their work stopped at once, and 99% of the room for
  uploads came back. Viewers that closed their sending side behind an unread stream got every reply.
  I also tried a shutdown while busy, a restart, and a pause of the server.
- **One viewer's load on another.** Behind 90 large `causes`, `functions` or `search` requests, a
  small `expand` took 0.12 s at most. At 1 GB, viewers uploaded and streamed while another's opens ran
  out of memory, and none lost a connection. Nor did one whose paths or pages took up to 590 MB.
- **Reading slowly.** A viewer that took 1,000 items a second waited 2 s to cancel a stream.
- **Shapes.** Runs of every depth of recursion up to 4,400, of every order of nine functions, and of
  stacks or names that differ only at their ends. No request on them took a second.
- **Lines.** About 60 more odd ones, with `op` last, escaped field names, a byte-order mark, 300,000
  unknown fields, lists 100,000 deep and numbers of 4 million digits. Each got one fitting reply.

### For the owner to decide

1. **Looking at `runs` doesn't make it safe to send an upload again,** though NOTES.md advises it. A
   viewer sent one upload of 5,000 stacks (130 KB), closed its socket, and connected again at once.
   `runs` didn't show the upload, so it sent it again, and the run had 10,000 samples in 19 tries of
   20. With 100,000 stacks it was 20 of 20, even after a wait of 20 ms. It never happened after a
   wait of 0.1 s, or with a line of 52 KB. Each upload was counted once, as the rules say, but nothing
   tells a viewer when the first can no longer count. A key for each upload would settle this too.
2. **Each page of `functions` takes as long as counting the whole run,** even an empty page. I
   compared two runs of a million stacks, each `main` and nine of 50,000 functions. Listing all the
   functions took 166 s at the default `limit`, and 24 s at 1,000, though one page takes 0.5 s at
   most. With 5,000 stacks over 2,000 functions it took 0.1 s. Should a tree keep its list of
   functions, at some cost in memory?
3. **A handle from an earlier connection can name another node, with no error.** Upload `main io` and
   `main step kernel`, and open the run, where `1.1.2` is `main step`. Connect again, add
   `main save write`, and open it again. Expanding the old handle now gives `write`. README.md does
   say that handles belong to their connection. Should an old one get an error?
4. **Deleting runs can free much less memory than they held.** Four runs that took turns to upload one
   sample at a time filled a 1 GB server. Deleting three gave back 22% of its room, against 73% when
   they were uploaded in long stretches. With 16 runs, deleting 15 gave back 25%. It all came back
   once the last run was deleted. Uploads of 100 samples didn't have this effect.
5. **A pause of the server counts against a line's 60 s.** Five viewers each sent a line in two parts,
   0.3 s apart, and the server was stopped between them for 65 s, as by Ctrl-Z. When it went on, all
   five lost their connections and handles, and their uploads weren't counted. Viewers that were
   silent or reading a stream during such a pause were kept.
