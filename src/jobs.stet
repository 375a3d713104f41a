// The work that runs in the background while a connection goes on reading. A job holds all that it
// reads, so nothing that's uploaded, deleted or closed in the meantime changes its answer.
import tasks
import server/config
import ./causes { find_causes }
import ./effort { check_memory, compute, contained }
import ./functions { FunctionList }
import ./open_trees { Trees }
import ./outbox { Replies }
import ./protocol { error_line, item_line, ok_line }
import ./rankings { Measure, top_paths }
import ./refusal { canceled, Refusal }
import ./reports { Page, Place }
import ./tree_ids { TreeId }
import ./trees { Focus, Tree }
import ./views { View }

const chunk_size = 16 << 10          // About how much a stream sends in one turn.
const max_quick_path_size = 4 << 20  // A path whose names take more is written on a helper thread.
const listed_function_size = 40      // About the bytes that a function takes in a FunctionList.

pub type Work =
  | open(Frozen<View>)
  | focus(source: Frozen<Tree>, focus: Focus)
  | expand(parent: Place, page: Page)
  | functions(tree_id: TreeId, tree: Frozen<Tree>, page: Page)
  | rank(below: Place, measure: Measure, limit: Size)
  | blame(below: Place, limit: Size)

pub data Job { id: Int, work: Work }

// Sends exactly one final reply, even if the work is canceled or runs out of memory.
pub fn run(job: Job) {
  // **Replies.** It answers its own request once, and sends that request's items only before then.
  claim Replies.finish.calls.size == 1
  claim before Replies.finish(id, _) { id == job.id }
  claim before Replies.send_items(id, _) { id == job.id and not Replies.finish called }
  claim Replies.send never called and Replies.begin never called

  canceled_signal = Replies.signals().request_canceled
  reply = tasks.cancel_when(
    () => contained(() => perform(job.id, job.work)) catch why { error_line(job.id, why) },
    () => {
      _ = canceled_signal.wait_until(forever, () => Replies.is_canceled(job.id))
    },
  )
  answer(job.id, reply)
}

// Sends a request's final reply.
pub fn answer(id: Int, line: Str) {
  if not Replies.finish(id, line) { panic("a request is answered only once") }
}

fn perform(id: Int, work: Work) -> Text {
  match work {
    :open(view) => open_tree(id, () => view.open())
    :focus(source, focus) => open_tree(id, () => source.focused_on(focus))
    :expand(parent, page) => compute(() => ok_line(id, reports.children(parent, page)))
    :functions(tree_id, tree, page) => functions_page(id, tree_id, tree, page)
    :rank(below, measure, limit) => stream_paths(id, below, measure, limit)
    :blame(below, limit) => stream_causes(id, below, limit)
  }
}

fn open_tree(id: Int, build: pure fn() -> Tree) -> Text {
  tree = compute(() => Frozen.of(build()))
  check_memory()
  ok_line(id, reports.opened(Trees.add(tree), tree.value))
}

fn functions_page(id: Int, tree_id: TreeId, tree: Frozen<Tree>, page: Page) -> Text {
  kept = function_list(tree_id, tree)
  compute(() => {
    list = if kept is some(frozen) { frozen.value } else { FunctionList(tree.profile) }
    ok_line(id, reports.functions(list, page))
  })
}

// Making the list takes a pass over all the stacks, so it's kept for the tree's other pages.
// Returns none if there's no room for that. A full server can refuse a Frozen even for a moment.
fn function_list(tree_id: TreeId, tree: Frozen<Tree>) -> Frozen<FunctionList>? {
  if Trees.function_list(tree_id) is some(kept) { return kept }
  if not config.has_memory_for_growth(tree.profile.names.size * listed_function_size) {
    return none
  }

  list = compute(() => Frozen.of(FunctionList(tree.profile)))

  // Other requests may have taken the room since.
  if config.has_memory_for_growth() { Trees.keep_function_list(tree_id, list) }
  list
}

fn stream_paths(id: Int, below: Place, measure: Measure, limit: Size) -> Text {
  ranked = compute(() => {
    top_paths(below.tree.paths_through(below.node), measure, below.tree.profile.total, limit)
  })

  stream(id, ranked, path => path_line(id, below, path.at))
  ok_line(id, reports.Streamed { count: ranked.size })
}

// An uploaded stack fits in a line, but under its new names it may take gigabytes.
fn path_line(id: Int, below: Place, at: Size) -> Text {
  frames = below.tree.paths_through(below.node)[at].frames
  if frames.sum(function => below.tree.profile.names[function].size) <= max_quick_path_size {
    return item_line(id, reports.path(below, at))
  }

  compute(() => item_line(id, reports.path(below, at)))
}

fn stream_causes(id: Int, below: Place, limit: Size) -> Text {
  blame = compute(() => find_causes(below.tree.value, below.node, limit))
  stream(id, blame.causes, cause => item_line(id, reports.cause(below, cause)))
  ok_line(id, reports.blamed(below.tree.value, blame))
}

fn stream<T>(id: Int, items: [T], line_of: fn(T) -> Text fails Refusal) {
  var chunk = ""
  for index, item in items {
    chunk.add(line_of(item))
    if chunk.size >= chunk_size or index == items.size - 1 {
      send_chunk(id, chunk)
      chunk.clear()
    }
  }
}

// A stream has one chunk in the outbox at a time. So it goes no faster than its viewer reads, and
// takes turns with the connection's other replies.
fn send_chunk(id: Int, chunk: Str) {
  has_turn =
    Replies.signals().text_taken.wait_until(forever, () => not Replies.has_unsent_items(id))
  if not (has_turn and Replies.send_items(id, chunk)) { fail canceled() }
}
