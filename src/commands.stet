// Carries out each command.
import json { Json }
import shared_state
import server/config
import ./batches { Batch }
import ./handles { Handle, Trees }
import ./profiles { Hidden, Profile }
import ./protocol { Callers, Command, Done, ok_line, Open, Upload }
import ./refusal { Refusal }
import ./reports { Page }
import ./runs { Runs, Summary }
import ./trees { Node, Tree }

data RunList is Json { runs: List<Summary> }

// Returns the reply.
pub fn run(id: Int, command: Command) -> Text {
  match command {
    :upload(request) => ok_line(id, upload(request))
    :runs => ok_line(id, RunList { runs: shared_state.read(Runs, state => state.summaries()) })
    :delete(request) => {
      shared_state.change(Runs, (state, _) => state.delete(request.run))
      ok_line(id, Done {})
    }
    :open(request) => ok_line(id, open(request))
    :expand(request) => {
      (tree_id, tree, node) = resolve(request.handle)
      page = Page { offset: request.offset, limit: request.limit }
      ok_line(id, reports.children(tree_id, tree.value, node, page))
    }
    :functions(request) => {
      page = Page { offset: request.offset, limit: request.limit }
      ok_line(id, reports.functions(Trees.get(request.tree).value, page))
    }
    :callers(request) => ok_line(id, open_callers(request))
    :close(request) => {
      Trees.close(request.tree)
      ok_line(id, Done {})
    }
  }
}

fn upload(request: Upload) -> Summary {
  check_memory()
  batch = Frozen.of(Batch(request.samples))
  shared_state.change(Runs, (state, _) => state.add(request.run, batch))
}

fn open(request: Open) -> reports.Opened {
  check_memory()
  (run, baseline) = shared_state.read(
    Runs,
    state => (
      state.snapshot(request.run),
      if request.baseline is some(name) { state.snapshot(name) } else { [] },
    ),
  )

  hidden = Hidden { names: request.hide, prefixes: request.hide_prefixes }
  tree = Frozen.of(Tree(Profile(run, baseline, hidden), request.fold))
  reports.opened(Trees.add(tree), tree.value)
}

fn open_callers(request: Callers) -> reports.Opened {
  check_memory()
  source = Trees.get(request.tree)
  function = source.profile.find_function(request.function)
    else fail Refusal(:unknown_function, "that function is hidden, or has no samples")

  tree = Frozen.of(source.callers_of(function))
  reports.opened(Trees.add(tree), tree.value)
}

fn resolve(text: Str) -> (Size, Frozen<Tree>, Node) {
  unknown = Refusal(:unknown_handle, "no node has that handle")
  handle = Handle.parse(text) else fail unknown
  tree = Trees.get(handle.tree)
  node = tree.find_node(handle.start, handle.depth) else fail unknown
  (handle.tree, tree, node)
}

fn check_memory() {
  if not config.has_memory_for_growth() {
    fail Refusal(:over_limit, "the server is short of memory")
  }
}
