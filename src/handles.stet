// A connection's open trees, and the handles that name their nodes. A handle says where its node
// is in a tree that never changes, so the server keeps nothing for it, and it can't go stale.
must only panic explicitly

import ./functions { FunctionCounts }
import ./refusal { Refusal }
import ./trees { Tree }

const max_open_trees = 64

// Its text is "tree.start.depth".
pub data Handle { tree: Size, start: Size, depth: Size }

pub fn Handle.to_text(self) -> Text {
  claim Handle.parse(result) == self

  "{@tree}.{@start}.{@depth}"
}

pub fn Handle.parse(text: Str) -> Handle? {
  claim never panics

  (tree, rest) = text.cut('.')
  (start, depth) = (try rest).cut('.')
  Handle {
    tree: try parse_size(tree),
    start: try parse_size(start),
    depth: try parse_size(try depth),
  }
}

fn parse_size(text: Str) -> Size? { Size.of(try text.parse_digits(10)) }

// All connections take their trees' ids from here, so one's handle means nothing on another.
pub type IdCounter { last_id: Size }
  claim every method { @last_id >= old @last_id }

pub shared port TreeIds = IdCounter { next }

pub fn IdCounter.new() -> IdCounter { IdCounter { last_id: 0 } }

pub fn IdCounter.next(edit self) -> Size fails Refusal {
  // **Handles.** No id is given out twice.
  claim if succeeds { old @last_id < result <= @last_id }

  @last_id = Size.of(@last_id + 1) else fail Refusal(:over_limit, "the tree ids are used up")
  @last_id
}

// All of a tree's functions, in the order that its pages list them.
pub type FunctionList = Frozen<List<FunctionCounts>>

pub type OpenTrees {
  trees: Map<Int, Frozen<Tree>>,
  function_lists: Map<Int, FunctionList>,  // of the trees that have been asked for theirs
  last_id: Size,
}
  claim every id, _ in @trees { id <= @last_id }

  // A list takes no memory once its tree is closed.
  claim every id, _ in @function_lists { @trees.has(id) }

  // **Handles.** An id that's been given out keeps its tree until it's closed, and gets no other.
  claim every method {
    @last_id >= old @last_id and every id, tree in @trees {
      id > old @last_id or ((old @trees).has(id) and identical(tree, (old @trees)[id]))
    }
  }

  claim every method except [add, close] { identical(@trees, old @trees) }
  claim every method except [add] { @last_id == old @last_id }

pub shared port Trees = OpenTrees { add, get, function_list, keep_function_list, close, is_empty }

pub fn OpenTrees.new() -> OpenTrees {
  OpenTrees { trees: Map(), function_lists: Map(), last_id: 0 }
}

// Returns the tree's id, which no other tree on this server has ever had.
pub fn OpenTrees.add(edit self, tree: Frozen<Tree>) -> Size fails Refusal {
  claim every id, _ in old @trees { @trees.has(id) }
  claim if succeeds { result > old @last_id and identical(@trees[result], tree) }

  // **Handles.** The connection gains no id but the one that the server has just given out.
  claim every id, _ in @trees { (old @trees).has(id) or (succeeds and id == result) }
  claim if succeeds { last TreeIds.next returned id and id == result }

  if @trees.size >= max_open_trees {
    fail Refusal(:over_limit, "a connection holds {max_open_trees} open trees")
  }

  id = TreeIds.next()
  if id <= @last_id { panic("the server's ids only go up") }
  @last_id = id
  @trees[id] = tree
  id
}

pub fn OpenTrees.get(self, id: Int) -> Frozen<Tree> fails Refusal {
  claim succeeds == @trees.has(id)
  claim if succeeds { identical(result, @trees[id]) }

  @trees.get(id) else fail unknown_tree(id)
}

pub fn OpenTrees.function_list(self, id: Int) -> FunctionList? { @function_lists.get(id) }

// Does nothing if the tree was closed while its list was being made.
pub fn OpenTrees.keep_function_list(edit self, id: Int, list: FunctionList) {
  if @trees.has(id) { @function_lists[id] = list }
}

pub fn OpenTrees.close(edit self, id: Int) fails Refusal {
  claim every other: Int {
    @trees.has(other) == (other != id and (old @trees).has(other))
  }

  if @trees.swap_remove(id) is none { fail unknown_tree(id) }
  @function_lists.swap_remove(id)
}

pub fn OpenTrees.is_empty(self) -> Bool { @trees.is_empty() }

fn unknown_tree(id: Int) -> Refusal { Refusal(:unknown_tree, "tree {id} isn't open") }
