// The trees that a connection has open.
must only panic explicitly

import ./functions { FunctionList }
import ./refusal { Refusal }
import ./tree_ids { TreeId, TreeIds }
import ./trees { Tree }

const max_open_trees = 64

pub type OpenTrees {
  trees: Map<TreeId, Frozen<Tree>>,
  // of the trees that have been asked for theirs
  function_lists: Map<TreeId, Frozen<FunctionList>>,
  last_id: TreeId,
}
  claim every id, _ in @trees { id <= @last_id }

  // A list takes no memory once its tree is closed.
  claim every id, _ in @function_lists { @trees.has(id) }

  // **Handles.** An id that's been given out keeps its tree until it's closed, and gets no other.
  claim every method {
    @last_id >= old @last_id and every id, tree in @trees {
      id > old @last_id or ((old @trees).has(id) and identical(tree, (old @trees)[id]))
    }
  }

  claim every method except [add, close] { identical(@trees, old @trees) }
  claim every method except [add] { @last_id == old @last_id }

pub shared port Trees = OpenTrees { add, get, function_list, keep_function_list, close, is_empty }

pub fn OpenTrees.new() -> OpenTrees {
  OpenTrees { trees: Map(), function_lists: Map(), last_id: 0 }
}

// Returns the tree's id, which no other tree on this server has ever had.
pub fn OpenTrees.add(edit self, tree: Frozen<Tree>) -> TreeId fails Refusal {
  claim every id, _ in old @trees { @trees.has(id) }
  claim if succeeds { result > old @last_id and identical(@trees[result], tree) }

  // **Handles.** The connection gains no id but the one that the server has just given out.
  claim every id, _ in @trees { (old @trees).has(id) or (succeeds and id == result) }
  claim if succeeds { last TreeIds.next returned id and id == result }

  if @trees.size >= max_open_trees {
    fail Refusal(:over_limit, "a connection holds {max_open_trees} open trees")
  }

  id = TreeIds.next()
  if id <= @last_id { panic("the server's ids only go up") }
  @last_id = id
  @trees[id] = tree
  id
}

pub fn OpenTrees.get(self, id: TreeId) -> Frozen<Tree> fails Refusal {
  claim succeeds == @trees.has(id)
  claim if succeeds { identical(result, @trees[id]) }

  @trees.get(id) else fail unknown_tree(id)
}

pub fn OpenTrees.function_list(self, id: TreeId) -> Frozen<FunctionList>? {
  @function_lists.get(id)
}

// Does nothing if the tree was closed while its list was being made.
pub fn OpenTrees.keep_function_list(edit self, id: TreeId, list: Frozen<FunctionList>) {
  if @trees.has(id) { @function_lists[id] = list }
}

pub fn OpenTrees.close(edit self, id: TreeId) fails Refusal {
  claim every other: TreeId {
    @trees.has(other) == (other != id and (old @trees).has(other))
  }

  if @trees.swap_remove(id) is none { fail unknown_tree(id) }
  @function_lists.swap_remove(id)
}

pub fn OpenTrees.is_empty(self) -> Bool { @trees.is_empty() }

fn unknown_tree(id: TreeId) -> Refusal { Refusal(:unknown_tree, "tree {id} isn't open") }
