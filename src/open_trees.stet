// The trees that a connection has open.
must only panic explicitly

import ./functions { FunctionList }
import ./refusal { Refusal }
import ./tree_ids { TreeId, TreeIds }
import ./trees { Tree }

const max_open_trees = 64

// `functions` is there once a page of them has been asked for, if there was room to keep it.
type Entry { tree: Frozen<Tree>, functions: Frozen<FunctionList>? = none }

pub type OpenTrees { entries: Map<TreeId, Entry>, last_id: TreeId }
  claim every id, _ in @entries { id <= @last_id }

  // **Handles.** An id that's been given out keeps its tree until it's closed, and gets no other.
  claim every method {
    @last_id >= old @last_id and every id, entry in @entries {
      id > old @last_id
        or ((old @entries).has(id) and identical(entry.tree, (old @entries)[id].tree))
    }
  }

  claim every method except [add, close] { @entries.keys() == (old @entries).keys() }
  claim every method except [add] { @last_id == old @last_id }

pub shared port Trees = OpenTrees { add, get, function_list, keep_function_list, close, is_empty }

pub fn OpenTrees.new() -> OpenTrees { OpenTrees { entries: Map(), last_id: 0 } }

// Returns the tree's id, which no other tree on this server has ever had.
pub fn OpenTrees.add(edit self, tree: Frozen<Tree>) -> TreeId fails Refusal {
  claim every id, _ in old @entries { @entries.has(id) }
  claim if succeeds {
    result > old @last_id and identical(@entries[result].tree, tree)
  }

  // **Handles.** The connection gains no id but the one that the server has just given out.
  claim every id, _ in @entries { (old @entries).has(id) or (succeeds and id == result) }
  claim if succeeds { last TreeIds.next returned id and id == result }

  if @entries.size >= max_open_trees {
    fail Refusal(:over_limit, "a connection holds {max_open_trees} open trees")
  }

  id = TreeIds.next()
  if id <= @last_id { panic("the server's ids only go up") }
  @last_id = id
  @entries[id] = Entry { tree }
  id
}

pub fn OpenTrees.get(self, id: TreeId) -> Frozen<Tree> fails Refusal {
  claim succeeds == @entries.has(id)
  claim if succeeds { identical(result, @entries[id].tree) }

  @entries.get(id)?.tree else fail unknown_tree(id)
}

pub fn OpenTrees.function_list(self, id: TreeId) -> Frozen<FunctionList>? {
  @entries.get(id)?.functions
}

// Does nothing if the tree was closed while its list was being made.
pub fn OpenTrees.keep_function_list(edit self, id: TreeId, list: Frozen<FunctionList>) {
  if edit @entries.get(id) is some(entry) { entry.functions = list }
}

pub fn OpenTrees.close(edit self, id: TreeId) fails Refusal {
  claim every other: TreeId {
    @entries.has(other) == (other != id and (old @entries).has(other))
  }

  if @entries.swap_remove(id) is none { fail unknown_tree(id) }
}

pub fn OpenTrees.is_empty(self) -> Bool { @entries.is_empty() }

fn unknown_tree(id: TreeId) -> Refusal { Refusal(:unknown_tree, "tree {id} isn't open") }
