// What a viewer asks to see, and the claims that tie the figures in its trees to her uploads.
part proofs/views

import ./batches { Batch, uploaded_where }
import ./functions { count_functions }
import ./profiles { are_visible, Hidden, id_stands_for_name, ids_of, Profile, stacks_count_uploads }
import ./renames { Renames, shows }
import ./stacks { FunctionId, samples_at, samples_where, Side, Stack }
import ./trees { Node, passes, path_of, paths_count_stacks, Tree }

// `baseline` is empty if the run isn't compared with another.
pub data View {
  run: List<Frozen<Batch>>,
  baseline: List<Frozen<Batch>>,
  renames: Renames,
  hidden: Hidden,
  folds: Bool,
}

pub spec fn View.uploads(self, side: Side) -> [Frozen<Batch>] {
  if side is :run { @run } else { @baseline }
}

// This is true of the tree that it opens, and of every tree of callers or callees made from that.
pub spec fn View.is_source_of(self, tree: Tree) -> Bool {
  tree.folds == @folds
    and are_visible(tree.profile.names, @run + @baseline, @hidden, @renames)
    and tree.profile.has_uploads(:run, @run, @renames)
    and tree.profile.has_uploads(:baseline, @baseline, @renames)
}

pub fn View.open(self) -> Tree {
  claim @is_source_of(result) and result.focus is none

  Tree(Profile(@run, @baseline, @hidden, @renames), @folds)
}

// A node's total counts the uploaded samples whose paths lead through it, and its own those whose
// paths end there. A stack's path is what's left of it after renaming, hiding and folding.
pub proof fn nodes_count_uploads(view: View, tree: Tree, node: Node, side: Side) {
  require view.is_source_of(tree), tree.has_node(node)

  spec names = tree.profile.names
  spec path = tree.path_to(node)
  claim node.total.on(side) == uploaded_where(
    view.uploads(side),
    stack => passes(path_of(ids_of(stack, view.renames, names), view.folds, tree.focus), path),
  )
  claim node.own.on(side) == uploaded_where(
    view.uploads(side),
    stack => path_of(ids_of(stack, view.renames, names), view.folds, tree.focus) == path,
  )

  node_counts_its_paths(tree, node, side)
  paths_count_stacks(tree, side, path)
  stacks_count_uploads(
    tree.profile.stacks.value,
    names,
    view.uploads(side),
    view.renames,
    side,
    frames => passes(path_of(frames, view.folds, tree.focus), path),
  )
  stacks_count_uploads(
    tree.profile.stacks.value,
    names,
    view.uploads(side),
    view.renames,
    side,
    frames => path_of(frames, view.folds, tree.focus) == path,
  )
}

// A function's total counts once each uploaded sample whose stack has its name, however many
// functions were given that name, and whatever else is hidden or folded. Its own samples are those
// in which it's the innermost that isn't hidden.
pub proof fn functions_count_uploads(
  view: View,
  tree: Tree,
  id: FunctionId,
  name: Str,
  side: Side,
) {
  spec profile = tree.profile.value

  require view.is_source_of(tree), profile.names.get(id) == name
  require count_functions(profile) returns _

  spec counts = count_functions(profile)
  claim counts.total[id].on(side)
    == uploaded_where(view.uploads(side), stack => shows(stack, view.renames, name))
  claim counts.own[id].on(side) == uploaded_where(
    view.uploads(side),
    stack => ids_of(stack, view.renames, profile.names).last() == id,
  )

  stacks_count_uploads(
    profile.stacks.value,
    profile.names,
    view.uploads(side),
    view.renames,
    side,
    frames => frames.has(id),
  )
  stacks_count_uploads(
    profile.stacks.value,
    profile.names,
    view.uploads(side),
    view.renames,
    side,
    frames => frames.last() == id,
  )
  id_stands_for_name(view.uploads(side), view.renames, profile, id, name)
}
