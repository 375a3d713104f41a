// Why the paths through a node are one range of a list that's in dictionary order, and why the
// samples of each path settle every other count.
part of trees

// If each of a tree's paths has the right stacks, so do the paths that begin in any one way.
pub proof fn paths_count_stacks(tree: Tree, side: Side, prefix: [FunctionId]) {
  claim samples_where(tree.paths.value, side, frames => prefix.is_prefix_of(frames))
    == samples_where(
      tree.profile.stacks.value,
      side,
      frames => passes(path_of(frames, tree.folds, tree.focus), prefix),
    )

  weights_agree(
    tree.paths.value,
    path => path.frames,
    path => path.counts.on(side),
    tree.profile.stacks.value,
    stack => path_of(stack.frames, tree.folds, tree.focus) else [],
    stack => if path_of(stack.frames, tree.folds, tree.focus) is none {
      0
    } else {
      stack.counts.on(side)
    },
    frames => prefix.is_prefix_of(frames),
  )
}

// The function that a path has at this depth, or -1 if it has ended.
spec fn branch(path: Stack, depth: Int) -> Int {
  if 0 <= depth < path.frames.size { path.frames[depth] } else { -1 }
}

// The paths through a node are grouped by the function that it calls next.
proof fn branches_are_ordered(tree: Tree, node: Node) {
  require tree.has_node(node)
  claim every j in node.start..node.end {
    every i in node.start..j {
      branch(tree.paths[i], node.depth) <= branch(tree.paths[j], node.depth)
        and branch(tree.paths[j], node.depth) >= 0
    }
  }
}

// A whole group is the range of a child.
proof fn group_is_child(tree: Tree, parent: Node, child: Node) {
  require tree.has_node(parent), parent.start <= child.start < child.end <= parent.end
  require child.depth == parent.depth + 1, branch(tree.paths[child.start], parent.depth) >= 0
  require every at in parent.start..parent.end {
    (branch(tree.paths[at], parent.depth) == branch(tree.paths[child.start], parent.depth))
      == (child.start <= at < child.end)
  }

  claim tree.is_child(child, parent) and tree.has_range_of(child)
}

// None of a child's samples are its parent's own.
proof fn sums_after_group(paths: [Stack], first: Size, start: Size, end: Size, depth: Size) {
  require first <= start <= end <= paths.size
  require every at in start..end { paths[at].frames.size > depth }
  claim every side: Side {
    samples_where(paths[first..end], side, _ => true)
      == samples_where(paths[first..start], side, _ => true)
        + samples_where(paths[start..end], side, _ => true)
  }

  claim every side: Side {
    samples_where(paths[first..end], side, frames => frames.size <= depth)
      == samples_where(paths[first..start], side, frames => frames.size <= depth)
  }
}
