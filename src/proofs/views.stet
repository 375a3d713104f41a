// Why a node's counts are those of the stacks that pass one test.
part of views

proof fn node_counts_its_paths(tree: Tree, node: Node, side: Side) {
  require tree.has_node(node)

  spec path = tree.path_to(node)
  spec paths = tree.paths.value
  claim node.total.on(side) == samples_where(paths, side, frames => path.is_prefix_of(frames))
  claim node.own.on(side) == samples_at(paths, side, path)

  prove every at, other in paths {
    path.is_prefix_of(other.frames) == (node.start <= at < node.end)
  }

  prove every at, other in paths {
    (other.frames == path) == (node.start <= at < node.end and other.frames.size <= node.depth)
  }

  only_range_counts(paths, node.start, node.end, side, frames => path.is_prefix_of(frames))
  only_range_counts(paths, node.start, node.end, side, frames => frames == path)
}

proof fn only_range_counts(
  stacks: [Stack],
  start: Size,
  end: Size,
  side: Side,
  test: fn([FunctionId]) -> Bool,
) {
  require start <= end <= stacks.size
  require every at, stack in stacks { start <= at < end or not test(stack.frames) }
  claim samples_where(stacks, side, test) == samples_where(stacks[start..end], side, test)
}
