// Why merging stacks that are alike changes no count.
part of views

spec fn weight_where<T: Exact>(
  items: [T],
  path: fn(T) -> [FunctionId],
  weight: fn(T) -> Int,
  test: fn([FunctionId]) -> Bool,
) -> Int {
  items.sum(item => if test(path(item)) { weight(item) } else { 0 })
}

// If two lists have the same weight at each path, they have the same at any set of paths.
proof fn weights_agree<A: Exact, B: Exact>(
  a: [A],
  a_path: fn(A) -> [FunctionId],
  a_weight: fn(A) -> Int,
  b: [B],
  b_path: fn(B) -> [FunctionId],
  b_weight: fn(B) -> Int,
  test: fn([FunctionId]) -> Bool,
) {
  require every item in a { a_path(item).size <= 1 << 48 }
  require every item in b { b_path(item).size <= 1 << 48 }
  require every path: List<FunctionId> {
    weight_where(a, a_path, a_weight, other => other == path)
      == weight_where(b, b_path, b_weight, other => other == path)
  }

  decreases a.size + b.size
  claim weight_where(a, a_path, a_weight, test) == weight_where(b, b_path, b_weight, test)

  if a.size + b.size > 0 {
    spec first = if a.is_empty() { b_path(b[0]) } else { a_path(a[0]) }
    spec a_rest = a.filter(item => a_path(item) != first)
    spec b_rest = b.filter(item => b_path(item) != first)
    prove every path: List<FunctionId> {
      weight_where(a_rest, a_path, a_weight, other => other == path)
        == weight_where(b_rest, b_path, b_weight, other => other == path)
    } by {
      set_aside(a, a_path, a_weight, other => other == path, first)  // What one list loses,
      set_aside(b, b_path, b_weight, other => other == path, first)  // the other loses too.
    }

    weights_agree(a_rest, a_path, a_weight, b_rest, b_path, b_weight, test)
    set_aside(a, a_path, a_weight, test, first)
    set_aside(b, b_path, b_weight, test, first)
  }
}

proof fn set_aside<T: Exact>(
  items: [T],
  path: fn(T) -> [FunctionId],
  weight: fn(T) -> Int,
  test: fn([FunctionId]) -> Bool,
  aside: [FunctionId],
) {
  claim weight_where(items, path, weight, test)
    == weight_where(items.filter(item => path(item) != aside), path, weight, test)
      + if test(aside) { weight_where(items, path, weight, other => other == aside) } else { 0 }
}

proof fn node_counts_its_paths(tree: Tree, node: Node, side: Side) {
  require tree.has_node(node)

  spec path = tree.path_to(node)
  spec paths = tree.paths.value
  claim node.total.on(side) == samples_where(paths, side, frames => path.is_prefix_of(frames))
  claim node.own.on(side) == samples_at(paths, side, path)

  prove every at, other in paths {
    path.is_prefix_of(other.frames) == (node.start <= at < node.end)
  }

  prove every at, other in paths {
    (other.frames == path) == (node.start <= at < node.end and other.frames.size <= node.depth)
  }

  only_range_counts(paths, node.start, node.end, side, frames => path.is_prefix_of(frames))
  only_range_counts(paths, node.start, node.end, side, frames => frames == path)
  prove samples_where(paths[node.start..node.end], side, frames => path.is_prefix_of(frames))
      == node.total.on(side) by {
    cases side
  }

  prove samples_at(paths[node.start..node.end], side, path) == node.own.on(side) by { cases side }
}

proof fn only_range_counts(
  stacks: [Stack],
  start: Size,
  end: Size,
  side: Side,
  test: fn([FunctionId]) -> Bool,
) {
  require start <= end <= stacks.size
  require every at, stack in stacks { start <= at < end or not test(stack.frames) }
  claim samples_where(stacks, side, test) == samples_where(stacks[start..end], side, test)
}

proof fn function_counts_its_stacks(counts: FunctionCounts, stacks: [Stack], side: Side) {
  spec id = counts.function

  require counts.total.is_total_with(stacks, id), counts.own.is_total_ending_in(stacks, id)

  claim counts.total.on(side) == samples_where(stacks, side, frames => frames.has(id))
  claim counts.own.on(side) == samples_where(stacks, side, frames => frames.last() == id)
}

proof fn paths_count_stacks(tree: Tree, side: Side, prefix: [FunctionId]) {
  claim samples_where(tree.paths.value, side, frames => prefix.is_prefix_of(frames))
    == samples_where(
      tree.profile.stacks.value,
      side,
      frames => passes(path_of(frames, tree.folds, tree.focus), prefix),
    )

  weights_agree(
    tree.paths.value,
    path => path.frames,
    path => path.counts.on(side),
    tree.profile.stacks.value,
    stack => path_of(stack.frames, tree.folds, tree.focus) else [],
    stack => if path_of(stack.frames, tree.folds, tree.focus) is none {
      0
    } else {
      stack.counts.on(side)
    },
    frames => prefix.is_prefix_of(frames),
  )
}

spec data Upload { stack: List<Text>, count: Int }

spec fn flattened(run: [Frozen<Batch>]) -> [Upload] {
  claim every upload in result { upload.stack.size <= 1 << 48 }

  run.flat_map(batch => batch.samples.map(sample => Upload {
    stack: batch.stack_of(sample),
    count: sample.count,
  }))
}

proof fn flattening_keeps_counts(run: [Frozen<Batch>], test: fn([Text]) -> Bool) {
  claim uploaded_where(run, test)
    == flattened(run).sum(upload => if test(upload.stack) { upload.count } else { 0 })
}

proof fn stacks_count_uploads(
  profile: Profile,
  run: [Frozen<Batch>],
  renames: [Rename],
  side: Side,
  test: fn([FunctionId]) -> Bool,
) {
  require profile.has_uploads(side, run, renames)
  claim samples_where(profile.stacks.value, side, test)
    == uploaded_where(run, stack => test(ids_of(stack, renames, profile.names)))

  prove every path: List<FunctionId> {
    samples_at(profile.stacks.value, side, path) == weight_where(
      flattened(run),
      upload => ids_of(upload.stack, renames, profile.names),
      upload => upload.count,
      other => other == path,
    )
  } by {
    flattening_keeps_counts(run, stack => ids_of(stack, renames, profile.names) == path)
  }

  weights_agree(
    profile.stacks.value,
    stack => stack.frames,
    stack => stack.counts.on(side),
    flattened(run),
    upload => ids_of(upload.stack, renames, profile.names),
    upload => upload.count,
    test,
  )
  flattening_keeps_counts(run, stack => test(ids_of(stack, renames, profile.names)))
}

proof fn id_stands_for_name(
  run: [Frozen<Batch>],
  renames: [Rename],
  profile: Profile,
  id: FunctionId,
  name: Str,
) {
  require profile.names.get(id) == name
  claim uploaded_where(run, stack => ids_of(stack, renames, profile.names).has(id))
    == uploaded_where(run, stack => shows(stack, renames, name))

  flattening_keeps_counts(run, stack => ids_of(stack, renames, profile.names).has(id))
  flattening_keeps_counts(run, stack => shows(stack, renames, name))
  prove every upload in flattened(run) {
    ids_of(upload.stack, renames, profile.names).has(id) == shows(upload.stack, renames, name)
  }
}
