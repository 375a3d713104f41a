// Finds the functions that made a run slower. The one whose samples grew most takes them all, so
// its callers and callees aren't blamed for them again, and the next is chosen from what's left.
part proofs/causes

import ./functions { add_once, counted }
import ./stacks { Counts, exact_growth, FunctionId, samples_where, Side, Stack }
import ./trees { Node, Tree }

// `counts` are the samples that it took. `best_path` is the path of those that a search would rank
// first, as a position among the paths through the node.
pub data Cause { function: FunctionId, counts: Counts, best_path: Size }

// `rest` are the samples that no cause took.
pub data Blame { causes: List<Cause>, rest: Counts }

// Whether a path has a function below the node that's at `depth`.
spec fn has_below(frames: [FunctionId], depth: Size, function: FunctionId) -> Bool {
  frames[min(depth, frames.size)..].has(function)
}

spec fn is_left(frames: [FunctionId], depth: Size, causes: [Cause]) -> Bool {
  every cause in causes { not has_below(frames, depth, cause.function) }
}

// The samples that have a function, and none of these causes.
spec fn left_with(
  paths: [Stack],
  depth: Size,
  causes: [Cause],
  side: Side,
  function: FunctionId,
) -> Int {
  samples_where(
    paths,
    side,
    frames => is_left(frames, depth, causes) and has_below(frames, depth, function),
  )
}

// The growth of those samples' share.
spec fn growth_left(
  paths: [Stack],
  depth: Size,
  causes: [Cause],
  function: FunctionId,
  whole: Counts,
) -> Int {
  exact_growth(
    left_with(paths, depth, causes, :run, function),
    left_with(paths, depth, causes, :baseline, function),
    whole,
  )
}

// Whether a cause is right to come after these earlier ones.
spec fn Cause.is_next(self, paths: [Stack], depth: Size, earlier: [Cause], whole: Counts) -> Bool {
  growth = growth_left(paths, depth, earlier, @function, whole)
  (every side: Side {
    @counts.on(side) == left_with(paths, depth, earlier, side, @function)
  })
    and growth > 0
    and (every other: FunctionId { growth_left(paths, depth, earlier, other, whole) <= growth })
}

// Returns up to `limit` causes below a node, in the order that they're found.
pub fn find_causes(tree: Tree, node: Node, limit: Size) -> Blame {
  proved require tree.has_node(node)

  spec through = tree.paths[node.start..node.end]

  // **Causes.** They and the rest add up to the node's total, in both runs.
  claim every side: Side {
    node.total.on(side) == result.rest.on(side) + result.causes.sum(cause => cause.counts.on(side))
  }

  // Each has just the samples with its function that no earlier one has. They grew, and those of no
  // other function grew more.
  claim every at, cause in result.causes {
    cause.is_next(through, node.depth, result.causes[..at], tree.profile.total)
  }

  // The rest are those with none of the causes, and nothing in them grew unless the limit is
  // filled.
  claim result.rest.is_total_where(through, frames => is_left(frames, node.depth, result.causes))
  claim result.causes.size <= limit
  claim result.causes.size == limit or every function: FunctionId {
    growth_left(through, node.depth, result.causes, function, tree.profile.total) <= 0
  }

  paths = tree.paths_through(node)
  whole = tree.profile.total
  function_count = tree.profile.names.size
  leads_outward = tree.focus is some(focus) and focus.direction is :callers
  innerness = innerness_of(paths, node.depth, function_count, leads_outward)
  paths_with = index_paths(paths, node.depth, function_count)

  var left = Left(paths, node.depth, function_count)
  var causes = List<Cause>(), rest = node.total
  while causes.size < limit {
    invariant causes.size <= limit

    // `left` has just the paths that no cause has taken.
    invariant left.samples_with.size == function_count and left.is_right_for(paths, node.depth)
    invariant every at, path in paths {
      left.is_taken[at] != is_left(path.frames, node.depth, causes)
    }

    // The causes so far, and the rest, are already right.
    invariant every side: Side {
      node.total.on(side) == rest.on(side) + causes.sum(cause => cause.counts.on(side))
    }

    invariant every at, cause in causes { cause.is_next(paths, node.depth, causes[..at], whole) }
    invariant rest.is_total_where(paths, frames => is_left(frames, node.depth, causes))

    proof counts_are_what_is_left(left, paths, node.depth, causes)
    function = most_grown(left.samples_with, innerness, whole) else break
    taken = paths_with[function].filter(at => not left.is_taken[at])
    best_path = taken.min_by(at => -paths[at].counts.scaled_growth(whole))
      else panic("a function that grew has samples left")

    counts = left.samples_with[function]
    cause = Cause { function, counts, best_path }
    prove cause.is_next(paths, node.depth, causes, whole)
    proof cause_leaves_the_rest(paths, node.depth, causes, cause)
    causes.push(cause)
    rest = rest.minus(counts)
    left.take_paths(paths, node.depth, paths_with[function])
  }

  Blame { causes, rest }
}

// Returns the function that grew most, if any grew. Ties go to the inner one, and then by name.
// Taking samples that shrank makes a function's growth rise, so each round looks at them all.
fn most_grown(samples_with: [Counts], innerness: [Int], whole: Counts) -> FunctionId? {
  claim if result is some(id) {
    id < samples_with.size
      and samples_with[id].exact_growth(whole) > 0
      and every other in samples_with {
        other.exact_growth(whole) <= samples_with[id].exact_growth(whole)
      }
  } else {
    every counts in samples_with { counts.exact_growth(whole) <= 0 }
  }

  var best: Size? = none, best_growth = i128(0)
  for function, counts in samples_with {
    // `best` grew most of the functions so far.
    invariant every other in samples_with[..function] { other.exact_growth(whole) <= best_growth }
    invariant if best is some(id) {
      id < function and best_growth == samples_with[id].exact_growth(whole) and best_growth > 0
    } else {
      best_growth == 0
    }

    growth = counts.scaled_growth(whole)
    if growth > best_growth
        or (growth == best_growth
          and best is some(other)
          and innerness[function] > innerness[other]) {
      best = function
      best_growth = growth
    }
  }

  FunctionId(try best)
}

// Scores each function by its innermost frame below the node, with the inner ones higher.
fn innerness_of(
  paths: [Stack],
  depth: Size,
  function_count: Size,
  leads_outward: Bool,
) -> List<Int> {
  var innerness = List.filled(function_count, Int.min_value())
  for path in paths {
    for at in depth..path.frames.size {
      function = path.frames[at]
      innerness[function] = max(innerness[function], if leads_outward { -at } else { at })
    }
  }

  innerness
}

// Lists for each function the positions of the paths that have it below the node, once each.
fn index_paths(paths: [Stack], depth: Size, function_count: Size) -> List<List<u32>> {
  claim result.size == function_count
  claim every function: FunctionId {
    if function < function_count {
      every at in result[function] {
        at < paths.size and has_below(paths[at].frames, depth, function)
      }
    }
  }

  claim every at, path in paths {
    every function: FunctionId {
      if has_below(path.frames, depth, function) {
        function < function_count and result[function].any(listed => listed == at)
      }
    }
  }

  var paths_with = List.filled(function_count, List<u32>())
  for at, path in paths {
    for function in path.frames[depth..] {
      if paths_with[function].last() != u32(at) { paths_with[function].push(u32(at)) }
    }
  }

  paths_with
}

// Which paths have been taken, and the samples of the others that have each function.
type Left { is_taken: List<Bool>, samples_with: List<Counts> }

spec fn Left.is_right_for(self, paths: [Stack], depth: Size) -> Bool {
  @is_taken.size == paths.size and every function: FunctionId {
    every side: Side {
      counted(@samples_with, side, function)
        == untaken_with(paths, @is_taken, depth, side, function)
    }
  }
}

fn Left.new(paths: [Stack], depth: Size, function_count: Size) -> Left {
  claim result.is_right_for(paths, depth) and result.samples_with.size == function_count
  claim every is_taken in result.is_taken { not is_taken }

  is_taken = List.filled(paths.size, false)
  var samples_with = List.filled(function_count, Counts {})
  for at, path in paths {
    invariant every function: FunctionId {
      every side: Side {
        counted(samples_with, side, function)
          == untaken_with(paths[..at], is_taken, depth, side, function)
      }
    }

    add_once(edit samples_with, path.frames[depth..], path.counts)
  }

  Left { is_taken, samples_with }
}

// Takes those of the paths at these positions that are still left.
fn Left.take_paths(edit self, paths: [Stack], depth: Size, positions: [u32]) {
  proved require @is_right_for(paths, depth)
  claim @is_right_for(paths, depth) and @samples_with.size == (old @samples_with).size
  claim every at in 0..paths.size {
    @is_taken[at] == ((old @is_taken)[at] or positions.any(listed => listed == at))
  }

  for position in positions {
    if @is_taken[position] { continue }

    path = paths[position]
    proof taking_subtracts(paths, @is_taken, depth, position)
    @is_taken[position] = true
    add_once(edit @samples_with, path.frames[depth..], Counts {}.minus(path.counts))
  }
}
