// Finds the functions that made a run slower. The one whose samples grew most takes them all, so
// its callers and callees aren't blamed for them again, and the next is chosen from what's left.
import ./stacks { Counts, FunctionId, Stack }
import ./trees { Node, Tree }

// `counts` are the samples that it took. `best_path` is the path of those that a search would rank
// first, as a position among the paths through the node.
pub data Cause { function: FunctionId, counts: Counts, best_path: Size }

// `rest` are the samples that no cause took.
pub data Blame { causes: List<Cause>, rest: Counts }

// Returns up to `limit` causes below a node, in the order that they're found.
pub fn find_causes(tree: Tree, node: Node, limit: Size) -> Blame {
  paths = tree.paths_through(node)
  whole = tree.profile.total
  function_count = tree.profile.names.size
  leads_outward = tree.focus is some(focus) and focus.direction is :callers
  innerness = innerness_of(paths, node.depth, function_count, leads_outward)
  paths_with = index_paths(paths, node.depth, function_count)

  var left = Left(paths, node.depth, function_count)
  var causes = List<Cause>(), rest = node.total
  while causes.size < limit {
    function = most_grown(left.samples_with, innerness, whole) else break
    taken = paths_with[function].filter(at => not left.is_taken[at])
    best_path = taken.min_by(at => -paths[at].counts.scaled_growth(whole))
      else panic("a function that grew has samples left")

    counts = left.samples_with[function]
    causes.push(Cause { function, counts, best_path })
    rest = rest.minus(counts)
    for at in taken { left.take_path(paths, node.depth, at) }
  }

  Blame { causes, rest }
}

// Returns the function that grew most, if any grew. Ties go to the inner one, and then by name.
// Taking samples that shrank makes a function's growth rise, so each round looks at them all.
fn most_grown(samples_with: [Counts], innerness: [Int], whole: Counts) -> FunctionId? {
  var best: Size? = none, best_growth = i128(0)
  for function, counts in samples_with {
    growth = counts.scaled_growth(whole)
    if growth > best_growth
        or (growth == best_growth
          and best is some(other)
          and innerness[function] > innerness[other]) {
      best = function
      best_growth = growth
    }
  }

  FunctionId(try best)
}

// Scores each function by its innermost frame below the node, with the inner ones higher.
fn innerness_of(
  paths: [Stack],
  depth: Size,
  function_count: Size,
  leads_outward: Bool,
) -> List<Int> {
  var innerness = List.filled(function_count, Int.min_value())
  for path in paths {
    for at in depth..path.frames.size {
      function = path.frames[at]
      innerness[function] = max(innerness[function], if leads_outward { -at } else { at })
    }
  }

  innerness
}

// Lists for each function the positions of the paths that have it below the node, once each.
fn index_paths(paths: [Stack], depth: Size, function_count: Size) -> List<List<u32>> {
  var paths_with = List.filled(function_count, List<u32>())
  for at, path in paths {
    for function in path.frames[depth..] {
      if paths_with[function].last() != u32(at) { paths_with[function].push(u32(at)) }
    }
  }

  paths_with
}

// Which paths have been taken, and the samples of the others that have each function.
type Left { is_taken: List<Bool>, samples_with: List<Counts> }

fn Left.new(paths: [Stack], depth: Size, function_count: Size) -> Left {
  var samples_with = List.filled(function_count, Counts {})
  for path in paths {
    add_once(edit samples_with, path.frames[depth..], path.counts)
  }

  Left { is_taken: List.filled(paths.size, false), samples_with }
}

fn Left.take_path(edit self, paths: [Stack], depth: Size, at: Size) {
  @is_taken[at] = true
  add_once(edit @samples_with, paths[at].frames[depth..], Counts {}.minus(paths[at].counts))
}

// A recursive function is in several frames, but gets the counts only once.
fn add_once(edit samples_with: [Counts], frames: [FunctionId], counts: Counts) {
  for function in Set.of(frames) { samples_with[function] = samples_with[function].plus(counts) }
}
