// A call tree whose nodes are only worked out when they're asked for. The tree keeps its distinct
// paths in dictionary order, so the paths through any node are one range of that list.
part proofs/trees

import ./profiles { Profile }
import ./stacks {
  Counts, fold_recursion, FunctionId, is_ordered, samples_at, samples_where, Side, without_loops,
  Stack, Tally, total_of, weights_agree,
}

pub type Direction = callers | callees

// The function at the root of a tree, and which way its paths lead from there.
pub data Focus { function: FunctionId, direction: Direction }

pub type Tree {
  pub readonly profile: Frozen<Profile>,
  pub readonly paths: Frozen<List<Stack>>,
  pub readonly folds: Bool,
  pub readonly focus: Focus? = none,
}
  claim is_ordered(@paths.value)

  // Each path has the samples of just those stacks that come to it.
  claim every side: Side {
    every path: List<FunctionId> {
      samples_at(@paths.value, side, path) == samples_where(
        @profile.stacks.value,
        side,
        frames => path_of(frames, @folds, @focus) == path,
      )
    }
  }

// The paths from `start` up to `end` are those that have the same first `depth` frames.
pub type Node {
  pub readonly start: Size,
  pub readonly end: Size,
  pub readonly depth: Size,
  pub readonly own: Counts,
  pub readonly total: Counts,
}

// Where a tree puts the samples of a stack. One with a focus leaves out those without its function.
pub spec fn path_of(frames: [FunctionId], folds: Bool, focus: Focus?) -> [FunctionId]? {
  wanted = focus else return if folds { without_loops(frames) } else { frames }
  match wanted.direction {
    :callers => {
      through = frames[..(try frames.find_last_where(function => function == wanted.function)) + 1]
      calls = if folds { without_loops(through) } else { through }
      calls[..max(calls.size - 1, 0)].reversed()
    }
    :callees => {
      onward = frames[try frames.find_where(function => function == wanted.function)..]
      calls = if folds { without_loops(onward) } else { onward }
      calls[min(1, calls.size)..]
    }
  }
}

pub spec fn passes(path: [FunctionId]?, prefix: [FunctionId]) -> Bool {
  path is some(frames) and prefix.is_prefix_of(frames)
}

pub fn Tree.new(take profile: Profile, folds: Bool = false) -> Tree {
  // **Folding.** Folded or not, the paths have every sample of the profile, so the root does.
  claim profile.total.is_total_of(result.paths.value)
  claim identical(result.profile.value, profile) and result.folds == folds and result.focus is none

  paths = if folds { Frozen.of(folded_paths(profile.stacks.value)) } else { profile.stacks }
  tree = Tree { paths, profile: Frozen.of(profile), folds }
  proof paths_count_stacks(tree, :run, [])
  proof paths_count_stacks(tree, :baseline, [])
  tree
}

fn folded_paths(stacks: [Stack]) -> List<Stack> {
  claim is_ordered(result)
  claim every side: Side {
    every path: List<FunctionId> {
      samples_at(result, side, path)
        == samples_where(stacks, side, frames => without_loops(frames) == path)
    }
  }

  var tally = Tally()
  for done, stack in stacks {
    invariant every side: Side {
      every path: List<FunctionId> {
        tally.samples_at(side, path)
          == samples_where(stacks[..done], side, frames => without_loops(frames) == path)
      }
    }

    tally.add(fold_recursion(stack.frames), stack.counts)
  }

  tally.sorted_stacks()
}

// Returns a tree of the same profile that leads from a function to its callers and then theirs, or
// to its callees and then theirs.
pub fn Tree.focused_on(self, focus: Focus) -> Tree {
  // The root's total is the function's total, so recursion counts nothing twice here either.
  claim every side: Side {
    samples_where(result.paths.value, side, _ => true)
      == samples_where(@profile.stacks.value, side, frames => frames.has(focus.function))
  }

  claim identical(result.profile, @profile) and result.folds == @folds and result.focus == focus

  var tally = Tally()
  for done, stack in @profile.stacks.value {
    invariant every side: Side {
      every path: List<FunctionId> {
        tally.samples_at(side, path) == samples_where(
          @profile.stacks[..done],
          side,
          frames => path_of(frames, @folds, focus) == path,
        )
      }
    }

    if focus.path_in(stack.frames, @folds) is some(path) { tally.add(path, stack.counts) }
  }

  tree = Tree { profile: @profile, paths: Frozen.of(tally.sorted_stacks()), folds: @folds, focus }
  proof paths_count_stacks(tree, :run, [])
  proof paths_count_stacks(tree, :baseline, [])
  tree
}

// Follows a stack once, outward from the function's innermost call or inward from its outermost.
fn Focus.path_in(self, frames: [FunctionId], folds: Bool) -> List<FunctionId>? {
  claim result == path_of(frames, folds, self)
  claim (result is not none) == frames.has(@function)

  calls = match @direction {
    :callers => frames[..(try frames.find_last_where(function => function == @function)) + 1]
    :callees => frames[try frames.find_where(function => function == @function)..]
  }

  var path = if folds { fold_recursion(calls) } else { copy calls }
  if @direction is :callers { path.reverse() }
  _ = path.remove(0)
  path
}

// The functions that lead from the root to a node.
pub spec fn Tree.path_to(self, node: Node) -> [FunctionId] {
  if @paths.get(node.start) is some(first) { first.frames.first_items(node.depth) } else { [] }
}

// Whether a node's range has all of this tree's paths that lead through it, and no others.
pub spec fn Tree.has_range_of(self, node: Node) -> Bool {
  node.start <= node.end <= @paths.size
    and @path_to(node).size == node.depth
    and (every at, path in @paths.value {
      path.begins_with(@path_to(node)) == (node.start <= at < node.end)
    })
}

// Whether a node has the right range, and the counts of the paths in it.
pub spec fn Tree.has_node(self, node: Node) -> Bool {
  @has_range_of(node)
    and node.total.is_total_of(@paths[node.start..node.end])
    and node.own.is_total_where(@paths[node.start..node.end], frames => frames.size <= node.depth)
}

pub spec fn Tree.is_child(self, child: Node, parent: Node) -> Bool {
  child.depth == parent.depth + 1 and @path_to(parent).is_prefix_of(@path_to(child))
}

pub fn Tree.root(self) -> Node {
  claim @has_node(result) and result.depth == 0 and result.total.is_total_of(@paths.value)

  node_of(@paths.value, 0, @paths.size, 0)
}

// Finds a node again by its `start` and `depth`, which come from outside and may name none.
pub fn Tree.find_node(self, start: Size, depth: Size) -> Node? {
  claim if result is some(node) {
    @has_node(node) and node.start == start and node.depth == depth
  }

  // **Handles.** Every node of the tree is found again, and never another in its place.
  claim every node: Node {
    if @has_node(node) and node.start == start and node.depth == depth { result == node }
  }

  // So is the node where each path ends.
  claim if @paths.get(start) is some(path) and depth == path.frames.size { result is not none }

  // And each one on a path, if no earlier path leads through it.
  claim if @paths.get(start) is some(path)
      and depth <= path.frames.size
      and (start == 0 or not @paths[start - 1].begins_with(path.frames[..depth])) {
    result is not none
  }

  if start == 0 and depth == 0 { return @root() }

  frames = (try @paths.get(start)).frames
  if depth > frames.size { return none }

  prefix = frames[..depth]
  if start > 0 and @paths[start - 1].frames.first_items(depth) == prefix { return none }

  size = @paths[start..].partition_point(path => path.frames.first_items(depth) == prefix)
  node_of(@paths.value, start, start + size, depth)
}

// Returns the `start` of the node that a path leads to.
pub fn Tree.start_of(self, path: [FunctionId]) -> Size {
  claim if @paths.any(other => other.begins_with(path)) {
    @find_node(result, path.size) is some(node) and @path_to(node) == path
  }

  @paths.partition_point(other => other.frames < path)
}

// Returns the children in order of name.
pub fn Tree.children(self, parent: Node) -> List<Node> {
  proved require @has_node(parent)

  // **Sums.** A node's samples are its own plus its children's, in both runs.
  claim every side: Side {
    parent.total.on(side) == parent.own.on(side) + result.sum(child => child.total.on(side))
  }

  claim every child in result { @has_node(child) }

  // Each child is one call below its parent, and no two are for the same function.
  claim every child in result { @is_child(child, parent) }
  claim every j in 0..result.size {
    every i in 0..j {
      @path_to(result[i])[parent.depth] < @path_to(result[j])[parent.depth]
    }
  }

  // Each path that goes on past the parent is in a child.
  claim every at in parent.start..parent.end {
    @paths[at].frames.size == parent.depth or result.any(child => child.start <= at < child.end)
  }

  proof branches_are_ordered(self, parent)
  paths = @paths.value
  var children = List<Node>(), start = parent.start
  while start < parent.end {
    invariant parent.start <= start <= parent.end
    invariant every child in children { @has_node(child) }
    invariant every child in children { @is_child(child, parent) }
    invariant every child in children { parent.start <= child.start < child.end <= start }
    invariant every j in 0..children.size {
      every i in 0..j {
        branch(paths[children[i].start], parent.depth)
          < branch(paths[children[j].start], parent.depth)
      }
    }

    invariant start == parent.start
      or start == parent.end
      or branch(paths[start - 1], parent.depth) < branch(paths[start], parent.depth)
    invariant every at in parent.start..start {
      paths[at].frames.size == parent.depth or children.any(child => child.start <= at < child.end)
    }

    invariant every side: Side {
      samples_where(paths[parent.start..start], side, _ => true)
        == samples_where(paths[parent.start..start], side, frames => frames.size <= parent.depth)
          + children.sum(child => child.total.on(side))
    }

    var end = start + 1
    if paths[start].frames.get(parent.depth) is some(function) {
      while end < parent.end and paths[end].frames.get(parent.depth) == function {
        invariant start < end <= parent.end
        invariant every at in start..end { branch(paths[at], parent.depth) == function }

        end += 1
      }

      child = node_of(paths, start, end, parent.depth + 1)
      proof group_is_child(self, parent, child)
      proof sums_after_group(paths, parent.start, start, end, parent.depth)
      children.push(child)
    }

    start = end
  }

  children
}

pub fn Tree.paths_through(self, node: Node) -> [Stack] { @paths[node.start..node.end] }

// The root has no function, unless the tree has a focus.
pub fn Tree.function_name(self, node: Node) -> Str? {
  if node.depth == 0 { return @profile.names[(try @focus).function] }
  @profile.names[@paths[node.start].frames[node.depth - 1]]
}

pub fn Node.has_children(self) -> Bool { @own != @total }

fn node_of(paths: [Stack], start: Size, end: Size, depth: Size) -> Node {
  claim start <= end <= paths.size
  claim result.start == start and result.end == end and result.depth == depth
  claim result.total.is_total_of(paths[start..end])
  claim result.own.is_total_where(paths[start..end], frames => frames.size <= depth)

  var own = Counts {}
  for path in paths[start..end] {
    if path.frames.size <= depth { own = own.plus(path.counts) }
  }

  Node { start, end, depth, own, total: total_of(paths[start..end]) }
}
