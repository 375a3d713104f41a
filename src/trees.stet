// A call tree whose nodes are only worked out when they're asked for. The tree keeps its distinct
// paths in dictionary order, so the paths through any node are one range of that list.
import ./profiles { Profile }
import ./stacks { Counts, fold_recursion, FunctionId, Stack, Tally, total_of }

pub type Tree {
  pub readonly profile: Frozen<Profile>,
  pub readonly paths: Frozen<List<Stack>>,
  folds: Bool,
  callee: FunctionId? = none,  // In a tree of callers, this is the function at the root.
}

// The paths from `start` up to `end` are those that have the same first `depth` frames.
pub type Node {
  pub readonly start: Size,
  pub readonly end: Size,
  pub readonly depth: Size,
  pub readonly own: Counts,
  pub readonly total: Counts,
}

pub fn Tree.new(take profile: Profile, folds: Bool = false) -> Tree {
  paths = if folds { Frozen.of(folded_paths(profile.stacks.value)) } else { profile.stacks }
  Tree { paths, profile: Frozen.of(profile), folds }
}

fn folded_paths(stacks: [Stack]) -> List<Stack> {
  var tally = Tally()
  for stack in stacks { tally.add(fold_recursion(stack.frames), stack.counts) }

  tally.sorted_stacks()
}

// Returns a tree of the same profile that leads outward from a function, to its callers and then
// theirs. Each sample that has the function is followed once, from its innermost call.
pub fn Tree.callers_of(self, callee: FunctionId) -> Tree {
  var tally = Tally()
  for stack in @profile.stacks.value {
    innermost = stack.frames.find_last_where(function => function == callee) else continue
    calls = stack.frames[..innermost + 1]
    var callers = if @folds { fold_recursion(calls) } else { copy calls }
    _ = callers.pop()
    callers.reverse()
    tally.add(callers, stack.counts)
  }

  Tree { profile: @profile, paths: Frozen.of(tally.sorted_stacks()), folds: @folds, callee }
}

pub fn Tree.root(self) -> Node { node_of(@paths.value, 0, @paths.size, 0) }

// Finds a node again by its `start` and `depth`, which come from outside and may name none.
pub fn Tree.find_node(self, start: Size, depth: Size) -> Node? {
  frames = (try @paths.get(start)).frames
  if depth > frames.size { return none }

  prefix = frames[..depth]
  if start > 0 and @paths[start - 1].frames.first_items(depth) == prefix { return none }

  size = @paths[start..].partition_point(path => path.frames.first_items(depth) == prefix)
  node_of(@paths.value, start, start + size, depth)
}

// Returns the children in order of name.
pub fn Tree.children(self, parent: Node) -> List<Node> {
  paths = @paths.value
  var children = List<Node>(), start = parent.start
  while start < parent.end {
    var end = start + 1
    if paths[start].frames.get(parent.depth) is some(function) {
      while end < parent.end and paths[end].frames.get(parent.depth) == function { end += 1 }
      children.push(node_of(paths, start, end, parent.depth + 1))
    }

    start = end
  }

  children
}

pub fn Tree.paths_through(self, node: Node) -> [Stack] { @paths[node.start..node.end] }

// The root has no function, except in a tree of callers.
pub fn Tree.function_name(self, node: Node) -> Str? {
  function = if node.depth == 0 { try @callee } else { @paths[node.start].frames[node.depth - 1] }
  @profile.names[function]
}

pub fn Node.has_children(self) -> Bool { @own != @total }

fn node_of(paths: [Stack], start: Size, end: Size, depth: Size) -> Node {
  var own = Counts {}
  for path in paths[start..end] {
    if path.frames.size <= depth { own = own.plus(path.counts) }
  }

  Node { start, end, depth, own, total: total_of(paths[start..end]) }
}
