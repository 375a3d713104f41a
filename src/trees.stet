// A call tree whose nodes are only worked out when they're asked for. The tree keeps its distinct
// paths in dictionary order, so the paths through any node are one range of that list.
import ./profiles { Profile }
import ./stacks {
  baseline_samples, run_samples, Counts, fold_recursion, FunctionId, Stack, Tally, total_of,
}

pub type Tree {
  pub readonly profile: Frozen<Profile>,
  pub readonly paths: Frozen<List<Stack>>,
  folds: Bool,
  callee: FunctionId? = none,  // In a tree of callers, this is the function at the root.
}

// The paths from `start` up to `end` are those that have the same first `depth` frames.
pub type Node {
  pub readonly start: Size,
  pub readonly end: Size,
  pub readonly depth: Size,
  pub readonly own: Counts,
  pub readonly total: Counts,
}

pub fn Tree.new(take profile: Profile, folds: Bool = false) -> Tree {
  // **Folding.** Folded or not, the paths have every sample of the profile, so the root does.
  claim profile.total.is_total_of(result.paths.value)

  paths = if folds { Frozen.of(folded_paths(profile.stacks.value)) } else { profile.stacks }
  Tree { paths, profile: Frozen.of(profile), folds }
}

fn folded_paths(stacks: [Stack]) -> List<Stack> {
  claim run_samples(result) == run_samples(stacks)
  claim baseline_samples(result) == baseline_samples(stacks)

  var tally = Tally()
  for stack in stacks { tally.add(fold_recursion(stack.frames), stack.counts) }

  tally.sorted_stacks()
}

// Returns a tree of the same profile that leads outward from a function, to its callers and then
// theirs. Each sample that has the function is followed once, from its innermost call.
pub fn Tree.callers_of(self, callee: FunctionId) -> Tree {
  // The root's total is the function's total, so recursion counts nothing twice here either.
  claim run_samples(result.paths.value) == stacks.run_samples_with(@profile.stacks.value, callee)
  claim baseline_samples(result.paths.value)
    == stacks.baseline_samples_with(@profile.stacks.value, callee)

  var tally = Tally()
  for done, stack in @profile.stacks.value {
    invariant tally.run_samples() == stacks.run_samples_with(@profile.stacks[..done], callee)
    invariant tally.baseline_samples()
      == stacks.baseline_samples_with(@profile.stacks[..done], callee)

    innermost = stack.frames.find_last_where(function => function == callee) else continue
    calls = stack.frames[..innermost + 1]
    var callers = if @folds { fold_recursion(calls) } else { copy calls }
    _ = callers.pop()
    callers.reverse()
    tally.add(callers, stack.counts)
  }

  Tree { profile: @profile, paths: Frozen.of(tally.sorted_stacks()), folds: @folds, callee }
}

// Whether a node's counts are those of its range of this tree's paths.
pub spec fn Tree.has_node(self, node: Node) -> Bool {
  node.start <= node.end <= @paths.size
    and node.total.is_total_of(@paths[node.start..node.end])
    and node.own.run == own_run(@paths[node.start..node.end], node.depth)
    and node.own.baseline == own_baseline(@paths[node.start..node.end], node.depth)
}

spec fn own_run(paths: [Stack], depth: Int) -> Int {
  paths.sum(path => if path.frames.size <= depth { path.counts.run } else { 0 })
}

spec fn own_baseline(paths: [Stack], depth: Int) -> Int {
  paths.sum(path => if path.frames.size <= depth { path.counts.baseline } else { 0 })
}

pub fn Tree.root(self) -> Node {
  claim @has_node(result) and result.total.is_total_of(@paths.value)

  node_of(@paths.value, 0, @paths.size, 0)
}

// Finds a node again by its `start` and `depth`, which come from outside and may name none.
pub fn Tree.find_node(self, start: Size, depth: Size) -> Node? {
  claim if result is some(node) { @has_node(node) }

  frames = (try @paths.get(start)).frames
  if depth > frames.size { return none }

  prefix = frames[..depth]
  if start > 0 and @paths[start - 1].frames.first_items(depth) == prefix { return none }

  size = @paths[start..].partition_point(path => path.frames.first_items(depth) == prefix)
  node_of(@paths.value, start, start + size, depth)
}

// Returns the children in order of name.
pub fn Tree.children(self, parent: Node) -> List<Node> {
  proved require @has_node(parent)

  // **Sums.** A node's samples are its own plus its children's, in both runs.
  claim parent.total.run == parent.own.run + result.sum(child => child.total.run)
  claim parent.total.baseline == parent.own.baseline + result.sum(child => child.total.baseline)
  claim every child in result { @has_node(child) }

  paths = @paths.value
  var children = List<Node>(), start = parent.start
  while start < parent.end {
    invariant parent.start <= start <= parent.end
    invariant every child in children { @has_node(child) }
    invariant run_samples(paths[parent.start..start])
      == own_run(paths[parent.start..start], parent.depth) + children.sum(child => child.total.run)
    invariant baseline_samples(paths[parent.start..start])
      == own_baseline(paths[parent.start..start], parent.depth)
        + children.sum(child => child.total.baseline)

    var end = start + 1
    if paths[start].frames.get(parent.depth) is some(function) {
      while end < parent.end and paths[end].frames.get(parent.depth) == function { end += 1 }
      children.push(node_of(paths, start, end, parent.depth + 1))
    }

    start = end
  }

  children
}

pub fn Tree.paths_through(self, node: Node) -> [Stack] { @paths[node.start..node.end] }

// The root has no function, except in a tree of callers.
pub fn Tree.function_name(self, node: Node) -> Str? {
  function = if node.depth == 0 { try @callee } else { @paths[node.start].frames[node.depth - 1] }
  @profile.names[function]
}

pub fn Node.has_children(self) -> Bool { @own != @total }

fn node_of(paths: [Stack], start: Size, end: Size, depth: Size) -> Node {
  claim start <= end <= paths.size
  claim result.start == start and result.end == end and result.depth == depth
  claim result.total.is_total_of(paths[start..end])
  claim result.own.run == own_run(paths[start..end], depth)
  claim result.own.baseline == own_baseline(paths[start..end], depth)

  var own = Counts {}
  for path in paths[start..end] {
    if path.frames.size <= depth { own = own.plus(path.counts) }
  }

  Node { start, end, depth, own, total: total_of(paths[start..end]) }
}
