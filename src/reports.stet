// What a viewer is told about a tree.
import format
import json { Json }
import ./functions { count_functions }
import ./handles { Handle }
import ./stacks { Counts }
import ./trees { Node, Tree }

data BaselineFigures { total: Int, own: Int }

// `baseline` and `growth` are only for a comparison.
data Figures { total: Int, own: Int, baseline: BaselineFigures? = none, growth: F64? = none }

fn figures(total: Counts, own: Counts, tree: Tree) -> format.Flat<Figures> {
  var figures = Figures { total: total.run, own: own.run }
  if tree.profile.has_baseline() {
    figures.baseline = BaselineFigures { total: total.baseline, own: own.baseline }
    figures.growth = total.growth(tree.profile.total)
  }

  format.Flat(figures)
}

// Orders a list with the busiest first, or in a comparison, with what grew most first.
fn rank(total: Counts, tree: Tree) -> i128 {
  if tree.profile.has_baseline() { -total.scaled_growth(tree.profile.total) } else { -total.run }
}

// The part of a long list that a viewer asks for.
pub data Page { offset: Size, limit: Size }

fn Page.select<T>(self, items: [T]) -> [T] { items[min(@offset, items.size)..].first_items(@limit) }

// What a handle stands for.
pub type Place {
  pub readonly tree_id: Size,
  pub readonly tree: Frozen<Tree>,
  pub readonly node: Node,
}
  claim @tree.has_node(@node)

pub fn Place.find(tree: Frozen<Tree>, handle: Handle) -> Place? {
  claim result?.node == tree.find_node(handle.start, handle.depth)
  claim if result is some(place) { place.tree_id == handle.tree and identical(place.tree, tree) }

  Place { tree_id: handle.tree, tree, node: try tree.find_node(handle.start, handle.depth) }
}

data NodeReport { handle: Text, function: Text?, figures: format.Flat<Figures>, has_children: Bool }

fn node_report(tree_id: Size, tree: Tree, node: Node) -> NodeReport {
  proved require tree.has_node(node)

  // **Handles.** The handle that a viewer is given leads back to the node that she was told about.
  claim Handle.parse(result.handle) is some(handle)
    and handle.tree == tree_id
    and tree.find_node(handle.start, handle.depth) == node
  claim result.figures.value.total == node.total.run and result.figures.value.own == node.own.run

  NodeReport {
    handle: Handle { tree: tree_id, start: node.start, depth: node.depth }.to_text(),
    function: tree.function_name(node),
    figures: figures(node.total, node.own, tree),
    has_children: node.has_children(),
  }
}

pub data Opened is Json { tree: Size, root: NodeReport }

pub fn opened(tree_id: Size, tree: Tree) -> Opened {
  Opened { tree: tree_id, root: node_report(tree_id, tree, tree.root()) }
}

// `count` includes the children that are on other pages.
pub data Children is Json { count: Size, children: List<NodeReport> }

pub fn children(parent: Place, page: Page) -> Children {
  tree = parent.tree.value
  nodes = tree.children(parent.node).sorted_by(node => rank(node.total, tree))
  Children {
    count: nodes.size,
    children: page.select(nodes).map(node => node_report(parent.tree_id, tree, node)),
  }
}

data FunctionReport { function: Text, figures: format.Flat<Figures> }

pub data Functions is Json { count: Size, functions: List<FunctionReport> }

pub fn functions(tree: Tree, page: Page) -> Functions {
  all = count_functions(tree.profile.value).sorted_by(counts => rank(counts.total, tree))
  Functions {
    count: all.size,
    functions: page.select(all).map(counts => FunctionReport {
      function: tree.profile.names[counts.function],
      figures: figures(counts.total, counts.own, tree),
    }),
  }
}

// `samples` and `baseline` count those that ended at the path's last function.
pub data PathReport is Json {
  handle: Text,
  path: List<Text>,
  samples: Int,
  baseline: Int? = none,
  growth: F64? = none,
}

// Reports one of the paths through a node, by its position among them.
pub fn path(below: Place, at: Size) -> PathReport {
  // Its handle leads to the node where the path ends.
  claim Handle.parse(result.handle) is some(handle)
    and handle.tree == below.tree_id
    and below.tree.find_node(handle.start, handle.depth) is some(node)
    and below.tree.path_to(node) == below.tree.paths[below.node.start + at].frames
  claim result.samples == below.tree.paths[below.node.start + at].counts.run

  profile = below.tree.profile.value
  stack = below.tree.paths_through(below.node)[at]

  // A path comes before the longer ones that begin with it, so its node starts where it is.
  handle = Handle { tree: below.tree_id, start: below.node.start + at, depth: stack.frames.size }
  var report = PathReport {
    handle: handle.to_text(),
    path: stack.frames.map(function => profile.names[function]),
    samples: stack.counts.run,
  }

  if profile.has_baseline() {
    report.baseline = stack.counts.baseline
    report.growth = stack.counts.growth(profile.total)
  }

  report
}

// The final reply of a stream.
pub data Streamed is Json { count: Size }
