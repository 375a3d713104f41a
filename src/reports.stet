// What a viewer is told about a tree.
import format
import json { Json }
import ./causes { Blame, Cause }
import ./functions { FunctionList }
import ./handles { Handle }
import ./profiles { Profile }
import ./rankings { precedes, rank }
import ./stacks { Counts }
import ./tree_ids { TreeId }
import ./trees { Node, Tree }

data BaselineFigures { total: Int, own: Int }

// `baseline` and `growth` are only for a comparison.
data Figures { total: Int, own: Int, baseline: BaselineFigures? = none, growth: F64? = none }

fn figures(total: Counts, own: Counts, profile: Profile) -> format.Flat<Figures> {
  var figures = Figures { total: total.run, own: own.run }
  if profile.has_baseline() {
    figures.baseline = BaselineFigures { total: total.baseline, own: own.baseline }
    figures.growth = total.growth(profile.total)
  }

  format.Flat(figures)
}

// The part of a long list that a viewer asks for.
pub data Page { offset: Size, limit: Size }

pub fn Page.new(offset: Size, limit: Size) -> Page { Page { offset, limit } }

fn Page.select<T>(self, items: [T]) -> [T] {
  claim result.size == max(min(items.size - @offset, @limit), 0)
  claim every at, item in result { identical(item, items[@offset + at]) }

  items[min(@offset, items.size)..].first_items(@limit)
}

// What a handle stands for.
pub type Place {
  pub readonly tree_id: TreeId,
  pub readonly tree: Frozen<Tree>,
  pub readonly node: Node,
}
  claim @tree.has_node(@node)

pub fn Place.find(tree: Frozen<Tree>, handle: Handle) -> Place? {
  claim result?.node == tree.find_node(handle.start, handle.depth)
  claim if result is some(place) { place.tree_id == handle.tree and identical(place.tree, tree) }

  Place { tree_id: handle.tree, tree, node: try tree.find_node(handle.start, handle.depth) }
}

data NodeReport { handle: Text, function: Text?, figures: format.Flat<Figures>, has_children: Bool }

fn node_report(tree_id: TreeId, tree: Tree, node: Node) -> NodeReport {
  proved require tree.has_node(node)

  // **Handles.** The handle that a viewer is given leads back to the node that she was told about.
  claim Handle.parse(result.handle) is some(handle)
    and handle.tree == tree_id
    and tree.find_node(handle.start, handle.depth) == node
  claim result.figures.value.total == node.total.run and result.figures.value.own == node.own.run

  NodeReport {
    handle: Handle { tree: tree_id, start: node.start, depth: node.depth }.to_text(),
    function: tree.function_name(node),
    figures: figures(node.total, node.own, tree.profile.value),
    has_children: node.has_children(),
  }
}

pub data Opened is Json { tree: TreeId, root: NodeReport }

pub fn opened(tree_id: TreeId, tree: Tree) -> Opened {
  Opened { tree: tree_id, root: node_report(tree_id, tree, tree.root()) }
}

// `count` includes the children that are on other pages.
pub data Children is Json { count: Size, children: List<NodeReport> }

fn ranked_children(tree: Tree, parent: Node) -> List<Node> {
  proved require tree.has_node(parent)
  claim is_permutation(result, tree.children(parent))
  claim every j in 0..result.size {
    every i in 0..j {
      precedes(
        result[i].total,
        tree.path_to(result[i])[parent.depth],
        result[j].total,
        tree.path_to(result[j])[parent.depth],
        tree.profile.total,
      )
    }
  }

  tree.children(parent).sorted_by(node => rank(node.total, tree.profile.value))
}

pub fn children(parent: Place, page: Page) -> Children {
  // **Sums.** The figures on a page that has all the children add up to their parent's.
  claim if page.offset == 0 and page.limit >= result.count {
    parent.node.total.run
      == parent.node.own.run + result.children.sum(child => child.figures.value.total)
  }

  tree = parent.tree.value
  nodes = ranked_children(tree, parent.node)
  shown = page.select(nodes)
  reports = shown.map(node => node_report(parent.tree_id, tree, node))
  prove reports.sum(child => child.figures.value.total) == shown.sum(node => node.total.run)
  prove if page.offset == 0 and page.limit >= nodes.size { shown == nodes }
  Children { count: nodes.size, children: reports }
}

data FunctionReport { function: Text, figures: format.Flat<Figures> }

pub data Functions is Json { count: Size, functions: List<FunctionReport> }

pub fn functions(list: FunctionList, page: Page) -> Functions {
  Functions {
    count: list.ranked.size,
    functions: page.select(list.ranked).map(function => FunctionReport {
      function: list.profile.names[function],
      figures: figures(list.counts.total[function], list.counts.own[function], list.profile.value),
    }),
  }
}

// `samples` and `baseline` count those that ended at the path's last function.
pub data PathReport is Json {
  handle: Text,
  path: List<Text>,
  samples: Int,
  baseline: Int? = none,
  growth: F64? = none,
}

// Reports one of the paths through a node, by its position among them.
pub fn path(below: Place, at: Size) -> PathReport {
  // Its handle leads to the node where the path ends.
  claim Handle.parse(result.handle) is some(handle)
    and handle.tree == below.tree_id
    and below.tree.find_node(handle.start, handle.depth) is some(node)
    and below.tree.path_to(node) == below.tree.paths[below.node.start + at].frames
  claim result.samples == below.tree.paths[below.node.start + at].counts.run

  profile = below.tree.profile.value
  stack = below.tree.paths_through(below.node)[at]

  // A path comes before the longer ones that begin with it, so its node starts where it is.
  handle = Handle { tree: below.tree_id, start: below.node.start + at, depth: stack.frames.size }
  var report = PathReport {
    handle: handle.to_text(),
    path: stack.frames.map(function => profile.names[function]),
    samples: stack.counts.run,
  }

  if profile.has_baseline() {
    report.baseline = stack.counts.baseline
    report.growth = stack.counts.growth(profile.total)
  }

  report
}

// The final reply of a stream.
pub data Streamed is Json { count: Size }

// Some of the samples in a comparison.
data Portion { samples: Int, baseline: Int, growth: F64 }

fn portion(counts: Counts, tree: Tree) -> Portion {
  Portion {
    samples: counts.run,
    baseline: counts.baseline,
    growth: counts.growth(tree.profile.total),
  }
}

pub data CauseReport is Json { handle: Text, function: Text, taken: format.Flat<Portion> }

// The handle is for the function's first node below this one, on the best path that it took.
pub fn cause(below: Place, found: Cause) -> CauseReport {
  spec best = below.tree.paths[below.node.start + found.best_path].frames

  claim Handle.parse(result.handle) is some(handle)
    and handle.tree == below.tree_id
    and below.tree.find_node(handle.start, handle.depth) is some(node)
    and node.depth > below.node.depth
    and below.tree.path_to(node).is_prefix_of(best)
    and below.tree.path_to(node).last() == found.function
  claim result.function == below.tree.profile.names[found.function]
  claim result.taken.value.samples == found.counts.run
  claim result.taken.value.baseline == found.counts.baseline

  tree = below.tree.value
  frames = tree.paths_through(below.node)[found.best_path].frames
  distance = frames[below.node.depth..].find(found.function)
    else panic("a cause takes only the paths that have it")

  path = frames[..below.node.depth + distance + 1]
  CauseReport {
    handle: Handle { tree: below.tree_id, start: tree.start_of(path), depth: path.size }.to_text(),
    function: tree.profile.names[found.function],
    taken: format.Flat(portion(found.counts, tree)),
  }
}

// The final reply of a stream of causes.
pub data Blamed is Json { count: Size, rest: Portion }

pub fn blamed(tree: Tree, blame: Blame) -> Blamed {
  Blamed { count: blame.causes.size, rest: portion(blame.rest, tree) }
}
