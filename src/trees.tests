import ./helpers { run_of }
import ./profiles { Hidden }

// Writes a node and all below it, each as its function, its own samples and its total.
fn Tree.outline(self, node: Node) -> Text {
  head = "{@function_name(node) else "root"} {node.own.run}/{node.total.run}"
  if not node.has_children() { return head }
  "{head} ({@children(node).map(child => @outline(child)).join(", ")})"
}

test "stacks that begin alike share their nodes, whichever upload they came in" {
  run = run_of(["main step solve 5", "main 1", "idle 2"])
    + run_of(["main save 3", "main step solve 1", "main step 4", "7"])
  tree = Tree(Profile(run, []))
  expect tree.outline(tree.root())
    == "root 7/23 (idle 2/2, main 1/14 (save 3/3, step 4/10 (solve 6/6)))"
}

test "a comparison has the branches of both runs" {
  tree = Tree(Profile(run_of(["main 1", "new 2"]), run_of(["main 3", "gone 4"])))
  expect tree.children(tree.root()).map(child => child.total) == [
    Counts { run: 0, baseline: 4 },
    Counts { run: 1, baseline: 3 },
    Counts { run: 2, baseline: 0 },
  ]
}

test "a node is found by its start and depth, and by nothing else" {
  tree = Tree(Profile(run_of(["a 1", "a b 1", "a c 1", "d 1"]), []))
  [a, d] = tree.children(tree.root()) else panic("the root has two children")
  for node in [tree.root(), a, d] + tree.children(a) {
    expect tree.find_node(node.start, node.depth) == node
  }

  for (start, depth) in [(1, 0), (1, 1), (0, 2), (4, 0)] {
    expect tree.find_node(start, depth) is none
  }
}

test "a hidden function's samples go to its caller, or else to the root" {
  run = run_of(["main std::sort less 4", "main less 1", "main std::sort 2", "start std::init 3"])
  tree = Tree(Profile(run, [], Hidden { names: ["start", "mai"], prefixes: ["std::"] }))
  expect tree.outline(tree.root()) == "root 3/10 (main 2/7 (less 5/5))"

  bare = Tree(Profile(run, [], Hidden { prefixes: [""] }))
  expect bare.outline(bare.root()) == "root 10/10"
}

test "folding merges direct and mutual recursion, and keeps the function that was running" {
  run = run_of(["a a a 1", "a b a c 2", "a b a b 4", "a c 8", "a b c b a 16"])
  tree = Tree(Profile(run, []), folds: true)
  expect tree.outline(tree.root()) == "root 0/31 (a 17/31 (b 4/4, c 10/10))"
}

test "a tree of callers follows each sample once, from its innermost call" {
  profile = Profile(run_of(["main walk walk walk 1", "main walk leaf 2", "walk 4", "main 8"]), [])
  walk = profile.find_function("walk") else panic("it's in the run")

  callers = Tree(profile).focused_on(Focus { function: walk, direction: :callers })
  expect callers.outline(callers.root()) == "walk 4/7 (main 2/2, walk 0/1 (walk 0/1 (main 1/1)))"

  folded = Tree(profile, folds: true).focused_on(Focus { function: walk, direction: :callers })
  expect folded.outline(folded.root()) == "walk 4/7 (main 3/3)"
}

test "a tree of callees follows each sample once, from its outermost call" {
  profile = Profile(run_of(["main walk walk leaf 1", "idle walk leaf 2", "walk 4", "main 8"]), [])
  walk = profile.find_function("walk") else panic("it's in the run")

  callees = Tree(profile).focused_on(Focus { function: walk, direction: :callees })
  expect callees.outline(callees.root()) == "walk 4/7 (leaf 2/2, walk 0/1 (leaf 1/1))"

  folded = Tree(profile, folds: true).focused_on(Focus { function: walk, direction: :callees })
  expect folded.outline(folded.root()) == "walk 4/7 (leaf 3/3)"
}
