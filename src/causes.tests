import ./helpers { run_of }
import ./profiles { Profile }
import ./trees { Focus }

fn compared(run: [Str], baseline: [Str]) -> Tree { Tree(Profile(run_of(run), run_of(baseline))) }

// Writes each of the root's causes and then the rest, with their samples in both runs.
fn blamed(tree: Tree) -> List<Text> {
  blame = find_causes(tree, tree.root(), 100)
  causes = blame.causes.map(cause => {
    "{tree.profile.names[cause.function]} {cause.counts.run} {cause.counts.baseline}"
  })

  causes + ["rest {blame.rest.run} {blame.rest.baseline}"]
}

test "a function that had shrunk is a cause once another has taken what shrank" {
  tree = compared(["f 9", "g 1"], ["f g 3", "z 7"])
  expect blamed(tree) == ["f 9 3", "g 1 0", "rest 0 7"]
}

test "a recursive function takes each sample once" {
  tree = compared(["f g f f 2", "f 1", "z 1"], ["f f 1", "z 3"])
  expect blamed(tree) == ["f 3 1", "rest 1 3"]
}

test "a tie goes to the function whose deepest call is furthest from the node" {
  expect blamed(compared(["b a b 1"], ["z 1"])) == ["b 1 0", "rest 0 1"]
}

test "a path that's taken still says which function is the inner one" {
  tree = compared(["big x y b 5", "big 5", "b a 1"], ["z 1"])
  expect blamed(tree) == ["big 10 0", "b 1 0", "rest 0 1"]
}

test "so does a path that only the baseline has" {
  tree = compared(["a 2", "b 2"], ["a 1", "z b 1", "z 8"])
  expect blamed(tree) == ["b 2 1", "a 2 1", "rest 0 8"]
}

test "in a tree of callers, a tie goes to the function that comes nearest" {
  tree = compared(["b a b leaf 1"], ["z 1"])
  leaf = tree.profile.find_function("leaf") else panic("it's in the run")
  expect blamed(tree.focused_on(Focus { function: leaf, direction: :callers }))
    == ["b 1 0", "rest 0 0"]
}

test "a longer run with the same shares has no causes" {
  expect blamed(compared(["f 30", "g 70"], ["f 3", "g 7"])) == ["rest 100 10"]
}

test "the node's own samples are left, though they grew" {
  expect blamed(compared(["9", "f 1"], ["1", "f 9"])) == ["rest 10 10"]
}

test "growth that's too small for a float still makes a cause" {
  half = 499_999_999_999_999
  tree = compared(["f {half}", "g {half - 1}"], ["f {half + 1}", "g {half}"])
  expect blamed(tree) == ["f {half} {half + 1}", "rest {half - 1} {half}"]
}
