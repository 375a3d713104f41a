// Compares what a viewer is told with a slow model, which keeps one list of names for each sample
// and counts them afresh for each question.
import ./batches { Batch, FunctionName, Sample }
import ./profiles { Hidden, Profile }
import ./rankings { Measure, top_paths }

// ## The model

type Names = List<Text>
data Model { run: List<Names>, baseline: List<Names> }

fn Model.rewrite(self, f: fn(Names) -> Names?) -> Model {
  Model { run: @run.filter_map(f), baseline: @baseline.filter_map(f) }
}

fn Model.count(self, f: fn(Names) -> Bool) -> (Int, Int) { (@run.count(f), @baseline.count(f)) }

fn Model.distinct(self) -> List<Names> { Set.of(@run + @baseline).keys().sorted() }

// The growth of a share, over a common denominator.
fn Model.gain(self, counts: (Int, Int)) -> Int { counts.0 * @baseline.size - counts.1 * @run.size }

fn Model.importance(self, counts: (Int, Int)) -> Int {
  if @baseline.is_empty() { counts.0 } else { @gain(counts) }
}

// A call to a function that's already running goes back to that function's place.
fn without_loops(stack: Names) -> Names {
  var path = List<Text>()
  for name in stack {
    if path.find(name) is some(at) { path.truncate(at) }
    path.push(name)
  }

  path
}

fn begins_with(stack: Names, path: Names) -> Bool { stack.first_items(path.size) == path }

// ## The comparison

data Subject { tree: Frozen<Tree>, whole: Model, paths: Model }

fn counts_at(report: json.Node, field: Str) -> (Int, Int) {
  (report.at(field).int(), report.at("baseline").at(field).opt_int() else 0)
}

fn Subject.place_of(self, report: json.Node) -> Place {
  handle = Handle.parse(report.at("handle").text()) else panic("a handle doesn't parse")
  Place.find(@tree, handle) else panic("a handle names no node")
}

const everything = Page { offset: 0, limit: 1000 }

fn Subject.check_tree(self) {
  root = json.parse(json.encode(opened(1, @tree.value)))
  @check_node(root.at("root"), [])
}

fn Subject.check_node(self, report: json.Node, path: Names) {
  total = @paths.count(stack => begins_with(stack, path))
  expect counts_at(report, "total") == total
  expect counts_at(report, "own") == @paths.count(stack => stack == path)
  if not @whole.baseline.is_empty() {
    growth = F64(total.0) / F64(@whole.run.size) - F64(total.1) / F64(@whole.baseline.size)
    expect (report.at("growth").float() - growth).abs() < 1e-12
  }

  place = @place_of(report)
  @check_ranking(place, path, :samples)
  if not @whole.baseline.is_empty() { @check_ranking(place, path, :growth) }

  deeper = @paths.distinct().filter(stack => begins_with(stack, path) and stack != path)
  names = Set.of(deeper.map(stack => stack[path.size])).keys().sorted_by(name => {
    -@whole.importance(@paths.count(stack => begins_with(stack, path + [name])))
  })

  expect report.at("has_children").bool() == not names.is_empty()

  reply = json.parse(json.encode(children(place, everything)))
  expect reply.at("children").items().map(child => child.at("function").text()) == names
  for child in reply.at("children").items() {
    @check_node(child, path + [child.at("function").text()])
  }
}

fn Subject.model_score(self, wanted: Names, measure: Measure) -> Int {
  counts = @paths.count(stack => stack == wanted)
  if measure is :samples { counts.0 } else { @whole.gain(counts) }
}

fn Subject.check_ranking(self, place: Place, prefix: Names, measure: Measure) {
  expected = @paths.distinct()
    .filter(stack => begins_with(stack, prefix) and @model_score(stack, measure) > 0)
    .sorted_by(stack => -@model_score(stack, measure))
  found = top_paths(@tree.paths_through(place.node), measure, @tree.profile.total, 3)
    .map(ranked => path(place, ranked.at))
  expect found.map(report => report.path) == expected.first_items(3)

  for report in found {
    own = @paths.count(stack => stack == report.path)
    expect (report.samples, report.baseline else 0) == own

    node = @place_of(json.parse(json.encode(report)).root()).node
    expect (node.own.run, node.own.baseline) == own and node.depth == report.path.size
  }
}

fn check_functions(tree: Tree, whole: Model) {
  names = Set.of(whole.distinct().flat_map(stack => stack))
    .keys()
    .sorted()
    .sorted_by(name => -whole.importance(whole.count(stack => stack.has(name))))
  reply = json.parse(json.encode(functions(tree, everything)))
  expect reply.at("functions").items().map(report => report.at("function").text()) == names

  for report in reply.at("functions").items() {
    name = report.at("function").text()
    expect counts_at(report, "total") == whole.count(stack => stack.has(name))
    expect counts_at(report, "own") == whole.count(stack => stack.last() == name)
  }
}

// ## The inputs

// With so few functions, stacks often overlap and recurse.
type Function = main | step | lib_sort | lib_copy
type Repeats = Int where 1 <= it <= 3
data Drawn { stack: List<Function>, count: Repeats } where stack.size <= 7
type DrawnRun = List<Drawn> where it.size <= 12

fn batches_of(run: DrawnRun) -> List<Frozen<Batch>> {
  samples = run.map(drawn => Sample {
    stack: drawn.stack.map(function => FunctionName(function.name)),
    count: drawn.count,
  })

  samples.chunks(3).map(chunk => Frozen.of(Batch(chunk)))
}

fn one_by_one(run: DrawnRun) -> List<Names> {
  run.flat_map(drawn => List.filled(drawn.count, drawn.stack.map(function => copy function.name)))
}

test "every answer agrees with the model" (
  run: DrawnRun,
  baseline: DrawnRun,
  hide: Function?,
  hides_library: Bool,
  folds: Bool,
) {
  hidden = Hidden {
    names: if hide is some(function) { [function.name] } else { [] },
    prefixes: if hides_library { ["lib_"] } else { [] },
  }

  whole = Model { run: one_by_one(run), baseline: one_by_one(baseline) }.rewrite(stack => {
    stack.filter(name => name != hide?.name and not (hides_library and name.starts_with("lib_")))
  })

  if run.is_empty() { return }  // An empty upload is refused, so a run always has a sample.

  tree = Frozen.of(Tree(Profile(batches_of(run), batches_of(baseline), hidden), folds))
  paths = whole.rewrite(stack => if folds { without_loops(stack) } else { stack })
  Subject { tree, whole, paths }.check_tree()
  check_functions(tree.value, whole)

  for function in Function.all {
    callers = whole.rewrite(stack => {
      calls = copy stack[..(try stack.find_last_where(name => name == function.name)) + 1]
      copy (if folds { without_loops(calls) } else { calls }).reversed()[1..]
    })

    callee = tree.profile.find_function(function.name)
    expect (callee is none) == callers.distinct().is_empty()
    if callee is some(id) {
      Subject { tree: Frozen.of(tree.callers_of(id)), whole, paths: callers }.check_tree()
    }
  }
}
