// A slow model of what a viewer is told. It keeps each stack as it was uploaded, by name, and
// counts the samples afresh for each question. It shares no code with the server.
import json

pub type Names = List<Text>
pub data Uploaded { stack: Names, count: Int }

// ## Samples

data Samples { run: List<Uploaded>, baseline: List<Uploaded> }

// Leaves out the samples for which `f` returns none.
fn Samples.rewrite(self, f: fn(Names) -> Names?) -> Samples {
  Samples {
    run: @run.filter_map(sample => Uploaded { ..sample, stack: try f(sample.stack) }),
    baseline: @baseline.filter_map(sample => Uploaded { ..sample, stack: try f(sample.stack) }),
  }
}

fn Samples.count(self, f: fn(Names) -> Bool) -> (Int, Int) {
  (
    @run.sum(sample => if f(sample.stack) { sample.count } else { 0 }),
    @baseline.sum(sample => if f(sample.stack) { sample.count } else { 0 }),
  )
}

fn Samples.distinct(self) -> List<Names> {
  Set.of((@run + @baseline).map(sample => sample.stack)).keys().sorted()
}

// A call to a function that's already running goes back to that function's place.
fn without_loops(stack: Names) -> Names {
  var path = List<Text>()
  for name in stack {
    if path.find(name) is some(at) { path.truncate(at) }
    path.push(name)
  }

  path
}

fn begins_with(stack: Names, path: Names) -> Bool { stack.first_items(path.size) == path }

// ## Trees

// `whole` has the visible frames of every sample, and `paths` has what the tree shows of them.
pub type Model { whole: Samples, paths: Samples, folds: Bool, is_callers: Bool = false }

pub fn Model.new(run: [Uploaded], baseline: [Uploaded], options: Options) -> Model {
  whole = Samples { run, baseline }.rewrite(stack => {
    stack.map(name => options.new_name(name)).filter(name => {
      name != options.hide?.name and not (options.hides_library and name.starts_with("lib_"))
    })
  })

  paths = whole.rewrite(stack => if options.folds { without_loops(stack) } else { stack })
  Model { whole, paths, folds: options.folds }
}

// Returns none if no sample shows the function.
pub fn Model.callers_of(self, callee: Str) -> Model? {
  paths = @whole.rewrite(stack => {
    calls = copy stack[..(try stack.find_last_where(name => name == callee)) + 1]
    copy (if @folds { without_loops(calls) } else { calls }).reversed()[1..]
  })

  if paths.distinct().is_empty() { none } else { Model { ..self, paths, is_callers: true } }
}

// Returns none if no sample shows the function.
pub fn Model.callees_of(self, caller: Str) -> Model? {
  paths = @whole.rewrite(stack => {
    calls = copy stack[try stack.find_where(name => name == caller)..]
    copy (if @folds { without_loops(calls) } else { calls })[1..]
  })

  if paths.distinct().is_empty() { none } else { Model { ..self, paths, is_callers: false } }
}

pub fn Model.has_baseline(self) -> Bool { not @whole.baseline.is_empty() }

pub fn Model.total(self, path: Names) -> (Int, Int) {
  @paths.count(stack => begins_with(stack, path))
}

pub fn Model.own(self, path: Names) -> (Int, Int) { @paths.count(stack => stack == path) }

// The growth of a share, over a common denominator.
fn Model.gain(self, counts: (Int, Int)) -> i128 {
  (run, baseline) = @whole.count(_ => true)
  i128(counts.0) * baseline - i128(counts.1) * run
}

fn Model.importance(self, counts: (Int, Int)) -> i128 {
  if @has_baseline() { @gain(counts) } else { counts.0 }
}

pub fn Model.children(self, path: Names) -> Names {
  deeper = @paths.distinct().filter(stack => begins_with(stack, path) and stack != path)
  Set.of(deeper.map(stack => stack[path.size]))
    .keys()
    .sorted_by(name => { -@importance(@total(path + [name])) })
}

pub fn Model.functions(self) -> Names {
  Set.of(@whole.distinct().flat_map(stack => stack))
    .keys()
    .sorted()
    .sorted_by(name => -@importance(@whole.count(stack => stack.has(name))))
}

fn Model.score(self, path: Names, by_growth: Bool) -> i128 {
  if by_growth { @gain(@own(path)) } else { @own(path).0 }
}

pub fn Model.ranking(self, prefix: Names, by_growth: Bool) -> List<Names> {
  @paths.distinct()
    .filter(stack => begins_with(stack, prefix) and @score(stack, by_growth) > 0)
    .sorted_by(stack => -@score(stack, by_growth))
}

// ## Causes

// `path` leads to the node that its handle is for.
pub data Cause { function: Text, counts: (Int, Int), path: Names }

// This is lowest for the inner function.
fn Model.outerness(self, prefix: Names, name: Str) -> Int {
  var distances = List<Int>()
  for stack in @paths.distinct().filter(stack => begins_with(stack, prefix)) {
    for distance, other in stack[prefix.size..] {
      if other == name { distances.push(distance) }
    }
  }

  distances.map(distance => if @is_callers { distance } else { -distance }).sorted()[0]
}

// Returns the causes, and the samples that are left.
pub fn Model.causes(self, prefix: Names, limit: Int) -> (List<Cause>, (Int, Int)) {
  var left = @paths.rewrite(stack => if begins_with(stack, prefix) {
    copy stack[prefix.size..]
  } else {
    none
  })

  var causes = List<Cause>()
  while causes.size < limit {
    names = Set.of(left.distinct().flat_map(stack => stack))
      .keys()
      .sorted()
      .sorted_by(name => @outerness(prefix, name))
      .sorted_by(name => -@gain(left.count(stack => stack.has(name))))
    function = names.first() else break
    counts = left.count(stack => stack.has(function))
    if @gain(counts) <= 0 { break }

    taken = left.distinct().filter(stack => stack.has(function)).map(stack => prefix + stack)
    best = @ranking(prefix, by_growth: true).filter(stack => taken.has(stack))[0]
    var path = copy prefix
    for name in best[prefix.size..] {
      path.push(name)
      if name == function { break }
    }

    causes.push(Cause { function, counts, path })
    left = left.rewrite(stack => if stack.has(function) { none } else { stack })
  }

  (causes, left.count(_ => true))
}

// ## The figures in a reply

fn counts_at(report: json.Node, field: Str) -> (Int, Int) {
  (report.at(field).int(), report.at("baseline").at(field).opt_int() else 0)
}

fn Model.check_growth(self, report: json.Node, counts: (Int, Int)) {
  expect report.at("baseline").has_value() == @has_baseline()
  expect report.at("growth").has_value() == @has_baseline()
  if @has_baseline() {
    (run, baseline) = @whole.count(_ => true)
    growth = F64(counts.0) / F64(run) - F64(counts.1) / F64(baseline)
    expect (report.at("growth").float() - growth).abs() < 1e-12
  }
}

pub fn Model.check_node(self, report: json.Node, path: Names) {
  expect counts_at(report, "total") == @total(path)
  expect counts_at(report, "own") == @own(path)
  expect report.at("has_children").bool() == not @children(path).is_empty()
  @check_growth(report, @total(path))
}

pub fn Model.check_function(self, report: json.Node) {
  name = report.at("function").text()
  total = @whole.count(stack => stack.has(name))
  expect counts_at(report, "total") == total
  expect counts_at(report, "own") == @whole.count(stack => stack.last() == name)
  @check_growth(report, total)
}

pub fn Model.check_path(self, report: json.Node, path: Names) {
  expect report.at("path").items().map(name => name.text()) == path
  expect (report.at("samples").int(), report.at("baseline").opt_int() else 0) == @own(path)
  @check_growth(report, @own(path))
}

pub fn Model.check_portion(self, report: json.Node, counts: (Int, Int)) {
  expect (report.at("samples").int(), report.at("baseline").int()) == counts
  @check_growth(report, counts)
}

// ## The inputs

// With so few functions, stacks often overlap and recurse.
pub type Function = main | step | lib_sort | lib_copy

pub data Options {
  renames: Map<Function, Function>?,
  hide: Function?,
  hides_library: Bool,
  folds: Bool,
}

// Each `from` with its `to`.
pub fn Options.pairs(self) -> List<(Text, Text)> {
  renames = @renames else return []
  renames.map((from, to) => (copy from.name, copy to.name))
}

fn Options.new_name(self, name: Str) -> Text {
  for (from, to) in @pairs() {
    if from == name { return to }
  }

  name
}

// Small counts often tie, and those with the same bulk differ by less than a float can tell.
// A dozen of the largest nearly fill a run.
pub type Repeats = Int where 1 <= it <= 3
pub type Bulk = Int where 0 <= it <= 83_333_333_333_330
pub data Drawn { stack: List<Function>, repeats: Repeats, bulk: Bulk? } where stack.size <= 7

pub fn Drawn.uploaded(self) -> Uploaded {
  Uploaded { stack: @stack.map(function => copy function.name), count: @repeats + (@bulk else 0) }
}
