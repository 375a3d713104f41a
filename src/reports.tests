// Compares the whole of each tree with the slow model.
import ./batches { Batch, FunctionName }
import ./causes { find_causes }
import ./helpers { batch_of }
import ./model { Drawn, Function, Model, Names, Options, Uploaded }
import ./profiles { Hidden }
import ./rankings { Measure, top_paths }
import ./renames { Rename, Renames }
import ./trees { Direction, Focus }

data Subject { tree: Frozen<Tree>, model: Model }

fn Subject.place_of(self, report: json.Node) -> Place {
  handle = Handle.parse(report.at("handle").text()) else panic("a handle doesn't parse")
  Place.find(@tree, handle) else panic("a handle names no node")
}

const everything = Page { offset: 0, limit: 1000 }

fn Subject.check_tree(self) {
  root = json.parse(json.encode(opened(1, @tree.value)))
  @check_node(root.at("root"), [])
}

fn Subject.check_node(self, report: json.Node, path: Names) {
  @model.check_node(report, path)

  place = @place_of(report)
  @check_ranking(place, path, :samples)
  if @model.has_baseline() {
    @check_ranking(place, path, :growth)
    @check_causes(place, path)
  }

  reply = json.parse(json.encode(children(place, everything)))
  expect reply.at("children").items().map(child => child.at("function").text())
    == @model.children(path)
  for child in reply.at("children").items() {
    @check_node(child, path + [child.at("function").text()])
  }
}

fn Subject.check_ranking(self, place: Place, prefix: Names, measure: Measure) {
  found = top_paths(@tree.paths_through(place.node), measure, @tree.profile.total, 3)
    .map(ranked => path(place, ranked.at))
  expect found.map(report => report.path)
    == @model.ranking(prefix, by_growth: measure is :growth).first_items(3)

  for report in found {
    item = json.parse(json.encode(report))
    @model.check_path(item.root(), report.path)

    node = @place_of(item.root()).node
    expect (node.own.run, node.own.baseline) == @model.own(report.path)
    expect node.depth == report.path.size
  }
}

fn Subject.check_causes(self, place: Place, prefix: Names) {
  blame = find_causes(@tree.value, place.node, 1000)
  (causes, rest) = @model.causes(prefix, 1000)
  @model.check_portion(json.parse(json.encode(blamed(@tree.value, blame))).at("rest"), rest)

  expect blame.causes.size == causes.size
  for at, expected in causes {
    item = json.parse(json.encode(cause(place, blame.causes[at])))
    expect item.at("function").text() == expected.function
    @model.check_portion(item.root(), expected.counts)

    node = @place_of(item.root()).node
    path = @tree.paths[node.start].frames[..node.depth]
    expect path.map(function => @tree.profile.names[function]) == expected.path
  }
}

fn Subject.check_functions(self) {
  reply = json.parse(json.encode(functions(FunctionList(@tree.profile), everything)))
  expect reply.at("functions").items().map(report => report.at("function").text())
    == @model.functions()
  for report in reply.at("functions").items() { @model.check_function(report) }
}

fn batches_of(run: [Uploaded]) -> List<Frozen<Batch>> {
  run.chunks(3).map(chunk => batch_of(chunk))
}

type DrawnRun = List<Drawn> where it.size <= 12

test "every answer agrees with the model" (
  drawn_run: DrawnRun,
  drawn_baseline: DrawnRun,
  options: Options,
) {
  run = drawn_run.map(drawn => drawn.uploaded())
  baseline = drawn_baseline.map(drawn => drawn.uploaded())
  if run.is_empty() { return }  // An empty upload is refused, so a run always has a sample.

  hidden = Hidden {
    names: if options.hide is some(function) { [function.name] } else { [] },
    prefixes: if options.hides_library { ["lib_"] } else { [] },
  }

  renames =
    options.pairs().map(((from, to)) => Rename { from: FunctionName(from), to: FunctionName(to) })
  profile = Profile(batches_of(run), batches_of(baseline), hidden, Renames(renames))
  tree = Frozen.of(Tree(profile, options.folds))
  subject = Subject { tree, model: Model(run, baseline, options) }
  subject.check_tree()
  subject.check_functions()

  for function in Function.all {
    id = tree.profile.find_function(function.name)
    for (direction, model) in [
      (Direction.callers, subject.model.callers_of(function.name)),
      (Direction.callees, subject.model.callees_of(function.name)),
    ] {
      expect (id is none) == (model is none)
      if id is some(found) and model is some(expected) {
        focused = tree.focused_on(Focus { function: found, direction })
        Subject { tree: Frozen.of(focused), model: expected }.check_tree()
      }
    }
  }
}
