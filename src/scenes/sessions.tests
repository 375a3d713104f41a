// Plays drawn requests from two viewers against the running server, and compares each reply with
// the slow model. A viewer keeps every handle that it's given, and may use any of them later,
// even on a new connection, or lend it to the other viewer.
import json
import server/scenarios { close }
import ../main { with_server }
import ../model { Drawn, Function, Model, Names, Options, Uploaded }
import ./wire { keyed, Reply, reply_to, summary_of, upload_fields }

const max_samples = 1_000_000_000_000_000

type Viewer = ann | bo
type RunName = friday | monday
type Key = first | second
type Upload = List<Drawn> where 1 <= it.size <= 5
type Few = Int where 0 <= it <= 3
data Page { offset: Few, limit: Few } where limit > 0

// A `pick` chooses one of the handles that have been given out, counting back from the latest.
type Step =
  | upload(Viewer, RunName, Upload, key: Key?)
  | fill(Viewer, RunName, overflows: Bool, key: Key?)
  | delete(Viewer, RunName)
  | open(Viewer, RunName, baseline: RunName?, options: Options)
  | expand(pick: u8, page: Page)
  | functions(pick: u8, page: Page)
  | callers(pick: u8, function: Function)
  | callees(pick: u8, function: Function)
  | rank(pick: u8, by_growth: Bool, limit: Few)
  | causes(pick: u8, limit: Few)
  | close(pick: u8)
  | reconnect(Viewer)
  | lend(pick: u8)

type Steps = List<Step> where it.size <= 30

data Held { viewer: Viewer, tree: Int, handle: Text, path: Names, model: Frozen<Model> }

fn Viewer.send(self, op: Str, fields: Str) -> Reply { reply_to(@name, "\"op\":\"{op}\",{fields}") }

type Session {
  runs: Map<RunName, List<Uploaded>> = Map(),
  used_keys: Set<(RunName, Key)> = Set(),
  held: List<Held> = [],
  open_trees: Set<(Viewer, Int)> = Set(),
}

fn Session.new() -> Session { Session {} }

fn Session.play(edit self, step: Step) {
  match step {
    :upload(viewer, run, drawn, key) => {
      @upload(viewer, run, drawn.map(sample => sample.uploaded()), key)
    }
    :fill(viewer, run, overflows, key) => {
      count = max_samples - @samples_of(run).sum(sample => sample.count) + Int(overflows)
      if 0 < count <= max_samples {
        @upload(viewer, run, [Uploaded { stack: ["step"], count }], key)
      }
    }
    :delete(viewer, run) => {
      reply = viewer.send("delete", "\"run\":\"{run.name}\"")
      expect reply.code == if @runs.swap_remove(run) is none { "unknown_run" } else { "ok" }
      @used_keys.retain(used => used.0 != run)
    }
    :open(viewer, run, baseline, options) => @open(viewer, run, baseline, options)
    :expand(pick, page) => @expand(@pick(pick), page)
    :functions(pick, page) => @functions(@pick(pick), page)
    :callers(pick, function) => @focus(@pick(pick), function, is_outward: true)
    :callees(pick, function) => @focus(@pick(pick), function, is_outward: false)
    :rank(pick, by_growth, limit) => @rank(@pick(pick), by_growth, limit)
    :causes(pick, limit) => @causes(@pick(pick), limit + 1)
    :close(pick) => {
      held = @pick(pick)
      reply = held.viewer.send("close", "\"tree\":{held.tree}")
      if @is_open(held, reply) { @open_trees.swap_remove((held.viewer, held.tree)) }
    }
    :reconnect(viewer) => {
      close(viewer.name)
      expect reply_to(viewer.name, `"op":"runs"`).code == "ok"
      @open_trees.retain(open => open.0 != viewer)
    }
    :lend(pick) => {
      held = @pick(pick)
      @held.push(Held { ..held, viewer: if held.viewer is :ann { :bo } else { :ann } })
    }
  }
}

// Lists the runs, and uses each handle once more.
fn Session.check_everything(edit self) {
  summaries = RunName.all.filter(run => @runs.has(run)).map(run => @summary_of(run))
  expect reply_to("ann", `"op":"runs"`).ok == "\{\"runs\":[{summaries.join(",")}]}"
  for held in copy @held { @expand(held, Page { offset: 0, limit: 3 }) }
}

// ## Runs

fn Session.samples_of(self, run: RunName?) -> List<Uploaded> {
  if run is some(name) and @runs.get(name) is some(samples) { samples } else { [] }
}

fn Session.summary_of(self, run: RunName) -> Text {
  samples = @runs[run]
  frames = samples.sum(sample => sample.stack.size)
  summary_of(run.name, samples.sum(sample => sample.count), samples.size, frames)
}

fn Session.upload(edit self, viewer: Viewer, run: RunName, samples: List<Uploaded>, key: Key?) {
  fields = upload_fields(run.name, samples)
  reply = reply_to(viewer.name, if key is some(given) { keyed(given.name, fields) } else { fields })

  all = @samples_of(run) + samples
  if key is some(given) and @used_keys.has((run, given)) {
    expect reply.code == "duplicate_key"
  } else if all.sum(sample => sample.count) > max_samples {
    expect reply.code == "over_limit"
  } else {
    @runs[run] = all
    if key is some(given) { _ = @used_keys.add((run, given)) }
    expect reply.ok == @summary_of(run)
  }
}

// ## Trees

fn Session.open(edit self, viewer: Viewer, run: RunName, baseline: RunName?, options: Options) {
  var fields = "\"run\":\"{run.name}\",\"fold\":{options.folds}"
  if baseline is some(other) { fields.add(",\"baseline\":\"{other.name}\"") }
  if options.hide is some(function) { fields.add(",\"hide\":[\"{function.name}\"]") }
  if options.hides_library { fields.add(`,"hide_prefixes":["lib_"]`) }
  if options.renames is not none {
    pairs = options.pairs().map(((from, to)) => "\{\"from\":\"{from}\",\"to\":\"{to}\"}")
    fields.add(",\"rename\":[{pairs.join(",")}]")
  }

  reply = viewer.send("open", fields)
  if @runs.has(run) and @runs.has(baseline else run) {
    @hold_root(viewer, reply, Model(@samples_of(run), @samples_of(baseline), options), none)
  } else {
    expect reply.code == "unknown_run"
  }
}

fn Session.focus(edit self, source: Held, function: Function, is_outward: Bool) {
  op = if is_outward { "callers" } else { "callees" }
  reply = source.viewer.send(op, "\"tree\":{source.tree},\"function\":\"{function.name}\"")
  if not @is_open(source, reply) { return }

  expected = if is_outward {
    source.model.callers_of(function.name)
  } else {
    source.model.callees_of(function.name)
  }

  if expected is some(model) {
    @hold_root(source.viewer, reply, model, function)
  } else {
    expect reply.code == "unknown_function"
  }
}

fn Session.hold_root(edit self, viewer: Viewer, reply: Reply, model: Model, focus: Function?) {
  expect reply.code == "ok"
  opened = json.parse(reply.ok)
  tree = opened.at("tree").int()
  expect not @held.any(held => held.tree == tree)
  _ = @open_trees.add((viewer, tree))

  root = opened.at("root")
  expect root.at("function").opt_text() == focus?.name
  model.check_node(root, [])
  handle = root.at("handle").text()
  @held.push(Held { viewer, tree, handle, path: [], model: Frozen.of(model) })
}

fn Session.pick(self, pick: u8) -> Held { @held[@held.size - 1 - Int(pick) % @held.size] }

// Returns whether a request's tree is open on its connection, and checks that it was refused if
// not.
fn Session.is_open(self, held: Held, reply: Reply) -> Bool {
  is_open = @open_trees.has((held.viewer, held.tree))
  expect (reply.code != "unknown_tree") == is_open
  is_open
}

// ## Questions about a tree

fn Page.fields(self) -> Text { "\"offset\":{@offset},\"limit\":{@limit}" }

fn Page.check(self, reply: json.Node, list: Str, all: Names) {
  expect reply.at("count").int() == all.size
  expect reply.at(list).items().map(item => item.at("function").text())
    == List.filled_by(@limit, at => @offset + at).filter_map(at => all.get(at))
}

fn Session.expand(edit self, parent: Held, page: Page) {
  reply = parent.viewer.send("expand", "\"handle\":\"{parent.handle}\",{page.fields()}")
  if not @is_open(parent, reply) { return }

  answer = json.parse(reply.ok)
  page.check(answer.root(), "children", parent.model.children(parent.path))
  for child in answer.at("children").items() {
    path = parent.path + [child.at("function").text()]
    parent.model.check_node(child, path)
    @hold(Held { ..parent, handle: child.at("handle").text(), path })
  }
}

fn Session.functions(self, held: Held, page: Page) {
  reply = held.viewer.send("functions", "\"tree\":{held.tree},{page.fields()}")
  if not @is_open(held, reply) { return }

  answer = json.parse(reply.ok)
  page.check(answer.root(), "functions", held.model.functions())
  for function in answer.at("functions").items() { held.model.check_function(function) }
}

fn Session.rank(edit self, below: Held, by_growth: Bool, limit: Few) {
  op = if by_growth { "search" } else { "paths" }
  reply = below.viewer.send(op, "\"handle\":\"{below.handle}\",\"limit\":{limit}")
  if not @is_open(below, reply) { return }
  if by_growth and not below.model.has_baseline() {
    expect reply.code == "no_baseline"
    return
  }

  paths = copy below.model.ranking(below.path, by_growth).first_items(limit)
  expect reply.ok == "\{\"count\":{paths.size}}" and reply.items.size == paths.size
  for at, path in paths {
    item = json.parse(reply.items[at])
    below.model.check_path(item.root(), path)
    @hold(Held { ..below, handle: item.at("handle").text(), path })
  }
}

fn Session.causes(edit self, below: Held, limit: Int) {
  reply = below.viewer.send("causes", "\"handle\":\"{below.handle}\",\"limit\":{limit}")
  if not @is_open(below, reply) { return }
  if not below.model.has_baseline() {
    expect reply.code == "no_baseline"
    return
  }

  (causes, rest) = below.model.causes(below.path, limit)
  final = json.parse(reply.ok)
  expect final.at("count").int() == causes.size and reply.items.size == causes.size
  below.model.check_portion(final.at("rest"), rest)
  for at, cause in causes {
    item = json.parse(reply.items[at])
    expect item.at("function").text() == cause.function
    below.model.check_portion(item.root(), cause.counts)
    @hold(Held { ..below, handle: item.at("handle").text(), path: cause.path })
  }
}

// A node has one handle, however it's reached, and no other node has that one.
fn Session.hold(edit self, new: Held) {
  for held in @held {
    expect (held.handle == new.handle) == (held.tree == new.tree and held.path == new.path)
    if held.handle == new.handle { return }
  }

  @held.push(new)
}

// ## The test

test "two viewers' sessions agree with the model" (
  friday: Upload,
  monday: Upload,
  options: Options,
  steps: Steps,
) with scenarios {
  with_server(() => {
    // Each viewer starts with a tree, so that every step has something to work on.
    var session = Session()
    session.play(:upload(:ann, :friday, friday, :first))
    session.play(:upload(:bo, :monday, monday, none))
    session.play(:open(:bo, :monday, none, options))
    session.play(:open(:ann, :friday, :monday, options))

    for step in steps { session.play(step) }
    session.check_everything()
  })
}
