// What a scene's main viewer does, on the connection "a", and short ways to write what she's told.
import json
import server/scenarios { wait }
import ./wire { ask, exchange, joined, lines_of, reply_to, send_part, upload_of }

// ## Runs

// It's sent on a connection of its own.
pub fn upload(run: Str, stacks: [Str]) {
  expect ask("uploader", upload_of(run, stacks)).starts_with(`{"run":`)
}

// The simulation stopped reading a cache, and began to log.
pub fn upload_small_change() {
  upload("old", ["main step 6", "main cache read 2"])
  upload("new", ["main step 9", "main log 3"])
}

// The simulation got slower in `soft`, which is at several places, and in `write`.
pub fn upload_slowdown() {
  both = ["main walk kernel 20", "main walk walk kernel 20", "main build 50"]
  upload("old", both + ["main save write 10"])
  upload(
    "new",
    both + [
      "main walk kernel soft pow 25",
      "main walk walk kernel soft pow 15",
      "main walk walk kernel soft exp 20",
      "main save write 50",
    ],
  )
}

// ## Trees

// Opens a tree, and returns its root's handle.
pub fn open(fields: Str) -> Text {
  json.parse(ask("a", "\"op\":\"open\",{fields}")).at("root").at("handle").text()
}

// Opens a tree of `callers` or `callees`, and returns its root.
pub fn focus(op: Str, tree: Int, function: Str) -> Text {
  reply = ask("a", "\"op\":\"{op}\",\"tree\":{tree},\"function\":\"{function}\"")
  json.parse(reply).at("root").json()
}

pub fn handle_of(node: Str) -> Text { json.parse(node).at("handle").text() }

pub fn expand(handle: Str, options: Str = "") -> Text {
  ask("a", "\"op\":\"expand\",\"handle\":\"{handle}\"{options}")
}

// Expands its way down a path that's written as in "main step", and returns the last handle.
pub fn descend(root: Str, path: Str) -> Text {
  var handle: Text = root
  for name in path.words() {
    reply = json.parse(expand(handle))
    child = reply.at("children").items().first_where(node => node.at("function").text() == name)
      else panic("the tree has no such path")
    handle = child.at("handle").text()
  }

  handle
}

// ## Answers, written short

// Writes each item of a reply's list as its function, its own samples and its total.
pub fn brief(reply: Str, list: Str = "children") -> List<Text> {
  json.parse(reply).at(list).items().map(item => {
    "{item.at("function").text()} {item.at("own").int()}/{item.at("total").int()}"
  })
}

// Writes a node as its function, its own samples, and its (total, baseline, growth).
pub fn compared(report: Str) -> Text {
  node = json.parse(report)
  totals =
    (node.at("total").int(), node.at("baseline").at("total").int(), node.at("growth").float())
  "{node.at("function").text()} {node.at("own").int()} {totals}"
}

pub fn compared_children(handle: Str) -> List<Text> {
  json.parse(expand(handle)).at("children").items().map(child => compared(child.json()))
}

pub fn compared_functions(tree: Int) -> List<Text> {
  reply = json.parse(ask("a", "\"op\":\"functions\",\"tree\":{tree}"))
  expect reply.at("count").int() == reply.at("functions").items().count()
  reply.at("functions").items().map(function => compared(function.json()))
}

// Writes a root's own and total samples, and then each path below it with its samples.
pub fn outline(report: Str) -> List<Text> {
  reply = reply_to("a", "\"op\":\"paths\",\"handle\":\"{handle_of(report)}\"")
  paths = reply.items.map(text => {
    item = json.parse(text)
    "{item.at("path").items().map(name => name.text()).join(" ")}: {item.at("samples").int()}"
  })

  root = json.parse(report)
  ["{root.at("own").int()}/{root.at("total").int()}"] + paths
}

fn portion(report: json.Node) -> Text {
  "{(report.at("samples").int(), report.at("baseline").int(), report.at("growth").float())}"
}

// Writes each cause below a node with its (samples, baseline, growth) and handle, and then the
// rest.
pub fn causes(handle: Str, options: Str = "") -> List<Text> {
  reply = reply_to("a", "\"op\":\"causes\",\"handle\":\"{handle}\"{options}")
  final = json.parse(reply.ok)
  expect final.at("count").int() == reply.items.size

  items = reply.items.map(text => {
    item = json.parse(text)
    "{item.at("function").text()} {portion(item.root())} at {item.at("handle").text()}"
  })

  items + ["rest {portion(final.at("rest"))}"]
}

// ## A stream that she has stopped reading

// Opens tree 1 and starts request 9, a `search` or `causes` whose 100 long items are far more than
// her socket holds. `then` is sent right behind it. Returns the little that she read.
pub fn stall_stream(op: Str = "search", then: Str = "") -> List<u8> {
  upload("old", ["main 1"])
  upload(
    "new",
    List.filled_by(100, i => "main {"f".repeat(4000)}{i} {i + 1}").map(stack => stack[..]),
  )
  _ = open(`"run":"new","baseline":"old"`)

  beginning = send_part("a", "\{\"id\":9,\"op\":\"{op}\",\"handle\":\"1.0.0\"}\n{then}")
  wait(1s)
  beginning
}

// Sends more requests while that stream is under way, and returns all the lines.
pub fn during_stream(requests: [Text], op: Str = "search") -> List<Text> {
  beginning = stall_stream(op)
  lines_of(beginning + exchange("a", joined(requests)))
}
