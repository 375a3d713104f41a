// How long a handle or a tree's number means something, and to whom.
import json
import server/scenarios { close }
import ../main { with_server }
import ./viewer { brief, descend, expand, open, upload }
import ./wire { ask, upload_of }

with scenarios

test "a handle keeps its meaning through uploads and a deletion, until it's closed" {
  with_server(() => {
    upload("new", ["main 2"])
    root = open(`"run":"new"`)
    before = expand(root)

    upload("new", ["idle 5", "main 1"])
    expect expand(root) == before
    expect brief(expand(open(`"run":"new"`))) == ["idle 5/5", "main 3/3"]

    expect ask("b", `"op":"delete","run":"new"`) == `{}`
    upload("new", ["other 1"])
    expect expand(root) == before

    expect ask("b", `"op":"close","tree":1`) == "unknown_tree"
    expect ask("a", `"op":"close","tree":1`) == `{}`
    expect open(`"run":"new"`) == "3.0.0"
    expect expand(root) == "unknown_tree"
  })
}

test "a handle or a tree's number works only on the connection that was given it" {
  with_server(() => {
    _ = ask("a", upload_of("h", ["main io 1", "main step kernel 1"]))
    first = json.parse(ask("a", `"op":"open","run":"h"`))
    step = descend(first.at("root").at("handle").text(), "main step")
    close("a")

    _ = ask("a", upload_of("h", ["main save write 1"]))
    second = json.parse(ask("a", `"op":"open","run":"h"`))
    root = second.at("root").at("handle").text()
    expect ask("b", `"op":"open","run":"h"`).contains(`"total":3,`)

    for (viewer, opened, handle) in [("a", first, step), ("b", second, root)] {
      tree = opened.at("tree").int()
      for request in [
        "\"op\":\"expand\",\"handle\":\"{handle}\"",
        "\"op\":\"paths\",\"handle\":\"{handle}\"",
        "\"op\":\"functions\",\"tree\":{tree}",
        "\"op\":\"callers\",\"tree\":{tree},\"function\":\"main\"",
        "\"op\":\"close\",\"tree\":{tree}",
      ] {
        expect ask(viewer, request) == "unknown_tree"
      }
    }

    expect second.at("root").at("total").int() == 3 and brief(expand(root)) == ["main 0/3"]
  })
}

test "a made-up handle is refused" {
  with_server(() => {
    upload("new", ["main a 1", "main b 1"])
    _ = open(`"run":"new"`)
    for handle in ["", "1.0", "1.0.3", "1.1.1", "1.2.0", "1.-1.0", "1.0.99999999999999999999"] {
      expect expand(handle) == "unknown_handle"
    }
  })
}

test "a connection that has 64 trees has to close one" {
  with_server(() => {
    upload("new", ["main 1"])
    for _ in 0..64 { _ = open(`"run":"new"`) }
    expect ask("a", `"op":"open","run":"new"`) == "over_limit"
    expect ask("a", `"op":"callees","tree":1,"function":"main"`) == "over_limit"
    expect ask("a", `"op":"close","tree":9`) == `{}`
    expect open(`"run":"new"`) == "65.0.0"
  })
}
