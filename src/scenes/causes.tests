// Finding the functions that made a run slower.
import server/scenarios
import ../main { with_server }
import ./viewer { causes, descend, focus, handle_of, open, upload, upload_slowdown }
import ./wire { ask, ask_at_once }

with scenarios

test "each reason for a slow run is one cause, however many places it's at" {
  with_server(() => {
    upload_slowdown()
    root = open(`"run":"new","baseline":"old"`)
    soft = "soft (60, 0, 0.3) at {descend(root, "main walk kernel soft")}"
    write = "write (50, 10, 0.15) at {descend(root, "main save write")}"
    expect causes(root) == [soft, write, "rest (90, 90, -0.45)"]
    expect ask_at_once("a", [`"op":"causes","handle":"1.0.0","limit":1`]) == [
      `{"id":0,"item":{"handle":"1.3.4","function":"soft","samples":60,"baseline":0,"growth":0.3}}`,
      `{"id":0,"ok":{"count":1,"rest":{"samples":140,"baseline":100,"growth":-0.3}}}`,
    ]

    expect causes(descend(root, "main walk walk")) == [
      "soft (35, 0, 0.175) at {descend(root, "main walk walk kernel soft")}",
      "rest (20, 20, -0.1)",
    ]
    expect causes(descend(root, "main build")) == ["rest (50, 50, -0.25)"]
  })
}

test "causes need a baseline, and a hidden function isn't one" {
  with_server(() => {
    upload_slowdown()
    root = open(`"run":"new","baseline":"old","hide":["soft","write"]`)
    expect causes(root) == [
      "pow (40, 0, 0.2) at {descend(root, "main walk kernel pow")}",
      "save (50, 10, 0.15) at {descend(root, "main save")}",
      "exp (20, 0, 0.1) at {descend(root, "main walk walk kernel exp")}",
      "rest (90, 90, -0.45)",
    ]

    expect ask("a", "\"op\":\"causes\",\"handle\":\"{open(`"run":"new"`)}\"") == "no_baseline"
    expect ask("a", `"op":"causes","handle":"1.0.9"`) == "unknown_handle"
  })
}

test "trees of callees and of callers have causes too" {
  with_server(() => {
    upload_slowdown()
    _ = open(`"run":"new","baseline":"old"`)
    walk = handle_of(focus("callees", 1, "walk"))
    expect causes(walk)
      == ["soft (60, 0, 0.3) at {descend(walk, "kernel soft")}", "rest (40, 40, -0.2)"]

    soft = handle_of(focus("callers", 1, "soft"))
    expect causes(soft) == ["kernel (60, 0, 0.3) at {descend(soft, "kernel")}", "rest (0, 0, 0)"]
  })
}

test "causes come in the order found, and those that tie go by name" {
  with_server(() => {
    upload("before", ["f g 3", "z 7"])
    upload("after", ["f 5", "g 4", "z 1"])
    upload("even", ["y 3", "x 3", "z 4"])

    after = open(`"run":"after","baseline":"before"`)
    expect causes(after) == [
      "f (5, 3, 0.2) at {descend(after, "f")}",
      "g (4, 0, 0.4) at {descend(after, "g")}",
      "rest (1, 7, -0.6)",
    ]

    even = open(`"run":"even","baseline":"before"`)
    expect causes(even) == [
      "x (3, 0, 0.3) at {descend(even, "x")}",
      "y (3, 0, 0.3) at {descend(even, "y")}",
      "rest (4, 10, -0.6)",
    ]
  })
}

test "a viewer gets 100 causes unless she asks for 1 to 1,000" {
  with_server(() => {
    upload("old", ["main 1"])
    upload("new", List.filled_by(1001, i => "f{i} 1").map(stack => stack[..]))
    root = open(`"run":"new","baseline":"old"`)

    expect causes(root)[100].starts_with("rest (901, 1, ")
    expect causes(root, `,"limit":1000`)[1000].starts_with("rest (1, 1, ")
    for limit in [0, 1001] {
      expect ask("a", "\"op\":\"causes\",\"handle\":\"{root}\",\"limit\":{limit}") == "bad_request"
    }
  })
}
