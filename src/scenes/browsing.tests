// What a viewer is told about a tree: its nodes, functions, paths, callers and callees.
import json
import server/scenarios
import ../main { with_server }
import ./viewer {
  brief, causes, compared, compared_children, descend, expand, focus, handle_of, open, outline,
  upload, upload_slowdown, upload_small_change,
}
import ./wire { ask, ask_at_once }

with scenarios

// ## Nodes and functions

test "a tree is opened and expanded a page at a time, with the busiest first" {
  with_server(() => {
    upload("new", ["main step solve 5", "main 1", "main save 2", "main load 2"])
    expect ask("a", `"op":"open","run":"new"`)
      == `{"tree":1,"root":{"handle":"1.0.0","total":10,"own":0,"has_children":true}}`
    expect expand("1.0.0")
      == `{"count":1,"children":[{"handle":"1.0.1","function":"main","total":10,"own":1,"has_children":true}]}`
    expect brief(expand("1.0.1")) == ["step 0/5", "load 2/2", "save 2/2"]
    expect brief(expand("1.0.1", `,"offset":1,"limit":1`)) == ["load 2/2"]
    expect expand("1.0.1", `,"offset":9`) == `{"count":3,"children":[]}`
    expect ask("a", `"op":"open","run":"old"`) == "unknown_run"
  })
}

test "a page has 100 items unless it asks for 1 to 1,000" {
  with_server(() => {
    names = List.filled_by(1001, i => "f{i.zero_pad(4)}")
    upload("new", names.map(name => "{name} 1").map(stack => stack[..]))
    _ = open(`"run":"new"`)

    all = names.map(name => "{name} 1/1")
    (request, list) = each(
      (`"op":"expand","handle":"1.0.0"`, "children"),
      (`"op":"functions","tree":1`, "functions"),
    )
    expect brief(ask("a", request), list) == all[..100]
    expect brief(ask("a", "{request},\"limit\":1000"), list) == all[..1000]
    expect brief(ask("a", "{request},\"limit\":1000,\"offset\":1000"), list) == all[1000..]
    for page in [`"limit":0`, `"limit":1001`, `"offset":-1`] {
      expect ask("a", "{request},{page}") == "bad_request"
    }
  })
}

test "a tree hides up to 256 prefixes" {
  with_server(() => {
    upload("new", ["lib0::a main lib255::b lib256::c 1"])
    prefixes = List.filled_by(257, i => "lib{i}::")
    expect ask("a", "\"op\":\"open\",\"run\":\"new\",\"hide_prefixes\":{json.encode(prefixes)}")
      == "bad_request"

    _ = open("\"run\":\"new\",\"hide_prefixes\":{json.encode(copy prefixes[..256])}")
    expect brief(ask("a", `"op":"functions","tree":1`), "functions")
      == ["lib256::c 1/1", "main 0/1"]
  })
}

test "a tree can hide functions and fold recursion" {
  with_server(() => {
    upload("new", ["start walk std::each walk 3", "start walk std::each 1"])
    root = open(`"run":"new","hide":["start"],"hide_prefixes":["std::"]`)
    expect brief(expand(root)) == ["walk 1/4"]

    folded = open(`"run":"new","hide":["start"],"hide_prefixes":["std::"],"fold":true`)
    expect brief(expand(folded)) == ["walk 4/4"]
  })
}

test "a function's total counts each sample once, with or without folding" {
  with_server(() => {
    upload("new", ["main even odd even 3", "main even even 2", "main 1"])
    _ = open(each(`"run":"new"`, `"run":"new","fold":true`))
    expect brief(ask("a", `"op":"functions","tree":1`), "functions")
      == ["main 1/6", "even 5/5", "odd 0/3"]
    expect ask("a", `"op":"functions","tree":1,"offset":2`)
      == `{"count":3,"functions":[{"function":"odd","total":3,"own":0}]}`
  })
}

test "a comparison goes by shares, with what grew most first" {
  with_server(() => {
    upload("old", ["step 30", "save 10"])
    upload("new", ["step 5", "log 3"])
    expect json.parse(expand(open(`"run":"new","baseline":"old"`)))
        .at("children")
        .items()
        .map(child => child.json())
      == [
        `{"handle":"1.0.1","function":"log","total":3,"own":3,"baseline":{"total":0,"own":0},"growth":0.375,"has_children":false}`,
        `{"handle":"1.2.1","function":"step","total":5,"own":5,"baseline":{"total":30,"own":30},"growth":-0.125,"has_children":false}`,
        `{"handle":"1.1.1","function":"save","total":0,"own":0,"baseline":{"total":10,"own":10},"growth":-0.25,"has_children":false}`,
      ]
    expect ask("a", `"op":"open","run":"new","baseline":"older"`) == "unknown_run"
  })
}

test "nothing has grown in a run that's compared with itself" {
  with_server(() => {
    upload_small_change()
    root = open(`"run":"new","baseline":"new"`)
    expect compared_children(descend(root, "main")) == ["log 3 (3, 3, 0)", "step 9 (9, 9, 0)"]
    expect ask("a", "\"op\":\"search\",\"handle\":\"{root}\"") == `{"count":0}`
    expect causes(root) == ["rest (12, 12, 0)"]
  })
}

test "a baseline of null is no baseline, but no other option of a tree can be null" {
  with_server(() => {
    upload_small_change()
    expect ask("a", `"op":"open","run":"new","baseline":null`)
      == `{"tree":1,"root":{"handle":"1.0.0","total":12,"own":0,"has_children":true}}`
    expect ask("a", `"op":"search","handle":"1.0.0"`) == "no_baseline"
    for option in ["fold", "hide", "rename"] {
      expect ask("a", "\"op\":\"open\",\"run\":\"new\",\"{option}\":null") == "bad_request"
    }
  })
}

// ## Paths

test "the busiest paths are streamed, each with a handle to its node" {
  with_server(() => {
    upload("new", ["main step 5", "main step solve 2", "main 1", "idle 3"])
    _ = open(`"run":"new"`)
    expect ask_at_once("a", [`"op":"paths","handle":"1.0.0","limit":2`]) == [
      `{"id":0,"item":{"handle":"1.2.2","path":["main","step"],"samples":5}}`,
      `{"id":0,"item":{"handle":"1.0.1","path":["idle"],"samples":3}}`,
      `{"id":0,"ok":{"count":2}}`,
    ]
    expect brief(expand("1.2.2")) == ["solve 2/2"]
    expect ask_at_once("a", [`"op":"paths","handle":"1.3.3"`]) == [
      `{"id":0,"item":{"handle":"1.3.3","path":["main","step","solve"],"samples":2}}`,
      `{"id":0,"ok":{"count":1}}`,
    ]
    expect ask("a", `"op":"search","handle":"1.0.0"`) == "no_baseline"
  })
}

test "a search streams the paths whose share grew, greatest first" {
  with_server(() => {
    upload("old", ["main step 12", "main save 4"])
    upload("new", ["main step 1", "main save 4", "main log 3"])
    _ = open(`"run":"new","baseline":"old"`)
    expect ask_at_once("a", [`"op":"search","handle":"1.0.0"`]) == [
      `{"id":0,"item":{"handle":"1.0.2","path":["main","log"],"samples":3,"baseline":0,"growth":0.375}}`,
      `{"id":0,"item":{"handle":"1.1.2","path":["main","save"],"samples":4,"baseline":4,"growth":0.25}}`,
      `{"id":0,"ok":{"count":2}}`,
    ]
  })
}

test "a tree that hides everything has one empty path, which is its root's" {
  with_server(() => {
    upload_small_change()
    expect ask("a", `"op":"open","run":"new","hide_prefixes":[""]`)
      == `{"tree":1,"root":{"handle":"1.0.0","total":12,"own":12,"has_children":false}}`
    expect expand("1.0.0") == `{"count":0,"children":[]}`
    expect ask("a", `"op":"functions","tree":1`) == `{"count":0,"functions":[]}`
    expect ask_at_once("a", [`"op":"paths","handle":"1.0.0"`])
      == [`{"id":0,"item":{"handle":"1.0.0","path":[],"samples":12}}`, `{"id":0,"ok":{"count":1}}`]
    expect ask("a", `"op":"paths","handle":"1.0.0","limit":0`) == `{"count":0}`
    expect ask("a", `"op":"paths","handle":"1.0.0","limit":-1`) == "bad_request"
  })
}

// ## Callers and callees

test "a function's callers are a tree of the same samples, which outlives its source" {
  with_server(() => {
    upload("new", ["main load alloc 1", "main step alloc zero 3", "main 9"])
    _ = open(`"run":"new","hide":["zero"]`)
    upload("new", ["late alloc 5"])
    expect ask("a", `"op":"callers","tree":1,"function":"zero"`) == "unknown_function"
    expect ask("a", `"op":"callers","tree":1,"function":"alloc"`)
      == `{"tree":2,"root":{"handle":"2.0.0","function":"alloc","total":4,"own":0,"has_children":true}}`
    expect ask("a", `"op":"close","tree":1`) == `{}`
    expect brief(expand("2.0.0")) == ["step 0/3", "load 0/1"]
  })
}

test "a function that only the baseline has still has callers" {
  with_server(() => {
    upload_small_change()
    _ = open(`"run":"new","baseline":"old"`)
    callers = focus("callers", 1, "read")
    expect compared(callers) == "read 0 (0, 2, -0.25)"
    expect json.parse(callers).at("has_children").bool()

    root = handle_of(callers)
    expect compared_children(root) == ["cache 0 (0, 2, -0.25)"]
    for op in ["paths", "search"] {
      expect ask("a", "\"op\":\"{op}\",\"handle\":\"{root}\"") == `{"count":0}`
    }

    expect causes(root) == ["rest (0, 2, -0.25)"]
  })
}

test "a function's callees are merged over its call sites, with its tree's options" {
  with_server(() => {
    upload_slowdown()
    _ = open(`"run":"new","baseline":"old"`)
    _ = open(`"run":"new","baseline":"old","fold":true`)
    _ = open(`"run":"new","baseline":"old","hide":["soft","write"]`)

    walk = focus("callees", 1, "walk")
    expect compared(walk) == "walk 0 (100, 40, 0.1)"
    expect compared_children(handle_of(walk))
      == ["walk 0 (55, 20, 0.075)", "kernel 20 (45, 20, 0.025)"]
    expect compared_children(handle_of(focus("callees", 2, "walk"))) == ["kernel 40 (100, 40, 0.1)"]
    expect compared_children(handle_of(focus("callees", 3, "kernel")))
      == ["pow 40 (40, 0, 0.2)", "exp 20 (20, 0, 0.1)"]
    expect ask("a", `"op":"callees","tree":3,"function":"soft"`) == "unknown_function"
    expect ask("a", `"op":"callees","tree":9,"function":"soft"`) == "unknown_tree"
  })
}

test "a tree of callees outlives the trees and the runs that it came from" {
  with_server(() => {
    upload_slowdown()
    _ = open(`"run":"new","baseline":"old"`)
    _ = focus("callers", 1, "soft")
    soft = focus("callees", 2, "soft")

    // It has the whole snapshot, and closing a tree that's made from it leaves it open.
    expect ask("a", `"op":"functions","tree":3`) == ask("a", `"op":"functions","tree":1`)
    expect compared_children(handle_of(focus("callees", 3, "save"))) == ["write 50 (50, 10, 0.15)"]
    for tree in [1, 2, 4] { expect ask("a", "\"op\":\"close\",\"tree\":{tree}") == `{}` }
    for run in ["old", "new"] {
      expect ask("a", "\"op\":\"delete\",\"run\":\"{run}\"") == `{}`
    }

    expect compared_children(handle_of(soft)) == ["pow 40 (40, 0, 0.2)", "exp 20 (20, 0, 0.1)"]
  })
}

test "callees are folded from the outermost call on, so a function that was cut out has some" {
  with_server(() => {
    upload("loop", ["a b a c 3", "a b a 2", "a 1"])
    _ = open(`"run":"loop"`)
    _ = open(`"run":"loop","fold":true`)
    expect outline(focus("callees", 1, "a")) == ["1/6", "b a c: 3", "b a: 2", ": 1"]

    folded = focus("callees", 2, "a")
    expect outline(folded) == ["3/6", ": 3", "c: 3"]
    expect brief(expand(handle_of(folded))) == ["c 3/3"]
    expect outline(focus("callees", 2, "b")) == ["0/5", "a c: 3", "a: 2"]
  })
}
