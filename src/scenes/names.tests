// The names of runs and of functions, which are kept whole and compared as bytes.
import json
import server/scenarios
import ../main { with_server }
import ./viewer { brief, causes, expand, focus, handle_of, open, upload }
import ./wire { ask, ask_at_once, upload_of }

with scenarios

test "a name's size is counted in bytes, up to its limit and no further" {
  with_server(() => {
    longest_run = "é".repeat(128)
    longest_function = "é".repeat(32_768)
    for run in ["", "{longest_run}x"] {
      expect ask("a", upload_of(run, ["main 1"])) == "bad_request"
    }

    expect ask("a", upload_of("new", ["main 1", "{longest_function}x 1"])) == "bad_request"
    expect ask("a", `"op":"upload","run":"new","samples":[{"stack":[""]}]`) == "bad_request"
    expect ask("a", `"op":"runs"`) == `{"runs":[]}`

    upload("r", ["f 1"])
    expect brief(expand(open(`"run":"r"`))) == ["f 1/1"]
    upload(longest_run, ["{longest_function} 1"])
    expect brief(expand(open("\"run\":\"{longest_run}\""))) == ["{longest_function} 1/1"]
  })
}

test "an upload with a name that's too long adds nothing to a run that has the longest" {
  with_server(() => {
    name = "n".repeat(65_536)
    expect ask("a", upload_of("long", ["{name} 1"])).contains(`"samples":1,`)
    expect brief(expand(open(`"run":"long"`))) == ["{name} 1/1"]
    expect ask("a", upload_of("long", ["main 1", "{name}n 1"])) == "bad_request"
    expect ask("a", `"op":"runs"`).contains(`{"run":"long","samples":1,`)
  })
}

test "names that differ only in their last byte are kept apart, and every reply has them whole" (
  shorter_by: u16,
) {
  with_server(() => {
    start = "x".repeat(65_535 - Int(shorter_by))
    (caller, callee) = ("{start}a", "{start}b")
    upload("old", ["main 1"])
    upload("new", ["{caller} {callee} 1"])

    root = open(`"run":"new","baseline":"old"`)
    expect brief(expand(root)) == ["{caller} 0/1", "main 0/0"]
    expect brief(ask("a", `"op":"functions","tree":1`), "functions")
      == ["{caller} 0/1", "{callee} 1/1", "main 0/0"]
    for op in ["paths", "search"] {
      lines = ask_at_once("a", ["\"op\":\"{op}\",\"handle\":\"{root}\""])
      expect json.parse(lines[0]).at("item").at("path").items().map(name => name.text())
        == [caller, callee]
    }

    expect causes(root)[0].starts_with("{callee} (1, 0, 1) ")

    callers = json.parse(ask("a", "\"op\":\"callers\",\"tree\":1,\"function\":\"{callee}\""))
    expect callers.at("root").at("function").text() == callee
    expect brief(expand(handle_of(focus("callees", 1, caller)))) == ["{callee} 1/1"]
    expect brief(expand(open("\"run\":\"new\",\"hide\":[\"{caller}\"]"))) == ["{callee} 1/1"]
  })
}

test "names are compared byte for byte" {
  with_server(() => {
    upload("new", ["step 1", "Step 1", "\u{e9} 1", "e\u{301} 1", "STEP 1"])
    expect ask("a", `"op":"open","run":"New"`) == "unknown_run"
    expect brief(expand(open(`"run":"new","hide":["STEP"],"hide_prefixes":["st "]`)))
      == ["Step 1/1", "e\u{301} 1/1", "step 1/1", "\u{e9} 1/1"]
  })
}
