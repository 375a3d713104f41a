// Giving functions other names in a tree.
import json
import server/scenarios
import ../main { with_server }
import ./viewer {
  brief, causes, compared, compared_children, compared_functions, descend, expand, focus, handle_of,
  open, outline, upload,
}
import ./wire { ask, ask_at_once, upload_of }

with scenarios

const precisions = `"run":"double","baseline":"single"`
const sorts: List<Str> = ["sort<int> sort", "sort<long> sort"]

// The simulation went from `float` to `double`, and got slower only in `soft`.
fn upload_precisions() -> List<Text> {
  double = [
    "main step kernel<double> 80",
    "main step soft 20",
    "main sort<int> less 20",
    "main sort<long> 20",
    "main save 60",
  ]
  single = [
    "main step kernel<float> 40",
    "main sort<int> less 10",
    "main sort<long> 10",
    "main save 40",
  ]
  [ask("a", upload_of("double", double)), ask("a", upload_of("single", single))]
}

// The `rename` field of an `open`. Each pair is written as in "old new".
fn rename(pairs: [Str]) -> Text {
  objects = pairs.map(pair => {
    [from, to] = pair.words().list() else panic("a pair has two names")
    json.object().put("from", from).put("to", to).finish()
  })

  "\"rename\":[{objects.join(",")}]"
}

fn open_renamed(pairs: [Str], options: Str = "") -> Text {
  open("{precisions},{rename(pairs)}{options}")
}

test "a renamed function is compared with its old self, in that tree alone" {
  with_server(() => {
    summaries = upload_precisions()
    plain = open(precisions)
    before = causes(plain)
    expect before == [
      "kernel<double> (80, 0, 0.4) at 1.3.3",
      "soft (20, 0, 0.1) at 1.5.3",
      "rest (100, 100, -0.5)",
    ]

    root = open_renamed(["kernel<float> kernel<double>"])
    expect causes(root) == ["soft (20, 0, 0.1) at 2.4.3", "rest (180, 100, -0.1)"]
    expect ask_at_once("a", ["\"op\":\"search\",\"handle\":\"{root}\""]) == [
      `{"id":0,"item":{"handle":"2.4.3","path":["main","step","soft"],"samples":20,"baseline":0,"growth":0.1}}`,
      `{"id":0,"ok":{"count":1}}`,
    ]

    expect causes(plain) == before
    expect causes(open_renamed([])) == before.map(line => line.replace(" at 1.", " at 3."))
    expect ask("a", `"op":"runs"`) == "\{\"runs\":[{summaries.join(",")}]}"
  })
}

test "functions that get one name are one function, which is asked for by that name" {
  with_server(() => {
    _ = upload_precisions()

    // Their old names hide nothing.
    root = open_renamed(sorts, each("", `,"hide":["sort<int>"],"hide_prefixes":["sort<"]`))
    expect compared_children(descend(root, "main"))
      == ["step 0 (100, 40, 0.1)", "sort 20 (40, 20, 0)", "save 60 (60, 40, -0.1)"]
    expect compared_functions(1).size == 8
    expect ask("a", `"op":"functions","tree":1`).contains(
      `{"function":"sort","total":40,"own":20,"baseline":{"total":20,"own":10},"growth":0}`
    )

    callers = handle_of(focus("callers", 1, "less"))
    expect ask_at_once("a", ["\"op\":\"paths\",\"handle\":\"{callers}\""]) == [
      `{"id":0,"item":{"handle":"2.0.2","path":["sort","main"],"samples":20,"baseline":10,"growth":0}}`,
      `{"id":0,"ok":{"count":1}}`,
    ]

    callees = focus("callees", 1, "sort")
    expect compared(callees) == "sort 20 (40, 20, 0)"
    expect compared_children(handle_of(callees)) == ["less 20 (20, 10, 0)"]
    expect ask("a", `"op":"callees","tree":1,"function":"sort<int>"`) == "unknown_function"
  })
}

test "a function is hidden by its new name" {
  with_server(() => {
    _ = upload_precisions()
    root = open_renamed(sorts, each(`,"hide":["sort"]`, `,"hide_prefixes":["sor"]`))
    expect compared_children(root) == ["main 20 (200, 100, 0)"]
    expect compared_children(descend(root, "main"))
      == ["step 0 (100, 40, 0.1)", "less 20 (20, 10, 0)", "save 60 (60, 40, -0.1)"]
  })
}

test "each name is looked up once, and one that neither run has is ignored" {
  with_server(() => {
    _ = upload_precisions()
    pairs: List<Str> = ["soft save", "save write", "absent ghost"]
    _ = open_renamed(if each(false, true) { pairs.reversed() } else { pairs })
    functions = compared_functions(1)
    expect functions.has("save 20 (20, 0, 0.1)") and functions.has("write 60 (60, 40, -0.1)")
    expect not functions.any(line => line.starts_with("soft ") or line.starts_with("ghost "))
  })
}

test "ties go by the new names" {
  with_server(() => {
    _ = upload_precisions()
    root = open("\"run\":\"double\",{rename(["sort<long> heap"])}")
    expect brief(expand(descend(root, "main")))
      == ["step 0/100", "save 60/60", "heap 20/20", "sort<int> 0/20"]
  })
}

test "a call between functions that get one name is recursion, so its samples count once" {
  with_server(() => {
    upload("new", ["sort<int> less sort<long> 5", "sort<long> 2"])
    (folds, paths) = each((false, "sort less sort: 5, sort: 2"), (true, "sort: 7"))
    opened = ask("a", "\"op\":\"open\",\"run\":\"new\",\"fold\":{folds},{rename(sorts)}")
    expect outline(json.parse(opened).at("root").json()).join(", ") == "0/7, {paths}"
    expect brief(ask("a", `"op":"functions","tree":1`), "functions") == ["sort 7/7", "less 0/5"]
  })
}

test "causes don't see a call that folding cut out" {
  with_server(() => {
    both = ["main sort<int> 5", "main io 5"]
    upload("old", both)
    upload("new", both + ["main sort<int> key sort<long> 10"])

    (folds, cause) = each((false, "key (10, 0, 0.5) "), (true, "sort (15, 5, 0.25) "))
    found = causes(open("\"run\":\"new\",\"baseline\":\"old\",\"fold\":{folds},{rename(sorts)}"))
    expect found.size == 2 and found[0].starts_with(cause)
    expect compared_functions(1).has("sort 15 (15, 5, 0.25)")
  })
}

test "a bad rename opens no tree, and the longest names are allowed" {
  with_server(() => {
    _ = upload_precisions()
    longest = "é".repeat(32_768)
    for field in [
      rename(["soft x", "soft x"]),
      rename(["absent x", "save y", "absent z"]),
      rename(["{longest}x x"]),
      rename(["soft {longest}x"]),
      `"rename":[{"from":"soft"}]`,
      `"rename":[{"to":"x"}]`,
      `"rename":[{"from":"soft","to":""}]`,
      `"rename":[{"from":"","to":"x"}]`,
      `"rename":[{"from":"soft","to":"x","all":true}]`,
      `"rename":[["soft","x"]]`,
    ] {
      expect ask("a", "\"op\":\"open\",{precisions},{field}") == "bad_request"
    }

    root = open_renamed(["soft {longest}", "{longest} x"])
    expect root == "1.0.0"
    expect compared_children(descend(root, "main step")).has("{longest} 20 (20, 0, 0.1)")
  })
}
