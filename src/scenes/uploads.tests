// Uploading samples into runs, and sending an upload again under its key.
import json
import tasks
import server/scenarios { close }
import ../main { with_server }
import ./viewer { upload_small_change }
import ./wire { ask, ask_at_once, keyed, send_part, summary_of, upload_of }

with scenarios

test "uploads add up in a run, which every viewer sees until it's deleted" {
  with_server(() => {
    expect ask("a", upload_of("new", ["main step 3", "main 1"]))
      == `{"run":"new","samples":4,"stacks":2,"frames":3}`
    expect ask("b", `"op":"upload","run":"new","samples":[{"stack":[]}]`)
      == `{"run":"new","samples":5,"stacks":3,"frames":3}`
    expect ask("b", `"op":"runs"`) == `{"runs":[{"run":"new","samples":5,"stacks":3,"frames":3}]}`
    expect ask("a", `"op":"delete","run":"new"`) == `{}`
    expect ask("a", `"op":"delete","run":"new"`) == "unknown_run"
    expect ask("b", `"op":"runs"`) == `{"runs":[]}`
  })
}

test "an upload that's refused adds nothing" {
  with_server(() => {
    expect ask("a", upload_of("new", ["main 3", "main 0"])) == "bad_request"
    expect ask("a", upload_of("new", [])) == "bad_request"
    expect ask("a", `"op":"upload","run":"new","samples":[{"stack":["main"],"count":null}]`)
      == "bad_request"
    expect ask("a", upload_of("new", ["main 1000000000000000", "main 1"])) == "over_limit"
    expect ask("a", `"op":"runs"`) == `{"runs":[]}`

    summary = ask("a", upload_of("new", ["main 999999999999999"]))
    expect ask("a", upload_of("new", ["main 1", "main 1"])) == "over_limit"
    expect ask("a", `"op":"runs"`) == "\{\"runs\":[{summary}]}"
  })
}

test "viewers that upload at once are each counted once" {
  with_server(() => {
    totals = simulate(only: [], () => tasks.map_index(3, i => {
      json.parse(ask("viewer-{i}", upload_of("new", ["main 2"]))).at("samples").int()
    }))

    expect totals.sorted() == [2, 4, 6]
  })
}

// ## Keys

test "a run counts one upload with each key, and every upload with none" {
  with_server(() => {
    first = upload_of("r", ["main step 6", "main save 2"])
    expect ask("a", keyed("k1", first)) == summary_of("r", 8, 2, 4)
    for viewer in ["a", "b"] { expect ask(viewer, keyed("k1", first)) == "duplicate_key" }
    expect ask("a", keyed("k1", upload_of("r", ["main other 1"]))) == "duplicate_key"
    expect ask("a", `"op":"runs"`) == "\{\"runs\":[{summary_of("r", 8, 2, 4)}]}"

    expect ask("a", keyed("K1", first)) == summary_of("r", 16, 4, 8)
    expect ask("a", first) == summary_of("r", 24, 6, 12)
    expect ask("a", first) == summary_of("r", 32, 8, 16)
    expect ask("a", keyed("k1", upload_of("s", ["main step 6", "main save 2"])))
      == summary_of("s", 8, 2, 4)
  })
}

test "a key is text of 1 to 256 bytes, compared byte for byte" {
  with_server(() => {
    one = upload_of("r", ["main 1"])
    longest = "é".repeat(128)
    for key in [`""`, "\"{longest}x\"", "7", "null", "true", `["k"]`] {
      expect ask("a", "{one},\"key\":{key}") == "bad_request"
    }

    for at, key in [longest, "\u{e9}", "e\u{301}", "7", "7 "] {
      expect ask("a", keyed(key, one)) == summary_of("r", at + 1, at + 1, at + 1)
    }
  })
}

test "a refused upload doesn't use up its key, and deleting a run forgets its keys" {
  with_server(() => {
    malformed = keyed("k", upload_of("t", ["main 0"]))
    filling = keyed("k", upload_of("t", ["main 1000000000000000"]))
    too_many = keyed("k", upload_of("t", ["main 1000000000000000", "main 1"]))
    expect ask("a", malformed) == "bad_request"
    expect ask("a", too_many) == "over_limit"
    expect ask("a", filling) == summary_of("t", 1_000_000_000_000_000, 1, 1)

    expect ask("a", filling) == "duplicate_key"
    expect ask("a", too_many) == "duplicate_key"
    expect ask("a", malformed) == "bad_request"
    for _ in 0..2 {
      expect ask("a", keyed("m", upload_of("t", ["main 1"]))) == "over_limit"
    }

    expect ask("a", `"op":"delete","run":"t"`) == `{}`
    expect ask("a", keyed("k", upload_of("t", ["main 1"]))) == summary_of("t", 1, 1, 1)
  })
}

test "a key that was refused for the server's 1,000 runs is counted once there's room" {
  with_server(() => {
    upload_small_change()
    _ = ask_at_once("a", List.filled_by(998, i => upload_of("r{i}", ["main 1"])))
    one_more = keyed("k", upload_of("Z", ["main 1"]))
    expect ask("a", one_more) == "over_limit"

    expect ask("a", `"op":"delete","run":"r0"`) == `{}`
    expect ask("a", one_more) == summary_of("Z", 1, 1, 1)
    expect ask("a", one_more) == "duplicate_key"

    listed = json.parse(ask("a", `"op":"runs"`))
    names = listed.at("runs").items().map(run => run.at("run").text())
    expect names.size == 1000 and names[..5] == ["Z", "new", "old", "r1", "r10"]
  })
}

test "of viewers that send one key at once, just one is counted" {
  with_server(() => {
    replies = simulate(only: [], () => tasks.map_index(3, i => {
      ask("viewer-{i}", keyed("k", upload_of("new", ["main 2"])))
    }))

    expect replies.sorted() == ["duplicate_key", "duplicate_key", summary_of("new", 2, 1, 1)]
  })
}

test "a viewer that left without reading can send all of its uploads again" {
  with_server(() => {
    uploads = List.filled_by(5, i => keyed("{i}", upload_of("new", ["main 1"])))
    lines = uploads.map(fields => "\{\"id\":7,{fields}}\n").join("")
    simulate(only: [], () => {
      _ = send_part("a", lines)
      close("a")
      expect ask_at_once("b", uploads).size == 5
    })

    expect ask("b", `"op":"runs"`) == "\{\"runs\":[{summary_of("new", 5, 5, 5)}]}"
  })
}
