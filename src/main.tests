// These tests run the real main on a simulated network and clock, so a wait takes no time and a
// race can be repeated.
import json
import tasks
import server/scenarios { checkpoint, close, send_sigterm, wait, write_bytes, write_bytes_until }
import ./scenes/garbling { DrawnLines }
import ./scenes/viewer { brief, during_stream, expand, open, stall_stream, upload }
import ./scenes/wire {
  ask, ask_at_once, exchange, id_of, lines_of, no_id, not_utf8, send, send_part, skipped,
  summary_of, too_long, upload_of,
}
import ./model
import ./sessions { Session, Step, Upload }

pub fn with_server(scenario: fn()) { scenarios.run(main, settings: ["--port", "8090"], scenario) }

type Steps = List<Step> where it.size <= 30

test "two viewers' sessions agree with the model" (
  friday: Upload,
  monday: Upload,
  options: model.Options,
  steps: Steps,
) with scenarios {
  with_server(() => {
    // Each viewer starts with a tree, so that every step has something to work on.
    var session = Session()
    session.play(:upload(:ann, :friday, friday, :first))
    session.play(:upload(:bo, :monday, monday, none))
    session.play(:open(:bo, :monday, none, options))
    session.play(:open(:ann, :friday, :monday, options))

    for step in steps { session.play(step) }
    session.check_everything()
  })
}

const readme: [u8] = embed "../README.md"

test "README.md's sessions run as shown, each on a new connection" with scenarios {
  with_server(() => {
    for section in readme.utf8_lossy().split_text("\n## ") {
      shown = section.lines().filter_map(line => line.strip_prefix("    "))
      requests = shown.filter_map(line => line.strip_prefix("> "))
      expect requests.flat_map(request => send("a", [copy request]))
        == shown.filter(line => line.starts_with("\{")).map(line => copy line)
      if not requests.is_empty() { close("a") }
    }
  })
}

test "a tree has the uploads that were sent before it, and no others" with scenarios {
  with_server(() => {
    add = upload_of("new", ["main 1"])
    look: Text = `"op":"open","run":"new"`
    replies = simulate(only: [], () => {
      ask_at_once("a", [add, look, add, look, `"op":"delete","run":"new"`])
        .sorted_by(line => id_of(line))
    })

    expect replies.map(line => id_of(line)) == [0, 1, 2, 3, 4]
    expect json.parse(replies[1]).at("ok").at("root").at("total").int() == 1
    expect json.parse(replies[3]).at("ok").at("root").at("total").int() == 2
  })
}

test "more requests than can run at once each get one reply" with scenarios {
  with_server(() => {
    upload("new", ["main 1"])
    _ = open(`"run":"new"`)
    replies = ask_at_once("a", List.filled(100, `"op":"expand","handle":"1.0.1"`))
    expect replies.sorted_by(line => id_of(line))
      == List.filled_by(100, id => "\{\"id\":{id},\"ok\":\{\"count\":0,\"children\":[]}}")
  })
}

test "an open that races a cancel makes a tree only if it says so" with scenarios {
  with_server(() => {
    upload("new", ["main 1"])
    replies = simulate(only: [], () => {
      ask_at_once("a", [`"op":"open","run":"new"`, `"op":"cancel","request":0`]).sorted()
    })

    expect replies.size == 2 and replies[1] == `{"id":1,"ok":{}}`
    was_canceled = replies[0].contains(`"code":"canceled"`)
    expect was_canceled != replies[0].contains(`"tree":1`)
    expect ask("a", `"op":"close","tree":1`) == if was_canceled { "unknown_tree" } else { `{}` }
  })
}

test "a viewer browses during a search, which outlives its tree" with scenarios {
  with_server(() => {
    lines = during_stream([
      `{"id":1,"op":"expand","handle":"1.0.0"}`,
      `{"id":2,"op":"paths","handle":"1.0.0","limit":10}`,
      `{"id":3,"op":"close","tree":1}`,
    ])
    expect lines.last() == `{"id":9,"ok":{"count":100}}`
    expect [1, 2, 3].map(id => lines.count(line => id_of(line) == id)) == [1, 11, 1]

    found = lines.filter(line => line.starts_with(`{"id":9,"item"`))
    expect found.map(line => json.parse(line).at("item").at("samples").int())
      == List.filled_by(100, i => 100 - i)
  })
}

test "a canceled search sends no more items, and its id is taken until it ends" with scenarios {
  with_server(() => {
    lines = during_stream([`{"id":9,"op":"runs"}`, `{"id":1,"op":"cancel","request":9}`])
    expect lines.count(line => line.contains(`"code":"duplicate_id"`)) == 1
    expect lines.last_items(2) == [
      `{"id":1,"ok":{}}`,
      `{"id":9,"error":{"code":"canceled","message":"the request was canceled"}}`,
    ]
    expect send("a", [`{"id":9,"op":"paths","handle":"1.0.0","limit":1}`]).last()
      == `{"id":9,"ok":{"count":1}}`
  })
}

test "a viewer browses while causes stream, which outlive their tree and their runs"
    with scenarios {
  with_server(() => {
    requests: List<Text> = [
      `{"id":1,"op":"expand","handle":"1.0.0"}`,
      `{"id":2,"op":"close","tree":1}`,
      `{"id":3,"op":"delete","run":"new"}`,
    ]
    lines = during_stream(requests, "causes")
    expect lines.last()
      == `{"id":9,"ok":{"count":100,"rest":{"samples":0,"baseline":1,"growth":-1}}}`
    expect [1, 2, 3, 9].map(id => lines.count(line => id_of(line) == id)) == [1, 1, 1, 101]
  })
}

test "canceled causes send no more items" with scenarios {
  with_server(() => {
    lines = during_stream([`{"id":1,"op":"cancel","request":9}`], "causes")
    expect lines.size < 100
      and lines.last_items(2) == [
        `{"id":1,"ok":{}}`,
        `{"id":9,"error":{"code":"canceled","message":"the request was canceled"}}`,
      ]
  })
}

test "a bad request that reuses a search's id isn't taken for that search's reply" with scenarios {
  with_server(() => {
    lines = during_stream([`{"id":9,"op":"dance"}`])
    expect lines.filter(line => not line.starts_with(`{"id":9,"item"`)) == [
      `{"id":9,"error":{"code":"duplicate_id","message":"an unanswered request has this id"}}`,
      `{"id":9,"ok":{"count":100}}`,
    ]
  })
}

// With so few ids, they're often reused or canceled while they're unanswered.
type FewIds = Int where 0 <= it <= 2
type Hasty = search | causes | open | callees | upload | close | misspelled | cancel(FewIds)
type Burst = List<(FewIds, Hasty)> where it.size <= 10

fn Hasty.fields(self) -> Text {
  match self {
    :search => `"op":"search","handle":"1.0.0","limit":12`
    :causes => `"op":"causes","handle":"1.0.0"`
    :open => `"op":"open","run":"old"`
    :callees => `"op":"callees","tree":1,"function":"main"`
    :upload => upload_of("old", ["main 1"])
    :close => `"op":"close","tree":1`
    :misspelled => `"op":"serch"`
    :cancel(id) => "\"op\":\"cancel\",\"request\":{id}"
  }
}

test "in a burst of requests, each gets one final reply, after all of its items" (burst: Burst)
    with scenarios {
  with_server(() => {
    // A search of these takes three turns, and so do their causes.
    upload("old", ["main 1"])
    upload("new", List.filled_by(12, i => "{"f".repeat(4000)}{i} 1").map(stack => stack[..]))
    _ = open(`"run":"new","baseline":"old"`)

    requests = burst.map(((id, request)) => "\{\"id\":{id},{request.fields()}}")
    lines = simulate(only: [], () => send("a", requests))
    for id in 0..=2 {
      var replies = 0, items = 0
      for line in lines.filter(line => id_of(line) == id) {
        reply = json.parse(line)
        if reply.at("item").has_value() {
          items += 1
          continue
        }

        replies += 1
        code = reply.at("error").at("code").opt_text()
        if code == "duplicate_id" { continue }
        if code != "canceled" {
          expect items == (reply.at("ok").at("count").opt_int() else 0)
        }

        items = 0
      }

      expect items == 0 and replies == burst.count(request => request.0 == id)
    }

    // An upload was counted just if its reply said so.
    uploads = lines.count(line => line.contains(`"ok":{"run":"old"`))
    expect json.parse(ask("b", `"op":"open","run":"old"`)).at("root").at("total").int()
      == 1 + uploads
  })
}

test "a viewer that stops reading holds up neither others nor a shutdown" with scenarios {
  with_server(() => {
    _ = stall_stream()
    expect ask("b", `"op":"open","run":"old"`).contains(`"total":1,`)

    since = checkpoint()
    send_sigterm()
    expect since.exit_codes() == [0]
    expect checkpoint().at - since.at <= 4000
  })
}

test "a tree that's opened during uploads has each of them whole or not at all" with scenarios {
  with_server(() => {
    upload("new", ["left 1", "right 1"])
    (root, _) = simulate(
      only: [],
      () => tasks.all(
        () => open(`"run":"new"`),
        () => tasks.map_index(2, i => ask("viewer-{i}", upload_of("new", ["left 1", "right 1"]))),
      ),
    )
    totals = json.parse(expand(root)).at("children").items().map(child => child.at("total").int())
    expect totals is [1, 1] | [2, 2] | [3, 3]
  })
}

test "a silent viewer is dropped only if it has no open tree" with scenarios {
  with_server(() => {
    upload("new", ["main 1"])
    root = open(`"run":"new"`)
    wait(2h)
    expect write_bytes("uploader", "", 1s).is_closed()
    expect brief(expand(root)) == ["main 1/1"]
  })
}

test "a viewer that has nothing open may be silent for just under 60 s" with scenarios {
  with_server(() => {
    expect ask("a", `"op":"runs"`) == `{"runs":[]}`
    wait(58s)
    expect not write_bytes("a", "", 1s).is_closed()
    expect write_bytes("a", "", 2s).is_closed()
  })
}

// Sends the start of a request, and then a space every second for this long. Returns whether the
// request is answered once it's complete.
fn is_slow_line_answered(seconds: Size) -> Bool {
  _ = write_bytes("a", `{"id":1,"op":"runs"`, 0s)
  end = checkpoint().at + seconds * 1000
  while checkpoint().at < end {
    if write_bytes("a", " ", 1s).is_closed() { return false }
  }

  exchange("a", "}\n").starts_with(`{"id":1,"ok":`)
}

test "a line has 60 s to arrive, even if its bytes keep coming" with scenarios {
  with_server(() => {
    upload("new", ["main 1"])
    if each(false, true) { _ = open(`"run":"new"`) }
    expect is_slow_line_answered(58)
    expect is_slow_line_answered(58)
    expect not is_slow_line_answered(61)
  })
}

test "a line's 60 s start again when its viewer is sent a reply" with scenarios {
  with_server(() => {
    _ = stall_stream()
    _ = send_part("a", `{"id":1,"op":"runs"`)
    wait(40s)
    expect exchange("a", " ").ends_with(`{"id":9,"ok":{"count":100}}` + "\n")

    wait(30s)
    expect not write_bytes("a", " ", 28s).is_closed()
    expect write_bytes("a", " ", 3s).is_closed()
  })
}

test "a line that stops partway ends the connection after 60 s, though it has a tree"
    with scenarios {
  with_server(() => {
    upload("new", ["main 1"])
    _ = open(`"run":"new"`)
    wait(1h)
    expect not write_bytes("a", `{"id":1,"op":`, 59s).is_closed()
    expect write_bytes("a", "", 2s).is_closed()
  })
}

// Stops the server, as Ctrl-Z does, and returns at once.
fn pause_server(time: Duration) { scenarios.main_host().pause(time) }

test "a line whose rest arrives while the server is paused is carried out" with scenarios {
  with_server(() => {
    upload("new", ["main 1"])
    root = open(`"run":"new"`)
    line = "\{\"id\":1,{upload_of("new", ["main 1"])}}\n"
    _ = send_part("a", line[..20])
    wait(300ms)

    pause_server(65s)
    expect write_bytes("a", line[20..], 66s).bytes().utf8_lossy()
      == "\{\"id\":1,\"ok\":{summary_of("new", 2, 2, 2)}}\n"
    expect brief(expand(root)) == ["main 1/1"]
    expect ask("a", `"op":"runs"`) == "\{\"runs\":[{summary_of("new", 2, 2, 2)}]}"
  })
}

type Situation = newly_connected | nothing_open | tree_open | behind_on_a_stream

// Has viewer "a" begin a line in this situation, and returns what she has read of a stream.
fn Situation.begin_line(self, head: Str) -> List<u8> {
  match self {
    :newly_connected => {}
    :nothing_open => _ = ask("a", `"op":"runs"`)
    :tree_open => {
      upload("new", ["main 1"])
      _ = open(`"run":"new"`)
    }
    :behind_on_a_stream => return stall_stream(then: head)
  }

  send_part("a", head)
}

// How long the server has waited when it's paused, and for how long. These end well before the 60
// s, just before, just after, and long after.
const pauses: List<(Duration, Duration)> = [
  (1s, 10s),
  (1s, 58950ms),
  (1s, 59050ms),
  (58500ms, 1700ms),
  (300ms, 65s),
  (50s, 5m),
]

test "no pause costs a viewer a line that she sends during it" with scenarios {
  with_server(() => {
    situation = each(Situation.all)
    (before, pause) = each(pauses)

    // A large line is more than her socket holds, so she can't finish it or read until the pause
    // ends.
    line = "\{\"id\":1,{upload_of("r", ["main 1"])}{" ".repeat(each(0, 300_000))}}\n"
    cut = each(0, 20)
    var received = situation.begin_line(line[..cut])
    wait(before)

    // A simulated write gives up after 30 s, so hers starts at most 20 s before the server goes on.
    pause_server(pause)
    wait(max(pause - 20s, 0s))
    reply = "\{\"id\":1,\"ok\":{summary_of("r", 1, 1, 1)}}"
    received.extend(
      write_bytes_until("a", line[cut..], 30s, so_far => so_far.bytes().contains(reply)).bytes()
    )
    received.extend(exchange("a", ""))

    var expected: List<Text> = [reply]
    if situation is :behind_on_a_stream { expected.push(`{"id":9,"ok":{"count":100}}`) }
    replies = lines_of(received)
    expect replies.filter(text => not text.contains(`"item":`)).sorted() == expected
    expect ask("a", `"op":"runs"`).contains(summary_of("r", 1, 1, 1))
  })
}

test "no pause saves a viewer that leaves a line unfinished" with scenarios {
  with_server(() => {
    situation = each(Situation.all)
    (before, pause) = each(pauses)
    _ = situation.begin_line(`{"id":1,`)
    wait(before)
    pause_server(pause)

    // A simulated viewer reads whenever she writes, and reading a stream would give her 60 s again.
    sends_more = situation is not :behind_on_a_stream and each(false, true)
    if sends_more { _ = send_part("a", `"op":`) }

    // If more was waiting, the server takes up to 5 s to see whether that's all.
    wait(max(60s - before, if sends_more { pause + 5s } else { pause }) + 100ms)
    expect write_bytes("a", "", 10ms).is_closed()
  })
}

test "a viewer is dropped once it has read nothing for 60 s" with scenarios {
  with_server(() => {
    beginning = stall_stream()
    (pause, is_dropped) = each((57s, false), (61s, true))
    wait(pause)

    rest = write_bytes("a", "", 1s)
    expect rest.is_closed() == is_dropped
    expect (beginning + rest.bytes()).ends_with(`{"id":9,"ok":{"count":100}}` + "\n")
      == not is_dropped
    expect ask("b", `"op":"open","run":"old"`).contains(`"total":1,`)
  })
}

test "a bad request is refused" with scenarios {
  with_server(() => {
    expect ask("a", `"op":"dance"`) == "bad_request"
    expect ask("a", `"op":"delete","run":"new","force":true`) == "bad_request"
    expect ask("a", `"op":"runs","force":true`) == "bad_request"
  })
}

test "a bad line costs a viewer only that line, and a long name costs her nothing" with scenarios {
  with_server(() => {
    summary = ask("a", upload_of("r", ["main step 6", "main save 2"]))
    expect summary == `{"run":"r","samples":8,"stacks":2,"frames":4}`
    root = open(`"run":"r"`)

    expect send("a", ["", `{"id":3,"op":"runs"`]) == [skipped(4, "bad_request", no_id)]
    expect send("a", ["\{\"id\":3,\"op\":\"expand\",\"handle\":\"{root}\"}"]) == [
      `{"id":3,"ok":{"count":1,"children":[{"handle":"1.0.1","function":"main","total":8,"own":0,"has_children":true}]}}`,
    ]

    start = `{"id":4,"op":"upload","run":"r","samples":[{"stack":["main"]},{"stack":["caf`
    expect lines_of(exchange("a", concat([start, [0xE9], "\"]}]}\n"])))
      == [skipped(6, "bad_request", not_utf8)]
    expect ask("a", `"op":"runs"`) == "\{\"runs\":[{summary}]}"

    expect send("a", [" ".repeat(20 << 20) + `{"id":5,"op":"delete","run":"r"}`])
      == [skipped(8, "over_limit", too_long)]
    expect send("a", [`{"op":"runs"}`]) == [skipped(9, "bad_request", no_id)]
    expect ask("a", `"op":"runs"`) == "\{\"runs\":[{summary}]}"

    names = List.filled_by(50_000, i => "f{i.zero_pad(5)}")
    _ = ask("a", upload_of("wide", names.map(name => "{name} 1").map(stack => stack[..])))
    paths = "\{\"id\":6,\"op\":\"paths\",\"handle\":\"{open(`"run":"wide"`)}\",\"limit\":50000}"
    lines = send("a", [paths, "[]", "oops"])
    items = lines.filter(line => line.starts_with(`{"id":6,"item"`))
    expect items.map(line => json.parse(line).at("item").at("path").item(0).text()) == names
    expect lines.filter(line => not line.starts_with(`{"id":6,"item"`)) == [
      skipped(14, "bad_request", no_id),
      skipped(15, "bad_request", no_id),
      `{"id":6,"ok":{"count":50000}}`,
    ]

    name = "n".repeat(65_536)
    expect ask("a", upload_of("long", ["{name} 1"])).contains(`"samples":1,`)
    expect brief(expand(open(`"run":"long"`))) == ["{name} 1/1"]
    expect ask("a", upload_of("long", ["main 1", "{name}n 1"])) == "bad_request"
    expect ask("a", `"op":"runs"`).contains(`{"run":"long","samples":1,`)
  })
}

test "a bad line before the first request ends the connection" with scenarios {
  with_server(() => {
    upload("r", ["main 1"])
    (line, code, message) = each(
      ("hello".repeat(1), "bad_request", no_id),
      (" ".repeat((4 << 20) + 1), "over_limit", too_long),
    )

    reply = write_bytes("a", "\n{line}\n" + `{"id":1,"op":"delete","run":"r"}` + "\n", 1s)
    expect lines_of(reply.bytes())
      == ["\{\"id\":null,\"error\":\{\"code\":\"{code}\",\"message\":\"{message}\"}}"]
    expect reply.is_closed()
    expect ask("b", `"op":"runs"`).contains(`"run":"r"`)
  })
}

test "a bad line is skipped even if the only request so far was refused" with scenarios {
  with_server(() => {
    lines = send("a", ["  \r", `{"id":1,"op":"nonsense"}`, "hello", `{"id":2,"op":"runs"}`])
    expect lines[0].starts_with(`{"id":1,"error":{"code":"bad_request",`)
    expect lines[1..] == [skipped(3, "bad_request", no_id), `{"id":2,"ok":{"runs":[]}}`]
  })
}

test "whatever lines hold, each bad one is named once, and the rest go on" (
  lines: DrawnLines,
  pause_at: u16,
) with scenarios {
  with_server(() => {
    // The viewer has sent two lines, and has a tree and a search that's under way.
    var received = stall_stream()
    var sent = List<u8>(), expected = List<Text>(), uploads = 0
    for at, line in lines {
      sent.extend(line.bytes())
      sent.push('\n')
      match line {
        :blank(_) => {}
        :upload(_) => {
          uploads += 1
          expected.push("\{\"id\":1,\"ok\":{summary_of("r", uploads, uploads, uploads)}}")
        }
        :cut_short(_) | :followed_by(_) | :other(_) => {
          expected.push(skipped(at + 3, "bad_request", no_id))
        }
        :latin1(_, _) => expected.push(skipped(at + 3, "bad_request", not_utf8))
        :too_long(_) => expected.push(skipped(at + 3, "over_limit", too_long))
      }
    }

    cut = Int(pause_at) % (sent.size + 1)
    received.extend(send_part("a", sent[..cut]))
    wait(1s)
    received.extend(exchange("a", sent[cut..]))

    replies = lines_of(received)
    search = replies.filter(line => line.starts_with(`{"id":9,`))
    expect search.size == 101 and search.last() == `{"id":9,"ok":{"count":100}}`
    expect replies.filter(line => not line.starts_with(`{"id":9,`)) == expected
    expect brief(expand("1.0.0")) == ["main 0/5050"]
    expect ask("b", upload_of("r", ["f 1"])).contains("\"samples\":{uploads + 1},")
  })
}

test "a long line's error says if any of it isn't UTF-8" with scenarios {
  with_server(() => {
    _ = ask("a", `"op":"runs"`)

    // The server drops 4 MiB at a time, which is partway through one of these.
    line = "€".repeat(3 << 20) + "\n"
    expect lines_of(exchange("a", line)) == [skipped(2, "over_limit", too_long)]

    var damaged = copy line.bytes
    damaged[each(0, 4 << 20, line.size - 2)] = 0xFF
    expect lines_of(exchange("a", damaged))
      == [skipped(3, "over_limit", "{too_long}, and this one isn't UTF-8")]
  })
}

test "a search goes on while a long line arrives, and gives it its 60 s again" with scenarios {
  with_server(() => {
    var received = stall_stream()
    received.extend(send_part("a", " "))
    wait(40s)
    received.extend(exchange("a", " ".repeat((4 << 20) + 100)))
    expect lines_of(received).size == 101

    wait(57s)
    expect send("a", [""]) == [skipped(3, "over_limit", too_long)]
  })
}

test "a viewer that finishes writing before it reads isn't held up by long lines" with scenarios {
  with_server(() => {
    var received = stall_stream()
    long = " ".repeat(9 << 20)
    lines = "{long}\noops\n{long}\n" + `{"id":1,"op":"close","tree":1}` + "\n"
    received.extend(exchange("a", lines))

    replies = lines_of(received)
    expect replies.count(line => line.starts_with(`{"id":9,`)) == 101
    expect replies.filter(line => not line.starts_with(`{"id":9,`)) == [
      skipped(3, "over_limit", too_long),
      skipped(4, "bad_request", no_id),
      skipped(5, "over_limit", too_long),
      `{"id":1,"ok":{}}`,
    ]
  })
}

test "a line that's being skipped has 60 s from its first byte" with scenarios {
  with_server(() => {
    upload("new", ["main 1"])
    _ = open(`"run":"new"`)
    wait(1h)

    for size in [each(1, 5 << 20), 5 << 20, each(0, 5 << 20)] {
      expect not write_bytes("a", " ".repeat(size), 19s).is_closed()
    }

    if each(false, true) {
      expect send("a", [""]) == [skipped(2, "over_limit", too_long)]
      expect is_slow_line_answered(58)
    } else {
      expect write_bytes("a", "", 4s).is_closed()
    }
  })
}

test "a blank line takes none of the next line's 60 s" with scenarios {
  with_server(() => {
    upload("new", ["main 1"])
    _ = open(`"run":"new"`)
    expect write_bytes("a", " ", 50s).bytes().is_empty()
    expect write_bytes("a", "\n", each(1s, 1h)).bytes().is_empty()
    expect is_slow_line_answered(58)
  })
}

test "a shutdown doesn't wait for an idle viewer" with scenarios {
  with_server(() => {
    expect ask("a", `"op":"runs"`) == `{"runs":[]}`
    since = checkpoint()
    send_sigterm()
    expect since.exit_codes() == [0]
    expect checkpoint().at - since.at < 1000
  })
}
