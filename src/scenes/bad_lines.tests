// Requests that are refused, and lines that aren't requests at all.
import json
import server/scenarios { wait, write_bytes }
import ../main { with_server }
import ./garbling { DrawnLines }
import ./viewer { brief, expand, open, stall_stream, upload }
import ./wire {
  ask, exchange, lines_of, no_id, not_utf8, send, send_part, skipped, summary_of, too_long,
  upload_of,
}

with scenarios

test "a bad request is refused" {
  with_server(() => {
    expect ask("a", `"op":"dance"`) == "bad_request"
    expect ask("a", `"op":"delete","run":"new","force":true`) == "bad_request"
    expect ask("a", `"op":"runs","force":true`) == "bad_request"
  })
}

test "an id is any integer of 64 bits, given once" {
  with_server(() => {
    upload("new", ["main 12"])
    runs = "\{\"runs\":[{summary_of("new", 12, 1, 1)}]}"
    for id in ["-9223372036854775808", "9223372036854775807"] {
      expect send("a", ["\{\"id\":{id},\"op\":\"runs\"}"]) == ["\{\"id\":{id},\"ok\":{runs}}"]
    }

    expect send("a", [`{"id":9223372036854775808,"op":"delete","run":"new"}`])
      == [skipped(3, "bad_request", no_id)]
    expect send("a", [`{"id":3,"id":3,"op":"delete","run":"new"}`])
      == [skipped(4, "bad_request", no_id)]
    expect ask("a", `"op":"runs"`) == runs
  })
}

test "a bad line costs a viewer only that line" {
  with_server(() => {
    summary = ask("a", upload_of("r", ["main step 6", "main save 2"]))
    expect summary == `{"run":"r","samples":8,"stacks":2,"frames":4}`
    root = open(`"run":"r"`)

    expect send("a", ["", `{"id":3,"op":"runs"`]) == [skipped(4, "bad_request", no_id)]
    expect send("a", ["\{\"id\":3,\"op\":\"expand\",\"handle\":\"{root}\"}"]) == [
      `{"id":3,"ok":{"count":1,"children":[{"handle":"1.0.1","function":"main","total":8,"own":0,"has_children":true}]}}`,
    ]

    start = `{"id":4,"op":"upload","run":"r","samples":[{"stack":["main"]},{"stack":["caf`
    expect lines_of(exchange("a", concat([start, [0xE9], "\"]}]}\n"])))
      == [skipped(6, "bad_request", not_utf8)]
    expect ask("a", `"op":"runs"`) == "\{\"runs\":[{summary}]}"

    expect send("a", [" ".repeat(20 << 20) + `{"id":5,"op":"delete","run":"r"}`])
      == [skipped(8, "over_limit", too_long)]
    expect send("a", [`{"op":"runs"}`]) == [skipped(9, "bad_request", no_id)]
    expect ask("a", `"op":"runs"`) == "\{\"runs\":[{summary}]}"
  })
}

test "bad lines that follow a long stream's request cost it no items" {
  with_server(() => {
    names = List.filled_by(50_000, i => "f{i.zero_pad(5)}")
    _ = ask("a", upload_of("wide", names.map(name => "{name} 1").map(stack => stack[..])))
    paths = "\{\"id\":6,\"op\":\"paths\",\"handle\":\"{open(`"run":"wide"`)}\",\"limit\":50000}"
    lines = send("a", [paths, "[]", "oops"])
    items = lines.filter(line => line.starts_with(`{"id":6,"item"`))
    expect items.map(line => json.parse(line).at("item").at("path").item(0).text()) == names
    expect lines.filter(line => not line.starts_with(`{"id":6,"item"`)) == [
      skipped(4, "bad_request", no_id),
      skipped(5, "bad_request", no_id),
      `{"id":6,"ok":{"count":50000}}`,
    ]
  })
}

test "a bad line before the first request ends the connection" {
  with_server(() => {
    upload("r", ["main 1"])
    (line, code, message) = each(
      ("hello".repeat(1), "bad_request", no_id),
      (" ".repeat((4 << 20) + 1), "over_limit", too_long),
    )

    reply = write_bytes("a", "\n{line}\n" + `{"id":1,"op":"delete","run":"r"}` + "\n", 1s)
    expect lines_of(reply.bytes())
      == ["\{\"id\":null,\"error\":\{\"code\":\"{code}\",\"message\":\"{message}\"}}"]
    expect reply.is_closed()
    expect ask("b", `"op":"runs"`).contains(`"run":"r"`)
  })
}

test "a bad line is skipped even if the only request so far was refused" {
  with_server(() => {
    lines = send("a", ["  \r", `{"id":1,"op":"nonsense"}`, "hello", `{"id":2,"op":"runs"}`])
    expect lines[0].starts_with(`{"id":1,"error":{"code":"bad_request",`)
    expect lines[1..] == [skipped(3, "bad_request", no_id), `{"id":2,"ok":{"runs":[]}}`]
  })
}

test "whatever lines hold, each bad one is named once, and the rest go on" (
  lines: DrawnLines,
  pause_at: u16,
) {
  with_server(() => {
    // The viewer has sent two lines, and has a tree and a search that's under way.
    var received = stall_stream()
    var sent = List<u8>(), expected = List<Text>(), uploads = 0
    for at, line in lines {
      sent.extend(line.bytes())
      sent.push('\n')
      match line {
        :blank(_) => {}
        :upload(_) => {
          uploads += 1
          expected.push("\{\"id\":1,\"ok\":{summary_of("r", uploads, uploads, uploads)}}")
        }
        :cut_short(_) | :followed_by(_) | :other(_) => {
          expected.push(skipped(at + 3, "bad_request", no_id))
        }
        :latin1(_, _) => expected.push(skipped(at + 3, "bad_request", not_utf8))
        :too_long(_) => expected.push(skipped(at + 3, "over_limit", too_long))
      }
    }

    cut = Int(pause_at) % (sent.size + 1)
    received.extend(send_part("a", sent[..cut]))
    wait(1s)
    received.extend(exchange("a", sent[cut..]))

    replies = lines_of(received)
    search = replies.filter(line => line.starts_with(`{"id":9,`))
    expect search.size == 101 and search.last() == `{"id":9,"ok":{"count":100}}`
    expect replies.filter(line => not line.starts_with(`{"id":9,`)) == expected
    expect brief(expand("1.0.0")) == ["main 0/5050"]
    expect ask("b", upload_of("r", ["f 1"])).contains("\"samples\":{uploads + 1},")
  })
}

test "a long line's error says if any of it isn't UTF-8" {
  with_server(() => {
    _ = ask("a", `"op":"runs"`)

    // The server drops 4 MiB at a time, which is partway through one of these.
    line = "€".repeat(3 << 20) + "\n"
    expect lines_of(exchange("a", line)) == [skipped(2, "over_limit", too_long)]

    var damaged = copy line.bytes
    damaged[each(0, 4 << 20, line.size - 2)] = 0xFF
    expect lines_of(exchange("a", damaged))
      == [skipped(3, "over_limit", "{too_long}, and this one isn't UTF-8")]
  })
}

test "a viewer that finishes writing before it reads isn't held up by long lines" {
  with_server(() => {
    var received = stall_stream()
    long = " ".repeat(9 << 20)
    lines = "{long}\noops\n{long}\n" + `{"id":1,"op":"close","tree":1}` + "\n"
    received.extend(exchange("a", lines))

    replies = lines_of(received)
    expect replies.count(line => line.starts_with(`{"id":9,`)) == 101
    expect replies.filter(line => not line.starts_with(`{"id":9,`)) == [
      skipped(3, "over_limit", too_long),
      skipped(4, "bad_request", no_id),
      skipped(5, "over_limit", too_long),
      `{"id":1,"ok":{}}`,
    ]
  })
}
