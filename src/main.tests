// These tests run the real main on a simulated network and clock, so a wait takes no time and a
// race can be repeated.
import json
import tasks
import server/scenarios { checkpoint, send_sigterm, write_bytes }

fn with_server(scenario: fn()) { scenarios.run(main, settings: ["--port", "8090"], scenario) }

// Sends lines on the named connection, which stays open, and returns the lines that come back.
fn send(connection: Str, lines: [Text]) -> List<Text> {
  text = write_bytes(connection, lines.map(line => "{line}\n").join(""), 1s).bytes().utf8_lossy()
  text.lines().map(line => copy line)
}

// Sends one request with these fields, and returns its reply's `ok` or else its error's code.
fn ask(connection: Str, fields: Str) -> Text {
  [line] = send(connection, ["\{\"id\":7,{fields}}"]) else panic("expected one line")
  reply = json.parse(line)
  expect reply.at("id").int() == 7
  if reply.at("ok").has_value() {
    reply.at("ok").json()
  } else {
    reply.at("error").at("code").text()
  }
}

// The fields of an upload. Each stack is written as in "main step 3", where 3 is its count.
fn upload_of(run: Str, stacks: [Str]) -> Text {
  samples = stacks.map(stack => {
    var words: List<Text> = stack.words().map(word => copy word)
    count = words.pop() else panic("a stack ends with its count")
    "\{\"stack\":{json.encode(words)},\"count\":{count}}"
  })

  "\"op\":\"upload\",\"run\":\"{run}\",\"samples\":[{samples.join(",")}]"
}

test "uploads add up in a run, which every viewer sees until it's deleted" with scenarios {
  with_server(() => {
    expect ask("a", upload_of("new", ["main step 3", "main 1"]))
      == `{"run":"new","samples":4,"stacks":2,"frames":3}`
    expect ask("b", `"op":"upload","run":"new","samples":[{"stack":[]}]`)
      == `{"run":"new","samples":5,"stacks":3,"frames":3}`
    expect ask("b", `"op":"runs"`) == `{"runs":[{"run":"new","samples":5,"stacks":3,"frames":3}]}`
    expect ask("a", `"op":"delete","run":"new"`) == `{}`
    expect ask("a", `"op":"delete","run":"new"`) == "unknown_run"
    expect ask("b", `"op":"runs"`) == `{"runs":[]}`
  })
}

test "an upload that's refused adds nothing" with scenarios {
  with_server(() => {
    expect ask("a", upload_of("new", ["main 3", "main 0"])) == "bad_request"
    expect ask("a", upload_of("new", [])) == "bad_request"
    expect ask("a", upload_of("new", ["main 1000000000000000", "main 1"])) == "over_limit"
    expect ask("a", `"op":"runs"`) == `{"runs":[]}`

    summary = ask("a", upload_of("new", ["main 999999999999999"]))
    expect ask("a", upload_of("new", ["main 1", "main 1"])) == "over_limit"
    expect ask("a", `"op":"runs"`) == "\{\"runs\":[{summary}]}"
  })
}

test "viewers that upload at once are each counted once" with scenarios {
  with_server(() => {
    totals = simulate(only: [], () => tasks.map_index(3, i => {
      json.parse(ask("viewer-{i}", upload_of("new", ["main 2"]))).at("samples").int()
    }))

    expect totals.sorted() == [2, 4, 6]
  })
}

test "a bad request is refused, and a line that isn't one closes the connection" with scenarios {
  with_server(() => {
    expect ask("a", `"op":"dance"`) == "bad_request"
    expect ask("a", `"op":"delete","run":"new","force":true`) == "bad_request"
    expect ask("a", `"op":"runs","force":true`) == "bad_request"

    reply = write_bytes("a", "hello\n\{\"id\":1,\"op\":\"runs\"}\n", 1s)
    expect reply.bytes().utf8_lossy().lines() == [
      `{"id":null,"error":{"code":"bad_request","message":"expected a JSON object with an integer id"}}`,
    ]
    expect reply.is_closed()
  })
}

test "a shutdown doesn't wait for an idle viewer" with scenarios {
  with_server(() => {
    expect ask("a", `"op":"runs"`) == `{"runs":[]}`
    since = checkpoint()
    send_sigterm()
    expect since.exit_codes() == [0]
    expect checkpoint().at - since.at < 1000
  })
}
