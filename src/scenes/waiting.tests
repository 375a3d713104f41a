// How long the server waits for a viewer, with and without a pause of its own, and at a shutdown.
import server/scenarios { checkpoint, send_sigterm, wait, write_bytes, write_bytes_until }
import ../main { with_server }
import ./viewer { brief, expand, open, stall_stream, upload }
import ./wire { ask, exchange, lines_of, send, send_part, skipped, summary_of, too_long, upload_of }

with scenarios

type Situation = newly_connected | nothing_open | tree_open | behind_on_a_stream

// How long the server has waited when it's paused, and for how long. These end well before the 60
// s, just before, just after, and long after.
const pauses: List<(Duration, Duration)> = [
  (1s, 10s),
  (1s, 58950ms),
  (1s, 59050ms),
  (58500ms, 1700ms),
  (300ms, 65s),
  (50s, 5m),
]

// Has viewer "a" begin a line in this situation, and returns what she has read of a stream.
fn Situation.begin_line(self, head: Str) -> List<u8> {
  match self {
    :newly_connected => {}
    :nothing_open => _ = ask("a", `"op":"runs"`)
    :tree_open => {
      upload("new", ["main 1"])
      _ = open(`"run":"new"`)
    }
    :behind_on_a_stream => return stall_stream(then: head)
  }

  send_part("a", head)
}

// Stops the server, as Ctrl-Z does, and returns at once.
fn pause_server(time: Duration) { scenarios.main_host().pause(time) }

// Sends the start of a request, and then a space every second for this long. Returns whether the
// request is answered once it's complete.
fn is_slow_line_answered(seconds: Size) -> Bool {
  _ = write_bytes("a", `{"id":1,"op":"runs"`, 0s)
  end = checkpoint().at + seconds * 1000
  while checkpoint().at < end {
    if write_bytes("a", " ", 1s).is_closed() { return false }
  }

  exchange("a", "}\n").starts_with(`{"id":1,"ok":`)
}

// ## Silence

test "a silent viewer is dropped only if it has no open tree" {
  with_server(() => {
    upload("new", ["main 1"])
    root = open(`"run":"new"`)
    wait(2h)
    expect write_bytes("uploader", "", 1s).is_closed()
    expect brief(expand(root)) == ["main 1/1"]
  })
}

test "a viewer that has nothing open may be silent for just under 60 s" {
  with_server(() => {
    expect ask("a", `"op":"runs"`) == `{"runs":[]}`
    wait(58s)
    expect not write_bytes("a", "", 1s).is_closed()
    expect write_bytes("a", "", 2s).is_closed()
  })
}

test "a client that has yet to send a request may be silent for just under 60 s" {
  with_server(() => {
    sends_blank_lines = each(false, true)
    if sends_blank_lines { expect not write_bytes("a", "\n", 50s).is_closed() }
    expect not write_bytes("a", if sends_blank_lines { "\n" } else { "" }, 59s).is_closed()
    expect write_bytes("a", "", 2s).is_closed()
  })
}

// ## A slow line

test "a line has 60 s to arrive, even if its bytes keep coming" {
  with_server(() => {
    upload("new", ["main 1"])
    if each(false, true) { _ = open(`"run":"new"`) }
    expect is_slow_line_answered(58)
    expect is_slow_line_answered(58)
    expect not is_slow_line_answered(61)
  })
}

test "a line's 60 s start again when its viewer is sent a reply" {
  with_server(() => {
    _ = stall_stream()
    _ = send_part("a", `{"id":1,"op":"runs"`)
    wait(40s)
    expect exchange("a", " ").ends_with(`{"id":9,"ok":{"count":100}}` + "\n")

    wait(30s)
    expect not write_bytes("a", " ", 28s).is_closed()
    expect write_bytes("a", " ", 3s).is_closed()
  })
}

test "a line that stops partway ends the connection after 60 s, though it has a tree" {
  with_server(() => {
    upload("new", ["main 1"])
    _ = open(`"run":"new"`)
    wait(1h)
    expect not write_bytes("a", `{"id":1,"op":`, 59s).is_closed()
    expect write_bytes("a", "", 2s).is_closed()
  })
}

test "a search goes on while a long line arrives, and gives it its 60 s again" {
  with_server(() => {
    var received = stall_stream()
    received.extend(send_part("a", " "))
    wait(40s)
    received.extend(exchange("a", " ".repeat((4 << 20) + 100)))
    expect lines_of(received).size == 101

    wait(57s)
    expect send("a", [""]) == [skipped(3, "over_limit", too_long)]
  })
}

test "a line that's being skipped has 60 s from its first byte" {
  with_server(() => {
    upload("new", ["main 1"])
    _ = open(`"run":"new"`)
    wait(1h)

    for size in [each(1, 5 << 20), 5 << 20, each(0, 5 << 20)] {
      expect not write_bytes("a", " ".repeat(size), 19s).is_closed()
    }

    if each(false, true) {
      expect send("a", [""]) == [skipped(2, "over_limit", too_long)]
      expect is_slow_line_answered(58)
    } else {
      expect write_bytes("a", "", 4s).is_closed()
    }
  })
}

test "a blank line takes none of the next line's 60 s" {
  with_server(() => {
    upload("new", ["main 1"])
    _ = open(`"run":"new"`)
    expect write_bytes("a", " ", 50s).bytes().is_empty()
    expect write_bytes("a", "\n", each(1s, 1h)).bytes().is_empty()
    expect is_slow_line_answered(58)
  })
}

// ## A slow reader

test "a viewer is dropped once it has read nothing for 60 s" {
  with_server(() => {
    beginning = stall_stream()
    (pause, is_dropped) = each((57s, false), (61s, true))
    wait(pause)

    rest = write_bytes("a", "", 1s)
    expect rest.is_closed() == is_dropped
    expect (beginning + rest.bytes()).ends_with(`{"id":9,"ok":{"count":100}}` + "\n")
      == not is_dropped
    expect ask("b", `"op":"open","run":"old"`).contains(`"total":1,`)
  })
}

// ## A pause of the server

test "a line whose rest arrives while the server is paused is carried out" {
  with_server(() => {
    upload("new", ["main 1"])
    root = open(`"run":"new"`)
    line = "\{\"id\":1,{upload_of("new", ["main 1"])}}\n"
    _ = send_part("a", line[..20])
    wait(300ms)

    pause_server(65s)
    expect write_bytes("a", line[20..], 66s).bytes().utf8_lossy()
      == "\{\"id\":1,\"ok\":{summary_of("new", 2, 2, 2)}}\n"
    expect brief(expand(root)) == ["main 1/1"]
    expect ask("a", `"op":"runs"`) == "\{\"runs\":[{summary_of("new", 2, 2, 2)}]}"
  })
}

test "no pause costs a viewer a line that she sends during it" {
  with_server(() => {
    situation = each(Situation.all)
    (before, pause) = each(pauses)

    // A large line is more than her socket holds, so she can't finish it or read until the pause
    // ends.
    line = "\{\"id\":1,{upload_of("r", ["main 1"])}{" ".repeat(each(0, 300_000))}}\n"
    cut = each(0, 20)
    var received = situation.begin_line(line[..cut])
    wait(before)

    // A simulated write gives up after 30 s, so hers starts at most 20 s before the server goes on.
    pause_server(pause)
    wait(max(pause - 20s, 0s))
    reply = "\{\"id\":1,\"ok\":{summary_of("r", 1, 1, 1)}}"
    received.extend(
      write_bytes_until("a", line[cut..], 30s, so_far => so_far.bytes().contains(reply)).bytes()
    )
    received.extend(exchange("a", ""))

    var expected: List<Text> = [reply]
    if situation is :behind_on_a_stream { expected.push(`{"id":9,"ok":{"count":100}}`) }
    replies = lines_of(received)
    expect replies.filter(text => not text.contains(`"item":`)).sorted() == expected
    expect ask("a", `"op":"runs"`).contains(summary_of("r", 1, 1, 1))
  })
}

test "no pause saves a viewer that leaves a line unfinished" {
  with_server(() => {
    situation = each(Situation.all)
    (before, pause) = each(pauses)
    _ = situation.begin_line(`{"id":1,`)
    wait(before)
    pause_server(pause)

    // A simulated viewer reads whenever she writes, and reading a stream would give her 60 s again.
    sends_more = situation is not :behind_on_a_stream and each(false, true)
    if sends_more { _ = send_part("a", `"op":`) }

    // If more was waiting, the server takes up to 5 s to see whether that's all.
    wait(max(60s - before, if sends_more { pause + 5s } else { pause }) + 100ms)
    expect write_bytes("a", "", 10ms).is_closed()
  })
}

// ## Shutting down

test "a shutdown doesn't wait for an idle viewer" {
  with_server(() => {
    expect ask("a", `"op":"runs"`) == `{"runs":[]}`
    since = checkpoint()
    send_sigterm()
    expect since.exit_codes() == [0]
    expect checkpoint().at - since.at < 1000
  })
}

test "a viewer that stops reading holds up neither others nor a shutdown" {
  with_server(() => {
    _ = stall_stream()
    expect ask("b", `"op":"open","run":"old"`).contains(`"total":1,`)

    since = checkpoint()
    send_sigterm()
    expect since.exit_codes() == [0]
    expect checkpoint().at - since.at <= 4000
  })
}
