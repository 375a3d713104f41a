// How a scene talks to the server. A connection is opened when its name is first used, and stays
// open. A request's `fields` are its JSON, without the braces and the id.
import json
import server/scenarios { write_bytes, write_bytes_until }
import ../helpers { sample_of }
import ../model { Uploaded }

// ## Lines

pub fn lines_of(bytes: [u8]) -> List<Text> { bytes.utf8_lossy().lines().map(line => copy line) }

pub fn id_of(line: Str) -> Int { json.parse(line).at("id").int() }

// Sends bytes, and returns all that comes back.
pub fn exchange(connection: Str, bytes: [u8]) -> List<u8> {
  write_bytes(connection, bytes, 1s).bytes()
}

// Sends bytes without waiting, and returns what had already come.
pub fn send_part(connection: Str, bytes: [u8]) -> List<u8> {
  write_bytes_until(connection, bytes, 0s, _ => true).bytes()
}

pub fn joined(lines: [Text]) -> Text { lines.map(line => "{line}\n").join("") }

// Sends lines together, and returns those that come back.
pub fn send(connection: Str, lines: [Text]) -> List<Text> {
  lines_of(exchange(connection, joined(lines)))
}

// ## Requests

// `code` is "ok" or an error's code. `ok` and `items` are JSON.
pub data Reply { code: Text, ok: Text, items: List<Text> }

// Checks that the request gets exactly one final reply, which comes last.
pub fn reply_to(connection: Str, fields: Str) -> Reply {
  var lines = send(connection, ["\{\"id\":7,{fields}}"])
  expect lines.all(line => line.starts_with(`{"id":7,`))

  final = json.parse(lines.pop() else panic("the request wasn't answered"))
  expect final.at("ok").has_value() != final.at("error").has_value()
  expect lines.all(line => line.starts_with(`{"id":7,"item":`))
  items = lines.map(line => json.parse(line).at("item").json())
  if final.at("ok").has_value() {
    return Reply { code: "ok", ok: final.at("ok").json(), items }
  }

  expect items.is_empty()
  Reply { code: final.at("error").at("code").text(), ok: "", items }
}

// Returns the `ok` of a reply that has no items, or else its error's code.
pub fn ask(connection: Str, fields: Str) -> Text {
  reply = reply_to(connection, fields)
  expect reply.items.is_empty()
  if reply.code == "ok" { reply.ok } else { reply.code }
}

// Sends requests together, with ids from 0 up, and returns every line that comes back.
pub fn ask_at_once(connection: Str, requests: [Text]) -> List<Text> {
  send(connection, List.filled_by(requests.size, id => "\{\"id\":{id},{requests[id]}}"))
}

// ## What they say

pub fn upload_fields(run: Str, samples: [Uploaded]) -> Text {
  items = samples.map(sample => "\{\"stack\":{json.encode(sample.stack)},\"count\":{sample.count}}")
  "\"op\":\"upload\",\"run\":\"{run}\",\"samples\":[{items.join(",")}]"
}

// Each stack is written as in "main step 3".
pub fn upload_of(run: Str, stacks: [Str]) -> Text { upload_fields(run, stacks.map(sample_of)) }

pub fn keyed(key: Str, fields: Str) -> Text { "{fields},\"key\":{json.quote(key)}" }

// A run's figures, as `upload` and `runs` give them.
pub fn summary_of(run: Str, samples: Int, stacks: Int, frames: Int) -> Text {
  "\{\"run\":\"{run}\",\"samples\":{samples},\"stacks\":{stacks},\"frames\":{frames}}"
}

pub const no_id = "expected a JSON object with an integer id"
pub const not_utf8 = "the line isn't UTF-8"
pub const too_long = "a line holds 4194304 bytes"

// The error for a line that was skipped.
pub fn skipped(line: Int, code: Str, message: Str) -> Text {
  "\{\"id\":null,\"line\":{line},\"error\":\{\"code\":\"{code}\",\"message\":\"{message}\"}}"
}
