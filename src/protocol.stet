// The lines that a viewer sends, and the envelope of those that it gets back. Each is a JSON
// object.
import format
import json { Json }
import ./batches { Sample }
import ./refusal { Refusal }
import ./renames { Renames }
import ./runs { RunName, UploadKey }
import ./tree_ids { TreeId }

pub type Samples = List<Sample> where not it.is_empty(), "can't be empty"
pub type Prefixes = List<Text> where it.size <= 256, "can have at most 256 items"
pub type ItemLimit = Int where 1 <= it <= 1000  // for a page, or a list of causes

pub data Upload { run: RunName, samples: Samples, key: UploadKey? = none }

// A viewer whose key came out as null would otherwise think that its upload is safe to repeat.
pub Upload is Json { null_is_none = false }

pub data Delete { run: RunName }

pub data Open {
  run: RunName,
  baseline: RunName? = none,
  rename: Renames = [],
  hide: List<Text> = [],
  hide_prefixes: Prefixes = [],
  fold: Bool = false,
}

pub data Expand { handle: Text, offset: Size = 0, limit: ItemLimit = 100 }
pub data Functions { tree: TreeId, offset: Size = 0, limit: ItemLimit = 100 }
pub data Calls { tree: TreeId, function: Text }
pub data Ranking { handle: Text, limit: Size = 100 }
pub data Causes { handle: Text, limit: ItemLimit = 100 }
pub data Close { tree: TreeId }
pub data Cancel { request: Int }

pub type Command =
  | upload(Upload)
  | runs
  | delete(Delete)
  | open(Open)
  | expand(Expand)
  | functions(Functions)
  | callers(Calls)
  | callees(Calls)
  | paths(Ranking)
  | search(Ranking)
  | causes(Causes)
  | close(Close)
  | cancel(Cancel)

pub Command is Json { tag = :member("op") }

data Request is Json { id: Int, command: format.Flat<Command> }
data Envelope is Json { id: Int }

type UploadOp = upload
data UploadEnvelope is Json { id: Int, op: UploadOp }

pub type Line =
  | request(id: Int, command: Command)
  | refused(id: Int, why: Refusal)
  | not_a_request(why: Refusal)
  | blank

pub spec fn Line.id(self) -> Int? {
  match self {
    :request(id, _) | :refused(id, _) => id
    :not_a_request(_) | :blank => none
  }
}

pub fn is_blank(line: [u8]) -> Bool { line.all(byte => byte is ' ' | '\t' | '\r') }

// An unknown field is an error, or a misspelled option would give a wrong answer in silence.
pub fn parse(line: [u8]) -> Line {
  request = json.decode_strict<Request>(line) catch e {
    return refuse(line, Refusal(:bad_request, e.public_message()))
  }

  :request(request.id, request.command.value)
}

// Reads only the line's id, if it has one, so that the refusal can be sent as its reply.
pub fn refuse(line: [u8], why: Refusal) -> Line {
  if is_blank(line) { return :blank }
  if line.utf8() is none {
    return :not_a_request(Refusal(:bad_request, "the line isn't UTF-8"))
  }

  envelope = json.decode<Envelope>(line) catch _ {
    return :not_a_request(Refusal(:bad_request, "expected a JSON object with an integer id"))
  }

  :refused(envelope.id, why)
}

// Returns the id if the line is an upload, without keeping its samples.
pub fn upload_id(line: [u8]) -> Int? { json.try_decode<UploadEnvelope>(try line.utf8())?.id }

// The reply to a command that has nothing to report.
pub data Done is Json {}

pub fn ok_line<T: Json>(id: Int, value: T) -> Text {
  json.object().put("id", id).put("ok", value).finish() + "\n"
}

// One of the results that a stream sends before its final reply.
pub fn item_line<T: Json>(id: Int, value: T) -> Text {
  json.object().put("id", id).put("item", value).finish() + "\n"
}

// An error with no id has the number of the line that was skipped, or else ends the connection.
pub fn error_line(id: Int?, why: Refusal, skipped_line: Int? = none) -> Text {
  var reply = json.object().put("id", id)
  if skipped_line is some(number) { reply = reply.put("line", number) }
  reply.put("error", why).finish() + "\n"
}
