// Reads a connection's lines and counts them. It never waits while there are replies to send.
import tasks
import server/listener
import ./effort { compute, contained }
import ./outbox { Replies }
import ./protocol { Line }
import ./refusal { Refusal }

pub const max_line_size = 4 << 20
pub const line_timeout = 60s
const max_quick_line_size = 64 << 10  // A longer line is parsed on a helper thread.

// What has been dropped so far of a line that's too long.
type Dropped = nothing | utf8 | not_utf8

pub type Reader {
  pub readonly count: Size,

  // Until it has, the client may be speaking some other protocol.
  pub readonly has_sent_request: Bool,
  dropped: Dropped,
}

pub fn Reader.new() -> Reader {
  Reader { count: 0, has_sent_request: false, dropped: :nothing }
}

// Returns none if there are replies to send first. Sending them gives the line its time again.
pub fn Reader.next(edit self, edit connection: listener.Connection) -> Line? {
  bytes = try if @has_sent_request { @read_or_skip(edit connection) } else { read(edit connection) }
  line: Line = match replace(edit @dropped, :nothing) {
    :nothing => parse(bytes)
    :utf8 => :not_a_request(too_long(is_utf8: bytes.utf8() is not none))
    :not_utf8 => :not_a_request(too_long(is_utf8: false))
  }

  @count += 1
  if line is :request(_, _) | :refused(_, _) { @has_sent_request = true }
  line
}

// Drops pieces of a line until the rest is short enough, and returns that. The listener's
// `skip_line` would hold up the replies.
fn Reader.read_or_skip(edit self, edit connection: listener.Connection) -> List<u8>? {
  line_added = Replies.signals().line_added
  match connection.wait_for_input_or(
    line_added,
    connection.idle_timeout,
    () => Replies.has_text(),
  ) {
    :input => {}
    :condition_met => return none
    :timed_out => fail listener.EndReason.idle
  }

  // The listener would give each piece a whole line's time.
  deadline = Clock.monotonic() + line_timeout
  loop {
    time_left = if @dropped is :nothing { forever } else { deadline - Clock.monotonic() }
    return tasks.limit_waits(time_left, () => read(edit connection)) catch :too_long {
      piece = connection.buffered()[..max_line_size].trim_partial_char()
      @dropped = if @dropped is :not_utf8 or piece.utf8() is none { :not_utf8 } else { :utf8 }
      connection.skip(piece.size)
      continue
    }
  }
}

fn read(edit connection: listener.Connection) -> List<u8>? {
  connection.read_line_or(max_line_size, Replies.signals().line_added, () => Replies.has_text())
}

fn parse(line: [u8]) -> Line {
  if line.size <= max_quick_line_size { return protocol.parse(line) }
  contained(() => compute(() => protocol.parse(line))) catch why { protocol.refuse(line, why) }
}

// What's wrong with the bytes that were left when the viewer closed its sending side, if anything.
pub fn Reader.last_line_refusal(self, rest: [u8]) -> Refusal? {
  if @dropped is not :nothing { return too_long() }
  if protocol.is_blank(rest) { none } else { Refusal(:bad_request, "the last line has no newline") }
}

pub fn too_long(is_utf8: Bool = true) -> Refusal {
  remark = if is_utf8 { "" } else { ", and this one isn't UTF-8" }
  Refusal(:over_limit, "a line holds {max_line_size} bytes{remark}")
}
