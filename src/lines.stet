// Reads a connection's lines and counts them. It never waits while there are replies to send.
import runtime
import tasks
import server/listener
import ./effort { compute, contained }
import ./outbox { Replies }
import ./protocol { Line }
import ./refusal { Refusal }

pub const max_line_size = 4 << 20
pub const line_timeout = 60s
const max_quick_line_size = 64 << 10  // A longer line is parsed on a helper thread.

// Any more, on top of a full buffer, can cost a viewer her connection when the server is full.
const max_ahead_size = 1 << 20

// What has been dropped so far of a line that's too long.
type Dropped = nothing | utf8 | not_utf8

type Received = whole(List<u8>) | too_long(is_utf8: Bool)

// About how much memory it takes in a queue.
fn Received.size(self) -> Int {
  64 + if self is :whole(bytes) { bytes.size } else { 0 }
}

pub type Reader {
  pub readonly count: Size = 0,

  // Until it has, the client may be speaking some other protocol.
  pub readonly has_sent_request: Bool = false,
  dropped: Dropped = :nothing,

  // The lines that were taken from the connection's buffer during a write, to make room there.
  ahead: Deque<Received> = Deque(),
  ahead_size: Int = 0,
}

pub fn Reader.new() -> Reader { Reader {} }

pub fn Reader.has_read_ahead(self) -> Bool { not @ahead.is_empty() }

// Returns none if there are replies to send first. Sending them gives the line its time again.
pub fn Reader.next(edit self, edit connection: listener.Connection) -> Line? {
  line: Line = match try @receive(edit connection) {
    :whole(bytes) => parse(bytes)
    :too_long(is_utf8) => :not_a_request(too_long(is_utf8))
  }

  @count += 1
  if line is :request(_, _) | :refused(_, _) { @has_sent_request = true }
  line
}

fn Reader.receive(edit self, edit connection: listener.Connection) -> Received? {
  if @ahead.pop_front() is some(received) {
    @ahead_size -= received.size()
    return received
  }

  if not @wait_for_input(edit connection) { return none }

  // The listener's own limit would start again with each piece of a long line, and its `skip_line`
  // would hold up the replies.
  tasks.limit_waits(
    line_timeout,
    () => loop {
      rest = connection.read_line_or(
        max_line_size,
        Replies.signals().line_added,
        () => Replies.has_text(),
      ) catch :too_long {
        if not @has_sent_request { fail listener.EndReason.too_long }
        @drop_piece(edit connection)
        continue
      }

      return @end_line(try rest)
    },
  )
}

// Returns false if there are replies to send first.
fn Reader.wait_for_input(self, edit connection: listener.Connection) -> Bool {
  // In this wait, a full listener can evict a client that has sent nothing.
  if not @has_sent_request { _ = connection.peek(1) }

  line_added = Replies.signals().line_added
  match connection.wait_for_input_or(
    line_added,
    connection.idle_timeout,
    () => Replies.has_text(),
  ) {
    :input => true
    :condition_met => false
    :timed_out => fail listener.EndReason.idle
  }
}

fn Reader.drop_piece(edit self, edit connection: listener.Connection) {
  piece = connection.buffered()[..max_line_size].trim_partial_char()
  @dropped = if @dropped is :not_utf8 or piece.utf8() is none { :not_utf8 } else { :utf8 }
  connection.skip(piece.size)
}

fn Reader.end_line(edit self, take rest: List<u8>) -> Received {
  match replace(edit @dropped, :nothing) {
    :nothing => :whole(rest)
    :utf8 => :too_long(is_utf8: rest.utf8() is not none)
    :not_utf8 => :too_long(is_utf8: false)
  }
}

// Takes in input that has arrived, to be returned by `next`. A line that's too long takes no room.
// Returns false if it can take no more for now.
pub fn Reader.read_ahead(edit self, edit connection: listener.Connection) -> Bool {
  if runtime.reserve(3 * max_line_size, is_lasting: false) is none { return false }

  // This much is enough for a whole line and its CR LF, so the read doesn't wait.
  while connection.buffered_size() >= max_line_size + 2 {
    (line, _) = connection.buffered().cut('\n')
    size = (line.strip_suffix("\r") else line).size
    is_kept = @dropped is :nothing and size <= max_line_size
    if is_kept and @ahead_size + size > max_ahead_size { return false }

    rest = connection.read_line(max_line_size) catch :too_long {
      @drop_piece(edit connection)
      continue
    }

    received = @end_line(rest)
    @ahead_size += received.size()
    @ahead.push_back(received)
  }

  // If this fails, so will the next read, and the write can finish first.
  connection.fill_buffer() catch _ { return false }
  true
}

fn parse(line: [u8]) -> Line {
  if line.size <= max_quick_line_size { return protocol.parse(line) }
  contained(() => compute(() => protocol.parse(line))) catch why { protocol.refuse(line, why) }
}

// What's wrong with the bytes that were left when the viewer closed its sending side, if anything.
pub fn Reader.last_line_refusal(self, rest: [u8]) -> Refusal? {
  if @dropped is not :nothing { return too_long() }
  if protocol.is_blank(rest) { none } else { Refusal(:bad_request, "the last line has no newline") }
}

pub fn too_long(is_utf8: Bool = true) -> Refusal {
  remark = if is_utf8 { "" } else { ", and this one isn't UTF-8" }
  Refusal(:over_limit, "a line holds {max_line_size} bytes{remark}")
}
