// Reads a connection's lines and counts them. It never waits while there are replies to send.
import runtime
import tasks
import server/config
import server/listener
import ./effort { compute, contained, short_of_memory }
import ./protocol { Line }
import ./refusal { Refusal }
import ./waits

pub const max_line_size = 4 << 20
const max_quick_line_size = 64 << 10  // A longer line is parsed on a helper thread.

// Much more, on top of a full buffer, could cost a viewer her connection when the server is full.
const max_ahead_size = 256 << 10

// About what a queued line takes besides its own bytes. It bounds how many are queued, even if
// they're empty or were dropped.
const queued_line_overhead = 256

// The listener's buffer can take three times what it holds while it grows.
const max_buffer_memory = 3 * max_line_size

// What has been dropped so far of a line that's too long.
type Dropped = nothing | utf8 | not_utf8

// `size` is about how much memory it takes.
type Queued { line: Line, size: Int }

pub type Reader {
  pub readonly count: Size = 0,

  // Until it has, the client may be speaking some other protocol.
  pub readonly has_sent_request: Bool = false,
  dropped: Dropped = :nothing,

  // The lines that were taken from the connection's buffer during a write, to make room there.
  ahead: Deque<Queued> = Deque(),
  ahead_size: Int = 0,
}

pub fn Reader.new() -> Reader { Reader {} }

pub fn Reader.has_read_ahead(self) -> Bool { not @ahead.is_empty() }

// Returns none if there are replies to send first. Sending them gives the line its time again.
pub fn Reader.next(edit self, edit connection: listener.Connection) -> Line? {
  // **Bad lines.** Each line counts once, whatever it holds.
  claim if succeeds { @count == old @count + Int(result is not none) }
  claim if succeeds {
    @has_sent_request == (old @has_sent_request or result?.id() is not none)
  }

  // In a burst of lines, nothing else here would let other tasks run.
  if @has_read_ahead() or connection.buffered_size() > 0 { _ = tasks.yield_now() }

  line = match @ahead.pop_front() {
    some(queued) => {
      @ahead_size -= queued.size
      take queued.line
    }
    none => {
      end = try waits.for_line(edit connection, @has_sent_request, open => @find_line(edit open))
      @take_line(edit connection, end)
    }
  }

  @count += 1
  if line is :request(_, _) | :refused(_, _) { @has_sent_request = true }
  line
}

// Returns where the buffer's first line ends, if it has all arrived. Of a line that's too long, it
// drops pieces until the rest is short enough. The listener's `skip_line` would hold up replies.
fn Reader.find_line(edit self, edit connection: listener.Connection) -> Size? {
  loop {
    (line, later) = connection.buffered().cut('\n')
    if (line.strip_suffix("\r") else line).size <= max_line_size {
      return if later is none { none } else { line.size }
    }

    if not @has_sent_request { fail listener.EndReason.too_long }
    piece = line[..max_line_size].trim_partial_char()
    @dropped = if @dropped is :not_utf8 or piece.utf8() is none { :not_utf8 } else { :utf8 }
    connection.skip(piece.size)
  }
}

// It's parsed where it is, since a full server has no room for a copy of each viewer's line.
fn Reader.take_line(edit self, edit connection: listener.Connection, end: Size) -> Line {
  rest = connection.buffered()[..end]
  line: Line = match replace(edit @dropped, :nothing) {
    :nothing => parse(rest)
    :utf8 => :not_a_request(too_long(is_utf8: rest.utf8() is not none))
    :not_utf8 => :not_a_request(too_long(is_utf8: false))
  }

  connection.skip(end + 1)
  line
}

// Takes in input that has arrived, to be returned by `next`. A line that's too long takes no room.
// Returns false if it can take no more for now.
pub fn Reader.read_ahead(edit self, edit connection: listener.Connection) -> Bool {
  // A read that ran out of memory would end the connection, and this one can wait for the write.
  if runtime.reserve(max_buffer_memory, is_lasting: false) is none { return false }

  while connection.buffered_size() > max_line_size {
    end = @find_line(edit connection) else break
    size = queued_line_overhead + if @dropped is :nothing { end } else { 0 }
    if @ahead_size + size > max_ahead_size { return false }
    @ahead_size += size
    @ahead.push_back(Queued { line: @take_line(edit connection, end), size })
  }

  // If this fails, so will the next read, and the write can finish first.
  connection.fill_buffer() catch _ { return false }
  true
}

fn parse(line: [u8]) -> Line {
  if line.size <= max_quick_line_size { return protocol.parse(line) }

  // A full server would refuse it anyway, and has no room to parse many at once.
  if not config.has_memory_for_growth() and protocol.upload_id(line) is some(id) {
    return :refused(id, short_of_memory())
  }

  contained(() => compute(() => protocol.parse(line))) catch why { protocol.refuse(line, why) }
}

// What's wrong with the bytes that were left when the viewer closed its sending side, if anything.
pub fn Reader.last_line_refusal(self, rest: [u8]) -> Refusal? {
  if @dropped is not :nothing { return too_long() }
  if protocol.is_blank(rest) { none } else { Refusal(:bad_request, "the last line has no newline") }
}

pub fn too_long(is_utf8: Bool = true) -> Refusal {
  remark = if is_utf8 { "" } else { ", and this one isn't UTF-8" }
  Refusal(:over_limit, "a line holds {max_line_size} bytes{remark}")
}
