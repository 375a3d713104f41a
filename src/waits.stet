// Every wait for a viewer. She's dropped for being slow in just these three ways:
//
// - She's silent for `silence_timeout`, while she has no open tree and is owed nothing.
// - A line of hers takes `line_timeout` to arrive, with nothing written to her in that time.
// - She reads too little for more to be written, for `write_timeout`.
//
// A pause of the server, as by Ctrl-Z, isn't her fault. So if her input is waiting after one, she
// has at least `catch_up_time` more.
import net
import tasks
import server/listener
import ./open_trees { Trees }
import ./outbox { Replies }

pub const silence_timeout = 60s
const line_timeout = 60s
const write_timeout = 60s

// What she sent during a pause may be more than her socket holds, so it takes a moment to come in.
const catch_up_time = 5s

// A pause shows as a wait that ends late. Waits are short, so that one can't hide a long pause.
const longest_wait = 1s
const most_lateness = 100ms

// ## Reading

// Returns what `find_end` does, once it finds the end of a line in the connection's buffer. Returns
// none if there are replies to send first.
pub fn for_line(
  edit connection: listener.Connection,
  has_sent_request: Bool,
  find_end: fn(edit listener.Connection) -> Size? fails listener.EndReason,
) -> Size? {
  var waited = for_first_byte(edit connection, has_sent_request)

  // After a pause, that wait may time out though input has come.
  if waited is :timed_out and not has_input(connection.socket) { fail listener.EndReason.idle }

  // The deadline takes the place of the listener's limit, which would start again with each piece
  // of a long line that's dropped, and not with a write.
  connection.read_timeout = forever
  line_added = Replies.signals().line_added
  var deadline = Deadline(connection.socket, line_timeout)
  loop {
    if waited is :condition_met { return none }
    if waited is :input {
      if find_end(edit connection) is some(end) { return end }
      deadline.note_input()
    }

    time = deadline.next_wait() else fail listener.EndReason.idle
    waited = connection.wait_for_more_input_or(line_added, time, () => Replies.has_text())
  }
}

// The listener times a silence, since a Deadline would wake each idle connection every second.
fn for_first_byte(
  edit connection: listener.Connection,
  has_sent_request: Bool,
) -> listener.InputWaitResult {
  // Someone can stare at a profile for a long time, and shouldn't lose her handles.
  time = if Replies.owes_nothing() and Trees.is_empty() { silence_timeout } else { forever }
  connection.idle_timeout = time

  // In this wait, a full listener can evict a client that has sent nothing.
  if not has_sent_request {
    _ = connection.peek(1) catch :idle { return :timed_out }
  }

  connection.wait_for_input_or(Replies.signals().line_added, time, () => Replies.has_text())
}

// ## Writing

// Bytes that are on their way to a viewer.
pub type Write { socket: net.ConnId, unsent: [u8], deadline: Deadline }

pub fn Write.new(socket: net.ConnId, bytes: [u8]) -> Write {
  Write { socket, unsent: bytes, deadline: Deadline(socket, write_timeout) }
}

// Writes as much as her socket has room for, and returns whether that was all.
pub fn Write.try_to_finish(edit self) -> Bool {
  :sent(count) = Net.write_some(@socket, @unsent) else fail listener.EndReason.aborted
  @unsent = @unsent[count..]
  if @unsent.is_empty() { return true }

  if count > 0 { @deadline = Deadline(@socket, write_timeout) }
  false
}

// Waits a moment for room. A slow reader makes too little to end the wait, so try again after any.
// With `wants_input`, input ends the wait too, and it returns true if there's some to take.
pub fn Write.wait(edit self, wants_input: Bool) -> Bool {
  time = @deadline.next_wait() else fail listener.EndReason.aborted
  if tasks.is_canceled() { fail listener.EndReason.aborted }

  to_read: List<net.ConnId> = if wants_input { [@socket] } else { [] }
  _ = tasks.limit_waits(time, () => Net.wait_for_any(to_read, [@socket]))
  if not (wants_input and has_input(@socket)) { return false }

  @deadline.note_input()
  true
}

// ## Allowing for a pause

type Deadline {
  socket: net.ConnId,
  limit: MonotonicTime,
  wait_end: MonotonicTime,  // when the latest wait was due to end
  had_input: Bool = false,  // whether that wait found some, which may have left the socket since
}

fn Deadline.new(socket: net.ConnId, time: Duration) -> Deadline {
  now = Clock.monotonic()
  Deadline { socket, limit: now + time, wait_end: now }
}

fn Deadline.note_input(edit self) { @had_input = true }

// Returns how long to wait before asking again, or none if the viewer's time is up.
fn Deadline.next_wait(edit self) -> Duration? {
  now = Clock.monotonic()
  was_paused = now - @wait_end > most_lateness
  if was_paused and (@had_input or has_input(@socket)) { @limit = max(@limit, now + catch_up_time) }

  if now >= @limit { return none }
  @had_input = false
  @wait_end = min(@limit, now + longest_wait)
  @wait_end - now
}

fn has_input(socket: net.ConnId) -> Bool { Net.peek(socket) is :has_input }
