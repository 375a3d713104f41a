// Time limits on a viewer, which don't blame her for a pause of the server, as by Ctrl-Z.
import net

// A pause shows as a wait that ends late. Waits are short, so that one can't hide a long pause.
const longest_wait = 1s
const most_lateness = 100ms

// What she sent during a pause may be more than her socket holds, so it takes a moment to come in.
const catch_up_time = 5s

// `wait_end` is when the latest wait was due to end.
pub type Deadline { limit: MonotonicTime, wait_end: MonotonicTime }

pub fn Deadline.new(time: Duration) -> Deadline {
  now = Clock.monotonic()
  Deadline { limit: now + time, wait_end: now }
}

// Returns how long to wait before asking again, or none if the viewer's time is up. `has_read` says
// whether input was taken from her socket since the last call.
pub fn Deadline.next_wait(edit self, socket: net.ConnId, has_read: Bool) -> Duration? {
  now = Clock.monotonic()
  if now - @wait_end > most_lateness and (has_read or has_input(socket)) {
    @limit = max(@limit, now + catch_up_time)
  }

  if now >= @limit { return none }
  @wait_end = min(@limit, now + longest_wait)
  @wait_end - now
}

// After a pause, a wait may time out though input has come, so ask this before dropping a viewer.
pub fn has_input(socket: net.ConnId) -> Bool { Net.peek(socket) is :has_input }
