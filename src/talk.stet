// Handles one connection. One task reads its requests and writes its replies, and each request
// that may be slow gets a task of its own, so replies can come in any order.
import net
import queue
import tasks
import server/listener
import ./commands
import ./jobs { answer, Job }
import ./lines { max_line_size, Reader }
import ./open_trees { OpenTrees, Trees }
import ./outbox { Outbox, Replies }
import ./protocol { Command, error_line }
import ./refusal { Refusal }
import ./waits { silence_timeout, Write }

const max_pending = 32  // With this many unanswered requests, a connection's next one has to wait.

pub const options: listener.Options = listener.Options {
  shutdown_timeout: 4s,
  idle_timeout: silence_timeout,
  files_per_connection: 0,
  memory_per_connection: max_line_size,
}

pub fn handle_connection(edit connection: listener.Connection) {
  with Trees = OpenTrees(), Replies = Outbox() {
    queue.Queue<Job>.new(max_pending).feed_workers(
      max_tasks: tasks.unlimited,
      start_job => {
        var reader = Reader()
        read_requests(edit connection, edit reader, start_job)
        send_until_fewer_pending(edit connection, edit reader, 1)
      },
      job => jobs.run(job),
    ) catch queue.Unfinished(_) {
      fail listener.EndReason.aborted
    }
  }
}

// Returns when there are no more to read, though some may still be unanswered.
fn read_requests(
  edit connection: listener.Connection,
  edit reader: Reader,
  start_job: fn(take Job) -> Bool,
) {
  // **Bad lines.** After a request, it returns only once the viewer has stopped sending.
  claim if succeeds {
    after Replies.begin(_) returned _ { Reader.next failed :closed }
  }

  loop {
    invariant if Replies.begin called { reader.has_sent_request }

    send_until_fewer_pending(edit connection, edit reader, max_pending)

    // A shutdown doesn't wait for a connection that is owed nothing.
    if Replies.owes_nothing() and not reader.has_read_ahead() { connection.mark_idle() }

    next = reader.next(edit connection) catch :closed {
      if reader.last_line_refusal(connection.buffered()) is some(why) {
        Replies.send(error_line(none, why))
      }

      return
    }

    line = next else continue
    if line is :not_a_request(why) and not reader.has_sent_request {
      // The client may be speaking some other protocol, so its later lines mustn't run.
      return Replies.send(error_line(none, why))
    }

    if respond_to(line, reader.count) is some(job) and not start_job(job) {
      fail listener.EndReason.aborted
    }
  }
}

// Returns the job that will answer a line, unless it's answered here.
fn respond_to(line: protocol.Line, number: Size) -> Job? {
  // **Replies.** A line that isn't blank gets exactly one of an error, a final reply and a job.
  claim Replies.send.calls.size + Replies.finish.calls.size + Int(result is not none)
    == Int(line is not :blank)

  // It gets one of the last two exactly when its id was free, and is now taken for it.
  claim Replies.begin.calls.size == Int(line.id() is not none)
  claim before Replies.begin(taken) { line.id() == taken }
  claim (Replies.begin returned true) == (line is not :blank and Replies.send.calls.size == 0)
  claim before Replies.finish(answered, _) { Replies.begin(answered) returned true }
  claim if result is some(job) { Replies.begin(job.id) returned true }

  // **Uploads.** A command is started once if its id was free, and otherwise not at all.
  claim commands.start.calls.size == Int(line is :request(_, _) and (Replies.begin returned true))
  claim before commands.start(id, command) { identical(line, :request(id, command)) }

  // **Bad lines.** The one error for a line that's skipped has its number.
  claim if line is :not_a_request(why) { Replies.send(error_line(none, why, number)) called }

  match line {
    :request(id, command) => if admit(id) { return start_request(id, command) }
    :refused(id, why) => if admit(id) { answer(id, error_line(id, why)) }
    :not_a_request(why) => Replies.send(error_line(none, why, skipped_line: number))
    :blank => {}
  }

  none
}

// Refuses a request whose id is in use, whatever else is wrong with it. The viewer would take any
// other error for the final reply of the request that has the id.
fn admit(id: Int) -> Bool {
  if Replies.begin(id) { return true }
  Replies.send(error_line(id, Refusal(:duplicate_id, "an unanswered request has this id")))
  false
}

// Either answers the request, or returns the job that will.
fn start_request(id: Int, command: Command) -> Job? {
  // A command that was carried out isn't answered with an error, and one that was refused is.
  claim (error_line called) != (commands.start returned _)

  outcome = commands.start(id, command) catch why { :reply(error_line(id, why)) }
  match take outcome {
    :later(work) => Job { id, work }
    :reply(line) => {
      answer(id, line)
      none
    }
  }
}

// Sends what's in the outbox, and goes on doing so until fewer than `count` requests are
// unanswered.
fn send_until_fewer_pending(edit connection: listener.Connection, edit reader: Reader, count: Int) {
  loop {
    // Count first, so that a request that ends during the write isn't taken as already answered.
    is_last_round = Replies.pending_count() < count

    if Replies.has_text() { send(edit connection, edit reader, Replies.take_text()) }
    if is_last_round { return }

    _ = connection.wait_for(
      Replies.signals().line_added,
      forever,
      () => Replies.has_text() or Replies.pending_count() < count,
    )
  }
}

// The viewer may be in the middle of an upload, and not read until it has written all of it. The
// listener's `send_while_reading` would stop reading partway through a line that's too long.
fn send(edit connection: listener.Connection, edit reader: Reader, bytes: [u8]) {
  var write = Write(connection.socket, bytes), can_read = true
  while not write.try_to_finish() {
    if write.wait(wants_input: can_read) { can_read = reader.read_ahead(edit connection) }
  }
}

// The listener calls this whenever a connection ends, unless handle_connection returned normally.
pub fn send_goodbye(socket: net.Conn, reason: listener.EndReason) {
  why = match reason {
    :full => Refusal(:over_limit, "the server is full")
    :too_long => lines.too_long()
    :draining | :idle | :stopped(_) | :closed | :aborted => return
  }

  _ = Net.write(socket, error_line(none, why))
}
