// A connection's unanswered requests, and the lines that it has yet to send. Any of its tasks can
// add a line, and only the one that reads requests writes to the socket.
must not panic

import tasks

pub type Outbox {
  pending: Set<Int>,   // the ids of the requests that are still owed a final reply
  canceled: Set<Int>,  // those of them that the viewer no longer wants
  unsent: Set<Int>,    // the streams that have items in `text`
  text: Text,
  signals: Signals,
}
  // A cancel can't reach a later request that has the same id.
  claim every id in @canceled { @pending.has(id) }

  // **Replies.** A request is owed its reply until `finish`, and a line waits until it's taken.
  claim every method except [begin, finish] { identical(@pending, old @pending) }
  claim every method except [take_text] { @text.starts_with(old @text) }

pub data Signals {
  line_added: tasks.Notify,
  text_taken: tasks.Notify,
  request_canceled: tasks.Notify,
}

pub shared port Replies = Outbox {
  signals,
  begin,
  finish,
  send,
  send_items,
  has_unsent_items,
  cancel,
  is_canceled,
  pending_count,
  has_text,
  owes_nothing,
  take_text,
}

pub fn Outbox.new() -> Outbox {
  signals = Signals {
    line_added: tasks.Notify.new(),
    text_taken: tasks.Notify.new(),
    request_canceled: tasks.Notify.new(),
  }

  Outbox { pending: Set(), canceled: Set(), unsent: Set(), text: "", signals }
}

pub fn Outbox.signals(self) -> Signals { @signals }

// Returns false if a request with this id is still unanswered.
pub fn Outbox.begin(edit self, id: Int) -> Bool {
  claim result == not (old @pending).has(id) and @text == old @text
  claim every other: Int {
    @pending.has(other) == (other == id or (old @pending).has(other))
  }

  @pending.add(id)
}

// Sends a request's final reply, which frees its id. Returns false, and sends nothing, if the
// request isn't owed one.
pub fn Outbox.finish(edit self, id: Int, line: Str) -> Bool {
  claim result == (old @pending).has(id)
  claim @text == if result { old @text + line } else { old @text }
  claim every other: Int {
    @pending.has(other) == (other != id and (old @pending).has(other))
  }

  if not @pending.has(id) { return false }
  @pending.swap_remove(id)
  @canceled.swap_remove(id)
  @add_text(line)
  true
}

// Sends an error that ends no request.
pub fn Outbox.send(edit self, line: Str) {
  claim @text == old @text + line

  @add_text(line)
}

fn Outbox.add_text(edit self, lines: Str) {
  @text.add(lines)
  @signals.line_added.wake_all()
}

// Returns false, and sends nothing, if the stream has been canceled or has had its final reply.
pub fn Outbox.send_items(edit self, id: Int, lines: Str) -> Bool {
  claim result == (@pending.has(id) and not @canceled.has(id))
  claim @text == if result { old @text + lines } else { old @text }

  if @canceled.has(id) or not @pending.has(id) { return false }
  @unsent.add(id)
  @add_text(lines)
  true
}

pub fn Outbox.has_unsent_items(self, id: Int) -> Bool { @unsent.has(id) }

// Does nothing if the request has been answered, since its reply and the cancel may have crossed.
pub fn Outbox.cancel(edit self, id: Int) {
  claim every other: Int {
    @canceled.has(other) == ((old @canceled).has(other) or (other == id and @pending.has(id)))
  }

  if @pending.has(id) {
    @canceled.add(id)
    @signals.request_canceled.wake_all()
  }
}

pub fn Outbox.is_canceled(self, id: Int) -> Bool { @canceled.has(id) }

pub fn Outbox.pending_count(self) -> Size { @pending.size }

pub fn Outbox.has_text(self) -> Bool { not @text.is_empty() }

pub fn Outbox.owes_nothing(self) -> Bool { @pending.is_empty() and @text.is_empty() }

pub fn Outbox.take_text(edit self) -> Text {
  claim result == old @text and @text.is_empty()

  @unsent.clear()
  @signals.text_taken.wake_all()
  replace(edit @text, "")
}
