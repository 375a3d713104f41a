// Handles one connection: it reads each line, parses it, and sends the reply.
import net
import server/listener
import ./commands
import ./handles { OpenTrees, Trees }
import ./protocol { error_line }
import ./refusal { Refusal }

const max_line_size = 4 << 20

pub const options: listener.Options = listener.Options {
  shutdown_timeout: 4s,
  request_read_timeout: 60s,
  files_per_connection: 0,
  memory_per_connection: max_line_size,
}

pub fn handle_connection(edit connection: listener.Connection) {
  with Trees = OpenTrees() { answer_requests(edit connection) }
}

fn answer_requests(edit connection: listener.Connection) {
  loop {
    connection.mark_idle()  // A shutdown doesn't wait for a connection that is between requests.
    reply = match protocol.parse(connection.read_line(max_line_size)) {
      :request(id, command) => commands.run(id, command) catch why { error_line(id, why) }
      :bad_request(id, why) => error_line(id, why)

      // The client may be speaking some other protocol, so its later lines mustn't run.
      :not_a_request(why) => return connection.send(error_line(none, why))
    }

    connection.send(reply)
  }
}

// The listener calls this whenever a connection ends, unless handle_connection returned normally.
pub fn send_goodbye(socket: net.Conn, reason: listener.EndReason) {
  message: Text = match reason {
    :full => "the server is full"
    :too_long => "a line holds {max_line_size} bytes"
    :draining | :idle | :stopped(_) | :closed | :aborted => return
  }

  _ = Net.write(socket, error_line(none, Refusal(:over_limit, message)))
}
