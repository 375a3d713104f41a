// time-went --port PORT
//
// A profile server. README.md describes its protocol.

import cli
import net
import tasks
import server/listener
import ./jobs
import ./outbox
import ./runs { Runs }
import ./talk
import ./tree_ids { IdCounter, TreeIds }

// Only these two answer a request, and each claims that it does so once.
claim never uses outbox.Replies.finish except [talk.respond_to, jobs.run]
claim never uses outbox.Replies.send_items except [jobs.run]

// The runs change only in answer to a request.
claim never uses runs.State.add except [talk.respond_to]
claim never uses runs.State.delete except [talk.respond_to]

data Options is cli.Cli {
  port: net.Port,  // where viewers connect, on this machine
}

// The exit code is 2 for a bad option, and 1 for any other failure.
fn main() {
  Options { port } = cli.read<Options>("time-went")
  with Runs = runs.new(), TreeIds = IdCounter() {
    has_listened = listener.serve(
      "127.0.0.1",
      port,
      talk.options,
      number => Console.line("listening on 127.0.0.1:{number}"),
      connection => talk.handle_connection(edit connection),
      talk.send_goodbye,
    )
    if not has_listened { tasks.quit(1) }
  }
}
