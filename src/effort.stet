// Runs work that may be slow or large, so that it holds up no other request, and so that running
// out of memory costs the viewer one request and not her connection with all of its handles.
import cores
import tasks
import server/config
import ./refusal { canceled, Refusal }

// Runs `f` on a helper thread.
pub fn compute<R: Copy + Owned>(f: pure fn() -> R fails Refusal) -> R fails Refusal {
  cores.compute(f) else fail canceled()
}

// If `f` panics or reaches a limit, this fails and the connection goes on. Running out of memory
// anywhere else in a connection's own task ends the connection, so build anything large in here.
pub fn contained<R: Copy + Owned>(f: concurrent fn() -> R fails Refusal) -> R fails Refusal {
  tasks.isolated(f) catch tasks.StopReport(report) {
    fail match report.reason {
      :memory => short_of_memory()
      :cpu => Refusal(:over_limit, "the request took too long")
      :canceled | :shutdown => canceled()
      :panic => Refusal(:failed, "the server has a bug, and has logged it")
    }
  }
}

// Call this before keeping anything that outlasts its request.
pub fn check_memory() {
  if not config.has_memory_for_growth() { fail short_of_memory() }
}

pub fn short_of_memory() -> Refusal { Refusal(:over_limit, "the server is short of memory") }
