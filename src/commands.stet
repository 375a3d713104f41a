// Carries out each command.
import json { Json }
import shared_state
import server/config
import ./batches { Batch }
import ./protocol { Command, Done, ok_line, Upload }
import ./refusal { Refusal }
import ./runs { Runs, Summary }

data RunList is Json { runs: List<Summary> }

// Returns the reply.
pub fn run(id: Int, command: Command) -> Text {
  match command {
    :upload(request) => ok_line(id, upload(request))
    :runs => ok_line(id, RunList { runs: shared_state.read(Runs, state => state.summaries()) })
    :delete(request) => {
      shared_state.change(Runs, (state, _) => state.delete(request.run))
      ok_line(id, Done {})
    }
  }
}

fn upload(request: Upload) -> Summary {
  check_memory()
  batch = Frozen.of(Batch(request.samples))
  shared_state.change(Runs, (state, _) => state.add(request.run, batch))
}

fn check_memory() {
  if not config.has_memory_for_growth() {
    fail Refusal(:over_limit, "the server is short of memory")
  }
}
