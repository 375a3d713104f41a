// The runs that have been uploaded, which all connections share. A run is a list of batches that
// never change, so a snapshot of it only has to copy pointers.
import json { Json }
import shared_state { Queue, SharedState, Table, Visitor }
import ./batches { Batch, max_samples }
import ./refusal { Refusal }

const max_runs = 1000
const max_stacks = 1_000_000   // in one run
const max_frames = 10_000_000  // in all of a run's stacks

pub type RunName = Text where 1 <= it.size <= 256

pub data Summary is Json { run: Text, samples: Int = 0, stacks: Int = 0, frames: Int = 0 }

type Run { summary: Summary, batches: Queue<Frozen<Batch>> = Queue() }

pub type State { runs: Table<Text, Run> = Table() }

pub shared port Runs = SharedState<State>

fn Run.visit_tables(edit self, edit visitor: Visitor) { @batches.visit(edit visitor) }

fn State.visit_tables(edit self, edit visitor: Visitor) {
  @runs.visit_with_rows(edit visitor, Run.visit_tables)
}

pub fn new() -> SharedState<State> { shared_state.new(State {}, State.visit_tables) }

// Fails if the run has no room for the batch.
fn Summary.after_adding(self, batch: Batch) -> Summary {
  samples = @samples + batch.total
  stacks = @stacks + batch.samples.size
  frames = @frames + batch.frame_count()
  if samples > max_samples {
    fail Refusal(:over_limit, "a run holds {max_samples} samples")
  }

  if stacks > max_stacks { fail Refusal(:over_limit, "a run holds {max_stacks} stacks") }
  if frames > max_frames { fail Refusal(:over_limit, "a run holds {max_frames} frames") }

  Summary { run: @run, samples, stacks, frames }
}

// Adds a batch to a run, which is created if it's new. If this fails, discard the draft.
pub fn State.add(edit self, name: Str, batch: Frozen<Batch>) -> Summary {
  if @runs.size() >= max_runs and not @runs.has(name) {
    fail Refusal(:over_limit, "the server holds {max_runs} runs")
  }

  edit run = @runs.get_or_insert(name, Run { summary: Summary { run: name } })
  run.summary = run.summary.after_adding(batch.value)
  run.batches.push_back(batch)
  run.summary
}

pub fn State.delete(edit self, name: Str) {
  if not @runs.has(name) { fail unknown_run(name) }
  @runs.remove(name)
}

// Returns the run's batches so far. Later uploads and deletions don't affect them.
pub fn State.snapshot(self, name: Str) -> List<Frozen<Batch>> {
  run = @runs.get(name) else fail unknown_run(name)
  var batches = List<Frozen<Batch>>()
  run.batches.each(batch => batches.push(batch))
  batches
}

pub fn State.summaries(self) -> List<Summary> {
  @runs.keys().sorted().map(name => @runs.at(name).summary)
}

fn unknown_run(name: Str) -> Refusal { Refusal(:unknown_run, "there's no run named {name}") }
