// The runs that have been uploaded, which all connections share. A run is a list of batches that
// never change, so a snapshot of it only has to copy pointers.
import json { Json }
import shared_state { Queue, SharedState, Table, Visitor }
import ./batches { Batch, max_samples, too_many_samples }
import ./refusal { Refusal }

const max_runs = 1000
const max_stacks = 1_000_000   // in one run
const max_frames = 10_000_000  // in all of a run's stacks

pub type RunName = Text where 1 <= it.size <= 256
pub type UploadKey = Text where 1 <= it.size <= 256

pub data Summary is Json { run: Text, samples: Int = 0, stacks: Int = 0, frames: Int = 0 }

type Run {
  summary: Summary,
  batches: Queue<Frozen<Batch>> = Queue(),
  keys: Table<Text, ()> = Table(),  // of the uploads that it has counted
}

pub type State { runs: Table<Text, Run> = Table() }

pub shared port Runs = SharedState<State>

fn Run.visit_tables(edit self, edit visitor: Visitor) {
  @batches.visit(edit visitor)
  @keys.visit(edit visitor)
}

fn State.visit_tables(edit self, edit visitor: Visitor) {
  @runs.visit_with_rows(edit visitor, Run.visit_tables)
}

pub fn new() -> SharedState<State> { shared_state.new(State {}, State.visit_tables) }

spec fn Summary.has_room_for(self, batch: Batch) -> Bool {
  @samples + batch.total <= max_samples
    and @stacks + batch.samples.size <= max_stacks
    and @frames + batch.samples.sum(sample => sample.frames.size) <= max_frames
}

spec fn Summary.is_after_adding(self, before: Summary, batch: Batch) -> Bool {
  @run == before.run
    and @samples == before.samples + batch.total
    and @stacks == before.stacks + batch.samples.size
    and @frames == before.frames + batch.samples.sum(sample => sample.frames.size)
}

// Fails if the run has no room for the batch.
fn Summary.after_adding(self, batch: Batch) -> Summary {
  claim succeeds == @has_room_for(batch)
  claim if succeeds { result.is_after_adding(self, batch) }

  samples = @samples + batch.total
  stacks = @stacks + batch.samples.size
  frames = @frames + batch.frame_count()
  if samples > max_samples { fail too_many_samples() }
  if stacks > max_stacks { fail Refusal(:over_limit, "a run holds {max_stacks} stacks") }
  if frames > max_frames { fail Refusal(:over_limit, "a run holds {max_frames} frames") }

  Summary { run: @run, samples, stacks, frames }
}

// std doesn't claim that a push makes a Queue longer, so this says where the batch is found.
spec fn Run.is_after_adding(self, before: Run?, batch: Frozen<Batch>) -> Bool {
  count = before?.batches.size() else 0
  @batches.size() <= count + 1
    and identical(@batches.get(count), some(batch))
    and every at in 0..count { identical(@batches.get(at), before?.batches.get(at)) }
}

spec fn State.has_counted(self, name: Str, key: Str?) -> Bool {
  key is some(given) and @runs.get(name) is some(run) and run.keys.has(given)
}

// Fails if the run has counted an upload with this key.
pub fn State.check_key(self, name: Str, key: Str?) {
  claim if @has_counted(name, key) { fails Refusal { code: :duplicate_key, .. } } else { succeeds }

  if key is some(given) and @runs.get(name) is some(run) and run.keys.has(given) {
    fail Refusal(:duplicate_key, "the run has counted an upload with this key")
  }
}

// Adds a batch to a run, which is created if it's new.
pub fn State.add(edit self, name: Str, batch: Frozen<Batch>, key: Str? = none) -> Summary {
  // **Uploads.** The run gets the whole batch once, after those that it had, or nothing changes.
  claim if fails { identical(self, old self) }
  claim if succeeds {
    @runs.get(name) is some(run)
      and run.is_after_adding((old self).runs.get(name), batch)
      and run.summary == result
  }

  claim every other: Text {
    other == name or identical(@runs.get(other), (old self).runs.get(other))
  }

  // **Keys.** A run counts no key twice. It remembers each key that it has counted, and no other.
  claim if (old self).has_counted(name, key) { fails Refusal { code: :duplicate_key, .. } }
  claim if succeeds {
    every other: Text {
      @has_counted(name, other) == (key == other or (old self).has_counted(name, other))
    }
  }

  // It's refused only for its key, or at a limit.
  spec before = (old self).runs.get(name)?.summary else Summary { run: name }
  claim succeeds
    == (not (old self).has_counted(name, key)
      and ((old self).runs.has(name) or (old self).runs.size() < max_runs)
      and before.has_room_for(batch.value))
  claim if succeeds { result.is_after_adding(before, batch.value) }

  @check_key(name, key)
  if @runs.size() >= max_runs and not @runs.has(name) {
    fail Refusal(:over_limit, "the server holds {max_runs} runs")
  }

  summary = (@runs.get(name)?.summary else Summary { run: name }).after_adding(batch.value)
  edit run = @runs.get_or_insert(name, Run { summary })
  run.summary = summary
  run.batches.push_back(batch)
  if key is some(given) { run.keys.put(given, ()) }
  summary
}

pub fn State.delete(edit self, name: Str) {
  claim succeeds == (old self).runs.has(name) and not @runs.has(name)
  claim every other: Text {
    other == name or identical(@runs.get(other), (old self).runs.get(other))
  }

  if not @runs.has(name) { fail unknown_run(name) }
  @runs.remove(name)
}

// Returns the run's batches so far. Later uploads and deletions don't affect them.
pub fn State.snapshot(self, name: Str) -> List<Frozen<Batch>> {
  claim succeeds == @runs.has(name)
  claim if succeeds and @runs.get(name) is some(run) {
    result.size == run.batches.size()
      and every at, batch in result { identical(run.batches.get(at), some(batch)) }
  }

  run = @runs.get(name) else fail unknown_run(name)
  var batches = List<Frozen<Batch>>()
  run.batches.each(batch => batches.push(batch))
  batches
}

pub fn State.summaries(self) -> List<Summary> {
  @runs.keys().sorted().map(name => @runs.at(name).summary)
}

fn unknown_run(name: Str) -> Refusal { Refusal(:unknown_run, "there's no run named {name}") }
