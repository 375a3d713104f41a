// A profile is a snapshot of a run, and perhaps of a baseline, as one list of distinct stacks.
import ./batches { Batch }
import ./stacks { Counts, FunctionId, Stack, Tally, total_of }

pub type Profile {
  // These are sorted, so that no answer depends on the order of the uploads.
  pub readonly names: List<Text>,
  pub readonly stacks: Frozen<List<Stack>>,
  pub readonly total: Counts,
}

// `baseline` is empty if the run isn't compared with another.
pub fn Profile.new(run: [Frozen<Batch>], baseline: [Frozen<Batch>]) -> Profile {
  names = sorted_names(run + baseline)
  var tally = Tally()
  for batch in run { add_batch(edit tally, batch.value, names, :run) }
  for batch in baseline { add_batch(edit tally, batch.value, names, :baseline) }

  stacks = tally.sorted_stacks()
  Profile { names, total: total_of(stacks), stacks: Frozen.of(stacks) }
}

pub fn Profile.has_baseline(self) -> Bool { @total.baseline > 0 }

fn sorted_names(batches: [Frozen<Batch>]) -> List<Text> {
  var names = Set<Text>()
  for batch in batches { names.extend(batch.names) }

  names.keys().sorted()
}

fn find_name(names: [Text], wanted: Str) -> FunctionId? {
  at = names.partition_point(name => name < wanted)
  if names.get(at) == wanted { FunctionId(at) } else { none }
}

type Side = run | baseline

fn add_batch(edit tally: Tally, batch: Batch, names: [Text], side: Side) {
  ids = batch.names.map(name => find_name(names, name) else panic("every name is listed"))
  for sample in batch.samples {
    counts = match side {
      :run => Counts { run: sample.count }
      :baseline => Counts { baseline: sample.count }
    }

    tally.add(sample.frames.map(frame => ids[frame]), counts)
  }
}
