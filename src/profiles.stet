// A profile is a snapshot of a run, and perhaps of a baseline, as one list of distinct stacks.
import ./batches { Batch }
import ./stacks { Counts, FunctionId, is_ordered, Stack, Tally, total_of }

// The functions to leave out. Their own samples go to the nearest caller that's left in.
pub data Hidden { names: List<Text> = [], prefixes: List<Text> = [] }

pub type Profile {
  // These are sorted, so that no answer depends on the order of the uploads.
  pub readonly names: List<Text>,
  pub readonly stacks: Frozen<List<Stack>>,
  pub readonly total: Counts,
}
  claim @total.is_total_of(@stacks.value)
  claim is_ordered(@stacks.value)

  // A name has one id, and what's in order of id is in order of name.
  claim is_ascending(@names)

pub spec fn is_ascending(names: [Text]) -> Bool {
  every j in 0..names.size {
    every i in 0..j { names[i] < names[j] }
  }
}

// `baseline` is empty if the run isn't compared with another.
pub fn Profile.new(
  run: [Frozen<Batch>],
  baseline: [Frozen<Batch>],
  hidden: Hidden = Hidden {},
) -> Profile {
  // **Hiding.** Whatever is hidden, the profile has every sample of both runs.
  claim result.total.run == run.sum(batch => batch.total)
  claim result.total.baseline == baseline.sum(batch => batch.total)

  names = visible_names(run + baseline, hidden)
  var ids = Map<Text, FunctionId>()
  for at, name in names { ids[name] = FunctionId(at) }

  var tally = Tally()
  for batch in run { add_batch(edit tally, batch.value, ids, :run) }
  for batch in baseline { add_batch(edit tally, batch.value, ids, :baseline) }

  stacks = tally.sorted_stacks()
  Profile { names, total: total_of(stacks), stacks: Frozen.of(stacks) }
}

pub fn Profile.has_baseline(self) -> Bool { @total.baseline > 0 }

pub fn Profile.find_function(self, wanted: Str) -> FunctionId? {
  claim (result is not none) == @names.has(wanted)
  claim if result is some(id) { @names.get(id) == wanted }

  at = @names.partition_point(name => name < wanted)
  if @names.get(at) == wanted { FunctionId(at) } else { none }
}

fn visible_names(batches: [Frozen<Batch>], hidden: Hidden) -> List<Text> {
  claim is_ascending(result)

  var names = Set<Text>()
  for batch in batches { names.extend(batch.names) }
  for name in hidden.names { names.swap_remove(name) }
  names.retain(name => not hidden.prefixes.any(prefix => name.starts_with(prefix)))

  names.keys().sorted()
}

type Side = run | baseline

// Leaves out the frames whose functions aren't in `ids`. A stack that has none left still counts.
fn add_batch(edit tally: Tally, batch: Batch, ids: Map<Text, FunctionId>, side: Side) {
  claim tally.run_samples()
    == (old tally).run_samples() + if side is :run { batch.total } else { 0 }
  claim tally.baseline_samples()
    == (old tally).baseline_samples() + if side is :baseline { batch.total } else { 0 }

  batch_ids: List<FunctionId?> = batch.names.map(name => ids.get(name))
  for at, sample in batch.samples {
    invariant tally.run_samples()
      == (old tally).run_samples()
        + if side is :run { batch.samples[..at].sum(done => done.count) } else { 0 }
    invariant tally.baseline_samples()
      == (old tally).baseline_samples()
        + if side is :baseline { batch.samples[..at].sum(done => done.count) } else { 0 }

    counts = match side {
      :run => Counts { run: sample.count }
      :baseline => Counts { baseline: sample.count }
    }

    tally.add(sample.frames.filter_map(frame => batch_ids[frame]), counts)
  }
}
