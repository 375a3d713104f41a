// A profile is a snapshot of a run, and perhaps of a baseline, as one list of distinct stacks.
part proofs/profiles

import ./batches { Batch, uploaded_where }
import ./renames { pairs_apply, Rename, renamed, Renames, shows }
import ./stacks {
  Counts, FunctionId, is_ordered, samples_at, samples_where, Side, Stack, Tally, total_of,
  weight_where, weights_agree,
}

// The functions to leave out, by their new names. Their own samples go to the nearest caller that's
// left in.
pub data Hidden { names: List<Text> = [], prefixes: List<Text> = [] }

pub spec fn Hidden.hides(self, name: Str) -> Bool {
  @names.has(name) or @prefixes.any(prefix => name.starts_with(prefix))
}

pub type Profile {
  // These are sorted, so that no answer depends on the order of the uploads.
  pub readonly names: List<Text>,
  pub readonly stacks: Frozen<List<Stack>>,
  pub readonly total: Counts,
}
  claim @total.is_total_of(@stacks.value)
  claim is_ordered(@stacks.value)

  // A name has one id, and what's in order of id is in order of name.
  claim is_ascending(@names)

pub spec fn is_ascending(names: [Text]) -> Bool {
  every j in 0..names.size {
    every i in 0..j { names[i] < names[j] }
  }
}

pub spec fn id_of(name: Str, names: [Text]) -> FunctionId? {
  FunctionId.of(try names.find_where(other => other == name))
}

// An uploaded stack's frames, without those whose new names aren't among `names`.
pub spec fn ids_of(stack: [Text], renames: [Rename], names: [Text]) -> [FunctionId] {
  stack.filter_map(name => id_of(renamed(name, renames), names))
}

// Whether each stack has the samples of just those uploaded stacks that come to the same frames.
pub spec fn Profile.has_uploads(self, side: Side, run: [Frozen<Batch>], renames: [Rename]) -> Bool {
  every path: List<FunctionId> {
    samples_at(@stacks.value, side, path)
      == uploaded_where(run, stack => ids_of(stack, renames, @names) == path)
  }
}

// `baseline` is empty if the run isn't compared with another.
pub fn Profile.new(
  run: [Frozen<Batch>],
  baseline: [Frozen<Batch>],
  hidden: Hidden = Hidden {},
  renames: Renames = [],
) -> Profile {
  // **Hiding and renaming.** Whatever is hidden or renamed, the profile has every sample of both
  // runs.
  claim result.total.run == run.sum(batch => batch.total)
  claim result.total.baseline == baseline.sum(batch => batch.total)

  // So it knows whether it was given a baseline.
  claim result.has_baseline() == baseline.any(batch => not batch.samples.is_empty())

  // Each sample keeps its stack under the new names, apart from the functions that are hidden.
  claim are_visible(result.names, run + baseline, hidden, renames)
  claim result.has_uploads(:run, run, renames) and result.has_uploads(:baseline, baseline, renames)

  names = visible_names(run + baseline, hidden, renames)
  ids = Ids(names, renames)
  var tally = Tally()
  add_run(edit tally, run, ids, :run)
  add_run(edit tally, baseline, ids, :baseline)

  stacks = tally.sorted_stacks()
  proof stacks_count_uploads(stacks, names, run, renames, :run, _ => true)
  proof stacks_count_uploads(stacks, names, baseline, renames, :baseline, _ => true)
  proof totals_count_samples(run)
  proof totals_count_samples(baseline)
  Profile { names, total: total_of(stacks), stacks: Frozen.of(stacks) }
}

// A baseline's total is never zero. A run begins with an upload, which has at least one sample, and
// a profile keeps every sample, whatever it hides.
pub fn Profile.has_baseline(self) -> Bool { @total.baseline > 0 }

pub fn Profile.find_function(self, wanted: Str) -> FunctionId? {
  claim (result is not none) == @names.has(wanted)
  claim if result is some(id) { @names.get(id) == wanted }

  at = @names.partition_point(name => name < wanted)
  if @names.get(at) == wanted { FunctionId(at) } else { none }
}

pub spec fn are_visible(
  names: [Text],
  batches: [Frozen<Batch>],
  hidden: Hidden,
  renames: [Rename],
) -> Bool {
  every name: Text {
    names.has(name) == (is_in_use(name, batches, renames) and not hidden.hides(name))
  }
}

// Whether it's the new name of some function that was uploaded.
pub spec fn is_in_use(name: Text, batches: [Frozen<Batch>], renames: [Rename]) -> Bool {
  batches.any(batch => batch.names.any(uploaded => renamed(uploaded, renames) == name))
}

fn visible_names(batches: [Frozen<Batch>], hidden: Hidden, renames: Renames) -> List<Text> {
  claim is_ascending(result) and are_visible(result, batches, hidden, renames)

  var names = Set<Text>()
  for at, batch in batches {
    invariant every name: Text {
      names.has(name) == batches[..at].any(done => done.names.has(name))
    }

    names.extend(batch.names)
  }

  spec uploaded = names
  rename_all(edit names, renames)
  proof renaming_once_is_enough(batches, uploaded.keys(), renames)

  spec all = names
  for at, name in hidden.names {
    invariant every other: Text {
      names.has(other) == (all.has(other) and not hidden.names[..at].has(other))
    }

    names.swap_remove(name)
  }

  names.retain(name => not hidden.prefixes.any(prefix => name.starts_with(prefix)))

  names.keys().sorted()
}

// All the old names go before any new one comes, since a name may be both.
fn rename_all(edit names: Set<Text>, renames: Renames) {
  claim every name: Text {
    names.has(name) == (old names).keys().any(uploaded => renamed(uploaded, renames) == name)
  }

  proof pairs_apply(renames)
  used = renames.filter(pair => names.has(pair.from))
  for at, pair in used {
    invariant every name: Text {
      names.has(name) == ((old names).has(name) and not used[..at].any(done => done.from == name))
    }

    names.swap_remove(pair.from)
  }

  spec kept = names
  for at, pair in used {
    invariant every name: Text {
      names.has(name) == (kept.has(name) or used[..at].any(done => done.to == name))
    }

    names.add(pair.to)
  }

  prove every uploaded in (old names).keys() { names.has(renamed(uploaded, renames)) }
  prove every pair in used {
    (old names).keys().any(uploaded => renamed(uploaded, renames) == pair.to)
  }

  prove every name in kept.keys() { (old names).has(name) and renamed(name, renames) == name }
}

// Finds the ids of many uploaded names, faster than a search of the lists would. A new name may be
// far longer than the uploaded one, so it's looked up once here, and not for each batch.
type Ids {
  by_name: Map<Text, FunctionId>,
  names: ProofOnly<List<Text>>,
  renames: ProofOnly<List<Rename>>,
}
  claim every name: Text { @by_name.get(name) == id_of(renamed(name, @renames), @names) }

fn Ids.new(names: [Text], renames: Renames) -> Ids {
  proved require is_ascending(names)
  claim result.names == names and result.renames == renames

  var by_name = Map<Text, FunctionId>()
  for at, name in names { by_name[name] = FunctionId(at) }

  prove every name: Text { by_name.get(name) == id_of(name, names) }
  proof pairs_apply(renames)
  new_ids: List<FunctionId?> = renames.map(pair => by_name.get(pair.to))
  for at, pair in renames {
    invariant every name: Text {
      by_name.get(name)
        == if renames[..at].any(done => done.from == name) {
          id_of(renamed(name, renames), names)
        } else {
          id_of(name, names)
        }
    }

    if new_ids[at] is some(id) { by_name[pair.from] = id } else { by_name.swap_remove(pair.from) }
  }

  Ids { by_name, names: proof_only(names), renames: proof_only(renames) }
}

fn add_run(edit tally: Tally, run: [Frozen<Batch>], ids: Ids, side: Side) {
  claim tally.has_gained(old tally, side, path => {
    uploaded_where(run, stack => ids_of(stack, ids.renames, ids.names) == path)
  })

  for batch in run { add_batch(edit tally, batch.value, ids, side) }
}

// Leaves out the frames whose functions aren't in `ids`. A stack that has none left still counts.
fn add_batch(edit tally: Tally, batch: Batch, ids: Ids, side: Side) {
  claim tally.has_gained(old tally, side, path => {
    batch.samples_where(stack => ids_of(stack, ids.renames, ids.names) == path)
  })

  batch_ids: List<FunctionId?> = batch.names.map(name => ids.by_name.get(name))
  for at, sample in batch.samples {
    invariant tally.has_gained(old tally, side, path => batch.samples[..at].sum(done => {
      if ids_of(batch.stack_of(done), ids.renames, ids.names) == path { done.count } else { 0 }
    }))

    counts = match side {
      :run => Counts { run: sample.count }
      :baseline => Counts { baseline: sample.count }
    }

    frames = sample.frames.filter_map(frame => batch_ids[frame])
    proof frames_have_ids(sample.frames, batch.names, batch_ids, ids.renames, ids.names)
    tally.add(frames, counts)
  }
}
