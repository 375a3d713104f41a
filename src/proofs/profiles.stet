// Why a batch's names can be looked up once, and not for each frame, and why the samples of
// each stack settle every other count.
part of profiles

proof fn frames_have_ids(
  frames: [u32],
  batch_names: [Text],
  batch_ids: [FunctionId?],
  renames: [Rename],
  names: [Text],
) {
  require batch_ids.size == batch_names.size
  require every at, name in batch_names { batch_ids[at] == id_of(renamed(name, renames), names) }
  require every frame in frames { frame < batch_names.size }
  claim frames.filter_map(frame => batch_ids[frame])
    == ids_of(frames.map(frame => batch_names.get(frame) else ""), renames, names)

  if not frames.is_empty() {
    frames_have_ids(frames[..frames.size - 1], batch_names, batch_ids, renames, names)
  }
}

proof fn renaming_once_is_enough(batches: [Frozen<Batch>], distinct: [Text], renames: [Rename]) {
  require every name: Text {
    distinct.has(name) == batches.any(batch => batch.names.has(name))
  }

  claim every name: Text {
    distinct.any(uploaded => renamed(uploaded, renames) == name)
      == is_in_use(name, batches, renames)
  }

  prove every batch in batches {
    every name in batch.names { distinct.has(name) }
  }
}

spec data Upload { stack: List<Text>, count: Int }

spec fn flattened(run: [Frozen<Batch>]) -> [Upload] {
  claim every upload in result { upload.stack.size <= 1 << 48 }

  run.flat_map(batch => batch.samples.map(sample => Upload {
    stack: batch.stack_of(sample),
    count: sample.count,
  }))
}

proof fn flattening_keeps_counts(run: [Frozen<Batch>], test: fn([Text]) -> Bool) {
  claim uploaded_where(run, test)
    == flattened(run).sum(upload => if test(upload.stack) { upload.count } else { 0 })
}

proof fn totals_count_samples(run: [Frozen<Batch>]) {
  claim uploaded_where(run, _ => true) == run.sum(batch => batch.total)
  claim (uploaded_where(run, _ => true) > 0) == run.any(batch => not batch.samples.is_empty())
}

// If each stack has the right uploads, so do the stacks that pass any test.
pub proof fn stacks_count_uploads(
  stacks: [Stack],
  names: [Text],
  run: [Frozen<Batch>],
  renames: [Rename],
  side: Side,
  test: fn([FunctionId]) -> Bool,
) {
  require every path: List<FunctionId> {
    samples_at(stacks, side, path)
      == uploaded_where(run, stack => ids_of(stack, renames, names) == path)
  }

  claim samples_where(stacks, side, test)
    == uploaded_where(run, stack => test(ids_of(stack, renames, names)))

  prove every path: List<FunctionId> {
    samples_at(stacks, side, path) == weight_where(
      flattened(run),
      upload => ids_of(upload.stack, renames, names),
      upload => upload.count,
      other => other == path,
    )
  } by {
    flattening_keeps_counts(run, stack => ids_of(stack, renames, names) == path)
  }

  weights_agree(
    stacks,
    stack => stack.frames,
    stack => stack.counts.on(side),
    flattened(run),
    upload => ids_of(upload.stack, renames, names),
    upload => upload.count,
    test,
  )
  flattening_keeps_counts(run, stack => test(ids_of(stack, renames, names)))
}

pub proof fn id_stands_for_name(
  run: [Frozen<Batch>],
  renames: [Rename],
  profile: Profile,
  id: FunctionId,
  name: Str,
) {
  require profile.names.get(id) == name
  claim uploaded_where(run, stack => ids_of(stack, renames, profile.names).has(id))
    == uploaded_where(run, stack => shows(stack, renames, name))

  flattening_keeps_counts(run, stack => ids_of(stack, renames, profile.names).has(id))
  flattening_keeps_counts(run, stack => shows(stack, renames, name))
  prove every upload in flattened(run) {
    ids_of(upload.stack, renames, profile.names).has(id) == shows(upload.stack, renames, name)
  }
}
