// Why a batch's names can be looked up once, and not for each frame.
part of profiles

proof fn frames_have_ids(
  frames: [u32],
  batch_names: [Text],
  batch_ids: [FunctionId?],
  renames: [Rename],
  names: [Text],
) {
  require batch_ids.size == batch_names.size
  require every at, name in batch_names { batch_ids[at] == id_of(renamed(name, renames), names) }
  require every frame in frames { frame < batch_names.size }
  claim frames.filter_map(frame => batch_ids[frame])
    == ids_of(frames.map(frame => batch_names.get(frame) else ""), renames, names)

  if not frames.is_empty() {
    frames_have_ids(frames[..frames.size - 1], batch_names, batch_ids, renames, names)
  }
}

proof fn renaming_once_is_enough(batches: [Frozen<Batch>], distinct: [Text], renames: [Rename]) {
  require every name: Text {
    distinct.has(name) == batches.any(batch => batch.names.has(name))
  }

  claim every name: Text {
    distinct.any(uploaded => renamed(uploaded, renames) == name)
      == is_in_use(name, batches, renames)
  }

  prove every batch in batches {
    every name in batch.names { distinct.has(name) }
  }
}
