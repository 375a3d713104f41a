// The samples of each function, wherever it was called from.
import ./profiles { Profile }
import ./rankings { precedes, rank }
import ./stacks { Counts, FunctionId, samples_where, Side }

// Each list has an item for each of a profile's names, in the same order. `own` counts the samples
// that ended in the function, and `total` those that had it on the stack.
pub data FunctionCounts { own: List<Counts>, total: List<Counts> }

// All of a profile's functions. `ranked` is the order that its pages list them in.
pub type FunctionList {
  pub readonly profile: Frozen<Profile>,
  pub readonly counts: FunctionCounts,
  pub readonly ranked: List<FunctionId>,
}

pub fn FunctionList.new(profile: Frozen<Profile>) -> FunctionList {
  claim identical(result.profile, profile) and result.counts == count_functions(profile.value)
  claim is_permutation(result.ranked, List.filled_by(profile.names.size, id => FunctionId(id)))
  claim every j, later in result.ranked {
    every earlier in result.ranked[..j] {
      precedes(
        result.counts.total[earlier],
        earlier,
        result.counts.total[later],
        later,
        profile.total,
      )
    }
  }

  counts = count_functions(profile.value)
  var ranked = List.filled_by(profile.names.size, id => FunctionId(id))
  ranked.sort_by(id => rank(counts.total[id], profile.value))
  FunctionList { profile, counts, ranked }
}

pub fn count_functions(profile: Profile) -> FunctionCounts {
  claim result.total.size == profile.names.size and result.own.size == profile.names.size

  // **Recursion.** A function's total has each sample that it was in, once.
  claim every function: FunctionId {
    if function < profile.names.size {
      result.total[function].is_total_where(profile.stacks.value, frames => frames.has(function))
    }
  }

  // Its own samples are those that ended in it.
  claim every function: FunctionId {
    if function < profile.names.size {
      result.own[function].is_total_where(profile.stacks.value, frames => frames.last() == function)
    }
  }

  var total = List.filled(profile.names.size, Counts {})
  var own = List.filled(profile.names.size, Counts {})
  for done, stack in profile.stacks.value {
    // Both counts are right for the stacks so far.
    invariant every function: FunctionId {
      every side: Side {
        counted(total, side, function)
          == samples_where(profile.stacks[..done], side, frames => frames.has(function))
      }
    }

    invariant every function: FunctionId {
      every side: Side {
        counted(own, side, function)
          == samples_where(profile.stacks[..done], side, frames => frames.last() == function)
      }
    }

    add_once(edit total, stack.frames, stack.counts)
    if stack.frames.last() is some(id) { own[id] = own[id].plus(stack.counts) }
  }

  FunctionCounts { own, total }
}

// A function's samples, in a list that has those of each function.
pub spec fn counted(samples_with: [Counts], side: Side, function: FunctionId) -> Int {
  if function < samples_with.size { samples_with[function].on(side) } else { 0 }
}

// Adds a stack's counts to each of its functions. A recursive one is in several frames, but gets
// them only once.
pub fn add_once(edit samples_with: [Counts], frames: [FunctionId], counts: Counts) {
  claim every function: FunctionId {
    every side: Side {
      counted(samples_with, side, function)
        == counted(old samples_with, side, function)
          + if frames.has(function) { counts.on(side) } else { 0 }
    }
  }

  distinct = Set.of(frames)
  for id in distinct {
    invariant every function: FunctionId {
      every side: Side {
        counted(samples_with, side, function)
          == counted(old samples_with, side, function)
            + if distinct.has(function) and not _rest.has(function) { counts.on(side) } else { 0 }
      }
    }

    samples_with[id] = samples_with[id].plus(counts)
  }
}
