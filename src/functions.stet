// The samples of each function, wherever it was called from.
import ./profiles { Profile }
import ./rankings { precedes, rank }
import ./stacks { Counts, FunctionId, samples_where, Side }

// `own` counts the samples that ended in the function, and `total` those that had it on the stack.
pub data FunctionCounts { function: FunctionId, own: Counts, total: Counts }

// All of a profile's functions, in the order that its pages list them.
pub type FunctionList {
  pub readonly profile: Frozen<Profile>,
  pub readonly ranked: List<FunctionCounts>,
}

pub fn FunctionList.new(profile: Frozen<Profile>) -> FunctionList {
  claim identical(result.profile, profile)
  claim is_permutation(result.ranked, count_functions(profile.value))
  claim every j in 0..result.ranked.size {
    every i in 0..j {
      precedes(
        result.ranked[i].total,
        result.ranked[i].function,
        result.ranked[j].total,
        result.ranked[j].function,
        profile.total,
      )
    }
  }

  ranked = count_functions(profile.value).sorted_by(counts => rank(counts.total, profile.value))
  FunctionList { profile, ranked }
}

// Returns an item for each of the profile's names, in the same order.
pub fn count_functions(profile: Profile) -> List<FunctionCounts> {
  // **Recursion.** A function's total has each sample that it was in, once.
  claim result.size == profile.names.size
  claim every at, counts in result {
    counts.function == at
      and counts.total.is_total_where(profile.stacks.value, frames => frames.has(counts.function))
  }

  // Its own samples are those that ended in it.
  claim every counts in result {
    counts.own.is_total_where(profile.stacks.value, frames => frames.last() == counts.function)
  }

  var total = List.filled(profile.names.size, Counts {})
  var own = List.filled(profile.names.size, Counts {})
  for done, stack in profile.stacks.value {
    // Both counts are right for the stacks so far.
    invariant every function: FunctionId {
      every side: Side {
        counted(total, side, function)
          == samples_where(profile.stacks[..done], side, frames => frames.has(function))
      }
    }

    invariant every function: FunctionId {
      every side: Side {
        counted(own, side, function)
          == samples_where(profile.stacks[..done], side, frames => frames.last() == function)
      }
    }

    add_once(edit total, stack.frames, stack.counts)
    if stack.frames.last() is some(id) { own[id] = own[id].plus(stack.counts) }
  }

  List.filled_by(total.size, id => FunctionCounts {
    function: FunctionId(id),
    own: own[id],
    total: total[id],
  })
}

// A function's samples, in a list that has those of each function.
pub spec fn counted(samples_with: [Counts], side: Side, function: FunctionId) -> Int {
  if function < samples_with.size { samples_with[function].on(side) } else { 0 }
}

// Adds a stack's counts to each of its functions. A recursive one is in several frames, but gets
// them only once.
pub fn add_once(edit samples_with: [Counts], frames: [FunctionId], counts: Counts) {
  claim every function: FunctionId {
    every side: Side {
      counted(samples_with, side, function)
        == counted(old samples_with, side, function)
          + if frames.has(function) { counts.on(side) } else { 0 }
    }
  }

  distinct = Set.of(frames)
  for id in distinct {
    invariant every function: FunctionId {
      every side: Side {
        counted(samples_with, side, function)
          == counted(old samples_with, side, function)
            + if distinct.has(function) and not _rest.has(function) { counts.on(side) } else { 0 }
      }
    }

    samples_with[id] = samples_with[id].plus(counts)
  }
}
