// The samples of each function, wherever it was called from.
import ./profiles { Profile }
import ./stacks { Counts, FunctionId, Stack }

// `own` counts the samples that ended in the function, and `total` those that had it on the stack.
pub data FunctionCounts { function: FunctionId, own: Counts = Counts {}, total: Counts = Counts {} }

// Returns an item for each of the profile's names, in the same order.
pub fn count_functions(profile: Profile) -> List<FunctionCounts> {
  // **Recursion.** A function's total has each sample that it was in, once.
  claim result.size == profile.names.size
  claim every at, counts in result {
    counts.function == at
      and counts.total.is_total_where(profile.stacks.value, frames => frames.has(counts.function))
  }

  // Its own samples are those that ended in it.
  claim every counts in result {
    counts.own.is_total_where(profile.stacks.value, frames => frames.last() == counts.function)
  }

  var functions =
    List.filled_by(profile.names.size, id => FunctionCounts { function: FunctionId(id) })
  for done, stack in profile.stacks.value {
    // Both counts are right for the stacks so far.
    invariant every at, counts in functions {
      counts.function == at
        and counts.total.is_total_where(
          profile.stacks[..done],
          frames => frames.has(counts.function),
        )
    }

    invariant every counts in functions {
      counts.own.is_total_where(profile.stacks[..done], frames => frames.last() == counts.function)
    }

    add_stack(edit functions, stack)
  }

  functions
}

fn add_stack(edit functions: [FunctionCounts], stack: Stack) {
  claim every at in 0..functions.size {
    functions[at].function == (old functions)[at].function
      and is_sum(
        functions[at].total,
        (old functions)[at].total,
        stack.counts,
        stack.frames.any(id => id == at),
      )
  }

  claim every at in 0..functions.size {
    is_sum(
      functions[at].own,
      (old functions)[at].own,
      stack.counts,
      stack.frames.last() is some(id) and id == at,
    )
  }

  // A recursive function is in several frames, but in the set only once.
  distinct = Set.of(stack.frames)
  for id in distinct {
    invariant every at in 0..functions.size {
      functions[at].function == (old functions)[at].function
        and is_sum(
          functions[at].total,
          (old functions)[at].total,
          stack.counts,
          FunctionId.of(at) is some(f) and distinct.has(f) and not _rest.has(f),
        )
    }

    functions[id].total = functions[id].total.plus(stack.counts)
  }

  if stack.frames.last() is some(id) { functions[id].own = functions[id].own.plus(stack.counts) }
}

spec fn is_sum(after: Counts, before: Counts, added: Counts, was_added: Bool) -> Bool {
  if was_added {
    after.run == before.run + added.run and after.baseline == before.baseline + added.baseline
  } else {
    after == before
  }
}
