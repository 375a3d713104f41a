// The samples of each function, wherever it was called from.
import ./profiles { Profile }
import ./stacks { Counts, FunctionId }

// `own` counts the samples that ended in the function, and `total` those that had it on the stack.
pub data FunctionCounts { function: FunctionId, own: Counts = Counts {}, total: Counts = Counts {} }

// Returns an item for each of the profile's names, in the same order.
pub fn count_functions(profile: Profile) -> List<FunctionCounts> {
  var functions =
    List.filled_by(profile.names.size, id => FunctionCounts { function: FunctionId(id) })
  for stack in profile.stacks.value {
    // A recursive function is in several frames, but in the set only once.
    for id in Set.of(stack.frames) { functions[id].total = functions[id].total.plus(stack.counts) }

    if stack.frames.last() is some(id) { functions[id].own = functions[id].own.plus(stack.counts) }
  }

  functions
}
