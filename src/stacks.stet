// Call stacks, and how many samples showed each.
part proofs/stacks

// A position in a profile's list of function names.
pub type FunctionId = u32

// A number of samples in a run, and in the baseline that it's compared with, if there is one.
pub data Counts { run: Int = 0, baseline: Int = 0 }

pub type Side = run | baseline

pub spec fn Counts.on(self, side: Side) -> Int {
  if side is :run { @run } else { @baseline }
}

pub fn Counts.plus(self, other: Counts) -> Counts {
  Counts { run: @run + other.run, baseline: @baseline + other.baseline }
}

pub fn Counts.minus(self, other: Counts) -> Counts {
  Counts { run: @run - other.run, baseline: @baseline - other.baseline }
}

// The share of the run minus the share of the baseline, from -1 to 1. `whole` is all their samples.
pub fn Counts.growth(self, whole: Counts) -> F64 {
  F64(@scaled_growth(whole)) / (F64(whole.run) * F64(whole.baseline))
}

// run / whole.run - baseline / whole.baseline, without its denominator. This is what every claim
// means by growth.
pub spec fn exact_growth(run: Int, baseline: Int, whole: Counts) -> Int {
  run * whole.baseline - baseline * whole.run
}

pub spec fn Counts.exact_growth(self, whole: Counts) -> Int { exact_growth(@run, @baseline, whole) }

// The growth times the sizes of both runs. It's a whole number, so comparisons of it are exact.
pub fn Counts.scaled_growth(self, whole: Counts) -> i128 {
  claim result == @exact_growth(whole)

  i128(@run) * whole.baseline - i128(@baseline) * whole.run
}

pub data Stack { frames: List<FunctionId>, counts: Counts }

// Whether the stacks are in dictionary order, with no two alike.
pub spec fn is_ordered(stacks: [Stack]) -> Bool {
  every j in 0..stacks.size {
    every i in 0..j { stacks[i].frames < stacks[j].frames }
  }
}

pub spec fn Stack.begins_with(self, path: [FunctionId]) -> Bool {
  path.size <= @frames.size and @frames[..path.size] == path
}

// The samples of one run whose stacks pass a test. Every claim about stacks counts them this way.
pub spec fn samples_where(stacks: [Stack], side: Side, test: fn([FunctionId]) -> Bool) -> Int {
  stacks.sum(stack => if test(stack.frames) { stack.counts.on(side) } else { 0 })
}

pub spec fn samples_at(stacks: [Stack], side: Side, path: [FunctionId]) -> Int {
  samples_where(stacks, side, frames => frames == path)
}

// Whether these are the samples whose stacks pass a test, in both runs.
pub spec fn Counts.is_total_where(self, stacks: [Stack], test: fn([FunctionId]) -> Bool) -> Bool {
  every side: Side { @on(side) == samples_where(stacks, side, test) }
}

pub spec fn Counts.is_total_of(self, stacks: [Stack]) -> Bool { @is_total_where(stacks, _ => true) }

pub fn total_of(stacks: [Stack]) -> Counts {
  claim result.is_total_of(stacks)

  Counts {
    run: stacks.sum(stack => stack.counts.run),
    baseline: stacks.sum(stack => stack.counts.baseline),
  }
}

// A call to a function that's already on the path goes back to that function's place.
pub spec fn after_call(path: [FunctionId], called: FunctionId) -> [FunctionId] {
  path[..path.find_where(function => function == called) else path.size] + [called]
}

pub spec fn without_loops(frames: [FunctionId]) -> [FunctionId] {
  claim result.size <= frames.size

  innermost = frames.last() else return []
  after_call(without_loops(frames[..frames.size - 1]), innermost)
}

// Whether one function calls the other directly, somewhere in a stack.
pub spec fn has_call(frames: [FunctionId], caller: FunctionId, callee: FunctionId) -> Bool {
  any at in 1..frames.size { frames[at - 1] == caller and frames[at] == callee }
}

// Cuts out each stretch that leads from a function back to itself, so `a b a c` becomes `a c`.
pub fn fold_recursion(frames: [FunctionId]) -> List<FunctionId> {
  claim result == without_loops(frames)

  // No function is left twice, and the sample stays with the function that was running.
  claim every i in 0..result.size {
    every j in 0..i { result[i] != result[j] }
  }

  claim result.last() == frames.last()

  // It shows no call that wasn't made, and leaves alone a stack that has no recursion.
  claim result.first() == frames.first()
  claim every at in 1..result.size { has_call(frames, result[at - 1], result[at]) }
  claim if frames.all_distinct(function => function) { result == frames }

  var innermost = Map<FunctionId, Size>()
  for at, function in frames {
    invariant every i in 0..at {
      innermost.get(frames[i]) is some(last) and i <= last < at and frames[last] == frames[i]
    }

    innermost[function] = at
  }

  var folded = List<FunctionId>(), next = 0
  while next < frames.size {
    invariant 0 <= next <= frames.size and folded.last() == frames[..next].last()
    invariant every i in 0..folded.size { innermost.get(folded[i]) is some(last) and last < next }
    invariant folded == without_loops(frames[..next])
    invariant if frames.all_distinct(function => function) { folded == frames[..next] }

    proof call_keeps_its_place(frames, next, innermost[frames[next]] + 1)
    folded.push(frames[next])
    next = innermost[frames[next]] + 1
  }

  folded
}

// Collects stacks, and merges those that have the same frames.
pub type Tally { counts: Map<List<FunctionId>, Counts> }

pub spec fn Tally.samples_at(self, side: Side, path: [FunctionId]) -> Int {
  @counts.entry_list().sum(entry => if entry.key == path { entry.value.on(side) } else { 0 })
}

// Whether each path has gained `added(path)` samples on one side, and none on the other.
pub spec fn Tally.has_gained(
  self,
  before: Tally,
  side: Side,
  added: fn([FunctionId]) -> Int,
) -> Bool {
  every of: Side {
    every path: List<FunctionId> {
      @samples_at(of, path)
        == before.samples_at(of, path) + if of == side { added(path) } else { 0 }
    }
  }
}

pub fn Tally.new() -> Tally {
  claim every side: Side {
    every path: List<FunctionId> { result.samples_at(side, path) == 0 }
  }

  Tally { counts: Map() }
}

pub fn Tally.add(edit self, frames: [FunctionId], counts: Counts) {
  claim every side: Side {
    every path: List<FunctionId> {
      @samples_at(side, path)
        == (old self).samples_at(side, path) + if frames == path { counts.on(side) } else { 0 }
    }
  }

  edit sum = @counts.get_or_insert(frames, Counts {})
  sum = sum.plus(counts)
}

// Returns the stacks in dictionary order, which puts those that begin alike next to each other.
pub fn Tally.sorted_stacks(self) -> List<Stack> {
  claim is_ordered(result)
  claim every side: Side {
    every path: List<FunctionId> { samples_at(result, side, path) == @samples_at(side, path) }
  }

  var stacks = @counts.entry_list().map(entry => Stack { frames: entry.key, counts: entry.value })
  spec unsorted = stacks
  prove unsorted.all_distinct(stack => stack.frames)
  stacks.sort_with((a, b) => a.frames < b.frames)

  // Sorting keeps them distinct, so their order is strict.
  proof permutation_distinct(stacks, unsorted, stack => stack.frames)
  prove is_strict_weak_order(unsorted, (a, b) => a.frames < b.frames)
  stacks
}
