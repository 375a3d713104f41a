// Why the running count of each function's samples is always what's left after the causes so far.
part of causes

spec fn untaken_with(
  paths: [Stack],
  is_taken: [Bool],
  depth: Size,
  side: Side,
  function: FunctionId,
) -> Int {
  last = paths.last() else return 0
  counts = is_taken.get(paths.size - 1) == false and has_below(last.frames, depth, function)
  untaken_with(paths[..paths.size - 1], is_taken, depth, side, function)
    + if counts { last.counts.on(side) } else { 0 }
}

proof fn taking_subtracts(paths: [Stack], is_taken: [Bool], depth: Size, at: Int) {
  require 0 <= at < is_taken.size, not is_taken[at]
  decreases paths.size
  claim every function: FunctionId {
    every side: Side {
      untaken_with(paths, is_taken.with_item_at(at, true), depth, side, function)
        == untaken_with(paths, is_taken, depth, side, function)
          - if at < paths.size and has_below(paths[at].frames, depth, function) {
            paths[at].counts.on(side)
          } else {
            0
          }
    }
  }

  if not paths.is_empty() {
    taking_subtracts(paths[..paths.size - 1], is_taken, depth, at)
  }
}

proof fn counts_are_what_is_left(left: Left, paths: [Stack], depth: Size, causes: [Cause]) {
  require left.is_right_for(paths, depth)
  require every at, path in paths { left.is_taken[at] != is_left(path.frames, depth, causes) }
  claim every function: FunctionId {
    every side: Side {
      counted(left.samples_with, side, function) == left_with(paths, depth, causes, side, function)
    }
  }
}

proof fn cause_leaves_the_rest(paths: [Stack], depth: Size, causes: [Cause], cause: Cause) {
  claim every side: Side {
    samples_where(paths, side, frames => is_left(frames, depth, causes + [cause]))
      == samples_where(paths, side, frames => is_left(frames, depth, causes))
        - left_with(paths, depth, causes, side, cause.function)
  }
}
