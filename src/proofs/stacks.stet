// Why folding can jump to a function's innermost call.
part of stacks

// If none of the functions before `start` is called again, the one at `start` keeps its place, and
// each later call of it cuts the path back to there.
proof fn call_keeps_its_place(frames: [FunctionId], start: Int, end: Int) {
  require 0 <= start < end <= frames.size
  require every at in start..end { not without_loops(frames[..start]).has(frames[at]) }
  decreases end

  spec kept = without_loops(frames[..start]) + [frames[start]]
  claim kept.is_prefix_of(without_loops(frames[..end]))
  claim if frames[end - 1] == frames[start] { without_loops(frames[..end]) == kept }

  prove frames[..end][..end - 1] == frames[..end - 1]
  prove without_loops(frames[..end])
    == after_call(without_loops(frames[..end - 1]), frames[end - 1])
  if end > start + 1 {
    call_keeps_its_place(frames, start, end - 1)
    call_cuts_after(
      without_loops(frames[..start]),
      frames[start],
      without_loops(frames[..end - 1]),
      frames[end - 1],
    )
  }
}

proof fn call_cuts_after(
  outer: [FunctionId],
  kept: FunctionId,
  path: [FunctionId],
  called: FunctionId,
) {
  require (outer + [kept]).is_prefix_of(path), not outer.has(called)
  claim (outer + [kept]).is_prefix_of(after_call(path, called))
  claim if called == kept { after_call(path, called) == outer + [kept] }

  prove path[outer.size] == kept and path[..outer.size] == outer
}
