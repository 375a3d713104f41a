// Why folding can jump to a function's innermost call.
part of stacks

// If none of the functions before `start` is called again, the one at `start` keeps its place, and
// each later call of it cuts the path back to there.
proof fn call_keeps_its_place(frames: [FunctionId], start: Int, end: Int) {
  require 0 <= start < end <= frames.size
  require every at in start..end { not without_loops(frames[..start]).has(frames[at]) }
  decreases end

  spec kept = without_loops(frames[..start]) + [frames[start]]
  claim kept.is_prefix_of(without_loops(frames[..end]))
  claim if frames[end - 1] == frames[start] { without_loops(frames[..end]) == kept }

  if end > start + 1 { call_keeps_its_place(frames, start, end - 1) }
}
