// Why folding can jump to a function's innermost call, and why merging stacks that are alike
// changes no count.
part of stacks

// If none of the functions before `start` is called again, the one at `start` keeps its place, and
// each later call of it cuts the path back to there.
proof fn call_keeps_its_place(frames: [FunctionId], start: Int, end: Int) {
  require 0 <= start < end <= frames.size
  require every at in start..end { not without_loops(frames[..start]).has(frames[at]) }
  decreases end

  spec kept = without_loops(frames[..start]) + [frames[start]]
  claim kept.is_prefix_of(without_loops(frames[..end]))
  claim if frames[end - 1] == frames[start] { without_loops(frames[..end]) == kept }

  if end > start + 1 { call_keeps_its_place(frames, start, end - 1) }
}

pub spec fn weight_where<T: Exact>(
  items: [T],
  path: fn(T) -> [FunctionId],
  weight: fn(T) -> Int,
  test: fn([FunctionId]) -> Bool,
) -> Int {
  items.sum(item => if test(path(item)) { weight(item) } else { 0 })
}

// If two lists have the same weight at each path, they have the same at any set of paths.
pub proof fn weights_agree<A: Exact, B: Exact>(
  a: [A],
  a_path: fn(A) -> [FunctionId],
  a_weight: fn(A) -> Int,
  b: [B],
  b_path: fn(B) -> [FunctionId],
  b_weight: fn(B) -> Int,
  test: fn([FunctionId]) -> Bool,
) {
  require every item in a { a_path(item).size <= 1 << 48 }
  require every item in b { b_path(item).size <= 1 << 48 }
  require every path: List<FunctionId> {
    weight_where(a, a_path, a_weight, other => other == path)
      == weight_where(b, b_path, b_weight, other => other == path)
  }

  decreases a.size + b.size
  claim weight_where(a, a_path, a_weight, test) == weight_where(b, b_path, b_weight, test)

  if a.size + b.size > 0 {
    spec first = if a.is_empty() { b_path(b[0]) } else { a_path(a[0]) }
    spec a_rest = a.filter(item => a_path(item) != first)
    spec b_rest = b.filter(item => b_path(item) != first)
    prove every path: List<FunctionId> {
      weight_where(a_rest, a_path, a_weight, other => other == path)
        == weight_where(b_rest, b_path, b_weight, other => other == path)
    } by {
      set_aside(a, a_path, a_weight, other => other == path, first)  // What one list loses,
      set_aside(b, b_path, b_weight, other => other == path, first)  // the other loses too.
    }

    weights_agree(a_rest, a_path, a_weight, b_rest, b_path, b_weight, test)
    set_aside(a, a_path, a_weight, test, first)
    set_aside(b, b_path, b_weight, test, first)
  }
}

proof fn set_aside<T: Exact>(
  items: [T],
  path: fn(T) -> [FunctionId],
  weight: fn(T) -> Int,
  test: fn([FunctionId]) -> Bool,
  aside: [FunctionId],
) {
  claim weight_where(items, path, weight, test)
    == weight_where(items.filter(item => path(item) != aside), path, weight, test)
      + if test(aside) { weight_where(items, path, weight, other => other == aside) } else { 0 }
}
