fn paths_of(counts: [(Int, Int)]) -> List<Stack> {
  counts.map(((run, baseline)) => Stack { frames: [], counts: Counts { run, baseline } })
}

fn top(paths: [Stack], measure: Measure, limit: Size = 100) -> List<Int> {
  top_paths(paths, measure, stacks.total_of(paths), limit).map(path => Int(path.at))
}

test "the busiest paths leave out those that only the baseline has" {
  paths = paths_of([(2, 0), (0, 9), (5, 1), (2, 7)])
  expect top(paths, :samples) == [2, 0, 3]
  expect top(paths, :samples, 2) == [2, 0]
}

test "a longer run with the same shares hasn't grown" {
  expect top(paths_of([(30, 3), (70, 7)]), :growth) == []
}

test "a share can grow though its samples fell" {
  expect top(paths_of([(5, 10), (4, 90), (1, 0)]), :growth) == [0, 2]
}

test "growth that's too small for a float is still found" {
  half = 499_999_999_999_999
  expect top(paths_of([(half, half + 1), (half - 1, half)]), :growth) == [0]
}
