import ./batches { Batch, FunctionName, Sample, SampleCount }

// Reads a stack that's written as in "main step 3", where 3 is its count.
pub fn sample_of(text: Str) -> Sample {
  var words = text.words().map(word => FunctionName(word))
  count = words.pop()?.to_int() else panic("a stack ends with its count")
  Sample { stack: words, count: SampleCount(count) }
}

// Returns a run of one upload, or of none if there are no stacks.
pub fn run_of(stacks: [Str]) -> List<Frozen<Batch>> {
  if stacks.is_empty() { [] } else { [Frozen.of(Batch(stacks.map(sample_of)))] }
}
