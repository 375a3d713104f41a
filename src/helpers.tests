// Short ways to write samples and runs, for any test.
import ./batches { Batch, FunctionName, Sample, SampleCount }
import ./model { Uploaded }

// Reads a stack that's written as in "main step 3", where 3 is its count. It needn't be one that
// the server would accept.
pub fn sample_of(text: Str) -> Uploaded {
  var words: List<Text> = text.words().map(word => copy word)
  count = words.pop()?.to_int() else panic("a stack ends with its count")
  Uploaded { stack: words, count }
}

pub fn batch_of(samples: [Uploaded]) -> Frozen<Batch> {
  Frozen.of(Batch(samples.map(sample => Sample {
    stack: sample.stack.map(name => FunctionName(name)),
    count: SampleCount(sample.count),
  })))
}

// Returns a run of one upload, or of none if there are no stacks.
pub fn run_of(stacks: [Str]) -> List<Frozen<Batch>> {
  if stacks.is_empty() { [] } else { [batch_of(stacks.map(sample_of))] }
}
