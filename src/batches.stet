// The samples of one upload, in the compact form that a run keeps.
import json { Json }
import ./refusal { Refusal }

// The most samples in a run. A viewer that reads JSON numbers as floats still gets exact counts.
pub const max_samples = 1_000_000_000_000_000

pub fn too_many_samples() -> Refusal { Refusal(:over_limit, "a run holds {max_samples} samples") }

pub type FunctionName = Text where 1 <= it.size <= 65_536
pub type SampleCount = Int where 1 <= it <= max_samples

// A stack as it's uploaded, outermost function first, and how many samples showed it.
pub data Sample is Json { stack: List<FunctionName>, count: SampleCount = 1 }

// Each frame is a position in its batch's `names`.
pub data PackedSample { frames: List<u32>, count: SampleCount }

pub type Batch {
  pub readonly names: List<Text>,
  pub readonly samples: List<PackedSample>,
  pub readonly total: Int,
}
  claim @total == @samples.sum(sample => sample.count)
  claim every sample in @samples {
    every frame in sample.frames { frame < @names.size }
  }

// The names of a sample's functions, outermost first.
pub spec fn Batch.stack_of(self, sample: PackedSample) -> [Text] {
  sample.frames.map(frame => @names.get(frame) else "")
}

pub spec fn Batch.holds(self, samples: [Sample]) -> Bool {
  @samples.size == samples.size and every at, sample in samples {
    @samples[at].count == sample.count and @stack_of(@samples[at]) == sample.stack
  }
}

// The samples whose stacks pass a test.
pub spec fn Batch.samples_where(self, test: fn([Text]) -> Bool) -> Int {
  @samples.sum(sample => if test(@stack_of(sample)) { sample.count } else { 0 })
}

pub spec fn uploaded_where(run: [Frozen<Batch>], test: fn([Text]) -> Bool) -> Int {
  run.sum(batch => batch.samples_where(test))
}

pub fn Batch.new(samples: [Sample]) -> Batch {
  // Samples are refused only if there are too many, and otherwise they're all kept.
  claim succeeds == (samples.sum(sample => sample.count) <= max_samples)
  claim if succeeds { result.total == samples.sum(sample => sample.count) }

  // **Uploads.** Each stack is kept as it was sent, with its count.
  claim if succeeds { result.holds(samples) }

  var positions = Map<Text, u32>(), packed = List<PackedSample>(), total = 0
  for at, sample in samples {
    invariant total == samples[..at].sum(done => done.count) and total <= max_samples
    invariant is_numbered(positions) and packed.size == at
    invariant every i in 0..at {
      packed[i].count == samples[i].count and spells(packed[i].frames, positions, samples[i].stack)
    }

    total += sample.count
    if total > max_samples { fail too_many_samples() }

    packed.push(PackedSample { frames: pack(sample.stack, edit positions), count: sample.count })
  }

  Batch { names: positions.keys(), samples: packed, total }
}

// Returns the position of each name, and gives the next one to a name that's new.
fn pack(stack: [FunctionName], edit positions: Map<Text, u32>) -> List<u32> {
  proved require is_numbered(positions)
  claim is_numbered(positions) and spells(result, positions, stack)
  claim (old positions).keys().is_prefix_of(positions.keys())

  var frames = List<u32>()
  frames.reserve(stack.size)
  for name in stack {
    frames.push(positions.get_or_insert(name, u32(positions.size)))
  }

  frames
}

spec fn is_numbered(positions: Map<Text, u32>) -> Bool {
  every at, entry in positions.entry_list() { entry.value == at }
}

spec fn spells(frames: [u32], positions: Map<Text, u32>, stack: [FunctionName]) -> Bool {
  frames.size == stack.size
    and every at, frame in frames { positions.keys().get(frame) == stack[at] }
}

pub fn Batch.frame_count(self) -> Int { @samples.sum(sample => sample.frames.size) }
