// The samples of one upload, in the compact form that a run keeps.
import json { Json }
import ./refusal { Refusal }

// The most samples in a run. A viewer that reads JSON numbers as floats still gets exact counts.
pub const max_samples = 1_000_000_000_000_000

pub type FunctionName = Text where 1 <= it.size <= 4096
pub type SampleCount = Int where 1 <= it <= max_samples

// A stack as it's uploaded, outermost function first, and how many samples showed it.
pub data Sample is Json { stack: List<FunctionName>, count: SampleCount = 1 }

// Each frame is a position in its batch's `names`.
pub data PackedSample { frames: List<u32>, count: SampleCount }

pub type Batch {
  pub readonly names: List<Text>,
  pub readonly samples: List<PackedSample>,
  pub readonly total: Int,
}
  claim @total == @samples.sum(sample => sample.count)

pub fn Batch.new(samples: [Sample]) -> Batch {
  // Samples are refused only if there are too many, and otherwise they're all kept.
  claim succeeds == (samples.sum(sample => sample.count) <= max_samples)
  claim if succeeds { result.total == samples.sum(sample => sample.count) }

  var positions = Map<Text, u32>(), packed = List<PackedSample>(), total = 0
  for at, sample in samples {
    invariant total == samples[..at].sum(done => done.count) and total <= max_samples

    total += sample.count
    if total > max_samples {
      fail Refusal(:over_limit, "a run holds {max_samples} samples")
    }

    frames = sample.stack.map(name => positions.get_or_insert(name, u32(positions.size)))
    packed.push(PackedSample { frames, count: sample.count })
  }

  Batch { names: positions.keys(), samples: packed, total }
}

pub fn Batch.frame_count(self) -> Int { @samples.sum(sample => sample.frames.size) }
