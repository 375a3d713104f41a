// All connections take their trees' ids from one counter, so one's handle means nothing on another.
must only panic explicitly

import ./refusal { Refusal }

pub type TreeId = Size

pub type IdCounter { last_id: TreeId }
  claim every method { @last_id >= old @last_id }

pub shared port TreeIds = IdCounter { next }

pub fn IdCounter.new() -> IdCounter { IdCounter { last_id: 0 } }

pub fn IdCounter.next(edit self) -> TreeId fails Refusal {
  // **Handles.** No id is given out twice.
  claim if succeeds { old @last_id < result <= @last_id }

  @last_id = TreeId.of(@last_id + 1) else fail Refusal(:over_limit, "the tree ids are used up")
  @last_id
}
