// Finds the busiest paths, or those that grew most. A path is ranked by the samples that ended
// there, so a slow function's ancestors don't crowd the list.
import ./stacks { Counts, Stack }

pub type Measure = samples | growth

// `whole` is all the samples of the run and of its baseline.
fn Measure.score(self, counts: Counts, whole: Counts) -> i128 {
  match self {
    :samples => counts.run
    :growth => counts.scaled_growth(whole)
  }
}

// `at` is a position in the paths that were ranked.
pub data Ranked { at: Size, score: i128 }

// Returns the best `limit` of the paths that score above zero, best first. Ties keep their order.
pub fn top_paths(paths: [Stack], measure: Measure, whole: Counts, limit: Size) -> List<Ranked> {
  var ranked = List<Ranked>()
  for at, path in paths {
    score = measure.score(path.counts, whole)
    if score > 0 { ranked.push(Ranked { at, score }) }
  }

  ranked.sort_by(path => -path.score)
  ranked.truncate(limit)
  ranked
}
