// The order of answers, which is by their samples or by their growth.
import ./profiles { Profile }
import ./stacks { Counts, Stack }

pub type Measure = samples | growth

pub spec fn Measure.exact(self, counts: Counts, whole: Counts) -> Int {
  if self is :samples { counts.run } else { counts.exact_growth(whole) }
}

// `whole` is all the samples of the run and of its baseline.
fn Measure.score(self, counts: Counts, whole: Counts) -> i128 {
  claim result == @exact(counts, whole)

  match self {
    :samples => counts.run
    :growth => counts.scaled_growth(whole)
  }
}

// ## Children and functions

// The samples in the run, or in a comparison, the growth of their share.
spec fn importance(total: Counts, whole: Counts) -> Int {
  (if whole.baseline > 0 { Measure.growth } else { Measure.samples }).exact(total, whole)
}

// Whether one item belongs before another in a list. Ties go by name.
pub spec fn precedes(a: Counts, a_id: Int, b: Counts, b_id: Int, whole: Counts) -> Bool {
  importance(a, whole) > importance(b, whole)
    or (importance(a, whole) == importance(b, whole) and a_id < b_id)
}

// Orders a list with the busiest first, or in a comparison, with what grew most first.
pub fn rank(total: Counts, profile: Profile) -> i128 {
  claim result == -importance(total, profile.total)

  if profile.has_baseline() { -total.scaled_growth(profile.total) } else { -total.run }
}

// ## Paths

// `at` is a position in the paths that were ranked.
pub data Ranked { at: Size, score: i128 }

pub spec fn Ranked.beats(self, at: Int, score: Int) -> Bool {
  @score > score or (@score == score and @at < at)
}

// Returns the best `limit` of the paths that score above zero, best first. Ties keep their order.
// A path is ranked by the samples that ended there, so a slow function's ancestors don't crowd the
// list.
pub fn top_paths(paths: [Stack], measure: Measure, whole: Counts, limit: Size) -> List<Ranked> {
  // **Ranking.** Each result has its true score, above zero, and they're in order.
  claim result.size <= limit
  claim every found in result {
    found.at < paths.size
      and found.score == measure.exact(paths[found.at].counts, whole)
      and found.score > 0
  }

  claim every i in 0..result.size {
    every j in 0..i { result[j].score >= result[i].score }
  }

  claim every i in 0..result.size {
    every j in 0..i { result[j].at != result[i].at }
  }

  // Of two that tie, the earlier path comes first.
  claim every i in 0..result.size {
    every j in 0..i { result[j].beats(result[i].at, result[i].score) }
  }

  // A path that scores is left out only if the list is full of others that beat it.
  claim every at, path in paths {
    measure.exact(path.counts, whole) <= 0
      or result.any(found => found.at == at)
      or (result.size == limit
        and result.all(found => found.beats(at, measure.exact(path.counts, whole))))
  }

  var ranked = List<Ranked>()
  for at, path in paths {
    invariant every i in 0..ranked.size {
      every j in 0..i { ranked[j].at < ranked[i].at }
    }

    score = measure.score(path.counts, whole)
    if score > 0 { ranked.push(Ranked { at, score }) }
  }

  ranked.sort_by(path => -path.score)
  prove every i in 0..ranked.size {
    every j in 0..i { ranked[j].beats(ranked[i].at, ranked[i].score) }
  }

  ranked.truncate(limit)
  ranked
}
