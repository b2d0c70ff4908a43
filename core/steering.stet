// Decides which targets steer the search for balance, and judges what the search found.

import ./balance { FeatureBalance }
import ./columns { is_constant, whole_column }
import ./pool { Pool }
import ./redundancy { copies_among }
import ./rules { counted_miss, miss_growth }
import ./study { Study, has_complete_items }
import ./targets { miss }

// Whether a feature's target steers the search, or else why not.
pub type Steering =
  | steers(Aim)
  | no_target

  // There's no difference after matching, and no partner to change.
  | nobody_matched

  // Its difference is 0 whoever the partners are.
  | constant

  // It's a copy with no target of its own. The study's would make its original count twice.
  | mere_copy

// The search tries to bring the standardized difference from `start` to within `target`.
pub data Aim { start: F64, target: F64 }

// Returns one for each feature. `balance` is that of the pairs that the search starts from.
pub fn steering_of(pool: Pool, balance: [FeatureBalance]) -> List<Steering> {
  proved require balance.size == pool.study.features.size
  claim never panics
  claim result.size == balance.size

  // A feature's own target always counts, and so does any on a feature that isn't redundant.
  claim every at, feature in pool.study.features {
    if result[at] is :mere_copy { feature.target is none and pool.space.redundant.has(at) }
  }

  study = pool.study
  mere_copies = copies_among(
    study,
    pool.space.redundant.filter(
      at => study.target is not none and study.features[at].target is none
    ),
  )

  List.filled_by(balance.size, at => feature_steering(study, at, balance[at], mere_copies))
}

fn feature_steering(study: Study, at: Size, row: FeatureBalance, mere_copies: [Size]) -> Steering {
  proved require has_complete_items(study) and at < study.features.size

  if mere_copies.has(at) { return :mere_copy }
  target = row.target else return :no_target
  after = row.after else return :nobody_matched
  if is_constant(whole_column(study, at)) { return :constant }
  :steers(Aim { start: after.standardized_difference, target: target.value })
}

// Whether the first has the smaller total miss. Only a mere copy has to be left out of it, since
// the other features that don't steer have no miss. They're compared feature by feature, since a
// huge miss that both have would round the others out of their totals.
pub fn misses_less(
  first: [FeatureBalance],
  second: [FeatureBalance],
  steering: [Steering],
) -> Bool {
  proved require first.size == second.size == steering.size
  claim never panics
  claim result == (miss_growth(second, first, steering, first.size) < 0.0)

  var growth = 0.0
  for at, row in first {
    invariant identical(growth, miss_growth(second, first, steering, at))

    if steering[at] is not :mere_copy { growth += miss_of(row) - miss_of(second[at]) }
  }

  growth < 0.0
}

fn miss_of(row: FeatureBalance) -> F64 {
  claim identical(result, counted_miss(row))

  (some(target), some(after)) = (row.target, row.after) else return 0.0
  miss(after.standardized_difference, target.value)
}
