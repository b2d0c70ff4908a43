// The spec's terms, for claims to use. Nothing here runs, and the code has its own version of each.

import ./space { Space }
import ./study { Study }

pub spec fn agree_exactly(study: Study, member: Int, item: Int) -> Bool {
  0 <= member < study.members.size
    and 0 <= item < study.comparisons.size
    and study.members[member].exact == study.comparisons[item].exact
}

pub spec fn within_feature_limits(study: Study, ours: [F64], theirs: [F64]) -> Bool {
  every at, feature in study.features {
    if feature.limit is some(limit) {
      at < ours.size and at < theirs.size and (ours[at] - theirs[at]).abs() <= limit
    }
  }
}

// A pair is eligible if it agrees on the exact fields and stays within every limit.
pub spec fn eligible(study: Study, space: Space, member: Int, item: Int) -> Bool {
  agree_exactly(study, member, item)
    and within_feature_limits(study, study.members[member].values, study.comparisons[item].values)
    and if study.max_distance is some(limit) { space.distance(member, item) <= limit } else { true }
}
