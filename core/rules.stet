// The spec's terms, for claims to use. Nothing here runs, and the code has its own version of each.

import ./sets { MatchedSet }
import ./space { Space }
import ./study { Study }

pub spec fn agree_exactly(study: Study, member: Int, item: Int) -> Bool {
  0 <= member < study.members.size
    and 0 <= item < study.comparisons.size
    and study.members[member].exact == study.comparisons[item].exact
}

pub spec fn within_feature_limits(study: Study, ours: [F64], theirs: [F64]) -> Bool {
  every at, feature in study.features {
    if feature.limit is some(limit) {
      at < ours.size and at < theirs.size and (ours[at] - theirs[at]).abs() <= limit
    }
  }
}

// A pair is eligible if it agrees on the exact fields and stays within every limit.
pub spec fn eligible(study: Study, space: Space, member: Int, item: Int) -> Bool {
  agree_exactly(study, member, item)
    and within_feature_limits(study, study.members[member].values, study.comparisons[item].values)
    and if study.max_distance is some(limit) { space.distance(member, item) <= limit } else { true }
}

pub spec fn eligible_count(study: Study, space: Space, member: Int) -> Int {
  range_list(0, study.comparisons.size).count(item => eligible(study, space, member, item))
}

pub spec fn times_in(set: MatchedSet, item: Int) -> Int {
  set.partners.count(partner => partner.index == item)
}

pub spec fn times_used(sets: [MatchedSet], item: Int) -> Int {
  sets.sum(set => times_in(set, item))
}

// The set names its member, and has an allowed number of different partners, all of them eligible.
pub spec fn is_sound_set(study: Study, space: Space, set: MatchedSet) -> Bool {
  set.index < study.members.size
    and set.id == study.members[set.index].id
    and 1 <= set.partners.size <= study.partners_each
    and every partner in set.partners {
      eligible(study, space, set.index, partner.index)
        and partner.id == study.comparisons[partner.index].id
        and identical(partner.distance, space.distance(set.index, partner.index))
        and times_in(set, partner.index) == 1
    }
}
