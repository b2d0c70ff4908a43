// Explains why a member has no partner.

import ./pairing { Pairing }
import ./pool { Pool, is_within_limit, is_within_max_distance }
import ./report { reason_text }
import ./rules {
  agree_exactly, describes, eligible, eligible_count, feature_excesses, is_nearest, is_true_reason,
  within_limit,
}

pub data LeftOut {
  id: Text,

  // The member's position in the study's members.
  index: Size,
  reason: Reason,
}

pub type Reason =
  // No comparison item agrees with the member on the exact fields.
  | no_exact_match

  // Some agree, but each of them breaks a limit.
  | outside_limits(NearMiss)

  // This many are eligible, but other members have used them all up.
  | partners_taken(Size)

pub Reason is Shown {
  fn text(self) -> Text { reason_text(self) }
}

// The nearest item that agrees on the exact fields, and the limits that it breaks.
pub data NearMiss { id: Text, index: Size, excesses: List<Excess> }

pub data Excess {
  // The feature whose limit is broken, or none for max_distance.
  feature: Text?,
  difference: F64,
  limit: F64,
}

// Returns the members that have no partner, in their order.
pub fn left_out(pairing: Pairing) -> List<LeftOut> {
  claim never panics
  claim every left in result {
    left.index < pairing.partners.size
      and pairing.partners[left.index].is_empty()
      and left.id == pairing.pool.study.members[left.index].id
      and is_true_reason(pairing.pool.study, pairing.pool.space, left.index, left.reason)
  }

  claim every member, items in pairing.partners {
    result.count(left => left.index == member) == if items.is_empty() { 1 } else { 0 }
  }

  pool = pairing.pool
  var members = List<LeftOut>()
  for member, items in pairing.partners {
    invariant every other, theirs in pairing.partners {
      members.count(left => left.index == other)
        == if other < member and theirs.is_empty() { 1 } else { 0 }
    }

    if not items.is_empty() { continue }
    id = pool.study.members[member].id
    members.push(LeftOut { id, index: member, reason: reason_for(pool, member) })
  }

  members
}

fn reason_for(pool: Pool, member: Size) -> Reason {
  proved require member < pool.study.members.size
  claim never panics
  claim is_true_reason(pool.study, pool.space, member, result)

  count = pool.shortlists[member].total
  if count > 0 { return :partners_taken(count) }

  nearest = pool.stratum(member).min_by(item => pool.distance(member, item))
  if nearest is some(item) {
    prove not eligible(pool.study, pool.space, member, item)
    prove is_nearest(pool.study, pool.space, member, item)
    :outside_limits(near_miss(pool, member, item))
  } else {
    :no_exact_match
  }
}

fn near_miss(pool: Pool, member: Size, item: Size) -> NearMiss {
  proved require agree_exactly(pool.study, member, item)
  claim never panics
  claim result.index == item and describes(pool.study, pool.space, member, result)
  claim result.excesses.is_empty() == eligible(pool.study, pool.space, member, item)

  study = pool.study
  ours = study.members[member].values
  theirs = study.comparisons[item].values
  var excesses = List<Excess>()
  for at, feature in study.features {
    invariant identical(excesses, feature_excesses(study, ours, theirs, at))
    invariant excesses.is_empty() == every earlier in 0..at {
      if study.features[earlier].limit is some(limit) {
        within_limit(ours[earlier], theirs[earlier], limit)
      }
    }

    if feature.limit is some(limit) and not is_within_limit(ours[at], theirs[at], limit) {
      difference = (ours[at] - theirs[at]).abs()
      excesses.push(Excess { feature: feature.name, difference, limit })
    }
  }

  distance = pool.distance(member, item)
  if study.max_distance is some(limit) and not is_within_max_distance(distance, limit) {
    excesses.push(Excess { feature: none, difference: distance, limit })
  }

  NearMiss { id: study.comparisons[item].id, index: item, excesses }
}
