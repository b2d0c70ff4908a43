// The spec's terms, for claims to use. Nothing here runs, and the code has its own version of each.

import ./balance { Balance, FeatureBalance }
import ./reasons { Excess, NearMiss, Reason }
import ./sets { MatchedSet }
import ./space { Space }
import ./steering { Steering }
import ./study { Feature, Study }

pub spec fn agree_exactly(study: Study, member: Int, item: Int) -> Bool {
  0 <= member < study.members.size
    and 0 <= item < study.comparisons.size
    and study.members[member].exact == study.comparisons[item].exact
}

// The values' difference passes the limit by no more than 1e-15 of the larger value, ignoring their
// signs. A limit of 0 needs equal values.
pub spec fn within_limit(ours: F64, theirs: F64, limit: F64) -> Bool {
  (ours - theirs).abs() <= limit
    or (limit > 0.0 and passes_by(ours, theirs, limit) <= 1e-15 * max(ours.abs(), theirs.abs()))
}

// A difference that's too large for a float is the sum of the two values, ignoring their signs.
spec fn passes_by(ours: F64, theirs: F64, limit: F64) -> F64 {
  difference = (ours - theirs).abs()
  if difference.is_finite() { return difference - limit }
  max(ours.abs(), theirs.abs()) - limit + min(ours.abs(), theirs.abs())
}

pub spec fn within_feature_limits(study: Study, ours: [F64], theirs: [F64]) -> Bool {
  every at, feature in study.features {
    if feature.limit is some(limit) {
      at < ours.size and at < theirs.size and within_limit(ours[at], theirs[at], limit)
    }
  }
}

// A pair is eligible if it agrees on the exact fields and stays within every limit.
pub spec fn eligible(study: Study, space: Space, member: Int, item: Int) -> Bool {
  agree_exactly(study, member, item)
    and within_feature_limits(study, study.members[member].values, study.comparisons[item].values)
    and if study.max_distance is some(limit) { space.distance(member, item) <= limit } else { true }
}

pub spec fn eligible_count(study: Study, space: Space, member: Int) -> Int {
  range_list(0, study.comparisons.size).count(item => eligible(study, space, member, item))
}

pub spec fn times_in(set: MatchedSet, item: Int) -> Int {
  set.partners.count(partner => partner.index == item)
}

pub spec fn times_used(sets: [MatchedSet], item: Int) -> Int {
  sets.sum(set => times_in(set, item))
}

// The set names its member, and has an allowed number of different partners, all of them eligible.
pub spec fn is_sound_set(study: Study, space: Space, set: MatchedSet) -> Bool {
  set.index < study.members.size
    and set.id == study.members[set.index].id
    and 1 <= set.partners.size <= study.partners_each
    and every partner in set.partners {
      eligible(study, space, set.index, partner.index)
        and partner.id == study.comparisons[partner.index].id
        and identical(partner.distance, space.distance(set.index, partner.index))
        and times_in(set, partner.index) == 1
    }
}

// All that the reason says of the study is so. That the eligible items are used up depends on the
// other members' sets, so it's claimed apart from this.
pub spec fn is_true_reason(study: Study, space: Space, member: Int, reason: Reason) -> Bool {
  match reason {
    :no_exact_match => every item in 0..study.comparisons.size {
      not agree_exactly(study, member, item)
    }
    :outside_limits(nearest) => eligible_count(study, space, member) == 0
      and is_nearest(study, space, member, nearest.index)
      and describes(study, space, member, nearest)
      and not nearest.excesses.is_empty()
    :partners_taken(count) => count > 0 and count == eligible_count(study, space, member)
  }
}

// Of the items that agree with the member, none is nearer than this one, or as near and earlier.
pub spec fn is_nearest(study: Study, space: Space, member: Int, item: Int) -> Bool {
  agree_exactly(study, member, item) and every other in 0..study.comparisons.size {
    if agree_exactly(study, member, other) {
      not (space.distance(member, other) < space.distance(member, item))
        and if other < item {
          space.distance(member, other) != space.distance(member, item)
        } else {
          true
        }
    }
  }
}

// The near miss names its item, and lists just the limits that the item breaks: the features' in
// their order, and then max_distance.
pub spec fn describes(study: Study, space: Space, member: Int, nearest: NearMiss) -> Bool {
  agree_exactly(study, member, nearest.index)
    and nearest.id == study.comparisons[nearest.index].id
    and identical(
      nearest.excesses,
      feature_excesses(
        study,
        study.members[member].values,
        study.comparisons[nearest.index].values,
        study.features.size,
      ) + distance_excess(study.max_distance, space.distance(member, nearest.index)),
    )
}

// The limits that are broken among the first `count` features.
pub spec fn feature_excesses(study: Study, ours: [F64], theirs: [F64], count: Int) -> [Excess] {
  at = count - 1
  if not 0 <= at < min(study.features.size, min(ours.size, theirs.size)) { return [] }
  feature_excesses(study, ours, theirs, at)
    + feature_excess(study.features[at], ours[at], theirs[at])
}

spec fn feature_excess(feature: Feature, ours: F64, theirs: F64) -> [Excess] {
  limit = feature.limit else return []
  if within_limit(ours, theirs, limit) { return [] }
  [Excess { feature: feature.name, difference: (ours - theirs).abs(), limit }]
}

spec fn distance_excess(max_distance: F64?, distance: F64) -> [Excess] {
  limit = max_distance else return []
  if distance <= limit { [] } else { [Excess { feature: none, difference: distance, limit }] }
}

// Ignoring its sign, the difference passes the target by no more than 1e-9.
pub spec fn within_target(difference: F64, target: F64) -> Bool {
  -target <= difference <= target or difference.abs() - target <= 1e-9
}

// The row gives the feature's target, which is the study's if it has none of its own, and calls it
// met just if the row's own figure meets it.
pub spec fn is_true_verdict(study: Study, feature: Feature, row: FeatureBalance) -> Bool {
  asked = if feature.target is none { study.target } else { feature.target }
  row.feature == feature.name and match (asked, row.target) {
    (none, none) => true
    (some(value), some(target)) => identical(target.value, value)
      and target.is_met
        == (row.after is some(after) and within_target(after.standardized_difference, value))
    else => false
  }
}

// The row shows no difference and no variance ratio, before or after.
pub spec fn is_level(row: FeatureBalance) -> Bool {
  shows_no_difference(row.before) and shows_no_difference(row.after)
}

spec fn shows_no_difference(balance: Balance?) -> Bool {
  figures = balance else return true
  figures.standardized_difference == 0.0 and figures.variance_ratio is none
}

// What the row adds to the total miss, if its target counts.
pub spec fn counted_miss(row: FeatureBalance) -> F64 {
  target = row.target else return 0.0
  after = row.after else return 0.0
  passed_by = after.standardized_difference.abs() - target.value
  if passed_by.is_finite() and passed_by > 1e-9 { passed_by } else { 0.0 }
}

// How much larger the total miss is in `now` than in `was`, over the first `count` features, less
// the copies that have no target of their own.
pub spec fn miss_growth(
  was: [FeatureBalance],
  now: [FeatureBalance],
  steering: [Steering],
  count: Int,
) -> F64 {
  at = count - 1
  if not 0 <= at < min(steering.size, min(was.size, now.size)) { return 0.0 }
  earlier = miss_growth(was, now, steering, at)
  if steering[at] is :mere_copy { return earlier }
  earlier + (counted_miss(now[at]) - counted_miss(was[at]))
}
