// Compares the two groups on each feature, before matching and after.

import math

import ./columns { Exponent, column_of, is_constant, magnitude, scaled_down, whole_column }
import ./rules { is_level, is_true_verdict }
import ./sets { MatchedSet }
import ./study { Feature, Study, has_complete_items, target_of }
import ./targets { Target, meets }

pub data FeatureBalance {
  feature: Text,

  // All the members against all the comparison items, or none if either group is empty.
  before: Balance?,

  // The matched members against their partners, or none if nobody was matched. A member's partners
  // share one member's weight, and an item counts again for each member that it serves.
  after: Balance?,

  // The feature's own balance target, or else the study's, if there is one.
  target: Target?,
}

pub data Balance {
  member_mean: F64,
  comparison_mean: F64,

  // The members' mean less the comparisons', in pooled standard deviations of the whole groups.
  // Under 0.1 either way is usually called balanced. If the means differ and neither group varies,
  // it's infinite. It's 0 for a feature that varies only by rounding.
  standardized_difference: F64,

  // The members' variance over the comparisons'. It's none if either side has only one item, the
  // comparisons don't vary, or the feature varies only by rounding.
  variance_ratio: F64?,
}

// The mean and variance of a group's values, once they're scaled down by 2^exponent. Each group has
// its own exponent, since a huge value elsewhere would make its squares vanish. The variance is
// none if the group has only one item.
data Moments { mean: F64, variance: F64?, exponent: Exponent }

// A standard deviation, which is `scaled` times 2^exponent.
data Unit { scaled: F64, exponent: Exponent }

// What a feature's standardized difference is measured in. A constant needs no unit, since any
// variance or difference that it has is rounding.
type Scale = constant | varied(Unit)

pub fn balance_of(study: Study, sets: [MatchedSet]) -> List<FeatureBalance> {
  proved require has_complete_items(study)
  proved require every set in sets {
    set.index < study.members.size
      and not set.partners.is_empty()
      and every partner in set.partners { partner.index < study.comparisons.size }
  }

  claim never panics
  claim result.size == study.features.size
  claim every at, row in result { is_true_verdict(study, study.features[at], row) }
  claim every at, row in result {
    if is_constant(whole_column(study, at)) { is_level(row) }
  }

  var member_weights = List.filled(study.members.size, 0.0)
  var comparison_weights = List.filled(study.comparisons.size, 0.0)
  for set in sets {
    member_weights[set.index] = 1.0
    for partner in set.partners {
      comparison_weights[partner.index] += 1.0 / F64(set.partners.size)
    }
  }

  List.filled_by(
    study.features.size,
    at => feature_balance(study, at, member_weights, comparison_weights),
  )
}

fn feature_balance(
  study: Study,
  at: Size,
  member_weights: [F64],
  comparison_weights: [F64],
) -> FeatureBalance {
  proved require has_complete_items(study) and at < study.features.size
  proved require member_weights.size == study.members.size
    and comparison_weights.size == study.comparisons.size
  claim never panics
  claim is_true_verdict(study, study.features[at], result)
  claim if is_constant(whole_column(study, at)) { is_level(result) }

  feature = study.features[at]
  members = column_of(study.members, at)
  comparisons = column_of(study.comparisons, at)
  (some(all_members), some(all_comparisons)) = (whole_moments(members), whole_moments(comparisons))
    else return judged(study, feature, before: none, after: none)

  // The same scale serves afterward, so that only a change in the means can look like progress.
  scale: Scale = if is_constant(whole_column(study, at)) {
    :constant
  } else {
    :varied(pooled_deviation([all_members, all_comparisons]))
  }

  before = compare(all_members, all_comparisons, scale)
  (some(matched), some(partners)) = (
    moments(members, member_weights),
    moments(comparisons, comparison_weights),
  ) else return judged(study, feature, before, after: none)

  judged(study, feature, before, after: compare(matched, partners, scale))
}

fn judged(study: Study, feature: Feature, before: Balance?, after: Balance?) -> FeatureBalance {
  claim is_true_verdict(study, feature, result)

  target = target_of(study, feature).map(value => Target {
    value,
    is_met: after is some(figures) and meets(figures.standardized_difference, value),
  })

  FeatureBalance { feature: feature.name, before, after, target }
}

// Each comparison item's gap from its group's mean, in pooled standard deviations.
pub fn standard_scores(study: Study, at: Size) -> List<F64> {
  proved require has_complete_items(study) and at < study.features.size
  claim never panics
  claim result.size == study.comparisons.size

  comparisons = column_of(study.comparisons, at)
  group = whole_moments(comparisons) else return []
  members = whole_moments(column_of(study.members, at))
  unit = pooled_deviation([members, some(group)].filter_map(found => found))
  scaled_down(comparisons, group.exponent)
    .map(value => standardized_difference(Moments { ..group, mean: value }, group, unit))
}

fn whole_moments(column: [F64]) -> Moments? {
  claim never panics
  claim (result is none) == column.is_empty()

  moments(column, column.map(_ => 1.0))
}

// Returns none if no value has any weight. With equal weights, the variance is the usual one of a
// sample.
fn moments(column: [F64], weights: [F64]) -> Moments? {
  proved require column.size == weights.size
  claim never panics

  first = try weights.find_where(weight => weight > 0.0)
  counted = List.filled_by(column.size, at => if weights[at] > 0.0 { column[at] } else { 0.0 })
  exponent = magnitude(counted)
  values = scaled_down(counted, exponent)

  // Measuring from one of the values keeps a constant's mean exact, and its variance zero.
  origin = values[first]
  total = math.sum(weights)
  mean = origin
    + math.sum_of_pairs(values, weights, (value, weight) => weight * (value - origin)) / total
  if weights.count(weight => weight > 0.0) == 1 {
    return Moments { mean, variance: none, exponent }
  }

  squares = math.sum_of_pairs(values, weights, (value, weight) => weight * (value - mean).powi(2))
  Moments { mean, variance: squares / (total - math.dot(weights, weights) / total), exponent }
}

// Each group that has a variance counts equally, whatever its size.
fn pooled_deviation(groups: [Moments]) -> Unit {
  varied = groups.filter(group => (group.variance else 0.0) > 0.0)
  exponent = varied.map(group => group.exponent).max() else return Unit { scaled: 0.0, exponent: 0 }
  variances =
    groups.filter_map(group => (try group.variance).ldexp(2 * (group.exponent - exponent)))
  Unit { scaled: (math.sum(variances) / F64(variances.size)).sqrt(), exponent }
}

fn compare(members: Moments, comparisons: Moments, scale: Scale) -> Balance {
  (difference, ratio) = match scale {
    :varied(unit) =>
      (standardized_difference(members, comparisons, unit), variance_ratio(members, comparisons))
    :constant => (0.0, none)
  }

  Balance {
    member_mean: members.mean.ldexp(members.exponent),
    comparison_mean: comparisons.mean.ldexp(comparisons.exponent),
    standardized_difference: difference,
    variance_ratio: ratio,
  }
}

fn standardized_difference(members: Moments, comparisons: Moments, unit: Unit) -> F64 {
  exponent = max(members.exponent, comparisons.exponent)
  difference = members.mean.ldexp(members.exponent - exponent)
    - comparisons.mean.ldexp(comparisons.exponent - exponent)
  if difference == 0.0 { 0.0 } else { (difference / unit.scaled).ldexp(exponent - unit.exponent) }
}

fn variance_ratio(members: Moments, comparisons: Moments) -> F64? {
  divisor = try comparisons.variance
  if divisor == 0.0 { return none }
  ((try members.variance) / divisor).ldexp(2 * (members.exponent - comparisons.exponent))
}
