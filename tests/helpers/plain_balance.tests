// The balance figures, worked out another way than the package's, for values of ordinary size.

import math

import comparable { Balance, Item, MatchedSet, Study }

data Weighted { value: F64, weight: F64 }

pub fn balance_before(study: Study, feature: Size) -> Balance? {
  compare(study, feature, whole(study.members, feature), whole(study.comparisons, feature))
}

pub fn balance_after(study: Study, sets: [MatchedSet], feature: Size) -> Balance? {
  var weights = Map<Size, F64>()
  for set in sets {
    for partner in set.partners {
      weights.get_or_insert(partner.index, 0.0) += 1.0 / F64(set.partners.size)
    }
  }

  partners = weights.map((item, weight) => Weighted {
    value: study.comparisons[item].values[feature],
    weight,
  })

  compare(study, feature, whole(sets.map(set => study.members[set.index]), feature), partners)
}

// Whether all four figures agree, apart from rounding.
pub fn is_close(found: Balance?, expected: Balance?) -> Bool {
  a = found else return expected is none
  b = expected else return false
  are_close(a.member_mean, b.member_mean)
    and are_close(a.comparison_mean, b.comparison_mean)
    and are_close(a.standardized_difference, b.standardized_difference)
    and (a.variance_ratio is none) == (b.variance_ratio is none)
    and are_close(a.variance_ratio else 0.0, b.variance_ratio else 0.0)
}

fn are_close(found: F64, expected: F64) -> Bool {
  if not expected.is_finite() { return found == expected }
  found.is_near(expected, 1e-10 * max(1.0, expected.abs()))
}

fn whole(items: [Item], feature: Size) -> List<Weighted> {
  items.map(item => Weighted { value: item.values[feature], weight: 1.0 })
}

fn compare(study: Study, feature: Size, ours: [Weighted], theirs: [Weighted]) -> Balance? {
  if ours.is_empty() or theirs.is_empty() { return none }

  unit = unit_of(study, feature)
  is_rounding = varies_only_by_rounding(study, feature)
  is_constant = is_rounding or (ours + theirs).all(entry => entry.value == ours[0].value)
  Balance {
    member_mean: mean(ours),
    comparison_mean: mean(theirs),
    standardized_difference: if is_constant { 0.0 } else { (mean(ours) - mean(theirs)) / unit },
    variance_ratio: match (variance(ours), variance(theirs)) {
      (some(above), some(below)) if below > 0.0 and not is_rounding => some(above / below)
      else => none
    },
  }
}

fn varies_only_by_rounding(study: Study, feature: Size) -> Bool {
  all = whole(study.members + study.comparisons, feature)
  deviation = (variance(all) else 0.0).sqrt()
  all.any(entry => deviation <= 1e-14 * entry.value.abs())
}

// What a feature's standardized difference is measured in.
pub fn unit_of(study: Study, feature: Size) -> F64 {
  variances =
    [study.members, study.comparisons].filter_map(group => variance(whole(group, feature)))
  (math.sum(variances) / F64(max(variances.size, 1))).sqrt()
}

fn mean(group: [Weighted]) -> F64 {
  math.sum_of(group, entry => entry.weight * entry.value)
    / math.sum_of(group, entry => entry.weight)
}

// A variance is half the mean squared gap between two different items, which needs no correction
// for the size of a sample.
fn variance(group: [Weighted]) -> F64? {
  if group.size < 2 { return none }

  var squares = 0.0, total_weight = 0.0
  for at, a in group {
    for b in group[..at] {
      squares += a.weight * b.weight * (a.value - b.value).powi(2)
      total_weight += a.weight * b.weight
    }
  }

  squares / total_weight / 2.0
}
