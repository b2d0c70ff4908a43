// Studies for the tests to share.

import random

import ../../core/study { Feature, Item, Study }

// Members are named m0, m1 and so on, comparison items c0, c1, and features f0, f1.
pub fn study_of(members: [List<F64>], comparisons: [List<F64>]) -> Study {
  feature_count = (members.first() else comparisons.first())?.size else 0
  Study {
    features: List.filled_by(feature_count, at => Feature { name: "f{at}" }),
    members: List.filled_by(members.size, at => Item { id: "m{at}", values: members[at] }),
    comparisons: List.filled_by(comparisons.size, at => Item {
      id: "c{at}",
      values: comparisons[at],
    }),
  }
}

// A study with one feature.
pub fn line_study(members: [F64], comparisons: [F64], limit: F64? = none) -> Study {
  study = study_of(members.map(value => [value]), comparisons.map(value => [value]))
  Study { ..study, features: [Feature { name: "f0", limit }] }
}

// The members are p, q and r, and the comparison items a, b, c and d.
pub fn lettered_study(
  features: [Feature],
  members: [List<F64>],
  comparisons: [List<F64>],
) -> Study {
  Study {
    features,
    members: named(members, ["p", "q", "r"]),
    comparisons: named(comparisons, ["a", "b", "c", "d"]),
  }
}

fn named(rows: [List<F64>], ids: [Str]) -> List<Item> {
  List.filled_by(rows.size, at => Item { id: ids[at], values: rows[at] })
}

// Its plain result is p with a and q with c, at a standardized difference of 0.49.
pub fn sales_study(target: F64?, limit: F64? = none) -> Study {
  sales = Feature { name: "sales", limit, target }
  lettered_study([sales], [[10.0], [20.0]], [[7.0], [14.0], [17.0]])
}

// Rows of two correlated features, in very different units.
pub fn correlated_rows(edit rng: random.Rng, count: Size) -> List<List<F64>> {
  List.filled_by(count, _ => {
    size = rng.normal()
    [5000.0 + 900.0 * size, 3.0 + size + 0.4 * rng.normal()]
  })
}

// Makes a study whose items compete for each other, with plenty of ties.
pub fn random_study(seed: Int, max_members: Size, max_comparisons: Size) -> Study {
  var rng = random.new(seed)
  regions = rng.between(1, 2)
  grain = [1.0, 0.1, 0.001][rng.below(3)]
  features = List.filled_by(rng.between(1, 3), at => Feature {
    name: "f{at}",
    limit: if rng.chance(0.5) { F64(rng.below(5)) } else { none },
  })

  member_count = rng.between(0, max_members)
  items = List.filled_by(member_count + rng.between(0, max_comparisons), at => Item {
    id: "item {at}",
    values: features.map(_ => (8.0 * rng.float() / grain).floor() * grain),
    exact: ["region {rng.below(regions)}"],
  })

  Study {
    features,
    exact_fields: ["region"],
    members: items[..member_count],
    comparisons: items[member_count..],
    max_distance: if rng.chance(0.3) { 3.0 * rng.float() } else { none },
    partners_each: if rng.chance(0.5) { 1 } else { rng.between(2, 3) },
    max_uses: if rng.chance(0.5) { 1 } else { rng.between(2, 3) },
  }
}

// Makes a study in which many members want the same few items, so that some have to pass over more
// of them than a shortlist holds. The members are bunched at one end of the comparisons' range.
pub fn crowded_study(seed: Int) -> Study {
  var rng = random.new(seed)
  grain = if rng.chance(0.5) { 0.25 } else { 0.001 }
  features = List.filled_by(rng.between(1, 2), at => Feature {
    name: "f{at}",
    limit: if rng.chance(0.5) { 7.0 } else { none },
  })

  max_uses = rng.between(1, 2)
  partners_each = rng.between(max_uses, 3)
  member_count = rng.between(190, 230) * max_uses / partners_each
  items = List.filled_by(member_count + rng.between(190, 230), at => Item {
    id: "item {at}",
    values: features.map(_ => {
      width = if at < member_count { 1.0 } else { 8.0 }
      (width * rng.float() / grain).floor() * grain
    }),
    exact: [if rng.chance(0.95) { "large" } else { "small" }],
  })

  Study {
    features,
    exact_fields: ["region"],
    members: items[..member_count],
    comparisons: items[member_count..],
    max_distance: if rng.chance(0.3) { 3.0 + rng.float() } else { none },
    partners_each,
    max_uses,
  }
}

pub fn random_target(edit rng: random.Rng) -> F64 {
  [0.0, 0.01, 0.05, 0.2, F64.infinity()][rng.below(5)]
}

// Each item's values, members first.
pub fn rows_of(study: Study) -> List<List<F64>> {
  (study.members + study.comparisons).map(item => item.values)
}

pub fn column(study: Study, at: Size) -> List<F64> { rows_of(study).map(row => row[at]) }

// Adds a feature, with a value for each item, members first. It goes last unless it has a `place`.
pub fn with_feature(
  take study: Study,
  feature: Feature,
  values: [F64],
  place: Size? = none,
) -> Study {
  at = place else study.features.size
  boundary = study.members.size
  study.features.insert(at, feature)
  for row, edit item in study.members { item.values.insert(at, values[row]) }
  for row, edit item in study.comparisons { item.values.insert(at, values[boundary + row]) }
  study
}
