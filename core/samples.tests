// Studies for the tests to share.

import random

import ./study { Feature, Item, Study }

// Members are named m0, m1 and so on, comparison items c0, c1, and features f0, f1.
pub fn study_of(members: [List<F64>], comparisons: [List<F64>]) -> Study {
  feature_count = (members.first() else comparisons.first())?.size else 0
  Study {
    features: List.filled_by(feature_count, at => Feature { name: "f{at}" }),
    members: List.filled_by(members.size, at => Item { id: "m{at}", values: members[at] }),
    comparisons: List.filled_by(comparisons.size, at => Item {
      id: "c{at}",
      values: comparisons[at],
    }),
  }
}

// Rows of two correlated features, in very different units.
pub fn correlated_rows(edit rng: random.Rng, count: Size) -> List<List<F64>> {
  List.filled_by(count, _ => {
    size = rng.normal()
    [5000.0 + 900.0 * size, 3.0 + size + 0.4 * rng.normal()]
  })
}

// A study with one feature.
pub fn line_study(members: [F64], comparisons: [F64], limit: F64? = none) -> Study {
  study = study_of(members.map(value => [value]), comparisons.map(value => [value]))
  Study { ..study, features: [Feature { name: "f0", limit }] }
}
