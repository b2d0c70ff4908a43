// Finds the features that were supplied twice. A *copy* is a redundant feature that one earlier
// feature explains by itself, all but a hundredth of its spread.

import math

import ./columns {
  centered, deviation_of, input_rounding, is_constant, magnitude, median, scaled_down, share_in,
  usual_gap, whole_column,
}
import ./study { Study, has_complete_items }

// A feature is redundant if less than this share of its spread remains. What remains is then
// likely to be rounding, as in a copy in other units that's cut to a few places, and scaling up
// would turn that into a feature of its own.
const share_of_spread = 1e-2

// A feature that isn't constant, scaled down to near 1.
pub data Centered {
  // One for each item, members first, with a mean of 0.
  values: List<F64>,
  deviation: F64,

  // Other features explain it if they leave no more than this standard deviation.
  negligible: F64,
}

// It's none for a constant.
pub fn Centered.of(column: [F64]) -> Centered? {
  claim never panics
  claim if result is some(found) { found.values.size == column.size }

  if is_constant(column) { return none }

  scaled = scaled_down(column, magnitude(column))
  values = centered(scaled)
  deviation = deviation_of(values)
  gap = try usual_gap(scaled, try median(scaled))
  Centered { values, deviation, negligible: share_of_spread * min(deviation, gap) }
}

pub fn Centered.is_copy_of(self, original: Centered) -> Bool {
  proved require @values.size == original.values.size
  claim never panics

  share = share_in(@values, original.values)
  squares =
    math.sum_of_pairs(@values, original.values, (ours, theirs) => (ours - share * theirs).powi(2))

  // Beside a far value, even an exact copy's rounding can be more than its usual gap.
  rounding = min(input_rounding, share_of_spread * @deviation)
  (squares / F64(@values.size - 1)).sqrt() <= max(@negligible, rounding)
}

// For each feature, whether its miss stays out of the total miss. That's so for a copy that takes
// the study's target, or its original would count twice.
pub fn uncounted_targets(study: Study, redundant_features: [Text]) -> List<Bool> {
  proved require has_complete_items(study)
  claim never panics
  claim result.size == study.features.size

  // A feature's own target always counts, and so does any on a feature that isn't redundant.
  claim every at, feature in study.features {
    if result[at] {
      feature.target is none and redundant_features.has(feature.name)
    }
  }

  var earlier = List<Centered>(), uncounted = List.filled(study.features.size, false)
  if study.target is none or redundant_features.is_empty() { return uncounted }

  for at, feature in study.features {
    invariant every original in earlier {
      original.values.size == study.members.size + study.comparisons.size
    }

    column = Centered.of(whole_column(study, at)) else continue
    uncounted[at] = feature.target is none
      and redundant_features.has(feature.name)
      and earlier.any(original => column.is_copy_of(original))
    earlier.push(column)
  }

  uncounted
}
