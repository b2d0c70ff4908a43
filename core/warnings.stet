// Finds the features whose standard deviation is inflated by far values. Such a feature barely
// counts in the distance, and looks balanced however bad its pairs are.

import math

import ./columns { column_of, input_rounding, magnitude, median, scaled_down, usual_gap }
import ./study { Study, has_complete_items }

// A feature gets a warning if its standard deviation is more than this many usual gaps.
const most_usual_gaps = 5.0

// A warning about a feature. It gives the item that's farthest from the feature's median.
pub data FarValue { feature: Text, id: Text, value: F64 }

pub fn far_values(study: Study) -> List<FarValue> {
  proved require has_complete_items(study)
  claim never panics

  boundary = study.members.size
  var warnings = List<FarValue>()
  for at, feature in study.features {
    row = far_row(column_of(study.members, at) + column_of(study.comparisons, at)) else continue
    item = if row < boundary { study.members[row] } else { study.comparisons[row - boundary] }
    warnings.push(FarValue { feature: feature.name, id: item.id, value: item.values[at] })
  }

  warnings
}

// If a column needs a warning, returns the position of the first of its farthest values.
fn far_row(column: [F64]) -> Int? {
  claim never panics
  claim if result is some(row) { 0 <= row < column.size }

  // The usual gap is found before scaling down, which could make it vanish beside a huge value.
  middle = try median(column)
  exponent = magnitude(column)
  gap = (try usual_gap(column, middle)).ldexp(-exponent)
  origin = middle.ldexp(-exponent)
  offsets = scaled_down(column, exponent).map(value => value - origin)

  // A feature that varies only by rounding is a constant.
  if deviation(offsets) <= max(most_usual_gaps * gap, input_rounding) { return none }
  offsets.find_max_by(offset => offset.abs())
}

// The sample standard deviation of values that are measured from their median. It doesn't use their
// mean, whose rounding could tip whole numbers over the threshold.
fn deviation(offsets: [F64]) -> F64 {
  (count, total) = (F64(offsets.size), math.sum(offsets))
  ((count * math.dot(offsets, offsets) - total * total) / (count * (count - 1.0))).sqrt()
}
