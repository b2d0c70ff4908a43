// Finds the features whose standard deviation is inflated by far values. Such a feature barely
// counts in the distance, and looks balanced however bad its pairs are.

import math

import ./columns { is_constant, magnitude, median, scaled_down, usual_gap, whole_column }
import ./study { Study, has_complete_items }

// A feature gets a warning if its standard deviation is more than this many usual gaps. It has two:
// the distance's, over all the items together, and the balance's, where each group counts equally.
const most_usual_gaps = 5.0

// A warning about a feature. It gives the item that's farthest from the feature's median.
pub data FarValue { feature: Text, id: Text, value: F64 }

pub fn far_values(study: Study) -> List<FarValue> {
  proved require has_complete_items(study)
  claim never panics

  boundary = study.members.size
  var warnings = List<FarValue>()
  for at, feature in study.features {
    row = far_row(whole_column(study, at), boundary) else continue
    item = if row < boundary { study.members[row] } else { study.comparisons[row - boundary] }
    warnings.push(FarValue { feature: feature.name, id: item.id, value: item.values[at] })
  }

  warnings
}

// If a column needs a warning, returns the position of the first of its farthest values. The
// members' values are those before `boundary`.
fn far_row(column: [F64], boundary: Size) -> Int? {
  proved require boundary <= column.size
  claim never panics
  claim if result is some(row) { 0 <= row < column.size }

  if is_constant(column) { return none }

  // The usual gap is found before scaling down, which could make it vanish beside a huge value.
  middle = try median(column)
  exponent = magnitude(column)
  gap = (try usual_gap(column, middle)).ldexp(-exponent)
  origin = middle.ldexp(-exponent)
  offsets = scaled_down(column, exponent).map(value => value - origin)

  overall = try variance(offsets)
  groups = [variance(offsets[..boundary]), variance(offsets[boundary..])].filter_map(found => found)
  pooled = if groups.is_empty() { 0.0 } else { math.sum(groups) / F64(groups.size) }
  if max(overall, pooled).sqrt() <= most_usual_gaps * gap { return none }
  offsets.find_max_by(offset => offset.abs())
}

// The sample variance of two or more values that are measured from their column's median. It
// doesn't use their mean, as the balance does, since its rounding could tip whole numbers over the
// threshold.
fn variance(offsets: [F64]) -> F64? {
  if offsets.size < 2 { return none }
  (count, total) = (F64(offsets.size), math.sum(offsets))
  (count * math.dot(offsets, offsets) - total * total) / (count * (count - 1.0))
}
