// Measures the Mahalanobis distance between items, which discounts correlated features.
//
// Each feature is stripped of whatever the earlier ones already say about it (Gram-Schmidt), and
// what remains is scaled to a standard deviation of 1 over both groups together. The straight-line
// distance along those axes is the Mahalanobis distance, with no matrix to invert.
//
// A study with no more than two items for each axis is the exception. Scaling up what remains would
// push all its items toward the same distance apart, and exactly there if n items have n - 1 axes.
// So there, what remains is measured in standard deviations of the whole feature. Items at the same
// point count as one in that, since repeating a point doesn't fill the space between them.

import math

import ./columns { column_of, input_rounding, magnitude, median, scaled_down, usual_gap }
import ./study { Study, has_complete_items }

// A feature is redundant if less than this share of its usual spread remains. What remains is then
// likely to be rounding, as in a copy in other units that's cut to a few places, and scaling up
// would turn that into a feature of its own.
const least_new_spread = 1e-2

data Axis {
  // One for each item, members first, with a mean of 0 and a standard deviation of 1.
  values: List<F64>,

  // How much of that standard deviation may be rounding.
  rounding: F64,

  // The share of its feature's standard deviation that the earlier features don't explain.
  new_share: F64,
}

pub type Space {
  dimensions: Size,

  // Each item's coordinates are side by side.
  member_points: List<F64>,
  comparison_points: List<F64>,

  // The features that are constant, or that follow from the ones before them.
  pub readonly redundant_features: List<Text>,
}

// The space has every coordinate of every item in the study.
pub spec fn Space.fits(self, study: Study) -> Bool {
  @member_points.size == study.members.size * @dimensions
    and @comparison_points.size == study.comparisons.size * @dimensions
}

pub fn Space.of(study: Study) -> Space {
  proved require has_complete_items(study)
  claim never panics
  claim result.fits(study)

  var axes = List<Axis>(), axis_features = List<Size>(), redundant_features = List<Text>()

  // The axis that each redundant feature would have by itself, unless it's constant.
  var unused_axes = List<Axis>()
  for at, feature in study.features {
    invariant every axis in axes {
      axis.values.size == study.members.size + study.comparisons.size
    }

    invariant every axis in unused_axes {
      axis.values.size == study.members.size + study.comparisons.size
    }

    column = column_of(study.members, at) + column_of(study.comparisons, at)
    if new_axis(column, axes, unused_axes) is some(axis) {
      axes.push(axis)
      axis_features.push(at)
    } else {
      redundant_features.push(feature.name)
      if new_axis(column, [], []) is some(alone) { unused_axes.push(alone) }
    }
  }

  boundary = study.members.size
  is_sparse = has_few_items(study, axis_features)
  Space {
    dimensions: axes.size,
    member_points: points(axes, is_sparse, 0, boundary),
    comparison_points: points(axes, is_sparse, boundary, boundary + study.comparisons.size),
    redundant_features,
  }
}

pub fn Space.distance(self, member: Size, item: Size) -> F64 {
  from = @member_points[member * @dimensions..][..@dimensions]
  to = @comparison_points[item * @dimensions..][..@dimensions]
  var squares = 0.0
  for at in 0..@dimensions {
    gap = from[at] - to[at]
    squares += gap * gap
  }

  squares.sqrt()
}

// Returns the part of a column that the axes don't explain, or none if the column is redundant.
fn new_axis(column: [F64], axes: [Axis], unused_axes: [Axis]) -> Axis? {
  proved require every axis in axes { axis.values.size == column.size }
  proved require every axis in unused_axes { axis.values.size == column.size }
  claim never panics
  claim if result is some(axis) { axis.values.size == column.size }

  if column.size < 2 { return none }

  scaled = scaled_down(column, magnitude(column))
  whole = centered(scaled)
  whole_spread = spread(whole)
  least_spread = least_new_spread * min(whole_spread, try usual_gap(scaled, try median(scaled)))

  // The second pass removes what rounding left behind in the first.
  var rest = copy whole, rounding = input_rounding
  for _ in 0..2 {
    for axis in axes {
      share = axis.share_in(rest)
      for at in 0..rest.size { rest[at] -= share * axis.values[at] }
      rounding = max(rounding, share.abs() * axis.rounding)
    }
  }

  new_spread = spread(rest)
  if new_spread <= max(least_spread, rounding) { return none }

  // A copy of a redundant feature is redundant too. Those are tried one at a time, since together
  // with the axes, their rounding could explain a real feature away.
  for axis in unused_axes {
    share = axis.share_in(whole)
    unexplained = List.filled_by(whole.size, at => whole[at] - share * axis.values[at])
    if spread(unexplained) <= least_spread { return none }
  }

  Axis {
    values: rest.map(value => value / new_spread),
    rounding: input_rounding / new_spread,
    new_share: new_spread / whole_spread,
  }
}

// The multiple of the axis that comes nearest to the column.
fn Axis.share_in(self, column: [F64]) -> F64 {
  math.dot(column, @values) / math.dot(@values, @values)
}

// Measuring from the first value makes a constant column exactly zero, which a rounded mean
// wouldn't.
fn centered(column: [F64]) -> List<F64> {
  offsets = column.map(value => value - column[0])
  mean = math.sum(offsets) / F64(offsets.size)
  offsets.map(offset => offset - mean)
}

// The sample standard deviation of a column whose mean is 0.
fn spread(column: [F64]) -> F64 { (math.dot(column, column) / F64(column.size - 1)).sqrt() }

// Whether there are no more than two items for each of these features. Items with equal values on
// all of them count as one.
fn has_few_items(study: Study, features: [Size]) -> Bool {
  proved require has_complete_items(study) and every at in features { at < study.features.size }
  claim never panics

  boundary = study.members.size
  var different = List<List<F64>>()
  for row in 0..boundary + study.comparisons.size {
    item = if row < boundary { study.members[row] } else { study.comparisons[row - boundary] }
    different.push_unique(features.map(at => item.values[at]))
    if different.size > 2 * features.size { return false }
  }

  true
}

fn points(axes: [Axis], is_sparse: Bool, from: Int, to: Int) -> List<F64> {
  proved require from <= to
  claim result.size == (to - from) * axes.size

  var coordinates = List<F64>()
  for row in from..to {
    for axis in axes {
      coordinates.push(axis.values[row] * if is_sparse { axis.new_share } else { 1.0 })
    }
  }

  coordinates
}
