// Measures the Mahalanobis distance between items, which discounts correlated features.
//
// Each feature is stripped of whatever the earlier ones already say about it (Gram-Schmidt), and
// what remains is scaled to a standard deviation of 1 over both groups together. The straight-line
// distance along those axes is the Mahalanobis distance, with no matrix to invert.
//
// A study with no more than two items for each axis is the exception. Scaling up what remains would
// push all its items toward the same distance apart, and exactly there if n items have n - 1 axes.
// So there, what remains is measured in standard deviations of the whole feature. Items at the same
// point count as one in that, since repeating a point doesn't fill the space between them.

import ./columns { deviation_of, input_rounding, share_in, whole_column }
import ./copies { Centered }
import ./study { Study, has_complete_items }

data Axis {
  // One for each item, members first, with a mean of 0 and a standard deviation of 1.
  values: List<F64>,

  // How much of that standard deviation may be rounding.
  rounding: F64,

  // The share of its feature's standard deviation that the earlier features don't explain.
  new_share: F64,
}

pub type Space {
  dimensions: Size,

  // Each item's coordinates are side by side.
  member_points: List<F64>,
  comparison_points: List<F64>,

  // The features that are constant, or that follow from the ones before them.
  pub readonly redundant_features: List<Text>,
}

// The space has every coordinate of every item in the study.
pub spec fn Space.fits(self, study: Study) -> Bool {
  @member_points.size == study.members.size * @dimensions
    and @comparison_points.size == study.comparisons.size * @dimensions
}

pub fn Space.of(study: Study) -> Space {
  proved require has_complete_items(study)
  claim never panics
  claim result.fits(study)

  var axes = List<Axis>(), axis_features = List<Size>(), redundant_features = List<Text>()

  // The redundant features that aren't constant.
  var unused = List<Centered>()
  for at, feature in study.features {
    invariant every axis in axes {
      axis.values.size == study.members.size + study.comparisons.size
    }

    invariant every column in unused {
      column.values.size == study.members.size + study.comparisons.size
    }

    column = Centered.of(whole_column(study, at))
    if column is some(varied) and new_axis(varied, axes, unused) is some(axis) {
      axes.push(axis)
      axis_features.push(at)
    } else {
      redundant_features.push(feature.name)
      if column is some(varied) { unused.push(varied) }
    }
  }

  boundary = study.members.size
  scales = if has_few_items(study, axis_features) {
    axes.map(axis => axis.new_share)
  } else {
    axes.map(_ => 1.0)
  }

  Space {
    dimensions: axes.size,
    member_points: points(axes, scales, 0, boundary),
    comparison_points: points(axes, scales, boundary, boundary + study.comparisons.size),
    redundant_features,
  }
}

pub fn Space.distance(self, member: Size, item: Size) -> F64 {
  from = @member_points[member * @dimensions..][..@dimensions]
  to = @comparison_points[item * @dimensions..][..@dimensions]
  var squares = 0.0
  for at in 0..@dimensions {
    gap = from[at] - to[at]
    squares += gap * gap
  }

  squares.sqrt()
}

// Returns the part of a column that the axes don't explain, or none if the column is redundant.
fn new_axis(column: Centered, axes: [Axis], unused: [Centered]) -> Axis? {
  proved require every axis in axes { axis.values.size == column.values.size }
  proved require every other in unused { other.values.size == column.values.size }
  claim never panics
  claim if result is some(axis) { axis.values.size == column.values.size }

  // The second pass removes what rounding left behind in the first.
  var rest = copy column.values, rounding = input_rounding
  for _ in 0..2 {
    for axis in axes {
      share = share_in(rest, axis.values)
      for at in 0..rest.size { rest[at] -= share * axis.values[at] }
      rounding = max(rounding, share.abs() * axis.rounding)
    }
  }

  new_deviation = deviation_of(rest)
  if new_deviation <= max(column.negligible, rounding) { return none }

  // A copy of a redundant feature is redundant too. Those are tried one at a time, since together
  // with the axes, their rounding could explain a real feature away.
  if unused.any(other => column.is_copy_of(other)) { return none }

  Axis {
    values: rest.map(value => value / new_deviation),
    rounding: input_rounding / new_deviation,
    new_share: new_deviation / column.deviation,
  }
}

// Whether there are no more than two items for each of these features. Items with equal values on
// all of them count as one.
fn has_few_items(study: Study, features: [Size]) -> Bool {
  proved require has_complete_items(study) and every at in features { at < study.features.size }
  claim never panics

  boundary = study.members.size
  var different = List<List<F64>>()
  for row in 0..boundary + study.comparisons.size {
    item = if row < boundary { study.members[row] } else { study.comparisons[row - boundary] }
    different.push_unique(features.map(at => item.values[at]))
    if different.size > 2 * features.size { return false }
  }

  true
}

// The coordinates of the items in `from..to`, with each axis multiplied by its scale.
fn points(axes: [Axis], scales: [F64], from: Int, to: Int) -> List<F64> {
  proved require from <= to
  claim result.size == (to - from) * axes.size

  var coordinates = List<F64>()
  for row in from..to {
    for at, axis in axes { coordinates.push(axis.values[row] * scales[at]) }
  }

  coordinates
}
