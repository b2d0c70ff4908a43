// Measures the Mahalanobis distance between items, which discounts correlated features.
//
// Each feature is stripped of whatever the earlier ones already say about it (redundancy.stet), and
// what remains is scaled to a standard deviation of 1 over both groups together. The straight-line
// distance along those axes is the Mahalanobis distance, with no matrix to invert.
//
// A study with no more than two items for each axis is the exception. Scaling up what remains would
// push all its items toward the same distance apart, and exactly there if n items have n - 1 axes.
// So there, what remains is measured in standard deviations of the whole feature. Items at the same
// point count as one in that, since repeating a point doesn't fill the space between them.

import ./redundancy { Axis, axes_of }
import ./study { Study, has_complete_items }

pub type Space {
  dimensions: Size,

  // Each item's coordinates are side by side.
  member_points: List<F64>,
  comparison_points: List<F64>,

  // The positions of the features that have no axis.
  pub readonly redundant: List<Size>,
}

// The space has every coordinate of every item in the study, and names only its features.
pub spec fn Space.fits(self, study: Study) -> Bool {
  @member_points.size == study.members.size * @dimensions
    and @comparison_points.size == study.comparisons.size * @dimensions
    and every at in @redundant { at < study.features.size }
}

pub fn Space.of(study: Study) -> Space {
  proved require has_complete_items(study)
  claim never panics
  claim result.fits(study)

  axes = axes_of(study)
  counted = axes.map(axis => axis.feature)
  scales = if has_few_items(study, counted) {
    axes.map(axis => axis.new_share)
  } else {
    axes.map(_ => 1.0)
  }

  boundary = study.members.size
  Space {
    dimensions: axes.size,
    member_points: points(axes, scales, 0, boundary),
    comparison_points: points(axes, scales, boundary, boundary + study.comparisons.size),
    redundant: List
      .filled_by(study.features.size, at => Size(at))
      .filter(at => not counted.has(at)),
  }
}

pub fn Space.distance(self, member: Size, item: Size) -> F64 {
  from = @member_points[member * @dimensions..][..@dimensions]
  to = @comparison_points[item * @dimensions..][..@dimensions]
  var squares = 0.0
  for at in 0..@dimensions {
    gap = from[at] - to[at]
    squares += gap * gap
  }

  squares.sqrt()
}

pub fn Space.redundant_names(self, study: Study) -> List<Text> {
  proved require @fits(study)
  claim never panics

  @redundant.map(at => study.features[at].name)
}

// Whether there are no more than two items for each of these features. Items with equal values on
// all of them count as one.
fn has_few_items(study: Study, features: [Size]) -> Bool {
  proved require has_complete_items(study) and every at in features { at < study.features.size }
  claim never panics

  boundary = study.members.size
  var different = List<List<F64>>()
  for row in 0..boundary + study.comparisons.size {
    item = if row < boundary { study.members[row] } else { study.comparisons[row - boundary] }
    different.push_unique(features.map(at => item.values[at]))
    if different.size > 2 * features.size { return false }
  }

  true
}

// The coordinates of the items in `from..to`, with each axis multiplied by its scale.
fn points(axes: [Axis], scales: [F64], from: Int, to: Int) -> List<F64> {
  proved require from <= to
  claim result.size == (to - from) * axes.size

  var coordinates = List<F64>()
  for row in from..to {
    for at, axis in axes { coordinates.push(axis.values[row] * scales[at]) }
  }

  coordinates
}
