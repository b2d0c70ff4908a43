// Decides which features are *redundant*, and so add nothing to the distance. A feature is if:
//
// - it's a constant, or
// - the earlier features that aren't redundant explain it together, or
// - it's a *copy*, which means that one earlier feature explains it by itself.
//
// To *explain* a feature is to leave no more than a hundredth of its spread, or only rounding.

import math

import ./columns {
  centered, deviation_of, input_rounding, is_constant, magnitude, median, scaled_down, usual_gap,
  whole_column,
}
import ./study { Study, has_complete_items }

// So little of a feature's spread is likely to be rounding, as in a copy in other units that's cut
// to a few places. Scaling it up would turn that into a feature of its own.
const negligible_share = 1e-2

// The part of a feature that the earlier ones don't explain.
pub data Axis {
  // The feature's position in the study.
  feature: Size,

  // One for each item, members first, with a mean of 0 and a standard deviation of 1.
  values: List<F64>,

  // How much of that standard deviation may be rounding.
  rounding: F64,

  // The share of its feature's standard deviation that the earlier features don't explain.
  new_share: F64,
}

// A feature that isn't constant, scaled down to near 1.
data Centered {
  feature: Size,

  // One for each item, members first, with a mean of 0.
  values: List<F64>,
  deviation: F64,

  // The lesser of that standard deviation and the usual gap.
  spread: F64,
}

// Returns an axis for each feature that isn't redundant, in their order.
pub fn axes_of(study: Study) -> List<Axis> {
  proved require has_complete_items(study)
  claim never panics
  claim every axis in result { is_axis_of(study, axis) }

  var axes = List<Axis>(), redundant = List<Centered>()
  for at in 0..study.features.size {
    invariant every axis in axes { is_axis_of(study, axis) }
    invariant every column in redundant { has_every_item(study, column.values) }

    column = Centered.of(study, at) else continue

    // The redundant features are tried one at a time, since together with the axes, their rounding
    // could explain a real feature away.
    if column.unexplained_by(axes) is some(axis) and not column.is_copy_of_any(redundant) {
      axes.push(axis)
    } else {
      redundant.push(column)
    }
  }

  axes
}

// Returns those of the given redundant features that are copies. It's apart from `axes_of`, since
// trying each earlier feature is slow in a wide study, and the distance doesn't need to know.
pub fn copies_among(study: Study, redundant: [Size]) -> List<Size> {
  proved require has_complete_items(study)
  claim never panics
  claim every at in result { redundant.has(at) }

  if redundant.is_empty() { return [] }

  var copies = List<Size>(), earlier = List<Centered>()
  for at in 0..study.features.size {
    invariant every column in earlier { has_every_item(study, column.values) }

    column = Centered.of(study, at) else continue
    if redundant.has(at) and column.is_copy_of_any(earlier) { copies.push(at) }
    earlier.push(column)
  }

  copies
}

pub spec fn is_axis_of(study: Study, axis: Axis) -> Bool {
  axis.feature < study.features.size and has_every_item(study, axis.values)
}

spec fn has_every_item(study: Study, values: [F64]) -> Bool {
  values.size == study.members.size + study.comparisons.size
}

// It's none for a constant.
fn Centered.of(study: Study, feature: Size) -> Centered? {
  proved require has_complete_items(study) and feature < study.features.size
  claim never panics
  claim if result is some(found) {
    found.feature == feature and has_every_item(study, found.values)
  }

  column = whole_column(study, feature)
  if is_constant(column) { return none }

  scaled = scaled_down(column, magnitude(column))
  values = centered(scaled)
  deviation = deviation_of(values)
  gap = try usual_gap(scaled, try median(scaled))
  Centered { feature, values, deviation, spread: min(deviation, gap) }
}

// Strips the feature of whatever the axes already say about it (Gram-Schmidt). It's none if they
// explain it.
fn Centered.unexplained_by(self, axes: [Axis]) -> Axis? {
  proved require every axis in axes { axis.values.size == @values.size }
  claim never panics
  claim if result is some(axis) {
    axis.feature == @feature and axis.values.size == @values.size
  }

  // The second pass removes what rounding left behind in the first.
  var rest = copy @values, rounding = input_rounding
  for _ in 0..2 {
    for axis in axes {
      share = share_in(rest, axis.values)
      for at in 0..rest.size { rest[at] -= share * axis.values[at] }
      rounding = max(rounding, share.abs() * axis.rounding)
    }
  }

  new_deviation = deviation_of(rest)
  if @is_negligible(new_deviation, rounding) { return none }

  Axis {
    feature: @feature,
    values: rest.map(value => value / new_deviation),
    rounding: input_rounding / new_deviation,
    new_share: new_deviation / @deviation,
  }
}

fn Centered.is_copy_of_any(self, originals: [Centered]) -> Bool {
  proved require every original in originals { original.values.size == @values.size }
  claim never panics

  // Beside a far value, even an exact copy's rounding can be more than its usual gap.
  rounding = min(input_rounding, negligible_share * @deviation)
  originals.any(original => {
    share = share_in(@values, original.values)
    squares =
      math.sum_of_pairs(@values, original.values, (ours, theirs) => (ours - share * theirs).powi(2))
    @is_negligible((squares / F64(@values.size - 1)).sqrt(), rounding)
  })
}

// Whether other features explain this one, if they leave it with a standard deviation of `left`.
fn Centered.is_negligible(self, left: F64, rounding: F64) -> Bool {
  left <= max(negligible_share * @spread, rounding)
}

// The multiple of the original that comes nearest to the column. Both have a mean of 0.
fn share_in(column: [F64], original: [F64]) -> F64 {
  math.dot(column, original) / math.dot(original, original)
}
