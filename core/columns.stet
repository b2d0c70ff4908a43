// One feature's values across a group, as a list of numbers.

import math
import sorted

import ./study { Item, Study }

// The caller's own arithmetic may have left errors of this size in a feature's values, once they're
// scaled down to near 1. That's some dozens of roundings, and may be all that it varies by.
pub const input_rounding = 1e-14

// A power of two, within the range that floats have.
pub type Exponent = Int where -1100 <= it <= 1100

pub fn column_of(items: [Item], feature: Size) -> List<F64> {
  items.map(item => item.values[feature])
}

// The feature's values in both groups, members first.
pub fn whole_column(study: Study, feature: Size) -> List<F64> {
  column_of(study.members, feature) + column_of(study.comparisons, feature)
}

// Whether the values vary only by rounding, if at all.
pub fn is_constant(column: [F64]) -> Bool {
  claim never panics

  column.size < 2
    or deviation_of(centered(scaled_down(column, magnitude(column)))) <= input_rounding
}

// Returns the power of two that the values should be divided by to bring the largest near 1. Their
// squares then neither overflow nor vanish, and dividing by a power of two keeps every digit.
pub fn magnitude(values: [F64]) -> Exponent {
  var largest = 5e-324  // The least float, so that zeros are smaller than any other values.
  for value in values { largest = max(largest, value.abs()) }
  largest.frexp().1
}

pub fn scaled_down(values: [F64], exponent: Exponent) -> List<F64> {
  values.map(value => value.ldexp(-exponent))
}

// Measuring from the first value makes a constant column exactly zero, which a rounded mean
// wouldn't.
pub fn centered(column: [F64]) -> List<F64> {
  offsets = column.map(value => value - column[0])
  mean = math.sum(offsets) / F64(offsets.size)
  offsets.map(offset => offset - mean)
}

// The sample standard deviation of a column whose mean is 0.
pub fn deviation_of(column: [F64]) -> F64 {
  (math.dot(column, column) / F64(column.size - 1)).sqrt()
}

// The median gap from the values' `middle`, among those that differ from it by more than rounding.
// Unlike a standard deviation, one huge value can't inflate it. It's none only for a constant.
pub fn usual_gap(values: [F64], middle: F64) -> F64? {
  rounding = input_rounding * middle.abs()
  median(values.map(value => (value - middle).abs()).filter(gap => gap > rounding))
}

// Of two values in the middle, it returns the lower.
pub fn median(take values: List<F64>) -> F64? {
  if values.is_empty() { return none }
  middle = (values.size - 1) / 2
  sorted.select_nth(edit values, middle, (a, b) => a < b)
  values[middle]
}
