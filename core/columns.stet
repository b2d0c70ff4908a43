// One feature's values across a group, as a list of numbers.

import ./study { Item }

// A power of two, within the range that floats have.
pub type Exponent = Int where -1100 <= it <= 1100

pub fn column_of(items: [Item], feature: Size) -> List<F64> {
  items.map(item => item.values[feature])
}

// Returns the power of two that the values should be divided by to bring the largest near 1. Their
// squares then neither overflow nor vanish, and dividing by a power of two keeps every digit.
pub fn magnitude(values: [F64]) -> Exponent {
  var largest = 5e-324  // The least float, so that zeros are smaller than any other values.
  for value in values { largest = max(largest, value.abs()) }
  largest.frexp().1
}

pub fn scaled_down(values: [F64], exponent: Exponent) -> List<F64> {
  values.map(value => value.ldexp(-exponent))
}
