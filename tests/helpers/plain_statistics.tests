// The textbook's statistics, and a plain reading of what a copy is. None of it uses the package.

import math

pub fn covariances(rows: [List<F64>]) -> List<List<F64>> {
  means = List.filled_by(rows[0].size, at => math.sum_of(rows, row => row[at]) / F64(rows.size))
  List.filled_by(means.size, a => List.filled_by(means.size, b => {
    math.sum_of(rows, row => (row[a] - means[a]) * (row[b] - means[b])) / F64(rows.size - 1)
  }))
}

// Returns the inverse of the matrix times the vector, by Gauss-Jordan elimination.
pub fn solve(matrix: [List<F64>], vector: [F64]) -> List<F64> {
  size = vector.size
  var rows = List.filled_by(size, at => matrix[at] + [vector[at]])
  for pivot in 0..size {
    for row in 0..size {
      if row == pivot { continue }
      factor = rows[row][pivot] / rows[pivot][pivot]
      for column in 0..=size { rows[row][column] -= factor * rows[pivot][column] }
    }
  }

  List.filled_by(size, at => rows[at][size] / rows[at][at])
}

pub fn deviation(values: [F64]) -> F64 { covariances(values.map(value => [value]))[0][0].sqrt() }

// The lesser of the standard deviation and the median gap from the median, of those that are more
// than rounding.
pub fn plain_spread(values: [F64]) -> F64 {
  median = values.sorted()[(values.size - 1) / 2]
  gaps =
    values.map(value => (value - median).abs()).filter(gap => gap > 1e-14 * median.abs()).sorted()
  min(deviation(values), gaps[(gaps.size - 1) / 2])
}

// Whether the original explains all but a hundredth of the values' spread. Neither may be constant.
pub fn is_copy(values: [F64], original: [F64]) -> Bool {
  matrix = covariances(List.filled_by(values.size, at => [values[at], original[at]]))
  matrix[0][0] - matrix[0][1].powi(2) / matrix[1][1] <= (0.01 * plain_spread(values)).powi(2)
}
