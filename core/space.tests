import math
import random

import ../tests/helpers/samples { correlated_rows, study_of }

fn space_of(rows: [List<F64>]) -> Space { Space.of(study_of(rows[..4], rows[4..])) }

fn twelve_rows(seed: u32) -> List<List<F64>> {
  var rng = random.new(seed)
  correlated_rows(edit rng, 12)
}

fn have_same_distances(a: Space, b: Space) -> Bool {
  for member in 0..4 {
    for item in 0..8 {
      if not a.distance(member, item).is_near(b.distance(member, item), 1e-6) { return false }
    }
  }

  true
}

fn covariance(rows: [List<F64>], a: Size, b: Size) -> F64 {
  count = F64(rows.size)
  mean_a = math.sum_of(rows, row => row[a]) / count
  mean_b = math.sum_of(rows, row => row[b]) / count
  math.sum_of(rows, row => (row[a] - mean_a) * (row[b] - mean_b)) / (count - 1.0)
}

test "with one feature, a distance is a number of standard deviations" {
  space = Space.of(study_of([[10.0]], [[20.0], [30.0]]))
  expect space.distance(0, 0).is_near(1.0, 1e-12) and space.distance(0, 1).is_near(2.0, 1e-12)
}

test "a distance agrees with the textbook's inverse covariance matrix" (seed: u32) {
  rows = twelve_rows(seed)
  (xx, xy, yy) = (covariance(rows, 0, 0), covariance(rows, 0, 1), covariance(rows, 1, 1))
  space = space_of(rows)
  for member in 0..4 {
    for item in 0..8 {
      x = rows[member][0] - rows[4 + item][0]
      y = rows[member][1] - rows[4 + item][1]
      squared = (yy * x * x - 2.0 * xy * x * y + xx * y * y) / (xx * yy - xy * xy)
      expect space.distance(member, item).is_near(squared.sqrt(), 1e-9)
    }
  }
}

test "a step along a correlation is shorter than the same step across it" {
  space = Space.of(
    study_of(
      [[0.0, 0.0]],
      [[1.0, 1.0], [1.0, -1.0], [5.0, 5.0], [-5.0, -5.0], [9.0, 9.0], [-9.0, -9.0]],
    )
  )

  expect 5.0 * space.distance(0, 0) < space.distance(0, 1)
}

test "units, origins and the order of the features make no difference" (seed: u32) {
  rows = twelve_rows(seed)
  changed: List<List<F64>> = rows.map(row => [row[1] * 1e300, (row[0] + 1e9) * -1e-300])
  expect have_same_distances(space_of(rows), space_of(changed))
}

test "a copy, a total or a constant adds nothing, and is named" (seed: u32) {
  rows = twelve_rows(seed)
  padded = space_of(rows.map(row => [0.1, row[0], row[0] / 3.0, row[1], row[0] + row[1]]))
  expect have_same_distances(space_of(rows), padded)
  expect padded.redundant == [0, 2, 4]
  expect space_of(rows).redundant.is_empty()
}

test "a feature counts if more than a hundredth of its spread is new" {
  (new, is_redundant) = each((1.1e-2, false), (0.9e-2, true))
  rows: List<List<F64>> = [
    [1.0, 1.0 + new],
    [1.0, 1.0 - new],
    [-1.0, -1.0 + new],
    [-1.0, -1.0 - new],
  ]
  expect space_of(rows + rows).redundant.has(1) == is_redundant
}

test "a feature counts if it varies only in its thirteenth digit" {
  space = Space.of(study_of([[1e12]], [[1e12 + 1.0], [1e12 + 2.0]]))
  expect space.distance(0, 1).is_near(2.0, 1e-12)
}

test "twins are exactly no distance apart" (seed: u32) {
  rows = twelve_rows(seed)
  expect Space.of(study_of([rows[5]], rows)).distance(0, 5) == 0.0
}

test "there may be more features than items" {
  space = Space.of(study_of([[1.0, 5.0, 2.0]], [[2.0, 3.0, 9.0]]))
  expect space.distance(0, 0).is_near(F64(2).sqrt(), 1e-12)
  expect space.redundant == [1, 2]
  expect Space.of(study_of([[1.0]], [])).redundant == [0]
}

test "the largest and smallest floats have a distance" {
  extreme = each(F64.max_value(), 5e-324)
  space = Space.of(study_of([[-extreme]], [[0.0], [extreme]]))
  expect space.distance(0, 1).is_near(2.0, 1e-12)
}
