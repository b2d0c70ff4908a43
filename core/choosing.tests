import ./samples { line_study }

test "the fewest candidates come first, then the farthest, then the earliest" {
  // The members have 2, 2, 0, 1 and 2 candidates.
  study = line_study([1.0, 2.0, 50.0, 6.0, 1.0], [0.0, 1.0, 9.0], limit: 3.0)
  expect hardest_first(Pool.new(study)) == [3, 1, 0, 4]
}
