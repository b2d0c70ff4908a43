test "a difference of either sign may pass its target by 1e-9" {
  sign = each(1.0, -1.0)
  expect meets(sign * 0.1000000009, 0.1) and not meets(sign * 0.1000000011, 0.1)
  expect meets(sign * 1e-9, 0.0) and not meets(sign * 1.1e-9, 0.0)
}

test "an infinite difference meets only an infinite target" {
  difference = each(F64.infinity(), -F64.infinity())
  expect meets(difference, F64.infinity()) and not meets(difference, F64.max_value())
}

test "a miss is all that a finite difference passes its target by, unless it meets it" {
  expect miss(-0.75, 0.25) == 0.5
  expect miss(0.25, 0.75) == 0.0
  expect miss(1e-9, 0.0) == 0.0
  expect miss(2e-9, 0.0) == 2e-9
  expect miss(F64.infinity(), 0.1) == 0.0
  expect miss(F64.infinity(), F64.infinity()) == 0.0
}
