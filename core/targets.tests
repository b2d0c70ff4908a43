test "a difference of either sign may pass its target by 1e-9" {
  sign = each(1.0, -1.0)
  expect meets(sign * 0.1000000009, 0.1) and not meets(sign * 0.1000000011, 0.1)
  expect meets(sign * 1e-9, 0.0) and not meets(sign * 1.1e-9, 0.0)
}

test "an infinite difference meets only an infinite target" {
  difference = each(F64.infinity(), -F64.infinity())
  expect meets(difference, F64.infinity()) and not meets(difference, F64.max_value())
}
