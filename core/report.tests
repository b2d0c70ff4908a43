import ./reasons { NearMiss }

test rounded {
  0.0         => "0"
  0.012345678 => "0.01235"
  -42.5       => "-42.5"
  1234567.8   => "1234568"
  1e300       => "1e+300"
}

test "a reason names every limit that's broken" {
  excesses = [
    Excess { feature: "sales", difference: 12.34567, limit: 10.0 },
    Excess { feature: none, difference: 2.5, limit: 2.0 },
  ]

  reason = Reason.outside_limits(NearMiss { id: "Elm", index: 0, excesses })
  expect "{reason}"
    == "the nearest is Elm, but sales differs by 12.35 (limit 10) and its distance is 2.5 (limit 2)"
  expect "{Reason.partners_taken(3)}" == "its 3 eligible partners are all taken"
}

test "a difference that's barely over its limit is shown in full" {
  excess = Excess { feature: "rate", difference: F64(1.1) - F64(1.0), limit: 0.1 }
  expect excess_text(excess) == "rate differs by 0.10000000000000009 (limit 0.1)"
}

test shown_as_missed {
  0.4949, 0.1          => "0.49"
  -0.0809, 0.08        => "-0.081"
  0.0849, 0.081        => "0.085"
  0.0761, 0.076        => "0.08"
  0.100000004, 0.1     => "0.100000004"
  -3e-7, 0.0           => "-0.0000003"
  1.2e-9, 0.0          => "0.0000000012"
  -F64.infinity(), 0.1 => "-Infinity"
}
