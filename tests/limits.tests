// Tries the edge of a feature's limit through the public call.

import random

import comparable { Feature, Item, Study, match_groups }
import ./helpers/samples { line_study }

// Whether a lone member gets a lone item. If it doesn't, the reason has to be the limit.
fn is_matched(ours: F64, theirs: F64, limit: F64) -> Bool {
  matching = match_groups(line_study([ours], [theirs], limit))
  expect matching.left_out.all(member => member.reason is :outside_limits(_))
  matching.sets.size == 1
}

test "a difference that equals its limit on paper is within it" {
  expect is_matched(4.3, 4.4, 0.1)
  expect is_matched(1.1, 1.0, 0.1)
  expect is_matched(1000000.1, 1000000.3, 0.2)
}

test "a difference that's barely over its limit on paper is outside it" {
  expect not is_matched(4.3, 4.4000000001, 0.1)
}

test "a limit of 0 needs equal values" {
  expect is_matched(0.3, 0.3, 0.0)
  expect not is_matched(0.3, 0.30000000000000004, 0.0)
}

test "a difference that's too large for a float is judged like any other" {
  expect is_matched(1e308, -1e308, F64.infinity())
  expect not is_matched(1e308, -1e308, F64.max_value())
  expect is_matched(F64.max_value(), -1.7e293, F64.max_value())
  expect not is_matched(F64.max_value(), -1.9e293, F64.max_value())
}

test "a reason doesn't list a difference that equals its limit" {
  matching = match_groups(Study {
    features: [Feature { name: "rating", limit: 0.1 }, Feature { name: "sales", limit: 8.0 }],
    members: [Item { id: "m", values: [4.3, 50.0] }],
    comparisons: [Item { id: "c", values: [4.4, 70.0] }],
  })

  expect "{matching.left_out[0].reason}" == "the nearest is c, but sales differs by 20 (limit 8)"
}

test "decimals of any size, sign and length may differ by just their limit" (seed: u32) {
  var rng = random.new(seed)
  for _ in 0..50 {
    exponent = if rng.chance(0.5) { rng.between(-6, 0) } else { rng.between(-307, 289) }
    (start, step) = (random_digits(edit rng), random_digits(edit rng))
    expect is_matched(
      F64.from_decimal(start, exponent),
      F64.from_decimal(start + step, exponent),
      F64.from_decimal(step.abs(), exponent),
    )
  }
}

fn random_digits(edit rng: random.Rng) -> Int {
  largest = Int(10).pow(rng.between(0, 18))
  rng.between(-largest, largest)
}

// Floats hold these whole numbers exactly, in any unit that's a power of two, so integers can say
// what's right. The allowance is from 0 to 4 units.
test "a difference may pass its limit by the allowance, and by no more" (seed: u32) {
  var rng = random.new(seed)
  quadrillion = Int(10).pow(15)
  ours = rng.between(-4 * quadrillion, 4 * quadrillion)
  theirs = if rng.chance(0.5) {
    ours + rng.between(-9, 9)
  } else {
    rng.between(-4 * quadrillion, 4 * quadrillion)
  }

  unit = F64(1).ldexp(rng.between(-900, 900))
  difference = (ours - theirs).abs()
  for over in 0..=min(difference, 5) {
    limit = difference - over
    is_allowed = over * quadrillion <= max(ours.abs(), theirs.abs())
    expect is_matched(F64(ours) * unit, F64(theirs) * unit, F64(limit) * unit)
      == if limit == 0 { ours == theirs } else { is_allowed }
  }
}

test "max_distance gets no allowance" {
  study = line_study([4.3], [4.4, 4.6])
  distance = match_groups(study).sets[0].partners[0].distance
  expect match_groups(Study { ..study, max_distance: distance }).sets.size == 1
  expect match_groups(Study { ..study, max_distance: distance.nextafter(0.0) }).sets.size == 0
}
