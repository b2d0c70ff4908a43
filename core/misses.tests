import math
import random

import ./balance { FeatureBalance, balance_of }
import ./pool { Pool }
import ./sets { matched_sets }
import ./steering { steering_of }
import ../tests/helpers/samples { correlated_rows, line_study, study_of }

fn balance_now(pairing: Pairing) -> List<FeatureBalance> {
  balance_of(pairing.pool.study, matched_sets(pairing))
}

fn shown_miss(pairing: Pairing, target: F64) -> F64 {
  differences = balance_now(pairing).filter_map(row => row.after?.standardized_difference)
  math.sum_of(differences, difference => max(difference.abs() - target, 0.0))
}

test "the misses follow the balance through swaps, in any units" (seed: Int) {
  var rng = random.new(seed)
  unit = [1.0, 1e300, 1e-300][rng.below(3)]
  rows = correlated_rows(edit rng, 13).map(row => row.map(value => value * unit))
  var study = study_of(rows[..3], rows[3..])
  study.partners_each = 2
  study.max_uses = 2
  for edit feature in study.features { feature.target = 0.2 }

  // The members have one partner, two and none.
  pool = Pool.new(study)
  var pairing = Pairing.new(pool)
  for (member, item) in [(0, 0), (1, 0), (1, 1)] { pairing.add(member, item) }

  var misses = Misses.of(pairing, steering_of(pool, balance_now(pairing)))
  for taken in 2..10 {
    member = rng.below(2)
    swap = Swap { member, given_up: pairing.partners[member].keys()[0], taken }
    expected = shown_miss(pairing, 0.2) - misses.gain(swap)
    pairing.remove(member, swap.given_up)
    pairing.add(member, taken)
    misses.record(swap)
    expect shown_miss(pairing, 0.2).is_near(expected, 1e-12)
    expect misses.total().is_near(expected, 1e-12)
  }
}

test "a miss doesn't grow if the difference only changes its sign" {
  middle = F64(each(0..50)) / 7.0
  var study = line_study([middle], [middle - 0.3, middle + 0.3, middle + 0.3000001])
  study.features[0].target = 0.0
  pool = Pool.new(study)
  var pairing = Pairing.new(pool)
  pairing.add(0, 0)

  misses = Misses.of(pairing, steering_of(pool, balance_now(pairing)))
  expect not misses.would_grow(Swap { member: 0, given_up: 0, taken: 1 }, none)
  expect misses.would_grow(Swap { member: 0, given_up: 0, taken: 2 }, none)
}
