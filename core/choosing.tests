import ./study { Study }
import ../tests/helpers/samples { line_study, random_study }

test "the fewest candidates come first, then the farthest, then the earliest" {
  // The members have 2, 2, 0, 1 and 2 candidates.
  study = line_study([1.0, 2.0, 50.0, 6.0, 1.0], [0.0, 1.0, 9.0], limit: 3.0)
  expect hardest_first(Pool.new(study)) == [3, 1, 0, 4]
}

fn total_distance(pairing: Pairing) -> F64 {
  var total = 0.0
  for member, items in pairing.partners {
    for item in items { total += pairing.pool.space.distance(member, item) }
  }

  total
}

fn set_sizes(pairing: Pairing) -> List<Int> {
  pairing.partners.map(items => Int(items.size)).sorted()
}

test "exchanges keep the sizes of the sets, and never add distance" (seed: Int) {
  study = random_study(seed, 30, 40)
  pool = Pool.new(study)
  var before = Pairing.new(pool)
  give_out(edit before, hardest_first(pool))
  after = choose_pairs(pool)
  expect set_sizes(after) == set_sizes(before)
  expect after.partners == before.partners or total_distance(after) < total_distance(before)
}

test "the size of the shortlists makes no difference to the pairs" (seed: Int) {
  study = random_study(seed, 30, 40)
  whole = choose_pairs(Pool.new(study, reserves: 40)).partners
  for reserves in [1, 2, 5] {
    expect choose_pairs(Pool.new(study, reserves)).partners == whole
  }
}

test "topping up gives out whatever is available" {
  study = Study { ..line_study([0.0, 9.0], [1.0, 2.0, 8.0, 30.0], limit: 9.0), partners_each: 2 }
  pool = Pool.new(study)
  var pairing = Pairing.new(pool)
  top_up(edit pairing)
  expect pairing.partners == [Set.of([0, 1]), Set.of([2])]
}
