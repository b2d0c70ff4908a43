// Tries the distance through the public call, with more features than core/space.tests has.

import math
import random

import comparable { Study, match_groups }
import ./helpers/plain_statistics { covariances, solve }
import ./helpers/samples { random_study, study_of }

test "every distance agrees with the textbook's, for up to six features" (seed: Int) {
  var rng = random.new(seed)
  feature_count = rng.between(1, 6)
  rows = random_rows(edit rng, 20, feature_count)
  all = Int.max_value()
  study = Study { ..study_of(rows[..5], rows[5..]), partners_each: all, max_uses: all }
  sets = match_groups(study).sets
  expect sets.map(set => set.partners.size) == [15, 15, 15, 15, 15]

  matrix = covariances(rows)
  for set in sets {
    for partner in set.partners {
      gaps = List.filled_by(feature_count, at => rows[set.index][at] - rows[5 + partner.index][at])
      expect partner.distance.is_near(math.dot(gaps, solve(matrix, gaps)).sqrt(), 1e-9)
    }
  }
}

test "with two items for each feature or fewer, what's new in one isn't scaled up" (seed: u32) {
  var rng = random.new(seed)
  rows = random_rows(edit rng, each(9, 10, 11), 5)
  expect_distance(study_of(rows[..1], rows[1..]), rows, has_few_items: rows.size <= 10)
}

test "equal items count as one toward that, and each counts in the covariance" (seed: u32) {
  var rng = random.new(seed)
  towns = random_rows(edit rng, each(9, 10, 11), 5)
  rows = towns + List.filled_by(rng.between(1, 40), _ => towns[rng.below(towns.size)])

  // A redundant feature tells every item apart, but that doesn't count.
  padded = rows.map(row => row + [row[0] + 1e-9 * rng.float()])
  expect_distance(study_of(padded[..1], padded[1..]), rows, has_few_items: towns.size <= 10)
}

test "items that differ at all count separately, but 0 and -0 are equal" {
  (last, has_few_items) = each((0.0, true), (-0.0, true), (1e-300, false))
  rows: List<List<F64>> = [[5.0, 2.0], [6.0, 3.0], [9.0, 4.0], [1.0, 0.0], [1.0, last]]
  expect_distance(study_of(rows[..1], rows[1..]), rows, has_few_items)
}

// The study has one member. `rows` are its items' values on the features that aren't redundant.
fn expect_distance(study: Study, rows: [List<F64>], has_few_items: Bool) {
  sets = match_groups(Study { ..study, partners_each: Int.max_value() }).sets
  matrix = covariances(rows)
  for partner in sets[0].partners {
    gaps = List.filled_by(matrix.size, at => rows[0][at] - rows[1 + partner.index][at])
    unscaled = List.filled_by(matrix.size, at => {
      slopes = solve(matrix[..at].map(row => copy row[..at]), matrix[at][..at])
      (gaps[at] - math.dot(slopes, gaps[..at])).powi(2) / matrix[at][at]
    })

    squared = if has_few_items { math.sum(unscaled) } else { math.dot(gaps, solve(matrix, gaps)) }
    expect partner.distance.is_near(squared.sqrt(), 1e-9)
  }
}

fn random_rows(edit rng: random.Rng, count: Size, feature_count: Size) -> List<List<F64>> {
  List.filled_by(count, _ => {
    common = rng.normal()
    List.filled_by(feature_count, at => F64(at + 1) * (10.0 + common + 0.5 * rng.normal()))
  })
}

// A power of two changes no digit, so even the ties have to fall the same way.
test "other units for a feature give the same sets" (seed: Int, exponent: i8) {
  study = random_study(seed, 20, 30)
  var changed = copy study
  at = seed.floor_mod(study.features.size)
  factor = F64(1).ldexp(7 * Int(exponent))
  changed.features[at].limit = study.features[at].limit.map(limit => limit * factor)
  for edit item in changed.members { item.values[at] *= factor }
  for edit item in changed.comparisons { item.values[at] *= factor }

  expect match_groups(changed).sets == match_groups(study).sets
}

test "every member gets its near twin, for any number of features and items" (seed: u32) {
  var rng = random.new(seed)
  (weeks, member_count) = (rng.between(1, 52), rng.between(1, 15))
  stores = List.filled_by(member_count + rng.between(5, 20), size => {
    List.filled_by(weeks, _ => 10.0 * F64(size) + 5.0 * rng.float())
  })

  members = stores[..member_count]
  others = stores[member_count..] + stores.last_items(rng.between(0, 2))
  twins = members.map(sales => sales.map(week => week + 0.001 * rng.float()))
  sets = match_groups(study_of(members, others + twins)).sets
  expect sets.size == member_count
  for set in sets { expect set.partners[0].index == others.size + set.index }
}

test "members get stores from their town's near twin, however many stores each town has" (
  seed: u32,
) {
  var rng = random.new(seed)
  feature_count = rng.between(2, 8)
  towns = List.filled_by(rng.between(2, 2 * feature_count - 1), size => {
    List.filled_by(feature_count, _ => 10.0 * F64(size) + 5.0 * rng.float())
  })

  twin = towns[0].map(value => value + 0.1 * rng.float())
  others = towns[1..].flat_map(town => List.filled(rng.between(1, 60), town))
  member_count = rng.between(1, 10)
  study = study_of(List.filled(member_count, towns[0]), others + List.filled(member_count, twin))
  sets = match_groups(study).sets
  expect sets.size == member_count
  expect sets.all(set => set.partners[0].index >= others.size)
}
