// Tries features whose last digits are rounding, through the public call.

import random

import comparable { Feature, Study, match_groups }
import ./helpers/plain_balance { balance_after, balance_before, is_close }
import ./helpers/samples { line_study, random_study, study_of, with_feature }

// The value as it might come out of a sum, with an error of up to 4e-15 of it.
fn worked_out(edit rng: random.Rng, value: F64) -> F64 {
  value * (1.0 + F64(rng.between(-16, 16)) * F64.epsilon())
}

test "a feature that varies only by rounding changes no pair, and misses no target" (seed: Int) {
  var rng = random.new(~seed)
  study = Study { ..random_study(seed, 10, 30), target: [0.0, 0.1][rng.below(2)] }
  level = rng.normal() * F64(10).powi(rng.between(-100, 100))
  values =
    List.filled_by(study.members.size + study.comparisons.size, _ => worked_out(edit rng, level))
  at = rng.between(0, study.features.size)
  var padded = with_feature(study, Feature { name: "level" }, values, place: at)
  if rng.chance(0.5) { padded.features[at].target = 0.0 }

  matching = match_groups(padded)
  expect matching.sets == match_groups(study).sets

  row = matching.balance[at]
  expect row.target?.is_met == (not matching.sets.is_empty())
  expect is_close(row.before, balance_before(padded, at))
  expect is_close(row.after, balance_after(padded, matching.sets, at))
}

test "a feature that varies in its thirteenth digit has a real balance" {
  matching = match_groups(study_of([[1e12]], [[1e12 + 1.0], [1e12 + 2.0], [1e12 + 3.0]]))
  expect matching.balance[0].before?.standardized_difference == -2.0
}

// Most stores have the same fee, and a few may have a far one. The second feature is a rounded
// copy.
test "values get the same warnings, and are as redundant, worked out as typed in" (seed: u32) {
  var rng = random.new(seed)
  unit = rng.normal() * F64(10).powi(rng.between(-100, 100))
  others = [5.0 + rng.float(), 9.0 + rng.float(), F64(10).pow(3.0 * rng.float())]
  typed: List<List<F64>> = List.filled_by(rng.between(10, 60), _ => {
    fee = if rng.chance(0.7) { 7.0 } else { others[rng.below(3)] }
    [unit * fee, unit * fee.round_to(3)]
  })

  computed = typed.map(row => row.map(value => worked_out(edit rng, value)))
  expected = match_groups(study_of(typed[..5], typed[5..]))
  found = match_groups(study_of(computed[..5], computed[5..]))
  expect found.warnings.map(far => far.feature) == expected.warnings.map(far => far.feature)
  expect found.redundant_features == expected.redundant_features
}

test "a gap of over 1e-14 of the median still counts in the usual gap" {
  (gap, warning_count) = each((0.9e-14, 0), (1.1e-14, 1))
  median = each(3.0, -3e-200)
  near = median * (1.0 + gap)
  study = line_study([median, median, median], [median, near, near, 2.0 * median])
  expect match_groups(study).warnings.size == warning_count
}
