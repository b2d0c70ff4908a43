// Tries features whose last digits are rounding, through the public call.

import random

import comparable { Feature, Study, match_groups }
import math
import ./helpers/plain_balance { balance_after, balance_before, is_close }
import ./helpers/samples {
  correlated_rows, lettered_study, line_study, random_study, sales_study, study_of, with_feature,
}
import ./helpers/summaries { pairs, paragraph }

const summed_rate = F64(0.1) + F64(0.2)

fn rates(typed: Size, summed: Size) -> List<F64> {
  List.filled(typed, 0.3) + List.filled(summed, summed_rate)
}

test "a constant that varies only by rounding doesn't choose the pairs" {
  study = study_of(
    [[10.0, 0.3], [20.0, summed_rate]],
    [[11.0, summed_rate], [19.0, 0.3], [30.0, 0.3], [0.0, summed_rate]],
  )

  expect pairs(study) == "m0:c0 m1:c1"
  expect match_groups(study).redundant_features == ["f1"]
}

test "a mix of 0.3 and 0.1 + 0.2 is balanced like a constant" {
  study = Study { ..line_study(rates(51, 49), rates(49, 51)), target: 0.1 }
  [row] = match_groups(study).balance else panic("there's one feature")
  expect row.before?.standardized_difference == 0.0 and row.before?.variance_ratio is none
  expect row.after?.standardized_difference == 0.0 and row.after?.variance_ratio is none
  expect row.target?.is_met == true
}

fn sales_and_rate() -> Study {
  Study { ..with_feature(sales_study(none), Feature { name: "rate" }, rates(3, 2)), target: 0.1 }
}

test "a feature that varies only by rounding doesn't cost another its balance" {
  expect pairs(sales_and_rate()) == "p:b q:c"
  expect paragraph(sales_and_rate())
    == "Met 2 of 2 targets, for a total distance of 1.34 (1.15 without targets)."
}

test "a limit of 0 still tells 0.3 from 0.1 + 0.2" {
  var study = sales_and_rate()
  study.features[1].limit = 0.0
  expect pairs(study) == "p:a"
}

test "rounding around zero is a real difference, though the same rounding around 0.3 isn't" {
  change = Feature { name: "change" }
  around_zero = lettered_study([change], [[0.0]], [[summed_rate - 0.3], [0.0]])
  real = match_groups(around_zero)
  expect real.redundant_features == [] and pairs(around_zero) == "p:b"
  expect real.balance[0].before?.standardized_difference.to_fixed(2) == "-0.71"
  expect real.balance[0].after?.standardized_difference == 0.0

  around_rate = lettered_study([change], [[0.3]], [[summed_rate], [0.3]])
  level = match_groups(around_rate)
  expect level.redundant_features == ["change"] and pairs(around_rate) == "p:a"
  expect level.balance[0].before?.standardized_difference == 0.0
  expect level.balance[0].after?.standardized_difference == 0.0
}

// The value as it might come out of a sum, with an error of up to 4e-15 of it.
fn worked_out(edit rng: random.Rng, value: F64) -> F64 {
  value * (1.0 + F64(rng.between(-16, 16)) * F64.epsilon())
}

test "a feature that varies only by rounding changes no pair, and misses no target" (seed: Int) {
  var rng = random.new(~seed)
  study = Study { ..random_study(seed, 10, 30), target: [0.0, 0.1][rng.below(2)] }
  level = rng.normal() * F64(10).powi(rng.between(-100, 100))
  values =
    List.filled_by(study.members.size + study.comparisons.size, _ => worked_out(edit rng, level))
  at = rng.between(0, study.features.size)
  var padded = with_feature(study, Feature { name: "level" }, values, place: at)
  if rng.chance(0.5) { padded.features[at].target = 0.0 }

  matching = match_groups(padded)
  expect matching.sets == match_groups(study).sets

  row = matching.balance[at]
  expect row.target?.is_met == (not matching.sets.is_empty())
  expect is_close(row.before, balance_before(padded, at))
  expect is_close(row.after, balance_after(padded, matching.sets, at))
}

test "a feature that varies in its thirteenth digit has a real balance" {
  matching = match_groups(study_of([[1e12]], [[1e12 + 1.0], [1e12 + 2.0], [1e12 + 3.0]]))
  expect matching.balance[0].before?.standardized_difference == -2.0
}

// Most stores have the same fee, and a few may have a far one. The second feature is a rounded
// copy.
test "values get the same warnings, and are as redundant, worked out as typed in" (seed: u32) {
  var rng = random.new(seed)
  unit = rng.normal() * F64(10).powi(rng.between(-100, 100))
  others = [5.0 + rng.float(), 9.0 + rng.float(), F64(10).pow(3.0 * rng.float())]
  typed: List<List<F64>> = List.filled_by(rng.between(10, 60), _ => {
    fee = if rng.chance(0.7) { 7.0 } else { others[rng.below(3)] }
    [unit * fee, unit * fee.round_to(3)]
  })

  computed = typed.map(row => row.map(value => worked_out(edit rng, value)))
  expected = match_groups(study_of(typed[..5], typed[5..]))
  found = match_groups(study_of(computed[..5], computed[5..]))
  expect found.warnings.map(far => far.feature) == expected.warnings.map(far => far.feature)
  expect found.redundant_features == expected.redundant_features
}

test "a gap of over 1e-14 of the median still counts in the usual gap" {
  (gap, warning_count) = each((0.9e-14, 0), (1.1e-14, 1))
  median = each(3.0, -3e-200)
  near = median * (1.0 + gap)
  study = line_study([median, median, median], [median, near, near, 2.0 * median])
  expect match_groups(study).warnings.size == warning_count
}

// It's a constant, a copy or a weighted total, by a sum that rounds differently for each item.
test "a feature that adds nothing on paper gives the same sets, however it's rounded" (seed: u32) {
  var rng = random.new(seed)
  rows = correlated_rows(edit rng, 30)
  origin = F64(10).powi(rng.between(-3, 15))
  weights = rows[0].map(_ => if rng.chance(0.5) { 0.0 } else { rng.normal() })
  padded = rows.map(row => {
    share = rng.float()
    row + [origin * share / 3.0 + origin * (1.0 - share) / 3.0 + math.dot(row, weights)]
  })

  matching = match_groups(study_of(padded[..10], padded[10..]))
  expect matching.redundant_features == ["f2"]
  expect matching.sets == match_groups(study_of(rows[..10], rows[10..])).sets
}
