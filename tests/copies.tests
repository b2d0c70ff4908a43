// Tries features that are supplied twice, through the public call: first in the distance, and then
// under targets.

import random

import comparable { Feature, Study, Target, match_groups }
import ./helpers/common_rules { expect_true_verdicts }
import ./helpers/plain_statistics { deviation, is_copy, plain_spread }
import ./helpers/samples {
  column, correlated_rows, lettered_study, random_study, random_target, rows_of, sales_study,
  study_of, with_feature,
}
import ./helpers/summaries { outcome, pairs, paragraph }

test "an area that's supplied again in whole square feet doesn't change the pairs" {
  rows: List<List<F64>> = [902.0, 903.0, 860.0, 500.0, 700.0, 1100.0, 1300.0].map(area => [
    area,
    (10.7639 * area).round(),
  ])
  expect pairs(study_of(rows[..1], rows[1..])) == "m0:c0"
}

// Floor areas in whole square metres, and again in whole square feet.
fn areas_study() -> Study {
  study_of(
    [[612.0, 6592.0], [746.0, 8026.0], [959.0, 10319.0]],
    [[689.0, 7421.0], [803.0, 8647.0], [872.0, 9382.0], [1020.0, 10983.0], [1105.0, 11890.0]],
  )
}

test "an area that's rounded in both of its units gives the pairs of the first alone" {
  expect pairs(areas_study()) == "m0:c0 m1:c1 m2:c3"
  expect match_groups(areas_study()).redundant_features == ["f1"]
}

test "a second area that's new by 0.0126 of its spread counts" {
  var study = areas_study()
  study.comparisons[0].values[1] = 7481.0
  expect match_groups(study).redundant_features == []
}

// Eight rows of three features that are uncorrelated, and equally spread.
fn corners() -> List<[F64; 3]> {
  List.filled_by(8, at => [F64(at % 2), F64(at / 2 % 2), F64(at / 4)])
}

test "a copy of a redundant feature is redundant, though their roundings add up" {
  rows: List<List<F64>> = corners().map(([x, y, z]) => [x, x + 0.009 * y, x + 0.009 * (y + z)])
  expect match_groups(study_of(rows[..4], rows[4..])).redundant_features == ["f1", "f2"]
}

test "what was too little to count in a redundant feature still counts by itself" {
  rows: List<List<F64>> = corners().map(([x, y, _]) => [x, x + 0.009 * y, y])
  expect match_groups(study_of(rows[..4], rows[4..])).redundant_features == ["f1"]
}

test "a feature that's supplied twice gives the same sets, and is named" (seed: Int) {
  study = random_study(seed, 20, 30)
  again = column(study, seed.floor_mod(study.features.size)).map(value => 32.0 + 1.8 * value)
  changed = with_feature(study, Feature { name: "again" }, again)

  (once, twice) = (match_groups(study), match_groups(changed))
  expect twice.sets == once.sets
  expect twice.redundant_features == once.redundant_features + ["again"]
}

test "a feature is redundant after a copy of it that lost digits to a far origin" (seed: u32) {
  var rng = random.new(seed)
  origin = F64(10).powi(rng.between(0, 13))
  rows: List<List<F64>> = correlated_rows(edit rng, 30).map(row => [origin + row[1], row[1]])
  expect match_groups(study_of(rows[..10], rows[10..])).redundant_features == ["f1"]
}

test "only a rounded copy is redundant, however far out one item is" (seed: u32) {
  var rng = random.new(seed)
  var rows = correlated_rows(edit rng, 60)
  rows[rng.below(60)] = List.filled(2, F64(10).powi(rng.between(0, 11)))
  (factor, step) = (1.0 + 10.0 * rng.float(), F64(10).powi(rng.between(-8, -1)))
  for edit row in rows { row.push((factor * row[0] / step).round() * step) }

  expect match_groups(study_of(rows[..10], rows[10..])).redundant_features == ["f2"]
}

test "a copy that's rounded by under a hundredth of its spread changes no set" (seed: u32) {
  expect_harmless_copies(seed)
}

test "a feature that would count doesn't if it's a copy of an earlier copy" {
  expect_harmless_copies(2675213593)
}

test "a copy's rounding is measured as a sample standard deviation" {
  expect_harmless_copies(3722172566)
}

// The third feature is new by up to two hundredths, so some of the originals are redundant too.
fn expect_harmless_copies(seed: u32) {
  var rng = random.new(seed)
  novelty = 0.02 * rng.float()
  rows = correlated_rows(edit rng, rng.between(4, 60))
    .map(row => row + [row[0] + 600.0 * novelty * rng.normal(), rng.normal()])

  for original in 0..4 {
    factor = 10.0 * rng.normal()
    values = rows.map(row => factor * row[original])

    // Rounding moves a value by up to half a step.
    step = 0.0199 * plain_spread(values)
    rounded = values.map(value => (value / step).round() * step)
    place = rng.between(original + 1, 4)
    study = split_study(rows)
    twice = match_groups(with_feature(study, Feature { name: "copy" }, rounded, place))

    // Among a few items, the rounding's sample standard deviation can be more than half a step.
    errors = List.filled_by(rows.size, at => rounded[at] - values[at])
    if deviation(errors) >= 0.01 * plain_spread(rounded) {
      if place == 1 {
        expect twice.redundant_features.has("copy") == is_copy(rounded, values)
      }

      continue
    }

    // If the third feature is in turn a copy of the copy, it has to add nothing, like a constant.
    is_copied_again = place <= 2 and is_copy(rows.map(row => row[2]), rounded)
    once = match_groups(
      if is_copied_again {
        split_study(rows.map(row => [row[0], row[1], 0.0, row[3]]))
      } else {
        study
      }
    )

    expect twice.sets == once.sets
    expect twice.redundant_features.sorted() == ["copy"] + once.redundant_features
  }
}

fn split_study(rows: [List<F64>]) -> Study {
  study_of(rows[..rows.size / 3], rows[rows.size / 3..])
}

fn twice_sales() -> List<F64> { column(sales_study(none), 0).map(sales => 2.0 * sales) }

test "a copy's own target applies" {
  study = with_feature(sales_study(none), Feature { name: "copy", target: 0.1 }, twice_sales())
  expect pairs(study) == "p:b q:c"
  expect "{match_groups(study)}".ends_with("""
    Met 1 of 1 target, for a total distance of 1.34 (1.15 without targets).

    These add nothing to the distance: copy
    """)
}

test "a copy shows the study's target, but its miss plays no part in choosing partners" {
  var study = with_feature(sales_study(F64.infinity()), Feature { name: "copy" }, twice_sales())
  study.target = 0.1
  expect match_groups(study).redundant_features == ["copy"]
  expect match_groups(study).balance[1].target == Target { value: 0.1, is_met: false }
  expect pairs(study) == "p:a q:c" and outcome(study) == "0.49 met, 0.49 missed"
}

test "a copy's limit outranks its original's target" {
  var study = with_feature(sales_study(none), Feature { name: "copy", limit: 6.0 }, twice_sales())
  study.target = 0.1
  expect pairs(study) == "p:a q:c" and outcome(study) == "0.49 missed, 0.49 missed"
}

test "of two features that explain each other, the later is the copy" {
  study = Study { ..sales_study(F64.infinity()), target: 0.1 }
  shortfalls = column(study, 0).map(sales => 100.0 - sales)

  sales_first = with_feature(study, Feature { name: "shortfall" }, shortfalls)
  expect match_groups(sales_first).redundant_features == ["shortfall"]
  expect pairs(sales_first) == "p:a q:c" and outcome(sales_first) == "0.49 met, -0.49 missed"

  sales_last = with_feature(study, Feature { name: "shortfall" }, shortfalls, place: 0)
  expect match_groups(sales_last).redundant_features == ["sales"]
  expect pairs(sales_last) == "p:b q:c"
  expect paragraph(sales_last)
    == "Met 2 of 2 targets, for a total distance of 1.34 (1.15 without targets)."
}

test "a feature that's supplied twice counts once, unless the copy has a target of its own" {
  var once = lettered_study(
    [Feature { name: "sales" }, Feature { name: "area" }],
    [[10.0, 5.0], [20.0, 9.0]],
    [[24.0, 12.0], [10.0, 4.0], [9.0, 11.0], [19.0, 7.0]],
  )

  once.target = 0.1
  var twice = with_feature(once, Feature { name: "copy" }, column(once, 1).map(area => 10.0 * area))
  expect pairs(once) == "p:b q:d" and pairs(twice) == "p:b q:d"
  expect paragraph(twice) == """
    Met 1 of 3 targets, for a total distance of 1.01 (1.01 without targets).
    Missed area: its standardized difference is 0.46 (target 0.1).
    Missed copy: its standardized difference is 0.46 (target 0.1).
    """

  twice.features[2].target = 0.1
  expect pairs(twice) == "p:b q:a"
}

test "the study's target counts on a redundant feature that isn't a copy" {
  parts = lettered_study(
    [Feature { name: "sales" }, Feature { name: "costs" }],
    [[10.0, 5.0], [20.0, 9.0]],
    [[11.0, 2.0], [14.0, 11.0], [13.0, 12.0], [18.0, 1.0]],
  )

  profits = rows_of(parts).map(row => row[0] - row[1])
  study = Study { ..with_feature(parts, Feature { name: "profit" }, profits), target: 0.25 }
  expect match_groups(study).redundant_features == ["profit"]
  expect pairs(study) == "p:c q:d" and outcome(study).count(" met") == 3
}

test "the study's target is the same as typing it on each feature that has none, except a copy" (
  seed: Int,
) {
  var study = random_study(seed, 10, 30), rng = random.new(~seed)

  // These are copies, near copies and totals, of each other too.
  for _ in 0..rng.between(0, 3) {
    (first, second) = (any_column(edit rng, study), any_column(edit rng, study))
    share = [0.0, 0.03 * rng.float(), 1.0][rng.below(3)]
    values = List.filled_by(first.size, at => 1.8 * (first[at] + share * second[at]))
    study = with_feature(study, Feature { name: "derived {study.features.size}" }, values)
  }

  for edit feature in study.features {
    if rng.chance(0.4) { feature.target = random_target(edit rng) }
  }

  target = random_target(edit rng)
  said_once = match_groups(Study { ..study, target })
  shown = study.features.map(feature => Feature { ..feature, target: feature.target else target })
  expect_true_verdicts(Study { ..study, features: shown }, said_once)

  var expected = copy said_once
  for at in 0..study.features.size {
    if study.features[at].target is none and has_original(study, at) {
      expected.balance[at].target = none
    } else {
      study.features[at] = shown[at]
    }
  }

  expect expected == match_groups(study)
}

fn any_column(edit rng: random.Rng, study: Study) -> List<F64> {
  column(study, rng.below(study.features.size))
}

fn varies(values: [F64]) -> Bool { values.any(value => not value.is_near(values[0], 1e-9)) }

fn has_original(study: Study, at: Size) -> Bool {
  values = column(study, at)
  earlier = List.filled_by(at, other => column(study, other))
  varies(values) and earlier.any(original => varies(original) and is_copy(values, original))
}

// The originals include a total, which is redundant itself, and a feature with far values.
test "a copy changes no pair, wherever it's listed after its original" (seed: u32) {
  var rng = random.new(seed)
  var rows = correlated_rows(edit rng, 60).map(row => row + [row[0] + 900.0 * row[1], rng.normal()])
  for _ in 0..rng.between(0, 2) { rows[rng.below(60)][3] = F64(10).powi(rng.between(0, 20)) }
  var study = Study { ..study_of(rows[..15], rows[15..]), target: random_target(edit rng) }
  for edit feature in study.features {
    if rng.chance(0.2) { feature.target = random_target(edit rng) }
  }

  once = match_groups(study)
  for original in 0..4 {
    factor = 10.0 * rng.normal()
    exact = rows.map(row => 32.0 + factor * row[original])
    step = 0.015 * plain_spread(exact)
    values = if rng.chance(0.5) { exact } else { exact.map(value => (value / step).round() * step) }
    twice =
      with_feature(study, Feature { name: "copy" }, values, place: rng.between(original + 1, 4))
    expect match_groups(twice).sets == once.sets
  }
}

test "a copy that's let off the study's target changes no pair" (seed: Int) {
  once = Study { ..random_study(seed, 10, 30), target: each(0.0, 0.1) }
  again = column(once, 0).map(value => 32.0 + 1.8 * value)
  twice = with_feature(once, Feature { name: "again", target: F64.infinity() }, again)
  expect match_groups(twice).sets == match_groups(once).sets
}
