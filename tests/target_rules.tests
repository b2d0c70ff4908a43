// Tries the rules for balance targets on random studies, through the public call.

import math
import random

import comparable { Feature, Matching, Study, match_groups }
import ./helpers/common_rules { expect_common_rules, expect_true_verdicts }
import ./helpers/model { Model }
import ./helpers/plain_balance { unit_of }
import ./helpers/samples {
  correlated_rows, crowded_study, random_study, random_target, study_of, with_feature,
}

test "small studies with targets keep every rule" (seed: Int) {
  expect_target_rules(random_study(seed, 6, 14), seed)
}

test "middling studies with targets keep every rule" (seed: Int) {
  expect_target_rules(random_study(seed, 25, 60), seed)
}

test "studies with targets that outgrow their shortlists keep every rule" {
  set_time_limit(120s)
  seed = each(0..8)
  var study = crowded_study(seed)

  // Swaps need some items to spare, and a feature that the nearest items don't balance best.
  study.members.truncate(study.members.size * 4 / 5)
  var rng = random.new(seed)
  extra = study.members.map(_ => rng.float()) + study.comparisons.map(_ => rng.float() - 0.2)
  expect_target_rules(with_feature(study, Feature { name: "extra" }, extra), seed)
}

// A limit or a shortage of uses gives some of these sets of different sizes.
test "studies with targets whose members share a few items keep every rule" (seed: Int) {
  set_time_limit(120s)
  var rng = random.new(seed)
  (member_count, item_count) = (rng.between(100, 160), rng.between(4, 8))
  rows = correlated_rows(edit rng, member_count + item_count)
  var study = study_of(rows[..member_count], rows[member_count..])
  study.partners_each = rng.between(1, 3)
  study.max_uses = if rng.chance(0.5) { Int.max_value() } else { rng.between(32, 80) }
  if rng.chance(0.5) { study.features[0].limit = 1200.0 }
  expect_target_rules(study, seed)
}

// The larger offsets leave the values only a few digits, so the balance shown is mostly rounding.
test "targets keep their promises on values that barely differ" (seed: Int) {
  offset = each(1e9, 1e15, 3e16)
  var study = random_study(seed, 10, 30)
  for edit member in study.members { member.values[0] += offset }
  for edit item in study.comparisons { item.values[0] += offset }
  expect_no_harm(study, each(0.0, 0.1))
}

// Generated floats include the ends of the range. Other tests show that the rest are refused.
test "targets keep their promises on any finite numbers" (
  members: List<(F64, F64)>,
  comparisons: List<(F64, F64)>,
) {
  expect_no_harm(study_of(finite_rows(members), finite_rows(comparisons)), each(0.0, 0.1))
}

fn finite_rows(rows: [(F64, F64)]) -> List<List<F64>> {
  rows.filter(((a, b)) => a.is_finite() and b.is_finite()).map(((a, b)) => [a, b])
}

// Gives every feature the target, and tries the rules that don't depend on the model's rounding.
fn expect_no_harm(take study: Study, target: F64) {
  plain = match_groups(study)
  for edit feature in study.features { feature.target = target }

  matching = match_groups(study)
  expect_true_verdicts(study, matching)
  expect_no_worse(study, matching, plain)
  expect "{matching}".count("\nMissed ")
    == matching.balance.count(row => row.target?.is_met == false)
}

// Gives most of the study's features a target, and compares the result with the plain one.
fn expect_target_rules(take study: Study, seed: Int) {
  plain = match_groups(study)
  var rng = random.new(~seed)
  for edit feature in study.features {
    if rng.chance(0.8) { feature.target = random_target(edit rng) }
  }

  matching = match_groups(study)
  model = Model.of(study, matching)
  expect_common_rules(study, matching, model)
  expect_true_verdicts(study, matching)
  expect_no_worse(study, matching, plain)

  distances = matching.sets.flat_map(set => set.partners.map(partner => partner.distance))
  expect matching.total_distance.is_near(math.sum(distances), 1e-9)
  expect matching.plain_total_distance == plain.total_distance
  expect plain.plain_total_distance == plain.total_distance

  judge = Judge {
    study,
    matching,
    units: List.filled_by(study.features.size, at => unit_of(study, at)),
  }

  expect_no_helpful_swap(model, judge)
  expect_no_helpful_trade(model, judge)
}

fn expect_no_worse(study: Study, matching: Matching, plain: Matching) {
  expect set_sizes(matching) == set_sizes(plain) and matching.left_out == plain.left_out

  growth = math.exact_sum(misses(study, matching) + misses(study, plain).map(amount => -amount))
  expect matching.sets == plain.sets or growth < 0.0
}

fn set_sizes(matching: Matching) -> List<(Size, Int)> {
  matching.sets.map(set => (set.index, Int(set.partners.size)))
}

fn miss(difference: F64?, target: F64?) -> F64 {
  (some(shown), some(largest)) = (difference, target) else return 0.0
  if shown.abs() <= largest + 1e-9 or not shown.is_finite() { 0.0 } else { shown.abs() - largest }
}

fn misses(study: Study, matching: Matching) -> List<F64> {
  List.filled_by(study.features.size, at => {
    miss(matching.balance[at].after?.standardized_difference, study.features[at].target)
  })
}

// In a set of this size, the item `to` takes the place of `from`.
data Change { set_size: Int, from: Size, to: Size }

data Judge { study: Study, matching: Matching, units: List<F64> }

// How much each feature's miss would grow.
fn Judge.growths(self, changes: [Change]) -> List<F64> {
  List.filled_by(@units.size, at => {
    now = @matching.balance[at].after?.standardized_difference else panic("there's a set to change")
    added = math.sum_of(changes, change => {
      (@study.comparisons[change.to].values[at] - @study.comparisons[change.from].values[at])
        / F64(change.set_size)
    })

    if added == 0.0 { return 0.0 }
    target = @study.features[at].target
    miss(now - added / F64(@matching.sets.size) / @units[at], target) - miss(now, target)
  })
}

// No swap would lower the total miss, or shorten the distance without making a miss larger.
fn expect_no_helpful_swap(model: Model, judge: Judge) {
  for member, items in model.partners {
    for to in model.available(member) {
      for from in items {
        growths = judge.growths([Change { set_size: items.size, from, to }])
        expect math.sum(growths) >= -1e-9
        saving = model.distance(member, from) - model.distance(member, to)
        expect saving <= 1e-9 or growths.any(is_more_than_rounding)
      }
    }
  }
}

// No trade would shorten the distance without making a miss larger.
fn expect_no_helpful_trade(model: Model, judge: Judge) {
  for member, items in model.partners {
    for other, other_items in model.partners[..member] {
      for ours in items {
        for theirs in other_items {
          (some(our_new), some(their_new)) =
            (model.offer(member, theirs), model.offer(other, ours)) else continue
          held = model.distance(member, ours) + model.distance(other, theirs)
          if held - our_new - their_new <= 1e-9 { continue }

          growths = judge.growths([
            Change { set_size: items.size, from: ours, to: theirs },
            Change { set_size: other_items.size, from: theirs, to: ours },
          ])
          expect growths.any(is_more_than_rounding)
        }
      }
    }
  }
}

fn is_more_than_rounding(growth: F64) -> Bool { growth > 1e-14 }
