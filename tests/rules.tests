// Tries the rules in NOTES.md on random studies, through the public call.

import comparable { Item, Matching, Study, match_groups }
import ../core/pool { Pool }
import ../core/samples { study_of }
import ./plain_balance { balance_after, balance_before, is_close }
import ./model { Model, crowded_study, random_study }

test "small studies keep every rule" (seed: Int) {
  study = random_study(seed, 20, 30)
  expect_every_rule(study, match_groups(study))
}

test "middling studies keep every rule" (seed: Int) {
  study = random_study(seed, 40, 50)
  expect_every_rule(study, match_groups(study))
}

// The model knows nothing of warnings, so they can't have changed a pair, a reason or a figure.
test "studies with a warning keep every rule" (seed: Int, is_member: Bool) {
  var study = random_study(seed, 20, 30)
  edit group = if is_member { study.members } else { study.comparisons }
  for value in [1.0, 2.0, 5000.0] {
    group.push(Item {
      id: "at {value}",
      values: study.features.map(_ => value),
      exact: ["region 0"],
    })
  }

  matching = match_groups(study)
  expect matching.warnings.size == study.features.size
  expect_every_rule(study, matching)
}

test "studies that outgrow their shortlists keep every rule" (seed: Int) {
  set_time_limit(120s)
  study = crowded_study(seed)
  matching = match_groups(study)
  expect_every_rule(study, matching)

  // Somebody had to look past its shortlist.
  shortlists = Pool.new(study).shortlists
  expect matching.sets.any(set => set.partners.any(partner => {
    shortlists[set.index].nearest.all(candidate => candidate.item != partner.index)
  }))
}

fn expect_every_rule(study: Study, matching: Matching) {
  model = Model.of(study, matching)
  expect_common_rules(study, matching, model)
  expect_no_helpful_exchange(model)
}

// The rules that hold with targets or without.
pub fn expect_common_rules(study: Study, matching: Matching, model: Model) {
  expect_eligible_pairs(study, matching, model)
  expect_none_short_needlessly(study, model)
  expect_every_member_once(study, matching)
  expect_true_reasons(study, matching, model)
  expect_most_pairs(study, model)
  expect_true_balance(study, matching)
}

// Every pair is eligible, and nothing is used too often.
fn expect_eligible_pairs(study: Study, matching: Matching, model: Model) {
  for set in matching.sets {
    expect 1 <= set.partners.size <= study.partners_each
    expect Set.of(set.partners.map(partner => partner.id)).size == set.partners.size
    expect set.partners.map(partner => partner.distance).is_sorted()
    for partner in set.partners {
      expect partner.id == study.comparisons[partner.index].id
      expect model.distances[set.index][partner.index] == partner.distance
    }
  }

  expect model.uses.all(uses => uses <= study.max_uses)
}

// A member is short of partners only if none is available.
fn expect_none_short_needlessly(study: Study, model: Model) {
  for member, partners in model.partners {
    expect partners.size == study.partners_each or model.available(member).is_empty()
  }
}

// Every member comes back once, in order.
fn expect_every_member_once(study: Study, matching: Matching) {
  matched = matching.sets.map(set => (set.index, set.id))
  left_out = matching.left_out.map(member => (member.index, member.id))
  everyone = List.filled_by(study.members.size, at => (Size(at), study.members[at].id))
  expect matched.is_sorted() and left_out.is_sorted()
  expect (matched + left_out).sorted() == everyone
}

fn expect_true_reasons(study: Study, matching: Matching, model: Model) {
  for member in matching.left_out {
    expect member.reason == model.reason(study, member.index)
    expect model.available(member.index).is_empty()
  }
}

// As many members as possible get one partner, then two, and so on.
fn expect_most_pairs(study: Study, model: Model) {
  for set_size in 1..=study.partners_each {
    expect model.partners.sum(items => min(items.size, set_size)) == model.most_pairs(set_size)
  }
}

// No exchange between one or two members is left that would help.
fn expect_no_helpful_exchange(model: Model) {
  for member, items in model.partners {
    for item in items { expect model.best_saving(member, item) < 1e-8 }
  }
}

// The balance is that of the sets, on the scale of the whole groups.
fn expect_true_balance(study: Study, matching: Matching) {
  expect matching.balance.map(row => row.feature) == study.features.map(feature => feature.name)
  for at, row in matching.balance {
    expect is_close(row.before, balance_before(study, at))
    expect is_close(row.after, balance_after(study, matching.sets, at))
  }
}

// Generated floats include NaN, the infinities and the ends of the range.
test "any numbers are refused or give bounded distances and no NaN" (
  members: List<(F64, F64)>,
  comparisons: List<(F64, F64)>,
  partners_each: u8,
) {
  study = Study {
    ..study_of(members.map(((a, b)) => [a, b]), comparisons.map(((a, b)) => [a, b])),
    partners_each: 1 + Int(partners_each),
  }

  if not (members + comparisons).all(((a, b)) => a.is_finite() and b.is_finite()) {
    expect match_groups(study) fails :not_finite(_)
    return
  }

  matching = match_groups(study)
  expect matching.sets.size == min(members.size, comparisons.size)

  // The proof that exchanges shorten the total takes this bound as given.
  bound = F64(2 * (members.size + comparisons.size)).sqrt()
  expect matching.sets.all(set => set.partners.all(partner => 0.0 <= partner.distance < bound))

  for row in matching.balance {
    for figures in [row.before, row.after].filter_map(balance => balance) {
      expect figures.member_mean.is_finite() and figures.comparison_mean.is_finite()
      expect not figures.standardized_difference.is_nan()
      expect not (figures.variance_ratio else 0.0).is_nan()
    }
  }
}
