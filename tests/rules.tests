// Tries the rules in NOTES.md on random studies, through the public call.

import comparable { Item, Matching, Study, match_groups }
import ../core/pool { Pool }
import ./helpers/common_rules { expect_common_rules }
import ./helpers/model { Model }
import ./helpers/samples { crowded_study, random_study, study_of }

test "small studies keep every rule" (seed: Int) {
  study = random_study(seed, 20, 30)
  expect_every_rule(study, match_groups(study))
}

test "middling studies keep every rule" (seed: Int) {
  study = random_study(seed, 40, 50)
  expect_every_rule(study, match_groups(study))
}

// The model knows nothing of warnings, so they can't have changed a pair, a reason or a figure.
test "studies with a warning keep every rule" (seed: Int, is_member: Bool) {
  var study = random_study(seed, 20, 30)
  edit group = if is_member { study.members } else { study.comparisons }
  for value in [1.0, 2.0, 5000.0] {
    group.push(Item {
      id: "at {value}",
      values: study.features.map(_ => value),
      exact: ["region 0"],
    })
  }

  matching = match_groups(study)
  expect matching.warnings.size == study.features.size
  expect_every_rule(study, matching)
}

test "studies that outgrow their shortlists keep every rule" (seed: Int) {
  set_time_limit(120s)
  study = crowded_study(seed)
  matching = match_groups(study)
  expect_every_rule(study, matching)

  // Somebody had to look past its shortlist.
  shortlists = Pool.new(study).shortlists
  expect matching.sets.any(set => set.partners.any(partner => {
    shortlists[set.index].nearest.all(candidate => candidate.item != partner.index)
  }))
}

fn expect_every_rule(study: Study, matching: Matching) {
  model = Model.of(study, matching)
  expect_common_rules(study, matching, model)
  expect_no_helpful_exchange(model)
}

// No exchange between one or two members is left that would help.
fn expect_no_helpful_exchange(model: Model) {
  for member, items in model.partners {
    for item in items { expect model.best_saving(member, item) < 1e-8 }
  }
}

// Generated floats include NaN, the infinities and the ends of the range.
test "any numbers are refused or give bounded distances and no NaN" (
  members: List<(F64, F64)>,
  comparisons: List<(F64, F64)>,
  partners_each: u8,
) {
  study = Study {
    ..study_of(members.map(((a, b)) => [a, b]), comparisons.map(((a, b)) => [a, b])),
    partners_each: 1 + Int(partners_each),
  }

  if not (members + comparisons).all(((a, b)) => a.is_finite() and b.is_finite()) {
    expect match_groups(study) fails :not_finite(_)
    return
  }

  matching = match_groups(study)
  expect matching.sets.size == min(members.size, comparisons.size)

  // The proof that exchanges shorten the total takes this bound as given.
  bound = F64(2 * (members.size + comparisons.size)).sqrt()
  expect matching.sets.all(set => set.partners.all(partner => 0.0 <= partner.distance < bound))

  for row in matching.balance {
    for figures in [row.before, row.after].filter_map(balance => balance) {
      expect figures.member_mean.is_finite() and figures.comparison_mean.is_finite()
      expect not figures.standardized_difference.is_nan()
      expect not (figures.variance_ratio else 0.0).is_nan()
    }
  }
}
