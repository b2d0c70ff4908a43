// Checks of the rules in NOTES.md that hold with targets or without.

import comparable { Matching, Study }
import ./model { Model }
import ./plain_balance { balance_after, balance_before, is_close }

pub fn expect_common_rules(study: Study, matching: Matching, model: Model) {
  expect_eligible_pairs(study, matching, model)
  expect_none_short_needlessly(study, model)
  expect_every_member_once(study, matching)
  expect_true_reasons(study, matching, model)
  expect_most_pairs(study, model)
  expect_true_balance(study, matching)
}

// Every pair is eligible, and nothing is used too often.
fn expect_eligible_pairs(study: Study, matching: Matching, model: Model) {
  for set in matching.sets {
    expect 1 <= set.partners.size <= study.partners_each
    expect Set.of(set.partners.map(partner => partner.id)).size == set.partners.size
    expect set.partners.map(partner => partner.distance).is_sorted()
    for partner in set.partners {
      expect partner.id == study.comparisons[partner.index].id
      expect model.distances[set.index][partner.index] == partner.distance
    }
  }

  expect model.uses.all(uses => uses <= study.max_uses)
}

// A member is short of partners only if none is available.
fn expect_none_short_needlessly(study: Study, model: Model) {
  for member, partners in model.partners {
    expect partners.size == study.partners_each or model.available(member).is_empty()
  }
}

// Every member comes back once, in order.
fn expect_every_member_once(study: Study, matching: Matching) {
  matched = matching.sets.map(set => (set.index, set.id))
  left_out = matching.left_out.map(member => (member.index, member.id))
  everyone = List.filled_by(study.members.size, at => (Size(at), study.members[at].id))
  expect matched.is_sorted() and left_out.is_sorted()
  expect (matched + left_out).sorted() == everyone
}

fn expect_true_reasons(study: Study, matching: Matching, model: Model) {
  for member in matching.left_out {
    expect member.reason == model.reason(study, member.index)
    expect model.available(member.index).is_empty()
  }
}

// As many members as possible get one partner, then two, and so on.
fn expect_most_pairs(study: Study, model: Model) {
  for set_size in 1..=study.partners_each {
    expect model.partners.sum(items => min(items.size, set_size)) == model.most_pairs(set_size)
  }
}

// The balance is that of the sets, on the scale of the whole groups.
fn expect_true_balance(study: Study, matching: Matching) {
  expect matching.balance.map(row => row.feature) == study.features.map(feature => feature.name)
  for at, row in matching.balance {
    expect is_close(row.before, balance_before(study, at))
    expect is_close(row.after, balance_after(study, matching.sets, at))
  }
}

pub fn expect_true_verdicts(study: Study, matching: Matching) {
  for at, row in matching.balance {
    expect row.target?.value == study.features[at].target
    target = row.target else continue
    expect target.is_met
      == (row.after is some(after) and after.standardized_difference.abs() <= target.value + 1e-9)
  }
}
