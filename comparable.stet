// Matches each member of one group to similar members of another, under distance limits and exact
// strata, and reports how balanced the matched groups are.

pub module

import printf

import ./core/balance
import ./core/balancing { meet_targets }
import ./core/choosing { choose_pairs }
import ./core/columns { is_constant, whole_column }
import ./core/pool { Pool }
import ./core/reasons
import ./core/report
import ./core/rules {
  eligible, is_level, is_sound_set, is_true_reason, is_true_verdict, miss_growth, times_in,
  times_used,
}
import ./core/sets
import ./core/space { Space }
import ./core/steering { steering_of }
import ./core/study as input
import ./core/targets
import ./core/warnings

pub type Study = input.Study
pub type Feature = input.Feature
pub type Item = input.Item
pub type Problem = input.Problem
pub type BadValue = input.BadValue

pub type MatchedSet = sets.MatchedSet
pub type Partner = sets.Partner

pub type LeftOut = reasons.LeftOut
pub type Reason = reasons.Reason
pub type NearMiss = reasons.NearMiss
pub type Excess = reasons.Excess

pub type FeatureBalance = balance.FeatureBalance
pub type Balance = balance.Balance
pub type Target = targets.Target

pub type FarValue = warnings.FarValue

pub data Matching {
  // A set for each member that has a partner, in the members' order.
  sets: List<MatchedSet>,

  // The other members, in their order, each with its reason.
  left_out: List<LeftOut>,

  // One for each feature, in their order.
  balance: List<FeatureBalance>,

  // The features that add nothing to a distance, because they're constant or follow from the ones
  // before them. Their limits and targets still apply, but the study's target on a copy of one
  // earlier feature plays no part in choosing partners.
  redundant_features: List<Text>,

  // One for each feature whose far values make it look better balanced than it is, in their order.
  warnings: List<FarValue>,

  // The sum of the distances of all the pairs.
  total_distance: F64,

  // What that would be if the study had no targets.
  plain_total_distance: F64,
}

// A matching prints as a report for people to read.
pub Matching is Shown {
  fn text(self) -> Text {
    members = (@sets.size + @left_out.size).with_noun("member", "members")
    var parts: List<Text> = ["Matched {@sets.size.with_commas()} of {members}.\n"]
    if not @sets.is_empty() { parts.push(report.sets_table(@sets)) }
    if not @left_out.is_empty() { parts.push(report.left_out_table(@left_out)) }
    if not @balance.is_empty() { parts.push(report.balance_table(@balance)) }
    if @balance.any(row => row.target is not none) {
      parts.push(report.targets_paragraph(@balance, @total_distance, @plain_total_distance))
    }

    if not @redundant_features.is_empty() {
      names = printf.replace_control_chars(@redundant_features.join(", "))
      parts.push("These add nothing to the distance: {names}\n")
    }

    if not @warnings.is_empty() { parts.push(@warnings.map(report.warning_line).join("\n")) }

    parts.join("\n").trim_end()
  }
}

// Finds partners for the study's members among its comparisons. The same study always gives the
// same answer. It fails only if the study is malformed.
export fn match_groups(study: Study) -> Matching fails Problem {
  spec space = Space.of(study)

  // No study, however odd, makes it panic.
  claim never panics

  // Only a malformed study is refused.
  claim succeeds == input.is_well_formed(study)

  // Every pair agrees on the exact fields and stays within every limit.
  claim if succeeds {
    every set in result.sets { is_sound_set(study, space, set) }
  }

  // No comparison item is used more often than allowed.
  claim if succeeds {
    every item in 0..study.comparisons.size { times_used(result.sets, item) <= study.max_uses }
  }

  // A member is left out only if all of its eligible partners are used up.
  claim if succeeds {
    every left in result.left_out {
      every item in 0..study.comparisons.size {
        if eligible(study, space, left.index, item) {
          times_used(result.sets, item) == study.max_uses
        }
      }
    }
  }

  // The same goes for a member that has fewer partners than were asked for.
  claim if succeeds {
    every set in result.sets {
      set.partners.size == study.partners_each or every item in 0..study.comparisons.size {
        if eligible(study, space, set.index, item) {
          times_in(set, item) == 1 or times_used(result.sets, item) == study.max_uses
        }
      }
    }
  }

  // Those who are left out are real members.
  claim if succeeds {
    every left in result.left_out {
      left.index < study.members.size and left.id == study.members[left.index].id
    }
  }

  // Each of them is given a reason that's true.
  claim if succeeds {
    every left in result.left_out { is_true_reason(study, space, left.index, left.reason) }
  }

  // Nobody is lost, or counted twice.
  claim if succeeds {
    every member in 0..study.members.size {
      result.sets.count(set => set.index == member)
          + result.left_out.count(left => left.index == member)
        == 1
    }
  }

  // A target never costs a member or a partner.
  claim if succeeds {
    plain_partners = choose_pairs(Pool.new(study)).partners
    (every set in result.sets { set.partners.size == plain_partners[set.index].size })
      and every left in result.left_out { plain_partners[left.index].is_empty() }
  }

  // The sets differ from the plain result's only if the total miss is smaller.
  claim if succeeds {
    plain_sets = sets.matched_sets(choose_pairs(Pool.new(study)))
    plain_balance = balance.balance_of(study, plain_sets)
    steering = steering_of(Pool.new(study), plain_balance)
    identical(result.sets, plain_sets)
      or miss_growth(plain_balance, result.balance, steering, study.features.size) < 0.0
  }

  // The balance is that of the sets, and a target is called met exactly when that balance meets it.
  claim if succeeds {
    identical(result.balance, balance.balance_of(study, result.sets))
      and result.balance.size == study.features.size
      and every at, row in result.balance { is_true_verdict(study, study.features[at], row) }
  }

  // A feature that varies only by rounding shows no difference, and so meets any target.
  claim if succeeds {
    every at, row in result.balance {
      if is_constant(whole_column(study, at)) {
        is_level(row) and if row.target is some(target) { target.is_met == (row.after is not none) }
      }
    }
  }

  // The study's target never overrides a feature's own.
  claim if succeeds {
    every at, feature in study.features {
      if feature.target is some(own) {
        result.balance[at].target is some(shown) and identical(shown.value, own)
      }
    }
  }

  input.validate(study)
  pool = Pool.new(study)
  plain = choose_pairs(pool)
  plain_total_distance = plain.total_distance()
  pairing = meet_targets(plain)
  matched = sets.matched_sets(pairing)
  Matching {
    sets: matched,
    left_out: reasons.left_out(pairing),
    balance: balance.balance_of(study, matched),
    redundant_features: pool.space.redundant_names(study),
    warnings: warnings.far_values(study),
    total_distance: pairing.total_distance(),
    plain_total_distance,
  }
}
