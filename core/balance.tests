import ./sets { Partner }
import ../tests/helpers/samples { line_study }

// Takes each member's partners, and returns the balance of the one feature.
fn balance_with(members: [F64], comparisons: [F64], partners: [List<Size>]) -> FeatureBalance {
  var sets = List<MatchedSet>()
  for member, items in partners {
    if items.is_empty() { continue }
    chosen = items.map(item => Partner { id: "c{item}", index: item, distance: 0.0 })
    sets.push(MatchedSet { id: "m{member}", index: member, partners: chosen })
  }

  balance_of(line_study(members, comparisons), sets)[0]
}

// The two means, the standardized difference and the variance ratio.
fn figures(balance: Balance?) -> Text {
  found = balance else return "none"
  numbers = [found.member_mean, found.comparison_mean, found.standardized_difference]
  ratio = found.variance_ratio.map(value => value.to_fixed(3)) else "none"
  "{numbers.map(number => number.to_fixed(3)).join(" ")} {ratio}"
}

test "before and after are measured in the same unit" {
  // The variances are 4 and 14, so the unit is 3.
  balance = balance_with([6.0, 8.0, 10.0], [0.0, 1.0, 5.0, 8.0, 9.0, 7.0], [[2], [3], []])
  expect figures(balance.before) == "8.000 5.000 1.000 0.286"
  expect figures(balance.after) == "7.000 6.500 0.167 0.444"
}

test "a member's partners share its weight, and a reused item counts again" {
  // The weights are 1.5 and 0.5, so the variance is (1.5 * 1 + 0.5 * 9) / (2 - 2.5 / 2) = 8.
  balance = balance_with([0.0, 4.0], [0.0, 4.0], [[0], [0, 1]])
  expect figures(balance.after) == "2.000 1.000 0.354 1.000"
}

test "there's no balance without two sides" {
  expect figures(balance_with([], [1.0], []).before) == "none"
  expect figures(balance_with([1.0], [], [[]]).before) == "none"

  unmatched = balance_with([1.0], [2.0], [[]])
  expect unmatched.before is not none and unmatched.after is none
}

test "a lone member is measured by the comparisons' standard deviation" {
  expect figures(balance_with([4.0], [0.0, 2.0, 4.0], [[2]]).before) == "4.000 2.000 1.000 none"
}

test "a constant is balanced, and two different constants are infinitely far apart" {
  same = balance_with([0.1, 0.1, 0.1], List.filled(7, 0.1), [[0, 1, 2], [3], [4, 5]])
  expect figures(same.before) == "0.100 0.100 0.000 none"
  expect figures(same.after) == "0.100 0.100 0.000 none"

  apart = balance_with([0.1, 0.1, 0.1], List.filled(7, 0.3), [[0], [1], [2]])
  expect apart.after?.standardized_difference == -F64.infinity()
}

test "huge and tiny values neither overflow nor vanish" {
  unit = each(4e307, 1e-310)
  balance = balance_with([4.0 * unit], [0.0, 2.0 * unit, 4.0 * unit], [[2]])
  before = balance.before else panic("both groups have items")
  expect before.standardized_difference.is_near(1.0, 1e-9)
  expect (before.comparison_mean / unit).is_near(2.0, 1e-9)
}

test "a huge value that isn't matched doesn't wipe out the figures after matching" {
  balance = balance_with([6.0, 8.0], [5.0, 9.0, each(1e200, -F64.max_value())], [[0], [1]])
  expect figures(balance.after) == "7.000 7.000 0.000 0.250"
}

test "a group of huge values doesn't wipe out the other group's figures" {
  balance = balance_with([1e200, 1e200], [1e-200, 3e-200], [[0], [1]])
  before = balance.before else panic("both groups have items")
  expect (before.comparison_mean / 2e-200).is_near(1.0, 1e-9) and before.variance_ratio == 0.0

  // The variances are 0 and 2, so the unit is 1.
  apart = balance_with([1e200, 1e200], [1.0, 3.0], [[0], [1]])
  expect ((apart.after?.standardized_difference else 0.0) / 1e200).is_near(1.0, 1e-9)
}
