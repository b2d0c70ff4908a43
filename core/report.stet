// Writes the parts of a result as plain text.

import printf
import unicode

import ./balance { Balance, FeatureBalance }
import ./reasons { Excess, LeftOut, Reason }
import ./sets { MatchedSet }
import ./targets { meets }
import ./warnings { FarValue }

pub fn sets_table(sets: [MatchedSet]) -> Text {
  var rows: List<List<Text>> = [["Member", "Partner", "Distance"]]
  for set in sets {
    for partner in set.partners {
      rows.push([set.id, partner.id, partner.distance.to_fixed(2)])
    }
  }

  unicode.format_table(rows, [:left, :left, :right])
}

pub fn left_out_table(left_out: [LeftOut]) -> Text {
  var rows: List<List<Text>> = [["Left out", "Reason"]]
  for member in left_out { rows.push([member.id, reason_text(member.reason)]) }
  unicode.format_table(rows, [])
}

pub fn reason_text(reason: Reason) -> Text {
  match reason {
    :no_exact_match => "no comparison item agrees on the exact fields"
    :outside_limits(nearest) =>
      "the nearest is {nearest.id}, but {nearest.excesses.map(excess_text).join(" and ")}"
    :partners_taken(1) => "its only eligible partner is taken"
    :partners_taken(count) => "its {count} eligible partners are all taken"
  }
}

fn excess_text(excess: Excess) -> Text {
  subject = if excess.feature is some(name) { "{name} differs by" } else { "its distance is" }

  // Rounding mustn't make a difference look as if it were within its limit.
  short = rounded(excess.difference)
  is_clear = short.to_float() is some(shown) and shown > excess.limit
  "{subject} {if is_clear { short } else { "{excess.difference}" }} (limit {excess.limit})"
}

pub fn balance_table(balance: [FeatureBalance]) -> Text {
  var rows: List<List<Text>> = [
    ["Feature", "When", "Members", "Comparisons", "Std. difference", "Variance ratio"],
  ]

  for row in balance {
    rows.push(balance_row(row.feature, "before", row.before))
    rows.push(balance_row("", "after", row.after))
  }

  unicode.format_table(rows, [:left, :left, :right, :right, :right, :right])
}

fn balance_row(feature: Str, when: Str, balance: Balance?) -> List<Text> {
  figures = balance else return [feature, when, "-", "-", "-", "-"]
  [
    feature,
    when,
    rounded(figures.member_mean),
    rounded(figures.comparison_mean),
    figures.standardized_difference.to_fixed(2),
    figures.variance_ratio.map(ratio => ratio.to_fixed(2)) else "-",
  ]
}

pub fn targets_paragraph(balance: [FeatureBalance], distance: F64, plain_distance: F64) -> Text {
  targets = balance.filter_map(row => row.target)
  met = targets.count(target => target.is_met).with_commas()
  all = targets.size.with_noun("target", "targets")
  distances = "{distance.to_fixed(2)} ({plain_distance.to_fixed(2)} without targets)"
  var paragraph = "Met {met} of {all}, for a total distance of {distances}.\n"
  for row in balance {
    if row.target is some(target) and not target.is_met {
      feature = printf.replace_control_chars(row.feature)
      paragraph.add("Missed {feature}: {miss_text(row.after, target.value)}.\n")
    }
  }

  paragraph
}

fn miss_text(after: Balance?, target: F64) -> Text {
  difference = after?.standardized_difference else return "nobody was matched"
  "its standardized difference is {shown_as_missed(difference, target)} (target {target})"
}

// Keeps two decimals, or the fewest more at which the difference doesn't seem to meet its target.
fn shown_as_missed(difference: F64, target: F64) -> Text {
  // A missed difference is over 1e-9, so this many give all of its 17 digits.
  all_places = 25
  for places in 2..all_places {
    short = difference.to_fixed(places)
    if short.to_float() is some(shown) and not meets(shown, target) { return short }
  }

  difference.to_fixed(all_places)
}

// The value isn't rounded, so that the caller can search their data for it.
pub fn warning_line(far: FarValue) -> Text {
  example = "such as {far.value} for {far.id}"
  printf.replace_control_chars(
    "Check {far.feature}: far values, {example}, make it look better balanced than it is."
  )
}

// Keeps four digits, or all those before the point if there are more.
fn rounded(number: F64) -> Text {
  if 1000.0 <= number.abs() < 1e15 {
    number.to_fixed(0)
  } else {
    printf.format_double(number, 'g', 4)
  }
}
