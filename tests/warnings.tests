// Tries the warnings of far values through the public call.

import random

import comparable { FarValue, Feature, Item, Study, match_groups }
import ./helpers/samples { line_study, study_of }

fn items(values: [(Str, F64)]) -> List<Item> {
  values.map(((id, value)) => Item { id, values: [value] })
}

fn web_store_study(web: F64) -> Study {
  Study {
    features: [Feature { name: "sales" }],
    members: items([("m", 50.0)]),
    comparisons: items([("a", 48.0), ("b", 52.0), ("c", 55.0), ("web", web)]),
  }
}

fn warning_line(feature: Str, id: Str, value: F64) -> Text {
  "Check {feature}: far values, such as {value} for {id}, make it look better balanced than it is."
}

fn warning_lines(study: Study) -> List<Text> {
  report = "{match_groups(study)}"
  report.lines().filter(line => line.starts_with("Check ")).map(line => copy line)
}

test "a warning gives the feature, and the farthest item's id and value" {
  expect match_groups(web_store_study(5000.0)).warnings
    == [FarValue { feature: "sales", id: "web", value: 5000.0 }]
}

test "no name can put a control character in a warning" {
  var study = web_store_study(5000.25)
  study.features[0].name = "a\nb"
  study.comparisons[3].id = "\u{1b}[2J"
  expect warning_lines(study) == [warning_line("a\u{fffd}b", "\u{fffd}[2J", 5000.25)]
}

test "a report ends with a warning of a far value" {
  expect "{match_groups(web_store_study(5000.0))}".ends_with(
    "-\n\nCheck sales: far values, such as 5000 for web, make it look better balanced than it is."
  )
}

test "a warning needs a standard deviation of more than five usual gaps" {
  expect warning_lines(line_study([50.0, 48.0], [52.0, 55.0, 85.0]))
    == [warning_line("f0", "c2", 85.0)]
  expect warning_lines(line_study([50.0, 48.0], [52.0, 55.0, 84.0])) == []
}

test "with a lone member, the comparisons' own standard deviation is tested too" {
  expect warning_lines(web_store_study(82.0)) == [warning_line("sales", "web", 82.0)]
  expect warning_lines(web_store_study(81.0)) == []
}

test "of two values that are equally far, a warning names the member's" {
  study = Study {
    features: [Feature { name: "change" }],
    members: items([("p", 0.0), ("q", 1000.0)]),
    comparisons: items([("a", -1000.0), ("b", -2.0), ("c", -1.0), ("d", 1.0), ("e", 2.0)]),
  }

  expect warning_lines(study) == [warning_line("change", "q", 1000.0)]
}

test "a standard deviation of exactly five usual gaps gets no warning" {
  expect warning_lines(line_study([0.0], [5.0, 4.0, 4.0, 5.0, 5.0, 4.0, 3.0, 18.0])) == []

  // The groups' variances are 49 and 1.
  expect warning_lines(line_study([-7.0, 0.0, 7.0], [-1.0, 0.0, 1.0])) == []
  expect warning_lines(line_study([-7.0, 0.0, 7.001], [-1.0, 0.0, 1.0])).size == 1
}

test "one far member that makes bad pairs look balanced is warned of" {
  comparisons = List.filled_by(21 * 50, at => F64(40 + at % 21))
  honest = Study { ..line_study([70.0, 72.0, 74.0], comparisons, limit: 20.0), target: 0.1 }
  expect "{match_groups(honest)}".ends_with("its standardized difference is 2.66 (target 0.1).")

  var study = copy honest
  study.members.push(Item { id: "z", values: [999.0] })
  matching = match_groups(study)
  [row] = matching.balance else panic("there's one feature")
  expect matching.left_out.map(member => member.id) == ["z"]
  expect row.after?.standardized_difference.to_fixed(2) == "0.04" and row.target?.is_met == true
  expect warning_lines(study) == [warning_line("f0", "z", 999.0)]
}

test "a placeholder that's over half of the values gets no warning" {
  placeholder = 99999999.0
  comparisons = [10.0, 15.0] + List.filled(5, placeholder)
  matching = match_groups(line_study([90.0, 95.0, placeholder], comparisons))
  expect matching.sets.size == 3 and matching.warnings == []
}

test "a constant gets no warning, even if it varies by rounding" {
  expect warning_lines(line_study([0.3], [0.3, 0.3])) == []
  expect warning_lines(line_study([0.3], [0.3, 0.30000000000000004, 0.300000000000001])) == []
}

test "a rate that's worked out gets no warning, just as if it were typed in" {
  rate = each(0.3, F64(0.1) + F64(0.2))
  expect warning_lines(line_study([0.3, 0.3, rate], [0.3, 0.3, rate, rate, 0.5])) == []
}

test "the largest and smallest floats are warned of together" {
  largest = F64.max_value()
  expect warning_lines(line_study([0.0], [5e-324, 1e-323, largest]))
    == [warning_line("f0", "c2", largest)]

  // The last two are both too far from the median for a float.
  study = line_study([-1.01e308], [-1.02e308, -1.03e308, -1.04e308, 1e308, largest])
  expect warning_lines(study) == [warning_line("f0", "c4", largest)]
}

// The values are whole numbers of a unit that's a power of two, so integers can say what's right.
test "just the features with far values are warned of, in any units" (seed: u32) {
  var rng = random.new(seed)
  count = rng.between(1, 30)
  var columns = List.filled_by(rng.between(1, 6), _ => random_column(edit rng, count))
  columns.push(columns[0].map(value => -value))  // This one is redundant.
  units = columns.map(_ => F64(1).ldexp(rng.between(-1074, 990)))
  rows = List.filled_by(count, row => {
    List.filled_by(columns.size, at => F64(columns[at][row]) * units[at])
  })

  boundary = rng.between(0, count)
  study = study_of(rows[..boundary], rows[boundary..])
  var expected = List<Text>()
  for at, column in columns {
    row = far_row(column, boundary) else continue
    item = (study.members + study.comparisons)[row]
    expected.push(warning_line("f{at}", item.id, item.values[at]))
  }

  expect warning_lines(study) == expected
  expect "{match_groups(study)}".ends_with(expected.join("\n"))
}

// It has plenty of ties, and up to three values that may be far out on either side.
fn random_column(edit rng: random.Rng, count: Size) -> List<Int> {
  (width, far) = (rng.between(0, 4), rng.between(1, Int(10).pow(rng.between(1, 7))))
  var column = List.filled_by(count, _ => rng.between(-width, width))
  for _ in 0..rng.between(0, 3) {
    column[rng.below(count)] = if rng.chance(0.5) { far } else { -far }
  }

  column
}

// The position of the value to warn of, if there is one. The members are those before `boundary`.
fn far_row(column: [Int], boundary: Size) -> Int? {
  usual = try usual_gap(column)
  (members, comparisons) = (column[..boundary], column[boundary..])
  limit = (5 * usual).pow(2)
  is_wide = squares(column) > limit * divisor(column)
    or if members.size < 2 {
      squares(comparisons) > limit * divisor(comparisons)
    } else if comparisons.size < 2 {
      squares(members) > limit * divisor(members)
    } else {
      i128(squares(members)) * divisor(comparisons) + i128(squares(comparisons)) * divisor(members)
        > i128(2 * limit) * divisor(members) * divisor(comparisons)
    }

  if is_wide { gaps(column).find(try gaps(column).max()) } else { none }
}

fn gaps(column: [Int]) -> List<Int> {
  median = column.sorted()[(column.size - 1) / 2]
  column.map(value => (value - median).abs())
}

fn usual_gap(column: [Int]) -> Int? {
  nonzero = gaps(column).filter(gap => gap > 0).sorted()
  nonzero.get((nonzero.size - 1) / 2)
}

// A variance is `squares` over `divisor`: half the mean squared difference between two items.
fn squares(group: [Int]) -> Int { group.sum(a => group.sum(b => (a - b).pow(2))) }
fn divisor(group: [Int]) -> Int { 2 * group.size * (group.size - 1) }

// The unit is read back from the figures shown, so this holds however the balance comes to be
// pooled.
test "a balance that's measured in more than five usual gaps always has a warning" (seed: u32) {
  var rng = random.new(seed)
  few = random_column(edit rng, rng.between(1, 8))
  many = List.filled_by(rng.between(1, 1000), _ => rng.between(-3, 3))
  (members, comparisons) = if rng.chance(0.5) { (few, many) } else { (many, few) }
  matching =
    match_groups(line_study(members.map(value => F64(value)), comparisons.map(value => F64(value))))

  shown = matching.balance[0].before else panic("both groups have items")
  gap = usual_gap(members + comparisons) else return
  if shown.standardized_difference == 0.0 { return }
  unit = (shown.member_mean - shown.comparison_mean) / shown.standardized_difference
  expect unit <= 5.000001 * F64(gap) or matching.warnings.size == 1
}
