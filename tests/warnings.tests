// Tries the warnings of far values through the public call.

import comparable { Feature, Item, Study, match_groups }

fn items(values: [(Str, F64)]) -> List<Item> {
  values.map(((id, value)) => Item { id, values: [value] })
}

fn sales_study(web: F64) -> Study {
  Study {
    features: [Feature { name: "sales" }],
    members: items([("m", 50.0)]),
    comparisons: items([("a", 48.0), ("b", 52.0), ("c", 55.0), ("web", web)]),
  }
}

fn warning_line(feature: Str, id: Str, value: F64) -> Text {
  "Check {feature}: far values, such as {value} for {id}, make it look better balanced than it is."
}

fn warning_lines(study: Study) -> List<Text> {
  report = "{match_groups(study)}"
  report.lines().filter(line => line.starts_with("Check ")).map(line => copy line)
}

test "a report ends with a warning of a far value" {
  expect "{match_groups(sales_study(5000.0))}".ends_with(
    "-\n\nCheck sales: far values, such as 5000 for web, make it look better balanced than it is."
  )
}

test "a warning needs a standard deviation of more than five usual gaps" {
  expect warning_lines(sales_study(85.0)) == [warning_line("sales", "web", 85.0)]
  expect warning_lines(sales_study(84.0)) == []
}

test "of two values that are equally far, a warning names the member's" {
  study = Study {
    features: [Feature { name: "change" }],
    members: items([("p", 0.0), ("q", 1000.0)]),
    comparisons: items([("a", -1000.0), ("b", -2.0), ("c", -1.0), ("d", 1.0), ("e", 2.0)]),
  }

  expect warning_lines(study) == [warning_line("change", "q", 1000.0)]
}
