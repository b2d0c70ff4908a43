fn sample() -> Study {
  Study {
    features: [Feature { name: "sales", limit: 5.0 }, Feature { name: "area" }],
    exact_fields: ["region"],
    members: [Item { id: "a", values: [1.0, 2.0], exact: ["north"] }],
    comparisons: [Item { id: "x", values: [3.0, 4.0], exact: ["south"] }],
  }
}

// Puts the item in one group or the other.
fn sample_with(item: Item, is_member: Bool) -> Study {
  var study = sample()
  if is_member { study.members.push(item) } else { study.comparisons.push(item) }
  study
}

test "a sound study is accepted, even with nothing in it" {
  expect validate(sample()) succeeds
  expect validate(Study { features: [], members: [], comparisons: [] }) succeeds
}

test "a limit may be zero or infinite" {
  limit = each(0.0, F64.infinity())
  var study = Study { ..sample(), max_distance: limit }
  study.features[1].limit = limit
  expect validate(study) succeeds
}

test "a limit can't be negative or NaN" {
  limit = each(-0.001, F64.nan())
  var study = sample()
  study.features[1].limit = limit
  expect validate(study) fails :bad_limit("area")
  expect validate(Study { ..sample(), max_distance: limit }) fails :bad_max_distance
}

test "a target may be zero or infinite" {
  var study = sample()
  study.features[1].target = each(0.0, F64.infinity())
  expect validate(study) succeeds
}

test "a target can't be negative or NaN" {
  var study = sample()
  study.features[1].target = each(-0.1, -F64.infinity(), F64.nan())
  expect validate(study) fails :bad_target("area")
}

test "the study's target may be zero or infinite" {
  expect validate(Study { ..sample(), target: each(0.0, F64.infinity()) }) succeeds
}

test "the study's target can't be negative or NaN, even if no feature would take it" {
  var study = Study { ..sample(), target: each(-0.1, -F64.infinity(), F64.nan()) }
  expect validate(study) fails :bad_study_target

  for edit feature in study.features { feature.target = 0.1 }
  expect validate(study) fails :bad_study_target

  expect validate(Study {
    ..study,
    features: [],
    members: [],
    comparisons: [],
  }) fails :bad_study_target
}

test "counts start at one" {
  count = each(0, -1)
  expect validate(Study { ..sample(), partners_each: count }) fails :bad_partners_each
  expect validate(Study { ..sample(), max_uses: count }) fails :bad_max_uses
}

test "a name can't be used twice" {
  expect validate(Study { ..sample(), exact_fields: ["area"] }) fails :repeated_name("area")
}

test "an id can't be used twice, in one group or across both" {
  item = Item { id: "x", values: [0.0, 0.0], exact: ["north"] }
  expect validate(sample_with(item, each(true, false))) fails :repeated_id("x")
}

test "an item needs every value and every exact field" {
  is_member = each(true, false)
  short = Item { id: "b", values: [0.0], exact: ["north"] }
  expect validate(sample_with(short, is_member)) fails :wrong_value_count("b")

  placeless = Item { id: "b", values: [0.0, 0.0] }
  expect validate(sample_with(placeless, is_member)) fails :wrong_exact_count("b")
}

test "a missing or infinite value is refused, by item and feature" {
  item = Item { id: "b", values: [0.0, each(F64.nan(), F64.infinity())], exact: ["north"] }
  study = sample_with(item, each(true, false))
  expect validate(study) fails :not_finite(BadValue { id: "b", feature: "area" })
}

test "a problem says what to mend" {
  problems: List<Problem> = [
    :repeated_name("area"),
    :bad_limit("area"),
    :bad_max_distance,
    :bad_partners_each,
    :bad_max_uses,
    :repeated_id("b"),
    :wrong_value_count("b"),
    :wrong_exact_count("b"),
    :not_finite(BadValue { id: "b", feature: "area" }),
    :bad_target("area"),
    :bad_study_target,
  ]

  expect problems.map(problem => "{problem}") == [
    "two features or exact fields are both named area",
    "the limit on area has to be 0 or more",
    "max_distance has to be 0 or more",
    "partners_each has to be 1 or more",
    "max_uses has to be 1 or more",
    "two items both have the id b",
    "b needs exactly one value for each feature",
    "b needs exactly one text for each exact field",
    "b has no finite value for area",
    "the target for area has to be 0 or more",
    "the study's target has to be 0 or more",
  ]
}
