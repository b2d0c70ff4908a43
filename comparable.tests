import ./core/samples { line_study, study_of }

// Writes the sets as in "m0:c1+c2 m1:c0".
fn pairs(study: Study) -> Text {
  match_groups(study).sets
    .map(set => "{set.id}:{set.partners.map(partner => partner.id).join("+")}")
    .join(" ")
}

test "a set gives ids, positions and distances" {
  matching = match_groups(line_study([10.0], [30.0, 20.0]))
  [set] = matching.sets else panic("there's one member")
  [partner] = set.partners else panic("it has one partner")
  expect set.id == "m0" and set.index == 0
  expect partner.id == "c1" and partner.index == 1 and partner.distance.is_near(1.0, 1e-12)
}

test "the hardest case gets its only candidate, though another member is nearer to it" {
  expect pairs(line_study([5.0, 3.0], [5.0, 7.0], limit: 2.0)) == "m0:c1 m1:c0"
}

test "an item serves as many members as max_uses allows" {
  study = line_study([1.0, 2.0, 3.0], [0.0, 10.0])
  expect pairs(Study { ..study, max_uses: Int.max_value() }) == "m0:c0 m1:c0 m2:c0"
  expect match_groups(Study { ..study, max_uses: 2 }).sets.size == 3
  expect match_groups(study).sets.size == 2
}

test "a member gets different partners, nearest first, up to partners_each" {
  study = Study { ..line_study([0.0], [3.0, 1.0, 2.0]), max_uses: 9 }
  expect pairs(Study { ..study, partners_each: 2 }) == "m0:c1+c2"
  expect pairs(Study { ..study, partners_each: Int.max_value() }) == "m0:c1+c2+c0"
}

test "everyone gets a first partner before anyone gets a second" {
  study = Study { ..line_study([0.0, 9.0], [1.0, 2.0]), partners_each: 2 }
  expect match_groups(study).sets.map(set => set.partners.size) == [1, 1]
}

test "either group may be empty" {
  expect pairs(line_study([], [1.0])) == ""
  expect pairs(line_study([1.0], [])) == ""
  expect pairs(line_study([], [])) == ""
}

test "exact fields alone are enough" {
  study = Study {
    features: [],
    exact_fields: ["region"],
    members: [Item { id: "a", values: [], exact: ["north"] }],
    comparisons: [
      Item { id: "x", values: [], exact: ["south"] },
      Item { id: "y", values: [], exact: ["north"] },
    ],
  }

  expect pairs(study) == "a:y"
}

test "redundant features are named" {
  expect match_groups(study_of([[1.0, 7.0]], [[2.0, 7.0]])).redundant_features == ["f1"]
}

test "a malformed study is refused" {
  expect match_groups(Study { ..line_study([1.0], [1.0]), max_uses: 0 }) fails :bad_max_uses
}
