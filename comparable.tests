import ./tests/helpers/samples { line_study, study_of }
import ./tests/helpers/summaries { pairs }

test "a set gives ids, positions and distances" {
  matching = match_groups(line_study([10.0], [30.0, 20.0]))
  [set] = matching.sets else panic("there's one member")
  [partner] = set.partners else panic("it has one partner")
  expect set.id == "m0" and set.index == 0
  expect partner.id == "c1" and partner.index == 1 and partner.distance.is_near(1.0, 1e-12)
}

test "the hardest case gets its only candidate, though another member is nearer to it" {
  expect pairs(line_study([5.0, 3.0], [5.0, 7.0], limit: 2.0)) == "m0:c1 m1:c0"
}

test "an item serves as many members as max_uses allows" {
  study = line_study([1.0, 2.0, 3.0], [0.0, 10.0])
  expect pairs(Study { ..study, max_uses: Int.max_value() }) == "m0:c0 m1:c0 m2:c0"
  expect match_groups(Study { ..study, max_uses: 2 }).sets.size == 3
  expect match_groups(study).sets.size == 2
}

test "a member gets different partners, nearest first, up to partners_each" {
  study = Study { ..line_study([0.0], [3.0, 1.0, 2.0]), max_uses: 9 }
  expect pairs(Study { ..study, partners_each: 2 }) == "m0:c1+c2"
  expect pairs(Study { ..study, partners_each: Int.max_value() }) == "m0:c1+c2+c0"
}

test "a member can have hundreds of thousands of partners" {
  study = line_study([0.0], List.filled_by(300_000, at => F64(at)))
  sets = match_groups(Study { ..study, partners_each: Int.max_value() }).sets
  expect sets[0].partners.size == 300_000
}

test "everyone gets a first partner before anyone gets a second" {
  study = Study { ..line_study([0.0, 9.0], [1.0, 2.0]), partners_each: 2 }
  expect match_groups(study).sets.map(set => set.partners.size) == [1, 1]
}

test "either group may be empty" {
  expect pairs(line_study([], [1.0])) == ""
  expect pairs(line_study([1.0], [])) == ""
  expect pairs(line_study([], [])) == ""
}

test "exact fields alone are enough" {
  study = Study {
    features: [],
    exact_fields: ["region"],
    members: [Item { id: "a", values: [], exact: ["north"] }],
    comparisons: [
      Item { id: "x", values: [], exact: ["south"] },
      Item { id: "y", values: [], exact: ["north"] },
    ],
  }

  expect pairs(study) == "a:y"
}

test "redundant features are named" {
  expect match_groups(study_of([[1.0, 7.0]], [[2.0, 7.0]])).redundant_features == ["f1"]
}

test "one item's huge values don't make a feature redundant" {
  study = study_of([[10.0, 10.0]], [[10.0, 90.0], [11.0, 11.0], [40.0, 30.0], [1e8, 1e8]])
  expect match_groups(study).redundant_features == []
  expect pairs(study) == "m0:c1"
}

test "a near twin is found, though there are nearly as many features as items" {
  study =
    study_of([[50.0, 52.0, 51.0], [90.0, 95.0, 88.0]], [[91.0, 95.0, 89.0], [50.0, 53.0, 51.0]])

  expect pairs(study) == "m0:c1 m1:c0"
  expect pairs(Study { ..study, max_distance: 0.5 }) == "m0:c1 m1:c0"
}

test "a near twin is found, though the far items share their values" {
  study = study_of([[50.0, 20.0]], [[51.0, 21.0], [80.0, 40.0], [80.0, 40.0], [80.0, 40.0]])
  expect pairs(study) == "m0:c0"
  expect match_groups(study).total_distance.to_fixed(2) == "0.07"
  expect pairs(Study { ..study, max_distance: 1.0 }) == "m0:c0"
}

test "items that share their values count as one, even in different strata" {
  var study = study_of([[50.0, 20.0]], [[51.0, 21.0], [80.0, 40.0], [80.0, 40.0], [80.0, 40.0]])
  study.exact_fields = ["region"]
  study.members[0].exact = ["north"]
  for at, region in ["north", "north", "south", "west"] { study.comparisons[at].exact = [region] }
  expect pairs(study) == "m0:c0"
  expect match_groups(study).total_distance.to_fixed(2) == "0.07"
}

test "a malformed study is refused" {
  expect match_groups(Study { ..line_study([1.0], [1.0]), max_uses: 0 }) fails :bad_max_uses
}

test "a member with nothing in its stratum has no exact match" {
  var study = Study { ..line_study([1.0], [1.0]), exact_fields: ["region"] }
  study.members[0].exact = ["north"]
  study.comparisons[0].exact = ["south"]
  expect match_groups(study).left_out == [LeftOut { id: "m0", index: 0, reason: :no_exact_match }]
}

test "a member outside the limits is told of its nearest miss" {
  study = Study { ..line_study([10.0], [30.0, 20.0], limit: 4.0), max_distance: 0.5 }
  :outside_limits(miss) = match_groups(study).left_out[0].reason else panic("both are too far")
  expect miss.id == "c1" and miss.index == 1 and miss.excesses.size == 2
  expect miss.excesses[0] == Excess { feature: "f0", difference: 10.0, limit: 4.0 }

  overall = miss.excesses[1]
  expect overall.feature is none and overall.difference.is_near(1.0, 1e-12) and overall.limit == 0.5
}

test "a member whose candidates went to others is told how many there were" {
  left_out = match_groups(line_study([1.0, 1.0, 1.0], [1.0, 2.0, 9.0], limit: 1.0)).left_out
  expect left_out == [LeftOut { id: "m2", index: 2, reason: :partners_taken(2) }]
}

test "a report has dashes for what can't be worked out, and names redundant features" {
  expect "{match_groups(line_study([1.0], []))}" == """
    Matched 0 of 1 member.

    Left out  Reason
    m0        no comparison item agrees on the exact fields

    Feature  When    Members  Comparisons  Std. difference  Variance ratio
    f0       before        -            -                -               -
             after         -            -                -               -

    These add nothing to the distance: f0
    """
}

test "a report has its seven parts in order, with an empty line between them" {
  study = Study {
    features: [Feature { name: "sales", limit: 5.0 }, Feature { name: "floors" }],
    members: [Item { id: "p", values: [50.0, 1.0] }, Item { id: "q", values: [70.0, 1.0] }],
    comparisons: [
      Item { id: "a", values: [48.0, 1.0] },
      Item { id: "b", values: [53.0, 1.0] },
      Item { id: "c", values: [55.0, 1.0] },
      Item { id: "web", values: [5000.0, 1.0] },
    ],
    target: 0.1,
  }

  expect "{match_groups(study)}" == """
    Matched 1 of 2 members.

    Member  Partner  Distance
    p       a            0.00

    Left out  Reason
    q         the nearest is c, but sales differs by 15 (limit 5)

    Feature  When    Members  Comparisons  Std. difference  Variance ratio
    sales    before       60         1289            -0.70            0.00
             after        50           48             0.00               -
    floors   before        1            1             0.00               -
             after         1            1             0.00               -

    Met 2 of 2 targets, for a total distance of 0.00 (0.00 without targets).

    These add nothing to the distance: floors

    Check sales: far values, such as 5000 for web, make it look better balanced than it is.
    """
}

test "no name can put a control character in a report" {
  study = Study {
    features: [Feature { name: "a\nb\u{1b}[2J" }],
    members: [Item { id: "m\u{1b}", values: [1.0] }, Item { id: "n\u{1b}", values: [1.0] }],
    comparisons: [Item { id: "c\u{1b}", values: [1.0] }],
  }

  printed = "{match_groups(study)}"
  expect not printed.contains("\u{1b}")
  expect printed.ends_with("distance: a\u{fffd}b\u{fffd}[2J")
}
