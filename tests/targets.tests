// Balance targets on small studies whose answers are known, through the public call.

import comparable { Feature, Item, LeftOut, Study, Target, match_groups }
import ./helpers/samples { lettered_study, sales_study, with_feature }
import ./helpers/summaries { outcome, pairs, paragraph }

test "a feature without a target has none in the result or the report" {
  expect paragraph(sales_study(none)) is none
  expect pairs(sales_study(none)) == "p:a q:c" and outcome(sales_study(none)) == "0.49"
}

test "a target that the plain result meets changes nothing" {
  value = each(0.5, F64.infinity())
  expect pairs(sales_study(value)) == "p:a q:c"
  expect match_groups(sales_study(value)).balance[0].target == Target { value, is_met: true }
  expect paragraph(sales_study(value))
    == "Met 1 of 1 target, for a total distance of 1.15 (1.15 without targets)."
}

test "a negative or NaN target is refused" {
  expect match_groups(sales_study(each(-0.1, F64.nan()))) fails :bad_target("sales")
}

test "a limit outranks a target" {
  study = sales_study(0.1, limit: 3.0)
  expect pairs(study) == "p:a q:c" and outcome(study) == "0.49 missed"
}

test "every target is missed if nobody is matched" {
  study = sales_study(each(0.1, F64.infinity()), limit: 1.0)
  expect outcome(study) == "none missed"
  expect outcome(Study { ..study, members: [] }) == "none missed"
  expect outcome(Study { ..study, comparisons: [] }) == "none missed"
  expect paragraph(study) == """
    Met 0 of 1 target, for a total distance of 0.00 (0.00 without targets).
    Missed sales: nobody was matched.
    """
}

test "a missed target's name can't put a control character in a report" {
  var study = sales_study(0.1, limit: 1.0)
  study.features[0].name = "a\nb\u{1b}"
  expect "{match_groups(study)}".ends_with("Missed a\u{fffd}b\u{fffd}: nobody was matched.")
}

test "a farther partner is chosen to meet a target" {
  study = sales_study(0.1)
  expect pairs(study) == "p:b q:c"
  expect paragraph(study)
    == "Met 1 of 1 target, for a total distance of 1.34 (1.15 without targets)."
}

test "a target that's out of reach is neared, and reported to enough decimals to show the miss" {
  (target, shown) = each((0.05, "-0.08 (target 0.05)"), (0.08, "-0.081 (target 0.08)"))
  expect pairs(sales_study(target)) == "p:b q:c"
  expect paragraph(sales_study(target)) == """
    Met 0 of 1 target, for a total distance of 1.34 (1.15 without targets).
    Missed sales: its standardized difference is {shown}.
    """
}

test "no distance is spent on more balance than was asked for" {
  (target, sets) = each((0.1, "p:b q:c"), (0.05, "p:b q:d"), (0.0, "p:b q:d"))
  var study = sales_study(target)
  study.comparisons.push(Item { id: "d", values: [16.0] })
  expect pairs(study) == sets and outcome(study).ends_with(" met")
}

test "an item is used again to meet a target only if that's allowed" {
  sales = Feature { name: "sales", target: 0.1 }
  var study = lettered_study([sales], [[10.0], [20.0]], [[7.0], [15.0]])
  expect pairs(study) == "p:a q:b" and outcome(study) == "0.62 missed"

  study.max_uses = 2
  expect pairs(study) == "p:b q:b" and outcome(study) == "0.00 met"
}

fn sales_and_area(sales_target: F64?, area_target: F64?) -> Study {
  lettered_study(
    [
      Feature { name: "sales", target: sales_target },
      Feature { name: "area", target: area_target },
    ],
    [[10.0, 5.0], [20.0, 9.0]],
    [[23.0, 10.0], [13.0, 2.0], [17.0, 12.0], [12.0, 7.0]],
  )
}

test "a feature without a target may lose its balance to one that has a target" {
  expect pairs(sales_and_area(none, none)) == "p:d q:a"

  study = sales_and_area(0.1, none)
  expect pairs(study) == "p:d q:c" and outcome(study) == "0.08 met, -0.68"
}

test "two targets are met together" {
  study = sales_and_area(0.1, 0.1)
  expect pairs(study) == "p:b q:c" and outcome(study) == "0.00 met, 0.00 met"
}

test "each member keeps its number of partners, or its reason for having none" {
  sales = Feature { name: "sales" }
  var study = lettered_study([sales], [[10.0], [20.0], [30.0]], [[9.0], [8.0], [15.0], [18.0]])
  study.partners_each = 2
  study.exact_fields = ["region"]
  for at, region in ["north", "south", "west"] { study.members[at].exact = [region] }
  for at, region in ["north", "north", "north", "south"] { study.comparisons[at].exact = [region] }

  left_out: List<LeftOut> = [LeftOut { id: "r", index: 2, reason: :no_exact_match }]
  expect pairs(study) == "p:a+b q:d" and outcome(study) == "0.22"
  expect match_groups(study).left_out == left_out

  study.features[0].target = 0.1
  expect pairs(study) == "p:a+c q:d" and outcome(study) == "0.00 met"
  expect match_groups(study).left_out == left_out
}

fn refit_study() -> Study {
  with_feature(sales_study(0.1), Feature { name: "refit", target: 0.1 }, [1.0, 1.0, 0.0, 0.0, 0.0])
}

test "an infinite difference doesn't stop the other features from being balanced" {
  expect pairs(refit_study()) == "p:b q:c"
  expect paragraph(refit_study()) == """
    Met 1 of 2 targets, for a total distance of 4.04 (3.66 without targets).
    Missed refit: its standardized difference is Infinity (target 0.1).
    """
}

test "nor does a huge one" {
  var study = refit_study()
  study.comparisons[0].values[1] = each(1e-20, 1e-300)
  expect pairs(study) == "p:b q:c" and outcome(study).starts_with("-0.08 met")
}

test "a feature without a target of its own takes the study's" {
  study = Study { ..sales_study(none), target: 0.1 }
  expect pairs(study) == "p:b q:c"
  expect match_groups(study).balance[0].target == Target { value: 0.1, is_met: true }
  expect paragraph(study)
    == "Met 1 of 1 target, for a total distance of 1.34 (1.15 without targets)."
}

test "a study's target that the plain result meets changes nothing" {
  value = each(0.5, F64.infinity())
  study = Study { ..sales_study(none), target: value }
  expect pairs(study) == "p:a q:c"
  expect match_groups(study).balance[0].target == Target { value, is_met: true }
}

test "a feature that misses the study's target has a line in the report" {
  study = Study { ..sales_study(none), target: 0.05 }
  expect pairs(study) == "p:b q:c"
  expect paragraph(study) == """
    Met 0 of 1 target, for a total distance of 1.34 (1.15 without targets).
    Missed sales: its standardized difference is -0.08 (target 0.05).
    """

  expect paragraph(Study { ..sales_study(none, limit: 1.0), target: 0.1 }) == """
    Met 0 of 1 target, for a total distance of 0.00 (0.00 without targets).
    Missed sales: nobody was matched.
    """
}

test "a feature's own target wins, whether it's looser or tighter" {
  (own, whole, sets) = each((0.5, 0.1, "p:a q:c"), (0.1, 0.5, "p:b q:c"))
  study = Study { ..sales_study(own), target: whole }
  expect pairs(study) == sets
  expect match_groups(study).balance[0].target == Target { value: own, is_met: true }
}

test "the study's target covers every feature, but an infinite one of its own lets a feature off" {
  var study = Study { ..sales_and_area(none, none), target: 0.1 }
  expect pairs(study) == "p:b q:c"
  expect paragraph(study)
    == "Met 2 of 2 targets, for a total distance of 3.54 (1.17 without targets)."

  study.features[1].target = F64.infinity()
  expect pairs(study) == "p:d q:c"
  expect paragraph(study)
    == "Met 2 of 2 targets, for a total distance of 2.32 (1.17 without targets)."
}

test "a negative or NaN study's target is refused, even if no feature would take it" {
  study = each(sales_study(none), sales_study(0.1), lettered_study([], [[]], [[]]))
  expect match_groups(Study { ..study, target: each(-0.1, F64.nan()) }) fails :bad_study_target
}

test "a study with no features has nothing to balance" {
  plain = Study {
    features: [],
    exact_fields: ["region"],
    members: [Item { id: "p", values: [], exact: ["north"] }],
    comparisons: [Item { id: "a", values: [], exact: ["north"] }],
  }

  study = Study { ..plain, target: 0.1 }
  expect pairs(study) == "p:a"
  expect "{match_groups(study)}" == "{match_groups(plain)}"
}
