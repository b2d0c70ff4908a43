// Balance targets on small studies whose answers are known, through the public call.

import comparable { Feature, Item, Study, Target, match_groups }

// The members are p, q and r, the comparison items a, b, c and d, and the features sales and area.
fn stores(members: [List<F64>], comparisons: [List<F64>], targets: [F64?]) -> Study {
  Study {
    features: List.filled_by(targets.size, at => Feature {
      name: ["sales", "area"][at],
      target: targets[at],
    }),
    members: named(members, ["p", "q", "r"]),
    comparisons: named(comparisons, ["a", "b", "c", "d"]),
  }
}

fn named(rows: [List<F64>], ids: [Str]) -> List<Item> {
  List.filled_by(rows.size, at => Item { id: ids[at], values: rows[at] })
}

// Its plain result is p with a and q with c, at a standardized difference of 0.49.
fn sales_study(target: F64?, limit: F64? = none) -> Study {
  var study = stores([[10.0], [20.0]], [[7.0], [14.0], [17.0]], [target])
  study.features[0].limit = limit
  study
}

// Writes the sets as in "p:a+b q:c".
fn pairs(study: Study) -> Text {
  match_groups(study).sets
    .map(set => "{set.id}:{set.partners.map(partner => partner.id).join("+")}")
    .join(" ")
}

// Writes each feature's difference after matching, and whether it meets any target.
fn outcome(study: Study) -> Text {
  match_groups(study).balance
    .map(row => {
      difference = row.after?.standardized_difference.round_to(2).to_fixed(2) else "none"
      target = row.target else return difference
      "{difference} {if target.is_met { "met" } else { "missed" }}"
    })
    .join(", ")
}

// The part of the report that comes straight after the balance table.
fn paragraph(study: Study) -> Text? {
  report = "{match_groups(study)}"
  parts = report.split_text("\n\n").list()
  table_at = parts.find_where(part => part.starts_with("Feature")) else panic("there are features")
  copy try parts.get(table_at + 1)
}

test "a feature without a target has none in the result or the report" {
  expect paragraph(sales_study(none)) is none
  expect pairs(sales_study(none)) == "p:a q:c" and outcome(sales_study(none)) == "0.49"
}

test "a target that the plain result meets changes nothing" {
  value = each(0.5, F64.infinity())
  expect pairs(sales_study(value)) == "p:a q:c"
  expect match_groups(sales_study(value)).balance[0].target == Target { value, is_met: true }
  expect paragraph(sales_study(value))
    == "Met 1 of 1 target, for a total distance of 1.15 (1.15 without targets)."
}

test "a negative or NaN target is refused" {
  expect match_groups(sales_study(each(-0.1, F64.nan()))) fails :bad_target("sales")
}

test "a limit outranks a target" {
  study = sales_study(0.1, limit: 3.0)
  expect pairs(study) == "p:a q:c" and outcome(study) == "0.49 missed"
}

test "every target is missed if nobody is matched" {
  study = sales_study(each(0.1, F64.infinity()), limit: 1.0)
  expect outcome(study) == "none missed"
  expect outcome(Study { ..study, members: [] }) == "none missed"
  expect outcome(Study { ..study, comparisons: [] }) == "none missed"
  expect paragraph(study) == """
    Met 0 of 1 target, for a total distance of 0.00 (0.00 without targets).
    Missed sales: nobody was matched.
    """
}

test "a missed target's name can't put a control character in a report" {
  var study = sales_study(0.1, limit: 1.0)
  study.features[0].name = "a\nb\u{1b}"
  expect "{match_groups(study)}".ends_with("Missed a\u{fffd}b\u{fffd}: nobody was matched.")
}
