// Matches a study, and writes part of the result as a short text for a test to compare.

import comparable { Study, match_groups }

// Writes the sets as in "p:a+b q:c".
pub fn pairs(study: Study) -> Text {
  match_groups(study).sets
    .map(set => "{set.id}:{set.partners.map(partner => partner.id).join("+")}")
    .join(" ")
}

// Writes each feature's difference after matching, and whether it meets any target.
pub fn outcome(study: Study) -> Text {
  match_groups(study).balance
    .map(row => {
      difference = row.after?.standardized_difference.round_to(2).to_fixed(2) else "none"
      target = row.target else return difference
      "{difference} {if target.is_met { "met" } else { "missed" }}"
    })
    .join(", ")
}

// The part of the report that comes straight after the balance table.
pub fn paragraph(study: Study) -> Text? {
  report = "{match_groups(study)}"
  parts = report.split_text("\n\n").list()
  table_at = parts.find_where(part => part.starts_with("Feature")) else panic("there are features")
  copy try parts.get(table_at + 1)
}
