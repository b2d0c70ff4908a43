// Tries the edge of a feature's limit through the public call.

import comparable { Feature, Item, Study, match_groups }
import ../core/samples { line_study }

// Whether a lone member gets a lone item. If it doesn't, the reason has to be the limit.
fn is_matched(ours: F64, theirs: F64, limit: F64) -> Bool {
  matching = match_groups(line_study([ours], [theirs], limit))
  expect matching.left_out.all(member => member.reason is :outside_limits(_))
  matching.sets.size == 1
}

test "a difference that equals its limit on paper is within it" {
  expect is_matched(4.3, 4.4, 0.1)
  expect is_matched(1.1, 1.0, 0.1)
  expect is_matched(1000000.1, 1000000.3, 0.2)
}

test "a difference that's barely over its limit on paper is outside it" {
  expect not is_matched(4.3, 4.4000000001, 0.1)
}

test "a limit of 0 needs equal values" {
  expect is_matched(0.3, 0.3, 0.0)
  expect not is_matched(0.3, 0.30000000000000004, 0.0)
}

test "a difference that's too large for a float is judged like any other" {
  expect is_matched(1e308, -1e308, F64.infinity())
  expect not is_matched(1e308, -1e308, F64.max_value())
  expect is_matched(F64.max_value(), -1.7e293, F64.max_value())
  expect not is_matched(F64.max_value(), -1.9e293, F64.max_value())
}

test "a reason doesn't list a difference that equals its limit" {
  matching = match_groups(Study {
    features: [Feature { name: "rating", limit: 0.1 }, Feature { name: "sales", limit: 8.0 }],
    members: [Item { id: "m", values: [4.3, 50.0] }],
    comparisons: [Item { id: "c", values: [4.4, 70.0] }],
  })

  expect "{matching.left_out[0].reason}" == "the nearest is c, but sales differs by 20 (limit 8)"
}
