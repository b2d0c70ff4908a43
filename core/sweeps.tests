import ./pool { Pool }
import ../tests/helpers/samples { line_study, study_of }

// Starts from the given pairs of a member and an item, and returns each member's partners.
fn improved(study: Study, start: [(Size, Size)]) -> List<List<Size>> {
  pool = Pool.new(study)
  var pairing = Pairing.new(pool)
  for (member, item) in start { pairing.add(member, item) }
  improve(edit pairing, List.filled_by(study.members.size, member => Size(member)))
  pairing.partners.map(items => items.keys())
}

test "a member swaps its partner for a nearer item that's available" {
  expect improved(line_study([0.0], [5.0, 1.0]), [(0, 0)]) == [[1]]
}

test "two members trade, even if one of them loses a little" {
  expect improved(line_study([0.0, 4.0], [3.0, 6.0]), [(0, 1), (1, 0)]) == [[0], [1]]
}

test "a member is bumped to an item that's nearly as good" {
  study = line_study([0.0, 2.0], [1.0, -4.0, 4.0], limit: 4.0)
  expect improved(study, [(0, 1), (1, 0)]) == [[0], [2]]
}

test "an item is handed over to a nearer member that has none" {
  expect improved(line_study([0.0, 4.0], [5.0]), [(0, 0)]) == [[], [0]]
}

test "a member's only partner isn't handed over to be another's second" {
  study = Study { ..line_study([0.0, 4.0], [3.0, 5.0]), partners_each: 2 }
  expect improved(study, [(0, 0), (1, 1)]) == [[0], [1]]
}

test "a trade that would help isn't made if it breaks a limit" {
  members: List<List<F64>> = [[0.0, 0.0], [1.0, 9.0]]
  var study = study_of(members, [[1.0, 0.0], [-1.0, 9.0], [99.0, 0.0], [-99.0, 9.0]])
  study.features[0].limit = 2.0
  expect improved(study, [(0, 1), (1, 0)]) == [[0], [1]]

  study.features[0].limit = 1.0
  expect improved(study, [(0, 1), (1, 0)]) == [[1], [0]]
}

test "equally good pairs are left alone" {
  expect improved(line_study([0.1, 0.2], [0.7, 0.9]), [(0, 1), (1, 0)]) == [[1], [0]]
}
