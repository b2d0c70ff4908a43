import ./pool { Pool }
import ./study { Study }
import ../tests/helpers/samples { line_study }

// Each member can reach the item just below it and the one just above. All but the last member
// start with the one above, and the last can only reach the one below.
test "a chain can be thousands of members long" {
  count = 2000
  members = List.filled_by(count, at => F64(2 * at + 1))
  study = line_study(members, members.map(value => value - 1.0), limit: 1.0)
  pool = Pool.new(study)
  var pairing = Pairing.new(pool)
  for member in 0..count - 1 { pairing.add(member, member + 1) }

  make_room(edit pairing, [count - 1])
  expect every member, items in pairing.partners { items.keys() == [member] }
}

test "nothing changes if no chain ends at an available item" {
  study = line_study([0.0, 0.0, 0.0], [0.0, 1.0, 9.0], limit: 1.0)
  pool = Pool.new(study)
  var pairing = Pairing.new(pool)
  pairing.add(0, 1)
  pairing.add(1, 0)

  make_room(edit pairing, [2])
  expect pairing.partners.map(items => items.keys().sorted()) == [[1], [0], []]
}

test "a member that gives way doesn't take an item that it already has" {
  study = Study {
    ..line_study([1.0, -1.0, -1.0], [0.0, 1.0, 2.0], limit: 1.0),
    partners_each: 2,
    max_uses: 2,
  }

  pool = Pool.new(study)
  var pairing = Pairing.new(pool)
  pairing.add(0, 0)
  pairing.add(0, 1)
  pairing.add(1, 0)

  make_room(edit pairing, [2])
  expect pairing.partners.map(items => items.keys().sorted()) == [[1, 2], [0], [0]]
}
