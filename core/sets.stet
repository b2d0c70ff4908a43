// The matched sets, as a caller gets them.

import ./pairing { Pairing }

// A member and its partners.
pub data MatchedSet {
  id: Text,

  // The member's position in the study's members.
  index: Size,

  // At least one, and at most partners_each. The nearest comes first.
  partners: List<Partner>,
}

pub data Partner {
  id: Text,

  // The partner's position in the study's comparisons.
  index: Size,

  // How far it is from the member, in standard deviations.
  distance: F64,
}

// Returns a set for each member that has a partner, in the members' order.
pub fn matched_sets(pairing: Pairing) -> List<MatchedSet> {
  var sets = List<MatchedSet>()
  for member, items in pairing.partners {
    if not items.is_empty() { sets.push(matched_set(pairing, member)) }
  }

  sets
}

fn matched_set(pairing: Pairing, member: Size) -> MatchedSet {
  pool = pairing.pool
  items =
    pairing.partners[member].keys().sorted_by(item => (pool.space.distance(member, item), item))
  partners = items.map(item => Partner {
    id: pool.study.comparisons[item].id,
    index: item,
    distance: pool.space.distance(member, item),
  })

  MatchedSet { id: pool.study.members[member].id, index: member, partners }
}
