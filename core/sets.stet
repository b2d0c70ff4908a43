// The matched sets, as a caller gets them.

import ./pairing { Pairing }
import ./rules { is_sound_set, times_in, times_used }

// A member and its partners.
pub data MatchedSet {
  id: Text,

  // The member's position in the study's members.
  index: Size,

  // At least one, and at most partners_each. The nearest comes first.
  partners: List<Partner>,
}

pub data Partner {
  id: Text,

  // The partner's position in the study's comparisons.
  index: Size,

  // How far it is from the member, in standard deviations.
  distance: F64,
}

// Returns a set for each member that has a partner, in the members' order.
pub fn matched_sets(pairing: Pairing) -> List<MatchedSet> {
  claim never panics
  claim every set in result { lists_pairs(pairing, set) }
  claim every item, members in pairing.users { times_used(result, item) == members.size }
  claim every member, items in pairing.partners {
    result.count(set => set.index == member) == if items.is_empty() { 0 } else { 1 }
  }

  var sets = List<MatchedSet>()
  for member, items in pairing.partners {
    invariant every item in 0..pairing.users.size {
      times_used(sets, item) == pairing.partners[..member].count(earlier => earlier.has(item))
    }

    invariant every other, theirs in pairing.partners {
      sets.count(set => set.index == other)
        == if other < member and not theirs.is_empty() { 1 } else { 0 }
    }

    if not items.is_empty() { sets.push(matched_set(pairing, member)) }
  }

  sets
}

fn matched_set(pairing: Pairing, member: Size) -> MatchedSet {
  proved require member < pairing.partners.size and not pairing.partners[member].is_empty()
  claim never panics
  claim result.index == member and lists_pairs(pairing, result)

  pool = pairing.pool
  chosen = pairing.partners[member]
  var items = chosen.keys()
  prove every item in 0..pairing.users.size {
    items.count_of(item) == if chosen.has(item) { 1 } else { 0 }
  }

  // With `pool.distance`, the proof would have to assume that the sort only asks about these items.
  items.sort_by(item => (pool.space.distance(member, item), item))
  prove every item in 0..pairing.users.size {
    items.count_of(item) == if chosen.has(item) { 1 } else { 0 }
  }

  prove every item in items { chosen.has(item) }
  partners = items.map(item => Partner {
    id: pool.study.comparisons[item].id,
    index: item,
    distance: pool.distance(member, item),
  })

  prove every item in 0..pairing.users.size {
    partners.count(partner => partner.index == item) == items.count_of(item)
  }

  prove every partner in partners { chosen.has(partner.index) }
  MatchedSet { id: pool.study.members[member].id, index: member, partners }
}

// The set is sound, and has just the partners that the pairing gives its member.
pub spec fn lists_pairs(pairing: Pairing, set: MatchedSet) -> Bool {
  is_sound_set(pairing.pool.study, pairing.pool.space, set)
    and set.partners.size == pairing.partners[set.index].size
    and every item in 0..pairing.users.size {
      times_in(set, item) == if pairing.partners[set.index].has(item) { 1 } else { 0 }
    }
}
