// Chooses the pairs.

import ./chains { make_room }
import ./exchanges { improve }
import ./pairing { Pairing }
import ./pool { Pool }

pub fn choose_pairs(pool: Pool) -> Pairing {
  claim identical(result.pool, pool)
  claim every member in 0..pool.study.members.size { result.is_settled(member) }

  order = hardest_first(pool)
  var pairing = Pairing.new(pool)
  give_out(edit pairing, order)
  improve(edit pairing, order)
  top_up(edit pairing)
  pairing
}

// Gives out partners in rounds, so that nobody's second costs another member its first.
fn give_out(edit pairing: Pairing, take seekers: List<Size>) {
  var set_size = 0
  while set_size < pairing.pool.study.partners_each and not seekers.is_empty() {
    set_size += 1
    for member in seekers {
      if pairing.nearest_available(member) is some(nearest) { pairing.add(member, nearest.item) }
    }

    make_room(edit pairing, seekers.filter(member => pairing.partners[member].size < set_size))
    seekers.retain(member => pairing.partners[member].size == set_size)
  }
}

// Gives each member whatever is still available to it. The earlier steps should leave nothing, but
// they aren't proved to, and this one is.
fn top_up(edit pairing: Pairing) {
  claim every member in 0..pairing.partners.size { pairing.is_settled(member) }

  for member in 0..pairing.partners.size {
    invariant every earlier in 0..member { pairing.is_settled(earlier) }

    while pairing.partners[member].size < pairing.pool.study.partners_each {
      invariant every earlier in 0..member { pairing.is_settled(earlier) }

      nearest =
        pairing.pool.nearest_by_scan(member, item => pairing.is_available(member, item)) else break
      pairing.add(member, nearest.item)
    }
  }
}

// Returns the members that have any candidates. Those with the fewest come first, and among
// equals, those whose nearest candidate is farthest.
fn hardest_first(pool: Pool) -> List<Size> {
  var ranks = List<(Int, F64, Size)>()
  for member, shortlist in pool.shortlists {
    nearest = shortlist.nearest.first() else continue
    ranks.push((shortlist.total, -nearest.distance, member))
  }

  ranks.sort()
  ranks.map(rank => rank.2)
}
