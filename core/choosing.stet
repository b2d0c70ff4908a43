// Chooses the pairs.

import ./chains { make_room }
import ./exchanges { improve }
import ./pairing { Pairing }
import ./pool { Pool }

pub fn choose_pairs(pool: Pool) -> Pairing {
  order = hardest_first(pool)
  var pairing = Pairing.new(pool)
  give_out(edit pairing, order)
  improve(edit pairing, order)
  pairing
}

// Gives out partners in rounds, so that nobody's second costs another member its first.
fn give_out(edit pairing: Pairing, take seekers: List<Size>) {
  var set_size = 0
  while set_size < pairing.pool.study.partners_each and not seekers.is_empty() {
    set_size += 1
    for member in seekers {
      if pairing.nearest_available(member) is some(nearest) { pairing.add(member, nearest.item) }
    }

    make_room(edit pairing, seekers.filter(member => pairing.partners[member].size < set_size))
    seekers.retain(member => pairing.partners[member].size == set_size)
  }
}

// Returns the members that have any candidates. Those with the fewest come first, and among
// equals, those whose nearest candidate is farthest.
fn hardest_first(pool: Pool) -> List<Size> {
  var ranks = List<(Int, F64, Size)>()
  for member, shortlist in pool.shortlists {
    nearest = shortlist.nearest.first() else continue
    ranks.push((shortlist.total, -nearest.distance, member))
  }

  ranks.sort()
  ranks.map(rank => rank.2)
}
