// Chooses the pairs.

import ./chains { make_room }
import ./pairing { Pairing }
import ./pool { Pool, are_members }
import ./sweeps { improve }

pub fn choose_pairs(pool: Pool) -> Pairing {
  proved require pool.study.partners_each >= 1 and pool.study.max_uses >= 1
  claim never panics
  claim identical(result.pool, pool)
  claim every member in 0..pool.study.members.size { result.is_settled(member) }

  order = hardest_first(pool)
  var pairing = Pairing.new(pool)
  give_out(edit pairing, order)
  improve(edit pairing, order)
  top_up(edit pairing)
  pairing
}

// Gives out partners in rounds, so that nobody's second costs another member its first.
fn give_out(edit pairing: Pairing, take seekers: List<Size>) {
  proved require are_members(pairing.pool, seekers)
    and every member in seekers { pairing.partners[member].is_empty() }
  claim never panics
  claim terminates
  claim identical(pairing.pool, old pairing.pool)

  var set_size = 0
  while set_size < pairing.pool.study.partners_each and not seekers.is_empty() {
    invariant identical(pairing.pool, old pairing.pool) and are_members(pairing.pool, seekers)
    invariant every member in seekers { pairing.partners[member].size == set_size }

    set_size += 1
    for at, member in seekers {
      invariant identical(pairing.pool, old pairing.pool)
      invariant every later in at..seekers.size { pairing.partners[seekers[later]].size < set_size }

      // Each earlier round used up its nearest available item, and no chain frees one.
      nearest = pairing.nearest_available(member, skip: set_size - 1) else continue
      pairing.add(member, nearest.item)
    }

    make_room(edit pairing, seekers.filter(member => pairing.partners[member].size < set_size))
    seekers.retain(member => pairing.partners[member].size == set_size)
  }
}

// Gives each member whatever is still available to it. The earlier steps should leave nothing, but
// they aren't proved to, and this one is.
fn top_up(edit pairing: Pairing) {
  claim never panics
  claim terminates
  claim every member in 0..pairing.partners.size { pairing.is_settled(member) }

  for member in 0..pairing.partners.size {
    invariant every earlier in 0..member { pairing.is_settled(earlier) }

    while pairing.partners[member].size < pairing.pool.study.partners_each {
      invariant every earlier in 0..member { pairing.is_settled(earlier) }

      nearest =
        pairing.pool.nearest_by_scan(member, item => pairing.is_available(member, item)) else break
      prove pairing.could_pair(member, nearest.item) and pairing.has_uses_left(nearest.item)
      pairing.add(member, nearest.item)
    }
  }
}

// Returns the members that have any candidates. Those with the fewest come first, and among
// equals, those whose nearest candidate is farthest.
fn hardest_first(pool: Pool) -> List<Size> {
  claim never panics
  claim are_members(pool, result)

  var ranks = List<(Int, F64, Size)>()
  for member, shortlist in pool.shortlists {
    invariant every at, rank in ranks {
      rank.2 < member and every earlier in 0..at { ranks[earlier].2 != rank.2 }
    }

    nearest = shortlist.nearest.first() else continue
    ranks.push((shortlist.total, -nearest.distance, member))
  }

  ranks.sort()
  ranks.map(rank => rank.2)
}
