// Makes room for members whose candidates are all taken, by chains of exchanges: the member takes
// an item from a second member, which takes another from a third, and so on until one of them takes
// an item that was available. Everyone along the way keeps as many partners as it had.
//
// This is Hopcroft and Karp's method. One search ranks the members by depth, and then many chains
// are followed down those depths, so the work doesn't grow with the number of chains.

import ./pairing { Pair, Pairing }
import ./totals { pair_count }

// Gives one more partner to as many of the seekers as any rearrangement could, trying them in
// their order.
pub fn make_room(edit pairing: Pairing, take seekers: List<Size>) {
  proved require pairing.are_seeking(seekers)
  claim never panics
  claim terminates
  claim identical(pairing.pool, old pairing.pool)

  // Nobody ends up with fewer partners, and only a seeker gets one more.
  claim only_seekers_grow(old pairing, pairing, old seekers)

  // It changes nothing unless that makes more pairs.
  claim grew_if_changed(old pairing, pairing)

  spec start = pairing
  spec all_seekers = seekers
  while not seekers.is_empty() {
    invariant identical(pairing.pool, start.pool) and pairing.are_seeking(seekers)
    invariant every seeker in seekers {
      all_seekers.has(seeker) and pairing.partners[seeker].size == start.partners[seeker].size
    }

    var depths = depths_from(pairing, seekers), still_seeking = List<Size>()
    for at, seeker in seekers {
      invariant depths.size == pairing.partners.size
        and every other in seekers { is_passed(depths, other) }
      invariant pairing.are_seeking(still_seeking) and still_seeking.size <= at
      invariant every other in still_seeking {
        seekers[..at].has(other) and pairing.partners[other].size == start.partners[other].size
      }

      invariant every later in at..seekers.size {
        pairing.partners[seekers[later]].size == start.partners[seekers[later]].size
      }

      match find_chain(pairing, edit depths, seeker) {
        some(chain) => follow(edit pairing, chain)
        none => still_seeking.push(seeker)
      }
    }

    if still_seeking.size == seekers.size { return }
    seekers = still_seeking
  }
}

spec fn only_seekers_grow(before: Pairing, after: Pairing, seekers: [Size]) -> Bool {
  before.partners.size == after.partners.size and every member, items in before.partners {
    after.partners[member].size == items.size
      or (after.partners[member].size == items.size + 1 and seekers.has(member))
  }
}

spec fn grew_if_changed(before: Pairing, after: Pairing) -> Bool {
  pair_count(after) > pair_count(before) or identical(after.partners, before.partners)
}

// No chain can step to this member, since it's a seeker or has been visited.
spec fn is_passed(depths: [Int?], member: Int) -> Bool {
  0 <= member < depths.size and (depths[member] else 0) == 0
}

// The members are different, and each could take its item from the next one. The first is the
// seeker.
spec fn is_chain(pairing: Pairing, seeker: Int, chain: [Pair]) -> Bool {
  every at, pair in chain {
    pairing.could_pair(pair.member, pair.item)
      and (if at == 0 {
        pair.member == seeker
      } else {
        pairing.has_pair(pair.member, chain[at - 1].item)
      })
      and every earlier in 0..at { chain[earlier].member != pair.member }
  }
}

// Returns, for each member, how many steps the shortest chain from a seeker takes to reach it.
fn depths_from(pairing: Pairing, seekers: [Size]) -> List<Int?> {
  proved require every seeker in seekers { seeker < pairing.partners.size }
  claim never panics
  claim result.size == pairing.partners.size
    and every seeker in seekers { is_passed(result, seeker) }

  var depths = List<Int?>.filled(pairing.partners.size, none)
  var is_seen = List.filled(pairing.users.size, false)
  for seeker in seekers { depths[seeker] = 0 }

  var layer = copy seekers, depth = 0
  while not layer.is_empty() {
    decreases depths.size + 1 - depth
    invariant every member in layer { member < depths.size }
    invariant every seeker in seekers { depths[seeker] == 0 }
    invariant depth + depths.count_of(none) <= depths.size + if layer.is_empty() { 1 } else { 0 }

    spec unreached = depths.count_of(none)
    depth += 1
    var next_layer = List<Size>()
    for member in layer {
      invariant every seeker in seekers { depths[seeker] == 0 }
      invariant every user in next_layer { user < depths.size }
      invariant depths.count_of(none) + next_layer.size == unreached

      prove member < pairing.partners.size
      prove is_seen.size == pairing.users.size
      unseen = pairing.pool.candidates(member, item => {
        not is_seen[item] and not pairing.partners[member].has(item)
      })

      prove every candidate in unseen { candidate.item < is_seen.size }
      for candidate in unseen {
        invariant every seeker in seekers { depths[seeker] == 0 }
        invariant every user in next_layer { user < depths.size }
        invariant depths.count_of(none) + next_layer.size == unreached

        is_seen[candidate.item] = true
        for user in pairing.users[candidate.item] {
          invariant every seeker in seekers { depths[seeker] == 0 }
          invariant every other in next_layer { other < depths.size }
          invariant depths.count_of(none) + next_layer.size == unreached

          if depths[user] is not none { continue }
          depths[user] = depth
          next_layer.push(user)
        }
      }
    }

    layer = next_layer
  }

  depths
}

// Returns the pairs to make, each of which takes its item from the next one's member. It erases
// the depth of each member that it visits, so that later searches don't visit it again.
fn find_chain(pairing: Pairing, edit depths: [Int?], seeker: Size) -> List<Pair>? {
  proved require depths.size == pairing.partners.size and is_passed(depths, seeker)
  claim never panics
  claim every other in 0..depths.size {
    depths[other] is none or depths[other] == (old depths)[other]
  }

  claim if result is some(found) {
    is_chain(pairing, seeker, found)
      and found.last() is some(last)
      and pairing.has_uses_left(last.item)
  }

  var chain = List<Pair>(), member = seeker
  loop {
    decreases 2 * (depths.size - depths.count_of(none)) + chain.size

    invariant is_chain(pairing, seeker, chain) and is_passed(depths, member)
    invariant every pair in chain { is_passed(depths, pair.member) and pair.member != member }
    invariant if chain.last() is some(last) {
      pairing.has_pair(member, last.item)
    } else {
      member == seeker
    }

    if pairing.nearest_available(member) is some(available) {
      chain.push(Pair { member, item: available.item })
      return chain
    }

    match next_step(pairing, depths, member, chain.size + 1) {
      some(taken) => {
        chain.push(Pair { member, item: taken.item })
        member = taken.member
        depths[member] = none
      }
      none => member = (try chain.pop()).member
    }
  }
}

// Returns a pair that the member could break up: its nearest candidate that has a user at the given
// depth, and that user.
fn next_step(pairing: Pairing, depths: [Int?], member: Size, depth: Int) -> Pair? {
  proved require depths.size == pairing.partners.size and member < depths.size
  claim never panics
  claim if result is some(taken) {
    pairing.could_pair(member, taken.item)
      and pairing.has_pair(taken.member, taken.item)
      and depths[taken.member] == depth
  }

  nearest = try pairing.pool.nearest(member, item => {
    not pairing.partners[member].has(item)
      and pairing.users[item].any(user => depths[user] == depth)
  })

  prove nearest.item < pairing.users.size
  prove pairing.users[nearest.item].any(user => depths[user] == depth)
  user = pairing.users[nearest.item].first_where(user => depths[user] == depth)
  Pair { member: user else panic("the item was chosen for such a user"), item: nearest.item }
}

// It starts from the far end, so that each member finds its item free.
fn follow(edit pairing: Pairing, chain: [Pair]) {
  proved require chain.size > 0 and is_chain(pairing, chain[0].member, chain)
  proved require pairing.has_uses_left(chain[chain.size - 1].item)
  proved require pairing.partners[chain[0].member].size < pairing.pool.study.partners_each
  claim never panics
  claim identical(pairing.pool, old pairing.pool)
  claim pair_count(pairing) == pair_count(old pairing) + 1
  claim every member, items in pairing.partners {
    items.size
      == (old pairing.partners)[member].size + if member == chain[0].member { 1 } else { 0 }
  }

  for at in reverse 1..chain.size {
    invariant identical(pairing.pool, old pairing.pool)
    invariant pair_count(pairing) == pair_count(old pairing)
    invariant pairing.has_uses_left(chain[at - 1].item)
    invariant every earlier in 0..at {
      identical(
        pairing.partners[chain[earlier].member],
        (old pairing.partners)[chain[earlier].member],
      )
    }

    invariant every member, items in pairing.partners {
      items.size == (old pairing.partners)[member].size
    }

    pairing.remove(chain[at].member, chain[at - 1].item)
    pairing.add(chain[at].member, chain[at].item)
  }

  pairing.add(chain[0].member, chain[0].item)
}
