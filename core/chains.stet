// Makes room for members whose candidates are all taken, by chains of exchanges: the member takes
// an item from a second member, which takes another from a third, and so on until one of them takes
// an item that was available. Everyone along the way keeps as many partners as it had.
//
// This is Hopcroft and Karp's method. One search ranks the members by depth, and then many chains
// are followed down those depths, so the work doesn't grow with the number of chains.

import ./pairing { Pair, Pairing }

// Gives one more partner to as many of the seekers as any rearrangement could, trying them in
// their order.
pub fn make_room(edit pairing: Pairing, take seekers: List<Size>) {
  while not seekers.is_empty() {
    var depths = depths_from(pairing, seekers), still_seeking = List<Size>()
    for seeker in seekers {
      match find_chain(pairing, edit depths, seeker) {
        some(chain) => follow(edit pairing, chain)
        none => still_seeking.push(seeker)
      }
    }

    if still_seeking.size == seekers.size { return }
    seekers = still_seeking
  }
}

// Returns, for each member, how many steps the shortest chain from a seeker takes to reach it.
fn depths_from(pairing: Pairing, seekers: [Size]) -> List<Int?> {
  var depths = List<Int?>.filled(pairing.partners.size, none)
  var is_seen = List.filled(pairing.users.size, false)
  for seeker in seekers { depths[seeker] = 0 }

  var layer = copy seekers, depth = 0
  while not layer.is_empty() {
    depth += 1
    var next_layer = List<Size>()
    for member in layer {
      unseen = pairing.pool.candidates(member, item => {
        not is_seen[item] and not pairing.partners[member].has(item)
      })

      for candidate in unseen {
        is_seen[candidate.item] = true
        for user in pairing.users[candidate.item] {
          if depths[user] is not none { continue }
          depths[user] = depth
          next_layer.push(user)
        }
      }
    }

    layer = next_layer
  }

  depths
}

// Returns the pairs to make, each of which takes its item from the next one's member. It erases
// the depth of each member that it visits, so that later searches don't visit it again.
fn find_chain(pairing: Pairing, edit depths: [Int?], seeker: Size) -> List<Pair>? {
  var chain = List<Pair>(), member = seeker
  loop {
    if pairing.nearest_available(member) is some(available) {
      chain.push(Pair { member, item: available.item })
      return chain
    }

    match next_step(pairing, depths, member, chain.size + 1) {
      some(taken) => {
        chain.push(Pair { member, item: taken.item })
        member = taken.member
        depths[member] = none
      }
      none => member = (try chain.pop()).member
    }
  }
}

// Returns a pair that the member could break up: its nearest candidate that has a user at the given
// depth, and that user.
fn next_step(pairing: Pairing, depths: [Int?], member: Size, depth: Int) -> Pair? {
  nearest = try pairing.pool.nearest(member, item => {
    pairing.users[item].any(user => depths[user] == depth)
      and not pairing.partners[member].has(item)
  })

  user = pairing.users[nearest.item].first_where(user => depths[user] == depth)
  Pair { member: user else panic("the item was chosen for such a user"), item: nearest.item }
}

fn follow(edit pairing: Pairing, chain: [Pair]) {
  for at in 1..chain.size { pairing.remove(chain[at].member, chain[at - 1].item) }
  for pair in chain { pairing.add(pair.member, pair.item) }
}
