// Finds the best way for a member to get one item that it wants: by a swap, a trade or a bump.

import ./exchanges { Exchange, even_saving, is_even_exchange }
import ./pairing { Pair, Pairing }
import ./pool { is_candidate }
import ./shortlist { Candidate }

// A member wants `item` in place of a partner, which would bring it `own_saving` nearer.
pub data Request { given_up: Pair, item: Size, own_saving: F64 }

// An even exchange that would grant a request. It may not be worth making, since its saving can be
// negative.
pub data Proposal { exchange: Exchange, saving: F64 }

pub spec fn is_request(pairing: Pairing, request: Request) -> Bool {
  Pair { member, item: partner } = request.given_up
  space = pairing.pool.space
  pairing.has_pair(member, partner)
    and pairing.could_pair(member, request.item)
    and identical(
      request.own_saving,
      space.distance(member, partner) - space.distance(member, request.item),
    )
}

pub spec fn is_proposal(pairing: Pairing, given_up: Pair, proposal: Proposal) -> Bool {
  is_even_exchange(pairing, given_up, proposal.exchange)
    and identical(proposal.saving, even_saving(pairing.pool.space, given_up, proposal.exchange))
}

pub spec fn are_spares(pairing: Pairing, spares: [Candidate?]) -> Bool {
  spares.size == pairing.partners.size and every member, spare in spares {
    if spare is some(found) {
      is_candidate(pairing.pool.study, pairing.pool.space, member, found)
    }
  }
}

// Of the acceptable ways to grant the request that save `at_least` so much, returns the one that
// saves most, or the first of a tie.
pub fn best_proposal(
  pairing: Pairing,
  spares: [Candidate?],
  request: Request,
  at_least: F64,
  is_acceptable: fn(Exchange) -> Bool,
) -> Proposal? {
  proved require is_request(pairing, request) and are_spares(pairing, spares)
  claim if result is some(proposal) { is_proposal(pairing, request.given_up, proposal) }

  (item, partner) = (request.item, request.given_up.item)
  var best: Proposal? = none
  swap = Proposal { exchange: Exchange { item }, saving: request.own_saving }
  if swap.saving >= at_least and pairing.has_uses_left(item) and is_acceptable(swap.exchange) {
    best = swap
  }

  for other in pairing.users[item] {
    invariant if best is some(held) { is_proposal(pairing, request.given_up, held) }

    prove pairing.has_pair(other, item)

    // The saving so far, which has to pay for the other member's new partner.
    budget = request.own_saving + pairing.pool.distance(other, item)
    trade = Proposal {
      exchange: Exchange { item, other, replacement: partner },
      saving: budget - pairing.pool.distance(other, partner),
    }

    // Most users would lose too much, and that's much quicker to test than whether they may trade.
    if trade.beats(best, at_least)
        and pairing.pool.is_eligible(other, partner)
        and not pairing.partners[other].has(partner)
        and is_acceptable(trade.exchange) {
      best = trade
    }

    spare = spares[other] else continue
    bump = Proposal {
      exchange: Exchange { item, other, replacement: spare.item },
      saving: budget - spare.distance,
    }

    if bump.beats(best, at_least)
        and pairing.is_available(other, spare.item)
        and is_acceptable(bump.exchange) {
      best = bump
    }
  }

  best
}

fn Proposal.beats(self, best: Proposal?, at_least: F64) -> Bool {
  @saving >= at_least and not (best is some(held) and held.saving >= @saving)
}
