// Shortens the total distance by exchanges that involve one or two members.
//
// - A *swap*: a member takes a nearer item that's available, in place of one of its partners.
// - A *trade*: it takes that item from another member, which gets the old partner in return.
// - A *bump*: the same, but the other member gets its *spare*, which is its nearest available item.
// - A *handover*: a member takes an item from one that's farther from it and has more partners.
//
// None of them changes the number of pairs, or of matched members. The first three are *even*: they
// leave every member with as many partners. An exchange's *saving* is the distance that it removes.

import parallel

import ./pairing { Pair, Pairing }
import ./pool { is_candidate }
import ./shortlist { Candidate }
import ./space { Space }
import ./study { Study }
import ./totals {
  has_ordinary_distances, has_same_sizes, matched_count, nearer_by_one, nearer_by_two, pair_count,
  ticks, total_ticks,
}

// A smaller saving, in standard deviations, is likely to be rounding. Since each exchange saves
// more than this, they come to an end.
const least_saving = 1e-9

// A member takes `item`. If it comes from another member, that one may get a replacement.
pub data Exchange { item: Size, other: Size? = none, replacement: Size? = none }

// A member wants `item` in place of a partner, which would bring it `own_saving` nearer.
pub data Request { given_up: Pair, item: Size, own_saving: F64 }

// An even exchange that would grant a request. It may not be worth making, since its saving can be
// negative.
pub data Proposal { exchange: Exchange, saving: F64 }

// The exchange breaks no limit, if the member first gives up `freed`.
spec fn is_allowed(pairing: Pairing, member: Int, exchange: Exchange, freed: Size?) -> Bool {
  pairing.could_pair(member, exchange.item) and match (exchange.other, exchange.replacement) {
    (none, none) => pairing.has_uses_left(exchange.item)
    (none, some(_)) => false
    (some(other), none) => pairing.has_pair(other, exchange.item)
    (some(other), some(item)) => pairing.has_pair(other, exchange.item)
      and pairing.could_pair(other, item)
      and (freed == item or pairing.has_uses_left(item))
  }
}

// A swap, a trade or a bump that breaks no limit.
spec fn is_even_exchange(pairing: Pairing, given_up: Pair, exchange: Exchange) -> Bool {
  is_allowed(pairing, given_up.member, exchange, given_up.item)
    and (exchange.other is none) == (exchange.replacement is none)
}

spec fn is_worth_making(pairing: Pairing, given_up: Pair, exchange: Exchange) -> Bool {
  is_even_exchange(pairing, given_up, exchange)
    and even_saving(pairing.pool.space, given_up, exchange) > least_saving
}

spec fn even_saving(space: Space, given_up: Pair, exchange: Exchange) -> F64 {
  own_saving =
    space.distance(given_up.member, given_up.item) - space.distance(given_up.member, exchange.item)
  if exchange.other is some(other) and exchange.replacement is some(replacement) {
    own_saving + space.distance(other, exchange.item) - space.distance(other, replacement)
  } else {
    own_saving
  }
}

pub spec fn is_request(pairing: Pairing, request: Request) -> Bool {
  Pair { member, item: partner } = request.given_up
  space = pairing.pool.space
  pairing.has_pair(member, partner)
    and pairing.could_pair(member, request.item)
    and identical(
      request.own_saving,
      space.distance(member, partner) - space.distance(member, request.item),
    )
}

pub spec fn is_proposal(pairing: Pairing, given_up: Pair, proposal: Proposal) -> Bool {
  is_even_exchange(pairing, given_up, proposal.exchange)
    and identical(proposal.saving, even_saving(pairing.pool.space, given_up, proposal.exchange))
}

spec fn is_handover(pairing: Pairing, member: Int, exchange: Exchange) -> Bool {
  is_allowed(pairing, member, exchange, none)
    and exchange.replacement is none
    and exchange.other is some(other)
    and pairing.partners[member].size < pairing.partners[other].size
    and pairing.pool.space.distance(other, exchange.item)
        - pairing.pool.space.distance(member, exchange.item)
      > least_saving
}

pub spec fn are_spares(pairing: Pairing, spares: [Candidate?]) -> Bool {
  spares.size == pairing.partners.size and every member, spare in spares {
    if spare is some(found) {
      is_candidate(pairing.pool.study, pairing.pool.space, member, found)
    }
  }
}

// There are as many pairs, no fewer members are matched, and any change shortened the total
// distance.
spec fn is_no_worse(before: Pairing, after: Pairing) -> Bool {
  identical(after.pool, before.pool)
    and pair_count(after) == pair_count(before)
    and matched_count(after) >= matched_count(before)
    and (identical(after.partners, before.partners) or is_nearer(before, after))
}

spec fn is_nearer(before: Pairing, after: Pairing) -> Bool {
  if has_ordinary_distances(before.pool) { total_ticks(after) < total_ticks(before) }
}

// Of the exchanges offered so far that are worth making, the one that saves most. `saving` is what
// the next one has to beat.
type Best { exchange: Exchange? = none, saving: F64 = least_saving }

spec fn Best.saves_enough(self) -> Bool {
  if @exchange is none { @saving >= least_saving } else { @saving > least_saving }
}

// A tie goes to the earlier item, so the order of the candidates doesn't matter.
fn Best.offer(edit self, exchange: Exchange, saving: F64) {
  wins_tie = saving == @saving and @exchange is some(held) and exchange.item < held.item
  if saving > @saving or wins_tie { self = Best { exchange, saving } }
}

// What differs between the search for the plain result, and the one that follows a target's swaps.
pub trait Search {
  const makes_handovers: Bool

  spec fits(self, study: Study) -> Bool

  // Returns the best proposal that this search accepts. It may ignore those that don't save
  // `at_least` so much.
  propose(
    edit self,
    pairing: Pairing,
    spares: [Candidate?],
    request: Request,
    at_least: F64,
  ) -> Proposal?
    proved require is_request(pairing, request) and are_spares(pairing, spares)
    claim if result is some(proposal) { is_proposal(pairing, request.given_up, proposal) }

  // A search that keeps figures of its own is told of each even exchange that's made.
  record(edit self, _given_up: Pair, _exchange: Exchange) {}
}

// Makes the best exchange of any kind at every turn. It has no ceilings, since they would change
// the order of the exchanges, and so the plain result.
type PlainSearch {}

PlainSearch is Search {
  makes_handovers = true

  spec fn fits(self, _study: Study) -> Bool { true }

  fn propose(
    edit self,
    pairing: Pairing,
    spares: [Candidate?],
    request: Request,
    at_least: F64,
  ) -> Proposal? {
    best_proposal(pairing, spares, request, at_least, _ => true)
  }
}

// Makes exchanges until none is left that would help, trying the members in the given order.
pub fn improve(edit pairing: Pairing, order: [Size]) {
  proved require every member in order { member < pairing.partners.size }
  claim never panics
  claim is_no_worse(old pairing, pairing)

  var search = PlainSearch {}
  while sweep(edit pairing, order, edit search) {
    // Each sweep is no worse than the last, so none is worse than the start.
    invariant is_no_worse(old pairing, pairing)
  }
}

// Gives each member a turn, and returns whether any exchange was made.
pub fn sweep<S: Search>(edit pairing: Pairing, order: [Size], edit search: S) -> Bool {
  proved require every member in order { member < pairing.partners.size }
  proved require search.fits(pairing.pool.study)
  claim never panics
  claim terminates
  claim is_no_worse(old pairing, pairing) and search.fits(pairing.pool.study)
  claim S.makes_handovers or has_same_sizes(old pairing, pairing)

  // It asks for another sweep only after shortening the total, which can't go on forever.
  claim if result { is_nearer(old pairing, pairing) }

  // An exchange may leave the spares out of date, but then there's another sweep.
  spares = parallel.filled_by(pairing.partners.size, member => pairing.nearest_available(member))
  var has_changed = false
  for member in order {
    partners = replaceable_partners(pairing, member)
    for at, partner in partners {
      invariant is_no_worse(old pairing, pairing) and search.fits(pairing.pool.study)
      invariant S.makes_handovers or has_same_sizes(old pairing, pairing)
      invariant if has_changed { is_nearer(old pairing, pairing) }
      invariant every later in at..partners.size { pairing.has_pair(member, partners[later]) }

      given_up = Pair { member, item: partner }
      exchange = best_even_exchange(pairing, spares, given_up, edit search) else continue
      make_even_exchange(edit pairing, given_up, exchange)
      search.record(given_up, exchange)
      has_changed = true
    }

    if S.makes_handovers and best_handover(pairing, member) is some(exchange) {
      hand_over(edit pairing, member, exchange)
      has_changed = true
    }
  }

  has_changed
}

// Returns the member's partners that are farther from it than some other candidate is.
pub fn replaceable_partners(pairing: Pairing, member: Size) -> List<Size> {
  proved require member < pairing.partners.size
  claim never panics
  claim every at, item in result {
    pairing.has_pair(member, item) and every earlier in 0..at { result[earlier] != item }
  }

  partners = pairing.partners[member]
  other = pairing.pool.nearest(member, item => not partners.has(item)) else return []
  prove every item in partners.keys() { pairing.has_pair(member, item) }
  partners.keys().filter(item => pairing.pool.space.distance(member, item) > other.distance)
}

pub fn make_even_exchange(edit pairing: Pairing, given_up: Pair, exchange: Exchange) {
  proved require pairing.has_pair(given_up.member, given_up.item)
    and is_worth_making(pairing, given_up, exchange)
  claim never panics
  claim is_no_worse(old pairing, pairing) and is_nearer(old pairing, pairing)
  claim has_same_sizes(old pairing, pairing)
  claim every item in (old pairing.partners)[given_up.member] {
    item == given_up.item or pairing.has_pair(given_up.member, item)
  }

  spec space = pairing.pool.space
  spec was = space.distance(given_up.member, given_up.item)
  spec now = space.distance(given_up.member, exchange.item)
  prove if has_ordinary_distances(pairing.pool) {
    match (exchange.other, exchange.replacement) {
      (some(other), some(replacement)) => ticks(now) + ticks(space.distance(other, replacement))
        < ticks(was) + ticks(space.distance(other, exchange.item))
      else => ticks(now) < ticks(was)
    }
  } by {
    if exchange.other is some(other) and exchange.replacement is some(replacement) {
      nearer_by_two(
        was,
        now,
        space.distance(other, exchange.item),
        space.distance(other, replacement),
      )
    } else {
      nearer_by_one(was, now)
    }
  }

  pairing.remove(given_up.member, given_up.item)
  if exchange.other is some(other) and exchange.replacement is some(replacement) {
    pairing.remove(other, exchange.item)
    pairing.add(other, replacement)
  }

  pairing.add(given_up.member, exchange.item)
}

fn hand_over(edit pairing: Pairing, member: Size, exchange: Exchange) {
  proved require is_handover(pairing, member, exchange)
  claim never panics
  claim is_no_worse(old pairing, pairing) and is_nearer(old pairing, pairing)

  spec space = pairing.pool.space
  prove if has_ordinary_distances(pairing.pool) and exchange.other is some(other) {
    ticks(space.distance(member, exchange.item)) < ticks(space.distance(other, exchange.item))
  } by {
    nearer_by_one(
      space.distance(exchange.other else 0, exchange.item),
      space.distance(member, exchange.item),
    )
  }

  if exchange.other is some(other) { pairing.remove(other, exchange.item) }
  pairing.add(member, exchange.item)
}

// Returns the best swap, trade or bump in which a member gives up a partner for a nearer one. An
// exchange that helps brings at least one of its members nearer, so no other needs to be tried.
fn best_even_exchange(
  pairing: Pairing,
  spares: [Candidate?],
  given_up: Pair,
  edit search: any Search,
) -> Exchange? {
  proved require pairing.has_pair(given_up.member, given_up.item) and are_spares(pairing, spares)
  proved require search.fits(pairing.pool.study)
  claim never panics
  claim if result is some(exchange) { is_worth_making(pairing, given_up, exchange) }

  current = pairing.distance(given_up)
  var best = Best {}
  for candidate in pairing.other_candidates(given_up.member, nearer_than: current) {
    invariant best.saves_enough()
    invariant if best.exchange is some(held) { is_worth_making(pairing, given_up, held) }

    request = Request { given_up, item: candidate.item, own_saving: current - candidate.distance }
    proposal = search.propose(pairing, spares, request, best.saving) else continue
    best.offer(proposal.exchange, proposal.saving)
  }

  best.exchange
}

// Of the acceptable ways to grant the request that save `at_least` so much, returns the one that
// saves most, or the first of a tie.
pub fn best_proposal(
  pairing: Pairing,
  spares: [Candidate?],
  request: Request,
  at_least: F64,
  is_acceptable: fn(Exchange) -> Bool,
) -> Proposal? {
  proved require is_request(pairing, request) and are_spares(pairing, spares)
  claim if result is some(proposal) { is_proposal(pairing, request.given_up, proposal) }

  (item, partner) = (request.item, request.given_up.item)
  var best: Proposal? = none
  swap = Proposal { exchange: Exchange { item }, saving: request.own_saving }
  if swap.saving >= at_least and pairing.has_uses_left(item) and is_acceptable(swap.exchange) {
    best = swap
  }

  space = pairing.pool.space
  for other in pairing.users[item] {
    invariant if best is some(held) { is_proposal(pairing, request.given_up, held) }

    prove pairing.has_pair(other, item)

    // The saving so far, which has to pay for the other member's new partner.
    budget = request.own_saving + space.distance(other, item)
    trade = Proposal {
      exchange: Exchange { item, other, replacement: partner },
      saving: budget - space.distance(other, partner),
    }

    // Most users would lose too much, and that's much quicker to test than whether they may trade.
    if trade.beats(best, at_least)
        and pairing.pool.is_eligible(other, partner)
        and not pairing.partners[other].has(partner)
        and is_acceptable(trade.exchange) {
      best = trade
    }

    spare = spares[other] else continue
    bump = Proposal {
      exchange: Exchange { item, other, replacement: spare.item },
      saving: budget - spare.distance,
    }

    if bump.beats(best, at_least)
        and pairing.is_available(other, spare.item)
        and is_acceptable(bump.exchange) {
      best = bump
    }
  }

  best
}

fn Proposal.beats(self, best: Proposal?, at_least: F64) -> Bool {
  @saving >= at_least and not (best is some(held) and held.saving >= @saving)
}

fn best_handover(pairing: Pairing, member: Size) -> Exchange? {
  proved require member < pairing.partners.size
  claim never panics
  claim if result is some(exchange) { is_handover(pairing, member, exchange) }

  set_size = pairing.partners[member].size
  if set_size == pairing.pool.study.partners_each { return none }

  var best = Best {}
  for candidate in pairing.other_candidates(member) {
    invariant best.saving >= least_saving

    // As in best_even_exchange, whatever is held is allowed, and saves enough.
    invariant if best.exchange is some(held) {
      is_handover(pairing, member, held) and best.saving > least_saving
    }

    item = candidate.item
    for other in pairing.users[item] {
      prove pairing.has_pair(other, item)
      if pairing.partners[other].size <= set_size { continue }
      best.offer(
        Exchange { item, other },
        pairing.pool.space.distance(other, item) - candidate.distance,
      )
    }
  }

  best.exchange
}
