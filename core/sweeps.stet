// Shortens the total distance, by sweeping over the members and making the best exchanges of each.

import parallel

import ./exchanges {
  Exchange, hand_over, is_handover, is_nearer, is_no_worse, is_worth_making, least_saving,
  make_even_exchange,
}
import ./pairing { Pair, Pairing }
import ./proposals { Proposal, Request, are_spares, best_proposal, is_proposal, is_request }
import ./shortlist { Candidate }
import ./study { Study }
import ./totals { has_same_sizes }

// What differs between the search for the plain result and the one in shortening.stet.
pub trait Search {
  const makes_handovers: Bool

  spec fits(self, study: Study) -> Bool

  // Returns the best proposal that this search accepts. It may ignore those that don't save
  // `at_least` so much.
  propose(
    edit self,
    pairing: Pairing,
    spares: [Candidate?],
    request: Request,
    at_least: F64,
  ) -> Proposal?
    proved require is_request(pairing, request) and are_spares(pairing, spares)
    claim if result is some(proposal) { is_proposal(pairing, request.given_up, proposal) }

  // A search that keeps figures of its own is told of each even exchange that's made.
  record(edit self, _given_up: Pair, _exchange: Exchange) {}
}

// Makes the best exchange of any kind at every turn. It has no ceilings, since they would change
// the order of the exchanges, and so the plain result.
type PlainSearch {}

PlainSearch is Search {
  makes_handovers = true

  spec fn fits(self, _study: Study) -> Bool { true }

  fn propose(
    edit self,
    pairing: Pairing,
    spares: [Candidate?],
    request: Request,
    at_least: F64,
  ) -> Proposal? {
    best_proposal(pairing, spares, request, at_least, _ => true)
  }
}

// Makes exchanges until none is left that would help, trying the members in the given order.
pub fn improve(edit pairing: Pairing, order: [Size]) {
  proved require every member in order { member < pairing.partners.size }
  claim never panics
  claim is_no_worse(old pairing, pairing)

  var search = PlainSearch {}
  while sweep(edit pairing, order, edit search) {
    // Each sweep is no worse than the last, so none is worse than the start.
    invariant is_no_worse(old pairing, pairing)
  }
}

// Gives each member a turn, and returns whether any exchange was made.
pub fn sweep<S: Search>(edit pairing: Pairing, order: [Size], edit search: S) -> Bool {
  proved require every member in order { member < pairing.partners.size }
  proved require search.fits(pairing.pool.study)
  claim never panics
  claim terminates
  claim is_no_worse(old pairing, pairing) and search.fits(pairing.pool.study)
  claim S.makes_handovers or has_same_sizes(old pairing, pairing)

  // It asks for another sweep only after shortening the total, which can't go on forever.
  claim if result { is_nearer(old pairing, pairing) }

  // An exchange may leave the spares out of date, but then there's another sweep.
  spares = parallel.filled_by(pairing.partners.size, member => pairing.nearest_available(member))
  var has_changed = false
  for member in order {
    partners = replaceable_partners(pairing, member)
    for at, partner in partners {
      invariant is_no_worse(old pairing, pairing) and search.fits(pairing.pool.study)
      invariant S.makes_handovers or has_same_sizes(old pairing, pairing)
      invariant if has_changed { is_nearer(old pairing, pairing) }
      invariant every later in at..partners.size { pairing.has_pair(member, partners[later]) }

      given_up = Pair { member, item: partner }
      exchange = best_even_exchange(pairing, spares, given_up, edit search) else continue
      make_even_exchange(edit pairing, given_up, exchange)
      search.record(given_up, exchange)
      has_changed = true
    }

    if S.makes_handovers and best_handover(pairing, member) is some(exchange) {
      hand_over(edit pairing, member, exchange)
      has_changed = true
    }
  }

  has_changed
}

// Returns the member's partners that are farther from it than some other candidate is.
fn replaceable_partners(pairing: Pairing, member: Size) -> List<Size> {
  proved require member < pairing.partners.size
  claim never panics
  claim every at, item in result {
    pairing.has_pair(member, item) and every earlier in 0..at { result[earlier] != item }
  }

  partners = pairing.partners[member]
  other = pairing.pool.nearest(member, item => not partners.has(item)) else return []
  var farther = List<Size>()
  for item in partners {
    if pairing.pool.distance(member, item) > other.distance { farther.push(item) }
  }

  farther
}

// Returns the best swap, trade or bump in which a member gives up a partner for a nearer one. An
// exchange that helps brings at least one of its members nearer, so no other needs to be tried.
fn best_even_exchange(
  pairing: Pairing,
  spares: [Candidate?],
  given_up: Pair,
  edit search: any Search,
) -> Exchange? {
  proved require pairing.has_pair(given_up.member, given_up.item) and are_spares(pairing, spares)
  proved require search.fits(pairing.pool.study)
  claim never panics
  claim if result is some(exchange) { is_worth_making(pairing, given_up, exchange) }

  current = pairing.pool.distance(given_up.member, given_up.item)
  var best = Best {}
  for candidate in pairing.other_candidates(given_up.member, nearer_than: current) {
    invariant best.saves_enough()
    invariant if best.exchange is some(held) { is_worth_making(pairing, given_up, held) }

    request = Request { given_up, item: candidate.item, own_saving: current - candidate.distance }
    proposal = search.propose(pairing, spares, request, best.saving) else continue
    best.offer(proposal.exchange, proposal.saving)
  }

  best.exchange
}

fn best_handover(pairing: Pairing, member: Size) -> Exchange? {
  proved require member < pairing.partners.size
  claim never panics
  claim if result is some(exchange) { is_handover(pairing, member, exchange) }

  set_size = pairing.partners[member].size
  if set_size == pairing.pool.study.partners_each { return none }

  var best = Best {}
  for candidate in pairing.other_candidates(member) {
    invariant best.saving >= least_saving

    // As in best_even_exchange, whatever is held is allowed, and saves enough.
    invariant if best.exchange is some(held) {
      is_handover(pairing, member, held) and best.saving > least_saving
    }

    item = candidate.item
    for other in pairing.users[item] {
      prove pairing.has_pair(other, item)
      if pairing.partners[other].size <= set_size { continue }
      best.offer(Exchange { item, other }, pairing.pool.distance(other, item) - candidate.distance)
    }
  }

  best.exchange
}

// Of the exchanges offered so far that are worth making, the one that saves most. `saving` is what
// the next one has to beat.
type Best { exchange: Exchange? = none, saving: F64 = least_saving }

spec fn Best.saves_enough(self) -> Bool {
  if @exchange is none { @saving >= least_saving } else { @saving > least_saving }
}

// A tie goes to the earlier item, so the order of the candidates doesn't matter.
fn Best.offer(edit self, exchange: Exchange, saving: F64) {
  wins_tie = saving == @saving and @exchange is some(held) and exchange.item < held.item
  if saving > @saving or wins_tie { self = Best { exchange, saving } }
}
