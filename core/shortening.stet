// Wins back some of the distance that the targets have cost, without making any miss larger.

import ./ceilings { Ceilings }
import ./exchanges { Exchange }
import ./misses { Misses, Swap }
import ./pairing { Pair, Pairing }
import ./proposals { Proposal, Request, best_proposal }
import ./shortlist { Candidate }
import ./study { Study }
import ./sweeps { Search, sweep }
import ./totals { has_same_sizes }

// Makes even exchanges until none is left that would shorten the total distance without making some
// miss larger, and returns whether it made any.
pub fn shorten(edit pairing: Pairing, edit misses: Misses) -> Bool {
  proved require misses.fits(pairing.pool.study)
  claim never panics
  claim has_same_sizes(old pairing, pairing) and misses.fits(pairing.pool.study)

  everyone = List.filled_by(pairing.partners.size, member => Size(member))
  var search = BalancedSearch { misses, ceilings: Ceilings.new() }, has_changed = false
  while sweep(edit pairing, everyone, edit search) {
    search.ceilings = Ceilings.new()  // The old ones may be out of date.
    has_changed = true
  }

  misses = search.misses
  has_changed
}

type BalancedSearch { misses: Misses, ceilings: Ceilings }

BalancedSearch is Search {
  // A handover would cost a member a partner, which a target never does.
  makes_handovers = false

  spec fn fits(self, study: Study) -> Bool { @misses.fits(study) }

  fn propose(
    edit self,
    pairing: Pairing,
    spares: [Candidate?],
    request: Request,
    at_least: F64,
  ) -> Proposal? {
    @ceilings.consult(pairing, request, at_least, least => {
      best_proposal(pairing, spares, request, least, exchange => {
        not @misses.would_grow(own_swap(request.given_up, exchange), others_swap(exchange))
      })
    })
  }

  fn record(edit self, given_up: Pair, exchange: Exchange) {
    @misses.record(own_swap(given_up, exchange))
    if others_swap(exchange) is some(swap) { @misses.record(swap) }
  }
}

// To the misses, a trade or a bump is a swap by each of its two members.
fn own_swap(given_up: Pair, exchange: Exchange) -> Swap {
  Swap { member: given_up.member, given_up: given_up.item, taken: exchange.item }
}

fn others_swap(exchange: Exchange) -> Swap? {
  Swap { member: try exchange.other, given_up: exchange.item, taken: try exchange.replacement }
}
