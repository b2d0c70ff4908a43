// Changes partners to meet the balance targets, at little cost in distance.
//
// A swap's *price* is the distance that it adds for each unit of miss that it removes. The search
// starts by paying very little, and pays more in each round, so that cheap swaps come first and
// dear ones are made only if a target is still missed. Every member keeps its number of partners.

import parallel

import ./balance { FeatureBalance, balance_of, misses_less }
import ./misses { Misses, Swap }
import ./pairing { Pairing }
import ./sets { matched_sets }
import ./shortlist { Candidate }

// A swap has to lower the total miss by more than this, so they come to an end.
const least_gain = 1e-9

// The first round's price, for each member that there is, and what each round multiplies it by.
const opening_price = 0.01
const price_growth = 1.5

// A swap that lowers the total miss by `gain`, and adds `cost` to the total distance.
data Offer { swap: Swap, gain: F64, cost: F64 }

fn Offer.price(self) -> F64 { @cost / @gain }

// Returns the plain result itself, unless it finds one with a smaller total miss.
pub fn meet_targets(take plain: Pairing) -> Pairing {
  study = plain.pool.study
  if study.features.all(feature => feature.target is none) { return plain }

  plain_balance = balance_of(study, matched_sets(plain))
  var pairing = copy plain, misses = Misses.of(plain, plain_balance)
  lower_misses(edit pairing, edit misses)
  if misses_less(balance_of(study, matched_sets(pairing)), plain_balance) { pairing } else { plain }
}

// Makes swaps until none is left that would lower the total miss.
fn lower_misses(edit pairing: Pairing, edit misses: Misses) {
  var price = opening_price * F64(pairing.partners.size)
  while misses.total() > 0.0 {
    bids = lowest_prices(pairing, misses)
    (lowest, _) = bids.first() else return
    price = max(price, lowest)
    for (asked, member) in bids {
      if asked <= price { swap_partners(edit pairing, edit misses, member, price) }
    }

    price *= price_growth
  }
}

// Lists the members that have a swap to offer, each after the price of its cheapest, in that order.
fn lowest_prices(pairing: Pairing, misses: Misses) -> List<(F64, Size)> {
  prices =
    parallel.filled_by(pairing.partners.size, member => lowest_price(pairing, misses, member))
  var bids = List<(F64, Size)>()
  for member, price in prices {
    if price < F64.infinity() { bids.push((price, member)) }
  }

  bids.sort()
  bids
}

fn lowest_price(pairing: Pairing, misses: Misses, member: Size) -> F64 {
  var lowest = F64.infinity()
  candidates = pairing.pool.candidates(member, item => pairing.is_available(member, item))
  for partner in pairing.partners[member] {
    for candidate in candidates {
      offer = offer_of(pairing, misses, member, partner, candidate) else continue
      lowest = min(lowest, offer.price())
    }
  }

  lowest
}

// Swaps each of the member's partners for the item that's the best bargain at this price, if any
// is.
fn swap_partners(edit pairing: Pairing, edit misses: Misses, member: Size, price: F64) {
  candidates = pairing.pool.candidates(member, item => pairing.is_available(member, item))
  for partner in pairing.partners[member].keys() {
    offers = candidates.filter_map(candidate => {
      offer = try offer_of(pairing, misses, member, partner, candidate)
      if offer.price() <= price and pairing.is_available(member, candidate.item) {
        some(offer)
      } else {
        none
      }
    })

    best = offers.max_by(offer => offer.gain - offer.cost / price) else continue
    pairing.remove(member, partner)
    pairing.add(member, best.swap.taken)
    misses.record(best.swap)
  }
}

fn offer_of(
  pairing: Pairing,
  misses: Misses,
  member: Size,
  partner: Size,
  candidate: Candidate,
) -> Offer? {
  swap = Swap { member, given_up: partner, taken: candidate.item }
  gain = misses.gain(swap)
  if gain <= least_gain { return none }
  Offer { swap, gain, cost: candidate.distance - pairing.pool.space.distance(member, partner) }
}
