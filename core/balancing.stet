// Changes partners to meet the balance targets, at little cost in distance.
//
// A swap's *gain* is how much it lowers the total miss, and its *price* is the distance that it
// adds for each unit of gain. The search starts by paying very little, and pays more in each round,
// so that cheap swaps come first and dear ones are made only if a target is still missed. Then even
// exchanges win back what distance they can without making any miss larger. Every member keeps its
// number of partners.

import math
import parallel

import ./balance { balance_of }
import ./misses { Misses, Swap }
import ./pairing { Pair, Pairing }
import ./pool { is_candidate }
import ./rules { miss_growth }
import ./sets { matched_sets }
import ./shortening { shorten }
import ./shortlist { Candidate }
import ./steering { misses_less, steering_of }
import ./study { target_of }
import ./totals { has_same_sizes }

// A swap has to lower the total miss by more than this, so they come to an end.
const least_gain = 1e-9

// The first round's price, for each pair that there is, and what each round multiplies it by.
const opening_price = 0.01
const price_growth = 1.5

// A swap that lowers the total miss by `gain`, and adds `cost` to the total distance.
data Offer { swap: Swap, gain: F64, cost: F64 }

fn Offer.price(self) -> F64 { @cost / @gain }

// Returns the plain result itself, unless it finds one with a smaller total miss.
pub fn meet_targets(take plain: Pairing) -> Pairing {
  proved require every member in 0..plain.partners.size { plain.is_settled(member) }
  claim never panics
  claim has_same_sizes(plain, result)
  claim every member in 0..result.partners.size { result.is_settled(member) }
  claim identical(result, plain)
    or miss_growth(
      balance_of(plain.pool.study, matched_sets(plain)),
      balance_of(plain.pool.study, matched_sets(result)),
      steering_of(plain.pool, balance_of(plain.pool.study, matched_sets(plain))),
      plain.pool.study.features.size,
    ) < 0.0

  // This only saves time, since nothing would steer the search.
  study = plain.pool.study
  if study.features.all(feature => target_of(study, feature) is none) { return plain }

  plain_balance = balance_of(study, matched_sets(plain))
  steering = steering_of(plain.pool, plain_balance)
  var pairing = copy plain, misses = Misses.of(plain, steering)

  // Each kind of change can open the way for the other.
  while lower_misses(edit pairing, edit misses) and shorten(edit pairing, edit misses) {}

  // The search's own figures are rounded another way, so those that the caller will see decide.
  is_better = misses_less(balance_of(study, matched_sets(pairing)), plain_balance, steering)
  if is_better and is_everyone_settled(pairing) { pairing } else { plain }
}

// The plain result has as many pairs as there can be, so no swap should free an item that a member
// is waiting for. But that isn't proved, and this check is.
fn is_everyone_settled(pairing: Pairing) -> Bool {
  claim never panics
  claim if result {
    every member in 0..pairing.partners.size { pairing.is_settled(member) }
  }

  for member, items in pairing.partners {
    invariant every earlier in 0..member { pairing.is_settled(earlier) }

    if items.size == pairing.pool.study.partners_each { continue }
    spare = pairing.pool.nearest_by_scan(member, item => pairing.is_available(member, item))
    if spare is not none { return false }
  }

  true
}

// Makes swaps until none is left that would lower the total miss, and returns whether it made any.
fn lower_misses(edit pairing: Pairing, edit misses: Misses) -> Bool {
  proved require misses.fits(pairing.pool.study)
  claim never panics
  claim has_same_sizes(old pairing, pairing) and misses.fits(pairing.pool.study)

  pair_count = math.sum_of(pairing.partners, items => F64(items.size))
  var price = opening_price * pair_count, has_changed = false
  while misses.total() > 0.0 {
    bids = lowest_prices(pairing, misses)
    (lowest, _) = bids.first() else break
    price = max(price, lowest)
    for (asked, member) in bids {
      if asked <= price { swap_partners(edit pairing, edit misses, member, price) }
    }

    price *= price_growth
    has_changed = true
  }

  has_changed
}

// Lists the members that have a swap to offer, each after the price of its cheapest, in that order.
fn lowest_prices(pairing: Pairing, misses: Misses) -> List<(F64, Size)> {
  proved require misses.fits(pairing.pool.study)
  claim never panics
  claim every bid in result { bid.1 < pairing.partners.size }

  prices =
    parallel.filled_by(pairing.partners.size, member => lowest_price(pairing, misses, member))
  var bids = List<(F64, Size)>()
  for member, price in prices {
    if price < F64.infinity() { bids.push((price, member)) }
  }

  bids.sort()
  bids
}

fn lowest_price(pairing: Pairing, misses: Misses, member: Size) -> F64 {
  proved require misses.fits(pairing.pool.study) and member < pairing.partners.size
  claim never panics

  var lowest = F64.infinity()
  candidates = pairing.pool.candidates(member, item => pairing.is_available(member, item))
  for partner in pairing.partners[member] {
    for candidate in candidates {
      offer = offer_of(pairing, misses, Pair { member, item: partner }, candidate) else continue
      lowest = min(lowest, offer.price())
    }
  }

  lowest
}

// Swaps each of the member's partners for the item that's the best bargain at this price, if any
// is.
fn swap_partners(edit pairing: Pairing, edit misses: Misses, member: Size, price: F64) {
  proved require misses.fits(pairing.pool.study) and member < pairing.partners.size
  claim never panics
  claim has_same_sizes(old pairing, pairing) and misses.fits(pairing.pool.study)

  candidates = pairing.pool.candidates(member, item => pairing.is_available(member, item))
  partners = pairing.partners[member].keys()
  for at, partner in partners {
    invariant has_same_sizes(old pairing, pairing) and misses.fits(pairing.pool.study)
    invariant every later in at..partners.size { pairing.has_pair(member, partners[later]) }

    swap =
      best_bargain(pairing, misses, Pair { member, item: partner }, candidates, price) else continue
    pairing.remove(member, partner)
    pairing.add(member, swap.taken)
    misses.record(swap)
  }
}

// Of the swaps that cost no more than the price, returns the one that's worth most beyond its cost.
fn best_bargain(
  pairing: Pairing,
  misses: Misses,
  pair: Pair,
  candidates: [Candidate],
  price: F64,
) -> Swap? {
  proved require misses.fits(pairing.pool.study) and pairing.has_pair(pair.member, pair.item)
  proved require every candidate in candidates {
    is_candidate(pairing.pool.study, pairing.pool.space, pair.member, candidate)
  }

  claim never panics
  claim if result is some(swap) { is_allowed(pairing, pair, swap) }

  var best: Swap? = none, best_surplus = -F64.infinity()
  for candidate in candidates {
    invariant if best is some(swap) { is_allowed(pairing, pair, swap) }

    offer = offer_of(pairing, misses, pair, candidate) else continue
    surplus = offer.gain - offer.cost / price
    if surplus <= best_surplus or offer.price() > price { continue }

    // The member may have just taken it in place of another partner.
    if pairing.is_available(pair.member, candidate.item) {
      best = offer.swap
      best_surplus = surplus
    }
  }

  best
}

// The swap gives the pair's member an item that's eligible and available, in place of the pair's.
spec fn is_allowed(pairing: Pairing, pair: Pair, swap: Swap) -> Bool {
  swap.member == pair.member
    and swap.given_up == pair.item
    and pairing.could_pair(pair.member, swap.taken)
    and pairing.has_uses_left(swap.taken)
}

// It's none unless swapping the pair's item for the candidate would lower the total miss.
fn offer_of(pairing: Pairing, misses: Misses, pair: Pair, candidate: Candidate) -> Offer? {
  proved require pairing.has_pair(pair.member, pair.item)

  swap = Swap { member: pair.member, given_up: pair.item, taken: candidate.item }
  gain = misses.gain(swap)
  if gain <= least_gain { return none }
  cost = candidate.distance - pairing.pool.distance(pair.member, pair.item)
  Offer { swap, gain, cost }
}
