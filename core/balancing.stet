// Changes partners to meet the balance targets, at little cost in distance.
//
// A swap's *price* is the distance that it adds for each unit of miss that it removes. The search
// starts by paying very little, and pays more in each round, so that cheap swaps come first and
// dear ones are made only if a target is still missed. Then exchanges win back what distance they
// can without making any miss larger. Every member keeps its number of partners.
//
// A *swap* here is what exchanges.stet calls a move: one member takes an item that's available.

import math
import parallel

import ./balance { FeatureBalance, balance_of, misses_less }
import ./exchanges { Exchange, best_trade, tradable_partners, trade }
import ./misses { Misses, Swap }
import ./pairing { Pair, Pairing }
import ./sets { matched_sets }
import ./shortlist { Candidate }

// A swap has to lower the total miss by more than this, so they come to an end.
const least_gain = 1e-9

// The first round's price, for each pair that there is, and what each round multiplies it by.
const opening_price = 0.01
const price_growth = 1.5

// A swap that lowers the total miss by `gain`, and adds `cost` to the total distance.
data Offer { swap: Swap, gain: F64, cost: F64 }

fn Offer.price(self) -> F64 { @cost / @gain }

// Returns the plain result itself, unless it finds one with a smaller total miss.
pub fn meet_targets(take plain: Pairing) -> Pairing {
  study = plain.pool.study
  if study.features.all(feature => feature.target is none) { return plain }

  plain_balance = balance_of(study, matched_sets(plain))
  var pairing = copy plain, misses = Misses.of(plain, plain_balance)

  // Each kind of change can open the way for the other.
  while lower_misses(edit pairing, edit misses) and shorten(edit pairing, edit misses) {}

  if misses_less(balance_of(study, matched_sets(pairing)), plain_balance) { pairing } else { plain }
}

// Makes swaps until none is left that would lower the total miss, and returns whether it made any.
fn lower_misses(edit pairing: Pairing, edit misses: Misses) -> Bool {
  pair_count = math.sum_of(pairing.partners, items => F64(items.size))
  var price = opening_price * pair_count, has_changed = false
  while misses.total() > 0.0 {
    bids = lowest_prices(pairing, misses)
    (lowest, _) = bids.first() else break
    price = max(price, lowest)
    for (asked, member) in bids {
      if asked <= price { swap_partners(edit pairing, edit misses, member, price) }
    }

    price *= price_growth
    has_changed = true
  }

  has_changed
}

// Lists the members that have a swap to offer, each after the price of its cheapest, in that order.
fn lowest_prices(pairing: Pairing, misses: Misses) -> List<(F64, Size)> {
  prices =
    parallel.filled_by(pairing.partners.size, member => lowest_price(pairing, misses, member))
  var bids = List<(F64, Size)>()
  for member, price in prices {
    if price < F64.infinity() { bids.push((price, member)) }
  }

  bids.sort()
  bids
}

fn lowest_price(pairing: Pairing, misses: Misses, member: Size) -> F64 {
  var lowest = F64.infinity()
  candidates = pairing.pool.candidates(member, item => pairing.is_available(member, item))
  for partner in pairing.partners[member] {
    for candidate in candidates {
      offer = offer_of(pairing, misses, member, partner, candidate) else continue
      lowest = min(lowest, offer.price())
    }
  }

  lowest
}

// Swaps each of the member's partners for the item that's the best bargain at this price, if any
// is.
fn swap_partners(edit pairing: Pairing, edit misses: Misses, member: Size, price: F64) {
  candidates = pairing.pool.candidates(member, item => pairing.is_available(member, item))
  for partner in pairing.partners[member].keys() {
    offers = candidates.filter_map(candidate => {
      offer = try offer_of(pairing, misses, member, partner, candidate)
      if offer.price() <= price and pairing.is_available(member, candidate.item) {
        some(offer)
      } else {
        none
      }
    })

    best = offers.max_by(offer => offer.gain - offer.cost / price) else continue
    pairing.remove(member, partner)
    pairing.add(member, best.swap.taken)
    misses.record(best.swap)
  }
}

fn offer_of(
  pairing: Pairing,
  misses: Misses,
  member: Size,
  partner: Size,
  candidate: Candidate,
) -> Offer? {
  swap = Swap { member, given_up: partner, taken: candidate.item }
  gain = misses.gain(swap)
  if gain <= least_gain { return none }
  Offer { swap, gain, cost: candidate.distance - pairing.pool.space.distance(member, partner) }
}

// Makes exchanges until none is left that would shorten the total distance without making some miss
// larger, and returns whether it made any.
fn shorten(edit pairing: Pairing, edit misses: Misses) -> Bool {
  var has_changed = false
  while shortening_sweep(edit pairing, edit misses) { has_changed = true }
  has_changed
}

fn shortening_sweep(edit pairing: Pairing, edit misses: Misses) -> Bool {
  spares = parallel.filled_by(pairing.partners.size, member => pairing.nearest_available(member))
  var has_changed = false
  for member in 0..pairing.partners.size {
    for partner in tradable_partners(pairing, member) {
      given_up = Pair { member, item: partner }
      exchange = best_trade(pairing, spares, given_up, offered => {
        not misses.would_grow(own_swap(given_up, offered), others_swap(offered))
      }) else continue

      trade(edit pairing, given_up, exchange)
      misses.record(own_swap(given_up, exchange))
      if others_swap(exchange) is some(swap) { misses.record(swap) }
      has_changed = true
    }
  }

  has_changed
}

fn own_swap(given_up: Pair, exchange: Exchange) -> Swap {
  Swap { member: given_up.member, given_up: given_up.item, taken: exchange.item }
}

fn others_swap(exchange: Exchange) -> Swap? {
  Swap { member: try exchange.other, given_up: exchange.item, taken: try exchange.replacement }
}
