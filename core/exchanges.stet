// Shortens the total distance by exchanges that involve one or two members.
//
// - A move: a member trades a partner for a nearer item that's available.
// - A swap: it takes a nearer item from another member, which gets the old partner in return.
// - A bump: the same, but the other member gets its own nearest available item.
// - A handover: a member takes an item from one that's farther from it and has more partners.
//
// None of them changes the number of pairs, or of matched members.

import parallel

import ./pairing { Pair, Pairing }
import ./shortlist { Candidate }

// A smaller saving, in standard deviations, is likely to be rounding. Since each exchange saves
// more than this, they come to an end.
const least_saving = 1e-9

// A member takes `item`. If it comes from another member, that one may get a replacement.
data Exchange { item: Size, other: Size? = none, replacement: Size? = none }

type Best { exchange: Exchange? = none, saving: F64 = least_saving }

// A tie goes to the earlier item, so the order of the candidates doesn't matter.
fn Best.offer(edit self, exchange: Exchange, saving: F64) {
  wins_tie = saving == @saving and @exchange is some(held) and exchange.item < held.item
  if saving > @saving or wins_tie { self = Best { exchange, saving } }
}

// Makes exchanges until none is left that would help, trying the members in the given order.
pub fn improve(edit pairing: Pairing, order: [Size]) {
  while sweep(edit pairing, order) {}
}

// Gives each member a turn, and returns whether any exchange was made.
fn sweep(edit pairing: Pairing, order: [Size]) -> Bool {
  // Each member's nearest available item. An exchange may leave these out of date, but then
  // there's another sweep.
  spares = parallel.filled_by(pairing.partners.size, member => pairing.nearest_available(member))

  var has_changed = false
  for member in order {
    for partner in pairing.partners[member].keys() {
      exchange = best_trade(pairing, spares, Pair { member, item: partner }) else continue
      pairing.remove(member, partner)
      carry_out(edit pairing, member, exchange)
      has_changed = true
    }

    if best_handover(pairing, member) is some(exchange) {
      carry_out(edit pairing, member, exchange)
      has_changed = true
    }
  }

  has_changed
}

fn carry_out(edit pairing: Pairing, member: Size, exchange: Exchange) {
  if exchange.other is some(other) {
    pairing.remove(other, exchange.item)
    if exchange.replacement is some(item) { pairing.add(other, item) }
  }

  pairing.add(member, exchange.item)
}

// Returns the best move, swap or bump in which a member gives up a partner for a nearer one. An
// exchange that helps brings at least one of its members nearer, so none is missed.
fn best_trade(pairing: Pairing, spares: [Candidate?], given_up: Pair) -> Exchange? {
  Pair { member, item: partner } = given_up
  space = pairing.pool.space
  current = space.distance(member, partner)
  var best = Best {}
  for candidate in pairing.other_candidates(member, nearer_than: current) {
    item = candidate.item
    gain = current - candidate.distance
    if pairing.has_uses_left(item) { best.offer(Exchange { item }, gain) }

    for other in pairing.users[item] {
      allowance = gain + space.distance(other, item)
      if pairing.pool.is_eligible(other, partner) and not pairing.partners[other].has(partner) {
        best.offer(
          Exchange { item, other, replacement: partner },
          allowance - space.distance(other, partner),
        )
      }

      if spares[other] is some(spare) and pairing.is_available(other, spare.item) {
        best.offer(Exchange { item, other, replacement: spare.item }, allowance - spare.distance)
      }
    }
  }

  best.exchange
}

fn best_handover(pairing: Pairing, member: Size) -> Exchange? {
  set_size = pairing.partners[member].size
  if set_size == pairing.pool.study.partners_each { return none }

  var best = Best {}
  for candidate in pairing.other_candidates(member) {
    item = candidate.item
    for other in pairing.users[item] {
      if pairing.partners[other].size <= set_size { continue }
      best.offer(
        Exchange { item, other },
        pairing.pool.space.distance(other, item) - candidate.distance,
      )
    }
  }

  best.exchange
}
