// The exchanges that shorten the total distance. Each involves one or two members.
//
// - A *swap*: a member takes a nearer item that's available, in place of one of its partners.
// - A *trade*: it takes that item from another member, which gets the old partner in return.
// - A *bump*: the same, but the other member gets its *spare*, which is its nearest available item.
// - A *handover*: a member takes an item from one that's farther from it and has more partners.
//
// None of them changes the number of pairs, or of matched members. The first three are *even*: they
// leave every member with as many partners. An exchange's *saving* is the distance that it removes.

import ./pairing { Pair, Pairing }
import ./space { Space }
import ./totals {
  has_ordinary_distances, has_same_sizes, is_ordinary, matched_count, pair_count, ticks,
  total_ticks,
}

// A smaller saving, in standard deviations, is likely to be rounding. Since each exchange saves
// more than this, they come to an end. The proof of that needs it to be several of totals.stet's
// ticks, since each of four distances may lose up to one.
pub const least_saving = 1e-9

// A member takes `item`. If it comes from another member, that one may get a replacement.
pub data Exchange { item: Size, other: Size? = none, replacement: Size? = none }

// The exchange breaks no limit, if the member first gives up `freed`.
spec fn is_allowed(pairing: Pairing, member: Int, exchange: Exchange, freed: Size?) -> Bool {
  pairing.could_pair(member, exchange.item) and match (exchange.other, exchange.replacement) {
    (none, none) => pairing.has_uses_left(exchange.item)
    (none, some(_)) => false
    (some(other), none) => pairing.has_pair(other, exchange.item)
    (some(other), some(item)) => pairing.has_pair(other, exchange.item)
      and pairing.could_pair(other, item)
      and (freed == item or pairing.has_uses_left(item))
  }
}

// A swap, a trade or a bump that breaks no limit.
pub spec fn is_even_exchange(pairing: Pairing, given_up: Pair, exchange: Exchange) -> Bool {
  is_allowed(pairing, given_up.member, exchange, given_up.item)
    and (exchange.other is none) == (exchange.replacement is none)
}

pub spec fn is_worth_making(pairing: Pairing, given_up: Pair, exchange: Exchange) -> Bool {
  is_even_exchange(pairing, given_up, exchange)
    and even_saving(pairing.pool.space, given_up, exchange) > least_saving
}

pub spec fn even_saving(space: Space, given_up: Pair, exchange: Exchange) -> F64 {
  own_saving =
    space.distance(given_up.member, given_up.item) - space.distance(given_up.member, exchange.item)
  if exchange.other is some(other) and exchange.replacement is some(replacement) {
    own_saving + space.distance(other, exchange.item) - space.distance(other, replacement)
  } else {
    own_saving
  }
}

pub spec fn is_handover(pairing: Pairing, member: Int, exchange: Exchange) -> Bool {
  is_allowed(pairing, member, exchange, none)
    and exchange.replacement is none
    and exchange.other is some(other)
    and pairing.partners[member].size < pairing.partners[other].size
    and pairing.pool.space.distance(other, exchange.item)
        - pairing.pool.space.distance(member, exchange.item)
      > least_saving
}

// There are as many pairs, no fewer members are matched, and any change shortened the total
// distance.
pub spec fn is_no_worse(before: Pairing, after: Pairing) -> Bool {
  identical(after.pool, before.pool)
    and pair_count(after) == pair_count(before)
    and matched_count(after) >= matched_count(before)
    and (identical(after.partners, before.partners) or is_nearer(before, after))
}

pub spec fn is_nearer(before: Pairing, after: Pairing) -> Bool {
  if has_ordinary_distances(before.pool) { total_ticks(after) < total_ticks(before) }
}

pub fn make_even_exchange(edit pairing: Pairing, given_up: Pair, exchange: Exchange) {
  proved require pairing.has_pair(given_up.member, given_up.item)
    and is_worth_making(pairing, given_up, exchange)
  claim never panics
  claim is_no_worse(old pairing, pairing) and is_nearer(old pairing, pairing)
  claim has_same_sizes(old pairing, pairing)
  claim every item in (old pairing.partners)[given_up.member] {
    item == given_up.item or pairing.has_pair(given_up.member, item)
  }

  spec space = pairing.pool.space
  spec was = space.distance(given_up.member, given_up.item)
  spec now = space.distance(given_up.member, exchange.item)
  prove if has_ordinary_distances(pairing.pool) {
    match (exchange.other, exchange.replacement) {
      (some(other), some(replacement)) => ticks(now) + ticks(space.distance(other, replacement))
        < ticks(was) + ticks(space.distance(other, exchange.item))
      else => ticks(now) < ticks(was)
    }
  } by {
    if exchange.other is some(other) and exchange.replacement is some(replacement) {
      nearer_by_two(
        was,
        now,
        space.distance(other, exchange.item),
        space.distance(other, replacement),
      )
    } else {
      nearer_by_one(was, now)
    }
  }

  pairing.remove(given_up.member, given_up.item)
  if exchange.other is some(other) and exchange.replacement is some(replacement) {
    pairing.remove(other, exchange.item)
    pairing.add(other, replacement)
  }

  pairing.add(given_up.member, exchange.item)
}

pub fn hand_over(edit pairing: Pairing, member: Size, exchange: Exchange) {
  proved require is_handover(pairing, member, exchange)
  claim never panics
  claim is_no_worse(old pairing, pairing) and is_nearer(old pairing, pairing)

  spec space = pairing.pool.space
  prove if has_ordinary_distances(pairing.pool) and exchange.other is some(other) {
    ticks(space.distance(member, exchange.item)) < ticks(space.distance(other, exchange.item))
  } by {
    nearer_by_one(
      space.distance(exchange.other else 0, exchange.item),
      space.distance(member, exchange.item),
    )
  }

  if exchange.other is some(other) { pairing.remove(other, exchange.item) }
  pairing.add(member, exchange.item)
}

// What saves more than `least_saving` in floats also saves at least a tick.
proof fn nearer_by_one(was: F64, now: F64) {
  require is_ordinary(was), is_ordinary(now), was - now > least_saving
  claim ticks(now) < ticks(was)
}

proof fn nearer_by_two(ours_was: F64, ours: F64, theirs_was: F64, theirs: F64) {
  require is_ordinary(ours_was), is_ordinary(ours), is_ordinary(theirs_was), is_ordinary(theirs)
  require ours_was - ours + theirs_was - theirs > least_saving
  claim ticks(ours) + ticks(theirs) < ticks(ours_was) + ticks(theirs_was)
}
