// What makes one pairing better than another, for claims to use. Nothing here runs.

import ./pairing { Pairing }
import ./pool { Pool }
import ./rules { eligible }

pub spec fn pair_count(pairing: Pairing) -> Int { pairing.partners.sum(items => items.size) }

pub spec fn matched_count(pairing: Pairing) -> Int {
  pairing.partners.count(items => items.size > 0)
}

// The pool is the same, and every member has as many partners.
pub spec fn has_same_sizes(before: Pairing, after: Pairing) -> Bool {
  identical(after.pool, before.pool)
    and after.partners.size == before.partners.size
    and every member, items in after.partners { items.size == before.partners[member].size }
}

// A sum of floats depends on its order, so distances are added up in whole ticks. A tick is 1e-10
// standard deviations.
pub spec fn total_ticks(pairing: Pairing) -> Int { ticks_of_all(pairing.pool, pairing.partners) }

pub spec fn ticks_of_all(pool: Pool, partners: [Set<Size>]) -> Int {
  range_list(0, partners.size).sum(member => ticks_of_set(pool, member, partners[member]))
}

pub spec fn ticks_of_set(pool: Pool, member: Int, items: Set<Size>) -> Int {
  range_list(0, pool.study.comparisons.size)
    .sum(item => if items.has(item) { ticks_of_pair(pool, member, item) } else { 0 })
}

pub spec fn ticks_of_pair(pool: Pool, member: Int, item: Int) -> Int {
  if eligible(pool.study, pool.space, member, item) {
    ticks(pool.space.distance(member, item))
  } else {
    0
  }
}

pub spec fn ticks(distance: F64) -> Int {
  if is_ordinary(distance) { Int(distance * 1e10) } else { 0 }
}

// Beyond this, rounding might pass for a saving. The Mahalanobis distance between two of n items is
// under the root of 2n, so it would take five billion of them.
pub spec fn is_ordinary(distance: F64) -> Bool { 0.0 <= distance <= 1e5 }

pub spec fn has_ordinary_distances(pool: Pool) -> Bool {
  every member in 0..pool.study.members.size {
    every item in 0..pool.study.comparisons.size {
      if eligible(pool.study, pool.space, member, item) {
        is_ordinary(pool.space.distance(member, item))
      }
    }
  }
}

// Adding one pair adds its ticks to the total.
pub proof fn one_more_pair(
  pool: Pool,
  without: [Set<Size>],
  having: [Set<Size>],
  member: Size,
  item: Size,
) {
  require without.size == having.size, member < without.size, item < pool.study.comparisons.size
  require every other, items in without { other == member or identical(items, having[other]) }
  require not without[member].has(item)
  require every other in 0..pool.study.comparisons.size {
    having[member].has(other) == (other == item or without[member].has(other))
  }

  claim ticks_of_all(pool, having)
    == ticks_of_all(pool, without) + ticks_of_pair(pool, member, item)

  sum_differs_at(
    range_list(0, pool.study.comparisons.size),
    item,
    other => if having[member].has(other) { ticks_of_pair(pool, member, other) } else { 0 },
    other => if without[member].has(other) { ticks_of_pair(pool, member, other) } else { 0 },
  )
  prove ticks_of_set(pool, member, having[member])
    == ticks_of_set(pool, member, without[member]) + ticks_of_pair(pool, member, item)
  sum_differs_at(
    range_list(0, without.size),
    member,
    other => ticks_of_set(pool, other, having[other]),
    other => ticks_of_set(pool, other, without[other]),
  )
}
