// Who is paired with whom so far. Pairs change only through the methods here, so no way of
// choosing them can break the study's limits.

import ./pool { Pool, are_members, is_candidate }
import ./rules { eligible }
import ./shortlist { Candidate }
import ./totals { matched_count, one_more_pair, pair_count, ticks_of_pair, total_ticks }

pub data Pair { member: Size, item: Size }

pub type Pairing {
  pub readonly pool: read Pool,

  // For each member, the items that it's paired with.
  pub readonly partners: List<Set<Size>>,

  // For each item, the members that it's paired with.
  pub readonly users: List<List<Size>>,
}
  claim @partners.size == @pool.study.members.size and @users.size == @pool.study.comparisons.size
  claim every items in @partners { items.size <= @pool.study.partners_each }
  claim every member, items in @partners {
    every item in items { eligible(@pool.study, @pool.space, member, item) }
  }
  claim every item, members in @users {
    members.size == @partners.count(items => items.has(item))
      and members.size <= @pool.study.max_uses
  }
  claim every members in @users {
    every member in members { member < @partners.size }
  }
  claim every item, members in @users {
    every member, items in @partners {
      members.count_of(member) == if items.has(item) { 1 } else { 0 }
    }
  }

// A member is settled if it has all its partners, or no eligible item is still available to it.
pub spec fn Pairing.is_settled(self, member: Int) -> Bool {
  0 <= member < @partners.size
    and (@partners[member].size == @pool.study.partners_each or every item, members in @users {
      if eligible(@pool.study, @pool.space, member, item) {
        members.size == @pool.study.max_uses or @partners[member].has(item)
      }
    })
}

pub spec fn Pairing.has_pair(self, member: Int, item: Int) -> Bool {
  0 <= member < @partners.size and 0 <= item < @users.size and @partners[member].has(item)
}

// The two are eligible, and aren't a pair already.
pub spec fn Pairing.could_pair(self, member: Int, item: Int) -> Bool {
  eligible(@pool.study, @pool.space, member, item) and not @has_pair(member, item)
}

// These are different members, and each has room for another partner.
pub spec fn Pairing.are_seeking(self, members: [Size]) -> Bool {
  are_members(@pool, members)
    and every member in members { @partners[member].size < @pool.study.partners_each }
}

pub fn Pairing.new(pool: Pool) -> Pairing {
  require pool.study.partners_each >= 1, pool.study.max_uses >= 1

  Pairing {
    pool,
    partners: List.filled(pool.study.members.size, Set<Size>()),
    users: List.filled(pool.study.comparisons.size, List<Size>()),
  }
}

pub fn Pairing.has_uses_left(self, item: Size) -> Bool { @users[item].size < @pool.study.max_uses }

// Whether a member could take an item without anyone giving it up, if it's eligible.
pub fn Pairing.is_available(self, member: Size, item: Size) -> Bool {
  @has_uses_left(item) and not @partners[member].has(item)
}

// `skip` is how many of the member's nearest candidates are known not to be available.
pub fn Pairing.nearest_available(self, member: Size, skip: Size = 0) -> Candidate? {
  proved require member < @partners.size
  claim never panics
  claim if result is some(found) {
    is_candidate(@pool.study, @pool.space, member, found) and @is_available(member, found.item)
  }

  @pool.nearest(member, item => @is_available(member, item), skip)
}

// The member's candidates that aren't its partners already, in no particular order.
pub fn Pairing.other_candidates(
  self,
  member: Size,
  nearer_than: F64 = F64.infinity(),
) -> List<Candidate> {
  proved require member < @partners.size
  claim never panics
  claim every found in result {
    is_candidate(@pool.study, @pool.space, member, found) and not @partners[member].has(found.item)
  }

  @pool.candidates(member, item => not @partners[member].has(item), nearer_than)
}

pub fn Pairing.total_distance(self) -> F64 {
  claim never panics

  var total = 0.0
  for member, items in @partners {
    for item in items { total += @pool.distance(member, item) }
  }

  total
}

// It's proved that every caller meets these conditions. The check stays to stop a bug in new code
// at once, before its proof is written.
// allow(slow-guard): the check only loops over the features.
pub fn Pairing.add(edit self, member: Size, item: Size) {
  require @pool.is_eligible(member, item), @is_available(member, item)
  require @partners[member].size < @pool.study.partners_each
  claim never panics
  claim identical(@pool, old @pool)
  claim @partners[member].size == old @partners[member].size + 1
  claim pair_count(self) == pair_count(old self) + 1
  claim total_ticks(self) == total_ticks(old self) + ticks_of_pair(@pool, member, item)
  claim matched_count(self)
    == matched_count(old self) + if @partners[member].size == 1 { 1 } else { 0 }
  claim every other, items in @partners {
    other == member or identical(items, (old @partners)[other])
  }

  claim every other in 0..@users.size {
    @partners[member].has(other) == (other == item or (old @partners)[member].has(other))
  }

  claim every other, members in @users {
    members.size == (old @users)[other].size + if other == item { 1 } else { 0 }
  }

  @partners[member].add(item)
  @users[item].push(member)
  proof one_more_pair(@pool, old @partners, @partners, member, item)
}

pub fn Pairing.remove(edit self, member: Size, item: Size) {
  require @partners[member].has(item)
  claim never panics
  claim identical(@pool, old @pool)
  claim @partners[member].size == old @partners[member].size - 1
  claim pair_count(self) == pair_count(old self) - 1
  claim total_ticks(self) == total_ticks(old self) - ticks_of_pair(@pool, member, item)
  claim matched_count(self)
    == matched_count(old self) - if @partners[member].size == 0 { 1 } else { 0 }
  claim every other, items in @partners {
    other == member or identical(items, (old @partners)[other])
  }

  claim every other in 0..@users.size {
    @partners[member].has(other) == (other != item and (old @partners)[member].has(other))
  }

  claim every other, members in @users {
    members.size == (old @users)[other].size - if other == item { 1 } else { 0 }
  }

  user_at = @users[item].find(member) else panic("a pair is listed on both sides")
  @partners[member].swap_remove(item)
  _ = @users[item].remove(user_at)
  proof one_more_pair(@pool, @partners, old @partners, member, item)
}
