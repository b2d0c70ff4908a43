// Who is paired with whom so far. Pairs change only through the methods here, so no way of
// choosing them can break the study's limits.

import ./pool { Pool }
import ./rules { eligible }
import ./shortlist { Candidate }

pub data Pair { member: Size, item: Size }

pub type Pairing {
  pub readonly pool: read Pool,

  // For each member, the items that it's paired with.
  pub readonly partners: List<Set<Size>>,

  // For each item, the members that it's paired with.
  pub readonly users: List<List<Size>>,
}
  claim @partners.size == @pool.study.members.size and @users.size == @pool.study.comparisons.size
  claim every items in @partners { items.size <= @pool.study.partners_each }
  claim every member, items in @partners {
    every item in items { eligible(@pool.study, @pool.space, member, item) }
  }
  claim every item, members in @users {
    members.size == @partners.count(items => items.has(item))
      and members.size <= @pool.study.max_uses
  }

// A member is settled if it has all its partners, or no eligible item is still available to it.
pub spec fn Pairing.is_settled(self, member: Int) -> Bool {
  0 <= member < @partners.size
    and (@partners[member].size == @pool.study.partners_each or every item, members in @users {
      if eligible(@pool.study, @pool.space, member, item) {
        members.size == @pool.study.max_uses or @partners[member].has(item)
      }
    })
}

pub fn Pairing.new(pool: Pool) -> Pairing {
  require pool.study.partners_each >= 1, pool.study.max_uses >= 1

  Pairing {
    pool,
    partners: List.filled(pool.study.members.size, Set<Size>()),
    users: List.filled(pool.study.comparisons.size, List<Size>()),
  }
}

pub fn Pairing.has_uses_left(self, item: Size) -> Bool { @users[item].size < @pool.study.max_uses }

// Whether a member could take an item without anyone giving it up, if it's eligible.
pub fn Pairing.is_available(self, member: Size, item: Size) -> Bool {
  @has_uses_left(item) and not @partners[member].has(item)
}

pub fn Pairing.nearest_available(self, member: Size) -> Candidate? {
  @pool.nearest(member, item => @is_available(member, item))
}

// The member's candidates that aren't its partners already, in no particular order.
pub fn Pairing.other_candidates(
  self,
  member: Size,
  nearer_than: F64 = F64.infinity(),
) -> List<Candidate> {
  @pool.candidates(member, item => not @partners[member].has(item), nearer_than)
}

// The searches that choose pairs aren't proved, so these conditions are checked for each new pair.
// allow(slow-guard): the check only loops over the features.
pub fn Pairing.add(edit self, member: Size, item: Size) {
  require @pool.is_eligible(member, item), @is_available(member, item)
  require @partners[member].size < @pool.study.partners_each

  @partners[member].add(item)
  @users[item].push(member)
}

pub fn Pairing.remove(edit self, member: Size, item: Size) {
  require @partners[member].has(item)

  user_at = @users[item].find(member) else panic("a pair is listed on both sides")
  @partners[member].swap_remove(item)
  _ = @users[item].remove(user_at)
}
