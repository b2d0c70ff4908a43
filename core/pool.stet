// Decides which comparison items are eligible for a member, and finds them.
//
// Here and in the modules that build on this one, a `member` is a position in the study's members,
// and an `item` is a position in its comparisons.

import parallel

import ./rules { agree_exactly, eligible, eligible_count, within_limit }
import ./shortlist { Candidate, Shortlist }
import ./space { Space }
import ./study { Study, has_complete_items }

// How many candidates a shortlist has beyond a member's share of partners. This only trades memory
// for time, and the pairs are the same for any number.
const default_reserves = 128

// A difference may pass its limit by this share of the larger value. Rounding two values, their
// difference and a limit to floats adds under 7e-16, so what's equal on paper is always within it.
const limit_allowance = 1e-15

pub type Pool {
  pub readonly study: read Study,
  pub readonly space: Space,

  // The items that have each combination of exact fields.
  strata: Map<List<Text>, List<Size>>,

  // One for each member.
  pub readonly shortlists: List<Shortlist>,
}
  claim has_complete_items(@study) and @space.fits(@study)
  claim holds_strata(@strata, @study, @study.comparisons.size)
  claim @shortlists.size == @study.members.size
  claim every member, shortlist in @shortlists { is_shortlist(@study, @space, member, shortlist) }

// Each stratum lists just the items before `end` that have its exact fields, in their order.
spec fn holds_strata(strata: Map<List<Text>, List<Size>>, study: Study, end: Int) -> Bool {
  (every item in 0..min(end, study.comparisons.size) { strata.has(study.comparisons[item].exact) })
    and every exact, items in strata { items == items_with(study, exact, end) }
}

spec fn items_with(study: Study, exact: [Text], end: Int) -> [Int] {
  range_list(0, end).filter(item => has_exact_fields(study, item, exact))
}

spec fn has_exact_fields(study: Study, item: Int, exact: [Text]) -> Bool {
  0 <= item < study.comparisons.size and study.comparisons[item].exact == exact
}

// The item is eligible for the member, and is as far from it as the candidate says.
pub spec fn is_candidate(study: Study, space: Space, member: Int, candidate: Candidate) -> Bool {
  eligible(study, space, member, candidate.item)
    and identical(candidate.distance, space.distance(member, candidate.item))
}

// These are members of the study, and none is listed twice.
pub spec fn are_members(pool: Pool, members: [Size]) -> Bool {
  every at, member in members {
    member < pool.study.members.size and every earlier in 0..at { members[earlier] != member }
  }
}

spec fn is_shortlist(study: Study, space: Space, member: Int, shortlist: Shortlist) -> Bool {
  shortlist.total == eligible_count(study, space, member)
    and every candidate in shortlist.nearest { is_candidate(study, space, member, candidate) }
}

pub fn Pool.new(study: Study, reserves: Size = default_reserves) -> Pool {
  proved require has_complete_items(study) and study.partners_each >= 1 and study.max_uses >= 1
  proved require 1 <= reserves <= default_reserves
  claim never panics
  claim terminates
  claim identical(result.study, study) and identical(result.space, Space.of(study))

  strata = strata_of(study)
  space = Space.of(study)
  capacity = share_of_partners(study) + reserves
  shortlists = parallel.filled_by(study.members.size, member => {
    shortlist_for(study, space, member, strata.get(study.members[member].exact) else [], capacity)
  })

  Pool { study, space, strata, shortlists }
}

fn strata_of(study: Study) -> Map<List<Text>, List<Size>> {
  claim never panics
  claim holds_strata(result, study, study.comparisons.size)

  var strata = Map<List<Text>, List<Size>>()
  for item, comparison in study.comparisons {
    invariant holds_strata(strata, study, item)

    prove range_list(0, item + 1) == range_list(0, item) + [item]
    prove if not strata.has(comparison.exact) {
      items_with(study, comparison.exact, item).is_empty()
    }

    prove every exact: List<Text> {
      items_with(study, exact, item + 1)
        == items_with(study, exact, item) + if exact == comparison.exact { [item] } else { [] }
    }

    strata.get_or_insert(comparison.exact, []).push(item)
  }

  strata
}

fn shortlist_for(
  study: Study,
  space: Space,
  member: Size,
  stratum: [Size],
  capacity: Size,
) -> Shortlist {
  proved require has_complete_items(study) and space.fits(study) and member < study.members.size
  proved require stratum == items_with(study, study.members[member].exact, study.comparisons.size)
  proved require capacity > 0
  claim never panics
  claim is_shortlist(study, space, member, result)

  prove every item in stratum { agree_exactly(study, member, item) }
  prove stratum.count(item => eligible(study, space, member, item))
    == eligible_count(study, space, member)
  var shortlist = Shortlist.new()
  for at, item in stratum {
    invariant shortlist.total
      == stratum[..at].count(earlier => eligible(study, space, member, earlier))
    invariant shortlist.total <= at
    invariant every candidate in shortlist.nearest { is_candidate(study, space, member, candidate) }

    distance = distance_within_limits(study, space, member, item) else continue
    shortlist.offer(Candidate { item, distance }, capacity)
  }

  shortlist.finish(capacity)
  shortlist
}

// The most partners that every member could have at once.
fn share_of_partners(study: Study) -> Size {
  proved require study.partners_each >= 1 and study.max_uses >= 1
  claim never panics
  claim result <= study.comparisons.size

  if study.members.is_empty() { return 0 }
  uses = i128(study.comparisons.size) * min(study.max_uses, study.members.size)
  min(study.partners_each, Int(uses / study.members.size))
}

// The items that agree with a member on the exact fields, in the caller's order.
pub fn Pool.stratum(self, member: Size) -> [Size] {
  proved require member < @study.members.size
  claim never panics
  claim every item in result { agree_exactly(@study, member, item) }
  claim every later in 0..result.size {
    every earlier in 0..later { result[earlier] < result[later] }
  }

  claim every item in 0..@study.comparisons.size {
    if agree_exactly(@study, member, item) { result.has(item) }
  }

  @strata.get(@study.members[member].exact) else []
}

pub fn Pool.is_eligible(self, member: Size, item: Size) -> Bool {
  claim result == eligible(@study, @space, member, item)

  @study.members[member].exact == @study.comparisons[item].exact
    and distance_within_limits(@study, @space, member, item) is not none
}

// Code that has a pool measures by this. Proving that a point lies inside the space takes
// multiplication, which the prover manages here, but not reliably within a larger function.
pub fn Pool.distance(self, member: Size, item: Size) -> F64 {
  proved require member < @study.members.size and item < @study.comparisons.size
  claim never panics
  claim identical(result, @space.distance(member, item))

  @space.distance(member, item)
}

// Returns the member's candidates that are wanted, in no particular order.
pub fn Pool.candidates(
  self,
  member: Size,
  is_wanted: fn(Size) -> Bool,
  nearer_than: F64 = F64.infinity(),
) -> List<Candidate> {
  proved require member < @study.members.size
  claim every found in result {
    is_candidate(@study, @space, member, found) and is_wanted(found.item)
  }

  shortlist = @shortlists[member]
  if shortlist.covers(nearer_than) {
    nearer = shortlist.nearest.partition_point(candidate => candidate.distance < nearer_than)
    return shortlist.nearest[..nearer].filter(candidate => is_wanted(candidate.item))
  }

  var wanted = List<Candidate>()
  for item in @stratum(member) {
    if not is_wanted(item) { continue }
    distance = distance_within_limits(@study, @space, member, item) else continue
    if distance < nearer_than { wanted.push(Candidate { item, distance }) }
  }

  wanted
}

// Returns the nearest of a member's candidates that's wanted. A tie goes to the earlier item. A
// caller that knows that it wants none of the first few may `skip` them.
pub fn Pool.nearest(self, member: Size, is_wanted: fn(Size) -> Bool, skip: Size = 0) -> Candidate? {
  proved require member < @study.members.size
  claim if result is some(found) {
    is_candidate(@study, @space, member, found) and is_wanted(found.item)
  }

  shortlist = @shortlists[member]
  rest = shortlist.nearest[min(skip, shortlist.nearest.size)..]
  if rest.first_where(candidate => is_wanted(candidate.item)) is some(first) { return first }

  if shortlist.covers(F64.infinity()) { none } else { @nearest_by_scan(member, is_wanted) }
}

// The same as `nearest`, but it looks at the whole stratum.
pub fn Pool.nearest_by_scan(self, member: Size, is_wanted: fn(Size) -> Bool) -> Candidate? {
  proved require member < @study.members.size
  claim if result is some(found) {
    is_candidate(@study, @space, member, found) and is_wanted(found.item)
  }

  claim if result is none {
    every item in 0..@study.comparisons.size {
      if eligible(@study, @space, member, item) { not is_wanted(item) }
    }
  }

  items = @stratum(member)
  var best: Candidate? = none
  for at, item in items {
    invariant if best is none {
      every earlier in items[..at] {
        if eligible(@study, @space, member, earlier) { not is_wanted(earlier) }
      }
    }

    if not is_wanted(item) { continue }
    distance = distance_within_limits(@study, @space, member, item) else continue
    if best is some(earlier) and earlier.distance <= distance { continue }
    best = Candidate { item, distance }
  }

  best
}

// Returns none if the pair breaks a limit. It doesn't look at the exact fields.
fn distance_within_limits(study: Study, space: Space, member: Size, item: Size) -> F64? {
  proved require has_complete_items(study) and space.fits(study)
  proved require agree_exactly(study, member, item)
  claim never panics
  claim (result is not none) == eligible(study, space, member, item)
  claim if result is some(distance) { identical(distance, space.distance(member, item)) }

  ours = study.members[member].values
  theirs = study.comparisons[item].values
  for at, feature in study.features {
    if feature.limit is some(limit) and not is_within_limit(ours[at], theirs[at], limit) {
      return none
    }
  }

  distance = space.distance(member, item)
  if is_within_max_distance(distance, study.max_distance) { distance } else { none }
}

pub fn is_within_limit(ours: F64, theirs: F64, limit: F64) -> Bool {
  claim result == within_limit(ours, theirs, limit)

  difference = (ours - theirs).abs()
  if difference <= limit { return true }

  // The limit is subtracted, since adding the allowance to it could round up or overflow.
  excess = if difference < F64.infinity() {
    difference - limit
  } else {
    max(ours.abs(), theirs.abs()) - limit + min(ours.abs(), theirs.abs())
  }

  // Most pairs end here, where two comparisons are faster than `max`.
  (excess <= limit_allowance * ours.abs() or excess <= limit_allowance * theirs.abs())
    and limit > 0.0
}

pub fn is_within_max_distance(distance: F64, max_distance: F64?) -> Bool {
  if max_distance is some(largest) { distance <= largest } else { true }
}
