// Decides which comparison items are eligible for a member, and finds them.
//
// Here and in the modules that build on this one, a `member` is a position in the study's members,
// and an `item` is a position in its comparisons.

import ./space { Space }
import ./study { Study }

// An item that's eligible for some member.
pub data Candidate { item: Size, distance: F64 }

pub type Pool {
  pub readonly study: read Study,
  pub readonly space: Space,

  // The items that have each combination of exact fields.
  strata: Map<List<Text>, List<Size>>,
}

pub fn Pool.new(study: Study) -> Pool {
  var strata = Map<List<Text>, List<Size>>()
  for item, comparison in study.comparisons {
    strata.get_or_insert(comparison.exact, []).push(item)
  }

  Pool { study, space: Space.of(study), strata }
}

// The items that agree with a member on the exact fields, in the caller's order.
pub fn Pool.stratum(self, member: Size) -> [Size] {
  @strata.get(@study.members[member].exact) else []
}

pub fn Pool.is_eligible(self, member: Size, item: Size) -> Bool {
  @study.members[member].exact == @study.comparisons[item].exact
    and @distance_within_limits(member, item) is not none
}

// Returns the member's candidates that are wanted, nearest first. A tie goes to the earlier item.
pub fn Pool.candidates(
  self,
  member: Size,
  is_wanted: fn(Size) -> Bool,
  nearer_than: F64 = F64.infinity(),
) -> List<Candidate> {
  var found = List<Candidate>()
  for item in @stratum(member) {
    if not is_wanted(item) { continue }
    distance = @distance_within_limits(member, item) else continue
    if distance < nearer_than { found.push(Candidate { item, distance }) }
  }

  found.sort_by(candidate => candidate.distance)
  found
}

// Returns the nearest of a member's candidates that's wanted. A tie goes to the earlier item.
pub fn Pool.nearest(self, member: Size, is_wanted: fn(Size) -> Bool) -> Candidate? {
  var best: Candidate? = none
  for item in @stratum(member) {
    if not is_wanted(item) { continue }
    distance = @distance_within_limits(member, item) else continue
    if best is some(earlier) and earlier.distance <= distance { continue }
    best = Candidate { item, distance }
  }

  best
}

// Returns none if the pair breaks a limit. It doesn't look at the exact fields.
fn Pool.distance_within_limits(self, member: Size, item: Size) -> F64? {
  ours = @study.members[member].values
  theirs = @study.comparisons[item].values
  for at, feature in @study.features {
    if not is_within((ours[at] - theirs[at]).abs(), feature.limit) { return none }
  }

  distance = @space.distance(member, item)
  if is_within(distance, @study.max_distance) { distance } else { none }
}

fn is_within(difference: F64, limit: F64?) -> Bool {
  if limit is some(largest) { difference <= largest } else { true }
}
