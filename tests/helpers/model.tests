// A plain reading of the rules, to judge results by. It shares only the
// distance with the package, and core/space.tests checks that against the textbook's.

import graph

import comparable { Excess, Feature, Matching, NearMiss, Reason, Study }
import ../../core/space { Space }

pub data Model {
  space: Space,

  // For each member and item, their distance if they're eligible.
  distances: List<List<F64?>>,
  partners: List<List<Size>>,
  uses: List<Int>,
  max_uses: Int,
}

pub fn Model.of(study: Study, matching: Matching) -> Model {
  space = Space.of(study)
  distances = List.filled_by(study.members.size, member => {
    List.filled_by(study.comparisons.size, item => {
      distance = space.distance(member, item)
      if is_acceptable(study, member, item, distance) { some(distance) } else { none }
    })
  })

  var partners = List.filled(study.members.size, List<Size>())
  var uses = List.filled(study.comparisons.size, 0)
  for set in matching.sets {
    for partner in set.partners {
      partners[set.index].push(partner.index)
      uses[partner.index] += 1
    }
  }

  Model { space, distances, partners, uses, max_uses: study.max_uses }
}

fn is_acceptable(study: Study, member: Size, item: Size, distance: F64) -> Bool {
  (ours, theirs) = (study.members[member], study.comparisons[item])
  for at, feature in study.features {
    if excess(feature, ours.values[at], theirs.values[at]) is not none { return false }
  }

  ours.exact == theirs.exact and distance <= (study.max_distance else F64.infinity())
}

// It's none if the values are within the feature's limit.
fn excess(feature: Feature, ours: F64, theirs: F64) -> Excess? {
  limit = try feature.limit
  (low, high) = (min(ours, theirs), max(ours, theirs))
  allowance = if limit == 0.0 { 0.0 } else { 1e-15 * max(high, -low) }
  if high - low - limit <= allowance { return none }
  Excess { feature: feature.name, difference: high - low, limit }
}

pub fn Model.distance(self, member: Size, item: Size) -> F64 {
  @distances[member][item] else panic("the pair isn't eligible")
}

// The distance to an item that's eligible for a member and isn't its partner already.
pub fn Model.offer(self, member: Size, item: Size) -> F64? {
  if @partners[member].has(item) { none } else { @distances[member][item] }
}

// The items that a member could take without anyone giving one up.
pub fn Model.available(self, member: Size) -> List<Size> {
  List
    .filled_by(@uses.size, item => Size(item))
    .filter(item => @uses[item] < @max_uses and @offer(member, item) is not none)
}

// The most that could be saved by taking an item from a member.
pub fn Model.best_saving(self, member: Size, item: Size) -> F64 {
  var best = 0.0
  held = @distance(member, item)
  spare = @available(member).map(spare => @distance(member, spare)).min() else F64.infinity()
  best = max(best, held - spare)

  for taker, partners in @partners {
    offered = @offer(taker, item) else continue
    if partners.size < @partners[member].size { best = max(best, held - offered) }
    for given_up in partners {
      replacement = min(spare, @offer(member, given_up) else F64.infinity())
      best = max(best, held + @distance(taker, given_up) - offered - replacement)
    }
  }

  best
}

// The reason that a member should be given if it's left out.
pub fn Model.reason(self, study: Study, member: Size) -> Reason {
  eligible = @distances[member].count(distance => distance is not none)
  if eligible > 0 { return :partners_taken(eligible) }

  var agreeing = List<(F64, Size)>()
  for item, comparison in study.comparisons {
    if comparison.exact != study.members[member].exact { continue }
    agreeing.push((@space.distance(member, item), item))
  }

  (distance, item) = agreeing.min() else return :no_exact_match
  (ours, theirs) = (study.members[member], study.comparisons[item])
  var excesses = List<Excess>()
  for at, feature in study.features {
    if excess(feature, ours.values[at], theirs.values[at]) is some(found) { excesses.push(found) }
  }

  if study.max_distance is some(limit) and distance > limit {
    excesses.push(Excess { feature: none, difference: distance, limit })
  }

  :outside_limits(NearMiss { id: theirs.id, index: item, excesses })
}

// The most pairs that there could be if no member had more than `set_size` partners, as a maximum
// flow from the members to the items.
pub fn Model.most_pairs(self, set_size: Int) -> Int {
  first_item = @partners.size
  source = first_item + @uses.size
  sink = source + 1
  var edges = List<(Int, Int)>(), capacities = List<u32>()
  for member, row in @distances {
    edges.push((source, member))
    capacities.push(u32(set_size))
    for item, distance in row {
      if distance is none { continue }
      edges.push((member, first_item + item))
      capacities.push(1)
    }
  }

  for item in 0..@uses.size {
    edges.push((first_item + item, sink))
    capacities.push(u32(min(@max_uses, @partners.size)))
  }

  network = graph.Network.from_edges(sink + 1, edges) else panic("every edge is between nodes")
  network.max_flow(source, sink, capacities).total
}
