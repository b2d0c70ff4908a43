// A member's nearest candidates. Most searches end among these, and keeping only a few of them
// means that memory doesn't grow with the number of eligible pairs.

// An item that's eligible for some member.
pub data Candidate { item: Size, distance: F64 }

pub type Shortlist {
  // Nearest first. A tie goes to the earlier item.
  pub readonly nearest: List<Candidate>,

  // The number of candidates, including those that weren't kept.
  pub readonly total: Int,
}

// `distance_to` returns none for an item that isn't eligible.
pub fn Shortlist.of(items: [Size], capacity: Size, distance_to: fn(Size) -> F64?) -> Shortlist {
  require capacity > 0
  claim result.total == items.count(item => distance_to(item) is not none)
  claim every candidate in result.nearest {
    items.has(candidate.item) and identical(distance_to(candidate.item), some(candidate.distance))
  }

  var kept = List<Candidate>(), total = 0
  for at, item in items {
    invariant total == items[..at].count(earlier => distance_to(earlier) is not none)

    distance = distance_to(item) else continue
    total += 1
    if kept.size == capacity {
      if distance >= kept[capacity - 1].distance { continue }
      _ = kept.pop()
    }

    kept.insert(kept.partition_point(other => other.distance <= distance), Candidate {
      item,
      distance,
    })
  }

  Shortlist { nearest: kept, total }
}

// Whether it has every candidate that's nearer than the given distance.
pub fn Shortlist.covers(self, distance: F64) -> Bool {
  @nearest.size == @total or (@nearest.last() is some(last) and distance <= last.distance)
}
