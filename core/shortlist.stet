// A member's nearest candidates. Most searches end among these, and keeping only a few of them
// means that memory doesn't grow with the number of eligible pairs.

// An item that's eligible for some member.
pub data Candidate { item: Size, distance: F64 }

pub type Shortlist {
  // Nearest first. A tie goes to the earlier item.
  pub readonly nearest: List<Candidate>,

  // The number of candidates, including those that weren't kept.
  pub readonly total: Int,
}

pub fn Shortlist.new() -> Shortlist { Shortlist { nearest: [], total: 0 } }

// Counts the candidate, and keeps it if it's among the `capacity` nearest so far.
pub inline fn Shortlist.offer(edit self, candidate: Candidate, capacity: Size) {
  require capacity > 0

  @total += 1
  if @nearest.size == capacity {
    if candidate.distance >= @nearest[capacity - 1].distance { return }
    _ = @nearest.pop()
  }

  @nearest.insert(@nearest.partition_point(kept => kept.distance <= candidate.distance), candidate)
}

// Whether it has every candidate that's nearer than the given distance.
pub fn Shortlist.covers(self, distance: F64) -> Bool {
  @nearest.size == @total or (@nearest.last() is some(last) and distance <= last.distance)
}
