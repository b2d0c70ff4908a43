// A member's nearest candidates. Most searches end among these, and keeping only a few of them
// means that memory doesn't grow with the number of eligible pairs.

// An item that's eligible for some member.
pub data Candidate { item: Size, distance: F64 }

pub type Shortlist {
  // Nearest first, once it's finished. A tie goes to the earlier item.
  pub readonly nearest: List<Candidate>,

  // The number of candidates, including those that weren't kept.
  pub readonly total: Int,
}

pub fn Shortlist.new() -> Shortlist { Shortlist { nearest: [], total: 0 } }

// Counts the candidate, and keeps it if it may be among the `capacity` nearest. Candidates are
// sorted in batches, so call `finish` after the last one.
pub inline fn Shortlist.offer(edit self, candidate: Candidate, capacity: Size) {
  require capacity > 0

  has_cutoff = capacity <= @nearest.size < @total
  @total += 1
  if has_cutoff and candidate.distance >= @nearest[capacity - 1].distance { return }

  @nearest.push(candidate)
  if @nearest.size == 2 * capacity { @trim(capacity) }
}

pub inline fn Shortlist.finish(edit self, capacity: Size) {
  @trim(capacity)
  @nearest.shrink_to_fit()
}

// Puts the candidates in order, and keeps the `capacity` nearest.
fn Shortlist.trim(edit self, capacity: Size) {
  claim every kept in @nearest {
    any offered in old @nearest { identical(kept, offered) }
  }

  @nearest.sort_by(candidate => candidate.distance)
  @nearest.truncate(capacity)
}

// Whether it has every candidate that's nearer than the given distance.
pub fn Shortlist.covers(self, distance: F64) -> Bool {
  @nearest.size == @total or (@nearest.last() is some(last) and distance <= last.distance)
}
