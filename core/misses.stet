// Follows the targets' misses as partners change, so that a search can judge a change without
// working out the whole balance again.

import ./balance { standard_scores }
import ./pairing { Pairing }
import ./steering { Aim, Steering }
import ./study { Study }
import ./targets { miss }

// Two differences that cancel to within this are opposites on paper, and so miss equally.
const opposites_rounding = 1e-13

// A member gets the item `taken`, in place of its partner `given_up`.
pub data Swap { member: Size, given_up: Size, taken: Size }

// Follows one feature whose target steers the search.
data Tracker {
  aim: Aim,

  // Each comparison item's value, in the unit of the standardized difference.
  scores: List<F64>,

  // How far the standardized difference has come from the aim's start. The two are kept apart so
  // that a huge start can't round each step, which would let a search gain by going in circles.
  shift: F64 = 0.0,
}

pub type Misses {
  trackers: List<Tracker>,

  // For each member, the share that one of its partners has in the comparisons' mean.
  weights: List<F64>,
}

// Each tracker has a weight for every member of the study, and a score for every comparison item.
pub spec fn Misses.fits(self, study: Study) -> Bool {
  every tracker in @trackers {
    @weights.size == study.members.size and tracker.scores.size == study.comparisons.size
  }
}

// `steering` has to come from this pairing's balance.
pub fn Misses.of(pairing: Pairing, steering: [Steering]) -> Misses {
  proved require steering.size == pairing.pool.study.features.size
  claim never panics
  claim result.fits(pairing.pool.study)

  var trackers = List<Tracker>()
  for at in 0..steering.size {
    :steers(aim) = steering[at] else continue
    trackers.push(Tracker { aim, scores: standard_scores(pairing.pool.study, at) })
  }

  matched = F64(pairing.partners.count(items => not items.is_empty()))
  Misses { trackers, weights: pairing.partners.map(items => 1.0 / (matched * F64(items.size))) }
}

pub fn Misses.total(self) -> F64 {
  var total = 0.0
  for tracker in @trackers {
    total += miss(tracker.difference_after(0.0), tracker.aim.target)
  }

  total
}

// How much the swap would lower the total miss.
pub fn Misses.gain(self, swap: Swap) -> F64 {
  var gain = 0.0
  for tracker in @trackers {
    after = tracker.difference_after(tracker.step(swap, @weights))
    target = tracker.aim.target
    gain += miss(tracker.difference_after(0.0), target) - miss(after, target)
  }

  gain
}

// Whether the swaps together would make some miss larger.
pub fn Misses.would_grow(self, first: Swap, second: Swap?) -> Bool {
  for tracker in @trackers {
    var step = tracker.step(first, @weights)
    if second is some(swap) { step += tracker.step(swap, @weights) }
    (now, after) = (tracker.difference_after(0.0), tracker.difference_after(step))
    if (now + after).abs() <= opposites_rounding { continue }
    if miss(after, tracker.aim.target) > miss(now, tracker.aim.target) { return true }
  }

  false
}

pub fn Misses.record(edit self, swap: Swap) {
  for edit tracker in @trackers { tracker.shift += tracker.step(swap, @weights) }
}

// How much the swap would add to the standardized difference.
fn Tracker.step(self, swap: Swap, weights: [F64]) -> F64 {
  weights[swap.member] * (@scores[swap.given_up] - @scores[swap.taken])
}

fn Tracker.difference_after(self, step: F64) -> F64 { @aim.start + (@shift + step) }
