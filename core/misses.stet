// Follows the targets' misses as partners change, so that a search can judge a change without
// working out the whole balance again.

import ./balance { standard_scores }
import ./pairing { Pairing }
import ./steering { Steering }
import ./study { Study }
import ./targets { miss }

// Two differences that cancel to within this are opposites on paper, and so miss equally.
const opposites_rounding = 1e-13

// A member gets the item `taken`, in place of its partner `given_up`.
pub data Swap { member: Size, given_up: Size, taken: Size }

// A feature whose target steers the search.
data Goal {
  target: F64,

  // Each comparison item's value, in the unit of the standardized difference.
  scores: List<F64>,

  // The standardized difference is their sum. They're kept apart so that a huge start can't round
  // each step, which would let a search gain by going in circles.
  start: F64,
  shift: F64 = 0.0,
}

pub type Misses {
  goals: List<Goal>,

  // For each member, the share that one of its partners has in the comparisons' mean.
  weights: List<F64>,
}

// Each goal has a weight for every member of the study, and a score for every comparison item.
pub spec fn Misses.fits(self, study: Study) -> Bool {
  every goal in @goals {
    @weights.size == study.members.size and goal.scores.size == study.comparisons.size
  }
}

// `steering` has to come from this pairing's balance.
pub fn Misses.of(pairing: Pairing, steering: [Steering]) -> Misses {
  proved require steering.size == pairing.pool.study.features.size
  claim never panics
  claim result.fits(pairing.pool.study)

  var goals = List<Goal>()
  for at in 0..steering.size {
    :steers(aim) = steering[at] else continue
    scores = standard_scores(pairing.pool.study, at)
    goals.push(Goal { target: aim.target, scores, start: aim.start })
  }

  matched = F64(pairing.partners.count(items => not items.is_empty()))
  Misses { goals, weights: pairing.partners.map(items => 1.0 / (matched * F64(items.size))) }
}

pub fn Misses.total(self) -> F64 {
  var total = 0.0
  for goal in @goals { total += miss(goal.difference_after(0.0), goal.target) }
  total
}

// How much the swap would lower the total miss.
pub fn Misses.gain(self, swap: Swap) -> F64 {
  var gain = 0.0
  for goal in @goals {
    after = goal.difference_after(goal.step(swap, @weights))
    gain += miss(goal.difference_after(0.0), goal.target) - miss(after, goal.target)
  }

  gain
}

// Whether the swaps together would make some miss larger.
pub fn Misses.would_grow(self, first: Swap, second: Swap?) -> Bool {
  for goal in @goals {
    var step = goal.step(first, @weights)
    if second is some(swap) { step += goal.step(swap, @weights) }
    (now, after) = (goal.difference_after(0.0), goal.difference_after(step))
    if (now + after).abs() <= opposites_rounding { continue }
    if miss(after, goal.target) > miss(now, goal.target) { return true }
  }

  false
}

pub fn Misses.record(edit self, swap: Swap) {
  for edit goal in @goals { goal.shift += goal.step(swap, @weights) }
}

// How much the swap would add to the standardized difference.
fn Goal.step(self, swap: Swap, weights: [F64]) -> F64 {
  weights[swap.member] * (@scores[swap.given_up] - @scores[swap.taken])
}

fn Goal.difference_after(self, step: F64) -> F64 { @start + (@shift + step) }
