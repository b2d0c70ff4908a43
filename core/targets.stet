// Judges a standardized difference against its balance target.

// A difference may pass its target by this much, which is likely to be rounding.
const target_tolerance = 1e-9

pub data Target {
  // The largest acceptable standardized difference, as the study gave it.
  value: F64,

  // Whether the balance after matching meets it. It doesn't if nobody was matched.
  is_met: Bool,
}

pub fn meets(difference: F64, target: F64) -> Bool {
  // The first test is for two infinities, which can't be subtracted.
  difference.abs() <= target or difference.abs() - target <= target_tolerance
}

// What the difference adds to the total miss. An infinite one would hide all the others.
pub fn miss(difference: F64, target: F64) -> F64 {
  excess = difference.abs() - target
  if target_tolerance < excess < F64.infinity() { excess } else { 0.0 }
}
