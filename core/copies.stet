// Decides which targets count.

import ./redundancy { copies_among }
import ./study { Study, has_complete_items }

// For each feature, whether its miss stays out of the total miss. That's so for a copy that takes
// the study's target, or its original would count twice.
pub fn uncounted_targets(study: Study, redundant: [Size]) -> List<Bool> {
  proved require has_complete_items(study) and every at in redundant { at < study.features.size }
  claim never panics
  claim result.size == study.features.size

  // A feature's own target always counts, and so does any on a feature that isn't redundant.
  claim every at, feature in study.features {
    if result[at] { feature.target is none and redundant.has(at) }
  }

  takers = redundant.filter(at => study.target is not none and study.features[at].target is none)
  copies = copies_among(study, takers)
  List.filled_by(study.features.size, at => copies.has(at))
}
