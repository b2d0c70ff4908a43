// What makes one pairing better than another, for claims to use. Nothing here runs.

import ./pairing { Pairing }

pub spec fn pair_count(pairing: Pairing) -> Int { pairing.partners.sum(items => items.size) }

pub spec fn matched_count(pairing: Pairing) -> Int {
  pairing.partners.count(items => items.size > 0)
}
