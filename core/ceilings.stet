// Remembers the most that an item's users can add to an exchange's saving. When many members share
// a few items, thousands of them want the same change, and each would otherwise ask thousands of
// users.
//
// A ceiling is exact until a pair changes. After that it may hide an exchange, so a search has to
// start each sweep with new ceilings, and end with a sweep that changes nothing.

import ./pairing { Pairing }
import ./proposals { Proposal, Request }

// An item with fewer users than this is quicker to ask again.
const many_users = 32

// All of a request that matters to the item's users. The size of the member's set decides what the
// exchange does to the misses.
data Change { given_up: Size, taken: Size, set_size: Size }

pub type Ceilings { known: Map<Change, F64> }

pub fn Ceilings.new() -> Ceilings { Ceilings { known: Map() } }

// Returns the users' best proposal, but doesn't ask them if a ceiling says that it can't save
// `at_least` so much. `ask_users` takes the least saving that's of interest.
pub fn Ceilings.consult(
  edit self,
  pairing: Pairing,
  request: Request,
  at_least: F64,
  ask_users: fn(F64) -> Proposal?,
) -> Proposal? {
  if pairing.users[request.item].size < many_users { return ask_users(at_least) }

  change = Change {
    given_up: request.given_up.item,
    taken: request.item,
    set_size: pairing.partners[request.given_up.member].size,
  }

  if @known.get(change) is some(ceiling) and request.own_saving + ceiling < at_least { return none }

  // A loss is worth remembering too, since the next member to ask may save more of its own.
  proposal = ask_users(-F64.infinity())
  @known[change] = (proposal?.saving else -F64.infinity()) - request.own_saving
  proposal
}
