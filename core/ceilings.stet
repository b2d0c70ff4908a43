// Remembers the most that an item's users can add to an exchange's saving. When many members share
// a few items, thousands of them want the same change, and each would otherwise ask thousands of
// users.
//
// A ceiling is exact until a pair changes. After that it may hide an exchange, so a search has to
// start each sweep with new ceilings, and end with a sweep that changes nothing.

// An item with fewer users than this is quicker to ask again.
const many_users = 32

// A member wants the item `taken`, in place of its partner `given_up`. The size of its set decides
// what that does to the misses, and nothing else about the member matters to the item's users.
pub data Request { given_up: Size, taken: Size, set_size: Size }

pub type Ceilings { is_used: Bool, known: Map<Request, F64> = Map() }

pub fn Ceilings.new() -> Ceilings { Ceilings { is_used: true } }

// For a search that has to make the best exchange at every turn.
pub fn Ceilings.unused() -> Ceilings { Ceilings { is_used: false } }

pub fn Ceilings.are_kept_for(self, user_count: Size) -> Bool {
  @is_used and user_count >= many_users
}

// It's infinite for a request that hasn't been made yet.
pub fn Ceilings.of(self, request: Request) -> F64 { @known.get(request) else F64.infinity() }

pub fn Ceilings.record(edit self, request: Request, ceiling: F64) { @known[request] = ceiling }
