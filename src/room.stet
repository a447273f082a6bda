// How many claims there's room for. A claim takes far more memory to settle than to keep, so that's
// set aside from when it's filed until its round is closed. The store refuses writes, and stops
// large requests, once 3/4 of the memory is in use.
import runtime
import ./state { State }

// Keeping, grading and settling a claim were measured at up to this, though 1,500 is usual. It's
// most when each wins a long name, or an identity's 500 are all alike.
const claim_bytes = 5000

// Closing this many fits in its route's limits on memory and time.
const most_in_round = 1_800_000

pub data Load {
  bytes: Int,   // set aside for all the rounds that aren't closed
  claims: Int,  // in one round
}

pub fn load_of(state: State, id: Str) -> Load {
  unclosed = state.rounds.all_by(it => it.unclosed_deadline).keys()
  bytes = unclosed.sum(round => {
    evidence_bytes = state.claims.sum_by(it => it.with_evidence, round)
    state.claims.count_under(round) * claim_bytes + 2 * evidence_bytes
  })

  Load { bytes, claims: state.claims.count_under(id) }
}

// Returns the most that one account's list may bring the load to.
pub fn most_for(is_verified: Bool) -> Load {
  memory = runtime.read(:memory_limit) else Int.max_value()
  share_of(memory, runtime.read(:memory_long_lived) else 0, is_verified)
}

// The data that's stored is taken to need at least a sixth of the memory, so that it can grow.
fn share_of(memory: Int, stored: Int, is_verified: Bool) -> Load {
  sixth = memory / 6
  if is_verified {
    Load { bytes: 4 * sixth - max(stored, sixth), claims: most_in_round }
  } else {
    Load { bytes: 3 * sixth - max(stored, sixth), claims: most_in_round / 3 * 2 }
  }
}

// A list that adds nothing always fits, even if others have taken the load past its share.
pub fn fits(before: Load, after: Load, most: Load) -> Bool {
  after.bytes <= max(before.bytes, most.bytes) and after.claims <= max(before.claims, most.claims)
}
