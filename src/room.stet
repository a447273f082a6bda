// How many claims there's room for. A claim takes far more memory to settle than to keep, so that's
// set aside from when it's filed until its round is closed. The store refuses writes, and stops
// large requests, once 3/4 of the memory is in use.
import runtime
import ./state { State }

// Keeping, grading and settling a claim were measured at up to this, though 1,500 is usual. It's
// most when each wins a long name, or an identity's 500 are all alike.
const claim_bytes = 5000

// Closing this many fits in its route's limits on memory and time.
const most_in_round = 1_800_000

pub data Load {
  bytes: Int,   // set aside for all the rounds that aren't closed
  claims: Int,  // in one round
}

fn unclosed(state: State) -> List<Text> { state.rounds.all_by(it => it.unclosed_deadline).keys() }

// A long row may take up to twice its size.
fn evidence_bytes(state: State) -> Int {
  2 * unclosed(state).sum(id => state.claims.sum_by(it => it.with_evidence, id))
}

pub fn load_of(state: State, id: Str) -> Load {
  all_claims = unclosed(state).sum(round => state.claims.count_under(round))
  Load {
    bytes: all_claims * claim_bytes + evidence_bytes(state),
    claims: state.claims.count_under(id),
  }
}

// Returns the most that one account's list may bring the load to.
pub fn most_for(state: State, is_verified: Bool) -> Load {
  memory = runtime.read(:memory_limit) else Int.max_value()
  in_use = runtime.read(:memory_long_lived) else 0

  // Evidence is in use already, and is also part of the load.
  share_of(memory, in_use - evidence_bytes(state), is_verified)
}

// `other` is the memory that's in use apart from the load. A rush of connections adds up to 15% of
// the memory to it for a while, so verified accounts are left more than that.
fn share_of(memory: Int, other: Int, is_verified: Bool) -> Load {
  if is_verified {
    Load { bytes: min(memory / 2, memory / 10 * 7 - other), claims: most_in_round }
  } else {
    Load { bytes: min(memory / 3, memory / 2 - other), claims: most_in_round / 3 * 2 }
  }
}

// A list that adds nothing always fits, even if others have taken the load past its share.
pub fn fits(before: Load, after: Load, most: Load) -> Bool {
  after.bytes <= max(before.bytes, most.bytes) and after.claims <= max(before.claims, most.claims)
}
