// How many claims there's room for. A claim takes far more memory to settle than to keep, so that's
// set aside from when it's filed until its round is closed. The store refuses writes, and stops
// large requests, once 3/4 of the memory is in use.
import error
import runtime
import ./access { Standing }
import ./fractions { Fraction }
import ./state { State }

// Keeping, grading and settling a claim were measured at up to this, though 1,500 is usual. It's
// most when each wins a long name, or an identity's 500 are all alike.
const claim_bytes = 5000

// A long row may take up to this many times the size of its evidence.
const evidence_copies = 2

// Closing this many fits in its route's limits on memory and time.
const most_in_round = 1_800_000

pub data Load {
  bytes: Int,   // set aside for all the rounds that aren't closed
  claims: Int,  // in one round
}

// How far one account's list may take the load.
data Share {
  alone: Fraction,       // of the memory
  with_other: Fraction,  // of the memory, together with all else that's in use
  claims: Fraction,      // of `most_in_round`
}

// A rush of connections adds up to 15% of the memory to what's in use for a while, so verified
// accounts are left more than that.
table share_for(standing: Standing) -> Share {
  :stranger => Share { alone: Fraction(1, 3), with_other: Fraction(1, 2), claims: Fraction(2, 3) }
  :verified => Share { alone: Fraction(1, 2), with_other: Fraction(7, 10), claims: Fraction(1, 1) }
}

fn unclosed(state: State) -> List<Text> { state.rounds.all_by(it => it.unclosed_deadline).keys() }

fn evidence_bytes(state: State) -> Int {
  evidence_copies * unclosed(state).sum(id => state.claims.sum_by(it => it.with_evidence, id))
}

pub fn load_of(state: State, id: Str) -> Load {
  all_claims = unclosed(state).sum(round => state.claims.count_under(round))
  Load {
    bytes: all_claims * claim_bytes + evidence_bytes(state),
    claims: state.claims.count_under(id),
  }
}

// Returns the most that one account's list may bring the load to.
pub fn most_for(state: State, standing: Standing) -> Load {
  memory = runtime.read(:memory_limit) else Int.max_value()
  in_use = runtime.read(:memory_long_lived) else 0

  // Evidence is in use already, and is also part of the load.
  limits_for(standing, memory, in_use - evidence_bytes(state))
}

// `other` is the memory that's in use apart from the load.
fn limits_for(standing: Standing, memory: Int, other: Int) -> Load {
  share = share_for(standing)
  Load {
    bytes: min(share.alone.of(memory), share.with_other.of(memory) - other),
    claims: share.claims.of(most_in_round),
  }
}

// A list that adds nothing always fits, even if others have taken the load past its share.
fn fits(before: Load, after: Load, most: Load) -> Bool {
  after.bytes <= max(before.bytes, most.bytes) and after.claims <= max(before.claims, most.claims)
}

// The store's own 507 tells a caller the same.
const no_room: Literal = "there's no room to save it"

pub fn require_fit(before: Load, after: Load, most: Load) {
  if not fits(before, after, most) {
    fail error.with_client_message(error.new(507, "{no_room}", "memory"), no_room)
  }
}
