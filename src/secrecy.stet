// Proofs of what stays secret after the deadline. Each changes a secret in the stored data, and
// compares what an outsider is told before and after, including any refusal. Nothing calls them.
import error
import server/members
import server/private_rows { Private }
import ./access { Grader, Submission }
import ./paging { Wanted }
import ./results
import ./state { Claim, ClaimKey, Outcomes, Review, State }

type Answer<T> = replied(T) | refused(error.Error)

fn answer<T>(ask: fn() -> T fails error.Error) -> Answer<T> {
  :replied(ask() catch refusal { return :refused(refusal) })
}

// Any claim that a moderator may look up and try to grade, whether or not it exists.
pub data Guess { account: Text, name: Text, review: Review }

// What the moderator is shown, how their grading ends, and what they're shown then.
fn told(state: State, grader: Grader, guess: Guess) -> (Submission?, Answer<()>, Submission?) {
  Guess { account, name, review } = guess
  var graded = copy state

  // allow(lost-edit): it's a dry run, so that both runs start from the same rows.
  ending = answer(() => grader.set_review(edit graded, account, name, review))
  shown = grader.read_evidence(state, account, name)
  (shown, ending, grader.read_evidence(graded, account, name))
}

pub fn rank_is_hidden(
  edit state: State,
  grader: Grader,
  guess: Guess,
  key: ClaimKey,
  filed: Claim,
  other_rank: Size,
) -> ProofOnly<Bool> fails nothing {
  claim result

  state.claims.put(key, Private(key.1, filed))
  before = told(state, grader, guess)
  state.claims.put(key, Private(key.1, Claim { ..filed, rank: other_rank }))
  after = told(state, grader, guess)

  // Comparing one part at a time keeps the proof quick.
  prove before.0 == after.0
  prove identical(before.1, after.1)
  prove before.2 == after.2
  proof_only(identical(before, after))
}

pub fn claim_without_evidence_is_hidden(
  edit state: State,
  grader: Grader,
  guess: Guess,
  key: ClaimKey,
  rank: Size,
) -> ProofOnly<Bool> fails nothing {
  claim result

  state.claims.remove(key)
  before = told(state, grader, guess)
  state.claims.put(key, Private(key.1, Claim { rank, evidence: none }))
  after = told(state, grader, guess)
  proof_only(identical(before, after))
}

pub fn unverified_claim_is_hidden(
  edit state: State,
  grader: Grader,
  guess: Guess,
  key: ClaimKey,
  filed: Claim,
) -> ProofOnly<Bool> fails nothing {
  claim result

  if state.takes_part(key.0, key.1) { return proof_only(true) }
  state.claims.remove(key)
  before = told(state, grader, guess)
  state.claims.put(key, Private(key.1, filed))
  after = told(state, grader, guess)
  proof_only(identical(before, after))
}

// The public result would be the same if everyone's claims, outcomes and identities were different.
pub fn results_ignore_claims(
  edit state: State,
  other: State,
  people: members.Members,
  id: Str,
  wanted: Wanted,
) -> ProofOnly<Bool> fails nothing {
  claim result

  before = answer(() => results.page(state, people, id, wanted))
  state.claims = copy other.claims
  state.outcomes = copy other.outcomes
  state.identities = copy other.identities
  state.locked_identities = copy other.locked_identities
  after = answer(() => results.page(state, people, id, wanted))
  proof_only(identical(before, after))
}
