// Who may do what.
import error
import server/http { SignedIn }
import server/private_rows { Private }
import server/verbs
import ./state { Claim, ClaimKey, Evidence, Review, State, Verified }

// Each role includes those before it. Whoever signs up has the first.
pub table Role | level: Int {
  publisher    | 0
  moderator    | 1
  admin        | 2
}

// The first parameter of a route that needs one of those roles.
pub type Moderator = verbs.HasRole<Text, 1>
pub type Admin = http.Staff<Text>

// The route has tested this already, but only a test inside a change is known to the rules' proofs.
pub fn require_admin(role: Int) {
  if role < Role.admin.level { fail error.forbidden() }
}

// Whether an account has an identity now. When the server is full or busy, strangers are refused
// first.
pub type Standing = stranger | verified

pub fn standing_of(state: State, account: Str) -> Standing {
  if state.identities.has(account) { :verified } else { :stranger }
}

// Nobody vouches for their own account.
pub fn require_other_admin(caller: Str, role: Int, account: Str) {
  require_admin(role)
  if caller == account {
    fail error.forbidden("an admin can't change their own identity")
  }
}

pub fn read_as_admin(_: Admin, stored: Private<Verified>) -> Verified {
  stored.read(private_rows.read_as(stored.owner)) else panic("a row opens for its owner")
}

// Opens a row that was found under the caller's own id.
pub fn read_own<T: Copy + Owned>(caller: SignedIn<Text>, stored: Private<T>) -> T {
  claim stored.owner == caller.id

  stored.read(private_rows.read_as(caller.id)) else panic("a row's key names its owner")
}

// The right to read everyone's claims in one round.
pub check Unsealed { pub readonly round: Text }

pub fn unseal(state: State, id: Str, role: Int) -> Unsealed {
  claim if succeeds { result.round == id and role >= Role.moderator.level }

  // The round is done with lists, whatever the clock says from now on.
  claim if succeeds {
    state.rounds.row(id) is some(round) and every time: Moment {
      round.phase(time) is not :claiming and not round.is_saving_lists(time)
    }
  }

  if role < Role.moderator.level { fail error.forbidden() }
  if not state.round(id).is_locked() {
    fail error.conflict("claims are sealed until all that meet the deadline are saved", "too_early")
  }

  Unsealed { round: id }
}

pub fn Unsealed.read(self, state: State, account: Str, name: Str) -> Claim? {
  claim result == state.filed(@round, account, name)

  stored = try state.claims.get((@round, account, name))
  stored.read(private_rows.read_as(account))
}

pub fn Unsealed.read_identity(self, state: State, account: Str) -> Verified? {
  claim result == state.verified_in(@round, account)

  stored = try state.locked_identities.get((@round, account))
  stored.read(private_rows.read_as(account))
}

// One moderator's right to read and grade the evidence in one round.
pub check Grader { unsealed: Unsealed }

pub fn admit_grader(state: State, id: Str, moderator: Str, role: Int) -> Grader {
  claim if succeeds { result.unsealed.round == id }
  claim if succeeds {
    every name: Text { state.claims.row((id, moderator, name)) is none }
  }

  // Nor has anyone who shared their identity at the lock.
  claim if succeeds and state.verified_in(id, moderator) is some(own) {
    every account: Text {
      if state.verified_in(id, account) is some(theirs) and theirs.identity == own.identity {
        every name: Text { state.claims.row((id, account, name)) is none }
      }
    }
  }

  unsealed = unseal(state, id, role)
  has_colleagues_claims = unsealed.read_identity(state, moderator) is some(own)
    and state.identity_has_claims(id, own.identity)
  if state.has_claims(id, moderator) or has_colleagues_claims {
    fail error.forbidden("staff with claims in a round can't see its evidence", "has_claims")
  }

  Grader { unsealed }
}

// All that a moderator is told of a claim. Its rank has no bearing on its evidence.
pub data Submission { evidence: Evidence, review: Review? }

// To a moderator, a claim with no evidence is just like one that was never made, and so is one that
// takes no part.
pub fn Grader.read_evidence(self, state: State, account: Str, name: Str) -> Submission? {
  if not state.takes_part(@unsealed.round, account) { return none }
  filed = try @unsealed.read(state, account, name)
  Submission { evidence: try filed.evidence, review: filed.review }
}

pub fn Grader.set_review(self, edit state: State, account: Str, name: Str, take review: Review) {
  claim state.claims.differs_only_at((old state).claims, (@unsealed.round, account, name))
  claim if succeeds {
    is_reviewed(old state, state, (@unsealed.round, account, name), old review)
  }

  var filed = error.found(@unsealed.read(state, account, name))
  if filed.evidence is none or not state.takes_part(@unsealed.round, account) {
    fail error.not_found()
  }

  filed.review = review
  state.claims.put((@unsealed.round, account, name), Private(account, filed))
}

// Returns how many claims were waiting for a grade, and so were given this one.
pub fn Grader.review_ungraded(self, edit state: State, account: Str, review: Review) -> Int {
  claim if succeeds {
    every key: ClaimKey {
      if key.0 == @unsealed.round and key.1 == account and is_ungraded(old state, key) {
        is_reviewed(old state, state, key, review)
      } else {
        identical(state.claims.row(key), (old state).claims.row(key))
      }
    }
  }

  waiting = @ungraded(state, account)
  for done, (_, _, name) in waiting {
    invariant every key in waiting[..done] { is_reviewed(old state, state, key, review) }
    invariant every key: ClaimKey {
      waiting[..done].has(key) or identical(state.claims.row(key), (old state).claims.row(key))
    }

    @set_review(edit state, account, name, review)
  }

  waiting.size
}

fn Grader.ungraded(self, state: State, account: Str) -> List<ClaimKey> {
  claim every key: ClaimKey {
    result.has(key) == (key.0 == @unsealed.round and key.1 == account and is_ungraded(state, key))
  }

  state.claims.all().under((@unsealed.round, account)).keys().filter(key => {
    @read_evidence(state, account, key.2) is some(submitted) and submitted.review is none
  })
}

spec fn is_ungraded(state: State, key: ClaimKey) -> Bool {
  state.takes_part(key.0, key.1)
    and state.filed(key.0, key.1, key.2) is some(filed)
    and filed.grade() is none
}

// Whether this claim has been given that review, and is otherwise as it was.
spec fn is_reviewed(before: State, after: State, key: ClaimKey, review: Review) -> Bool {
  before.filed(key.0, key.1, key.2) is some(filed)
    and after.filed(key.0, key.1, key.2) == some(Claim { ..filed, review })
}
