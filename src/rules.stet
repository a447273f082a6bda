// The rules that every change to the stored data has to pass, whichever route makes it. If one is
// broken, nothing is saved. Routes refuse a bad request themselves, so these are for their bugs.
// It's also proved that no route breaks one.
part of state

pub State is saved_state.Stored {
  keeps_members = true

  fn rules(before: State, after: State, edit tx: Tx) {
    // A new table won't compile until it's listed here.
    State { registry, rounds, released, claims, outcomes, tangles, identities, locked_identities } =
      after

    only_admins = tx.role >= Role.admin.level
      or (registry.all_changes(before.registry, (_, _, _) => false)
        and rounds.all_changes(before.rounds, (_, earlier, later) => is_locking(earlier, later)))

    kept_only_admins = tx.keeps_rule(
      "only an admin changes the registry, or opens, extends or closes a round",
      only_admins,
    )
    proved require kept_only_admins

    terms_are_fixed = rounds.all_changes(before.rounds, (id, old_round, new_round) => {
      match (old_round, new_round) {
        (none, some(opened)) => not opened.is_locked()
        (some(earlier), some(later)) => is_closing(earlier, later, tx.now)
          or is_extending(earlier, later, tx.now)
          or (is_locking(earlier, later) and (tx.now >= earlier.deadline or before.has_grades(id)))
        (_, none) => false
      }
    })

    kept_terms_are_fixed = tx.keeps_rule(
      "a round only changes by an extension before its lock, or by a lock or a closing that's due",
      terms_are_fixed,
    )
    proved require kept_terms_are_fixed

    takes_nothing_away = rounds.all_changes(before.rounds, (_, old_round, new_round) => {
      (some(earlier), some(later)) = (old_round, new_round) else return true
      later.deadline == earlier.deadline
        or (later.deadline > earlier.deadline
          and claims.all_changes(before.claims, (_, _, _) => false))
    })

    kept_takes_nothing_away = tx.keeps_rule(
      "a deadline never moves earlier, and no claim changes as it moves",
      takes_nothing_away,
    )
    proved require kept_takes_nothing_away

    are_vouched_for = identities.all_changes(before.identities, (account, _, _) => {
      tx.role >= Role.admin.level and account != tx.user_id
    })

    kept_are_vouched_for =
      tx.keeps_rule("only an admin changes an identity, and not their own", are_vouched_for)
    proved require kept_are_vouched_for

    have_room = identities.all_changes(before.identities, (account, _, new_row) => {
      stored = new_row else return true
      stored.read(private_rows.read_as(account)) is some(verified)
        and identities.count_by(it => it.identity, verified.identity) <= most_accounts
    })

    kept_have_room = tx.keeps_rule("at most ten accounts share an identity", have_room)
    proved require kept_have_room

    are_as_at_lock = locked_identities.all_changes(before.locked_identities, (key, _, new_row) => {
      locks_verified(before, after, key.0) and new_row == before.identities.get(key.1)
    })

    kept_are_as_at_lock = tx.keeps_rule(
      "a verified round takes its identities at its lock, and they never change",
      are_as_at_lock,
    )
    proved require kept_are_as_at_lock

    // Nor does the lock leave any out.
    if not tx.skips_proof {
      proved require every id: Text {
        every account: Text {
          if locks_verified(before, after, id) and before.identities.row(account) is not none {
            locked_identities.row((id, account)) == before.identities.row(account)
          }
        }
      }
    }

    names_are_fixed =
      released.all_changes(before.released, ((id, _), _, _) => not before.rounds.has(id))

    kept_names_are_fixed = tx.keeps_rule("a round keeps its names", names_are_fixed)
    proved require kept_names_are_fixed

    are_distinct = registry.all_changes(before.registry, (name, _, listing) => match listing {
      some(:awarded(_)) => after.listed_lookalikes(name).all(other => other == name)
      some(:imported) => not after.has_awarded_lookalike(name)
      none => true
    })

    kept_are_distinct =
      tx.keeps_rule("no awarded name is confusable with another name", are_distinct)
    proved require kept_are_distinct

    go_to_claimants = registry.all_changes(before.registry, (name, _, listing) => {
      some(:awarded(Award { round: id, account, .. })) = listing else return true
      closes(before, after, id)
        and claims.has((id, account, name))
        and before.takes_part(id, account)
    })

    kept_go_to_claimants =
      tx.keeps_rule("a name is awarded at closing, to a claimant who counts", go_to_claimants)
    proved require kept_go_to_claimants

    name_their_identity = registry.all_changes(before.registry, (_, _, listing) => {
      some(:awarded(Award { round: id, account, identity })) = listing else return true
      if rounds.get(id)?.verified_only != some(true) { return identity is none }
      stored = locked_identities.get((id, account)) else return false
      stored.read(private_rows.read_as(account)) is some(verified)
        and identity == some(verified.identity)
    })

    kept_name_their_identity = tx.keeps_rule(
      "an award counts against its account's identity at the lock, just if the round is verified",
      name_their_identity,
    )
    proved require kept_name_their_identity

    within_quota = registry.all_changes(before.registry, (_, _, listing) => {
      some(:awarded(award)) = listing else return true
      rounds.get(award.round) is some(round)
        and registry.count_by(it => it.publisher, (award.round, award.publisher())) <= round.quota
    })

    // The guard counts by an index, and the proof counts the rows themselves.
    tx.guard_rule("nobody is awarded more than their quota", within_quota)
    if not tx.skips_proof {
      proved require if before.keeps_quotas() { after.keeps_quotas() }
    }

    results_are_final = outcomes.all_changes(
      before.outcomes,
      ((id, _), _, _) => closes(before, after, id),
    ) and tangles.all_changes(before.tangles, ((id, _), _, _) => closes(before, after, id))
    kept_results_are_final =
      tx.keeps_rule("a result is saved at closing, and never changes", results_are_final)
    proved require kept_results_are_final

    // Only a yes or a no comes of reading the claims here.
    claims_are_honest = claims.all_changes(before.claims, (key, old_row, new_row) => {
      (id, account, name) = key
      reader = private_rows.read_as(account)
      old_claim: Claim? = old_row?.read(reader)
      new_claim: Claim? = new_row?.read(reader)
      round = before.rounds.get(id) else return false
      if old_row is none and not released.has((id, name)) { return false }
      if new_row is not none and new_claim is none { return false }

      if account == tx.user_id {
        round.is_saving_lists(tx.now) and new_claim?.review is none
      } else {
        stored = before.locked_identities.get((id, tx.user_id))
        grader: Verified? = stored?.read(private_rows.read_as(tx.user_id))
        round.is_being_graded()
          and before.takes_part(id, account)
          and not before.has_claims(id, tx.user_id)
          and not (grader is some(own) and before.identity_has_claims(id, own.identity))
          and is_graded_by(tx, old_claim, new_claim)
      }
    })

    kept_claims_are_honest = tx.keeps_rule(
      "a claim is changed only by its account, in time, or graded by someone with no claims",
      claims_are_honest,
    )
    proved require kept_claims_are_honest
  }
}

// Nobody holds more of a round's awards than its quota, and nobody holds any until it's closed.
spec fn State.keeps_quotas(self) -> Bool {
  every id: Text {
    every publisher: Text { @award_count(id, publisher) <= @most_awards(id) }
  }
}

spec fn State.most_awards(self, id: Str) -> Int {
  if @rounds.row(id) is some(round) and round.closed_at is not none { round.quota } else { 0 }
}

pub proof fn new_server_keeps_quotas() { claim State {}.keeps_quotas() }

pub fn is_locking(before: Round?, after: Round?) -> Bool {
  var round = before else return false
  if round.is_locked() { return false }
  round.lock()
  after == some(round)
}

fn is_extending(before: Round, after: Round, now: Moment) -> Bool {
  if not before.may_extend_to(after.deadline) or after.deadline <= now { return false }
  var extended = before
  extended.extend(after.deadline)
  after == extended
}

fn is_closing(before: Round, after: Round, now: Moment) -> Bool {
  if not before.is_being_graded() { return false }
  var closed = before
  closed.close(now)
  after == closed
}

// Whether the round is verified, and this is the change that locks it.
pub fn locks_verified(before: State, after: State, id: Str) -> Bool {
  before.rounds.get(id) is some(earlier)
    and earlier.verified_only
    and not earlier.is_locked()
    and after.rounds.get(id) is some(later)
    and later.is_locked()
}

// Whether this is the change that closes the round.
fn closes(before: State, after: State, id: Str) -> Bool {
  before.rounds.get(id)?.closed_at is none and after.rounds.get(id)?.closed_at is not none
}

fn is_graded_by(tx: Tx, before: Claim?, after: Claim?) -> Bool {
  tx.role >= Role.moderator.level
    and before is some(filed)
    and after is some(graded)
    and graded == Claim { ..filed, review: graded.review }
    and graded.review?.moderator == some(tx.user_id)
}
