// What each account is told once a round is closed, and what it means for that to be true.
import server/private_rows { Private }
import ./bids { Bid }
import ./lookalikes { are_confusable }
import ./round { Round }
import ./settlement { Decision }
import ./state { Claim, Decider, ExistingName, Outcome, Outcomes, Rival, State }

// Whether closing round `id`, which turned `before` into `after`, told the truth about this claim.
// It speaks only of stored rows, and not of the settlement.
pub spec fn is_truthful(
  before: State,
  after: State,
  id: Str,
  round: Round,
  account: Str,
  name: Str,
) -> Bool {
  filed = before.filed(id, account, name) else return false
  outcome = after.told(id, account, filed.rank) else return false
  is_new_award = after.is_awarded(id, account, name) and before.registry.row(name) is none
  if is_new_award != (outcome is :awarded) { return false }
  if not before.takes_part(id, account) { return outcome is :unverified }

  ours = claimant(before, id, round, account) else return false
  match outcome {
    :awarded => true
    :unverified => false
    :existing_name(existing) => before.is_listed_like(existing.name, name)
    :quota_full =>
      after.award_count(id, ours.publisher) - before.award_count(id, ours.publisher) == round.quota
    :rival(rival) => after.is_awarded(id, rival.account, rival.name)
      and are_confusable(rival.name, name)
      and before.filed(id, rival.account, rival.name) is some(their_claim)
      and claimant(before, id, round, rival.account) is some(theirs)
      and is_decided_by(rival.decided_by, theirs, their_claim, ours, filed, round)
  }
}

// An account, and the publisher that it's part of in one round.
data Claimant { publisher: Text, account_name: Text, account: Text }

spec fn claimant(state: State, id: Str, round: Round, account: Str) -> Claimant? {
  if not round.verified_only {
    return Claimant { publisher: account, account_name: "", account }
  }

  verified = try state.verified_in(id, account)
  Claimant { publisher: verified.identity, account_name: verified.account_name, account }
}

spec fn is_decided_by(
  decided_by: Decider,
  theirs: Claimant,
  their_claim: Claim,
  ours: Claimant,
  our_claim: Claim,
  round: Round,
) -> Bool {
  their_grade = their_claim.grade() else return false
  our_grade = our_claim.grade() else return false
  is_preferred = theirs.publisher == ours.publisher
    and (their_claim.rank, theirs.account_name, theirs.account)
      < (our_claim.rank, ours.account_name, ours.account)
  match decided_by {
    :evidence => their_grade.tier < our_grade.tier and not is_preferred
    :lot => their_grade == our_grade
      and theirs.publisher != ours.publisher
      and round.lot(theirs.publisher) <= round.lot(ours.publisher)
    :preference => is_preferred
  }
}

// Whether this bid has the rank and the grade of a stored claim that takes part, its account's
// publisher, and their lot.
pub spec fn is_bid_for(bid: Bid, state: State, id: Str, round: Round) -> Bool {
  state.takes_part(id, bid.account)
    and state.filed(id, bid.account, bid.name) is some(filed)
    and bid.rank == filed.rank
    and filed.grade() is some(grade)
    and bid.tier == grade.tier
    and claimant(state, id, round, bid.account) is some(whose)
    and bid.publisher == whose.publisher
    and bid.account_name == whose.account_name
    and bid.lot == round.lot(bid.publisher)
}

// A claim that took no part, since its account had no identity at a verified round's lock.
pub data UnverifiedClaim { account: Text, rank: Size }

pub fn save(edit state: State, id: Str, decisions: [Decision], unverified: [UnverifiedClaim]) {
  claim every it in unverified { state.told(id, it.account, it.rank) == some(:unverified) }
  claim every it in decisions {
    state.told(id, it.bid.account, it.bid.rank) == some(outcome_of(it, decisions))
  }

  claim every key: (Text, Text) {
    key.0 == id or state.outcomes.row(key) == (old state).outcomes.row(key)
  }

  var by_account = Map<Text, List<(Size, Outcome)>>()
  for done, decision in decisions {
    invariant every it in decisions[..done] {
      by_account.get(it.bid.account) is some(own)
        and own.has((it.bid.rank, outcome_of(it, decisions)))
    }

    Bid { account, rank, .. } = decision.bid
    by_account.get_or_insert(account, []).push((rank, outcome_of(decision, decisions)))
  }

  for done, UnverifiedClaim { account, rank } in unverified {
    invariant every it in decisions {
      by_account.get(it.bid.account) is some(own)
        and own.has((it.bid.rank, outcome_of(it, decisions)))
    }

    invariant every it in unverified[..done] {
      by_account.get(it.account) is some(own) and own.has((it.rank, :unverified))
    }

    by_account.get_or_insert(account, []).push((rank, :unverified))
  }

  for account, ranked in by_account {
    invariant every other, own in by_account {
      _rest.has(other)
        or every (rank, outcome) in own { state.told(id, other, rank) == some(outcome) }
    }

    state.outcomes.insert((id, account), Private(account, Outcomes { by_rank: in_order(ranked) }))
  }
}

fn in_order(ranked: [(Size, Outcome)]) -> List<Outcome> {
  claim every (rank, outcome) in ranked { result.get(rank) == some(outcome) }

  sorted = ranked.sorted_by(it => it.0)
  for at, (rank, _) in sorted {
    if rank != at { panic("an account's ranks count up from 0") }
  }

  sorted.map(it => it.1)
}

fn outcome_of(decision: Decision, decisions: [Decision]) -> Outcome {
  match decision.verdict {
    :awarded => :awarded
    :existing_name(name) => :existing_name(ExistingName { name })
    :quota_full => :quota_full
    :rival(at) => {
      winner = decisions[at].bid
      decided_by = decider(winner, decision.bid)
      :rival(Rival { name: winner.name, account: winner.account, decided_by })
    }
  }
}

fn decider(winner: Bid, loser: Bid) -> Decider {
  if winner.is_preferred_to(loser) {
    :preference
  } else if winner.tier != loser.tier {
    :evidence
  } else {
    :lot
  }
}
