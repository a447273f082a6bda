// What each publisher is told once a round is closed, and what it means for that to be true.
import server/private_rows { Private }
import ./bids { Bid }
import ./lookalikes { are_confusable }
import ./round { Round }
import ./settlement { Decision }
import ./state { Claim, Decider, ExistingName, Outcome, Outcomes, Rival, State }

// Whether closing round `id`, which turned `before` into `after`, told the truth about this claim.
// It speaks only of stored rows, and not of the settlement.
pub spec fn is_truthful(
  before: State,
  after: State,
  id: Str,
  round: Round,
  publisher: Str,
  name: Str,
) -> Bool {
  filed = before.filed(id, publisher, name) else return false
  outcome = after.told(id, publisher, filed.rank) else return false
  is_new_award = after.is_awarded(id, publisher, name) and before.registry.row(name) is none
  if before.counts(id, publisher) == (outcome is :unverified) { return false }
  is_new_award == (outcome is :awarded) and match outcome {
    :awarded | :unverified => true
    :existing_name(existing) => before.is_listed_like(existing.name, name)
    :quota_full =>
      after.award_count(id, publisher) - before.award_count(id, publisher) == round.quota
    :rival(rival) => after.is_awarded(id, rival.publisher, rival.name)
      and are_confusable(rival.name, name)
      and before.filed(id, rival.publisher, rival.name) is some(theirs)
      and is_decided_by(rival, theirs, publisher, filed, round)
  }
}

spec fn is_decided_by(
  rival: Rival,
  theirs: Claim,
  publisher: Str,
  ours: Claim,
  round: Round,
) -> Bool {
  their_grade = theirs.grade() else return false
  our_grade = ours.grade() else return false
  is_preferred = rival.publisher == publisher and theirs.rank < ours.rank
  match rival.decided_by {
    :evidence => their_grade.tier < our_grade.tier and not is_preferred
    :lot => their_grade == our_grade
      and rival.publisher != publisher
      and round.lot(rival.publisher) <= round.lot(publisher)
    :preference => is_preferred
  }
}

// Whether this bid has the rank and the grade of a stored claim, and its publisher's lot.
pub spec fn is_bid_for(bid: Bid, state: State, id: Str, round: Round) -> Bool {
  state.counts(id, bid.publisher)
    and state.filed(id, bid.publisher, bid.name) is some(filed)
    and bid.rank == filed.rank
    and filed.grade() is some(grade)
    and bid.tier == grade.tier
    and bid.lot == round.lot(bid.publisher)
}

// `unverified` has the account and the rank of each claim that took no part.
pub fn save(edit state: State, id: Str, decisions: [Decision], unverified: [(Text, Size)]) {
  claim every (account, rank) in unverified { state.told(id, account, rank) == some(:unverified) }
  claim every it in decisions {
    state.told(id, it.bid.publisher, it.bid.rank) == some(outcome_of(it, decisions))
  }

  claim every key: (Text, Text) {
    key.0 == id or state.outcomes.row(key) == (old state).outcomes.row(key)
  }

  var by_publisher = Map<Text, List<(Size, Outcome)>>()
  for done, decision in decisions {
    invariant every it in decisions[..done] {
      by_publisher.get(it.bid.publisher) is some(own)
        and own.has((it.bid.rank, outcome_of(it, decisions)))
    }

    Bid { publisher, rank, .. } = decision.bid
    by_publisher.get_or_insert(publisher, []).push((rank, outcome_of(decision, decisions)))
  }

  for (account, rank) in unverified {
    by_publisher.get_or_insert(account, []).push((rank, :unverified))
  }

  for publisher, ranked in by_publisher {
    invariant every other, own in by_publisher {
      _rest.has(other)
        or every (rank, outcome) in own { state.told(id, other, rank) == some(outcome) }
    }

    state.outcomes.insert((id, publisher), Private(publisher, Outcomes {
      by_rank: in_order(ranked),
    }))
  }
}

fn in_order(ranked: [(Size, Outcome)]) -> List<Outcome> {
  claim every (rank, outcome) in ranked { result.get(rank) == some(outcome) }

  sorted = ranked.sorted_by(it => it.0)
  for at, (rank, _) in sorted {
    if rank != at { panic("a publisher's ranks count up from 0") }
  }

  sorted.map(it => it.1)
}

fn outcome_of(decision: Decision, decisions: [Decision]) -> Outcome {
  match decision.verdict {
    :awarded => :awarded
    :existing_name(name) => :existing_name(ExistingName { name })
    :quota_full => :quota_full
    :rival(at) => {
      winner = decisions[at].bid
      decided_by = decider(winner, decision.bid)
      :rival(Rival { name: winner.name, publisher: winner.publisher, decided_by })
    }
  }
}

fn decider(winner: Bid, loser: Bid) -> Decider {
  if winner.is_preferred_to(loser) {
    :preference
  } else if winner.tier != loser.tier {
    :evidence
  } else {
    :lot
  }
}
