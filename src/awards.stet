// The registry's part in a closing. It blocks some of the claimed names, and then gains the awards.
import ./bids { Bid }
import ./round { Round }
import ./settlement { Decision, Taken, award_count }
import ./state { Award, State }

// Whether this round gave the name to one of its claimants, and no other name is like it.
pub spec fn is_sound(state: State, id: Str, round: Round, name: Str) -> Bool {
  state.registry.row(name) is some(:awarded(award))
    and award.round == id
    and state.claims.row((id, award.account, name)) is not none
    and state.takes_part(id, award.account)
    and if round.verified_only {
      award.identity is some(identity)
        and state.verified_in(id, award.account)?.identity == some(identity)
    } else {
      award.identity is none
    }
    and every other: Text {
      if state.is_listed_like(other, name) { other == name }
    }
}

pub fn find_taken(state: State, names: [Text]) -> Taken {
  claim every name, existing in result { state.is_listed_like(existing, name) }
  claim every name in names {
    result.has(name) or every existing: Text { not state.is_listed_like(existing, name) }
  }

  var taken: Taken = Map()
  for name in names {
    if state.first_listed_lookalike(name) is some(existing) { taken[name] = existing }
  }

  taken
}

pub fn award_for(bid: Bid, id: Str, round: Round) -> Award {
  identity: Text? = if round.verified_only { bid.publisher } else { none }
  Award { round: id, account: bid.account, identity }
}

// From here on, an awarded name is an existing name to every other round.
pub fn save(edit state: State, id: Str, round: Round, decisions: [Decision]) {
  proved require every it in decisions {
    award_for(it.bid, id, round).publisher() == it.bid.publisher
  }

  claim every it in decisions {
    if it.verdict is :awarded {
      state.registry.row(it.bid.name) == some(:awarded(award_for(it.bid, id, round)))
        and (old state).registry.row(it.bid.name) is none
    }
  }

  claim every name: Text {
    state.registry.row(name) == (old state).registry.row(name)
      or any it in decisions { it.verdict is :awarded and it.bid.name == name }
  }

  claim every other: Text {
    every publisher: Text {
      state.award_count(other, publisher) - (old state).award_count(other, publisher)
        == if other == id { award_count(decisions, publisher) } else { 0 }
    }
  }

  for done, Decision { bid, verdict } in decisions {
    // The registry's counts keep step with the settlement's, which is what the quota is proved of.
    invariant every other: Text {
      every publisher: Text {
        state.award_count(other, publisher) - (old state).award_count(other, publisher)
          == if other == id { award_count(decisions[..done], publisher) } else { 0 }
      }
    }

    if verdict is :awarded {
      state.registry.insert(bid.name, :awarded(award_for(bid, id, round)))
    }
  }
}
