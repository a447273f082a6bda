// Closes a round: settles its claims, and saves the awards and what each account is told.
import error
import server/http { Request, Response }
import server/verbs { Verbs }
import ./access { Admin, Unsealed }
import ./bids { Bid }
import ./gathering { Gathered }
import ./links
import ./outcomes { is_bid_for }
import ./round { Round }
import ./rounds
import ./settlement { Decision, Taken, award_count }
import ./state { Award, State, Tangle, database }

pub fn add_routes(edit router: http.Router<Text>) {
  // A whole round is settled in one change, so it's never half closed, and no name can enter the
  // registry between being checked and being awarded. Other writes wait for it.
  router.with(http.Options { cpu: 60s, time_limit: 5m, memory: 8 << 30 }, group => {
    group.write("POST /rounds/:id/close", close)
  })
}

fn close(caller: Admin, request: Request, id: Str) -> Response {
  database.write(request, caller, (state, tx) => {
    access.require_admin(tx.role)
    unsealed = access.unseal(state, id, tx.role)
    var round = state.round(id)
    round.require_not_closed()

    // If an ungraded claim counted as unproven, whichever the moderators reached first would win.
    ungraded = state.claims.all_with_key(it => it.ungraded, id).keys()
    waiting = ungraded.count(((_, account, _)) => state.takes_part(id, account))
    if waiting > 0 {
      fail error.conflict("claims still to be graded: {waiting}", "ungraded")
    }

    round.close(tx.now)
    settle_round(edit state, id, round, unsealed)
    state.rounds.put(id, round)
    http.json_of(200, rounds.view(id, round, tx.now))
  })
}

fn settle_round(edit state: State, id: Str, round: Round, unsealed: Unsealed) {
  require unsealed.round == id and round.closed_at is not none
  proved require state.rounds.row(id)?.verified_only == some(round.verified_only)

  // Every claim has an outcome, and it's true.
  claim every account: Text {
    every name: Text {
      if (old state).claims.row((id, account, name)) is not none {
        outcomes.is_truthful(old state, state, id, round, account, name)
      }
    }
  }

  // Only sound awards enter the registry, and no more of them than the quota.
  claim every name: Text {
    state.registry.row(name) == (old state).registry.row(name)
      or is_sound_award(state, id, round, name)
  }

  claim every other: Text {
    every publisher: Text {
      state.award_count(other, publisher) - (old state).award_count(other, publisher)
        <= if other == id { round.quota } else { 0 }
    }
  }

  // The public result names an account only beside a name that it was awarded.
  claim every key: (Text, Text) {
    identical(state.tangles.row(key), (old state).tangles.row(key))
      or (key.0 == id
        and state.tangles.row(key) is some(tangle)
        and every (name, account) in tangle.winners { state.is_awarded(id, account, name) })
  }

  // Other rounds' outcomes are left alone.
  claim every key: (Text, Text) {
    key.0 == id or state.outcomes.row(key) == (old state).outcomes.row(key)
  }

  Gathered { bids, unverified } = gathering.gather(state, id, round, unsealed)
  names = Set.of(bids.map(bid => bid.name)).keys().sorted()
  taken = find_taken(state, names)
  decisions = settlement.settle(bids, round.quota, taken)
  prove every it in decisions { bids.has(it.bid) and names.has(it.bid.name) }
  proof settlement.awards_differ(decisions, taken)
  save_awards(edit state, id, round, decisions)
  outcomes.save(edit state, id, decisions, unverified)
  save_tangles(edit state, id, round, names, decisions)

  prove every it in decisions { is_bid_for(it.bid, old state, id, round) }
  prove every at in 0..decisions.size {
    every earlier in 0..at { decisions[earlier].bid <= decisions[at].bid }
  }

  prove every it in decisions {
    outcomes.is_truthful(old state, state, id, round, it.bid.account, it.bid.name)
  } by {
    cases it.verdict
  }

  prove every bid in bids {
    any it in decisions { it.bid == bid }
  }
}

// Whether this round gave the name to one of its claimants, and no other name is like it.
spec fn is_sound_award(state: State, id: Str, round: Round, name: Str) -> Bool {
  state.registry.row(name) is some(:awarded(award))
    and award.round == id
    and state.claims.row((id, award.account, name)) is not none
    and state.takes_part(id, award.account)
    and if round.verified_only {
      award.identity is some(identity)
        and state.verified_in(id, award.account)?.identity == some(identity)
    } else {
      award.identity is none
    }
    and every other: Text {
      if state.is_listed_like(other, name) { other == name }
    }
}

fn find_taken(state: State, names: [Text]) -> Taken {
  claim every name, existing in result { state.is_listed_like(existing, name) }
  claim every name in names {
    result.has(name) or every existing: Text { not state.is_listed_like(existing, name) }
  }

  var taken: Taken = Map()
  for name in names {
    if state.first_listed_lookalike(name) is some(existing) { taken[name] = existing }
  }

  taken
}

fn award_for(bid: Bid, id: Str, round: Round) -> Award {
  identity: Text? = if round.verified_only { bid.publisher } else { none }
  Award { round: id, account: bid.account, identity }
}

// From here on, an awarded name is an existing name to every other round.
fn save_awards(edit state: State, id: Str, round: Round, decisions: [Decision]) {
  proved require every it in decisions {
    award_for(it.bid, id, round).publisher() == it.bid.publisher
  }

  claim every it in decisions {
    if it.verdict is :awarded {
      state.registry.row(it.bid.name) == some(:awarded(award_for(it.bid, id, round)))
        and (old state).registry.row(it.bid.name) is none
    }
  }

  claim every name: Text {
    state.registry.row(name) == (old state).registry.row(name)
      or any it in decisions { it.verdict is :awarded and it.bid.name == name }
  }

  claim every other: Text {
    every publisher: Text {
      state.award_count(other, publisher) - (old state).award_count(other, publisher)
        == if other == id { award_count(decisions, publisher) } else { 0 }
    }
  }

  for done, Decision { bid, verdict } in decisions {
    // The registry's counts keep step with the settlement's, which is what the quota is proved of.
    invariant every other: Text {
      every publisher: Text {
        state.award_count(other, publisher) - (old state).award_count(other, publisher)
          == if other == id { award_count(decisions[..done], publisher) } else { 0 }
      }
    }

    if verdict is :awarded {
      state.registry.insert(bid.name, :awarded(award_for(bid, id, round)))
    }
  }
}

fn save_tangles(edit state: State, id: Str, round: Round, claimed: [Text], decisions: [Decision]) {
  claim every key: (Text, Text) {
    identical(state.tangles.row(key), (old state).tangles.row(key))
      or (key.0 == id
        and state.tangles.row(key) is some(tangle)
        and every (name, account) in tangle.winners {
          any it in decisions {
            it.verdict is :awarded and it.bid.name == name and it.bid.account == account
          }
        })
  }

  awards = decisions.filter(decision => decision.verdict is :awarded)
  award_of = Map.of(awards, it => (it.bid.name, award_for(it.bid, id, round)))
  for names in links.tangles(claimed) {
    winners: List<(Text, Text)> = names.filter_map(name => (name, try award_of.get(name)?.account))
    identities: List<(Text, Text)> =
      names.filter_map(name => (name, try award_of.get(name)?.identity))
    state.tangles.insert((id, names[0]), Tangle {
      names,
      winners,
      identity_of: Map.of_pairs(identities),
    })
  }
}
