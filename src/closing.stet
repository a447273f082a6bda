// The route that closes a round, and the order of its steps: gather the claims, settle them, and
// save the awards, what each account is told, and the public tangles.
import error
import server/http { Request, Response }
import server/verbs { Verbs }
import ./access { Admin, Unsealed }
import ./awards
import ./gathering { Gathered }
import ./outcomes { is_bid_for }
import ./round { Round }
import ./rounds
import ./settlement
import ./state { State, database }
import ./tangles

pub fn add_routes(edit router: http.Router<Text>) {
  // A whole round is settled in one change, so it's never half closed, and no name can enter the
  // registry between being checked and being awarded. Other writes wait for it.
  router.with(http.Options { cpu: 60s, time_limit: 5m, memory: 8 << 30 }, group => {
    group.write("POST /rounds/:id/close", close)
  })
}

fn close(caller: Admin, request: Request, id: Str) -> Response {
  database.write(request, caller, (state, tx) => {
    access.require_admin(tx.role)
    unsealed = access.unseal(state, id, tx.role)
    var round = state.round(id)
    round.require_not_closed()

    // If an ungraded claim counted as unproven, whichever the moderators reached first would win.
    ungraded = state.claims.all_with_key(it => it.ungraded, id).keys()
    waiting = ungraded.count(((_, account, _)) => state.takes_part(id, account))
    if waiting > 0 {
      fail error.conflict("claims still to be graded: {waiting}", "ungraded")
    }

    round.close(tx.now)
    settle_round(edit state, id, round, unsealed)
    state.rounds.put(id, round)
    http.json_of(200, rounds.view(id, round, tx.now))
  })
}

fn settle_round(edit state: State, id: Str, round: Round, unsealed: Unsealed) {
  require unsealed.round == id and round.closed_at is not none
  proved require state.rounds.row(id)?.verified_only == some(round.verified_only)

  // Every claim has an outcome, and it's true.
  claim every account: Text {
    every name: Text {
      if (old state).claims.row((id, account, name)) is not none {
        outcomes.is_truthful(old state, state, id, round, account, name)
      }
    }
  }

  // Only sound awards enter the registry, and no more of them than the quota.
  claim every name: Text {
    state.registry.row(name) == (old state).registry.row(name)
      or awards.is_sound(state, id, round, name)
  }

  claim every other: Text {
    every publisher: Text {
      state.award_count(other, publisher) - (old state).award_count(other, publisher)
        <= if other == id { round.quota } else { 0 }
    }
  }

  // The public result names an account only beside a name that it was awarded.
  claim every key: (Text, Text) {
    identical(state.tangles.row(key), (old state).tangles.row(key))
      or (key.0 == id
        and state.tangles.row(key) is some(tangle)
        and every (name, account) in tangle.winners { state.is_awarded(id, account, name) })
  }

  // Other rounds' outcomes are left alone.
  claim every key: (Text, Text) {
    key.0 == id or state.outcomes.row(key) == (old state).outcomes.row(key)
  }

  Gathered { bids, unverified } = gathering.gather(state, id, round, unsealed)
  names = Set.of(bids.map(bid => bid.name)).keys().sorted()
  taken = awards.find_taken(state, names)
  decisions = settlement.settle(bids, round.quota, taken)
  prove every it in decisions { bids.has(it.bid) and names.has(it.bid.name) }
  proof settlement.awards_differ(decisions, taken)
  awards.save(edit state, id, round, decisions)
  outcomes.save(edit state, id, decisions, unverified)
  tangles.save(edit state, id, round, names, decisions)

  prove every it in decisions { is_bid_for(it.bid, old state, id, round) }
  prove every at in 0..decisions.size {
    every earlier in 0..at { decisions[earlier].bid <= decisions[at].bid }
  }

  prove every it in decisions {
    outcomes.is_truthful(old state, state, id, round, it.bid.account, it.bid.name)
  } by {
    cases it.verdict
  }

  prove every bid in bids {
    any it in decisions { it.bid == bid }
  }
}
