// Saves a round's public result. It's a record of its own, since an award may leave the registry.
import ./awards { award_for }
import ./links
import ./round { Round }
import ./settlement { Decision }
import ./state { State, Tangle, Winner }

pub fn save(edit state: State, id: Str, round: Round, claimed: [Text], decisions: [Decision]) {
  claim every key: (Text, Text) {
    identical(state.tangles.row(key), (old state).tangles.row(key))
      or (key.0 == id
        and state.tangles.row(key) is some(tangle)
        and every (name, account) in tangle.winners {
          any it in decisions {
            it.verdict is :awarded and it.bid.name == name and it.bid.account == account
          }
        })
  }

  won = decisions.filter(decision => decision.verdict is :awarded)
  award_of = Map.of(won, it => (it.bid.name, award_for(it.bid, id, round)))
  for names in links.tangles(claimed) {
    winners = names.filter_map(name => {
      award = try award_of.get(name)
      Winner { name, account: award.account, identity: award.identity }
    })

    state.tangles.insert((id, names[0]), Tangle(names, winners))
  }
}
