// Reads a locked round's claims, and turns those that take part into bids for the settlement.
import ./access { Unsealed }
import ./bids { Bid }
import ./outcomes { UnverifiedClaim, is_bid_for }
import ./round { Round }
import ./state { Claim, State }

// Each of a round's claims is in one list or the other.
pub data Gathered { bids: List<Bid>, unverified: List<UnverifiedClaim> }

pub fn gather(state: State, id: Str, round: Round, unsealed: Unsealed) -> Gathered {
  require unsealed.round == id
  proved require state.rounds.row(id)?.verified_only == some(round.verified_only)
  claim every bid in result.bids { is_bid_for(bid, state, id, round) }
  claim every account: Text {
    every name: Text {
      if state.claims.row((id, account, name)) is not none {
        is_gathered(result.bids, result.unverified, state, id, account, name)
      }
    }
  }

  keys = state.claims.all().under(id).keys()
  var bids = List<Bid>(), unverified = List<UnverifiedClaim>()
  bids.reserve(keys.size)
  for done, (_, account, name) in keys {
    invariant every bid in bids { is_bid_for(bid, state, id, round) }
    invariant every key in keys[..done] { is_gathered(bids, unverified, state, id, key.1, key.2) }

    filed = unsealed.read(state, account, name) else panic("a claim belongs to its account")
    if not round.verified_only or state.takes_part(id, account) {
      bids.push(bid_for(state, round, unsealed, account, name, filed))
    } else {
      unverified.push(UnverifiedClaim { account, rank: filed.rank })
    }
  }

  Gathered { bids, unverified }
}

spec fn is_gathered(
  bids: [Bid],
  unverified: [UnverifiedClaim],
  state: State,
  id: Str,
  account: Str,
  name: Str,
) -> Bool {
  if state.takes_part(id, account) {
    any bid in bids { bid.account == account and bid.name == name }
  } else {
    state.filed(id, account, name) is some(filed)
      and unverified.has(UnverifiedClaim { account, rank: filed.rank })
  }
}

fn bid_for(
  state: State,
  round: Round,
  unsealed: Unsealed,
  account: Str,
  name: Str,
  filed: Claim,
) -> Bid {
  grade = filed.grade() else panic("every claim has been graded")
  (publisher, account_name): (Text, Text) = if round.verified_only {
    verified =
      unsealed.read_identity(state, account) else panic("an account that takes part has one")
    (verified.identity, verified.account_name)
  } else {
    (account, "")
  }

  lot = round.lot(publisher)
  Bid { tier: grade.tier, lot, publisher, rank: filed.rank, account_name, account, name }
}
