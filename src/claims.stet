// The routes by which an account files its claims and learns how they ended.
import error
import json { Json }
import server/http { Request, Response, SignedIn }
import server/private_rows { Private }
import server/rules
import server/verbs { Verbs }
import ./access
import ./bids { Grade }
import ./inbox { Inbox }
import ./lobby
import ./names { Name }
import ./room { Load }
import ./round { Round, longest_wait, most_claims }
import ./state { Claim, ClaimKey, Evidence, Outcome, State, database }

pub fn add_routes(edit router: http.Router<Text>) {
  router.read("GET /rounds/:id/claims", list)

  router.with(filing_options, group => group.write("PUT /rounds/:id/claims", file))
}

const filing_options = http.Options {
  max_body: 640_000,  // This fits the most evidence that's allowed, even if JSON escapes all of it.
  time_limit: longest_wait,
  slow: :finish,  // A list is saved even if its sender has hung up.
  cpu: 5s,        // A write may be given a step of the rewriting of a large journal.
}

data Choice is Json { name: Name, evidence: Evidence? }
type Choices = List<Choice> where it.size <= most_claims, "may have at most 50 claims"
data Filing is Json { claims: Choices }

// Replaces all of the caller's claims in the round, so an empty list withdraws them. The reply
// depends on how much others have claimed, but never on which names.
fn file(
  caller: SignedIn<Text>,
  request: Request,
  id: Str,
  filing: Filing,
  body: http.Body,
) -> Response {
  // The rules allow for a list's wait, so it's this that holds a list to the deadline itself.
  claim before replace_claims(state, round_id, _, _) {
    state.rounds.row(round_id) is some(round)
      and any Inbox.receive(_) returned it { it.arrived < round.deadline }
  }

  // No list is saved while an earlier one could still overwrite it.
  claim before replace_claims(_, _, _, _) { inbox.Receipt.wait_for_turn returned _ }

  standing = access.standing_of(database.state(), caller.id)
  _seat = lobby.enter(:list(standing), body)
  receipt = inbox.wait_in_line(:lists(id, caller.id))
  most = room.most_for(database.state(), standing)
  database.write(request, actor_of(caller, id, most), (state, tx) => {
    require_in_time(state.round(id), receipt.arrived, tx.now)
    before = room.load_of(state, id)
    replace_claims(edit state, id, tx.user_id, filing.claims)

    // This comes last, so that a list that's late or wrong is told so. A refusal saves nothing.
    room.require_fit(before, room.load_of(state, id), most)
    http.empty(204)
  })
}

// An idempotency key takes memory too, and could be sent with any number of lists that add nothing.
// So it's ignored while the account's share is overdrawn.
fn actor_of(caller: SignedIn<Text>, id: Str, most: Load) -> rules.Actor<Text> {
  actor = rules.caller(caller)
  is_overdrawn = room.load_of(database.state(), id).bytes > most.bytes
  if is_overdrawn { actor.ignore_idempotency_key() } else { actor }
}

// A list is judged by when it arrived, though its turn to be saved may come much later.
fn require_in_time(round: Round, arrived: Moment, now: Moment) {
  if round.phase(arrived) is not :claiming or not round.is_saving_lists(now) {
    fail error.conflict("the deadline has passed", "too_late")
  }
}

fn replace_claims(edit state: State, id: Str, account: Str, choices: [Choice]) {
  // Each choice is stored with its place in the list as its rank, and no earlier claim is left.
  claim if succeeds {
    every rank, choice in choices {
      state.filed(id, account, choice.name) == some(Claim { rank, evidence: choice.evidence })
    }
  }

  claim if succeeds {
    every name: Text {
      state.claims.row((id, account, name)) is none or any choice in choices { choice.name == name }
    }
  }

  // Only released names are claimed, and nobody else's claims are touched.
  claim if succeeds {
    every choice in choices { state.released.row((id, choice.name)) is not none }
  }

  claim every key: ClaimKey {
    (key.0 == id and key.1 == account)
      or identical(state.claims.row(key), (old state).claims.row(key))
  }

  _ = state.claims.remove_range(:under((id, account)))
  for rank, Choice { name, evidence } in choices {
    if not state.released.has((id, name)) {
      fail about_name(rank, error.bad_request("isn't in this round", "not_released"))
    }

    if state.claims.has((id, account, name)) {
      fail about_name(rank, error.bad_request("is listed twice", "repeated_name"))
    }

    state.claims.insert((id, account, name), Private(account, Claim { rank, evidence }))
  }
}

fn about_name(rank: Int, take refusal: error.Error) -> error.Error {
  error.with_field(refusal, "claims[{rank}].name")
}

data ClaimView is Json { name: Text, evidence: Text?, grade: Grade?, outcome: Outcome? }
data ClaimsView is Json { claims: List<ClaimView>, identity: Text? }

fn list(caller: SignedIn<Text>, request: Request, id: Str) -> ClaimsView {
  database.read(request, state => {
    identity = own_identity(state, caller, id, state.round(id))
    ClaimsView { claims: own_claims(state, caller, id), identity }
  })
}

fn own_identity(state: State, caller: SignedIn<Text>, id: Str, round: Round) -> Text? {
  if not round.verified_only { return none }
  stored = try if round.is_locked() {
    state.locked_identities.get((id, caller.id))
  } else {
    state.identities.get(caller.id)
  }

  access.read_own(caller, stored).identity
}

fn own_claims(state: State, caller: SignedIn<Text>, id: Str) -> List<ClaimView> {
  // Each is one of the caller's claims, beside its own grade and outcome, and none is left out.
  claim every view in result {
    state.filed(id, caller.id, view.name) is some(filed)
      and view.evidence == filed.evidence
      and view.grade == filed.grade()
      and view.outcome == state.told(id, caller.id, filed.rank)
  }

  claim every name: Text {
    state.filed(id, caller.id, name) is none or any view in result { view.name == name }
  }

  rows = state.claims.all().under((id, caller.id)).to_list()
  var own = rows.map((((_, _, name), stored)) => (name, access.read_own(caller, stored)))
  own.sort_by(((_, filed)) => filed.rank)
  outcomes = state.outcomes.get((id, caller.id)).map(stored => access.read_own(caller, stored))
  own.map(((name, filed)) => ClaimView {
    name,
    evidence: filed.evidence,
    grade: filed.grade(),
    outcome: outcomes.map(all => all.by_rank[filed.rank]),
  })
}
