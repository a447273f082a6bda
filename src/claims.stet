// The routes by which a publisher files their claims and learns how they ended.
import error
import json { Json }
import server/http { Request, Response, SignedIn }
import server/private_rows { Private }
import server/verbs { Verbs }
import ./access
import ./bids { Grade }
import ./names { Name }
import ./round { most_claims }
import ./state { Claim, Evidence, Outcome, database }

pub fn add_routes(edit router: http.Router<Text>) {
  router.read("GET /rounds/:id/claims", list)

  // This fits the most evidence that's allowed, even if JSON escapes all of it.
  router.with(http.Options { max_body: 640_000 }, group => {
    group.write("PUT /rounds/:id/claims", file)
  })
}

data Choice is Json { name: Name, evidence: Evidence? }
type Choices = List<Choice> where it.size <= most_claims, "may have at most 50 claims"
data Filing is Json { claims: Choices }

// Replaces all of the caller's claims in the round, so an empty list withdraws them. The reply
// never depends on what anyone else has claimed.
fn file(caller: SignedIn<Text>, request: Request, id: Str, filing: Filing) -> Response {
  database.write(request, caller, (state, tx) => {
    if state.round(id).phase(tx.now) is not :claiming {
      fail error.conflict("the deadline has passed", "too_late")
    }

    _ = state.claims.remove_range(:under((id, tx.user_id)))
    for rank, Choice { name, evidence } in filing.claims {
      if not state.released.has((id, name)) {
        fail about_name(rank, error.bad_request("isn't in this round", "not_released"))
      }

      if state.claims.has((id, tx.user_id, name)) {
        fail about_name(rank, error.bad_request("is listed twice", "repeated_name"))
      }

      state.claims.insert((id, tx.user_id, name), Private(tx.user_id, Claim { rank, evidence }))
    }

    http.empty(204)
  })
}

fn about_name(rank: Int, take refusal: error.Error) -> error.Error {
  error.with_field(refusal, "claims[{rank}].name")
}

data ClaimView is Json { name: Text, evidence: Text?, grade: Grade?, outcome: Outcome? }
data ClaimsView is Json { claims: List<ClaimView> }

fn list(caller: SignedIn<Text>, request: Request, id: Str) -> ClaimsView {
  database.read(request, state => {
    _ = state.round(id)
    rows = state.claims.all().under((id, caller.id)).to_list()
    var own = rows.map((((_, _, name), stored)) => (name, access.read_own(caller, stored)))
    own.sort_by(((_, filed)) => filed.rank)
    outcomes = state.outcomes.get((id, caller.id)).map(stored => access.read_own(caller, stored))
    claims = own.map(((name, filed)) => ClaimView {
      name,
      evidence: filed.evidence,
      grade: filed.grade(),
      outcome: outcomes.map(all => all.by_rank[filed.rank]),
    })

    ClaimsView { claims }
  })
}
