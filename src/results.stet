// The public result of a round: which names were contested together, and who got them. It doesn't
// say who lost.
import error
import json { Json }
import server/http { Anyone, Request }
import server/members
import server/verbs { Verbs }
import ./paging { Listed, Wanted, listed }
import ./state { State, database }

pub fn add_routes(edit router: http.Router<Text>) { router.read("GET /rounds/:id/results", list) }

pub data AwardView { name: Text, account: Text, account_name: Text?, identity: Text? }

pub AwardView is Json {
  account as "publisher"
  account_name as "publisher_name"
}

pub data TangleView is Json { names: List<Text>, awards: List<AwardView> }

fn list(_: Anyone, request: Request, id: Str, wanted: Wanted) -> Listed<TangleView> {
  people = database.members()
  database.read(request, state => page(state, people, id, wanted))
}

// secrecy.stet proves that this says nothing about the losers, so keep the route's logic here.
pub fn page(state: State, people: members.Members, id: Str, wanted: Wanted) -> Listed<TangleView> {
  if state.round(id).closed_at is none {
    fail error.conflict("the round isn't closed", "too_early")
  }

  listed(state.tangles.all().under(id).page(wanted.from, wanted.limit, (_, tangle) => {
    awards = tangle.list_winners().map(it => AwardView {
      name: it.name,
      account: it.account,
      account_name: people.get(it.account)?.name,
      identity: it.identity,
    })

    TangleView { names: tangle.names, awards }
  }))
}
