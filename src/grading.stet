// The routes by which moderators read evidence and grade it, once the deadline has passed.
import json { Json }
import server/http { Request, Response }
import server/verbs { Verbs }
import ./access { Moderator }
import ./bids { Grade }
import ./paging { Listed, Wanted, listed }
import ./state { Review, database }

pub fn add_routes(edit router: http.Router<Text>) {
  router.read("GET /rounds/:id/evidence", list)
  router.write("PUT /rounds/:id/evidence/:account", grade_ungraded)
  router.write("PUT /rounds/:id/evidence/:account/:name", grade)
}

data Filter is http.Query { ungraded: Bool = false }

data EvidenceView {
  account: Text,
  account_name: Text?,
  name: Text,
  evidence: Text,
  grade: Grade?,
  graded_by: Text?,
}

EvidenceView is Json {
  account as "publisher"
  account_name as "publisher_name"
}

fn list(
  moderator: Moderator,
  request: Request,
  id: Str,
  filter: Filter,
  wanted: Wanted,
) -> Listed<EvidenceView> {
  people = database.members()
  database.read(request, state => {
    grader = access.admit_grader(state, id, moderator.caller.id, moderator.caller.role)
    rows = if filter.ungraded {
      state.claims.all_with_key(it => it.ungraded, id)
    } else {
      state.claims.all_with_key(it => it.with_evidence, id)
    }

    listed(rows.page(wanted.from, wanted.limit, (key, _) => {
      (_, account, name) = key
      submitted = try grader.read_evidence(state, account, name)
      EvidenceView {
        account,
        account_name: people.get(account)?.name,
        name,
        evidence: submitted.evidence,
        grade: submitted.review?.grade,
        graded_by: submitted.review?.moderator,
      }
    }))
  })
}

data NewGrade is Json { grade: Grade }

// Any grader may correct a grade until the round is closed.
fn grade(
  moderator: Moderator,
  request: Request,
  id: Str,
  account: Str,
  name: Str,
  new: NewGrade,
) -> Response {
  database.write(request, moderator.caller, (state, tx) => {
    grader = access.admit_grader(state, id, tx.user_id, tx.role)
    state.round(id).require_not_closed()
    review = Review { grade: new.grade, moderator: tx.user_id }
    grader.set_review(edit state, account, name, review)
    http.empty(204)
  })
}

data Graded is Json { changed: Int }

fn grade_ungraded(
  moderator: Moderator,
  request: Request,
  id: Str,
  account: Str,
  new: NewGrade,
) -> Response {
  database.write(request, moderator.caller, (state, tx) => {
    grader = access.admit_grader(state, id, tx.user_id, tx.role)
    state.round(id).require_not_closed()
    review = Review { grade: new.grade, moderator: tx.user_id }
    http.json_of(200, Graded { changed: grader.review_ungraded(edit state, account, review) })
  })
}
