// The routes that open a round, extend it and show its terms.
import error
import json { Json }
import server/http { Anyone, Created, Reply, Request, Response }
import server/verbs { Verbs }
import ./access { Admin }
import ./inbox { Inbox }
import ./lobby
import ./names { NameList }
import ./paging { Listed, Wanted, listed }
import ./registry
import ./round { Phase, Quota, Round, Title, longest_wait }
import ./state { Released, State, database }

pub fn add_routes(edit router: http.Router<Text>) {
  router.with(registry.bulk, group => group.write("POST /rounds", open))
  router.with(http.Options { time_limit: longest_wait }, group => {
    group.write("PUT /rounds/:id/deadline", extend)
  })

  router.read("GET /rounds", list)
  router.read("GET /rounds/:id", show)
  router.read("GET /rounds/:id/names", list_names)
}

pub data RoundView is Json {
  id: Text,
  title: Text,
  quota: Int,
  deadline: Moment,
  original_deadline: Moment?,
  verified_only: Bool,
  phase: Phase,
  seed_hash: Text,
  seed: Text?,
  closed_at: Moment?,
}

pub fn view(id: Str, round: Round, now: Moment) -> RoundView {
  RoundView {
    id,
    title: round.title,
    quota: round.quota,
    deadline: round.deadline,
    original_deadline: round.original_deadline,
    verified_only: round.verified_only,
    phase: round.phase(now),
    seed_hash: round.seed_hash(),
    seed: round.revealed_seed(),
    closed_at: round.closed_at,
  }
}

// Until a round is closed, all that's shown of its seed is the hash.
pub proof fn seed_is_hidden(id: Str, a: Round, b: Round, now: Moment) {
  require a.closed_at is none and b.closed_at is none
  require (a.title, a.quota, a.deadline) == (b.title, b.quota, b.deadline)
  require a.original_deadline == b.original_deadline
  require a.verified_only == b.verified_only and a.is_locked() == b.is_locked()
  claim if a.seed_hash() == b.seed_hash() { view(id, a, now) == view(id, b, now) }
}

data NewRound is Json {
  title: Title,
  quota: Quota,
  deadline: Moment,
  verified_only: Bool = false,
  names: NameList,
}

fn open(caller: Admin, request: Request, new: NewRound) -> Response {
  database.write(request, caller, (state, tx) => {
    access.require_admin(tx.role)
    deadline = in_whole_ms(new.deadline)
    if deadline <= tx.now { fail bad_deadline("must be in the future") }

    id = tx.new_id()
    for at, name in new.names {
      if state.registry.has(name) {
        fail error.with_field(
          error.conflict("is still in the registry", "name_exists"),
          "names[{at}]",
        )
      }

      state.released.put((id, name), Released {})
    }

    round = Round(new.title, new.quota, deadline, new.verified_only)
    state.rounds.insert(id, round)
    Created(view(id, round, tx.now)).respond()
  })
}

// A change's time is in whole milliseconds too.
fn in_whole_ms(deadline: Moment) -> Moment { Moment.from_ms(deadline.ms()) }

fn bad_deadline(why: error.Sentence) -> error.Error {
  error.with_field(error.bad_request(why), "deadline")
}

data Extension is Json { deadline: Moment }

// The body is read late, since a closed round answers `closed` whatever is in it.
fn extend(
  caller: Admin,
  request: Request,
  id: Str,
  extension: http.Later<Extension>,
  body: http.Body,
) -> Response {
  // In older data, evidence may have been read in a round that's past its deadline and has no lock.
  claim before move_deadline(state, round_id, _) {
    state.rounds.row(round_id) is some(round)
      and any Inbox.receive(_) returned it { it.arrived < round.deadline }
  }

  _seat = lobby.enter(:extension, body)

  // Like a list, this meets the deadline by when it arrived, and holds off the lock while it waits.
  receipt = inbox.wait_in_line(:extensions(id))
  database.write(request, caller, (state, tx) => {
    access.require_admin(tx.role)
    round = state.round(id)
    round.require_not_closed()
    deadline = in_whole_ms(extension.read().deadline)
    if deadline != round.deadline {
      if deadline <= tx.now { fail bad_deadline("must be in the future") }
      if deadline < round.deadline { fail bad_deadline("can't be earlier than the present one") }
      if round.phase(receipt.arrived) is not :claiming {
        fail error.conflict("the deadline has passed, so staff may have seen evidence", "too_late")
      }

      move_deadline(edit state, id, deadline)
    }

    http.json_of(200, view(id, state.round(id), tx.now))
  })
}

fn move_deadline(edit state: State, id: Str, deadline: Moment) {
  var round = state.round(id)
  round.extend(deadline)
  state.rounds.put(id, round)
}

fn list(_: Anyone, request: Request, wanted: Wanted) -> Listed<RoundView> {
  now = Clock.now()
  database.read(request, state => {
    rows = state.rounds.all().reversed()
    listed(rows.page(wanted.from, wanted.limit, (id, round) => view(id, round, now)))
  })
}

fn show(_: Anyone, id: Str) -> RoundView { view(id, database.state().round(id), Clock.now()) }

fn list_names(_: Anyone, request: Request, id: Str, wanted: Wanted) -> Listed<Text> {
  database.read(request, state => {
    _ = state.round(id)
    listed(state.released.all().under(id).page(wanted.from, wanted.limit, ((_, name), _) => name))
  })
}
