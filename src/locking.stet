// Locks each round once its deadline has passed and every list that met it is saved. The clock can
// be set back, but a lock is saved, and nothing that shows or grades evidence works without one.
import tasks
import server/http
import server/rules
import ./inbox { Inbox }
import ./state { State, database }

// Staff get `too_early` until the lock is saved, which may be for at most 3 s on an idle server.
const pause = 250ms

// This isn't a job for `jobs.when_due`, whose step couldn't ask the inbox.
pub fn add_routes(edit router: http.Router<Text>) {
  router.background(() => while tasks.sleep(pause) is :woke { lock_due_rounds() })
}

fn lock_due_rounds() {
  caught_up = Inbox.caught_up_to()
  if due(database.state(), caught_up).is_empty() { return }
  database.change(rules.no_caller(), (state, tx) => {
    tx.allow_when_full()  // Staff can still grade and close then.
    lock_due(edit state, min(caught_up, tx.now))
  })
}

fn due(state: State, now: Moment) -> List<Text> {
  state.rounds.all_by(it => it.unlocked_deadline).through(now).keys()
}

fn lock_due(edit state: State, now: Moment) {
  claim every id: Text {
    state.rounds.row(id) == (old state).rounds.row(id)
      or ((old state).rounds.row(id) is some(round) and round.deadline <= now)
  }

  for id in due(state, now) { lock(edit state, id) }
}

// A verified round goes by the identities as they stand at this moment. Those of accounts with no
// claims are kept too, since any of them may be staff by the time that the round is graded.
fn lock(edit state: State, id: Str) {
  var round = state.rounds.get(id) else panic("a round that's due exists")
  round.lock()
  if round.verified_only {
    for (account, stored) in state.identities.all().to_list() {
      state.locked_identities.insert((id, account), stored)
    }
  }

  state.rounds.put(id, round)
}

// Data from before there were locks may have grades in a round that has no lock. Call this before
// serving, since the clock may be behind that round's deadline.
pub fn lock_graded_rounds() {
  if graded(database.state()).is_empty() { return }
  database.change(rules.no_caller(), (state, tx) => {
    tx.allow_when_full()
    lock_graded(edit state)
  })
}

fn graded(state: State) -> List<Text> {
  state.rounds.all_by(it => it.unlocked_deadline).keys().filter(id => state.has_grades(id))
}

fn lock_graded(edit state: State) {
  for id in graded(state) { lock(edit state, id) }
}
