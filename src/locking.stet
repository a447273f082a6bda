// Locks each round once its deadline has passed, and every list or extension that met it is saved.
// The clock can be set back, but a lock is saved, and nothing that shows or grades evidence works
// without one.
import tasks
import server/http
import server/rules
import ./inbox { Inbox }
import ./state { State, database, is_locking, locks_verified }

// Staff get `too_early` until the lock is saved, which may be for at most 3 s on an idle server.
const pause = 250ms

// This isn't a job for `jobs.when_due`, whose step couldn't ask the inbox.
pub fn add_routes(edit router: http.Router<Text>) {
  router.background(() => while tasks.sleep(pause) is :woke { lock_due_rounds() })
}

fn lock_due_rounds() {
  caught_up = Inbox.caught_up_to()
  if due(database.state(), caught_up).is_empty() { return }
  database.change(rules.no_caller(), (state, tx) => {
    tx.allow_when_full()  // Staff can still grade and close then.
    lock_due(edit state, min(caught_up, tx.now))
  })
}

fn due(state: State, now: Moment) -> List<Text> {
  state.rounds.all_by(it => it.unlocked_deadline).through(now).keys()
}

fn lock_due(edit state: State, now: Moment) {
  claim every id: Text {
    state.rounds.row(id) == (old state).rounds.row(id)
      or ((old state).rounds.row(id) is some(round) and round.deadline <= now)
  }

  lock(edit state, due(state, now))
}

fn lock(edit state: State, ids: [Text]) {
  claim every id: Text {
    state.rounds.row(id) == (old state).rounds.row(id) or ids.has(id)
  }

  claim only_locks(old state, state)

  for id in ids {
    var round = state.rounds.get(id) else panic("a round that's due exists")
    if round.is_locked() { panic("a round is only locked once") }
    round.lock()
    state.rounds.put(id, round)
    if round.verified_only { copy_identities(edit state, id) }
  }
}

// Whether rounds have only been locked, and just the verified ones were given the identities.
spec fn only_locks(before: State, after: State) -> Bool {
  every id: Text {
    after.rounds.row(id) == before.rounds.row(id)
      or is_locking(before.rounds.row(id), after.rounds.row(id))
  }
    and every key: (Text, Text) {
      after.locked_identities.row(key)
        == if locks_verified(before, after, key.0) and before.identities.row(key.1) is not none {
          before.identities.row(key.1)
        } else {
          before.locked_identities.row(key)
        }
    }
}

// A verified round goes by the identities as they stand at its lock. Those of accounts with no
// claims are kept too, since any of them may be staff by the time that the round is graded.
fn copy_identities(edit state: State, id: Str) {
  claim every key: (Text, Text) {
    state.locked_identities.row(key)
      == if key.0 == id and state.identities.row(key.1) is not none {
        state.identities.row(key.1)
      } else {
        (old state).locked_identities.row(key)
      }
  }

  accounts = state.identities.all().keys()
  for done, account in accounts {
    invariant every key: (Text, Text) {
      state.locked_identities.row(key)
        == if key.0 == id and accounts[..done].has(key.1) {
          state.identities.row(key.1)
        } else {
          (old state).locked_identities.row(key)
        }
    }

    stored = state.identities.get(account) else panic("a key has a row")
    state.locked_identities.insert((id, account), stored)
  }
}

// Data from before there were locks may have grades in a round that has no lock. Call this before
// serving, since the clock may be behind that round's deadline.
pub fn lock_graded_rounds() {
  if graded(database.state()).is_empty() { return }
  database.change(rules.no_caller(), (state, tx) => {
    tx.allow_when_full()
    lock_graded(edit state)
  })
}

fn graded(state: State) -> List<Text> {
  state.rounds.all_by(it => it.unlocked_deadline).keys().filter(id => state.has_grades(id))
}

fn lock_graded(edit state: State) { lock(edit state, graded(state)) }
