// A service that gives out released package names in rounds of sealed claims. NOTES.md lists the
// rules that must always hold, and README.md says what checks each of them.

import cores
import settings
import system
import server/auth
import server/config
import server/http
import server/members
import server/private_rows
import server/saved_state
import ./access { Role }
import ./accounts
import ./claims
import ./closing
import ./grading
import ./identities
import ./inbox { Inbox }
import ./lobby { Lobby }
import ./locking
import ./registry
import ./results
import ./round
import ./rounds
import ./secrecy
import ./state { database }

// An account's rows are only opened for that account, for a moderator once the round is
// locked, or to check a change. An admin may also read its identity.
claim never uses private_rows.read_as except [
  access.read_own,
  access.read_as_admin,
  access.Unsealed.read,
  access.Unsealed.read_identity,
  state.State.rules,
]

// Only the settlement gets other people's claims whole, with their ranks.
claim never uses access.Unsealed.read except [
  access.Grader.read_evidence,
  access.Grader.set_review,
  closing.close,
]

// Nor are moderators told whose identity is which.
claim never uses access.Unsealed.read_identity except [access.admit_grader, closing.close]

// No round is locked while a list or an extension that met its deadline is waiting.
claim before locking.lock_due(_, now) {
  any inbox.Waiting.caught_up_to(_) returned moment { now <= moment }
}

claim never uses round.Round.lock except [locking.lock_due, locking.lock_graded, state.State.rules]

// A closed round tells its seed and its lots, and so would a closed copy of an open one.
claim never uses round.Round.close except [closing.close, state.State.rules]

fn add_routes(edit router: http.Router<Text>) {
  accounts.add_routes(edit router)
  identities.add_routes(edit router)
  registry.add_routes(edit router)
  rounds.add_routes(edit router)
  claims.add_routes(edit router)
  locking.add_routes(edit router)
  grading.add_routes(edit router)
  closing.add_routes(edit router)
  results.add_routes(edit router)
  router.health("/healthz", () => true)
}

fn sign_in(request: http.SignInRequest) -> auth.SignIn<Text> {
  members.identify_caller(request, database.members())
}

fn main() {
  system.private_file_modes()  // so that this machine's other users can't read what it saves
  host = settings.host("HOST") else "127.0.0.1"
  port = settings.port("PORT") else 8080
  http_config = http.Config {
    max_body: 65_536,
    staff_role: Role.admin.level,
    max_long_running: 100_000,  // It's lowered to what the memory and the open files allow.
    expected_memory_per_long_call: lobby.slot_bytes,
  }

  // Check the settings first, since opening the data may upgrade it, and that can't be undone.
  http_config.validate(host)

  // Closing saves an outcome for every claim, and a limit on that would leave a round stuck.
  with saved_state.Store =
      database.open(saved_state.Options { max_change_bytes: system.no_limit }) {
    members.add_admin_from_env("ADMIN_NAME", "ADMIN_PASSWORD", database, role: Role.admin.level)
    locking.lock_graded_rounds()
    with Inbox = inbox.Waiting(), Lobby = lobby.Seats() {
      cores.each(config.core_count(port), _ => {
        http.serve(
          host,
          port,
          http_config,
          sign_in,
          http.coded_errors,
          add_routes,
          store: database.upkeep(),
        )
      })
    }
  }
}
