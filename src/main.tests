// The tests that try every route. Those of one subject are in scenes/.
import server/access_test { Customer }
import server/request_search
import server/scenarios
import ./scenes/clients {
  appoint, change_registry, close_round, file_claims, grade_next, log_in, open_round, set_identity,
  sign_up, wait_for_grading,
}

with scenarios

// Runs a scene against the real server, on a simulated network, disk and clock.
pub fn with_server(scene: fn()) {
  scenarios.run(main, settings: ["ADMIN_NAME=root", "ADMIN_PASSWORD=root password"], scene)
}

// Takes an account through one whole round, and leaves it with a claim in another that's open.
fn set_up_account(name: Str) -> Customer {
  (admin, account, spare) = (log_in("root"), sign_up(name), log_in(name))
  _ = change_registry(admin, "remove", ["vue"])  // An earlier account may have won it.
  _ = set_identity(admin, name, "{name}.dev")
  past = open_round(admin, ["vue", "veu"])
  _ = file_claims(account, past, ["vue: {name} wrote it", "veu"])
  wait_for_grading()
  moderator = appoint(admin, "{name}mod")
  _ = grade_next(moderator, past, "weak")
  _ = close_round(admin, past)
  _ = file_claims(account, open_round(admin, ["react"], verified_only: true), [
    "react: {name} wrote it",
  ])
  Customer {
    people: [account],
    staff: [admin, moderator],
    staff_only: [
      "POST /rounds", "/rounds/:id/close", "/rounds/:id/evidence/*", "/registry/*", "/members/*",
      "/identities", "/rounds/:id/deadline",
    ],
    leavers: [(spare, spare.new_request("POST", "/logout", ""))],
  }
}

test "each route keeps publishers apart" {
  set_time_limit(5m)

  // Rounds, their results and the registry are public. Only the claims in a round are private.
  access_test.run(with_server, set_up_account, [
    :shared_input("/rounds/:id/claims", "id"),
    :shared("GET /rounds"),
    :shared("GET /rounds/:id"),
    :shared("GET /rounds/:id/names"),
    :shared("GET /rounds/:id/results"),
    :shared("GET /names/:name"),
  ])
}

test "no sequence of requests breaks a rule" (seed: request_search.Seed) {
  set_time_limit(5m)
  request_search.run(with_server, seed, set_up_account)
}
