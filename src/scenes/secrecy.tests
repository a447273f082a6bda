// Each scene here is played with a secret and without it, and outsiders have to be sent the same
// bytes.
import server/scenarios { anonymous, wait }
import server/two_worlds
import /src/main { with_server }
import ./clients {
  close_round, extend_round, file_claims, grade_all, grade_claim, grade_rest, id_of, log_in,
  open_round, set_identity, sign_up, today, wait_for_grading,
}

with scenarios

// Ann files one list or the other, and the outsiders mustn't be able to tell which, whether they
// look during grading or after closing. Bo has the best claim on react.
fn expect_hidden(outsider: Str, one_list: [Str], other_list: [Str]) {
  is_closed = each(false, true)
  two_worlds.run(
    with_server,
    worlds => {
      (admin, ann, bo) = (log_in("root"), sign_up("ann"), sign_up("bo"))
      round = open_round(admin, ["ember", "react", "vue"], quota: 2)
      _ = file_claims(bo, round, ["react: strong"])
      _ = worlds.secretly_either(
        owner: ann,
        outsiders: [log_in(outsider)],
        () => file_claims(ann, round, one_list),
        () => file_claims(ann, round, other_list),
      )

      // Times are public, so they mustn't follow the admin's work.
      end_of_grading = Clock.now() + 2h
      wait_for_grading()
      _ = admin.get("{round}/evidence?limit=1")
      _ = admin.get("{round}/evidence?limit=1&ungraded=true")
      _ = close_round(admin, round)  // The refusal counts the claims that are waiting.
      _ = extend_round(admin, round, today("23:00"))
      for guesser in [bo, admin] {
        _ = grade_claim(guesser, round, id_of("ann"), "react", "weak")
      }

      if is_closed { grade_all(admin, round) }
      for guesser in [bo, admin] { _ = grade_rest(guesser, round, id_of("ann"), "weak") }
      wait(end_of_grading - Clock.now())
      if is_closed { expect close_round(admin, round).status() == 200 }
    },
    // The scene tries this route itself, since its inputs have too many combinations to make up.
    except: ["PUT /rounds/:id/evidence/:account/:name"],
  )
}

test "before the deadline, not even an admin can tell that Ann has claimed anything" {
  set_time_limit(5m)
  two_worlds.run(with_server, worlds => {
    (admin, ann, bo) = (log_in("root"), sign_up("ann"), sign_up("bo"))
    round = open_round(admin, ["vue", "react"])
    _ = worlds.secretly(
      owner: ann,
      outsiders: [bo, admin, anonymous()],
      () => file_claims(ann, round, ["vue: I wrote it"]),
    )

    _ = file_claims(bo, round, ["vue: no, I did"])
    for outsider in [bo, admin] {
      _ = grade_claim(outsider, round, id_of("ann"), "vue", "weak")
      _ = grade_rest(outsider, round, id_of("ann"), "weak")
      _ = close_round(outsider, round)
      _ = extend_round(outsider, round, today("23:00"))
    }
  })
}

// An admin can do all that a moderator can.
test "staff can't tell how Ann ranked her claims" {
  set_time_limit(5m)
  expect_hidden("root", ["vue: weak", "ember: weak"], ["ember: weak", "vue: weak"])
}

test "staff can't tell that Ann has a losing claim with no evidence" {
  set_time_limit(5m)
  expect_hidden("root", ["react", "vue: weak"], ["vue: weak"])
}

// The winner can see all that the public can.
test "not even the winner can tell that Ann lost" {
  set_time_limit(5m)
  expect_hidden("bo", ["react: moderate"], [])
}

// Di signs up between Ann and Bo, so that her rows come between theirs in a page of evidence.
test "staff can't tell that an account with no identity has claimed anything" {
  set_time_limit(5m)
  is_closed = each(false, true)
  two_worlds.run(
    with_server,
    worlds => {
      (admin, ann, di, bo) = (log_in("root"), sign_up("ann"), sign_up("di"), sign_up("bo"))
      round = open_round(admin, ["react", "vue"], verified_only: true)
      for person in [ann, bo] {
        _ = set_identity(admin, person.name, "{person.name}.dev")
        _ = file_claims(person, round, ["react: weak"])
      }

      _ = worlds.secretly(owner: di, outsiders: [admin], () => file_claims(di, round, [
        "react: strong", "vue: strong",
      ]))

      end_of_grading = Clock.now() + 2h
      wait_for_grading()
      next = admin.get("{round}/evidence?limit=1").text_at("next")
      _ = admin.get("{round}/evidence?limit=1&ungraded=true&from={next}")
      _ = close_round(admin, round)  // The refusal counts the claims that are waiting.
      _ = extend_round(admin, round, today("23:00"))
      _ = grade_claim(admin, round, id_of("di"), "react", "weak")
      _ = grade_rest(admin, round, id_of("di"), "weak")
      if is_closed { grade_all(admin, round) }
      wait(end_of_grading - Clock.now())
      if is_closed { expect close_round(admin, round).status() == 200 }
    },
    except: ["PUT /rounds/:id/evidence/:account/:name"],
  )
}
