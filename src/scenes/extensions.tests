// Moving a round's deadline later.
import json
import tasks
import server/scenarios { Reply, TestClient, anonymous, kill, start, wait }
import /src/main { with_server }
import ./clients {
  appoint, close_round, extend_round, file_claims, log_in, open_round, refusal, set_identity,
  set_role, sign_up, today, told_to,
}

with scenarios

fn skip_to(clock: Str) {
  scenarios.move_clock(today(clock) - Clock.now())
  wait(3s)  // Any round that's due is locked by then.
}

// Opens a round at noon that takes claims until 13:00, and returns its path.
fn open_at_noon(admin: TestClient, verified_only: Bool = false) -> Text {
  skip_to("12:00")
  open_round(admin, ["react", "vue"], deadline: today("13:00"), verified_only: verified_only)
}

data Deadlines is json.Json { deadline: Moment, original_deadline: Moment? = none }

fn deadlines(terms: Reply) -> Deadlines { json.decode<Deadlines>(terms.body) }

fn extended_to(clock: Str) -> Deadlines {
  Deadlines { deadline: today(clock), original_deadline: today("13:00") }
}

test "an extended round shows anyone both deadlines, and is otherwise as it was" {
  with_server(() => {
    admin = log_in("root")
    round = open_at_noon(admin, verified_only: each(false, true))
    (before, names) = (anonymous().get(round), anonymous().get("{round}/names").body)
    expect not before.contains("original_deadline")
    expect not anonymous().get("/rounds").contains("original_deadline")

    skip_to("12:30")
    reply = extend_round(admin, round, today("15:00"))
    expect reply.status() == 200 and deadlines(reply) == extended_to("15:00")
    expect reply.text_at("phase") == "claiming" and not reply.contains(`"seed"`)
    for field in ["id", "title", "quota", "verified_only", "seed_hash"] {
      expect reply.json_at(field) == before.json_at(field)
    }

    expect anonymous().get(round).body == reply.body
    expect anonymous().get("/rounds").json_at("items.0") == reply.body
    expect anonymous().get("{round}/names").body == names
  })
}

test "a round goes by its new deadline, even after a restart, and keeps the lists that it had" {
  with_server(() => {
    (admin, ann, bo) = (log_in("root"), sign_up("ann"), sign_up("bo"))
    (mo, round) = (appoint(admin, "mo"), open_at_noon(admin))
    skip_to("12:10")
    _ = file_claims(ann, round, ["react"])
    skip_to("12:30")
    expect extend_round(admin, round, today("15:00")).status() == 200
    kill()
    start([])

    skip_to("14:00")
    expect file_claims(bo, round, ["vue"]).status() == 204
    expect refusal(mo.get("{round}/evidence")) == "409 too_early"
    expect refusal(close_round(admin, round)) == "409 too_early"

    skip_to("15:01")
    expect refusal(file_claims(bo, round, ["react"])) == "409 too_late"
    expect deadlines(close_round(admin, round)) == extended_to("15:00")
    for (person, name) in [(ann, "react"), (bo, "vue")] {
      expect told_to([person], round) == ["awarded"]
      expect person.get("{round}/claims").text_at("claims.0.name") == name
    }
  })
}

test "a round can be extended again, and its present deadline changes nothing" {
  with_server(() => {
    admin = log_in("root")
    round = open_at_noon(admin)
    before = anonymous().get(round).body
    skip_to("12:30")
    for same in [today("13:00"), today("13:00") + 900us] {
      reply = extend_round(admin, round, same)
      expect reply.status() == 200 and reply.body == before
    }

    for clock in ["15:00", "15:00", "17:00"] {
      reply = extend_round(admin, round, today(clock))
      expect reply.status() == 200 and deadlines(reply) == extended_to(clock)
    }

    expect extend_round(admin, round, today("15:00")).text_at("field") == "deadline"
    expect deadlines(anonymous().get(round)) == extended_to("17:00")
  })
}

test "an extension needs an admin, a round and a later time, or it changes nothing" {
  with_server(() => {
    (admin, ann) = (log_in("root"), sign_up("ann"))
    (mo, round) = (appoint(admin, "mo"), open_at_noon(admin))
    before = anonymous().get(round).body
    skip_to("12:30")
    for refused in [
      extend_round(admin, round, today("12:45")),
      extend_round(admin, round, today("12:15")),
      admin.put("{round}/deadline", `{"deadline":"tomorrow"}`),
      admin.put("{round}/deadline", `{}`),
    ] {
      expect refused.status() == 400 and refused.text_at("field") == "deadline"
    }

    statuses = [ann, mo, anonymous()].map(it => extend_round(it, round, today("15:00")).status())
    expect statuses == [403, 403, 401]
    expect extend_round(admin, "/rounds/nope", today("15:00")).status() == 404
    expect anonymous().get(round).body == before
  })
}

test "an extended round goes by the identities at its new deadline" {
  with_server(() => {
    (admin, ann) = (log_in("root"), sign_up("ann"))
    round = open_at_noon(admin, verified_only: true)
    skip_to("12:10")
    _ = file_claims(ann, round, ["react"])
    skip_to("12:30")
    _ = extend_round(admin, round, today("15:00"))
    skip_to("14:00")
    _ = set_identity(admin, "ann", "acme.com")
    skip_to("15:01")
    expect close_round(admin, round).status() == 200
    expect told_to([ann], round) == ["awarded"]
    expect anonymous().get("{round}/results").text_at("items.0.awards.0.identity") == "acme.com"
  })
}

test "a closed round can't be extended, whatever time is given" {
  with_server(() => {
    (admin, ann) = (log_in("root"), sign_up("ann"))
    round = open_at_noon(admin)
    _ = file_claims(ann, round, ["react"])
    skip_to("13:01")
    (terms, results) = (close_round(admin, round).body, anonymous().get("{round}/results").body)
    skip_to("13:30")
    for clock in ["15:00", "13:15", "13:00", "12:00"] {
      expect refusal(extend_round(admin, round, today(clock))) == "409 closed"
    }

    expect refusal(admin.put("{round}/deadline", `{"deadline":"tomorrow"}`)) == "409 closed"
    expect anonymous().get(round).body == terms
    expect anonymous().get("{round}/results").body == results
  })
}

test "a round whose evidence may have been read isn't reopened, even if the clock is set back" {
  with_server(() => {
    (admin, ann) = (log_in("root"), sign_up("ann"))
    (mo, round) = (appoint(admin, "mo"), open_at_noon(admin))
    _ = file_claims(ann, round, ["react: I wrote it"])
    skip_to("13:30")
    expect mo.get("{round}/evidence").int_at("items.size") == 1
    terms = anonymous().get(round).body
    expect extend_round(admin, round, today("13:15")).text_at("field") == "deadline"
    for now in ["13:31", "12:30"] {
      skip_to(now)
      expect refusal(extend_round(admin, round, today("15:00"))) == "409 too_late"
      expect extend_round(admin, round, today("13:00")).body == terms
      expect refusal(file_claims(mo, round, ["react: no, I did"])) == "409 too_late"
    }
  })
}

test "when admins extend a round at once, the latest time stands, and a new list is kept" {
  with_server(() => {
    (admins, ann) = ([log_in("root"), sign_up("al")], sign_up("ann"))
    _ = set_role(admins[0], "al", "admin")
    round = open_at_noon(admins[0])
    _ = file_claims(ann, round, ["react"])
    replies = simulate(only: [], () => tasks.map_index(3, i => {
      if i == 2 { return file_claims(ann, round, ["vue", "react"]) }
      extend_round(admins[i], round, today(["17:00", "15:00"][i]))
    }))

    expect deadlines(replies[0]) == extended_to("17:00") and replies[2].status() == 204
    if replies[1].status() == 200 {
      expect deadlines(replies[1]) == extended_to("15:00")
    } else {
      expect replies[1].status() == 400 and replies[1].text_at("field") == "deadline"
    }

    expect deadlines(anonymous().get(round)) == extended_to("17:00")
    expect ann.get("{round}/claims").int_at("claims.size") == 2
  })
}

test "whatever fails around the deadline, a round is extended or shows its evidence, never both" {
  with_server(() => {
    (admin, ann) = (log_in("root"), sign_up("ann"))
    round = open_at_noon(admin)
    _ = file_claims(ann, round, ["vue: mine"])
    skip_to("12:59")
    wait(today("13:00") - Clock.now() - 10ms)
    replies = simulate(() => tasks.map_index(3, i => {
      wait(200ms * i)
      if i == 0 {
        extend_round(admin, round, today("15:00"))
      } else {
        admin.get("{round}/evidence")
      }
    }))

    scenarios.power_loss()
    start([])
    skip_to("14:00")
    expect ann.get("{round}/claims").int_at("claims.size") == 1
    saved = deadlines(anonymous().get(round))
    if saved == extended_to("15:00") {
      expect not replies[1..].any(reply => reply.end is :status(200))
      expect file_claims(ann, round, []).status() == 204
    } else {
      expect saved == Deadlines { deadline: today("13:00") } and replies[0].end is not :status(200)
      expect refusal(file_claims(ann, round, [])) == "409 too_late"
    }
  })
}

test "an extension that comes at the deadline is too late, though the round isn't locked yet" {
  with_server(() => {
    admin = log_in("root")
    round = open_at_noon(admin)
    scenarios.move_clock(today("13:00") - Clock.now() + 1ms)  // It rounds down to a millisecond.
    expect refusal(extend_round(admin, round, today("15:00"))) == "409 too_late"
  })
}

test "an extension that's begun before the deadline and finished after it is too late" {
  with_server(() => {
    admin = log_in("root")
    round = open_at_noon(admin)
    scenarios.move_clock(today("13:00") - Clock.now() - 5s)
    expect refusal(extend_round(admin.with_slow_body(10s), round, today("15:00"))) == "409 too_late"
  })
}

test "an admin who has a claim may extend the round, and the claim stands" {
  with_server(() => {
    (admin, al) = (log_in("root"), sign_up("al"))
    _ = set_role(admin, "al", "admin")
    _ = set_identity(admin, "al", "al.dev")
    round = open_at_noon(admin)
    expect file_claims(al, round, ["vue"]).status() == 204
    expect extend_round(al, round, today("15:00")).status() == 200
    expect al.get("{round}/claims").text_at("claims.0.name") == "vue"
  })
}
