// These tests run the real server on a simulated network, disk and clock.
import codec
import json
import random
import runtime
import sha256
import tasks
import time
import server/access_test { Customer }
import server/request_search
import server/scenarios { Reply, TestClient, anonymous, kill, start, wait }
import server/two_worlds
import ./bids { Bid, Grade }
import ./clients {
  admin_settings, change_registry, file_claims, grade_next, grade_all, close_round, told_to, id_of,
  set_role, log_in, open_round, sign_up, try_to_open, appoint, grade_claim, grade_rest, refusal,
  set_identity, remove_identity, identity_in, extend_round,
}
import ./plain { Model, chained, clash, is_preferred, merged, play }

with scenarios

fn with_server(scene: fn()) { scenarios.run(main, settings: admin_settings, scene) }

// Lets a new round's hour pass, and the three seconds in which staff may still be too early.
fn wait_for_grading() { wait(1h + 3s) }

test "an admin imports names, which survive a crash" {
  with_server(() => {
    admin = log_in("root")
    expect change_registry(admin, "add", ["react", "vue", "react"]).int_at("changed") == 2
    expect change_registry(admin, "add", ["svelte", "not a name"]).status() == 400
    expect change_registry(sign_up("ann"), "add", ["svelte"]).status() == 403
    expect change_registry(anonymous(), "add", ["svelte"]).status() == 401

    kill()
    start([])
    expect change_registry(admin, "add", ["react", "svelte"]).int_at("changed") == 1
  })
}

test "anyone can ask which existing names look like a name" {
  with_server(() => {
    _ = change_registry(log_in("root"), "add", ["react", "re-act", "raect", "preact"])
    expect anonymous().get("/names/react").body
      == `{"name":"react","exists":true,"lookalikes":["raect","re-act"]}`

    expect anonymous().get("/names/reatc").body
      == `{"name":"reatc","exists":false,"lookalikes":["re-act","react"]}`
  })
}

test "a round shows its terms and names to anyone, but not its seed" {
  with_server(() => {
    round = open_round(log_in("root"), ["vue", "react", "vue", "ember"], quota: 2)
    shown = anonymous().get(round)
    expect shown.int_at("quota") == 2 and shown.text_at("phase") == "claiming"
    expect shown.text_at("seed_hash").size == 64 and not shown.contains(`"seed"`)
    expect anonymous().get("/rounds").json_at("items.0") == shown.body

    page = anonymous().get("{round}/names?limit=2")
    expect page.json_at("items") == `["ember","react"]`
    expect anonymous().get("{round}/names?from={page.text_at("next")}").body
      == `{"items":["vue"],"next":null}`

    expect anonymous().get("/rounds/nope/names").status() == 404
    wait(1h)
    expect anonymous().get(round).text_at("phase") == "grading"
    expect not anonymous().get(round).contains(`"seed"`)
  })
}

test "a round needs an admin, sound terms, and names that have been freed" {
  with_server(() => {
    admin = log_in("root")
    expect try_to_open(sign_up("ann"), ["vue"]).status() == 403
    expect try_to_open(admin, []).status() == 400
    expect try_to_open(admin, ["vue"], quota: 0).text_at("field") == "quota"
    expect try_to_open(admin, ["vue"], deadline: Clock.now()).text_at("field") == "deadline"

    _ = change_registry(admin, "add", ["vue"])
    refused = try_to_open(admin, ["react", "vue"])
    expect refused.text_at("error") == "name_exists" and refused.text_at("field") == "names[1]"
    expect change_registry(admin, "remove", ["vue", "react"]).int_at("changed") == 1
    expect try_to_open(admin, ["react", "vue"]).status() == 201
  })
}

test "a publisher can replace or withdraw their claims until the deadline" {
  with_server(() => {
    round = open_round(log_in("root"), ["vue", "react", "ember"])
    ann = sign_up("ann")
    expect file_claims(ann, round, ["ember"]).status() == 204
    expect file_claims(ann, round, []).status() == 204
    expect ann.get("{round}/claims").body == `{"claims":[]}`

    wait(59m)
    expect file_claims(ann, round, ["vue: I wrote it", "react"]).status() == 204
    wait(1m)
    expect file_claims(ann, round, []).text_at("error") == "too_late"
    filed = ann.get("{round}/claims")
    expect filed.int_at("claims.size") == 2 and filed.text_at("claims.1.name") == "react"
    expect filed.json_at("claims.0") == `{"name":"vue","evidence":"I wrote it"}`
  })
}

test "a list that's begun before the deadline and finished after it is too late" {
  with_server(() => {
    (round, ann) = (open_round(log_in("root"), ["vue"]), sign_up("ann"))
    wait(1h - 5s)
    expect file_claims(ann.with_slow_body(10s), round, ["vue"]).text_at("error") == "too_late"
  })
}

test "once evidence has been read, no list changes, even after a restart with the clock set back" {
  with_server(() => {
    (admin, ann) = (log_in("root"), sign_up("ann"))
    (mo, round) = (appoint(admin, "mo"), open_round(admin, ["react"]))
    _ = file_claims(ann, round, ["react: I wrote it"])
    filed = ann.get("{round}/claims").body
    wait_for_grading()
    expect mo.get("{round}/evidence").int_at("items.size") == 1

    kill()
    scenarios.move_clock(-30m)
    start([])
    expect anonymous().get(round).text_at("phase") == "grading"
    expect refusal(file_claims(mo, round, ["react: no, I did"])) == "409 too_late"
    expect refusal(file_claims(ann, round, [])) == "409 too_late"
    expect ann.get("{round}/claims").body == filed

    // Staff needn't wait for the deadline to come round again.
    expect grade_next(mo, round, "weak").status() == 204
    closed = close_round(admin, round)
    expect closed.text_at("closed_at") == closed.text_at("deadline")
  })
}

test "whatever the clock does, no list changes once evidence has been shown or graded" (seed: u64) {
  set_time_limit(5m)
  with_server(() => {
    (admin, ann) = (log_in("root"), sign_up("ann"))
    round = open_round(admin, ["react"])
    _ = file_claims(ann, round, ["react: I wrote it"])
    var rng = random.new(seed), was_seen = false
    wait(1h - 1s)
    for _ in 0..30 {
      step = [300ms, 3s, 40s, 4m, 30m][rng.below(5)]
      match rng.below(7) {
        0 => wait(min(step, 3s))
        1 => scenarios.move_clock(step)
        2 => scenarios.move_clock(-step)
        3 => {
          if rng.below(2) == 0 { kill() } else { scenarios.power_loss() }
          start([])
        }
        4 => if admin.get("{round}/evidence").status() == 200 { was_seen = true }
        5 => if grade_claim(admin, round, id_of("ann"), "react", "weak").status() == 204 {
          was_seen = true
        }
        else => _ = file_claims(ann, round, ["react: I did write it"])
      }

      if was_seen {
        expect refusal(extend_round(admin, round, Clock.now() + 24h)) == "409 too_late"
        expect refusal(file_claims([admin, ann][rng.below(2)], round, [])) == "409 too_late"
        expect anonymous().get(round).text_at("phase") == "grading"
        expect anonymous().get("/rounds").text_at("items.0.phase") == "grading"
        expect admin.get("{round}/evidence").int_at("items.size") == 1
      }
    }
  })
}

test "a list that's refused leaves the earlier one in place" {
  with_server(() => {
    names = List.filled_by(51, i => "name{i}x")
    round = open_round(log_in("root"), names + ["vue"])
    ann = sign_up("ann")
    expect file_claims(ann, round, names[..50].map(name => name[..])).status() == 204
    expect file_claims(ann, round, names.map(name => name[..])).text_at("field") == "claims"
    expect file_claims(ann, round, ["vue", "Vue"]).text_at("error") == "not_released"
    expect file_claims(ann, round, ["vue", "vue"]).text_at("field") == "claims[1].name"
    expect file_claims(ann, round, ["vue:  "]).text_at("field") == "claims[0].evidence"
    expect file_claims(ann, "/rounds/nope", []).status() == 404
    expect ann.get("{round}/claims").int_at("claims.size") == 50
  })
}

test "with no room, a list is refused and the earlier one stands, but a withdrawal isn't" {
  with_server(() => {
    (admin, ann, bo) = (log_in("root"), sign_up("ann"), sign_up("bo"))
    round = open_round(admin, ["vue", "react"])
    for person in [ann, bo] { _ = file_claims(person, round, ["vue: weak"]) }
    runtime.simulate_memory_shortage(true)
    refused = file_claims(ann, round, ["react: weak", "vue"])
    expect refused.status() == 507
      and refused.body == `{"error":"memory","message":"there's no room to save it"}`
    expect refusal(file_claims(ann, round, ["react", "vue", "koa"])) == "400 not_released"
    for key in ["first", "with nothing left to withdraw"] {
      expect file_claims(bo.with_header("idempotency-key", key), round, []).status() == 204
    }

    wait_for_grading()
    grade_all(admin, round)
    expect close_round(admin, round).status() == 200
    expect told_to([ann], round) == ["awarded"] and told_to([bo], round).is_empty()
    expect anonymous().get("{round}/results").text_at("items.0.awards.0.name") == "vue"
  })
}

test "a list that's repeated with its idempotency key doesn't replace a later one" {
  with_server(() => {
    (round, ann) = (open_round(log_in("root"), ["vue", "react"]), sign_up("ann"))
    for name in ["vue", "react", "vue"] {
      expect file_claims(ann.with_header("idempotency-key", name), round, [name]).status() == 204
    }

    expect ann.get("{round}/claims").text_at("claims.0.name") == "react"
  })
}

test "before the deadline, not even an admin can tell that Ann has claimed anything" {
  set_time_limit(5m)
  two_worlds.run(with_server, worlds => {
    (admin, ann, bo) = (log_in("root"), sign_up("ann"), sign_up("bo"))
    round = open_round(admin, ["vue", "react"])
    _ = worlds.secretly(
      owner: ann,
      outsiders: [bo, admin, anonymous()],
      () => file_claims(ann, round, ["vue: I wrote it"]),
    )

    _ = file_claims(bo, round, ["vue: no, I did"])
    for outsider in [bo, admin] {
      _ = grade_claim(outsider, round, id_of("ann"), "vue", "weak")
      _ = grade_rest(outsider, round, id_of("ann"), "weak")
      _ = close_round(outsider, round)
      _ = extend_round(outsider, round, today("23:00"))
    }
  })
}

test "a moderator grades evidence after the deadline, and sees no other claims" {
  with_server(() => {
    (admin, ann, mo) = (log_in("root"), sign_up("ann"), sign_up("mo"))
    round = open_round(admin, ["vue", "react"])
    _ = file_claims(ann, round, ["react", "vue: I wrote it"])
    expect set_role(admin, "mo", "moderator").status() == 204
    expect mo.get("{round}/evidence").text_at("error") == "too_early"

    wait_for_grading()
    expect ann.get("{round}/evidence").status() == 403
    waiting = mo.get("{round}/evidence?ungraded=true")
    expect waiting.int_at("items.size") == 1 and waiting.text_at("items.0.evidence") == "I wrote it"
    expect waiting.text_at("items.0.publisher_name") == "ann"

    anns_id = waiting.text_at("items.0.publisher")
    expect grade_claim(mo, round, anns_id, "react", "strong").status() == 404
    expect grade_claim(mo, round, anns_id, "vue", "superb").status() == 400
    expect grade_claim(mo, round, anns_id, "vue", "weak").status() == 204
    expect grade_claim(admin, round, anns_id, "vue", "strong").status() == 204
    expect mo.get("{round}/evidence?ungraded=true").int_at("items.size") == 0
    expect mo.get("{round}/evidence").text_at("items.0.grade") == "strong"
  })
}

test "a moderator grades all of a publisher's ungraded evidence at once" {
  with_server(() => {
    (admin, ann, bo, cy) = (log_in("root"), sign_up("ann"), sign_up("bo"), sign_up("cy"))
    (mo, anns_id) = (appoint(admin, "mo"), id_of("ann"))
    names: List<Text> = ["react", "vue", "koa", "express"]
    (round, other) = (open_round(admin, names), open_round(admin, names))
    _ = file_claims(ann, round, ["react: mine", "vue: mine", "koa: mine", "express"])
    _ = file_claims(ann, other, ["vue: mine"])
    _ = file_claims(bo, round, ["vue"])
    expect refusal(grade_rest(mo, round, anns_id, "unproven")) == "409 too_early"

    wait_for_grading()
    expect grade_rest(cy, round, anns_id, "unproven").status() == 403
    expect grade_rest(mo, round, anns_id, "superb").status() == 400
    expect grade_rest(mo, "/rounds/nope", anns_id, "unproven").status() == 404
    expect grade_claim(mo, round, id_of("ann"), "react", "strong").status() == 204
    graded = grade_rest(mo, round, anns_id, "unproven")
    expect graded.status() == 200 and graded.body == `{"changed":2}`
    for id in [anns_id, id_of("bo"), id_of("cy"), "nobody"] {
      expect grade_rest(mo, round, id, "weak").body == `{"changed":0}`
    }

    filed = ann.get("{round}/claims")
    expect List.filled_by(4, at => filed.text_at("claims.{at}.grade"))
      == ["strong", "unproven", "unproven", "unproven"]
    expect mo.get("{round}/evidence").text_at("items.0.graded_by") == id_of("mo")
    expect mo.get("{other}/evidence?ungraded=true").int_at("items.size") == 1

    expect close_round(admin, round).status() == 200
    for id in [anns_id, "nobody"] {
      expect refusal(grade_rest(mo, round, id, "unproven")) == "409 closed"
    }
  })
}

test "when moderators grade a publisher at the same time, each claim is counted once" {
  with_server(() => {
    (admin, ann) = (log_in("root"), sign_up("ann"))
    (staff, anns_id) = (["mo", "max"].map(name => appoint(admin, name)), id_of("ann"))
    round = open_round(admin, ["react", "vue", "koa"])
    _ = file_claims(ann, round, ["react: mine", "vue: mine", "koa: mine"])
    wait_for_grading()
    grades = ["weak", "strong"]
    counts = simulate(only: [], () => tasks.map_index(2, i => {
      grade_rest(staff[i], round, anns_id, grades[i]).int_at("changed")
    }))

    expect counts.sorted() == [0, 3]
    filed = ann.get("{round}/claims")
    for at in 0..3 {
      expect filed.text_at("claims.{at}.grade") == grades[if counts[0] == 3 { 0 } else { 1 }]
    }
  })
}

// Ann files one list or the other, and the outsiders mustn't be able to tell which, whether they
// look during grading or after closing. Bo has the best claim on react.
fn expect_hidden(outsider: Str, one_list: [Str], other_list: [Str]) {
  is_closed = each(false, true)
  two_worlds.run(
    with_server,
    worlds => {
      (admin, ann, bo) = (log_in("root"), sign_up("ann"), sign_up("bo"))
      round = open_round(admin, ["ember", "react", "vue"], quota: 2)
      _ = file_claims(bo, round, ["react: strong"])
      _ = worlds.secretly_either(
        owner: ann,
        outsiders: [log_in(outsider)],
        () => file_claims(ann, round, one_list),
        () => file_claims(ann, round, other_list),
      )

      // Times are public, so they mustn't follow the admin's work.
      end_of_grading = Clock.now() + 2h
      wait_for_grading()
      _ = admin.get("{round}/evidence?limit=1")
      _ = admin.get("{round}/evidence?limit=1&ungraded=true")
      _ = close_round(admin, round)  // The refusal counts the claims that are waiting.
      _ = extend_round(admin, round, today("23:00"))
      for guesser in [bo, admin] {
        _ = grade_claim(guesser, round, id_of("ann"), "react", "weak")
      }

      if is_closed { grade_all(admin, round) }
      for guesser in [bo, admin] { _ = grade_rest(guesser, round, id_of("ann"), "weak") }
      wait(end_of_grading - Clock.now())
      if is_closed { expect close_round(admin, round).status() == 200 }
    },
    // The scene tries this route itself, since its inputs have too many combinations to make up.
    except: ["PUT /rounds/:id/evidence/:publisher/:name"],
  )
}

// An admin can do all that a moderator can.
test "staff can't tell how Ann ranked her claims" {
  set_time_limit(5m)
  expect_hidden("root", ["vue: weak", "ember: weak"], ["ember: weak", "vue: weak"])
}

test "staff can't tell that Ann has a losing claim with no evidence" {
  set_time_limit(5m)
  expect_hidden("root", ["react", "vue: weak"], ["vue: weak"])
}

// The winner can see all that the public can.
test "not even the winner can tell that Ann lost" {
  set_time_limit(5m)
  expect_hidden("bo", ["react: moderate"], [])
}

test "only an admin appoints a moderator, who can't grade their own claim" {
  with_server(() => {
    (admin, mo) = (log_in("root"), sign_up("mo"))
    round = open_round(admin, ["vue"])
    _ = file_claims(mo, round, ["vue: I wrote it"])
    _ = set_role(admin, "mo", "moderator")
    expect set_role(mo, "mo", "admin").status() == 403
    expect set_role(admin, "nobody", "moderator").status() == 404

    wait_for_grading()
    expect refusal(grade_claim(mo, round, id_of("mo"), "vue", "strong")) == "403 has_claims"
    _ = set_role(admin, "mo", "publisher")
    expect refusal(mo.get("{round}/evidence")) == "403 forbidden"
  })
}

test "a moderator with a claim can't read or grade the evidence, and so can't take a rival's name" {
  with_server(() => {
    (admin, ann) = (log_in("root"), sign_up("ann"))
    (mo, round) = (appoint(admin, "mo"), open_round(admin, ["react"]))
    for person in [ann, mo] { _ = file_claims(person, round, ["react: I wrote it"]) }
    expect refusal(mo.get("{round}/evidence")) == "409 too_early"
    wait_for_grading()
    expect grade_claim(admin, round, id_of("ann"), "react", "strong").status() == 204
    expect grade_claim(admin, round, id_of("mo"), "react", "weak").status() == 204

    expect refusal(grade_claim(mo, round, id_of("ann"), "react", "unproven")) == "403 has_claims"
    expect refusal(grade_claim(mo, round, id_of("mo"), "react", "strong")) == "403 has_claims"
    expect refusal(grade_rest(mo, round, id_of("ann"), "unproven")) == "403 has_claims"
    expect refusal(mo.get("{round}/evidence")) == "403 has_claims"

    _ = close_round(admin, round)
    expect told_to([ann, mo], round) == ["awarded", "ann's react, by evidence"]
    expect refusal(mo.get("{round}/evidence")) == "403 has_claims"
  })
}

test "any claim keeps staff from grading that round, unless it's withdrawn, but not from closing" {
  with_server(() => {
    (admin, ann) = (log_in("root"), sign_up("ann"))
    mo = appoint(admin, "mo")
    (round, other) = (open_round(admin, ["react", "vue"]), open_round(admin, ["koa"]))
    _ = file_claims(admin, round, ["vue"])
    _ = file_claims(ann, round, ["react: I wrote it"])
    _ = file_claims(ann, other, ["koa: I wrote it"])
    _ = file_claims(mo, round, ["vue"])
    _ = file_claims(mo, round, [])
    wait_for_grading()
    expect refusal(grade_claim(admin, round, id_of("ann"), "react", "weak")) == "403 has_claims"
    expect grade_claim(mo, round, id_of("ann"), "react", "weak").status() == 204
    expect grade_next(admin, other, "weak").status() == 204

    expect close_round(admin, round).status() == 200
    expect told_to([admin], round) == ["awarded"] and told_to([ann], round) == ["awarded"]
  })
}

test "a member can be appointed, and dismissed, whatever name they signed up with" {
  with_server(() => {
    name = each("mo", "Mo.Smith", "mo@example.com")
    (admin, member) = (log_in("root"), sign_up(name))
    round = open_round(admin, ["vue"])
    wait_for_grading()
    expect set_role(admin, name, "moderator").status() == 204
    expect member.get("{round}/evidence").status() == 200
    expect set_role(admin, name, "publisher").status() == 204
    expect member.get("{round}/evidence").status() == 403
  })
}

test "closing awards the names, and tells each loser what blocked them" {
  with_server(() => {
    (admin, ann, bo, cy) = (log_in("root"), sign_up("ann"), sign_up("bo"), sign_up("cy"))
    _ = change_registry(admin, "add", ["lodash"])
    round = open_round(admin, ["l0dash", "vue", "react", "raect", "re-act"])
    _ = file_claims(ann, round, ["l0dash: strong", "vue", "react: strong"])
    _ = file_claims(bo, round, ["raect: weak"])
    _ = file_claims(cy, round, ["re-act"])
    wait_for_grading()
    grade_all(admin, round)
    expect close_round(admin, round).text_at("phase") == "closed"

    expect told_to([ann], round) == ["existing_name", "awarded", "quota_full"]
    expect ann.get("{round}/claims").text_at("claims.0.outcome.name") == "lodash"
    expect told_to([bo], round) == ["awarded"]
    expect cy.get("{round}/claims").json_at("claims.0.outcome")
      == json.object()
        .put("type", "rival")
        .put("name", "raect")
        .put("publisher", id_of("bo"))
        .put("decided_by", "evidence")
        .finish()
  })
}

// Takes Ann's, Bo's and Cy's lists through rounds, until she and Bo have each had the lower lot.
// Their claims have to end as expected every time.
fn expect_told(quota: Int, anns: [Str], bos: [Str], cys: [Str], expected: [Text]) {
  with_server(() => {
    (admin, people) = (log_in("root"), ["ann", "bo", "cy"].map(name => sign_up(name)))
    names: List<Text> = ["left-pad", "leftpad", "vue", "koa", "bac", "abc", "bca", "acb"]
    var was_ann_lower = Set<Bool>()
    while was_ann_lower.size < 2 {
      _ = change_registry(admin, "remove", names)
      round = open_round(admin, names, quota)
      for at, list in [anns, bos, cys] { _ = file_claims(people[at], round, list) }
      wait_for_grading()
      grade_all(admin, round)
      seed = close_round(admin, round).text_at("seed")
      expect told_to(people, round) == expected
      was_ann_lower.add(lot(seed, id_of("ann")) < lot(seed, id_of("bo")))
    }
  })
}

test "a lone publisher gets her first choice, and not its better graded lookalike" {
  expect_told(
    2,
    ["left-pad", "leftpad: strong"],
    [],
    [],
    ["awarded", "ann's left-pad, by preference"],
  )
}

test "a rival who comes between a publisher's lookalikes makes a circle, which evidence wins" {
  expect_told(
    1,
    ["left-pad", "leftpad: strong"],
    ["left-pad: moderate"],
    [],
    ["ann's leftpad, by evidence", "awarded", "ann's leftpad, by evidence"],
  )
}

test "there's no circle once that rival has dropped out" {
  expect_told(
    1,
    ["left-pad", "leftpad: strong"],
    ["vue", "left-pad: moderate"],
    [],
    ["awarded", "ann's left-pad, by preference", "awarded", "quota_full"],
  )
}

test "a claim that loses to its publisher's higher choice is nobody's rival" {
  expect_told(
    2,
    ["bac: weak", "abc: strong"],
    ["acb: moderate"],
    [],
    ["awarded", "ann's bac, by preference", "awarded"],
  )
}

// In these three, Ann's bac waits for Bo's bca, but nothing of his is like her abc.
test "a claim drops out if its publisher is sure of one of two higher lookalikes" {
  expect_told(
    1,
    ["bac", "abc", "koa: strong"],
    ["koa: weak", "bca: weak"],
    [],
    ["awarded", "ann's bac, by preference", "quota_full", "awarded", "quota_full"],
  )
}

test "two lookalikes make just one sure place" {
  expect_told(
    2,
    ["bac", "abc", "koa: strong"],
    ["koa: weak", "bca: weak"],
    [],
    ["bo's bca, by evidence", "awarded", "awarded", "ann's koa, by evidence", "awarded"],
  )
}

test "two lookalikes that each have a stronger rival make no sure place" {
  (bos, cys) = (["koa: weak", "bca: weak"], ["koa: weak", "acb: weak"])
  expect_told(1, ["bac", "abc", "koa: strong"], bos, cys, [
    "bo's bca, by evidence",
    "cy's acb, by evidence",
    "awarded",
    "ann's koa, by evidence",
    "awarded",
    "ann's koa, by evidence",
    "awarded",
  ])
}

test "of several existing lookalikes, the first in ASCII order is blamed" {
  with_server(() => {
    (admin, ann) = (log_in("root"), sign_up("ann"))
    _ = change_registry(admin, "add", ["v-ue", "veu", "Veu", "uve", "ve-u"])
    round = open_round(admin, ["vue"])
    _ = file_claims(ann, round, ["vue"])
    wait_for_grading()
    _ = close_round(admin, round)
    expect ann.get("{round}/claims").text_at("claims.0.outcome.name") == "Veu"
  })
}

test "a round closes once, when its deadline has passed and all of its evidence is graded" {
  with_server(() => {
    (admin, ann) = (log_in("root"), sign_up("ann"))
    mo = appoint(admin, "mo")
    round = open_round(admin, ["vue", "v-ue"], quota: 2)
    _ = file_claims(ann, round, ["vue: weak", "v-ue: weak"])
    expect close_round(admin, round).text_at("error") == "too_early"
    wait_for_grading()
    expect close_round(admin, round).text_at("error") == "ungraded"
    grade_all(mo, round)
    expect close_round(mo, round).status() == 403
    expect close_round(admin, round).status() == 200
    expect ann.get("{round}/claims").text_at("claims.1.outcome.decided_by") == "preference"

    // It stays closed even if the clock goes back.
    scenarios.move_clock(-30m)
    expect close_round(admin, round).text_at("error") == "closed"
    expect file_claims(ann, round, []).text_at("error") == "too_late"
    expect grade_claim(mo, round, id_of("ann"), "vue", "strong").text_at("error") == "closed"
  })
}

fn hash(text: Str) -> Text { codec.hex(sha256.sha256(text)) }

fn lot(seed: Str, publisher: Str) -> Text { hash("{seed}:{publisher}") }

test "a tie goes to the lowest lot, which anyone can check, whoever claimed first" {
  with_server(() => {
    (admin, people) = (log_in("root"), ["ann", "bo", "cy", "di"].map(name => sign_up(name)))
    round = open_round(admin, ["vue"])
    promised = anonymous().get(round).text_at("seed_hash")
    for person in each(people, people.reversed()) {
      _ = file_claims(person, round, ["vue"])
      wait(10m)
    }

    wait(20m + 3s)
    _ = close_round(admin, round)
    seed = anonymous().get(round).text_at("seed")
    expect hash(seed) == promised

    by_lot = people.sorted_by(person => lot(seed, id_of(person.name)))
    expect told_to([by_lot[0]], round) == ["awarded"]
    for loser in by_lot[1..] {
      expect loser.get("{round}/claims").text_at("claims.0.outcome.decided_by") == "lot"
    }
  })
}

test "rounds with the same terms get different seeds, even across a restart" {
  with_server(() => {
    admin = log_in("root")
    hashes = List.filled_by(6, i => {
      if i == 3 {
        kill()
        start([])
      }

      try_to_open(admin, ["vue"], deadline: today("23:00")).text_at("seed_hash")
    })

    expect Set.of(hashes).size == 6
  })
}

// What each client is sent by every GET route, including any that's added later.
fn read_everything(clients: [TestClient], path_values: [Text]) -> List<Reply> {
  routes = scenarios.served_routes().filter(route => route.0 == "GET")
  paths = routes.flat_map(route => scenarios.fill_in_path(route.1, path_values))
  clients.flat_map(client => paths.map(path => client.get(path)))
}

test "no reply or log has the seed or a lot until the round is closed" {
  with_server(() => {
    (admin, ann, since) = (log_in("root"), sign_up("ann"), scenarios.checkpoint())
    opened = try_to_open(admin, ["vue"])
    (id, everyone) = (opened.text_at("id"), [admin, ann, anonymous()])
    round = "/rounds/{id}"
    var replies: List<Reply> = [opened, file_claims(ann, round, ["vue: weak"])]
    for _ in 0..2 {
      replies.push(close_round(admin, round))  // It's too early, and then there's a claim to grade.
      replies.extend(read_everything(everyone, [id, "vue"]))
      wait_for_grading()
    }

    replies.push(grade_next(admin, round, "weak"))
    replies.extend(read_everything(everyone, [id, "vue"]))
    seed = close_round(admin, round).text_at("seed")
    for secret in [seed, lot(seed, id_of("ann"))] {
      expect not replies.any(reply => reply.contains(secret))
      expect since.places_reached(secret).is_empty()
    }

    expect read_everything([anonymous()], [id]).any(reply => reply.contains(seed))
  })
}

test "whatever fails, a round whose seed anyone has seen is closed" {
  with_server(() => {
    admin = log_in("root")
    round = open_round(admin, ["vue"])
    wait_for_grading()
    bodies = simulate(() => tasks.map_index(3, i => {
      if i == 0 { return close_round(admin, round).body }
      wait(3ms * i)
      anonymous().get(round).body + anonymous().get("/rounds").body
    }))

    is_closed = anonymous().get(round).text_at("phase") == "closed"
    expect is_closed or not bodies.any(body => body.contains(`"seed"`))
  })
}

test "an awarded name keeps its lookalikes out of other rounds and out of the registry" {
  with_server(() => {
    (admin, ann, bo) = (log_in("root"), sign_up("ann"), sign_up("bo"))
    (first, second) = (open_round(admin, ["vue"]), open_round(admin, ["vue", "veu"]))
    _ = file_claims(ann, first, ["vue"])
    _ = file_claims(bo, second, ["vue", "veu"])
    wait_for_grading()
    for round in [first, second] { _ = close_round(admin, round) }
    expect told_to([bo], second) == ["existing_name", "existing_name"]

    expect change_registry(admin, "add", ["vue"]).int_at("changed") == 0
    expect change_registry(admin, "add", ["ember", "v.ue"]).text_at("field") == "names[1]"
    expect anonymous().get("/names/ember").json_at("exists") == "false"

    // This is README.md's way to record such a name.
    _ = change_registry(admin, "remove", ["vue"])
    expect change_registry(admin, "add", ["vue", "v.ue"]).int_at("changed") == 2
    expect told_to([ann], first) == ["awarded"]
  })
}

test "the public result shows each tangle and its winners, and no loser" {
  with_server(() => {
    (admin, ann, bo) = (log_in("root"), sign_up("ann"), sign_up("bo"))
    round = open_round(admin, ["abc", "bac", "acb", "vue", "ember"], quota: 2)
    _ = file_claims(ann, round, ["bac: strong", "acb", "vue"])
    _ = file_claims(bo, round, ["abc: weak"])
    wait_for_grading()
    grade_all(admin, round)
    expect anonymous().get("{round}/results").text_at("error") == "too_early"
    _ = close_round(admin, round)

    results = anonymous().get("{round}/results")
    expect results.int_at("items.size") == 2 and not results.contains(id_of("bo"))
    expect results.json_at("items.0.names") == `["abc","acb","bac"]`
    expect results.int_at("items.0.awards.size") == 2
    expect results.text_at("items.0.awards.0.name") == "acb"
    expect results.text_at("items.0.awards.1.publisher_name") == "ann"
    expect results.json_at("items.1") == `{"names":["vue"],"awards":[]}`

    // It's a record of the round, whatever happens to the names later.
    _ = change_registry(admin, "remove", ["acb"])
    expect anonymous().get("{round}/results").body == results.body
  })
}

// What a bid's publisher should be told.
fn expected_outcome(bid: Bid, model: Model, existing: [Text]) -> Text {
  if existing.sorted().first_where(name => clash(name, bid.name)) is some(name) {
    return json.object().put("type", "existing_name").put("name", name).finish()
  }

  if model.won.has(bid) { return `{"type":"awarded"}` }
  rival = model.blocker(bid) else return `{"type":"quota_full"}`
  by_strength = if rival.tier < bid.tier { "evidence" } else { "lot" }
  json.object()
    .put("type", "rival")
    .put("name", rival.name)
    .put("publisher", rival.account)
    .put("decided_by", if is_preferred(rival, bid) { "preference" } else { by_strength })
    .finish()
}

// Files a random list, and returns it. A claim's evidence is the grade that it's going to get.
fn file_at_random(edit rng: random.Rng, publisher: TestClient, round: Str) -> List<(Text, Grade)> {
  var names = copy chained
  rng.shuffle(edit names)
  list = names[..rng.below(6)].map(name => (copy name, Grade.all[rng.below(4)]))
  choices = list.map(((name, grade)) => {
    if grade is :unproven and rng.below(2) == 0 { copy name } else { "{name}: {grade.name}" }
  })

  expect file_claims(publisher, round, choices.map(it => it[..])).status() == 204
  list
}

test "two overlapping rounds tell everyone just what the plain model does" (seed: u64) {
  set_time_limit(5m)
  with_server(() => {
    (admin, people) = (log_in("root"), ["ann", "bo", "cy", "di"].map(name => sign_up(name)))
    var rng = random.new(seed), existing: List<Text> = ["ca-bd", "c-abd"]
    _ = change_registry(admin, "add", existing)
    quotas = [1 + rng.below(2), 1 + rng.below(3)]
    paths = quotas.map(quota => open_round(admin, chained, quota))

    // Each list replaces an earlier one.
    for person in people.reversed() { _ = file_at_random(edit rng, person, paths[0]) }
    lists = paths.map(round => people.map(person => file_at_random(edit rng, person, round)))
    wait_for_grading()
    for number, round in paths {
      grade_all(admin, round)
      lot_seed = close_round(admin, round).text_at("seed")
      var bids = List<Bid>()
      for at, person in people {
        publisher = id_of(person.name)
        for rank, (name, grade) in lists[number][at] {
          bids.push(Bid {
            tier: grade.tier,
            lot: lot(lot_seed, publisher),
            publisher,
            rank,
            account: publisher,
            name,
          })
        }
      }

      free = bids.filter(bid => not existing.any(name => clash(name, bid.name)))
      model = play(free, quotas[number], Map())
      for person in people {
        (told, publisher) = (person.get("{round}/claims"), id_of(person.name))
        own = bids.filter(bid => bid.publisher == publisher)
        expect told.int_at("claims.size") == own.size
        for bid in own {
          expect told.text_at("claims.{bid.rank}.name") == bid.name
          expect told.json_at("claims.{bid.rank}.outcome") == expected_outcome(bid, model, existing)
        }
      }

      expect_published(round, bids, model.won)
      existing.extend(model.won.map(bid => bid.name))
      for name in chained {
        expect anonymous().get("/names/{name}").json_at("exists") == "{existing.has(name)}"
      }
    }
  })
}

data PublicAward is json.Json { name: Text, publisher: Text, identity: Text? }
data PublicTangle is json.Json { names: List<Text>, awards: List<PublicAward> }

// The public result has each claimed name once, in a tangle with its lookalikes, and each award.
fn expect_published(round: Str, bids: [Bid], won: [Bid]) {
  tangles = json.decode<List<PublicTangle>>(anonymous().get("{round}/results").json_at("items"))
  claimed = Set.of(bids.map(bid => bid.name)).keys().sorted()
  expect tangles.flat_map(tangle => copy tangle.names).sorted() == claimed
  for PublicTangle { names, awards } in tangles {
    var linked: List<Text> = [names[0]]
    for _ in claimed {
      linked = claimed.filter(name => linked.any(other => clash(name, other)))
    }

    expect names == linked

    winners = won.filter(bid => names.has(bid.name)).sorted_by(bid => bid.name[..])
    expect awards == winners.map(bid => PublicAward {
      name: bid.name,
      publisher: bid.account,
      identity: if bid.publisher == bid.account { none } else { bid.publisher },
    })
  }
}

test "two rounds that close at once, during an import, never yield two lookalikes" {
  with_server(() => {
    (admin, ann) = (log_in("root"), sign_up("ann"))
    paths = ["vue", "v-ue"].map(name => {
      round = open_round(admin, [name])
      _ = file_claims(ann, round, [name])
      round
    })

    wait_for_grading()
    statuses = simulate(only: [], () => tasks.map_index(4, i => {
      if i < 3 {
        close_round(admin, paths[i % 2]).status()
      } else {
        change_registry(admin, "add", ["v.ue"]).status()
      }
    }))

    expect [statuses[0], statuses[2]].sorted() == [200, 409] and statuses[1] == 200
    expect anonymous().get("/names/v_ue").int_at("lookalikes.size") == 1
  })
}

test "whatever fails, a list of claims is saved whole, and is kept once it's acknowledged" {
  with_server(() => {
    round = open_round(log_in("root"), ["vue", "react"])
    people = [sign_up("ann"), sign_up("bo")]
    replies =
      simulate(() => tasks.map_index(2, i => file_claims(people[i], round, ["vue", "react"])))
    for i, reply in replies {
      saved = people[i].get("{round}/claims").int_at("claims.size")
      expect saved == 2 or (saved == 0 and reply.end is not :status(204))
    }
  })
}

test "whatever fails around the deadline, the evidence that staff were shown is final" {
  with_server(() => {
    (admin, ann) = (log_in("root"), sign_up("ann"))
    (round, deadline) = (open_round(admin, ["vue"]), Clock.now() + 1h)
    _ = file_claims(ann, round, ["vue: first"])
    wait(deadline - Clock.now() - 10ms)
    replies = simulate(() => tasks.map_index(4, i => {
      if i == 0 { return file_claims(ann, round, ["vue: second"]) }
      wait(150ms * i)
      admin.get("{round}/evidence")
    }))

    scenarios.power_loss()
    scenarios.move_clock(-30m)
    start([])
    saved = ann.get("{round}/claims").text_at("claims.0.evidence")
    expect saved == "second" or replies[0].end is not :status(204)
    for shown in replies[1..].filter(reply => reply.end is :status(200)) {
      expect shown.text_at("items.0.evidence") == saved
      expect refusal(file_claims(ann, round, [])) == "409 too_late"
    }
  })
}

test "a list that's waiting for a slow disk at the deadline is saved before the round is locked" {
  with_server(() => {
    (admin, people) = (log_in("root"), ["ann", "bo", "cy"].map(name => sign_up(name)))
    (round, deadline) = (open_round(admin, ["vue"]), Clock.now() + 1h)
    wait(deadline - Clock.now() - 1s)
    scenarios.set_disk_fault(:slow(4s))
    replies = tasks.map_index(4, i => {
      wait(200ms * i)
      if i < 3 { return file_claims(people[i], round, ["vue: mine"]) }
      wait(1s)
      admin.get("{round}/evidence")
    })

    expect replies.map(reply => reply.status()) == [204, 204, 204, 409]
    scenarios.set_disk_fault(:ok)
    expect scenarios.becomes_true(30s, () => admin.get("{round}/evidence").status() == 200)
    expect admin.get("{round}/evidence").int_at("items.size") == 3
  })
}

test "whatever fails, a round is closed wholly or not at all" {
  with_server(() => {
    (admin, ann) = (log_in("root"), sign_up("ann"))
    round = open_round(admin, ["vue", "react"])
    _ = file_claims(ann, round, ["vue", "react"])
    wait_for_grading()
    reply = simulate(() => close_round(admin, round))

    is_closed = anonymous().get(round).text_at("phase") == "closed"
    expect is_closed or reply.end is not :status(200)
    expect anonymous().get("/names/vue").json_at("exists") == "{is_closed}"

    expect close_round(admin, round).status() == if is_closed { 409 } else { 200 }
    expect told_to([ann], round) == ["awarded", "quota_full"]
  })
}

data Cast {
  admin: TestClient,
  mo: TestClient,
  ann: TestClient,
  bo: TestClient,
  cy: TestClient,
  sock: TestClient,
}

// Ann and Cy are acme.com, and Bo is bo.dev. Sock, the moderator Mo and the admin have no identity.
// Cy signs up before Ann, so that their ids aren't in the order of their names.
fn new_cast() -> Cast {
  (admin, cy, bo, ann) = (log_in("root"), sign_up("cy"), sign_up("bo"), sign_up("ann"))
  for (name, identity) in [("cy", "acme.com"), ("bo", "bo.dev"), ("ann", "acme.com")] {
    expect set_identity(admin, name, identity).status() == 204
  }

  Cast { admin, mo: appoint(admin, "mo"), ann, bo, cy, sock: sign_up("sock") }
}

test "only an admin changes an identity, which has to be well formed and someone else's" {
  with_server(() => {
    Cast { admin, mo, .. } = new_cast()
    for (staff, member, status) in [(mo, "sock", 403), (admin, "root", 403), (admin, "no", 404)] {
      expect set_identity(staff, member, "sock.io").status() == status
      expect remove_identity(staff, member).status() == status
    }

    expect set_identity(admin, "ROOT", "sock.io").status() == 403
    expect mo.get("/identities").status() == 403
    for bad in ["Acme.com", "", "a_b", "a b", "é", "a".repeat(101)] {
      expect set_identity(admin, "sock", bad).status() == 400
    }

    for _ in 0..2 { expect remove_identity(admin, "sock").status() == 204 }
    for good in ["-", "0.z9", "a".repeat(100)] {
      expect set_identity(admin, "sock", good).status() == 204
    }
  })
}

test "ten accounts may share an identity, and an eleventh keeps what it had" {
  with_server(() => {
    admin = new_cast().admin
    for number in 0..8 {
      _ = sign_up("p{number}")
      expect set_identity(admin, "p{number}", "acme.com").status() == 204
    }

    expect set_identity(admin, "ann", "acme.com").status() == 204
    expect refusal(set_identity(admin, "bo", "acme.com")) == "409 identity_full"
    listed = admin.get("/identities")
    expect listed.int_at("items.size") == 2 and listed.text_at("items.0.identity") == "acme.com"
    expect listed.int_at("items.0.members.size") == 10
    expect listed.json_at("items.1") == `{"identity":"bo.dev","members":["bo"]}`

    expect remove_identity(admin, "cy").status() == 204
    expect set_identity(admin, "bo", "acme.com").status() == 204
    expect admin.get("/identities").int_at("items.size") == 1
  })
}

test "when several accounts are given an identity at once, only ten get it" {
  with_server(() => {
    admin = log_in("root")
    for number in 0..12 { _ = sign_up("p{number}") }
    for number in 3..12 { _ = set_identity(admin, "p{number}", "acme.com") }
    statuses = simulate(only: [], () => tasks.map_index(3, number => {
      set_identity(admin, "p{number}", "acme.com").status()
    }))

    expect statuses.sorted() == [204, 409, 409]
    expect admin.get("/identities").int_at("items.0.members.size") == 10
  })
}

test "identities are listed in byte order, a page at a time, each with all of its members" {
  with_server(() => {
    admin = new_cast().admin
    _ = sign_up("zed@example.com")
    _ = set_identity(admin, "zed@example.com", "acme.com")
    _ = set_identity(admin, "sock", "acme-x")
    first = admin.get("/identities?limit=2")
    expect first.json_at("items.0") == `{"identity":"acme-x","members":["sock"]}`
    expect first.json_at("items.1.members") == `["ann","cy","zed@example.com"]`
    expect admin.get("/identities?limit=1&from={first.text_at("next")}").body
      == `{"items":[{"identity":"bo.dev","members":["bo"]}],"next":null}`

    for cursor in ["%00", "A".repeat(20_000)] {
      expect admin.get("/identities?from={cursor}").int_at("items.size") == 3
    }
  })
}

test "a verified round shows the caller's present identity, and from its lock the one that counts" {
  with_server(() => {
    Cast { admin, ann, bo, sock, .. } = new_cast()
    round = open_round(admin, ["vue"], verified_only: true)
    expect anonymous().get(round).json_at("verified_only") == "true"
    expect bo.get("{round}/claims").body == `{"claims":[],"identity":"bo.dev"}`
    expect sock.get("{round}/claims").body == `{"claims":[]}`
    _ = set_identity(admin, "bo", "bo.org")
    expect identity_in(bo, round) == some("bo.org")

    wait_for_grading()
    later = open_round(admin, ["vue"], verified_only: true)
    _ = remove_identity(admin, "ann")
    for name in ["bo", "sock"] { _ = set_identity(admin, name, "sock.io") }
    scenarios.power_loss()
    scenarios.move_clock(-30m)
    start([])
    expect [ann, bo, sock].map(it => identity_in(it, round) else "") == ["acme.com", "bo.org", ""]
    expect [ann, bo, sock].map(it => identity_in(it, later) else "") == ["", "sock.io", "sock.io"]
  })
}

test "in a round that isn't verified, identities play no part" {
  with_server(() => {
    Cast { admin, mo, ann, cy, sock, .. } = new_cast()
    round = open_round(admin, ["react", "vue", "koa"])
    expect anonymous().get(round).json_at("verified_only") == "false"
    _ = set_identity(admin, "mo", "acme.com")
    _ = file_claims(ann, round, ["react"])
    _ = file_claims(cy, round, ["vue"])
    _ = file_claims(sock, round, ["koa: mine"])
    expect identity_in(ann, round) is none
    wait_for_grading()
    expect grade_claim(mo, round, id_of("sock"), "koa", "weak").status() == 204
    expect close_round(admin, round).status() == 200
    for person in [ann, cy, sock] {
      expect told_to([person], round) == ["awarded"] and identity_in(person, round) is none
    }

    expect not anonymous().get("{round}/results").contains("identity")
  })
}

test "an account with no identity blocks nobody, and its evidence doesn't hold up closing" {
  with_server(() => {
    Cast { admin, mo, bo, sock, .. } = new_cast()
    round = open_round(admin, ["react", "vue"], verified_only: true)
    _ = file_claims(sock, round, ["react: mine", "vue"])
    _ = file_claims(bo, round, ["react"])
    wait_for_grading()
    for query in ["", "?ungraded=true"] {
      expect mo.get("{round}/evidence{query}").body == `{"items":[],"next":null}`
    }

    expect grade_claim(mo, round, id_of("sock"), "react", "strong").status() == 404
    expect grade_rest(mo, round, id_of("sock"), "strong").body == `{"changed":0}`

    expect close_round(admin, round).status() == 200
    expect told_to([bo], round) == ["awarded"]
    expect told_to([sock], round) == ["unverified", "unverified"]
    expect sock.get("{round}/claims").json_at("claims.0")
      == `{"name":"react","evidence":"mine","outcome":{"type":"unverified"}}`
    results = anonymous().get("{round}/results")
    expect results.int_at("items.size") == 1 and results.json_at("items.0.names") == `["react"]`
    expect results.text_at("items.0.awards.0.publisher") == id_of("bo")
    expect results.text_at("items.0.awards.0.identity") == "bo.dev"
  })
}

test "being unverified comes before an existing name, and still keeps staff from the evidence" {
  with_server(() => {
    Cast { admin, mo, .. } = new_cast()
    _ = change_registry(admin, "add", ["lodash"])
    round = open_round(admin, ["l0dash"], verified_only: true)
    _ = file_claims(mo, round, ["l0dash"])
    wait_for_grading()
    expect refusal(mo.get("{round}/evidence")) == "403 has_claims"
    _ = close_round(admin, round)
    expect told_to([mo], round) == ["unverified"]
  })
}

// Di signs up between Ann and Bo, so that her rows come between theirs in a page of evidence.
test "staff can't tell that an account with no identity has claimed anything" {
  set_time_limit(5m)
  is_closed = each(false, true)
  two_worlds.run(
    with_server,
    worlds => {
      (admin, ann, di, bo) = (log_in("root"), sign_up("ann"), sign_up("di"), sign_up("bo"))
      round = open_round(admin, ["react", "vue"], verified_only: true)
      for person in [ann, bo] {
        _ = set_identity(admin, person.name, "{person.name}.dev")
        _ = file_claims(person, round, ["react: weak"])
      }

      _ = worlds.secretly(owner: di, outsiders: [admin], () => file_claims(di, round, [
        "react: strong", "vue: strong",
      ]))

      end_of_grading = Clock.now() + 2h
      wait_for_grading()
      next = admin.get("{round}/evidence?limit=1").text_at("next")
      _ = admin.get("{round}/evidence?limit=1&ungraded=true&from={next}")
      _ = close_round(admin, round)  // The refusal counts the claims that are waiting.
      _ = extend_round(admin, round, today("23:00"))
      _ = grade_claim(admin, round, id_of("di"), "react", "weak")
      _ = grade_rest(admin, round, id_of("di"), "weak")
      if is_closed { grade_all(admin, round) }
      wait(end_of_grading - Clock.now())
      if is_closed { expect close_round(admin, round).status() == 200 }
    },
    except: ["PUT /rounds/:id/evidence/:publisher/:name"],
  )
}

test "colleagues' lists become one, by rank and then by name, with one quota" {
  with_server(() => {
    Cast { admin, ann, cy, .. } = new_cast()
    round = open_round(admin, ["koa", "express", "react", "vue"], quota: 3, verified_only: true)
    _ = file_claims(cy, round, ["koa", "express"])
    _ = file_claims(ann, round, ["react", "vue"])
    wait_for_grading()
    _ = close_round(admin, round)
    expect told_to([ann], round) == ["awarded", "awarded"]
    expect told_to([cy], round) == ["awarded", "quota_full"]
    for (person, names) in [(ann, ["react", "vue"]), (cy, ["koa", "express"])] {
      filed = person.get("{round}/claims")
      expect filed.text_at("identity") == "acme.com"
      for at, name in names { expect filed.text_at("claims.{at}.name") == name }
    }
  })
}

test "rank decides between colleagues' lookalikes, unless a rival makes a circle" {
  with_server(() => {
    Cast { admin, mo, ann, bo, cy, .. } = new_cast()
    (round, has_rival) =
      (open_round(admin, ["left-pad", "leftpad"], quota: 2, verified_only: true), each(false, true))
    _ = file_claims(ann, round, ["left-pad"])
    _ = file_claims(cy, round, ["leftpad: strong"])
    if has_rival { _ = file_claims(bo, round, ["left-pad: moderate"]) }
    wait_for_grading()
    grade_all(mo, round)
    _ = close_round(admin, round)
    expected: List<Text> = if has_rival {
      ["cy's leftpad, by evidence", "awarded", "cy's leftpad, by evidence"]
    } else {
      ["awarded", "ann's left-pad, by preference"]
    }

    expect told_to([ann, cy, bo], round) == expected
  })
}

test "colleagues who claim the same name have one lot between them, which is their identity's" {
  with_server(() => {
    Cast { admin, ann, bo, cy, .. } = new_cast()
    var winners = Set<Text>()
    while winners.size < 2 {
      _ = change_registry(admin, "remove", ["react"])
      round = open_round(admin, ["react"], verified_only: true)
      for person in [cy, bo, ann] { _ = file_claims(person, round, ["react"]) }
      wait_for_grading()
      seed = close_round(admin, round).text_at("seed")
      told = told_to([ann, cy, bo], round)
      if lot(seed, "acme.com") < lot(seed, "bo.dev") {
        expect told == ["awarded", "ann's react, by preference", "ann's react, by lot"]
        winners.add("ann")
      } else {
        expect told == ["bo's react, by lot", "bo's react, by lot", "awarded"]
        winners.add("bo")
      }
    }
  })
}

test "a round is settled by the identities at its lock, whatever happens to them afterwards" {
  with_server(() => {
    Cast { admin, ann, bo, cy, sock, .. } = new_cast()
    round = open_round(admin, ["react", "express", "koa", "vue"], verified_only: true)
    for (person, name) in [(ann, "react"), (cy, "express"), (bo, "koa"), (sock, "vue")] {
      _ = file_claims(person, round, [name])
    }

    _ = set_identity(admin, "sock", "sock.io")
    _ = remove_identity(admin, "bo")
    wait_for_grading()
    _ = remove_identity(admin, "sock")
    _ = set_identity(admin, "bo", "bo.dev")
    _ = set_identity(admin, "cy", "cy.dev")
    kill()
    start([])

    _ = close_round(admin, round)
    expect told_to([ann, sock, cy, bo], round) == ["awarded", "awarded", "quota_full", "unverified"]
    expect identity_in(cy, round) == some("acme.com") and identity_in(bo, round) is none
    results = anonymous().get("{round}/results")
    expect results.text_at("items.2.awards.0.publisher") == id_of("sock")
    expect results.text_at("items.2.awards.0.identity") == "sock.io"
  })
}

test "staff who shared a claimant's identity at the lock can't read or grade the evidence" {
  with_server(() => {
    Cast { admin, mo, ann, bo, .. } = new_cast()
    (round, other) = (
      open_round(admin, ["react"], verified_only: true),
      open_round(admin, ["vue"], verified_only: true),
    )
    _ = set_identity(admin, "mo", "acme.com")
    _ = file_claims(ann, round, ["react"])
    _ = file_claims(bo, round, ["react: mine"])
    _ = file_claims(bo, other, ["vue: mine"])
    wait_for_grading()
    for _ in 0..2 {
      expect refusal(mo.get("{round}/evidence")) == "403 has_claims"
      expect refusal(grade_claim(mo, round, id_of("bo"), "react", "unproven")) == "403 has_claims"
      expect refusal(grade_rest(mo, round, id_of("bo"), "unproven")) == "403 has_claims"
      expect remove_identity(admin, "mo").status() == 204
    }

    // His colleagues have no claim in the other round, and a new identity comes too late for it.
    _ = set_identity(admin, "mo", "bo.dev")
    expect grade_claim(mo, other, id_of("bo"), "vue", "weak").status() == 204

    expect grade_claim(admin, round, id_of("bo"), "react", "weak").status() == 204
    _ = close_round(admin, round)
    expect told_to([bo, ann], round) == ["awarded", "bo's react, by evidence"]
  })
}

test "a claimant's colleague who is only appointed after the lock is refused too" {
  with_server(() => {
    Cast { admin, ann, cy, .. } = new_cast()
    round = open_round(admin, ["react"], verified_only: true)
    _ = file_claims(ann, round, ["react: mine"])
    wait_for_grading()
    _ = remove_identity(admin, each("ann", "cy"))
    _ = set_role(admin, "cy", "moderator")
    expect refusal(cy.get("{round}/evidence")) == "403 has_claims"
  })
}

// Gives each person an identity or none, and returns them.
fn identify_at_random(
  edit rng: random.Rng,
  admin: TestClient,
  people: [TestClient],
) -> List<Text?> {
  people.map(person => {
    identity: Text? = ["acme.com", "acme.com", "bo.dev", "cy.dev"].get(rng.below(5))
    reply = match identity {
      some(it) => set_identity(admin, person.name, it)
      none => remove_identity(admin, person.name)
    }

    expect reply.status() == 204
    identity
  })
}

test "a verified round tells everyone just what the plain model does" (seed: u64) {
  set_time_limit(5m)
  with_server(() => {
    (admin, people) = (log_in("root"), ["di", "ann", "ed", "cy", "bo"].map(name => sign_up(name)))
    var rng = random.new(seed), existing: List<Text> = ["c-abd"]
    _ = change_registry(admin, "add", existing)
    quota = 1 + rng.below(3)
    round = open_round(admin, chained, quota, verified_only: true)

    // Only the second set of identities is there at the lock.
    _ = identify_at_random(edit rng, admin, people)
    lists = people.map(person => file_at_random(edit rng, person, round))
    identities = identify_at_random(edit rng, admin, people)
    wait_for_grading()
    _ = identify_at_random(edit rng, admin, people)
    grade_all(admin, round)
    lot_seed = close_round(admin, round).text_at("seed")

    var filed = List<Bid>()
    ids = people.map(person => id_of(person.name))
    for at, person in people {
      publisher = identities[at] else continue
      for rank, (name, grade) in lists[at] {
        filed.push(Bid {
          tier: grade.tier,
          lot: lot(lot_seed, publisher),
          publisher,
          rank,
          account_name: person.name,
          account: ids[at],
          name,
        })
      }
    }

    bids = merged(filed)
    model = play(bids.filter(bid => not clash(existing[0], bid.name)), quota, Map())
    for at, person in people {
      told = person.get("{round}/claims")
      expect told.int_at("claims.size") == lists[at].size
      expect identity_in(person, round) == identities[at]
      for rank, (name, _) in lists[at] {
        bid = bids.first_where(it => it.account == ids[at] and it.name == name)
        expected = bid.map(it => expected_outcome(it, model, existing)) else `{"type":"unverified"}`
        expect told.json_at("claims.{rank}.outcome") == expected
      }
    }

    expect_published(round, bids, model.won)
  })
}

test "whatever fails around the lock, a round goes by the identities that staff were shown" {
  with_server(() => {
    (admin, ann) = (log_in("root"), sign_up("ann"))
    (round, deadline) = (open_round(admin, ["vue"], verified_only: true), Clock.now() + 1h)
    _ = file_claims(ann, round, ["vue: weak"])
    wait(deadline - Clock.now())
    replies = simulate(() => tasks.map_index(3, i => {
      wait(150ms * (i + 1))
      if i == 0 { set_identity(admin, "ann", "acme.com") } else { admin.get("{round}/evidence") }
    }))

    scenarios.power_loss()
    start([])
    wait(3s)
    counts = identity_in(ann, round) is not none
    for shown in replies[1..].filter(reply => reply.end is :status(200)) {
      expect shown.int_at("items.size") == Int(counts)
    }

    _ = if counts { remove_identity(admin, "ann") } else { set_identity(admin, "ann", "acme.com") }
    grade_all(admin, round)
    _ = close_round(admin, round)
    expect told_to([ann], round) == [if counts { "awarded" } else { "unverified" }]
  })
}

// A time such as "13:00", on the day that a scene begins.
fn today(clock: Str) -> Moment {
  time.parse("2027-03-01T{clock}:00Z") else panic("a valid time")
}

fn skip_to(clock: Str) {
  scenarios.move_clock(today(clock) - Clock.now())
  wait(3s)  // Any round that's due is locked by then.
}

// Opens a round at noon that takes claims until 13:00, and returns its path.
fn open_at_noon(admin: TestClient, verified_only: Bool = false) -> Text {
  skip_to("12:00")
  open_round(admin, ["react", "vue"], deadline: today("13:00"), verified_only: verified_only)
}

data Deadlines is json.Json { deadline: Moment, original_deadline: Moment? = none }

fn deadlines(terms: Reply) -> Deadlines { json.decode<Deadlines>(terms.body) }

fn extended_to(clock: Str) -> Deadlines {
  Deadlines { deadline: today(clock), original_deadline: today("13:00") }
}

test "an extended round shows anyone both deadlines, and is otherwise as it was" {
  with_server(() => {
    admin = log_in("root")
    round = open_at_noon(admin, verified_only: each(false, true))
    (before, names) = (anonymous().get(round), anonymous().get("{round}/names").body)
    expect not before.contains("original_deadline")
    expect not anonymous().get("/rounds").contains("original_deadline")

    skip_to("12:30")
    reply = extend_round(admin, round, today("15:00"))
    expect reply.status() == 200 and deadlines(reply) == extended_to("15:00")
    expect reply.text_at("phase") == "claiming" and not reply.contains(`"seed"`)
    for field in ["id", "title", "quota", "verified_only", "seed_hash"] {
      expect reply.json_at(field) == before.json_at(field)
    }

    expect anonymous().get(round).body == reply.body
    expect anonymous().get("/rounds").json_at("items.0") == reply.body
    expect anonymous().get("{round}/names").body == names
  })
}

test "a round goes by its new deadline, even after a restart, and keeps the lists that it had" {
  with_server(() => {
    (admin, ann, bo) = (log_in("root"), sign_up("ann"), sign_up("bo"))
    (mo, round) = (appoint(admin, "mo"), open_at_noon(admin))
    skip_to("12:10")
    _ = file_claims(ann, round, ["react"])
    skip_to("12:30")
    expect extend_round(admin, round, today("15:00")).status() == 200
    kill()
    start([])

    skip_to("14:00")
    expect file_claims(bo, round, ["vue"]).status() == 204
    expect refusal(mo.get("{round}/evidence")) == "409 too_early"
    expect refusal(close_round(admin, round)) == "409 too_early"

    skip_to("15:01")
    expect refusal(file_claims(bo, round, ["react"])) == "409 too_late"
    expect deadlines(close_round(admin, round)) == extended_to("15:00")
    for (person, name) in [(ann, "react"), (bo, "vue")] {
      expect told_to([person], round) == ["awarded"]
      expect person.get("{round}/claims").text_at("claims.0.name") == name
    }
  })
}

test "a round can be extended again, and its present deadline changes nothing" {
  with_server(() => {
    admin = log_in("root")
    round = open_at_noon(admin)
    before = anonymous().get(round).body
    skip_to("12:30")
    for same in [today("13:00"), today("13:00") + 900us] {
      reply = extend_round(admin, round, same)
      expect reply.status() == 200 and reply.body == before
    }

    for clock in ["15:00", "15:00", "17:00"] {
      reply = extend_round(admin, round, today(clock))
      expect reply.status() == 200 and deadlines(reply) == extended_to(clock)
    }

    expect extend_round(admin, round, today("15:00")).text_at("field") == "deadline"
    expect deadlines(anonymous().get(round)) == extended_to("17:00")
  })
}

test "an extension needs an admin, a round and a later time, or it changes nothing" {
  with_server(() => {
    (admin, ann) = (log_in("root"), sign_up("ann"))
    (mo, round) = (appoint(admin, "mo"), open_at_noon(admin))
    before = anonymous().get(round).body
    skip_to("12:30")
    for refused in [
      extend_round(admin, round, today("12:45")),
      extend_round(admin, round, today("12:15")),
      admin.put("{round}/deadline", `{"deadline":"tomorrow"}`),
      admin.put("{round}/deadline", `{}`),
    ] {
      expect refused.status() == 400 and refused.text_at("field") == "deadline"
    }

    statuses = [ann, mo, anonymous()].map(it => extend_round(it, round, today("15:00")).status())
    expect statuses == [403, 403, 401]
    expect extend_round(admin, "/rounds/nope", today("15:00")).status() == 404
    expect anonymous().get(round).body == before
  })
}

test "an extended round goes by the identities at its new deadline" {
  with_server(() => {
    (admin, ann) = (log_in("root"), sign_up("ann"))
    round = open_at_noon(admin, verified_only: true)
    skip_to("12:10")
    _ = file_claims(ann, round, ["react"])
    skip_to("12:30")
    _ = extend_round(admin, round, today("15:00"))
    skip_to("14:00")
    _ = set_identity(admin, "ann", "acme.com")
    skip_to("15:01")
    expect close_round(admin, round).status() == 200
    expect told_to([ann], round) == ["awarded"]
    expect anonymous().get("{round}/results").text_at("items.0.awards.0.identity") == "acme.com"
  })
}

test "a closed round can't be extended, whatever time is given" {
  with_server(() => {
    (admin, ann) = (log_in("root"), sign_up("ann"))
    round = open_at_noon(admin)
    _ = file_claims(ann, round, ["react"])
    skip_to("13:01")
    (terms, results) = (close_round(admin, round).body, anonymous().get("{round}/results").body)
    skip_to("13:30")
    for clock in ["15:00", "13:15", "13:00", "12:00"] {
      expect refusal(extend_round(admin, round, today(clock))) == "409 closed"
    }

    expect refusal(admin.put("{round}/deadline", `{"deadline":"tomorrow"}`)) == "409 closed"
    expect anonymous().get(round).body == terms
    expect anonymous().get("{round}/results").body == results
  })
}

test "a round whose evidence may have been read isn't reopened, even if the clock is set back" {
  with_server(() => {
    (admin, ann) = (log_in("root"), sign_up("ann"))
    (mo, round) = (appoint(admin, "mo"), open_at_noon(admin))
    _ = file_claims(ann, round, ["react: I wrote it"])
    skip_to("13:30")
    expect mo.get("{round}/evidence").int_at("items.size") == 1
    terms = anonymous().get(round).body
    expect extend_round(admin, round, today("13:15")).text_at("field") == "deadline"
    for now in ["13:31", "12:30"] {
      skip_to(now)
      expect refusal(extend_round(admin, round, today("15:00"))) == "409 too_late"
      expect extend_round(admin, round, today("13:00")).body == terms
      expect refusal(file_claims(mo, round, ["react: no, I did"])) == "409 too_late"
    }
  })
}

test "when admins extend a round at once, the latest time stands, and a new list is kept" {
  with_server(() => {
    (admins, ann) = ([log_in("root"), sign_up("al")], sign_up("ann"))
    _ = set_role(admins[0], "al", "admin")
    round = open_at_noon(admins[0])
    _ = file_claims(ann, round, ["react"])
    replies = simulate(only: [], () => tasks.map_index(3, i => {
      if i == 2 { return file_claims(ann, round, ["vue", "react"]) }
      extend_round(admins[i], round, today(["17:00", "15:00"][i]))
    }))

    expect deadlines(replies[0]) == extended_to("17:00") and replies[2].status() == 204
    if replies[1].status() == 200 {
      expect deadlines(replies[1]) == extended_to("15:00")
    } else {
      expect replies[1].status() == 400 and replies[1].text_at("field") == "deadline"
    }

    expect deadlines(anonymous().get(round)) == extended_to("17:00")
    expect ann.get("{round}/claims").int_at("claims.size") == 2
  })
}

test "whatever fails around the deadline, a round is extended or shows its evidence, never both" {
  with_server(() => {
    (admin, ann) = (log_in("root"), sign_up("ann"))
    round = open_at_noon(admin)
    _ = file_claims(ann, round, ["vue: mine"])
    skip_to("12:59")
    wait(today("13:00") - Clock.now() - 10ms)
    replies = simulate(() => tasks.map_index(3, i => {
      wait(200ms * i)
      if i == 0 {
        extend_round(admin, round, today("15:00"))
      } else {
        admin.get("{round}/evidence")
      }
    }))

    scenarios.power_loss()
    start([])
    skip_to("14:00")
    expect ann.get("{round}/claims").int_at("claims.size") == 1
    saved = deadlines(anonymous().get(round))
    if saved == extended_to("15:00") {
      expect not replies[1..].any(reply => reply.end is :status(200))
      expect file_claims(ann, round, []).status() == 204
    } else {
      expect saved == Deadlines { deadline: today("13:00") } and replies[0].end is not :status(200)
      expect refusal(file_claims(ann, round, [])) == "409 too_late"
    }
  })
}

test "an extension that comes at the deadline is too late, though the round isn't locked yet" {
  with_server(() => {
    admin = log_in("root")
    round = open_at_noon(admin)
    scenarios.move_clock(today("13:00") - Clock.now() + 1ms)  // It rounds down to a millisecond.
    expect refusal(extend_round(admin, round, today("15:00"))) == "409 too_late"
  })
}

test "an extension that's begun before the deadline and finished after it is too late" {
  with_server(() => {
    admin = log_in("root")
    round = open_at_noon(admin)
    scenarios.move_clock(today("13:00") - Clock.now() - 5s)
    expect refusal(extend_round(admin.with_slow_body(10s), round, today("15:00"))) == "409 too_late"
  })
}

// Takes a publisher through one whole round, and leaves them with a claim in another that's open.
fn set_up_publisher(name: Str) -> Customer {
  (admin, publisher, spare) = (log_in("root"), sign_up(name), log_in(name))
  _ = change_registry(admin, "remove", ["vue"])  // An earlier publisher may have won it.
  _ = set_identity(admin, name, "{name}.dev")
  past = open_round(admin, ["vue", "veu"])
  _ = file_claims(publisher, past, ["vue: {name} wrote it", "veu"])
  wait_for_grading()
  moderator = appoint(admin, "{name}mod")
  _ = grade_next(moderator, past, "weak")
  _ = close_round(admin, past)
  _ = file_claims(publisher, open_round(admin, ["react"], verified_only: true), [
    "react: {name} wrote it",
  ])
  Customer {
    people: [publisher],
    staff: [admin, moderator],
    staff_only: [
      "POST /rounds", "/rounds/:id/close", "/rounds/:id/evidence/*", "/registry/*", "/members/*",
      "/identities", "/rounds/:id/deadline",
    ],
    leavers: [(spare, spare.new_request("POST", "/logout", ""))],
  }
}

test "each route keeps publishers apart" {
  set_time_limit(5m)

  // Rounds, their results and the registry are public. Only the claims in a round are private.
  access_test.run(with_server, set_up_publisher, [
    :shared_input("/rounds/:id/claims", "id"),
    :shared("GET /rounds"),
    :shared("GET /rounds/:id"),
    :shared("GET /rounds/:id/names"),
    :shared("GET /rounds/:id/results"),
    :shared("GET /names/:name"),
  ])
}

test "no sequence of requests breaks a rule" (seed: request_search.Seed) {
  set_time_limit(5m)
  request_search.run(with_server, seed, set_up_publisher)
}
