// Closing a round, and the results that it publishes.
import json
import server/scenarios { anonymous }
import /src/main { with_server }
import ./clients {
  appoint, change_registry, close_round, file_claims, grade_all, grade_claim, id_of, log_in,
  open_round, refusal, sign_up, told_to, wait_for_grading,
}

with scenarios

test "closing awards the names, and tells each loser what blocked them" {
  with_server(() => {
    (admin, ann, bo, cy) = (log_in("root"), sign_up("ann"), sign_up("bo"), sign_up("cy"))
    _ = change_registry(admin, "add", ["lodash"])
    round = open_round(admin, ["l0dash", "vue", "react", "raect", "re-act"])
    _ = file_claims(ann, round, ["l0dash: strong", "vue", "react: strong"])
    _ = file_claims(bo, round, ["raect: weak"])
    _ = file_claims(cy, round, ["re-act"])
    wait_for_grading()
    grade_all(admin, round)
    expect close_round(admin, round).text_at("phase") == "closed"

    expect told_to([ann], round) == ["existing_name", "awarded", "quota_full"]
    expect ann.get("{round}/claims").text_at("claims.0.outcome.name") == "lodash"
    expect told_to([bo], round) == ["awarded"]
    expect cy.get("{round}/claims").json_at("claims.0.outcome")
      == json.object()
        .put("type", "rival")
        .put("name", "raect")
        .put("publisher", id_of("bo"))
        .put("decided_by", "evidence")
        .finish()
  })
}

test "of several existing lookalikes, the first in ASCII order is blamed" {
  with_server(() => {
    (admin, ann) = (log_in("root"), sign_up("ann"))
    _ = change_registry(admin, "add", ["v-ue", "veu", "Veu", "uve", "ve-u"])
    round = open_round(admin, ["vue"])
    _ = file_claims(ann, round, ["vue"])
    wait_for_grading()
    _ = close_round(admin, round)
    expect ann.get("{round}/claims").text_at("claims.0.outcome.name") == "Veu"
  })
}

test "a round closes once, when its deadline has passed and all of its evidence is graded" {
  with_server(() => {
    (admin, ann) = (log_in("root"), sign_up("ann"))
    mo = appoint(admin, "mo")
    round = open_round(admin, ["vue", "v-ue"], quota: 2)
    _ = file_claims(ann, round, ["vue: weak", "v-ue: weak"])
    expect close_round(admin, round).text_at("error") == "too_early"
    wait_for_grading()
    expect close_round(admin, round).text_at("error") == "ungraded"
    grade_all(mo, round)
    expect close_round(mo, round).status() == 403
    expect close_round(admin, round).status() == 200
    expect ann.get("{round}/claims").text_at("claims.1.outcome.decided_by") == "preference"

    // It stays closed even if the clock goes back.
    scenarios.move_clock(-30m)
    expect close_round(admin, round).text_at("error") == "closed"
    expect file_claims(ann, round, []).text_at("error") == "too_late"
    expect grade_claim(mo, round, id_of("ann"), "vue", "strong").text_at("error") == "closed"
  })
}

test "the public result shows each tangle and its winners, and no loser" {
  with_server(() => {
    (admin, ann, bo) = (log_in("root"), sign_up("ann"), sign_up("bo"))
    round = open_round(admin, ["abc", "bac", "acb", "vue", "ember"], quota: 2)
    _ = file_claims(ann, round, ["bac: strong", "acb", "vue"])
    _ = file_claims(bo, round, ["abc: weak"])
    wait_for_grading()
    grade_all(admin, round)
    expect anonymous().get("{round}/results").text_at("error") == "too_early"
    _ = close_round(admin, round)

    results = anonymous().get("{round}/results")
    expect results.int_at("items.size") == 2 and not results.contains(id_of("bo"))
    expect results.json_at("items.0.names") == `["abc","acb","bac"]`
    expect results.int_at("items.0.awards.size") == 2
    expect results.text_at("items.0.awards.0.name") == "acb"
    expect results.text_at("items.0.awards.1.publisher_name") == "ann"
    expect results.json_at("items.1") == `{"names":["vue"],"awards":[]}`

    // It's a record of the round, whatever happens to the names later.
    _ = change_registry(admin, "remove", ["acb"])
    expect anonymous().get("{round}/results").body == results.body
  })
}

test "whatever fails, a round is closed wholly or not at all" {
  with_server(() => {
    (admin, ann) = (log_in("root"), sign_up("ann"))
    round = open_round(admin, ["vue", "react"])
    _ = file_claims(ann, round, ["vue", "react"])
    wait_for_grading()
    reply = simulate(() => close_round(admin, round))

    is_closed = anonymous().get(round).text_at("phase") == "closed"
    expect is_closed or reply.end is not :status(200)
    expect anonymous().get("/names/vue").json_at("exists") == "{is_closed}"

    expect close_round(admin, round).status() == if is_closed { 409 } else { 200 }
    expect told_to([ann], round) == ["awarded", "quota_full"]
  })
}

test "a closing that's refused says how many claims are still to be graded" {
  with_server(() => {
    (admin, ann, bo) = (log_in("root"), sign_up("ann"), sign_up("bo"))
    round = open_round(admin, ["vue", "koa"])
    _ = file_claims(ann, round, ["vue: mine", "koa: mine"])
    _ = file_claims(bo, round, ["vue"])
    wait_for_grading()
    refused = close_round(admin, round)
    expect refusal(refused) == "409 ungraded"
    expect refused.text_at("message") == "claims still to be graded: 2"

    _ = grade_claim(admin, round, id_of("ann"), "vue", "weak")
    expect close_round(admin, round).text_at("message") == "claims still to be graded: 1"
  })
}
