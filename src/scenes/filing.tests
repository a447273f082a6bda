// Filing, replacing and withdrawing a list of claims.
import runtime
import tasks
import server/scenarios { anonymous, wait }
import /src/main { with_server }
import ./clients {
  bad_field, close_round, file_claims, grade_all, log_in, open_round, refusal, sign_up, told_to,
  wait_for_grading,
}

with scenarios

test "a publisher can replace or withdraw their claims until the deadline" {
  with_server(() => {
    round = open_round(log_in("root"), ["vue", "react", "ember"])
    ann = sign_up("ann")
    expect file_claims(ann, round, ["ember"]).status() == 204
    expect file_claims(ann, round, []).status() == 204
    expect ann.get("{round}/claims").body == `{"claims":[]}`

    wait(59m)
    expect file_claims(ann, round, ["vue: I wrote it", "react"]).status() == 204
    wait(1m)
    expect file_claims(ann, round, []).text_at("error") == "too_late"
    filed = ann.get("{round}/claims")
    expect filed.int_at("claims.size") == 2 and filed.text_at("claims.1.name") == "react"
    expect filed.json_at("claims.0") == `{"name":"vue","evidence":"I wrote it"}`
  })
}

test "a list that's refused leaves the earlier one in place" {
  with_server(() => {
    names = List.filled_by(51, i => "name{i}x")
    round = open_round(log_in("root"), names + ["vue"])
    ann = sign_up("ann")
    expect file_claims(ann, round, names[..50].map(name => name[..])).status() == 204
    expect file_claims(ann, round, names.map(name => name[..])).text_at("field") == "claims"
    expect file_claims(ann, round, ["vue", "Vue"]).text_at("error") == "not_released"
    expect file_claims(ann, round, ["vue", "vue"]).text_at("field") == "claims[1].name"
    expect file_claims(ann, round, ["vue:  "]).text_at("field") == "claims[0].evidence"
    expect file_claims(ann, "/rounds/nope", []).status() == 404
    expect ann.get("{round}/claims").int_at("claims.size") == 50
  })
}

test "with no room, a list is refused and the earlier one stands, but a withdrawal isn't" {
  with_server(() => {
    (admin, ann, bo) = (log_in("root"), sign_up("ann"), sign_up("bo"))
    round = open_round(admin, ["vue", "react"])
    for person in [ann, bo] { _ = file_claims(person, round, ["vue: weak"]) }
    runtime.simulate_memory_shortage(true)
    refused = file_claims(ann, round, ["react: weak", "vue"])
    expect refused.status() == 507
      and refused.body == `{"error":"memory","message":"there's no room to save it"}`
    expect refusal(file_claims(ann, round, ["react", "vue", "koa"])) == "400 not_released"
    for key in ["first", "with nothing left to withdraw"] {
      expect file_claims(bo.with_header("idempotency-key", key), round, []).status() == 204
    }

    wait_for_grading()
    grade_all(admin, round)
    expect close_round(admin, round).status() == 200
    expect told_to([ann], round) == ["awarded"] and told_to([bo], round).is_empty()
    expect anonymous().get("{round}/results").text_at("items.0.awards.0.name") == "vue"
  })
}

test "a list that's repeated with its idempotency key doesn't replace a later one" {
  with_server(() => {
    (round, ann) = (open_round(log_in("root"), ["vue", "react"]), sign_up("ann"))
    for name in ["vue", "react", "vue"] {
      expect file_claims(ann.with_header("idempotency-key", name), round, [name]).status() == 204
    }

    expect ann.get("{round}/claims").text_at("claims.0.name") == "react"
  })
}

test "whatever fails, a list of claims is saved whole, and is kept once it's acknowledged" {
  with_server(() => {
    round = open_round(log_in("root"), ["vue", "react"])
    people = [sign_up("ann"), sign_up("bo")]
    replies =
      simulate(() => tasks.map_index(2, i => file_claims(people[i], round, ["vue", "react"])))
    for i, reply in replies {
      saved = people[i].get("{round}/claims").int_at("claims.size")
      expect saved == 2 or (saved == 0 and reply.end is not :status(204))
    }
  })
}

test "evidence may have 2,000 bytes, however few characters that is" {
  with_server(() => {
    (round, ann) = (open_round(log_in("root"), ["vue"]), sign_up("ann"))
    longest = "é".repeat(1000)
    expect file_claims(ann, round, ["vue: {longest}"]).status() == 204
    expect bad_field(file_claims(ann, round, ["vue: {longest}x"])) == "claims[0].evidence"
    expect ann.get("{round}/claims").text_at("claims.0.evidence") == longest
  })
}
