// Reading and grading evidence, and which staff may.
import tasks
import server/scenarios
import /src/main { with_server }
import ./clients {
  Cast, appoint, close_round, file_claims, grade_claim, grade_next, grade_rest, id_of, log_in,
  new_cast, open_round, refusal, remove_identity, set_identity, set_role, sign_up, told_to,
  wait_for_grading,
}

with scenarios

test "a moderator grades evidence after the deadline, and sees no other claims" {
  with_server(() => {
    (admin, ann, mo) = (log_in("root"), sign_up("ann"), sign_up("mo"))
    round = open_round(admin, ["vue", "react"])
    _ = file_claims(ann, round, ["react", "vue: I wrote it"])
    expect set_role(admin, "mo", "moderator").status() == 204
    expect mo.get("{round}/evidence").text_at("error") == "too_early"

    wait_for_grading()
    expect ann.get("{round}/evidence").status() == 403
    waiting = mo.get("{round}/evidence?ungraded=true")
    expect waiting.int_at("items.size") == 1 and waiting.text_at("items.0.evidence") == "I wrote it"
    expect waiting.text_at("items.0.publisher_name") == "ann"

    anns_id = waiting.text_at("items.0.publisher")
    expect grade_claim(mo, round, anns_id, "react", "strong").status() == 404
    expect grade_claim(mo, round, anns_id, "vue", "superb").status() == 400
    expect grade_claim(mo, round, anns_id, "vue", "weak").status() == 204
    expect grade_claim(admin, round, anns_id, "vue", "strong").status() == 204
    expect mo.get("{round}/evidence?ungraded=true").int_at("items.size") == 0
    expect mo.get("{round}/evidence").text_at("items.0.grade") == "strong"
  })
}

test "a moderator grades all of a publisher's ungraded evidence at once" {
  with_server(() => {
    (admin, ann, bo, cy) = (log_in("root"), sign_up("ann"), sign_up("bo"), sign_up("cy"))
    (mo, anns_id) = (appoint(admin, "mo"), id_of("ann"))
    names: List<Text> = ["react", "vue", "koa", "express"]
    (round, other) = (open_round(admin, names), open_round(admin, names))
    _ = file_claims(ann, round, ["react: mine", "vue: mine", "koa: mine", "express"])
    _ = file_claims(ann, other, ["vue: mine"])
    _ = file_claims(bo, round, ["vue"])
    expect refusal(grade_rest(mo, round, anns_id, "unproven")) == "409 too_early"

    wait_for_grading()
    expect grade_rest(cy, round, anns_id, "unproven").status() == 403
    expect grade_rest(mo, round, anns_id, "superb").status() == 400
    expect grade_rest(mo, "/rounds/nope", anns_id, "unproven").status() == 404
    expect grade_claim(mo, round, id_of("ann"), "react", "strong").status() == 204
    graded = grade_rest(mo, round, anns_id, "unproven")
    expect graded.status() == 200 and graded.body == `{"changed":2}`
    for id in [anns_id, id_of("bo"), id_of("cy"), "nobody"] {
      expect grade_rest(mo, round, id, "weak").body == `{"changed":0}`
    }

    filed = ann.get("{round}/claims")
    expect List.filled_by(4, at => filed.text_at("claims.{at}.grade"))
      == ["strong", "unproven", "unproven", "unproven"]
    expect mo.get("{round}/evidence").text_at("items.0.graded_by") == id_of("mo")
    expect mo.get("{other}/evidence?ungraded=true").int_at("items.size") == 1

    expect close_round(admin, round).status() == 200
    for id in [anns_id, "nobody"] {
      expect refusal(grade_rest(mo, round, id, "unproven")) == "409 closed"
    }
  })
}

test "when moderators grade a publisher at the same time, each claim is counted once" {
  with_server(() => {
    (admin, ann) = (log_in("root"), sign_up("ann"))
    (staff, anns_id) = (["mo", "max"].map(name => appoint(admin, name)), id_of("ann"))
    round = open_round(admin, ["react", "vue", "koa"])
    _ = file_claims(ann, round, ["react: mine", "vue: mine", "koa: mine"])
    wait_for_grading()
    grades = ["weak", "strong"]
    counts = simulate(only: [], () => tasks.map_index(2, i => {
      grade_rest(staff[i], round, anns_id, grades[i]).int_at("changed")
    }))

    expect counts.sorted() == [0, 3]
    filed = ann.get("{round}/claims")
    for at in 0..3 {
      expect filed.text_at("claims.{at}.grade") == grades[if counts[0] == 3 { 0 } else { 1 }]
    }
  })
}

test "a moderator with a claim can't read or grade the evidence, and so can't take a rival's name" {
  with_server(() => {
    (admin, ann) = (log_in("root"), sign_up("ann"))
    (mo, round) = (appoint(admin, "mo"), open_round(admin, ["react"]))
    for person in [ann, mo] { _ = file_claims(person, round, ["react: I wrote it"]) }
    expect refusal(mo.get("{round}/evidence")) == "409 too_early"
    wait_for_grading()
    expect grade_claim(admin, round, id_of("ann"), "react", "strong").status() == 204
    expect grade_claim(admin, round, id_of("mo"), "react", "weak").status() == 204

    expect refusal(grade_claim(mo, round, id_of("ann"), "react", "unproven")) == "403 has_claims"
    expect refusal(grade_claim(mo, round, id_of("mo"), "react", "strong")) == "403 has_claims"
    expect refusal(grade_rest(mo, round, id_of("ann"), "unproven")) == "403 has_claims"
    expect refusal(mo.get("{round}/evidence")) == "403 has_claims"

    _ = close_round(admin, round)
    expect told_to([ann, mo], round) == ["awarded", "ann's react, by evidence"]
    expect refusal(mo.get("{round}/evidence")) == "403 has_claims"
  })
}

test "any claim keeps staff from grading that round, unless it's withdrawn, but not from closing" {
  with_server(() => {
    (admin, ann) = (log_in("root"), sign_up("ann"))
    mo = appoint(admin, "mo")
    (round, other) = (open_round(admin, ["react", "vue"]), open_round(admin, ["koa"]))
    _ = file_claims(admin, round, ["vue"])
    _ = file_claims(ann, round, ["react: I wrote it"])
    _ = file_claims(ann, other, ["koa: I wrote it"])
    _ = file_claims(mo, round, ["vue"])
    _ = file_claims(mo, round, [])
    wait_for_grading()
    expect refusal(grade_claim(admin, round, id_of("ann"), "react", "weak")) == "403 has_claims"
    expect grade_claim(mo, round, id_of("ann"), "react", "weak").status() == 204
    expect grade_next(admin, other, "weak").status() == 204

    expect close_round(admin, round).status() == 200
    expect told_to([admin], round) == ["awarded"] and told_to([ann], round) == ["awarded"]
  })
}

test "staff who shared a claimant's identity at the lock can't read or grade the evidence" {
  with_server(() => {
    Cast { admin, mo, ann, bo, .. } = new_cast()
    (round, other) = (
      open_round(admin, ["react"], verified_only: true),
      open_round(admin, ["vue"], verified_only: true),
    )
    _ = set_identity(admin, "mo", "acme.com")
    _ = file_claims(ann, round, ["react"])
    _ = file_claims(bo, round, ["react: mine"])
    _ = file_claims(bo, other, ["vue: mine"])
    wait_for_grading()
    for _ in 0..2 {
      expect refusal(mo.get("{round}/evidence")) == "403 has_claims"
      expect refusal(grade_claim(mo, round, id_of("bo"), "react", "unproven")) == "403 has_claims"
      expect refusal(grade_rest(mo, round, id_of("bo"), "unproven")) == "403 has_claims"
      expect remove_identity(admin, "mo").status() == 204
    }

    // His colleagues have no claim in the other round, and a new identity comes too late for it.
    _ = set_identity(admin, "mo", "bo.dev")
    expect grade_claim(mo, other, id_of("bo"), "vue", "weak").status() == 204

    expect grade_claim(admin, round, id_of("bo"), "react", "weak").status() == 204
    _ = close_round(admin, round)
    expect told_to([bo, ann], round) == ["awarded", "bo's react, by evidence"]
  })
}

test "a claimant's colleague who is only appointed after the lock is refused too" {
  with_server(() => {
    Cast { admin, ann, cy, .. } = new_cast()
    round = open_round(admin, ["react"], verified_only: true)
    _ = file_claims(ann, round, ["react: mine"])
    wait_for_grading()
    _ = remove_identity(admin, each("ann", "cy"))
    _ = set_role(admin, "cy", "moderator")
    expect refusal(cy.get("{round}/evidence")) == "403 has_claims"
  })
}
