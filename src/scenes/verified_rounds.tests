// Rounds that go by the identities at their lock. grading.tests has who may grade one.
import tasks
import server/scenarios { anonymous, kill, start, wait }
import /src/main { with_server }
import ./clients {
  Cast, change_registry, close_round, file_claims, grade_all, grade_claim, grade_rest, id_of,
  identity_in, log_in, lot, new_cast, open_round, refusal, remove_identity, set_identity, sign_up,
  told_to, wait_for_grading,
}

with scenarios

test "a verified round shows the caller's present identity, and from its lock the one that counts" {
  with_server(() => {
    Cast { admin, ann, bo, sock, .. } = new_cast()
    round = open_round(admin, ["vue"], verified_only: true)
    expect anonymous().get(round).json_at("verified_only") == "true"
    expect bo.get("{round}/claims").body == `{"claims":[],"identity":"bo.dev"}`
    expect sock.get("{round}/claims").body == `{"claims":[]}`
    _ = set_identity(admin, "bo", "bo.org")
    expect identity_in(bo, round) == some("bo.org")

    wait_for_grading()
    later = open_round(admin, ["vue"], verified_only: true)
    _ = remove_identity(admin, "ann")
    for name in ["bo", "sock"] { _ = set_identity(admin, name, "sock.io") }
    scenarios.power_loss()
    scenarios.move_clock(-30m)
    start([])
    expect [ann, bo, sock].map(it => identity_in(it, round) else "") == ["acme.com", "bo.org", ""]
    expect [ann, bo, sock].map(it => identity_in(it, later) else "") == ["", "sock.io", "sock.io"]
  })
}

test "in a round that isn't verified, identities play no part" {
  with_server(() => {
    Cast { admin, mo, ann, cy, sock, .. } = new_cast()
    round = open_round(admin, ["react", "vue", "koa"])
    expect anonymous().get(round).json_at("verified_only") == "false"
    _ = set_identity(admin, "mo", "acme.com")
    _ = file_claims(ann, round, ["react"])
    _ = file_claims(cy, round, ["vue"])
    _ = file_claims(sock, round, ["koa: mine"])
    expect identity_in(ann, round) is none
    wait_for_grading()
    expect grade_claim(mo, round, id_of("sock"), "koa", "weak").status() == 204
    expect close_round(admin, round).status() == 200
    for person in [ann, cy, sock] {
      expect told_to([person], round) == ["awarded"] and identity_in(person, round) is none
    }

    expect not anonymous().get("{round}/results").contains("identity")
  })
}

test "an account with no identity blocks nobody, and its evidence doesn't hold up closing" {
  with_server(() => {
    Cast { admin, mo, bo, sock, .. } = new_cast()
    round = open_round(admin, ["react", "vue"], verified_only: true)
    _ = file_claims(sock, round, ["react: mine", "vue"])
    _ = file_claims(bo, round, ["react"])
    wait_for_grading()
    for query in ["", "?ungraded=true"] {
      expect mo.get("{round}/evidence{query}").body == `{"items":[],"next":null}`
    }

    expect grade_claim(mo, round, id_of("sock"), "react", "strong").status() == 404
    expect grade_rest(mo, round, id_of("sock"), "strong").body == `{"changed":0}`

    expect close_round(admin, round).status() == 200
    expect told_to([bo], round) == ["awarded"]
    expect told_to([sock], round) == ["unverified", "unverified"]
    expect sock.get("{round}/claims").json_at("claims.0")
      == `{"name":"react","evidence":"mine","outcome":{"type":"unverified"}}`
    results = anonymous().get("{round}/results")
    expect results.int_at("items.size") == 1 and results.json_at("items.0.names") == `["react"]`
    expect results.text_at("items.0.awards.0.publisher") == id_of("bo")
    expect results.text_at("items.0.awards.0.identity") == "bo.dev"
  })
}

test "being unverified comes before an existing name, and still keeps staff from the evidence" {
  with_server(() => {
    Cast { admin, mo, .. } = new_cast()
    _ = change_registry(admin, "add", ["lodash"])
    round = open_round(admin, ["l0dash"], verified_only: true)
    _ = file_claims(mo, round, ["l0dash"])
    wait_for_grading()
    expect refusal(mo.get("{round}/evidence")) == "403 has_claims"
    _ = close_round(admin, round)
    expect told_to([mo], round) == ["unverified"]
  })
}

test "colleagues' lists become one, by rank and then by name, with one quota" {
  with_server(() => {
    Cast { admin, ann, cy, .. } = new_cast()
    round = open_round(admin, ["koa", "express", "react", "vue"], quota: 3, verified_only: true)
    _ = file_claims(cy, round, ["koa", "express"])
    _ = file_claims(ann, round, ["react", "vue"])
    wait_for_grading()
    _ = close_round(admin, round)
    expect told_to([ann], round) == ["awarded", "awarded"]
    expect told_to([cy], round) == ["awarded", "quota_full"]
    for (person, names) in [(ann, ["react", "vue"]), (cy, ["koa", "express"])] {
      filed = person.get("{round}/claims")
      expect filed.text_at("identity") == "acme.com"
      for at, name in names { expect filed.text_at("claims.{at}.name") == name }
    }
  })
}

test "rank decides between colleagues' lookalikes, unless a rival makes a circle" {
  with_server(() => {
    Cast { admin, mo, ann, bo, cy, .. } = new_cast()
    (round, has_rival) =
      (open_round(admin, ["left-pad", "leftpad"], quota: 2, verified_only: true), each(false, true))
    _ = file_claims(ann, round, ["left-pad"])
    _ = file_claims(cy, round, ["leftpad: strong"])
    if has_rival { _ = file_claims(bo, round, ["left-pad: moderate"]) }
    wait_for_grading()
    grade_all(mo, round)
    _ = close_round(admin, round)
    expected: List<Text> = if has_rival {
      ["cy's leftpad, by evidence", "awarded", "cy's leftpad, by evidence"]
    } else {
      ["awarded", "ann's left-pad, by preference"]
    }

    expect told_to([ann, cy, bo], round) == expected
  })
}

test "colleagues who claim the same name have one lot between them, which is their identity's" {
  with_server(() => {
    Cast { admin, ann, bo, cy, .. } = new_cast()
    var winners = Set<Text>()
    while winners.size < 2 {
      _ = change_registry(admin, "remove", ["react"])
      round = open_round(admin, ["react"], verified_only: true)
      for person in [cy, bo, ann] { _ = file_claims(person, round, ["react"]) }
      wait_for_grading()
      seed = close_round(admin, round).text_at("seed")
      told = told_to([ann, cy, bo], round)
      if lot(seed, "acme.com") < lot(seed, "bo.dev") {
        expect told == ["awarded", "ann's react, by preference", "ann's react, by lot"]
        winners.add("ann")
      } else {
        expect told == ["bo's react, by lot", "bo's react, by lot", "awarded"]
        winners.add("bo")
      }
    }
  })
}

test "a round is settled by the identities at its lock, whatever happens to them afterwards" {
  with_server(() => {
    Cast { admin, ann, bo, cy, sock, .. } = new_cast()
    round = open_round(admin, ["react", "express", "koa", "vue"], verified_only: true)
    for (person, name) in [(ann, "react"), (cy, "express"), (bo, "koa"), (sock, "vue")] {
      _ = file_claims(person, round, [name])
    }

    _ = set_identity(admin, "sock", "sock.io")
    _ = remove_identity(admin, "bo")
    wait_for_grading()
    _ = remove_identity(admin, "sock")
    _ = set_identity(admin, "bo", "bo.dev")
    _ = set_identity(admin, "cy", "cy.dev")
    kill()
    start([])

    _ = close_round(admin, round)
    expect told_to([ann, sock, cy, bo], round) == ["awarded", "awarded", "quota_full", "unverified"]
    expect identity_in(cy, round) == some("acme.com") and identity_in(bo, round) is none
    results = anonymous().get("{round}/results")
    expect results.text_at("items.2.awards.0.publisher") == id_of("sock")
    expect results.text_at("items.2.awards.0.identity") == "sock.io"
  })
}

test "whatever fails around the lock, a round goes by the identities that staff were shown" {
  with_server(() => {
    (admin, ann) = (log_in("root"), sign_up("ann"))
    (round, deadline) = (open_round(admin, ["vue"], verified_only: true), Clock.now() + 1h)
    _ = file_claims(ann, round, ["vue: weak"])
    wait(deadline - Clock.now())
    replies = simulate(() => tasks.map_index(3, i => {
      wait(150ms * (i + 1))
      if i == 0 { set_identity(admin, "ann", "acme.com") } else { admin.get("{round}/evidence") }
    }))

    scenarios.power_loss()
    start([])
    wait(3s)
    counts = identity_in(ann, round) is not none
    for shown in replies[1..].filter(reply => reply.end is :status(200)) {
      expect shown.int_at("items.size") == Int(counts)
    }

    _ = if counts { remove_identity(admin, "ann") } else { set_identity(admin, "ann", "acme.com") }
    grade_all(admin, round)
    _ = close_round(admin, round)
    expect told_to([ann], round) == [if counts { "awarded" } else { "unverified" }]
  })
}
