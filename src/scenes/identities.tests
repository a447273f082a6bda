// The identities that admins give to accounts.
import tasks
import server/scenarios
import /src/main { with_server }
import ./clients { Cast, log_in, new_cast, refusal, remove_identity, set_identity, sign_up }

with scenarios

test "only an admin changes an identity, which has to be well formed and someone else's" {
  with_server(() => {
    Cast { admin, mo, .. } = new_cast()
    for (staff, member, status) in [(mo, "sock", 403), (admin, "root", 403), (admin, "no", 404)] {
      expect set_identity(staff, member, "sock.io").status() == status
      expect remove_identity(staff, member).status() == status
    }

    expect set_identity(admin, "ROOT", "sock.io").status() == 403
    expect mo.get("/identities").status() == 403
    for bad in ["Acme.com", "", "a_b", "a b", "é", "a".repeat(101)] {
      expect set_identity(admin, "sock", bad).status() == 400
    }

    for _ in 0..2 { expect remove_identity(admin, "sock").status() == 204 }
    for good in ["-", "0.z9", "a".repeat(100)] {
      expect set_identity(admin, "sock", good).status() == 204
    }
  })
}

test "ten accounts may share an identity, and an eleventh keeps what it had" {
  with_server(() => {
    admin = new_cast().admin
    for number in 0..8 {
      _ = sign_up("p{number}")
      expect set_identity(admin, "p{number}", "acme.com").status() == 204
    }

    expect set_identity(admin, "ann", "acme.com").status() == 204
    expect refusal(set_identity(admin, "bo", "acme.com")) == "409 identity_full"
    listed = admin.get("/identities")
    expect listed.int_at("items.size") == 2 and listed.text_at("items.0.identity") == "acme.com"
    expect listed.int_at("items.0.members.size") == 10
    expect listed.json_at("items.1") == `{"identity":"bo.dev","members":["bo"]}`

    expect remove_identity(admin, "cy").status() == 204
    expect set_identity(admin, "bo", "acme.com").status() == 204
    expect admin.get("/identities").int_at("items.size") == 1
  })
}

test "when several accounts are given an identity at once, only ten get it" {
  with_server(() => {
    admin = log_in("root")
    for number in 0..12 { _ = sign_up("p{number}") }
    for number in 3..12 { _ = set_identity(admin, "p{number}", "acme.com") }
    statuses = simulate(only: [], () => tasks.map_index(3, number => {
      set_identity(admin, "p{number}", "acme.com").status()
    }))

    expect statuses.sorted() == [204, 409, 409]
    expect admin.get("/identities").int_at("items.0.members.size") == 10
  })
}

test "identities are listed in byte order, a page at a time, each with all of its members" {
  with_server(() => {
    admin = new_cast().admin
    _ = sign_up("zed@example.com")
    _ = set_identity(admin, "zed@example.com", "acme.com")
    _ = set_identity(admin, "sock", "acme-x")
    first = admin.get("/identities?limit=2")
    expect first.json_at("items.0") == `{"identity":"acme-x","members":["sock"]}`
    expect first.json_at("items.1.members") == `["ann","cy","zed@example.com"]`
    expect admin.get("/identities?limit=1&from={first.text_at("next")}").body
      == `{"items":[{"identity":"bo.dev","members":["bo"]}],"next":null}`

    for cursor in ["%00", "A".repeat(20_000)] {
      expect admin.get("/identities?from={cursor}").int_at("items.size") == 3
    }
  })
}
