// Accounts, and the roles that admins give them.
import server/scenarios
import /src/main { with_server }
import ./clients {
  file_claims, grade_claim, id_of, log_in, open_round, refusal, set_identity, set_role, sign_up,
  wait_for_grading,
}

with scenarios

test "only an admin appoints a moderator, who can't grade their own claim" {
  with_server(() => {
    (admin, mo) = (log_in("root"), sign_up("mo"))
    round = open_round(admin, ["vue"])
    _ = file_claims(mo, round, ["vue: I wrote it"])
    _ = set_role(admin, "mo", "moderator")
    expect set_role(mo, "mo", "admin").status() == 403
    expect set_role(admin, "nobody", "moderator").status() == 404

    wait_for_grading()
    expect refusal(grade_claim(mo, round, id_of("mo"), "vue", "strong")) == "403 has_claims"
    _ = set_role(admin, "mo", "publisher")
    expect refusal(mo.get("{round}/evidence")) == "403 forbidden"
  })
}

test "a member can be appointed, and dismissed, whatever name they signed up with" {
  with_server(() => {
    name = each("mo", "Mo.Smith", "mo@example.com")
    (admin, member) = (log_in("root"), sign_up(name))
    round = open_round(admin, ["vue"])
    wait_for_grading()
    expect set_role(admin, name, "moderator").status() == 204
    expect member.get("{round}/evidence").status() == 200
    expect set_role(admin, name, "publisher").status() == 204
    expect member.get("{round}/evidence").status() == 403
  })
}

test "logging out ends one session, and leaves the account's others and its claims" {
  with_server(() => {
    (first, second) = (sign_up("ann"), log_in("ann"))
    round = open_round(log_in("root"), ["vue"])
    expect file_claims(first, round, ["vue"]).status() == 204
    expect first.post("/logout", "").status() == 204
    expect file_claims(first, round, []).status() == 401
    expect second.get("{round}/claims").text_at("claims.0.name") == "vue"
  })
}

test "an admin can't be dismissed, but can be given an identity" {
  with_server(() => {
    (admin, _) = (log_in("root"), sign_up("al"))
    expect set_role(admin, "al", "admin").status() == 204
    expect refusal(set_role(admin, "al", "publisher")) == "403 outranked"
    expect set_identity(admin, "al", "al.dev").status() == 204
  })
}
