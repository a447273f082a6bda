// Accounts, and the roles that admins give them.
import server/scenarios
import /src/main { with_server }
import ./clients {
  file_claims, grade_claim, id_of, log_in, open_round, refusal, set_role, sign_up, wait_for_grading,
}

with scenarios

test "only an admin appoints a moderator, who can't grade their own claim" {
  with_server(() => {
    (admin, mo) = (log_in("root"), sign_up("mo"))
    round = open_round(admin, ["vue"])
    _ = file_claims(mo, round, ["vue: I wrote it"])
    _ = set_role(admin, "mo", "moderator")
    expect set_role(mo, "mo", "admin").status() == 403
    expect set_role(admin, "nobody", "moderator").status() == 404

    wait_for_grading()
    expect refusal(grade_claim(mo, round, id_of("mo"), "vue", "strong")) == "403 has_claims"
    _ = set_role(admin, "mo", "publisher")
    expect refusal(mo.get("{round}/evidence")) == "403 forbidden"
  })
}

test "a member can be appointed, and dismissed, whatever name they signed up with" {
  with_server(() => {
    name = each("mo", "Mo.Smith", "mo@example.com")
    (admin, member) = (log_in("root"), sign_up(name))
    round = open_round(admin, ["vue"])
    wait_for_grading()
    expect set_role(admin, name, "moderator").status() == 204
    expect member.get("{round}/evidence").status() == 200
    expect set_role(admin, name, "publisher").status() == 204
    expect member.get("{round}/evidence").status() == 403
  })
}
