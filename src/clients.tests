// What the scenario tests do as each kind of caller.
import json
import server/scenarios { Reply, TestClient, anonymous, as_user }

pub const admin_settings: List<Text> = ["ADMIN_NAME=root", "ADMIN_PASSWORD=root password"]

pub fn sign_up(name: Str) -> TestClient {
  as_user(name).with_login(anonymous().post("/join", "name={name}&password={name}+password", :form))
}

pub fn log_in(name: Str) -> TestClient { as_user(name).with_login(send_login(name)) }

pub fn id_of(name: Str) -> Text { send_login(name).text_at("id") }

fn send_login(name: Str) -> Reply {
  anonymous().post("/login", "name={name}&password={name}+password", :form)
}

// Sends names to /registry/add or /registry/remove.
pub fn change_registry(client: TestClient, verb: Str, names: List<Text>) -> Reply {
  client.post("/registry/{verb}", json.object().put("names", names).finish())
}

pub fn try_to_open(client: TestClient, names: List<Text>, quota: Int, lasts: Duration) -> Reply {
  terms = json.object().put("title", "Spring").put("quota", quota)
  client.post("/rounds", terms.put("deadline", Clock.now() + lasts).put("names", names).finish())
}

// Opens a round that takes claims for an hour, and returns its path.
pub fn open_round(admin: TestClient, names: List<Text>, quota: Int = 1) -> Text {
  "/rounds/{try_to_open(admin, names, quota, 1h).text_at("id")}"
}

// The same, for verified publishers only.
pub fn open_verified(admin: TestClient, names: List<Text>, quota: Int = 1) -> Text {
  terms = json.object().put("title", "Spring").put("quota", quota).put("verified_only", true)
  body = terms.put("deadline", Clock.now() + 1h).put("names", names).finish()
  "/rounds/{admin.post("/rounds", body).text_at("id")}"
}

pub fn extend_round(admin: TestClient, round: Str, deadline: Moment) -> Reply {
  admin.put("{round}/deadline", json.object().put("deadline", deadline).finish())
}

// The identity that's shown with a publisher's claims.
pub fn identity_in(publisher: TestClient, round: Str) -> Text? {
  filed = publisher.get("{round}/claims")
  if filed.contains(`"identity"`) { filed.text_at("identity") } else { none }
}

data Choice is json.Json { name: Text, evidence: Text? }

// Each choice is a name, or a name and its evidence, as in "vue: I wrote it".
pub fn file_claims(publisher: TestClient, round: Str, choices: [Str]) -> Reply {
  claims = choices.map(choice => {
    (name, evidence) = choice.cut_text(": ")
    Choice { name, evidence }
  })

  publisher.put("{round}/claims", json.object().put("claims", claims).finish())
}

pub fn set_role(admin: TestClient, member: Str, role: Str) -> Reply {
  admin.put("/members/{member}/role", json.object().put("role", role).finish())
}

pub fn set_identity(admin: TestClient, member: Str, identity: Str) -> Reply {
  admin.put("/members/{member}/identity", json.object().put("identity", identity).finish())
}

pub fn remove_identity(admin: TestClient, member: Str) -> Reply {
  admin.delete("/members/{member}/identity")
}

pub fn appoint(admin: TestClient, name: Str) -> TestClient {
  moderator = sign_up(name)
  expect set_role(admin, name, "moderator").status() == 204
  moderator
}

pub fn grade_claim(staff: TestClient, round: Str, publisher: Str, name: Str, grade: Str) -> Reply {
  path = "{round}/evidence/{id_of(publisher)}/{name}"
  staff.put(path, json.object().put("grade", grade).finish())
}

// Grades all of a publisher's evidence that's waiting.
pub fn grade_rest(staff: TestClient, round: Str, publisher_id: Str, grade: Str) -> Reply {
  staff.put("{round}/evidence/{publisher_id}", json.object().put("grade", grade).finish())
}

// The status and the code of a refusal, as in "409 too_late".
pub fn refusal(reply: Reply) -> Text { "{reply.status()} {reply.text_at("error")}" }

// Grades the first claim that's waiting.
pub fn grade_next(moderator: TestClient, round: Str, grade: Str) -> Reply {
  waiting = moderator.get("{round}/evidence?ungraded=true")
  path = "{round}/evidence/{waiting.text_at("items.0.publisher")}/{waiting.text_at("items.0.name")}"
  moderator.put(path, json.object().put("grade", grade).finish())
}

pub fn close_round(admin: TestClient, round: Str) -> Reply { admin.post("{round}/close", "") }

// Grades each claim that's waiting as its evidence says, so "vue: weak" is graded weak.
pub fn grade_all(moderator: TestClient, round: Str) {
  loop {
    waiting = moderator.get("{round}/evidence?ungraded=true")
    if waiting.int_at("items.size") == 0 { return }
    expect grade_next(moderator, round, waiting.text_at("items.0.evidence")).status() == 204
  }
}

// How each of a publisher's claims ended, in their order of preference.
pub fn outcomes(publisher: TestClient, round: Str) -> List<Text> {
  filed = publisher.get("{round}/claims")
  List.filled_by(filed.int_at("claims.size"), at => filed.text_at("claims.{at}.outcome.type"))
}
