// The steps that the scenes share: what each kind of caller does, and the passing of time.
import codec
import json
import sha256
import time
import server/scenarios { Reply, TestClient, anonymous, as_user, wait }

pub fn sign_up(name: Str) -> TestClient {
  as_user(name).with_login(anonymous().post("/join", "name={name}&password={name}+password", :form))
}

pub fn log_in(name: Str) -> TestClient { as_user(name).with_login(send_login(name)) }

pub fn id_of(name: Str) -> Text { send_login(name).text_at("id") }

fn send_login(name: Str) -> Reply {
  anonymous().post("/login", "name={name}&password={name}+password", :form)
}

// Sends names to /registry/add or /registry/remove.
pub fn change_registry(client: TestClient, verb: Str, names: List<Text>) -> Reply {
  client.post("/registry/{verb}", json.object().put("names", names).finish())
}

// `verified_only` is only sent if it's given.
pub fn try_to_open(
  client: TestClient,
  names: List<Text>,
  quota: Int = 1,
  deadline: Moment? = none,
  verified_only: Bool? = none,
  title: Str = "Spring",
) -> Reply {
  terms = Terms { title, quota, deadline: deadline else Clock.now() + 1h, names, verified_only }
  client.post("/rounds", json.encode(terms))
}

data Terms is json.Json {
  title: Text,
  quota: Int,
  deadline: Moment,
  names: List<Text>,
  verified_only: Bool?,
}

// Returns the round's path. It takes claims for an hour, unless it's given a deadline.
pub fn open_round(
  admin: TestClient,
  names: List<Text>,
  quota: Int = 1,
  deadline: Moment? = none,
  verified_only: Bool? = none,
) -> Text {
  "/rounds/{try_to_open(admin, names, quota, deadline, verified_only).text_at("id")}"
}

pub fn extend_round(admin: TestClient, round: Str, deadline: Moment) -> Reply {
  admin.put("{round}/deadline", json.object().put("deadline", deadline).finish())
}

// The identity that's shown with an account's claims.
pub fn identity_in(client: TestClient, round: Str) -> Text? {
  filed = client.get("{round}/claims")
  if filed.contains(`"identity"`) { filed.text_at("identity") } else { none }
}

data Choice is json.Json { name: Text, evidence: Text? }

// Each choice is a name, or a name and its evidence, as in "vue: I wrote it".
pub fn file_claims(client: TestClient, round: Str, choices: [Str]) -> Reply {
  claims = choices.map(choice => {
    (name, evidence) = choice.cut_text(": ")
    Choice { name, evidence }
  })

  client.put("{round}/claims", json.object().put("claims", claims).finish())
}

pub fn set_role(admin: TestClient, member: Str, role: Str) -> Reply {
  admin.put("/members/{member}/role", json.object().put("role", role).finish())
}

pub fn set_identity(admin: TestClient, member: Str, identity: Str) -> Reply {
  admin.put("/members/{member}/identity", json.object().put("identity", identity).finish())
}

pub fn remove_identity(admin: TestClient, member: Str) -> Reply {
  admin.delete("/members/{member}/identity")
}

pub fn appoint(admin: TestClient, name: Str) -> TestClient {
  moderator = sign_up(name)
  expect set_role(admin, name, "moderator").status() == 204
  moderator
}

pub fn grade_claim(staff: TestClient, round: Str, account_id: Str, name: Str, grade: Str) -> Reply {
  staff.put("{round}/evidence/{account_id}/{name}", json.object().put("grade", grade).finish())
}

// Grades all of an account's evidence that's waiting.
pub fn grade_rest(staff: TestClient, round: Str, account_id: Str, grade: Str) -> Reply {
  staff.put("{round}/evidence/{account_id}", json.object().put("grade", grade).finish())
}

// The status and the code of a refusal, as in "409 too_late".
pub fn refusal(reply: Reply) -> Text { "{reply.status()} {reply.text_at("error")}" }

// The field that's blamed in a reply, which has to be a 400.
pub fn bad_field(reply: Reply) -> Text {
  expect reply.status() == 400
  reply.text_at("field")
}

// Grades the first claim that's waiting.
pub fn grade_next(moderator: TestClient, round: Str, grade: Str) -> Reply {
  waiting = moderator.get("{round}/evidence?ungraded=true")
  (account_id, name) = (waiting.text_at("items.0.publisher"), waiting.text_at("items.0.name"))
  grade_claim(moderator, round, account_id, name, grade)
}

pub fn close_round(admin: TestClient, round: Str) -> Reply { admin.post("{round}/close", "") }

// Grades each claim that's waiting as its evidence says, so "vue: weak" is graded weak.
pub fn grade_all(moderator: TestClient, round: Str) {
  loop {
    waiting = moderator.get("{round}/evidence?ungraded=true")
    if waiting.int_at("items.size") == 0 { return }
    expect grade_next(moderator, round, waiting.text_at("items.0.evidence")).status() == 204
  }
}

// How each of these people's claims ended, in their order of preference. That's the outcome's type,
// or for a rival, who has to be one of them, a text such as "bo's vue, by lot".
pub fn told_to(people: [TestClient], round: Str) -> List<Text> {
  people.flat_map(person => {
    filed = person.get("{round}/claims")
    List.filled_by(filed.int_at("claims.size"), at => {
      field = "claims.{at}.outcome"
      if filed.text_at("{field}.type") != "rival" { return filed.text_at("{field}.type") }
      rival = people.first_where(it => id_of(it.name) == filed.text_at("{field}.publisher"))
        else panic("a stranger is blamed")
      "{rival.name}'s {filed.text_at("{field}.name")}, by {filed.text_at("{field}.decided_by")}"
    })
  })
}

pub fn hash(text: Str) -> Text { codec.hex(sha256.sha256(text)) }

pub fn lot(seed: Str, publisher: Str) -> Text { hash("{seed}:{publisher}") }

// Lets a new round's hour pass, and the three seconds in which staff may still be too early.
pub fn wait_for_grading() { wait(1h + 3s) }

// A time such as "13:00", on the day that a scene begins.
pub fn today(clock: Str) -> Moment {
  time.parse("2027-03-01T{clock}:00Z") else panic("a valid time")
}

pub data Cast {
  admin: TestClient,
  mo: TestClient,
  ann: TestClient,
  bo: TestClient,
  cy: TestClient,
  sock: TestClient,
}

// Ann and Cy are acme.com, and Bo is bo.dev. Sock, the moderator Mo and the admin have no identity.
// Cy signs up before Ann, so that their ids aren't in the order of their names.
pub fn new_cast() -> Cast {
  (admin, cy, bo, ann) = (log_in("root"), sign_up("cy"), sign_up("bo"), sign_up("ann"))
  for (name, identity) in [("cy", "acme.com"), ("bo", "bo.dev"), ("ann", "acme.com")] {
    expect set_identity(admin, name, identity).status() == 204
  }

  Cast { admin, mo: appoint(admin, "mo"), ann, bo, cy, sock: sign_up("sock") }
}
