// Signing up, logging in, and appointing moderators.
import error
import json { Json }
import server/http { Anyone, NoLimit, Request, Response, SignedIn }
import server/members
import server/verbs { Verbs }
import ./access { Admin, Role }
import ./lobby
import ./state { database }

pub fn add_routes(edit router: http.Router<Text>) {
  router.write("POST /logout", log_out)
  router.write("PUT /members/:name/role", set_role)

  // These hash a password, so they get a longer time limit.
  router.with(members.slow, group => {
    group.write("POST /join", join)
    group.write("POST /login", log_in)
  })
}

// server/members limits how often these two are called.
fn join(_: Anyone<NoLimit>, request: Request, body: http.Body) -> Response {
  _seat = lobby.enter(:login, body)
  members.sign_up_by_name(request, database)
}

fn log_in(_: Anyone<NoLimit>, request: Request, body: http.Body) -> Response {
  _seat = lobby.enter(:login, body)
  members.log_in_by_name(request, database)
}

fn log_out(caller: SignedIn<Text>, request: Request) -> Response {
  members.log_out(request, caller, database)
}

data NewRole is Json { role: Role }

// The library refuses to change another admin's role, or the caller's own.
fn set_role(caller: Admin, request: Request, name: Str, new: NewRole) -> Response {
  database.write(request, caller, (_, tx) => {
    // No mail is sent here, so a name that's an email address is never confirmed.
    member = error.found(tx.members.any_by_name(name))
    members.set_role(edit tx, member.id, new.role.level, members.as_staff(caller), database)
    http.empty(204)
  })
}
