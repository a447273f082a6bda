// The routes by which admins record who is behind an account.
import error
import json { Json }
import server/http { Request, Response }
import server/private_rows { Private }
import server/verbs { Verbs }
import ./access { Admin }
import ./paging { Listed, Wanted }
import ./state { Identity, State, Verified, database, most_accounts }

pub fn add_routes(edit router: http.Router<Text>) {
  router.write("PUT /members/:name/identity", set)
  router.write("DELETE /members/:name/identity", remove)
  router.read("GET /identities", list)
}

data NewIdentity is Json { identity: Identity }

fn set(caller: Admin, request: Request, name: Str, new: NewIdentity) -> Response {
  database.write(request, caller, (state, tx) => {
    member = error.found(tx.members.any_by_name(name))
    access.require_other_admin(tx.user_id, tx.role, member.id)
    verified = Verified { identity: new.identity, account_name: member.name }
    state.identities.put(member.id, Private(member.id, verified))
    if state.identities.count_by(it => it.identity, new.identity) > most_accounts {
      fail error.conflict("ten accounts have that identity already", "identity_full")
    }

    http.empty(204)
  })
}

fn remove(caller: Admin, request: Request, name: Str) -> Response {
  database.write(request, caller, (state, tx) => {
    member = error.found(tx.members.any_by_name(name))
    access.require_other_admin(tx.user_id, tx.role, member.id)
    state.identities.remove(member.id)
    http.empty(204)
  })
}

data IdentityView is Json { identity: Text, members: List<Text> }

fn list(caller: Admin, request: Request, wanted: Wanted) -> Listed<IdentityView> {
  database.read(request, state => page(state, caller, wanted))
}

// The cursor is the identity that starts the next page, so a page never ends among its accounts.
fn page(state: State, caller: Admin, wanted: Wanted) -> Listed<IdentityView> {
  var names_of = Map<Text, List<Text>>(), next: Text? = none
  for row in state.identities.all_by(it => it.identity).from(wanted.from) {
    Verified { identity, account_name } = access.read_as_admin(caller, row.value())
    if names_of.size == wanted.limit and not names_of.has(identity) {
      next = identity
      break
    }

    names_of.get_or_insert(identity, []).push(account_name)
  }

  items = names_of.map((identity, names) => IdentityView { identity, members: names.sorted() })
  Listed { items, next }
}
