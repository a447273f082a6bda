// The routes for the names that exist, and so can't be given out.
import error
import json { Json }
import server/http { Anyone, Request, Response }
import server/verbs { Verbs }
import ./access { Admin }
import ./names { Name, NameList }
import ./state { database }

// For a route whose body holds a NameList.
pub const bulk = http.Options { max_body: 2_000_000, cpu: 20s, time_limit: 60s }

pub fn add_routes(edit router: http.Router<Text>) {
  router.read("GET /names/:name", show)
  router.with(bulk, group => {
    group.write("POST /registry/add", add)
    group.write("POST /registry/remove", remove)
  })
}

data NameView is Json { name: Text, exists: Bool, lookalikes: List<Text> }

fn show(_: Anyone, request: Request, name: Name) -> NameView {
  database.read(request, state => NameView {
    name,
    exists: state.registry.has(name),
    lookalikes: state.listed_lookalikes(name).filter(other => other != name).keys().sorted(),
  })
}

data Batch is Json { names: NameList }
data Changed is Json { changed: Int }

// A name that's already there is left as it is, so an import can be run again.
fn add(caller: Admin, request: Request, batch: Batch) -> Response {
  database.write(request, caller, (state, tx) => {
    access.require_admin(tx.role)
    size_before = state.registry.size()
    for at, name in batch.names {
      if state.registry.has(name) { continue }
      if state.has_awarded_lookalike(name) {
        fail error.with_field(
          error.conflict("is like an awarded name", "confusable"),
          "names[{at}]",
        )
      }

      state.registry.insert(name, :imported)
    }

    http.json_of(200, Changed { changed: state.registry.size() - size_before })
  })
}

// Frees names that were abandoned, so that a round can release them.
fn remove(caller: Admin, request: Request, batch: Batch) -> Response {
  database.write(request, caller, (state, tx) => {
    access.require_admin(tx.role)
    size_before = state.registry.size()
    for name in batch.names { state.registry.remove(name) }
    http.json_of(200, Changed { changed: size_before - state.registry.size() })
  })
}
