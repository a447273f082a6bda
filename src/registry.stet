// The routes for the names that exist, and so can't be given out.
import error
import json { Json }
import server/http { Anyone, Request, Response }
import server/verbs { Verbs }
import ./access { Admin }
import ./names { Name, NameList }
import ./state { State, database }

// For a route whose body holds a NameList.
pub const bulk = http.Options { max_body: 2_000_000, cpu: 20s, time_limit: 60s }

pub fn add_routes(edit router: http.Router<Text>) {
  router.read("GET /names/:name", show)
  router.with(bulk, group => {
    group.write("POST /registry/add", add)
    group.write("POST /registry/remove", remove)
  })
}

data NameView is Json { name: Text, exists: Bool, lookalikes: List<Text> }

fn show(_: Anyone, request: Request, name: Name) -> NameView {
  database.read(request, state => NameView {
    name,
    exists: state.registry.has(name),
    lookalikes: state.listed_lookalikes(name).filter(other => other != name).keys().sorted(),
  })
}

data Batch is Json { names: NameList }
data Changed is Json { changed: Int }

// A name that's already there is left as it is, so an import can be run again.
fn add(caller: Admin, request: Request, batch: Batch) -> Response {
  database.write(request, caller, (state, tx) => {
    access.require_admin(tx.role)
    size_before = state.registry.size()
    import_names(edit state, batch.names)
    http.json_of(200, Changed { changed: state.registry.size() - size_before })
  })
}

fn import_names(edit state: State, names: [Name]) {
  claim only_imports(old state, state)
  claim every id: Text {
    every publisher: Text {
      state.award_count(id, publisher) == (old state).award_count(id, publisher)
    }
  }

  for at, name in names {
    if state.registry.has(name) { continue }
    if state.has_awarded_lookalike(name) {
      fail error.with_field(error.conflict("is like an awarded name", "confusable"), "names[{at}]")
    }

    state.registry.insert(name, :imported)
  }
}

// Whether each name that differs is newly imported, and isn't like any award.
spec fn only_imports(before: State, after: State) -> Bool {
  every name: Text {
    after.registry.row(name) == before.registry.row(name)
      or (before.registry.row(name) is none
        and after.registry.row(name) is some(:imported)
        and not before.has_award_like(name))
  }
}

// Frees names that were abandoned, so that a round can release them.
fn remove(caller: Admin, request: Request, batch: Batch) -> Response {
  database.write(request, caller, (state, tx) => {
    access.require_admin(tx.role)
    size_before = state.registry.size()
    remove_names(edit state, batch.names)
    http.json_of(200, Changed { changed: size_before - state.registry.size() })
  })
}

fn remove_names(edit state: State, names: [Name]) {
  claim every name: Text {
    state.registry.row(name) is none or state.registry.row(name) == (old state).registry.row(name)
  }

  claim every id: Text {
    every publisher: Text {
      state.award_count(id, publisher) <= (old state).award_count(id, publisher)
    }
  }

  for name in names { state.registry.remove(name) }
}
