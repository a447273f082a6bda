// The names that exist, and how awards and imports keep each other's lookalikes out.
import tasks
import server/scenarios { anonymous, kill, start }
import /src/main { with_server }
import ./clients {
  change_registry, close_round, file_claims, log_in, open_round, sign_up, told_to, wait_for_grading,
}

with scenarios

test "an admin imports names, which survive a crash" {
  with_server(() => {
    admin = log_in("root")
    expect change_registry(admin, "add", ["react", "vue", "react"]).int_at("changed") == 2
    expect change_registry(admin, "add", ["svelte", "not a name"]).status() == 400
    expect change_registry(sign_up("ann"), "add", ["svelte"]).status() == 403
    expect change_registry(anonymous(), "add", ["svelte"]).status() == 401

    kill()
    start([])
    expect change_registry(admin, "add", ["react", "svelte"]).int_at("changed") == 1
  })
}

test "anyone can ask which existing names look like a name" {
  with_server(() => {
    _ = change_registry(log_in("root"), "add", ["react", "re-act", "raect", "preact"])
    expect anonymous().get("/names/react").body
      == `{"name":"react","exists":true,"lookalikes":["raect","re-act"]}`

    expect anonymous().get("/names/reatc").body
      == `{"name":"reatc","exists":false,"lookalikes":["re-act","react"]}`
  })
}

test "an awarded name keeps its lookalikes out of other rounds and out of the registry" {
  with_server(() => {
    (admin, ann, bo) = (log_in("root"), sign_up("ann"), sign_up("bo"))
    (first, second) = (open_round(admin, ["vue"]), open_round(admin, ["vue", "veu"]))
    _ = file_claims(ann, first, ["vue"])
    _ = file_claims(bo, second, ["vue", "veu"])
    wait_for_grading()
    for round in [first, second] { _ = close_round(admin, round) }
    expect told_to([bo], second) == ["existing_name", "existing_name"]

    expect change_registry(admin, "add", ["vue"]).int_at("changed") == 0
    expect change_registry(admin, "add", ["ember", "v.ue"]).text_at("field") == "names[1]"
    expect anonymous().get("/names/ember").json_at("exists") == "false"

    // This is README.md's way to record such a name.
    _ = change_registry(admin, "remove", ["vue"])
    expect change_registry(admin, "add", ["vue", "v.ue"]).int_at("changed") == 2
    expect told_to([ann], first) == ["awarded"]
  })
}

test "two rounds that close at once, during an import, never yield two lookalikes" {
  with_server(() => {
    (admin, ann) = (log_in("root"), sign_up("ann"))
    paths = ["vue", "v-ue"].map(name => {
      round = open_round(admin, [name])
      _ = file_claims(ann, round, [name])
      round
    })

    wait_for_grading()
    statuses = simulate(only: [], () => tasks.map_index(4, i => {
      if i < 3 {
        close_round(admin, paths[i % 2]).status()
      } else {
        change_registry(admin, "add", ["v.ue"]).status()
      }
    }))

    expect [statuses[0], statuses[2]].sorted() == [200, 409] and statuses[1] == 200
    expect anonymous().get("/names/v_ue").int_at("lookalikes.size") == 1
  })
}

test "a name is only removed as it's spelled, so a round may release one that nobody can win" {
  with_server(() => {
    (admin, ann) = (log_in("root"), sign_up("ann"))
    _ = change_registry(admin, "add", ["Left-Pad"])
    removal = change_registry(admin, "remove", ["left-pad"])
    expect removal.status() == 200 and removal.int_at("changed") == 0

    round = open_round(admin, ["left-pad"])
    expect file_claims(ann, round, ["left-pad"]).status() == 204
    wait_for_grading()
    _ = close_round(admin, round)
    expect ann.get("{round}/claims").json_at("claims.0.outcome")
      == `{"type":"existing_name","name":"Left-Pad"}`
    expect anonymous().get("{round}/results").json_at("items")
      == `[{"names":["left-pad"],"awards":[]}]`
  })
}
