// These tests run the real server on a simulated network, disk and clock.
import server/scenarios { anonymous, kill, start }
import ./clients { admin_settings, change_registry, log_in, sign_up }

with scenarios

fn with_server(scene: fn()) { scenarios.run(main, settings: admin_settings, scene) }

test "an admin imports names, which survive a crash" {
  with_server(() => {
    admin = log_in("root")
    expect change_registry(admin, "add", ["react", "vue", "react"]).int_at("changed") == 2
    expect change_registry(admin, "add", ["svelte", "not a name"]).status() == 400
    expect change_registry(sign_up("ann"), "add", ["svelte"]).status() == 403
    expect change_registry(anonymous(), "add", ["svelte"]).status() == 401

    kill()
    start([])
    expect change_registry(admin, "add", ["react", "svelte"]).int_at("changed") == 1
  })
}

test "anyone can ask which existing names look like a name" {
  with_server(() => {
    _ = change_registry(log_in("root"), "add", ["react", "re-act", "raect", "preact"])
    expect anonymous().get("/names/react").body
      == `{"name":"react","exists":true,"lookalikes":["raect","re-act"]}`

    expect anonymous().get("/names/reatc").body
      == `{"name":"reatc","exists":false,"lookalikes":["re-act","react"]}`
  })
}
