// Opening a round, and what anyone can see of it.
import server/scenarios { anonymous, wait }
import /src/main { with_server }
import ./clients { bad_field, change_registry, log_in, open_round, sign_up, try_to_open }

with scenarios

test "a round shows its terms and names to anyone, but not its seed" {
  with_server(() => {
    round = open_round(log_in("root"), ["vue", "react", "vue", "ember"], quota: 2)
    shown = anonymous().get(round)
    expect shown.int_at("quota") == 2 and shown.text_at("phase") == "claiming"
    expect shown.text_at("seed_hash").size == 64 and not shown.contains(`"seed"`)
    expect anonymous().get("/rounds").json_at("items.0") == shown.body

    page = anonymous().get("{round}/names?limit=2")
    expect page.json_at("items") == `["ember","react"]`
    expect anonymous().get("{round}/names?from={page.text_at("next")}").body
      == `{"items":["vue"],"next":null}`

    expect anonymous().get("/rounds/nope/names").status() == 404
    wait(1h)
    expect anonymous().get(round).text_at("phase") == "grading"
    expect not anonymous().get(round).contains(`"seed"`)
  })
}

test "a round needs an admin, sound terms, and names that have been freed" {
  with_server(() => {
    admin = log_in("root")
    expect try_to_open(sign_up("ann"), ["vue"]).status() == 403
    expect try_to_open(admin, []).status() == 400
    expect try_to_open(admin, ["vue"], quota: 0).text_at("field") == "quota"
    expect try_to_open(admin, ["vue"], deadline: Clock.now()).text_at("field") == "deadline"

    _ = change_registry(admin, "add", ["vue"])
    refused = try_to_open(admin, ["react", "vue"])
    expect refused.text_at("error") == "name_exists" and refused.text_at("field") == "names[1]"
    expect change_registry(admin, "remove", ["vue", "react"]).int_at("changed") == 1
    expect try_to_open(admin, ["react", "vue"]).status() == 201
  })
}

test "a title may have 200 characters, and a quota may be 50" {
  with_server(() => {
    admin = log_in("root")
    expect try_to_open(admin, ["vue"], quota: 50, title: "é".repeat(200)).status() == 201
    expect bad_field(try_to_open(admin, ["vue"], quota: 50, title: "é".repeat(201))) == "title"
    expect bad_field(try_to_open(admin, ["vue"], quota: 51, title: "é".repeat(200))) == "quota"
  })
}

test "rounds are listed from the newest, up to 1,000 to a page" {
  with_server(() => {
    admin = log_in("root")
    for title in ["A", "B", "C"] { _ = try_to_open(admin, ["vue"], title: title) }
    first = anonymous().get("/rounds?limit=2")
    expect first.int_at("items.size") == 2
    expect first.text_at("items.0.title") == "C" and first.text_at("items.1.title") == "B"

    last = anonymous().get("/rounds?limit=2&from={first.text_at("next")}")
    expect last.int_at("items.size") == 1 and last.text_at("items.0.title") == "A"
    expect last.json_at("next") == "null"

    expect anonymous().get("/rounds?limit=1000").status() == 200
    for limit in [0, 1001] {
      expect bad_field(anonymous().get("/rounds?limit={limit}")) == "limit"
    }
  })
}
