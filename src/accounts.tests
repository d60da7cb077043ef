import tasks
import server/scenarios { anonymous, kill, start, wait }
import ./scenes {
  admin, check_in, cut, loaded, new_account, refusal, with_key, with_server, with_shop,
}

with scenarios

const new_inspector = `{"name":"ida","role":"inspector"}`

test "only the admin adds accounts" {
  with_server(() => {
    expect anonymous().post("/accounts", new_inspector).status() == 401
    expect with_key("guesser", "a-guess-at-a-key").post("/accounts", new_inspector).status() == 401
    for role in ["machine", "engineer", "inspector"] {
      expect refusal(new_account(role, role).post("/accounts", new_inspector)) == "403 wrong_role"
    }

    expect admin().post("/accounts", new_inspector).status() == 201
  })
}

test "a name is used once, even after a crash" {
  with_server(() => {
    _ = new_account("ida", "machine")
    kill()
    start([])
    expect refusal(admin().post("/accounts", new_inspector)) == "409 taken"
  })
}

test "no account can pass for the admin" {
  with_server(() => {
    expect admin().post("/accounts", `{"name":"ADMIN_TOKEN","role":"machine"}`).status() == 400
    expect admin().post("/accounts", `{"name":"ann","role":"admin"}`).status() == 400
  })
}

test "a key stops working once it's replaced or revoked" {
  with_server(() => {
    first = new_account("ida", "inspector")
    second = with_key("ida", admin().post("/accounts/ida/key", "").text_at("key"))
    expect first.get("/accounts").status() == 401
    expect second.get("/accounts").status() == 403

    expect admin().delete("/accounts/ida/key").status() == 204
    expect second.get("/accounts").status() == 401
    expect admin().get("/accounts").json_at("items.0")
      == `{"name":"ida","role":"inspector","has_key":false}`
    expect refusal(admin().post("/accounts", new_inspector)) == "409 taken"
    expect admin().post("/accounts/nobody/key", "").status() == 404
  })
}

test "a request that's under way when its key is revoked saves nothing afterward" {
  with_shop(shop => {
    _ = check_in(shop.mill, [loaded("A")])
    replies = tasks.map_index(2, i => {
      if i == 0 { return cut(shop.mill.with_slow_body(2s), 1) }
      wait(1s)
      admin().delete("/accounts/mill/key")
    })

    expect refusal(replies[0]) == "401 key_revoked"
    expect shop.ida.get("/machines").int_at("items.0.parts_made") == 0
  })
}

test "a list comes in pages" {
  with_server(() => {
    for name in ["a", "b", "c"] { _ = new_account(name, "machine") }
    first = admin().get("/accounts?limit=2")
    second = admin().get("/accounts?limit=2&from={first.text_at("next")}")
    expect first.int_at("items.size") == 2 and second.int_at("items.size") == 1
    expect second.text_at("items.0.name") == "c" and second.json_at("next") == "null"
  })
}
