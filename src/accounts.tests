import server/scenarios { anonymous, kill, start }
import ./scenes { admin, new_account, refusal, with_key, with_server }

with scenarios

const new_inspector = `{"name":"ida","role":"inspector"}`

test "only the admin adds accounts" {
  with_server(() => {
    expect anonymous().post("/accounts", new_inspector).status() == 401
    expect with_key("guesser", "a-guess-at-a-key").post("/accounts", new_inspector).status() == 401
    for role in ["machine", "engineer", "inspector"] {
      expect refusal(new_account(role, role).post("/accounts", new_inspector)) == "403 wrong_role"
    }

    expect admin().post("/accounts", new_inspector).status() == 201
  })
}

test "a name is used once, even after a crash" {
  with_server(() => {
    _ = new_account("ida", "machine")
    kill()
    start([])
    expect refusal(admin().post("/accounts", new_inspector)) == "409 taken"
  })
}

test "no account can pass for the admin" {
  with_server(() => {
    expect admin().post("/accounts", `{"name":"ADMIN_TOKEN","role":"machine"}`).status() == 400
    expect admin().post("/accounts", `{"name":"ann","role":"admin"}`).status() == 400
  })
}
