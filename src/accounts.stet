// The admin's routes, which give people and machines their keys.
import codec
import error
import json { Json }
import server/auth
import server/http { Request, Response }
import server/verbs { Verbs }
import ./access { Admin }
import ./state { Account, database, Name, Role }

pub fn add_routes(edit router: http.Router<Text>) { router.write("POST /accounts", add_account) }

data NewAccount is Json { name: Name, role: Role }

fn add_account(admin: Admin, request: Request, new: NewAccount) -> Response {
  key = auth.new_token()
  database.write(request, admin.caller, (state, _) => {
    if state.accounts.has(new.name) { fail error.conflict("That name is taken.", code: "taken") }
    state.accounts.insert(new.name, Account { role: new.role, key_hash: codec.hex(key.hash) })
    http.json_of(201, new).with_token("key", key)
  })
}
