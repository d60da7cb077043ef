// The admin's routes, which give people and machines their keys.
import codec
import error
import json { Json }
import server/auth
import server/http { Request, Response }
import server/verbs { Verbs }
import ./access { Admin }
import ./pages { Page }
import ./state { Account, database, Name, Role, State }

pub fn add_routes(edit router: http.Router<Text>) {
  router.read("GET /accounts", list_accounts)
  router.write("POST /accounts", add_account)
  router.write("POST /accounts/:name/key", replace_key)
  router.write("DELETE /accounts/:name/key", revoke_key)
}

data AccountReply is Json { name: Text, role: Role, has_key: Bool }

fn list_accounts(_: Admin, request: Request, wanted: pages.Wanted) -> Page<AccountReply> {
  database.read(request, state => {
    pages.reply(state.accounts.all().page(wanted.from, wanted.limit, (name, account) => {
      AccountReply { name, role: account.role, has_key: account.key_hash is not none }
    }))
  })
}

data NewAccount is Json { name: Name, role: Role }

fn add_account(admin: Admin, request: Request, new: NewAccount) -> Response {
  key = auth.new_token()
  database.write(request, admin.caller, (state, _) => {
    if state.accounts.has(new.name) { fail error.conflict("That name is taken.", code: "taken") }
    state.accounts.insert(new.name, Account { role: new.role, key_hash: codec.hex(key.hash) })
    http.json_of(201, new).with_token("key", key)
  })
}

fn replace_key(admin: Admin, request: Request, name: Name) -> Response {
  key = auth.new_token()
  database.write(request, admin.caller, (state, _) => {
    set_key_hash(edit state, name, codec.hex(key.hash))
    http.empty(200).with_token("key", key)
  })
}

// The account stays, so that its name in the records can never come to mean someone else.
fn revoke_key(admin: Admin, request: Request, name: Name) -> Response {
  database.write(request, admin.caller, (state, tx) => {
    tx.allow_when_full()
    set_key_hash(edit state, name, none)
    http.empty(204)
  })
}

fn set_key_hash(edit state: State, name: Str, key_hash: Text?) {
  account = error.found(state.accounts.get(name))
  state.accounts.put(name, Account { ..account, key_hash })
}
