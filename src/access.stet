// Who is calling. A handler's first parameter is one of these checks, and says who may use it.
import codec
import error
import keys { Keys }
import settings
import server/auth
import server/http { SignedIn }
import server/verbs
import ./state { admin_code, database, Role }

pub fn read_admin_key() -> keys.Key {
  key = Keys.get("ADMIN_TOKEN") else fail settings.invalid("ADMIN_TOKEN", "is required")
  if not keys.has_min_size(key, 16) { fail settings.invalid("ADMIN_TOKEN", "needs 16 bytes") }
  key
}

pub fn sign_in(admin_key: keys.Key, request: http.SignInRequest) -> auth.SignIn<Text> {
  as_admin = auth.verify_key("ADMIN_TOKEN", request.bearer(), admin_key) catch e {
    return auth.key_unavailable(e)
  }

  if as_admin is not none { return auth.by_proof(as_admin, admin_code) }

  auth.by_hash(request.bearer(), hash => {
    saved = database.state()
    (name, account) = saved.accounts.find(it => it.key_hash, codec.hex(hash)) else return :unknown
    :found(name, account.role.code)
  })
}

fn permit(is_allowed: Bool) {
  if not is_allowed {
    fail error.forbidden("Your role may not do this.", code: "wrong_role")
  }
}

pub check Admin { pub caller: SignedIn<Text> }

pub Admin is verbs.Caller<Text> {
  checks = ["admin"]
  fn admit(take by: SignedIn<Text>, _given: (), edit _tx: verbs.NoDatabase) -> Admin {
    permit(by.role == admin_code)
    Admin { caller: by }
  }
}

pub check Engineer { pub caller: SignedIn<Text> }

pub Engineer is verbs.Caller<Text> {
  checks = ["engineer"]
  fn admit(take by: SignedIn<Text>, _given: (), edit _tx: verbs.NoDatabase) -> Engineer {
    permit(by.role == Role.engineer.code)
    Engineer { caller: by }
  }
}

pub check Inspector { pub caller: SignedIn<Text> }

pub Inspector is verbs.Caller<Text> {
  checks = ["inspector"]
  fn admit(take by: SignedIn<Text>, _given: (), edit _tx: verbs.NoDatabase) -> Inspector {
    permit(by.role == Role.inspector.code)
    Inspector { caller: by }
  }
}

// Anyone but a machine. They may all read the shop's records.
pub check Person { pub caller: SignedIn<Text> }

pub Person is verbs.Caller<Text> {
  checks = ["person"]
  fn admit(take by: SignedIn<Text>, _given: (), edit _tx: verbs.NoDatabase) -> Person {
    permit([Role.engineer.code, Role.inspector.code, admin_code].has(by.role))
    Person { caller: by }
  }
}

pub check MachineTool { pub caller: SignedIn<Text> }

pub MachineTool is verbs.Caller<Text> {
  checks = ["machine"]
  fn admit(take by: SignedIn<Text>, _given: (), edit _tx: verbs.NoDatabase) -> MachineTool {
    permit(by.role == Role.machine.code)
    MachineTool { caller: by }
  }
}
