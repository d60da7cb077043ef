// Tells machine tools which program revision applies to each part, and traces the parts that an
// unapproved edit may have spoiled. README.md describes the routes, and NOTES.md lists the rules.

import cores
import settings
import system
import server/config
import server/http
import server/saved_state
import ./access
import ./accounts
import ./engineering
import ./flagging
import ./floor
import ./inspection
import ./state { database }
import ./tracing
import ./upgrade

fn add_routes(edit router: http.Router<Text>) {
  accounts.add_routes(edit router)
  engineering.add_routes(edit router)
  floor.add_routes(edit router)
  inspection.add_routes(edit router)
  tracing.add_routes(edit router)
  router.health("/healthz", () => true)
  router.background(() => flagging.keep_trying())
}

fn main() {
  system.private_file_modes()  // so that this machine's other users can't read what it saves
  host = settings.host("HOST") else "127.0.0.1"
  port = settings.port("PORT") else 8080
  admin_key = access.read_admin_key()

  // That's room for the largest check-in, even with every character of its labels escaped.
  http_config = http.Config { max_body: 524_288, logged_params: ["name"] }

  // Check the settings first, since opening the data may upgrade it, and that can't be undone.
  http_config.validate(host)
  with saved_state.Store = database.open() {
    upgrade.fill_in_revisions()
    flagging.flag_all_parts()
    cores.each(config.core_count(port), _ => {
      http.serve(
        host,
        port,
        http_config,
        request => access.sign_in(admin_key, request),
        http.coded_errors,
        add_routes,
        store: database.upkeep(),
      )
    })
  }
}
