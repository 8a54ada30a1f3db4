// A service that leads a reviewer through a supplier's contract, within a limit on total risk.
// NOTES.md lists the rules that must always hold.

import cores
import settings
import system
import server/auth
import server/config
import server/http
import server/members
import server/private_rows
import server/saved_state
import ./access
import ./accounts
import ./matter_routes
import ./playbook_routes
import ./privacy
import ./refusals
import ./round_routes
import ./ruling_routes
import ./state { database }

// Stored rows can be read only through access.stet, which says who may see each kind. The
// rules on each save read them too, and show them to nobody.
claim never uses private_rows.read_as except [
  access.read_playbook,
  access.read_matter,
  access.matter_to_change,
  access.history,
  state.State.rules,
]

fn add_routes(edit router: http.Router<Text>) {
  accounts.add_routes(edit router)
  playbook_routes.add_routes(edit router)
  matter_routes.add_routes(edit router)
  round_routes.add_routes(edit router)
  ruling_routes.add_routes(edit router)
  router.health("/healthz", () => true)
}

fn sign_in(request: http.SignInRequest) -> auth.SignIn<Text> {
  members.identify_caller(request, database.members())
}

fn main() {
  system.private_file_modes()  // so that this machine's other users can't read what it saves
  host = settings.host("HOST") else "127.0.0.1"
  port = settings.port("PORT") else 8080
  http_config = http.Config {
    max_body: 65_536,
    logged_params: ["id"],
    staff_role: access.counsel_role,
  }

  // Check the settings first, since opening the data may upgrade it, and that can't be undone.
  http_config.validate(host)
  with saved_state.Store = database.open() {
    members.add_admin_from_env("COUNSEL_NAME", "COUNSEL_PASSWORD", database, access.counsel_role)
    cores.each(config.core_count(port), _ => {
      http.serve(
        host,
        port,
        http_config,
        sign_in,
        refusals.respond,
        add_routes,
        store: database.upkeep(),
      )
    })
  }
}
