// Drafts and publishes a school district's attendance areas. README.md and NOTES.md have the rules.

import cores
import settings
import system
import server/auth
import server/config
import server/http
import server/members
import server/saved_state
import ./access { Role }
import ./accounts
import ./adding
import ./board
import ./drafting
import ./lookups
import ./privacy
import ./projecting
import ./reading
import ./state { database }

fn add_routes(edit router: http.Router<Text>) {
  // These are the only routes that are open to parents. Before you list another, cover it in
  // privacy.stet, or as the official ones are in lookups.stet.
  claim before http.Router.adds(_, route, _) {
    route.entry is :staff | :credential
      or route.text is "GET /official/schools" | "POST /official/forecast" | "GET /plans"
        | "GET /plans/:id" | "GET /plans/:id/streets" | "GET /plans/:id/streets/*"
        | "GET /plans/:id/schools" | "POST /plans/:id/forecast" | "POST /login" | "GET /healthz"
  }

  accounts.add_routes(edit router)
  drafting.add_routes(edit router)
  board.add_routes(edit router)
  adding.add_routes(edit router)
  reading.add_routes(edit router)
  lookups.add_routes(edit router)
  projecting.add_routes(edit router)
  router.health("/healthz", () => true)
}

fn sign_in(request: http.SignInRequest) -> auth.SignIn<Text> {
  members.identify_caller(request, database.members())
}

fn main() {
  system.private_file_modes()  // so that this machine's other users can't read what it saves
  host = settings.host("HOST") else "127.0.0.1"
  port = settings.port("PORT") else 8080
  http_config = http.Config {
    max_body: 65_536,
    staff_role: Role.planner.rank,
    logged_params: ["id"],
  }

  // Check the settings first, since opening the data may upgrade it, and that can't be undone.
  http_config.validate(host)
  with saved_state.Store = database.open() {
    members.add_admin_from_env("ADMIN_NAME", "ADMIN_PASSWORD", database, role: Role.admin.rank)
    cores.each(config.core_count(port), _ => {
      http.serve(
        host,
        port,
        http_config,
        sign_in,
        http.coded_errors,
        add_routes,
        store: database.upkeep(),
      )
    })
  }
}
