// Fair Turns for Critique: a service that deals photographs to reviewers, so that newcomers get as
// fair a hearing as favorites. NOTES.md lists what must always hold, and README.md says how much of
// that is proved. Start reading at state.stet, rules.stet and dealing.stet.

import cores
import settings
import system
import server/auth
import server/config
import server/http
import server/members
import server/saved_state
import ./accounts
import ./corrections
import ./credit
import ./critiques
import ./decisions
import ./flags
import ./hands
import ./pictures
import ./report
import ./secrets
import ./state { database, host_role }

// No route signs anyone up until their request's join code has been checked.
claim before members.sign_up_by_name(request, _) { accounts.check_invited(request) returned _ }

fn add_routes(edit router: http.Router<Text>) {
  accounts.add_routes(edit router)
  pictures.add_routes(edit router)
  corrections.add_routes(edit router)
  hands.add_routes(edit router)
  critiques.add_routes(edit router)
  credit.add_routes(edit router)
  flags.add_routes(edit router)
  decisions.add_routes(edit router)
  report.add_routes(edit router)
  router.health("/healthz", () => true)
}

fn sign_in(request: http.SignInRequest) -> auth.SignIn<Text> {
  members.identify_caller(request, database.members())
}

fn main() {
  system.private_file_modes()  // so that this machine's other users can't read what it saves
  host = settings.host("HOST") else "127.0.0.1"
  port = settings.port("PORT") else 8080
  http_config = http.Config {
    max_body: 65_536,
    logged_params: ["id"],
    staff_role: host_role,
    calls_per_tenant: 16,  // Writes take turns, so one member mustn't queue many draws.
  }

  // Check the settings first, since opening the data may upgrade it, and that can't be undone.
  http_config.validate(host)
  door = accounts.Door.from_settings()
  with saved_state.Store = database.open(), settings.Given = settings.give(door) {
    members.add_admin_from_env("ADMIN_NAME", "ADMIN_PASSWORD", database, role: host_role)
    cores.each(config.core_count(port), _ => {
      http.serve(
        host,
        port,
        http_config,
        sign_in,
        http.coded_errors,
        add_routes,
        store: database.upkeep(),
      )
    })
  }
}
