// A service that lays out vertical Japanese text with pronunciation aids, in an edition for each
// school grade. NOTES.md lists the rules that must always hold, and README.md says what checks
// each.

import cores
import settings
import system
import server/auth
import server/config
import server/http
import server/members
import server/saved_state
import ./access { Role }
import ./accounts
import ./books
import ./editions
import ./grades
import ./house
import ./proofs
import ./readings
import ./releases
import ./state { database }

fn add_routes(edit router: http.Router<Text>) {
  accounts.add_routes(edit router)
  grades.add_routes(edit router)

  // These work on a whole book or vocabulary at once.
  router.with(http.Options { max_body: 16 << 20, cpu: 5s, memory: 1 << 30 }, group => {
    house.add_routes(edit group)
    books.add_routes(edit group)
    editions.add_routes(edit group)
    readings.add_routes(edit group)
    proofs.add_routes(edit group)
    releases.add_routes(edit group)
  })

  router.health("/healthz", () => true)
}

fn sign_in(request: http.SignInRequest) -> auth.SignIn<Text> {
  members.identify_caller(request, database.members())
}

fn main() {
  system.private_file_modes()  // so that this machine's other users can't read what it saves
  host = settings.host("HOST") else "127.0.0.1"
  port = settings.port("PORT") else 8080
  http_config = http.Config {
    max_body: 65_536,
    staff_role: Role.admin.number,
    logged_params: ["id", "name", "grade"],
  }

  // Check the settings first, since opening the data may upgrade it, and that can't be undone.
  http_config.validate(host)
  with saved_state.Store = database.open() {
    members.add_admin_from_env("ADMIN_NAME", "ADMIN_PASSWORD", database, role: Role.admin.number)
    cores.each(config.core_count(port), _ => {
      http.serve(
        host,
        port,
        http_config,
        sign_in,
        http.coded_errors,
        add_routes,
        store: database.upkeep(),
      )
    })
  }
}
