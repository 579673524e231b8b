// A science team's authorship service, on Postgres. Any number of copies can share the database.
// NOTES.md lists the rules that must always hold, and README.md says what checks each of them.

import cores
import keys
import settings
import system
import server/config
import server/db { Db }
import server/http
import ./access { Role }
import ./database
import ./request_limits
import ./submissions
import ./confirmations
import ./drafts
import ./papers
import ./merges
import ./profiles
import ./institutions
import ./people

// Each way to write a submission goes through the function whose claims say what may be stored.
claim never uses access.submission_to_add except [submissions.store]
claim never uses submissions.store except [submissions.submit]
claim never uses access.submission_to_correct except [submissions.store_correction]
claim never uses submissions.store_correction except [submissions.correct_name]

// So does each way to write an author list, which may end confirmations.
claim never uses access.authorships_to_edit except [drafts.store_authors]
claim never uses drafts.store_authors except [drafts.replace_authors]

fn add_routes(edit router: http.Router<access.Bearer>) {
  people.add_routes(edit router)
  institutions.add_routes(edit router)
  profiles.add_routes(edit router)
  merges.add_routes(edit router)
  papers.add_routes(edit router)
  drafts.add_routes(edit router)
  confirmations.add_routes(edit router)
  submissions.add_routes(edit router)
  router.health("/healthz", () => true)
}

// HOSTS lists the names that the server answers to, and DATABASE_URL names the database.
pub fn main() {
  system.private_file_modes()  // so that this machine's other users can't read what it saves
  host = settings.host("HOST") else "127.0.0.1"
  port = settings.port("PORT") else 8080
  admin_token = Keys.get("ADMIN_TOKEN") else fail config.invalid("ADMIN_TOKEN", "it isn't set")
  if not keys.has_min_size(admin_token, 16) {
    fail config.invalid("ADMIN_TOKEN", "it's under 16 bytes, so it could be guessed")
  }

  http_config = http.Config { max_body: 65_536, staff_role: Int(Role.administrator) }

  // Check the settings first, since a migration can't be undone.
  http_config.validate(host)

  // Transactions behave as if they ran one at a time, across all copies of the server. So what a
  // handler has checked is still true when it commits.
  var opened = db.open_from_settings(db.all_serializable())
  opened.migrate<database.Migrations>()

  // A transaction is idle while its paper's credits are being built.
  opened.idle_transaction_timeout = request_limits.max_build_time

  // Up to four cores serve requests. They share what's created above, and the database's
  // connections. Each has its own copy of anything that's created inside this call.
  cores.each(config.core_count(port), _ => {
    with Db = opened {
      http.serve(
        host,
        port,
        http_config,
        request => access.sign_in(request, admin_token),
        http.json_errors,
        add_routes,
      )
    }
  })
}
