// A service where analysts share Cooper-Jacob straight-line fits of pumping tests. Any number of
// copies can share the database. database.stet has the tables, and access.stet says who may do
// what. NOTES.md lists the rules that must always hold.

import cores
import settings
import system
import server/account
import server/config
import server/db { Db }
import server/http
import server/session
import server/session_sql
import ./access
import ./accounts
import ./adoption
import ./comments
import ./database
import ./fits
import ./old_fits
import ./projects
import ./search
import ./trials
import ./uploads
import ./well_state
import ./wells

// Only these write to the database, so a new route can't go round the rules of `well_state.change`.
// Of the others, only two modules touch a well's tables: wells.stet sets a name and an aquifer, and
// old_fits.stet adds the qualities that are missing.
claim never uses Db.write except [
  well_state.change,
  old_fits.assess_all,
  accounts.add_account,
  accounts.change_password,
  projects.add_project,
  projects.set_member,
  projects.remove_member,
  access.accept_invitation,
  access.decline_invitation,
  wells.add_well,
  wells.edit_well,
  comments.add_comment,
  search.save_search,
  search.delete_search,
]

fn add_routes(edit router: http.Router<Text>) {
  accounts.add_routes(edit router)
  projects.add_routes(edit router)
  wells.add_routes(edit router)
  uploads.add_routes(edit router)
  fits.add_routes(edit router)
  trials.add_routes(edit router)
  adoption.add_routes(edit router)
  comments.add_routes(edit router)
  search.add_routes(edit router)
  router.health("/healthz", () => true)
}

// HOSTS lists the names that the server answers to, and DATABASE_URL names the database.
fn main() {
  system.private_file_modes()
  host = settings.host("HOST") else "127.0.0.1"
  port = settings.port("PORT") else 8080
  http_config = http.Config { max_body: 65_536 }

  // Check the settings first, since a migration can't be undone.
  http_config.validate(host)
  account.reserve_hash_memory()
  session.bearer_only()

  // Transactions behave as if they ran one at a time, across all copies of the server. So what a
  // handler has checked is still true when it commits.
  var opened = db.open_from_settings(db.all_serializable())
  opened.migrate<database.Migrations>()
  with Db = opened { old_fits.assess_all() }

  cores.each(config.core_count(port), _ => {
    with Db = opened {
      with session.Sessions = session_sql.in_db() {
        http.serve(host, port, http_config, accounts.identify, http.json_errors, add_routes)
      }
    }
  })
}
