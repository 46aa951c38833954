// An HTTP service where landscape designers approve contractors' plant substitutions. Any number of
// copies can share the database. swaps.stet and package_rules.stet have the rules for an approval,
// database.stet has the tables, and access.stet says who may do what. NOTES.md lists what must
// always hold.

import cores
import keys
import settings
import system
import server/config
import server/db { Db, Tx }
import server/http
import server/owned
import server/tables
import ./access { Identity, Role }
import ./accounts
import ./approvals
import ./beds
import ./database
import ./packages
import ./plantings
import ./projects
import ./quotas
import ./request_routes
import ./reschedules
import ./species
import ./warranties

fn add_routes(edit router: http.Router<Identity>) {
  accounts.add_routes(edit router)
  projects.add_routes(edit router)
  beds.add_routes(edit router)
  species.add_routes(edit router)
  warranties.add_routes(edit router)
  plantings.add_routes(edit router)
  reschedules.add_routes(edit router)
  quotas.add_routes(edit router)
  request_routes.add_routes(edit router)
  packages.add_routes(edit router)
  approvals.add_routes(edit router)
  router.health("/healthz", () => true)
}

// A route only gets rows of a project to write to in a transaction that holds its caller's token,
// and has asked for a project's lock or just created one. This covers routes that are added later.
claim before tables.OfTenant.writable inside db.change { is_ready_to_write() }
claim before tables.OfAuthor.mine inside db.change { is_ready_to_write() }
claim before tables.OfAuthor.by_anyone inside db.change { is_ready_to_write() }

spec fn is_ready_to_write() -> Bool { access.hold_token returned _ and has_project_to_itself() }

spec fn has_project_to_itself() -> Bool {
  owned.create_tenant returned _
    or any tables.Admits.admit_in(_, _, _, lock) returned _ { lock == some(true) }
}

// The admin could reach any table without those, and only reaches accounts.
claim never uses owned.Whole.for_staff except [access.accounts_for_admin]

// No other route carries out a swap, so the claims of these two cover them all.
claim never uses approvals.carry_out except [approvals.approve, approvals.approve_package]

// HOSTS lists the names that the server answers to, and DATABASE_URL names the database.
fn main() {
  system.private_file_modes()  // so that this machine's other users can't read what it saves
  host = settings.host("HOST") else "127.0.0.1"
  port = settings.port("PORT") else 8080
  admin_token = Keys.get("ADMIN_TOKEN") else fail config.invalid("ADMIN_TOKEN", "it isn't set")
  if not keys.has_min_size(admin_token, 16) {
    fail config.invalid("ADMIN_TOKEN", "it's under 16 bytes, so it could be guessed")
  }

  http_config = http.Config { max_body: 65_536, staff_role: Int(Role.admin) }

  // Check the settings first, since a migration can't be undone.
  http_config.validate(host)

  // Admitting a member to a write locks their project (access.stet). So a project's writes take
  // turns across all copies of the server, and what a handler has checked is true when it commits.
  var opened = db.open_from_settings(db.all_read_committed())
  opened.migrate<database.Migrations>()

  cores.each(config.core_count(port), _ => {
    with Db = opened {
      http.serve(
        host,
        port,
        http_config,
        request => access.sign_in(request, admin_token),
        http.json_errors,
        add_routes,
      )
    }
  })
}
