// Checks that a school district's invoices give full credit for its donated ingredients. Any number
// of copies can share the database. NOTES.md lists the rules that must always hold.

import cores
import keys
import settings
import system
import server/config
import server/db { Db }
import server/http
import ./access
import ./accounts
import ./agreement_store
import ./balance_views
import ./catalog
import ./claim_views
import ./claims
import ./database
import ./donations
import ./invoices
import ./match_views
import ./orders
import ./payments
import ./receipts
import ./report_check
import ./reports
import ./returns
import ./transfers
import ./write_offs

fn add_routes(edit router: access.Router) {
  accounts.add_routes(edit router)
  catalog.add_routes(edit router)
  agreement_store.add_routes(edit router)
  orders.add_routes(edit router)
  donations.add_routes(edit router)
  transfers.add_routes(edit router)
  receipts.add_routes(edit router)
  returns.add_routes(edit router)
  invoices.add_routes(edit router)
  match_views.add_routes(edit router)
  claims.add_routes(edit router)
  claim_views.add_routes(edit router)
  payments.add_routes(edit router)
  write_offs.add_routes(edit router)
  balance_views.add_routes(edit router)
  reports.add_routes(edit router)
  report_check.add_routes(edit router)
  router.health("/healthz", () => true)
}

// HOSTS lists the names that the server answers to, and DATABASE_URL names the database.
fn main() {
  system.private_file_modes()  // so that this machine's other users can't read what it saves
  host = settings.host("HOST") else "127.0.0.1"
  port = settings.port("PORT") else 8080
  admin_token = Keys.get("ADMIN_TOKEN") else fail config.invalid("ADMIN_TOKEN", "it isn't set")
  if not keys.has_min_size(admin_token, 16) {
    fail config.invalid("ADMIN_TOKEN", "it's under 16 bytes, so it could be guessed")
  }

  http_config = http.Config { max_body: 1 << 20 }

  // Check the settings first, since a migration can't be undone.
  http_config.validate(host)

  // Most writes move the same few balances, so they wait for one lock (`access.Turn`). Serializable
  // transactions would keep conflicting instead.
  var opened = db.open_from_settings(db.all_read_committed())
  opened.migrate<database.Migrations>()

  // Up to four cores serve requests. They share what's created above, and the database's
  // connections. Each has its own copy of anything that's created inside this call.
  cores.each(config.core_count(port), _ => {
    with Db = opened {
      http.serve(
        host,
        port,
        http_config,
        request => access.sign_in(request, admin_token),
        http.json_errors,
        add_routes,
      )
    }
  })
}
