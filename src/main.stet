// A service that weighs a convenience store's discarded food against the sales that it missed, and
// suggests orders. Any number of copies can share the database. NOTES.md lists the rules that must
// always hold, and README.md says how each is checked.

import cores
import keys
import settings
import system
import server/config
import server/db { Db, Tx }
import server/http
import ./access { Login, Role }
import ./accounts
import ./comparison
import ./database
import ./days
import ./items
import ./ledger
import ./placed
import ./reports
import ./stores

// A day is only saved over what was read of it under its item's lock, in the same transaction. So
// nobody else's entry can have come in between.
claim before ledger.save(_, _, locked, was, _) inside db.change {
  (any ledger.find_locked(_, _, held, _) returned found { held == locked and found == was })
    or any ledger.find_or_blank(_, _, held, _) returned found { held == locked and found == was }
}

claim before ledger.find_locked(_, _, locked, _) inside db.change { items.lock returned locked }

fn add_routes(edit router: http.Router<Login>) {
  accounts.add_routes(edit router)
  stores.add_routes(edit router)
  items.add_routes(edit router)
  days.add_routes(edit router)
  placed.add_routes(edit router)
  reports.add_routes(edit router)
  comparison.add_routes(edit router)
  router.health("/healthz", () => true)
}

// HOSTS lists the names that the server answers to, and DATABASE_URL names the database.
fn main() {
  system.private_file_modes()  // so that this machine's other users can't read what it saves
  host = settings.host("HOST") else "127.0.0.1"
  port = settings.port("PORT") else 8080
  admin_token = Keys.get("ADMIN_TOKEN") else fail config.invalid("ADMIN_TOKEN", "it isn't set")
  if not keys.has_min_size(admin_token, 16) {
    fail config.invalid("ADMIN_TOKEN", "it's under 16 bytes, so it could be guessed")
  }

  http_config = http.Config { max_body: 65_536, staff_role: Int(Role.manager) }

  // Check the settings first, since a migration can't be undone.
  http_config.validate(host)

  // Clerks often write to the same records, so writes wait for a lock instead of being retried: the
  // item's for a record, and the store's for a new item.
  var opened = db.open_from_settings(db.all_read_committed())
  opened.migrate<database.Migrations>()

  // Up to four cores serve requests. They share what's created above, and the database's
  // connections. Each has its own copy of anything that's created inside this call.
  cores.each(config.core_count(port), _ => {
    with Db = opened {
      http.serve(
        host,
        port,
        http_config,
        request => access.sign_in(request, admin_token),
        http.json_errors,
        add_routes,
      )
    }
  })
}
