// A service that follows banknotes from the printer to the shredder, and sizes next year's print
// order. Any number of copies can share the database. NOTES.md lists the rules that it keeps.

import cores
import keys
import settings
import system
import server/config
import server/db { Db, Tx }
import server/http
import ./access { Role }
import ./accounts
import ./counter
import ./database
import ./deliveries
import ./denominations
import ./directory
import ./holidays
import ./journal
import ./ledger
import ./life_report
import ./positions
import ./print_orders
import ./proposal_report
import ./refusals
import ./shipments
import ./shortage_report
import ./supply_plan

// The books and the tokens only change in a transaction that has checked its caller's token.
claim before ledger.save_books(_, _, _, _) inside db.change { access.confirm_token returned _ }
claim before access.set_token(_, _, _, _) inside db.change { access.confirm_token returned _ }

// Books are only saved over those that were read under their lock, in the same transaction.
claim before ledger.save_books(_, id, was, _) inside db.change {
  any ledger.lock_books(_, locked_id) returned locked { locked_id == id and identical(locked, was) }
}

// What's saved is the result of a movement, a void or a correction that those books allow.
claim before ledger.save_books(_, _, was, now) inside db.change {
  (any refusals.apply(_, given, _) returned allowed {
    identical(given, was) and identical(allowed, now)
  })
    or (any refusals.undo(_, given, _) returned allowed {
      identical(given, was) and identical(allowed, now)
    })
    or (any refusals.correct(_, _, _, given, _) returned allowed {
      identical(given, was) and identical(allowed, now)
    })
}

fn add_routes(edit router: http.Router<access.Login>) {
  accounts.add_routes(edit router)
  directory.add_routes(edit router)
  denominations.add_routes(edit router)
  positions.add_routes(edit router)
  counter.add_routes(edit router)
  shipments.add_routes(edit router)
  print_orders.add_routes(edit router)
  deliveries.add_routes(edit router)
  journal.add_routes(edit router)
  life_report.add_routes(edit router)
  proposal_report.add_routes(edit router)
  shortage_report.add_routes(edit router)
  supply_plan.add_routes(edit router)
  holidays.add_routes(edit router)
  router.health("/healthz", () => true)
}

// HOSTS lists the names that the server answers to, and DATABASE_URL names the database.
pub fn main() {
  system.private_file_modes()  // so that this machine's other users can't read what it saves
  host = settings.host("HOST") else "127.0.0.1"
  port = settings.port("PORT") else 8080
  admin_token = Keys.get("ADMIN_TOKEN") else fail config.invalid("ADMIN_TOKEN", "it isn't set")
  if not keys.has_min_size(admin_token, 16) {
    fail config.invalid("ADMIN_TOKEN", "it's under 16 bytes, so it could be guessed")
  }

  http_config = http.Config { max_body: 65_536, staff_role: Int(Role.admin) }

  // Check the settings first, since a migration can't be undone.
  http_config.validate(host)

  // Every movement writes its denomination's totals, so serializable transactions would keep
  // conflicting. They queue on a lock instead, in ledger.stet.
  var opened = db.open_from_settings(db.all_read_committed())
  opened.migrate<database.Migrations>()

  // Up to four cores serve requests. They share what's created above, and the database's
  // connections. Each has its own copy of anything that's created inside this call
  // (`stet doc SERVICE.cores`).
  cores.each(config.core_count(port), _ => {
    with Db = opened {
      http.serve(
        host,
        port,
        http_config,
        request => access.sign_in(request, admin_token),
        http.json_errors,
        add_routes,
      )
    }
  })
}
