// A scrap yard's books, as an HTTP API on Postgres. Any number of copies can share the database.
// database.stet has the tables, tokens.stet signs callers in, and access.stet says who may do what.
// NOTES.md lists the rules that must always hold.

import cores
import keys
import settings
import system
import server/config
import server/db { Db, Tx }
import server/http
import ./access { Role }
import ./accounts
import ./adjustments
import ./advice
import ./ceilings
import ./database
import ./deliveries
import ./grades
import ./heaps
import ./jobs
import ./kinds
import ./purchases
import ./rates
import ./sales
import ./stock
import ./tokens { Bearer }
import ./warnings
import ./yields

// A function that's in both of these lists could count metal twice, so each has claims that it
// doesn't. Give a new one the same.
claim never uses heaps.change_weight except [
  jobs.move_weights,
  jobs.undo,
  purchases.add_purchase,
  purchases.void_purchase,
  adjustments.add_adjustment,
]

claim never uses grades.change_pile except [
  jobs.move_weights,
  jobs.undo,
  deliveries.add_delivery,
  deliveries.void_delivery,
  adjustments.add_adjustment,
]

// These keep other code from getting around those lists by the same helpers. A statement that adds
// a heap or edits a grade could still write a weight, and only the database's rules would stop it.
claim never uses jobs.move_weights except [jobs.add_job]
claim never uses jobs.undo except [jobs.void_job]
claim never uses access.transfers_to_add except [jobs.add_job]
claim never uses access.heaps_to_correct except [heaps.correct_heap]
claim never uses access.heaps_to_reweigh except [heaps.change_weight]
claim never uses access.piles_to_reweigh except [grades.change_pile]

// Each of these changes its heaps in order of id, then its piles in order of id, and then a sale.
// So no two can each hold a weight that the other is waiting for.
claim before heaps.change_weight(_, id, _) inside jobs.add_job,
    jobs.undo,
    purchases.add_purchase,
    purchases.void_purchase,
    adjustments.add_adjustment {
  grades.change_pile never called
    and sales.change_delivered never called
    and every heaps.change_weight(_, earlier, _) returned _ { earlier <= id }
}

claim before grades.change_pile(_, id, _) inside jobs.add_job,
    jobs.undo,
    deliveries.add_delivery,
    deliveries.void_delivery,
    adjustments.add_adjustment {
  sales.change_delivered never called
    and every grades.change_pile(_, earlier, _) returned _ { earlier <= id }
}

fn add_routes(edit router: http.Router<Bearer>) {
  accounts.add_routes(edit router)
  grades.add_routes(edit router)
  kinds.add_routes(edit router)
  rates.add_routes(edit router)
  heaps.add_routes(edit router)
  purchases.add_routes(edit router)
  jobs.add_routes(edit router)
  deliveries.add_routes(edit router)
  adjustments.add_routes(edit router)
  yields.add_routes(edit router)
  ceilings.add_routes(edit router)

  // These go through every heap, which at the quotas comes near the usual limit on CPU time.
  router.with(http.Options { cpu: 2s }, group => {
    stock.add_routes(edit group)
    advice.add_routes(edit group)
    sales.add_routes(edit group)
    warnings.add_routes(edit group)
  })

  router.health("/healthz", () => true)
}

// HOSTS lists the names that the server answers to, and DATABASE_URL names the database.
fn main() {
  system.private_file_modes()  // so that this machine's other users can't read what it saves
  host = settings.host("HOST") else "127.0.0.1"
  port = settings.port("PORT") else 8080
  admin_token = Keys.get("ADMIN_TOKEN") else fail config.invalid("ADMIN_TOKEN", "it isn't set")
  if not keys.has_min_size(admin_token, 16) {
    fail config.invalid("ADMIN_TOKEN", "it's under 16 bytes, so it could be guessed")
  }

  http_config = http.Config { max_body: 65_536, staff_role: Int(Role.owner) }

  // Check the settings first, since a migration can't be undone.
  http_config.validate(host)

  // Transactions behave as if they ran one at a time, across all copies of the server. So what a
  // handler has checked is still true when it commits.
  var opened = db.open_from_settings(db.all_serializable())
  opened.migrate<database.Migrations>()

  // Up to four cores serve requests. They share what's created above, and the database's
  // connections. Each has its own copy of anything that's created inside this call.
  cores.each(config.core_count(port), _ => {
    with Db = opened {
      http.serve(
        host,
        port,
        http_config,
        request => tokens.sign_in(request, admin_token),
        http.json_errors,
        add_routes,
        order: tokens.RequestOrder {},
      )
    }
  })
}
