// A hosting control service that merges mail domains and deletes mailboxes, and first shows whose
// mail would go somewhere different. Any number of copies can share the database.

import cores
import keys
import settings
import system
import server/config
import server/db { Db, Tx }
import server/http
import server/slots { SlotTable, Slots }
import ./access { Role }
import ./accounts
import ./database
import ./hosted
import ./lookups
import ./routes
import ./storage
import ./turns { TakeTurns }

// A plan is only saved in the transaction that loaded its directory, and that found no loop through
// other customers' addresses.
claim before storage.save(_, owner, approved) inside db.change {
  (any storage.load(_, loader) returned loaded {
    loader.id == owner.id and identical(loaded, approved.plan.before)
  })
    and any hosted.refuse_loops(_, _, before, after) returned _ {
      identical(before, approved.plan.before) and identical(after, approved.plan.after)
    }
}

// Only the route that's given the owner's approval saves a plan.
claim never uses storage.save except [routes.make_change]

// Nothing else writes to the database.
claim never uses Db.write except [
  storage.save,
  accounts.add_account,
  accounts.replace_token,
  accounts.grant_domain,
  accounts.withdraw_grant,
]

// The most CPU time that a request for an owner's addresses may use.
const max_work = 10s

fn add_routes(edit router: http.Router<Text>) {
  accounts.add_routes(edit router)

  // Most of these work through all of an owner's addresses. test/largest.py shows what that takes.
  router.with(http.Options { max_body: 4 << 20, cpu: max_work, memory: 1 << 30 }, group => {
    routes.add_routes(edit group)
    lookups.add_routes(edit group)
  })

  router.health("/healthz", () => true)
}

// HOSTS lists the names that the server answers to, and DATABASE_URL names the database.
fn main() {
  system.private_file_modes()  // so that this machine's other users can't read what it saves
  host = settings.host("HOST") else "127.0.0.1"
  port = settings.port("PORT") else 8080
  admin_token = Keys.get("ADMIN_TOKEN") else fail config.invalid("ADMIN_TOKEN", "it isn't set")
  if not keys.has_min_size(admin_token, 16) {
    fail config.invalid("ADMIN_TOKEN", "it's under 16 bytes, so it could be guessed")
  }

  http_config = http.Config { max_body: 65_536, staff_role: Int(Role.admin) }

  // Check the settings first, since a migration can't be undone.
  http_config.validate(host)

  // Transactions behave as if they ran one at a time, across all copies of the server. So what a
  // handler has checked is still true when it commits.
  var opened = db.open_from_settings(db.all_serializable())

  // A large change would lose every conflict with small ones, unless they waited for it.
  opened.max_write_pause = max_work

  // A transaction is idle while its change is planned, and while its core plans other changes.
  opened.idle_transaction_timeout = 30s
  opened.migrate<database.Migrations>()

  // Up to four cores serve requests. They share what's created above, and the database's
  // connections. Each has its own copy of anything that's created inside this call.
  with Slots = SlotTable.new() {
    cores.each(config.core_count(port), _ => {
      with Db = opened {
        http.serve(
          host,
          port,
          http_config,
          request => access.sign_in(request, admin_token),
          http.json_errors,
          add_routes,
          order: TakeTurns {},
        )
      }
    })
  }
}
