// A cluster inventory that previews and carries out cascading deletions. Any number of copies can
// share the database. NOTES.md has the rules that must always hold.

import cores
import keys
import settings
import system
import server/config
import server/db { Db, Tx }
import server/http
import server/kept_replies
import ./access { Caller, Role }
import ./accounts
import ./cleanup
import ./database
import ./deletions
import ./history
import ./lifecycle
import ./objects
import ./ownership
import ./previews
import ./rescues
import ./stalls
import ./steps
import ./turns

// A change writes only once it has its turn.
claim before Tx.execute(_, _) inside db.change { turns.wait returned _ }
claim before Tx.execute_one(_, _) inside db.change { turns.wait returned _ }
claim before Tx.must_change(_, _) inside db.change { turns.wait returned _ }

// Nor does it read first, since what it saw could change while it waits. `db.change` may run a
// handler again after a conflict, so an earlier try's reads don't count.
claim before turns.wait(_, _) inside db.change {
  turns.wait called
    or (Tx.one never called
      and Tx.all never called
      and Tx.find never called
      and Tx.page never called)
}

// There's no way round those claims. `db.page` and `db.find` can't be called in a change.
claim never uses Db.write except [Tx.execute, Tx.execute_one, Tx.must_change, turns.wait]
claim never uses Db.read except [Tx.one, Tx.all, Tx.find, Tx.page, db.page, db.find, access.sign_in]

// So the claims of `deletions.confirm` cover every deletion.
claim never uses lifecycle.doom except [deletions.confirm]

// Only starting a deletion or confirming a step moves one on, so a report or a rescue never does.
claim never uses lifecycle.advance except [lifecycle.doom, cleanup.confirm]

// So the claims of `cleanup.report_failure` cover every failure.
claim never uses history.add_failure except [cleanup.report_failure]

// So it takes an `accounts.TokenGiver` to give a token out.
claim never uses http.json_with_token except [accounts.replace_token]

// No step is handed to the agent that it's taken from.
claim before history.add_handovers(_, _, moved, to_id, _) {
  every step in moved { step.agent_id != to_id }
}

fn add_routes(edit router: http.Router<Caller>) {
  accounts.add_routes(edit router)
  objects.add_routes(edit router)
  ownership.add_routes(edit router)
  steps.add_routes(edit router)
  history.add_routes(edit router)

  // These may go through a whole cascade. The time limit is for the reads, since every change has
  // `turns.time_limit`.
  router.with(http.Options { cpu: 2s, memory: 512 << 20, time_limit: 120s }, group => {
    previews.add_routes(edit group)
    deletions.add_routes(edit group)
    cleanup.add_routes(edit group)
    stalls.add_routes(edit group)
    rescues.add_routes(edit group)
  })

  router.health("/healthz", () => true)
  kept_replies.delete_when_expired(edit router)
}

// HOSTS lists the names that the server answers to, and DATABASE_URL names the database.
fn main() {
  system.private_file_modes()  // so that this machine's other users can't read what it saves
  host = settings.host("HOST") else "127.0.0.1"
  port = settings.port("PORT") else 8080
  admin_token = Keys.get("ADMIN_TOKEN") else fail config.invalid("ADMIN_TOKEN", "it isn't set")
  if not keys.has_min_size(admin_token, 16) {
    fail config.invalid("ADMIN_TOKEN", "it's under 16 bytes, so it could be guessed")
  }

  http_config = http.Config { max_body: 1 << 20, staff_role: Int(Role.admin) }

  // Check the settings first, since a migration can't be undone.
  http_config.validate(host)

  // Changes take turns by a lock. At serializable, a stream of small changes could
  // keep rolling a large deletion back.
  var opened = db.open_from_settings(db.all_read_committed())
  opened.migrate<database.Migrations>()

  // Up to four cores serve requests. They share what's created above, and the database's
  // connections. Each has its own copy of anything that's created inside this call.
  cores.each(config.core_count(port), _ => {
    with Db = opened {
      http.serve(
        host,
        port,
        http_config,
        request => access.sign_in(request, admin_token),
        http.json_errors,
        add_routes,
      )
    }
  })
}
