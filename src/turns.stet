// Changes take turns, across all copies of the server. A cascade can reach any part of the
// inventory, so there's one lock for all of it.
import server/db { Tx }

const lock_key = 1

// Waits for the changes ahead of this one, and holds up later ones until the commit. So what a
// change reads after this stays true.
pub fn wait(edit tx: Tx) {
  _ = tx.execute_and_count("select pg_advisory_xact_lock({lock_key})")
}
