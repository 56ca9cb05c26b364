// Changes take turns, across all copies of the server. A cascade can reach any part of the
// inventory, so there's one lock for all of it.
import server/db { Tx }
import ./access { Caller }

const lock_key = 1

// How long a change has, for its wait and its work. If some had less, they'd be dropped from a long
// queue while those behind them went ahead.
pub const time_limit = 120s

// Waits for the changes ahead of this one, and holds up later ones until the commit. So what a
// change reads after this stays true. One of those ahead may have ended the caller's token.
pub fn wait(edit tx: Tx, caller: Caller) {
  claim if succeeds { access.check_token(_, caller) returned _ }
  claim before access.check_token(_, _) { Tx.execute_and_count returned _ }

  _ = tx.execute_and_count("select pg_advisory_xact_lock({lock_key})")
  access.check_token(edit tx, caller)
}
