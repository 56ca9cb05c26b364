// What's been done to each step. The database changes a step as an event is added to its history,
// so these are also the only ways to change its failure or its agent.
import server/db { Tx }
import ./access { Caller }
import ./inputs { Reason, RestSeconds }

// With no rest, the step is stuck.
pub fn add_failure(edit tx: Tx, agent: Caller, step_id: Int, reason: Reason, rest: RestSeconds?) {
  tx.execute("""
    insert into {access.step_events()} (step_id, type, made_by, made_at, reason, retry_at)
    values ({step_id}, 'failure', {agent.account_id}, statement_timestamp(), {reason},
      statement_timestamp() + {rest}::bigint * interval '1 second')
    """)
}
