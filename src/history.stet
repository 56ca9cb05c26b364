// What's been done to each step. The database changes a step as an event is added to its history,
// so these are also the only ways to change its failure or its agent.
import server/db { Tx }
import ./access { Caller, Operator }
import ./inputs { Reason, RestSeconds }

// With no rest, the step is stuck.
pub fn add_failure(edit tx: Tx, agent: Caller, step_id: Int, reason: Reason, rest: RestSeconds?) {
  tx.execute("""
    insert into {access.step_events()} (step_id, type, made_by, made_at, reason, retry_at)
    values ({step_id}, 'failure', {agent.account_id}, statement_timestamp(), {reason},
      statement_timestamp() + {rest}::bigint * interval '1 second')
    """)
}

pub fn add_retries(edit tx: Tx, operator: Operator, step_ids: [Int]) {
  tx.execute("""
    insert into {access.step_events()} (step_id, type, made_by, made_at)
    select unnest({step_ids}::bigint[]), 'retry', {operator.caller.id.account_id},
      statement_timestamp()
    """)
}

pub fn add_handovers(
  edit tx: Tx,
  operator: Operator,
  step_ids: [Int],
  from_id: Int,
  to_id: Int,
  reason: Reason,
) {
  tx.execute("""
    insert into {access.step_events()}
      (step_id, type, made_by, made_at, reason, from_agent_id, to_agent_id)
    select unnest({step_ids}::bigint[]), 'handover', {operator.caller.id.account_id},
      statement_timestamp(), {reason}, {from_id}, {to_id}
    """)
}
