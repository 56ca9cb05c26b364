// What's been done to each step. The database changes a step as an event is added to its history,
// so the functions that add one are the only ways to change its failure or its agent.
import error
import json { Json }
import sql { Row }
import server/db { Page, Tx }
import server/http
import ./access { Caller, Operator }
import ./inputs { Paging, Reason, RestSeconds }
import ./routes

pub fn add_routes(edit router: http.Router<Caller>) {
  routes.query(edit router, "GET /steps/:id/history", list)
}

type Deed = failure | retry | handover | confirmation
Deed is Json
Deed is Row

data Entry {
  position: Int = 0,
  deed: Deed,
  made_by: Text,
  made_at: Moment,
  reason: Text?,
  from_agent: Text?,
  to_agent: Text?,
}

Entry is Row

Entry is Json {
  skip position
  deed as "type"
  made_by as "by"
  made_at as "at"
  from_agent as "from"
  to_agent as "agent"
}

// Changes take turns, so the events' ids are in their order. A step never changes once it's
// confirmed, so its own row says who did that, and nothing comes later.
fn entries(operator: Operator, step_id: Int) -> sql.Rows<Entry> {
  accounts = access.accounts_with_removed(operator)
  """
    select event.id as position, event.type as deed, maker.name as made_by, event.made_at,
      event.reason, giver.name as from_agent, taker.name as to_agent
    from {access.step_events()} event
      join {accounts} maker on maker.id = event.made_by
      left join {accounts} giver on giver.id = event.from_agent_id
      left join {accounts} taker on taker.id = event.to_agent_id
    where event.step_id = {step_id}
    union all
    select {Int.max_value()}::bigint, 'confirmation', account.name, step.confirmed_at, null, null, null
    from {access.steps()} join {accounts} on account.id = step.agent_id
    where step.id = {step_id} and step.confirmed_at is not null
    """
}

fn list(operator: Operator, edit tx: Tx, id: Int, paging: Paging) -> Page<Entry> {
  _ = error.found(tx.one<Int>("select id from {access.steps()} where id = {id}"))
  tx.page<Entry>(entries(operator, id), "position", paging.page())
}

// With no rest, the step is stuck.
pub fn add_failure(edit tx: Tx, agent: Caller, step_id: Int, reason: Reason, rest: RestSeconds?) {
  tx.execute("""
    insert into {access.step_events()} (step_id, type, made_by, made_at, reason, retry_at)
    values ({step_id}, 'failure', {agent.account_id}, statement_timestamp(), {reason},
      statement_timestamp() + {rest}::bigint * interval '1 second')
    """)
}

pub fn add_retries(edit tx: Tx, operator: Operator, step_ids: [Int]) {
  tx.execute("""
    insert into {access.step_events()} (step_id, type, made_by, made_at)
    select unnest({step_ids}::bigint[]), 'retry', {operator.caller.id.account_id},
      statement_timestamp()
    """)
}

// A step, and the agent that it's to be taken from.
pub data StepAssignment is Row { id: Int, agent_id: Int }

pub fn add_handovers(
  edit tx: Tx,
  operator: Operator,
  steps: [StepAssignment],
  to_id: Int,
  reason: Reason,
) {
  (step_ids, from_ids) = (steps.map(step => step.id), steps.map(step => step.agent_id))
  tx.execute("""
    insert into {access.step_events()}
      (step_id, type, made_by, made_at, reason, from_agent_id, to_agent_id)
    select unnest({step_ids}::bigint[]), 'handover', {operator.caller.id.account_id},
      statement_timestamp(), {reason}, unnest({from_ids}::bigint[]), {to_id}
    """)
}
