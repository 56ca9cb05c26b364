// The routes by which agents find their due steps, and confirm them or report that they failed.
import error
import format { Flat }
import json { Json }
import sql { Row }
import server/db { Page, Tx }
import server/http { SignedIn }
import ./access { Caller, Objects, Steps }
import ./failures
import ./history
import ./inputs { Paging, Reason, RestSeconds }
import ./lifecycle
import ./ownership
import ./routes
import ./steps { check_is_unfinished }
import ./turns

pub fn add_routes(edit router: http.Router<Caller>) {
  routes.read(edit router, "GET /steps/due", list_due)
  routes.change(edit router, "PUT /steps/:id/confirmation", confirm)
  routes.change(edit router, "POST /steps/:id/failures", report_failure)
}

// A step that a deletion is waiting for.
pub data Unfinished is Json, Row {
  id: Int,
  name: Text,
  agent: Text,
  is_due: Bool,
  deletion_id: Int?,
  object_id: Int,
  object_kind: Text,
  object_namespace: Text,
  object_name: Text,
}

// Such a step, and how it has fared since it was last retried or handed over.
pub data Standing is Row {
  step: Unfinished,
  agent_id: Int,
  failure_count: Int,
  failure_reason: Text?,
  is_stuck: Bool,
  retry_at: Moment?,
}

pub data Failure is Json { reason: Text, count: Int, is_stuck: Bool, retry_at: Moment? }
pub data Listed is Json { step: Flat<Unfinished>, failure: Failure? }

fn Standing.failure(self) -> Failure? {
  reason = try @failure_reason
  Failure { reason, count: @failure_count, is_stuck: @is_stuck, retry_at: @retry_at }
}

pub fn listed(page: Page<Standing>) -> Page<Listed> {
  items = page.items.map(each => Listed { step: Flat(each.step), failure: each.failure() })
  Page { items, next: page.next }
}

// Cleanup goes from the bottom up, so a step is due once its object's doomed dependents have gone.
// A removed agent's step can't be offered to anyone, so it's stuck whatever was reported.
// The `offset 0` makes Postgres look up each object's steps, and not pair every step with it.
pub fn unfinished(objects: sql.Rows<Objects>, steps: sql.Rows<Steps>) -> sql.Rows<Standing> {
  """
    select open.*, object.deletion_id, object.id as object_id, object.kind as object_kind,
      object.namespace as object_namespace, object.name as object_name,
      not exists (select from {access.links_to_doomed_dependents()} where owner_id = object.id)
        as is_due
    from {objects}, lateral (
      select step.id, step.name, account.name as agent, step.agent_id, step.failure_count,
        coalesce(step.failure_reason,
          case when account.removed_at is not null then 'its agent has been removed' end)
          as failure_reason,
        account.removed_at is not null or (step.failure_count > 0 and step.retry_at is null)
          as is_stuck,
        case when account.removed_at is null then step.retry_at end as retry_at
      from {steps} join {access.agents_with_removed()} on account.id = step.agent_id
      where step.object_id = object.id and step.confirmed_at is null offset 0) open
    where object.state = 'doomed'
    """
}

fn list_due(agent: SignedIn<Caller>, paging: Paging) -> Page<Listed> {
  own = unfinished(access.objects().read_only(), access.own_steps(agent).read_only())
  offered = own.where("is_due and (failure_count = 0 or retry_at <= statement_timestamp())")
  listed(db.page<Standing>(offered, "id", paging.page()))
}

data Assigned is Row { id: Int, object_id: Int, confirmed_at: Moment? }

// Fails unless the step is due. One that's resting or stuck may be, though it isn't offered.
fn due_step(edit tx: Tx, agent: SignedIn<Caller>, assigned: Assigned) -> Standing {
  claim if succeeds { result.step.is_due }

  object = access.objects().where("object.id = {assigned.object_id}").read_only()
  found = tx.find<Standing>(unfinished(object, access.own_steps(agent).read_only()), assigned.id)
    else fail error.conflict("the step's object isn't being deleted", code: "not_due")
  if not found.step.is_due {
    fail error.conflict(
      "object {assigned.object_id} is waiting for its dependents",
      code: "not_due",
    )
  }

  found
}

// An agent that isn't sure whether it was heard can confirm again, even once the object has gone.
fn confirm(agent: SignedIn<Caller>, edit tx: Tx, id: Int) {
  // A step is never saved as done without a look at what was waiting for it.
  claim if succeeds {
    lifecycle.advance returned _
      or (Tx.must_change never called and Tx.execute never called and Tx.execute_one never called)
  }

  turns.wait(edit tx, agent.id)
  own = access.own_steps(agent)
  assigned = error.found(tx.find<Assigned>(own, id))
  if assigned.confirmed_at is not none { return }

  step = due_step(edit tx, agent, assigned).step
  tx.must_change("update {own} set confirmed_at = statement_timestamp() where id = {id}")
  lifecycle.advance(edit tx, tx.all<Int>("select id from {ownership.at_or_above(step.object_id)}"))
}

data Report is Json { reason: Reason, retry_in: RestSeconds? = none }

fn report_failure(agent: SignedIn<Caller>, edit tx: Tx, id: Int, report: Report) {
  // It saves the report once, for a step that it found due, with the rest that its count allows.
  claim before history.add_failure(_, _, step_id, reason, rest) {
    step_id == id and reason == report.reason and any due_step(_, _, _) returned found {
      rest == failures.rest(found.failure_count, report.retry_in)
    }
  }

  claim history.add_failure.calls.size == if succeeds { 1 } else { 0 }

  turns.wait(edit tx, agent.id)
  assigned = error.found(tx.find<Assigned>(access.own_steps(agent), id))
  check_is_unfinished(assigned.confirmed_at)
  rest = failures.rest(due_step(edit tx, agent, assigned).failure_count, report.retry_in)
  history.add_failure(edit tx, agent.id, id, report.reason, rest)
}
