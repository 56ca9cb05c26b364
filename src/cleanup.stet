// The routes by which agents find their due steps, and confirm them or report that they failed.
import error
import json { Json }
import server/db { Page, Tx }
import server/http { SignedIn }
import ./access { Caller }
import ./awaited { AwaitedStep, ListedStep }
import ./failures
import ./history
import ./inputs { Paging, Reason, RestSeconds }
import ./lifecycle
import ./ownership
import ./routes
import ./steps { StepStatus }
import ./turns

pub fn add_routes(edit router: http.Router<Caller>) {
  routes.read(edit router, "GET /steps/due", list_due)
  routes.change(edit router, "PUT /steps/:id/confirmation", confirm)
  routes.change(edit router, "POST /steps/:id/failures", report_failure)
}

fn list_due(agent: SignedIn<Caller>, paging: Paging) -> Page<ListedStep> {
  awaited.listed(db.page<AwaitedStep>(awaited.offered_to(agent), "id", paging.page()))
}

// Fails unless the step is due. One that's resting or stuck may be, though it isn't offered.
fn due_step(edit tx: Tx, agent: SignedIn<Caller>, step: StepStatus) -> AwaitedStep {
  claim if succeeds { result.summary.is_due }

  found = tx.find<AwaitedStep>(awaited.own_on(agent, step.object_id), step.id)
    else fail error.conflict("the step's object isn't being deleted", code: "not_due")
  if not found.summary.is_due {
    fail error.conflict("object {step.object_id} is waiting for its dependents", code: "not_due")
  }

  found
}

// An agent that isn't sure whether it was heard can confirm again, even once the object has gone.
fn confirm(agent: SignedIn<Caller>, edit tx: Tx, id: Int) {
  // A step is never saved as done without a look at what was waiting for it.
  claim if succeeds {
    lifecycle.advance returned _
      or (Tx.must_change never called and Tx.execute never called and Tx.execute_one never called)
  }

  turns.wait(edit tx, agent.id)
  own = access.own_steps(agent)
  step = steps.status_among(edit tx, own.read_only(), id)
  if step.confirmed_at is not none { return }

  due = due_step(edit tx, agent, step).summary
  tx.must_change("update {own} set confirmed_at = statement_timestamp() where id = {id}")
  lifecycle.advance(edit tx, tx.all<Int>("select id from {ownership.at_or_above(due.object_id)}"))
}

data Report is Json { reason: Reason, retry_in: RestSeconds? = none }

fn report_failure(agent: SignedIn<Caller>, edit tx: Tx, id: Int, report: Report) {
  // It saves the report once, for a step that it found due, with the rest that its count allows.
  claim before history.add_failure(_, _, step_id, reason, rest) {
    step_id == id and reason == report.reason and any due_step(_, _, _) returned found {
      rest == failures.rest(found.failure_count, report.retry_in)
    }
  }

  claim history.add_failure.calls.size == if succeeds { 1 } else { 0 }

  turns.wait(edit tx, agent.id)
  step = steps.status_among(edit tx, access.own_steps(agent).read_only(), id)
  step.check_is_unfinished()
  rest = failures.rest(due_step(edit tx, agent, step).failure_count, report.retry_in)
  history.add_failure(edit tx, agent.id, id, report.reason, rest)
}
