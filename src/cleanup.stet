// The routes by which agents find their due steps, and confirm them.
import error
import json { Json }
import sql { Row }
import server/db { Page, Tx }
import server/http { SignedIn }
import server/verbs { Verbs }
import ./access { Caller, Objects, Steps }
import ./inputs { Paging }
import ./lifecycle
import ./ownership
import ./turns

pub fn add_routes(edit router: http.Router<Caller>) {
  router.read("GET /steps/due", list_due)
  router.change("PUT /steps/:id/confirmation", confirm)
}

// A step that a deletion is waiting for.
pub data Unfinished is Json, Row {
  id: Int,
  name: Text,
  agent: Text,
  is_due: Bool,
  deletion_id: Int?,
  object_id: Int,
  object_kind: Text,
  object_namespace: Text,
  object_name: Text,
}

// Cleanup goes from the bottom up, so a step is due once its object's doomed dependents have gone.
// The `offset 0` makes Postgres look up each object's steps, and not pair every step with it.
pub fn unfinished(objects: sql.Rows<Objects>, steps: sql.Rows<Steps>) -> sql.Rows<Unfinished> {
  """
    select open.*, object.deletion_id, object.id as object_id, object.kind as object_kind,
      object.namespace as object_namespace, object.name as object_name,
      not exists (select from {access.links_to_doomed_dependents()} where owner_id = object.id)
        as is_due
    from {objects}, lateral (
      select step.id, step.name, account.name as agent
      from {steps} join {access.agents()} on account.id = step.agent_id
      where step.object_id = object.id and step.confirmed_at is null offset 0) open
    where object.state = 'doomed'
    """
}

fn list_due(agent: SignedIn<Caller>, paging: Paging) -> Page<Unfinished> {
  own = unfinished(access.objects().read_only(), access.own_steps(agent).read_only())
  db.page<Unfinished>(own.where("is_due"), "id", paging.page())
}

data Assigned is Row { id: Int, object_id: Int, confirmed_at: Moment? }

// An agent that isn't sure whether it was heard can confirm again, even once the object has gone.
fn confirm(agent: SignedIn<Caller>, edit tx: Tx, id: Int) {
  // A step is never saved as done without a look at what was waiting for it.
  claim if succeeds {
    lifecycle.advance returned _
      or (Tx.must_change never called and Tx.execute never called and Tx.execute_one never called)
  }

  turns.wait(edit tx, agent.id)
  own = access.own_steps(agent)
  assigned = error.found(tx.find<Assigned>(own, id))
  if assigned.confirmed_at is not none { return }

  object = access.objects().where("object.id = {assigned.object_id}")
  step = tx.find<Unfinished>(unfinished(object.read_only(), own.read_only()), id)
    else fail error.conflict("the step's object isn't being deleted", code: "not_due")
  if not step.is_due {
    fail error.conflict("object {step.object_id} is waiting for its dependents", code: "not_due")
  }

  tx.must_change("update {own} set confirmed_at = statement_timestamp() where id = {id}")
  lifecycle.advance(edit tx, tx.all<Int>("select id from {ownership.at_or_above(step.object_id)}"))
}
