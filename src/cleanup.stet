// The routes by which agents find their due steps, and confirm them.
import error
import json { Json }
import sql { Row }
import server/db { Page, Tx }
import server/http { SignedIn }
import server/verbs { Verbs }
import ./access { Steps }
import ./inputs { Paging }
import ./lifecycle
import ./ownership
import ./turns

pub fn add_routes(edit router: http.Router<Text>) {
  router.read("GET /steps/due", list_due)
  router.change("PUT /steps/:id/confirmation", confirm)
}

// A step that a deletion is waiting for.
pub data Unfinished is Json, Row {
  id: Int,
  name: Text,
  agent: Text,
  is_due: Bool,
  deletion_id: Int?,
  object_id: Int,
  object_kind: Text,
  object_namespace: Text,
  object_name: Text,
}

// Cleanup goes from the bottom up, so a step is due once its object's doomed dependents have gone.
pub fn unfinished(steps: sql.Rows<Steps>) -> sql.Rows<Unfinished> {
  """
    select step.id, step.name, account.name as agent, object.deletion_id, object.id as object_id,
      object.kind as object_kind, object.namespace as object_namespace, object.name as object_name,
      not exists (
        select from {access.links()} join {access.objects()} below on below.id = link.dependent_id
        where link.owner_id = object.id and below.state = 'doomed') as is_due
    from {steps}
      join {access.objects()} on object.id = step.object_id
      join {access.agents()} on account.id = step.agent_id
    where step.confirmed_at is null and object.state = 'doomed'
    """
}

fn list_due(agent: SignedIn<Text>, paging: Paging) -> Page<Unfinished> {
  due = unfinished(access.own_steps(agent).read_only()).where("is_due")
  db.page<Unfinished>(due, "id", paging.page())
}

// An agent that isn't sure whether it was heard can confirm again, even once the object has gone.
fn confirm(agent: SignedIn<Text>, edit tx: Tx, id: Int) {
  turns.wait(edit tx)
  own = access.own_steps(agent)
  is_done = error.found(tx.one<Bool>("select confirmed_at is not null from {own} where id = {id}"))
  if is_done { return }

  step = tx.find<Unfinished>(unfinished(own.read_only()), id)
    else fail error.conflict("the step's object isn't being deleted", code: "not_due")
  if not step.is_due {
    fail error.conflict("object {step.object_id} is waiting for its dependents", code: "not_due")
  }

  tx.must_change("update {own} set confirmed_at = now() where id = {id}")
  lifecycle.advance(edit tx, tx.all<Int>("select id from {ownership.at_or_above(step.object_id)}"))
}
