// Explains why a doomed object is still there, by naming the unfinished steps at and below it.
import server/db { Page, Tx }
import server/http
import ./access { Caller, Operator }
import ./awaited { AwaitedStep, ListedStep }
import ./deletions
import ./inputs { Paging }
import ./objects
import ./routes

pub fn add_routes(edit router: http.Router<Caller>) {
  routes.query(edit router, "GET /objects/:id/stall", explain_object)
  routes.query(edit router, "GET /deletions/:id/stall", explain_deletion)
  routes.read(edit router, "GET /steps/stuck", list_stuck)
}

fn explain_object(_: Operator, edit tx: Tx, id: Int, paging: Paging) -> Page<ListedStep> {
  objects.check_exists(edit tx, id)
  explain(edit tx, id, paging)
}

fn explain_deletion(_: Operator, edit tx: Tx, id: Int, paging: Paging) -> Page<ListedStep> {
  root_id = deletions.root_id(edit tx, id)
  explain(edit tx, root_id, paging)
}

// The stuck steps come first, since they need an operator. Then come the due ones, since the rest
// are only waiting for those.
fn explain(edit tx: Tx, id: Int, paging: Paging) -> Page<ListedStep> {
  steps = awaited.at_or_below(edit tx, id)
  awaited.listed(tx.page<AwaitedStep>(steps, "is_stuck desc, is_due desc, id desc", paging.page()))
}

fn list_stuck(_: Operator, paging: Paging) -> Page<ListedStep> {
  awaited.listed(db.page<AwaitedStep>(awaited.stuck(), "id", paging.page()))
}
