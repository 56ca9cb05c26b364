// Explains why a doomed object is still there, by naming the unfinished steps at and below it.
import error
import sql
import server/db { Page, Tx }
import server/http
import ./access { Caller, Operator }
import ./cleanup { Listed, Standing }
import ./deletions
import ./inputs { Paging }
import ./ownership { Relative }
import ./routes

pub fn add_routes(edit router: http.Router<Caller>) {
  routes.query(edit router, "GET /objects/:id/stall", explain_object)
  routes.query(edit router, "GET /deletions/:id/stall", explain_deletion)
  routes.read(edit router, "GET /steps/stuck", list_stuck)
}

fn explain_object(_: Operator, edit tx: Tx, id: Int, paging: Paging) -> Page<Listed> {
  _ = error.found(tx.find<Relative>(access.objects(), id))
  explain(edit tx, id, paging)
}

fn explain_deletion(_: Operator, edit tx: Tx, id: Int, paging: Paging) -> Page<Listed> {
  root_id = deletions.root_id(edit tx, id)
  explain(edit tx, root_id, paging)
}

// This follows the links and not the deletion's id, since a step of a later deletion can hold an
// object too.
pub fn steps_below(edit tx: Tx, id: Int) -> sql.Rows<Standing> {
  ids = tx.all<Int>("select id from {ownership.at_or_below(id)}")
  below = access.objects().where("object.id = any({ids})").read_only()
  cleanup.unfinished(below, access.steps().read_only())
}

// The stuck steps come first, since they need an operator. Then come the due ones, since the rest
// are only waiting for those.
fn explain(edit tx: Tx, id: Int, paging: Paging) -> Page<Listed> {
  steps = steps_below(edit tx, id)
  cleanup.listed(tx.page<Standing>(steps, "is_stuck desc, is_due desc, id desc", paging.page()))
}

fn list_stuck(_: Operator, paging: Paging) -> Page<Listed> {
  steps = cleanup.unfinished(access.objects().read_only(), access.steps().read_only())
  cleanup.listed(db.page<Standing>(steps.where("is_stuck"), "id", paging.page()))
}
