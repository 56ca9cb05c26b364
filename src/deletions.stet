// The routes by which operators confirm deletions, and follow them.
import error
import json { Json }
import sql { Row }
import server/db { Page, Tx }
import server/http { Created }
import server/row
import ./access { Caller, Operator }
import ./cascade_loader
import ./inputs { Paging }
import ./lifecycle
import ./objects { Object }
import ./previews { Confirmation }
import ./routes
import ./turns

pub fn add_routes(edit router: http.Router<Caller>) {
  routes.change(edit router, "POST /deletions", confirm)
  routes.read(edit router, "GET /deletions", list)
  routes.read(edit router, "GET /deletions/:id", show)
  routes.query(edit router, "GET /deletions/:id/objects", list_objects)
}

type Status = running | finished
Status is Json
Status is Row

data Deletion is Json, Row {
  id: Int,
  root_id: Int,
  status: Status,
  object_count: Int,
  remaining_count: Int,
  confirmed_by: Int,
  confirmed_at: Moment,
  finished_at: Moment?,
}

// The root is the last to go, so a deletion finishes when that's removed.
fn all() -> sql.Rows<Deletion> {
  """
    select deletion.*, root.removed_at as finished_at,
      case when root.removed_at is null then 'running' else 'finished' end as status,
      (select count(*) from {access.objects()} where object.deletion_id = deletion.id)
        as remaining_count
    from {access.deletions()} join {access.objects_with_removed()} root on root.id = deletion.root_id
    """
}

// The cascade is worked out again during this turn, so nothing can change between the comparison
// and the start of the deletion.
fn confirm(operator: Operator, edit tx: Tx, previewed: Confirmation) -> Created<Deletion> {
  // It starts one deletion, of just the objects that the caller named, or else it's refused.
  claim before lifecycle.doom(_, _, approved) {
    approved.root_id == previewed.root_id and approved.ids == previewed.object_ids
  }

  claim lifecycle.doom.calls.size <= 1
  claim if succeeds { lifecycle.doom returned _ }

  // Those are what the cascade dooms, as it was loaded during this call. They have just the steps
  // that the caller named, and nothing blocks them.
  claim before lifecycle.doom(_, _, approved) {
    any cascade_loader.load(_, _) returned loaded {
      approved.root_id == loaded.root_id
        and approved.ids == loaded.doomed_ids()
        and previewed.step_ids == loaded.step_ids(loaded.doomed_ids())
        and every member in loaded.family.members {
          loaded.obstacles(member, loaded.doomed_ids()).is_empty()
        }
    }
  }

  turns.wait(edit tx, operator.caller.id)
  found = cascade_loader.load(edit tx, previewed.root_id)
  approved = found.approve(previewed.object_ids, previewed.step_ids) catch refusal {
    fail match refusal {
      :blocked => error.conflict("a new preview shows what blocks this deletion", code: "blocked")
      :preview_changed => error.conflict(
        "this deletion would now cover other objects or steps, so preview it again",
        code: "preview_changed",
      )
    }
  }

  id = lifecycle.doom(edit tx, operator, approved)
  Created(row.required(tx.find<Deletion>(all(), id)))
}

data Filter is http.Query { status: Status? = none }

fn list(_: Operator, filter: Filter, paging: Paging) -> Page<Deletion> {
  var rows = all()
  if filter.status is some(status) { rows = rows.where("status = {status}") }
  db.page<Deletion>(rows, "id", paging.page())
}

fn show(_: Operator, id: Int) -> Deletion { error.found(db.find<Deletion>(all(), id)) }

fn check_exists(edit tx: Tx, id: Int) {
  _ = error.found(tx.one<Int>("select id from {access.deletions()} where id = {id}"))
}

// Fails with 404 if there's no such deletion.
pub fn root_id(edit tx: Tx, id: Int) -> Int {
  error.found(tx.one<Int>("select root_id from {access.deletions()} where id = {id}"))
}

// All that a deletion covers, whether or not it has been removed yet.
fn list_objects(_: Operator, edit tx: Tx, id: Int, paging: Paging) -> Page<Object> {
  check_exists(edit tx, id)
  tx.page<Object>(access.objects_with_removed().where("deletion_id = {id}"), "id", paging.page())
}
