// The routes by which operators confirm deletions, and follow them.
import error
import json { Json }
import sql { Row }
import server/db { Tx }
import server/http { Created }
import server/row
import server/verbs { Verbs }
import ./access { Operator }
import ./lifecycle
import ./previews { Confirmation }

pub fn add_routes(edit router: http.Router<Text>) { router.change("POST /deletions", confirm) }

type Status = running | finished
Status is Json
Status is Row

data Deletion is Json, Row {
  id: Int,
  root_id: Int,
  status: Status,
  object_count: Int,
  remaining_count: Int,
  confirmed_by: Int,
  confirmed_at: Moment,
  finished_at: Moment?,
}

// The root is the last to go, so a deletion finishes when that's removed.
fn all() -> sql.Rows<Deletion> {
  """
    select deletion.*, root.removed_at as finished_at,
      case when root.removed_at is null then 'running' else 'finished' end as status,
      (select count(*) from {access.objects()} where object.deletion_id = deletion.id)
        as remaining_count
    from {access.deletions()} join {access.objects_with_removed()} root on root.id = deletion.root_id
    """
}

// The cascade is worked out again in this transaction, so nothing can change between the comparison
// and the start of the deletion.
fn confirm(operator: Operator, edit tx: Tx, previewed: Confirmation) -> Created<Deletion> {
  found = previews.load_cascade(edit tx, previewed.root_id)
  approved = found.approve(previewed.object_ids) catch refusal {
    fail match refusal {
      :blocked => error.conflict("a new preview shows what blocks this deletion", code: "blocked")
      :preview_changed => error.conflict(
        "this deletion would now cover other objects, so preview it again",
        code: "preview_changed",
      )
    }
  }

  id = lifecycle.doom(edit tx, operator, approved)
  Created(row.required(tx.find<Deletion>(all(), id)))
}
