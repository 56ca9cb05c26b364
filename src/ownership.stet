// The links between owners and their dependents. An object may have several owners, and the links
// never form a cycle, so every cascade has a bottom to start from.
import error
import sql { Row }
import server/db { Tx }
import server/http
import ./access { Caller, Operator }
import ./lifecycle { State }
import ./routes
import ./turns

pub fn add_routes(edit router: http.Router<Caller>) {
  routes.change(edit router, "PUT /objects/:id/owners/:owner_id", link)
  routes.change(edit router, "DELETE /objects/:id/owners/:owner_id", unlink)
}

pub data Relative is Row { id: Int }

// An object, its owners, their owners and so on. The inner `array` makes Postgres look each object
// up by the index. With a join, it may scan every link once for each level.
pub fn at_or_above(id: Int) -> sql.Rows<Relative> {
  """
    with recursive above (id) as (
      select {id}::bigint
      union
      select unnest(array(select owner_id from {access.links()} where dependent_id = above.id))
      from above)
    select id from above
    """
}

// The doomed owners of these objects, and all that's above those, which is doomed too.
pub fn doomed_above(ids: [Int]) -> sql.Rows<Relative> {
  """
    with recursive above (id) as (
      select owner_id from {access.links_to_doomed_owners()} where dependent_id = any({ids})
      union
      select unnest(array(select owner_id from {access.links()} where dependent_id = above.id))
      from above)
    select id from above
    """
}

// An object, its dependents, their dependents and so on.
pub fn at_or_below(id: Int) -> sql.Rows<Relative> {
  """
    with recursive below (id) as (
      select {id}::bigint
      union
      select unnest(array(select dependent_id from {access.links()} where owner_id = below.id))
      from below)
    select id from below
    """
}

pub fn owner_ids(edit tx: Tx, id: Int) -> List<Int> {
  tx.all<Int>("select owner_id from {access.links()} where dependent_id = {id} order by owner_id")
}

// The caller has to rule out a cycle.
pub fn add_owners(edit tx: Tx, id: Int, new_ids: Set<Int>) {
  if new_ids.is_empty() { return }

  // An object that's being registered has a row already, and could guess its own id.
  states =
    tx.all<State>("select state from {access.objects()} where id = any({new_ids}) and id <> {id}")
  if states.size < new_ids.size {
    fail error.new(422, "an owner isn't in the inventory", code: "unknown_owner")
  }

  if states.has(:doomed) {
    fail error.conflict("an owner is being deleted", code: "owner_doomed")
  }

  tx.execute("""
    insert into {access.links()} (owner_id, dependent_id)
    select unnest({new_ids}::bigint[]), {id} on conflict do nothing
    """)
}

fn link(operator: Operator, edit tx: Tx, id: Int, owner_id: Int) {
  turns.wait(edit tx, operator.caller.id)
  lifecycle.check_is_live(edit tx, id)
  if tx.find<Relative>(at_or_above(owner_id), id) is not none {
    fail error.conflict("object {id} would own itself", code: "cycle")
  }

  add_owners(edit tx, id, Set.of([owner_id]))
}

// An object that loses its last owner stays, as the root of its own dependents.
fn unlink(operator: Operator, edit tx: Tx, id: Int, owner_id: Int) {
  turns.wait(edit tx, operator.caller.id)
  lifecycle.check_is_live(edit tx, id)
  tx.must_change("delete from {access.links()} where dependent_id = {id} and owner_id = {owner_id}")
}
